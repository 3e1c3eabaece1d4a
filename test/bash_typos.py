#!/usr/bin/env python3
"""Bash 5.2 damages its memory after a syntax error in a substitution, and has to survive that with the hooks."""
import os
import random
import unittest.mock

from shells import BYSTANDERS, SEEDS, SHARING, for_each, fresh_shell, run_checks, same


def check_typos_under_many_layouts():
    """Whether bash survives these depends on how its memory is laid out, so many shells try them."""
    lines = ["echo $(ls |)", "echo 'a b'", "x=$(fi)", 'echo "c d"', "cat <(ls |)", "(exit 3)"]
    for index in range(20):
        with fresh_shell(f"padding={'x' * 16 * index}") as shell:
            shell.complaint = b"bash: syntax error"
            same(b"".join(shell.enter(line) for line in lines).count(shell.complaint), 3)
            same(shell.recorded(), [("0", "", "echo 'a b'"), ("0", "", 'echo "c d"'), ("3", "", "(exit 3)")])


MISTAKES = ["ls |", "fi", "; ls", "ls &&", "do", "ls >", "ls ;;", "if true; then", "| ls"]
SURROUNDINGS = [
    "{} )", "echo $({})", "x=$({})", 'echo "$({})"', "cat <({})", "echo >({})", "echo ${{x-$({})}}", "echo $(: $({}))",
]


@for_each(SEEDS)
def check_random_typos(seed):
    """Wherever a mistake is, typed or pasted, bash reports it, and every other command is recorded."""
    draw = random.Random(seed)
    settings = "; ".join([
        f"padding=({'x' * draw.randrange(99)}{{0..{draw.randrange(99)}}})", "HISTCONTROL=ignoreboth",
        draw.choice([":", SHARING, """PROMPT_COMMAND='title="$PWD"'"""]), draw.choice(BYSTANDERS),
    ])

    # With no cache of freed blocks, glibc notices damage beside any block that's freed.
    with unittest.mock.patch.dict(os.environ, GLIBC_TUNABLES="glibc.malloc.tcache_count=0" * (seed % 2)):
        opened = fresh_shell(settings)

    with opened as shell:
        shell.complaint, expected = b"bash: ", []  # Bash has several wordings for these.
        for _ in range(5):
            typo = draw.choice(SURROUNDINGS).format(draw.choice(MISTAKES))
            is_paste = draw.random() < 0.5

            # Even with no hooks, bash's history drops a quoted newline that's pasted after a typo.
            commands = [("echo 'a b'", 0), ('echo "$(echo c)"', 0), ("(exit 3)", 3), ("echo 'a\nb'", 0)]
            commands = draw.sample(commands[:3] if is_paste else commands, 2)
            lines = [typo] + [text for text, _ in commands]
            shown = shell.paste(lines) if is_paste else b"".join(shell.paste([line]) for line in lines)
            assert b"syntax error" in shown, shown
            expected += [(str(status), "", text.replace("\n", "\ufffd")) for text, status in commands]
            same(shell.recorded(), expected, f"session {seed} has {settings} and {lines}: ")


run_checks()
