#!/usr/bin/env python3
"""Types random sessions into a real bash, with saves, new prompt commands, forgets and typos along the way."""
import itertools
import os
import random
import unittest.mock

from shells import BYSTANDERS, HOOKS, SEEDS, SHARING, for_each, fresh_shell, run_checks, same, saved_after

SAVERS = [
    "history -a", "builtin history -a", "history -a; history -n", "history -a; history -c; history -r",
    "builtin history -a; builtin history -c; builtin history -r",
]


@for_each(SEEDS)
def check_any_saving(seed):
    """Wherever and whenever bash saves its history, the file differs only by repeats that stay."""
    draw = random.Random(seed)
    saver = draw.choice(SAVERS)
    before, after = draw.choice([
        (":", ":"), (f"PROMPT_COMMAND='{saver}'", ":"), (f"PROMPT_COMMAND=(true '{saver}')", ":"),
        (":", f'PROMPT_COMMAND="{saver}; ${{PROMPT_COMMAND-}}"'), (":", f"PROMPT_COMMAND+=('{saver}')"),
    ])
    settings = f"HISTCONTROL={draw.choice(['ignoreboth', 'ignoredups'])}; shopt -{draw.choice('su')} histappend; {before}"

    prompts, line = [[]], "echo first"
    for number in range(16):
        if prompts[-1] and draw.random() < 0.6:
            prompts.append([])
        prompts[-1].append(line)
        line = draw.choice([line, line, f"echo {number}", f"echo {number}", " echo private", draw.choice(SAVERS)])

    def saved_with(hooks):
        return [line for line, _ in itertools.groupby(saved_after(settings, prompts, f"{hooks}; {after}"))]

    same(saved_with(HOOKS), saved_with(":"), f"session {seed} has {settings}, {after} and {prompts}: ")


MISTAKES = ["ls |", "fi", "; ls", "ls &&", "do", "ls >", "ls ;;", "if true; then", "| ls"]
SURROUNDINGS = [
    "{} )", "echo $({})", "x=$({})", 'echo "$({})"', "cat <({})", "echo >({})", "echo ${{x-$({})}}", "echo $(: $({}))",
]


@for_each(SEEDS)
def check_any_typo(seed):
    """Wherever a mistake is, typed or pasted, bash reports it, and every other command is recorded."""
    draw = random.Random(seed)
    settings = "; ".join([
        f"padding=({'x' * draw.randrange(99)}{{0..{draw.randrange(99)}}})", "HISTCONTROL=ignoreboth",
        draw.choice([":", SHARING, """PROMPT_COMMAND='title="$PWD"'"""]), draw.choice(BYSTANDERS),
    ])

    # With no cache of freed blocks, glibc notices damage beside any block that's freed.
    with unittest.mock.patch.dict(os.environ, GLIBC_TUNABLES="glibc.malloc.tcache_count=0" * (seed % 2)):
        opened = fresh_shell(settings)

    with opened as shell:
        shell.complaint, expected = b"bash: ", []  # Bash has several wordings for these.
        for _ in range(5):
            typo = draw.choice(SURROUNDINGS).format(draw.choice(MISTAKES))
            is_paste = draw.random() < 0.5

            # Even with no hooks, bash's history drops a quoted newline that's pasted after a typo.
            commands = [("echo 'a b'", 0), ('echo "$(echo c)"', 0), ("(exit 3)", 3), ("echo 'a\nb'", 0)]
            commands = draw.sample(commands[:3] if is_paste else commands, 2)
            lines = [typo] + [text for text, _ in commands]
            shown = shell.paste(lines) if is_paste else b"".join(shell.paste([line]) for line in lines)
            assert b"syntax error" in shown, shown
            expected += [(str(status), "", text.replace("\n", "\ufffd")) for text, status in commands]
            same(shell.recorded(), expected, f"session {seed} has {settings} and {lines}: ")


run_checks()
