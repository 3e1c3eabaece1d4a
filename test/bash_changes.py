#!/usr/bin/env python3
"""Types random sessions into a real bash, with saves, new prompt commands, forgets and typos along the way."""
import itertools
import os
import random
import re
import subprocess
import unittest.mock

from shells import (
    ALT_S, ALT_W, BYSTANDERS, HOOKS, SEEDS, SHARING, for_each, forget, fresh_shell, home, run_checks, same, saved_after,
)

SAVERS = [
    "history -a", "builtin history -a", "history -a; history -n", "history -a; history -c; history -r",
    "builtin history -a; builtin history -c; builtin history -r",
]


@for_each(SEEDS)
def check_any_saving(seed):
    """Wherever and whenever bash saves its history, the file differs only by repeats that stay."""
    draw = random.Random(seed)
    saver = draw.choice(SAVERS)
    before, after = draw.choice([
        (":", ":"), (f"PROMPT_COMMAND='{saver}'", ":"), (f"PROMPT_COMMAND=(true '{saver}')", ":"),
        (":", f'PROMPT_COMMAND="{saver}; ${{PROMPT_COMMAND-}}"'), (":", f"PROMPT_COMMAND+=('{saver}')"),
    ])
    settings = f"HISTCONTROL={draw.choice(['ignoreboth', 'ignoredups'])}; shopt -{draw.choice('su')} histappend; {before}"

    prompts, line = [[]], "echo first"
    for number in range(16):
        if prompts[-1] and draw.random() < 0.6:
            prompts.append([])
        prompts[-1].append(line)
        line = draw.choice([line, line, f"echo {number}", f"echo {number}", " echo private", draw.choice(SAVERS)])

    def saved_with(hooks):
        return [line for line, _ in itertools.groupby(saved_after(settings, prompts, f"{hooks}; {after}"))]

    same(saved_with(HOOKS), saved_with(":"), f"session {seed} has {settings}, {after} and {prompts}: ")


# Each @ becomes a new prompt command. The hooks survive these changes.
PROMPT_CHANGES = [
    "PROMPT_COMMAND='@'", "PROMPT_COMMAND=", "PROMPT_COMMAND+=('@')", "PROMPT_COMMAND[0]='@'",
    'PROMPT_COMMAND="@${PROMPT_COMMAND:+; $PROMPT_COMMAND}"', 'PROMPT_COMMAND="${PROMPT_COMMAND:+$PROMPT_COMMAND; }@"',
    "[[ ${PROMPT_COMMAND-} == ran* ]] || PROMPT_COMMAND='@'",
    'PROMPT_COMMAND=${PROMPT_COMMAND-}; PROMPT_COMMAND=${PROMPT_COMMAND#*; }',
]


@for_each(SEEDS)
def check_any_prompt_command(seed):
    """The user's prompt commands run when they would with no hooks, and see what they would."""
    draw = random.Random(seed)
    names = itertools.count()

    def change(choices):
        return draw.choice(choices).replace("@", f"ran {next(names)}")

    # These remove the hooks too, so they're loaded again.
    replacements = ["unset PROMPT_COMMAND", "PROMPT_COMMAND=('@' true)", "PROMPT_COMMAND=()"]
    settings = "; ".join([
        "set +u", """ran() { echo "<$1 $? ${PIPESTATUS[*]} $_>"; }""", f"HISTCONTROL={draw.choice(['', 'ignoreboth'])}",
        change([":", *PROMPT_CHANGES]), change([":", *PROMPT_CHANGES]),
    ])
    lines = [": first"]
    for _ in range(8):
        lines += [change(draw.choice([PROMPT_CHANGES] * 4 + [[f"{line}; load" for line in replacements], ["load"]]))]
        lines += ['echo "<${PROMPT_COMMAND-}>"; : word; (exit 3) | (exit 4)'] * draw.choice([1, 2])

    def shown_with(hooks):
        with fresh_shell(f"load() {{ {hooks}; }}; {settings}", hooks="load") as shell:
            shown = [re.findall(rb"<[^$<]*>\r", shell.enter(line)) for line in lines]
            return shown, shell.recorded() if hooks == HOOKS else None

    context = f"session {seed} has {settings} and {lines}: "
    shown, recorded = shown_with(HOOKS)
    same(shown, shown_with(":")[0], context)
    same(recorded, [("4" if "exit" in line else "0", "", line) for line in lines], context)


@for_each(range(12))
def check_any_presses(seed):
    """Whatever happens between presses, they go in order through what's left of the first answer."""
    draw = random.Random(seed)
    key, action = draw.choice([(ALT_W, "search"), (ALT_S, "suggest")])
    numbers = itertools.count(1)

    def hand_over(text, folder):
        command = ["histkeep", "start", "--session", "1", "--number", str(next(numbers)), "--folder", folder]
        subprocess.run(command, input=os.fsencode(text), check=True)

    with fresh_shell(f"HISTCONTROL=ignorespace; {draw.choice(BYSTANDERS)}") as shell:
        # Some texts begin with others, and some were run in two folders.
        texts = [f"job {draw.choice('abcd')}{draw.choice(['', ' x', ' y', ' z'])}" for _ in range(14)]
        runs = [(text, draw.choice(["/one", "/two"])) for text in texts]
        for run in runs:
            hand_over(*run)
        command = ["histkeep", action, "job", "--folder", home(), "--session", shell.session]
        answer = subprocess.check_output([*command, "--null"], text=True).split("\0")[:-1]

        steps, expected, waiting = ["job" + key], [answer[0]], answer[1:]
        for _ in range(14):
            event = draw.choice(["nothing"] * 5 + ["forget"] * 2 + ["crowd", "outage"])
            if event == "forget":
                secret = draw.choice(["job a", "job b", " x", " y", "/one/"])
                steps.append(lambda secret=secret: forget(secret))
                runs = [(text, folder) for text, folder in runs if secret not in text and secret != folder + "/"]
            elif event == "crowd":
                steps.append(lambda: [hand_over(f"job new {number}", home()) for number in range(10)])

            waiting = [text for text in waiting if text in dict(runs) and event != "outage"]
            expected.append(waiting[0] if waiting else "job")
            waiting = waiting[1:] if waiting else answer
            if event == "outage":
                steps += [lambda: os.rename("keep/socket", "hidden"), key, lambda: os.rename("hidden", "keep/socket")]
            else:
                steps.append(key)

        shell.complaint = b"histkeep: can't reach the daemon"
        same(shell.lines_after(*steps), [f"{line}|" for line in expected], f"session {seed}: ")


MISTAKES = ["ls |", "fi", "; ls", "ls &&", "do", "ls >", "ls ;;", "if true; then", "| ls"]
SURROUNDINGS = [
    "{} )", "echo $({})", "x=$({})", 'echo "$({})"', "cat <({})", "echo >({})", "echo ${{x-$({})}}", "echo $(: $({}))",
]


@for_each(SEEDS)
def check_any_typo(seed):
    """Wherever a mistake is, typed or pasted, bash reports it, and every other command is recorded."""
    draw = random.Random(seed)
    settings = "; ".join([
        f"padding=({'x' * draw.randrange(99)}{{0..{draw.randrange(99)}}})", "HISTCONTROL=ignoreboth",
        draw.choice([":", SHARING, """PROMPT_COMMAND='title="$PWD"'"""]), draw.choice(BYSTANDERS),
    ])

    # With no cache of freed blocks, glibc notices damage beside any block that's freed.
    with unittest.mock.patch.dict(os.environ, GLIBC_TUNABLES="glibc.malloc.tcache_count=0" * (seed % 2)):
        opened = fresh_shell(settings)

    with opened as shell:
        shell.complaint, expected = b"bash: ", []  # Bash has several wordings for these.
        for _ in range(5):
            typo = draw.choice(SURROUNDINGS).format(draw.choice(MISTAKES))
            is_paste = draw.random() < 0.5

            # Even with no hooks, bash's history drops a quoted newline that's pasted after a typo.
            commands = [("echo 'a b'", 0), ('echo "$(echo c)"', 0), ("(exit 3)", 3), ("echo 'a\nb'", 0)]
            commands = draw.sample(commands[:3] if is_paste else commands, 2)
            lines = [typo] + [text for text, _ in commands]
            shown = shell.paste(lines) if is_paste else b"".join(shell.paste([line]) for line in lines)
            assert b"syntax error" in shown, shown
            expected += [(str(status), "", text.replace("\n", "\ufffd")) for text, status in commands]
            same(shell.recorded(), expected, f"session {seed} has {settings} and {lines}: ")


run_checks()
