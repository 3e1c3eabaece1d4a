#!/usr/bin/env python3
"""Bash's own history, in memory and in ~/.bash_history, beside what it would be with no hooks."""
import itertools
import os
import random

from random_sessions import draw_session
from shells import HOOKS, SEEDS, SHARING, for_each, fresh_shell, listed, run_checks, same, saved_after


def check_dropping_repeats():
    """The hook stands in for ignoredups, so it has to drop just the lines that bash would."""
    with fresh_shell("HISTCONTROL=ignoreboth") as shell:
        shell.enter("echo a")
        shell.paste(["echo b", "echo b", "echo a"])
        same(shell.own_history(), ["echo a", "echo b", "echo a"])

    with fresh_shell("HISTCONTROL=ignoreboth") as shell:
        for line in ["HISTCONTROL=ignorespace", "echo a", "echo a"]:
            shell.enter(line)
        same(shell.own_history(), ["HISTCONTROL=ignorespace", "echo a", "echo a"])


def check_saving_repeats():
    """A repeat that bash has saved costs no other command its place in the file."""
    lines = ["ls", "ls", "echo precious", "echo b"]
    saved = saved_after("HISTCONTROL=ignoreboth", lines, f'{HOOKS}; PROMPT_COMMAND="history -a; $PROMPT_COMMAND"')
    assert saved in [lines + ["exit"], lines[1:] + ["exit"]], saved
    same([text for _, _, text in listed("--limit", "5")], lines + ["exit"])

    same(saved_after("HISTCONTROL=ignoreboth; PROMPT_COMMAND='history -a'", lines), lines[1:] + ["exit"])

    lines = ["history -a", "history -a", "echo precious"]
    saved = saved_after("HISTCONTROL=ignoreboth", lines)
    assert saved in [lines + ["exit"], lines[1:] + ["exit"]], saved


def check_history_function():
    """Under ignoredups, `history` is a function. It does what the builtin does, and replaces no other."""
    lines = ["pick() { ((n++)) && history -s picked; }; n=0", "pick", "pick", "history -d 99 2>&-", "echo $? > ~/status"]
    saved = saved_after("HISTCONTROL=ignoreboth; PROMPT_COMMAND='history -a'", lines)
    same(saved, [lines[0], "pick", "picked", *lines[3:], "exit"])
    with open("status") as status:
        same(status.read(), "1\n")

    with fresh_shell("HISTCONTROL=ignoreboth; history() { echo mine; }") as shell:
        assert b"mine" in shell.enter("history")


@for_each(SEEDS)
def check_random_history_in_memory(seed):
    """Bash's history ends up as it does with no hooks, apart from what README.md says of ignoredups."""
    os.mkdir("app")
    settings, prompts, _ = draw_session(random.Random(seed))
    plain = settings
    if "ignoredups" in settings or "ignoreboth" in settings:
        prompts = [[line for line in lines if not line.lstrip().startswith(("history", "#"))] for lines in prompts]
        prompts.append(["set -o history", "echo last"])  # This refills a history that a repeat left short.
        if "erasedups" in settings and SHARING in settings:
            plain = settings.replace("ignoredups", "").replace("ignoreboth", "ignorespace")

    def history_after(settings, hooks):
        with fresh_shell(settings, ["echo old", "echo other"], hooks) as shell:
            for lines in prompts:
                shell.paste(lines)
            return shell.own_history()

    same(history_after(settings, HOOKS), history_after(plain, ""), f"session {seed} has {settings} and {prompts}: ")


SAVERS = [
    "history -a", "builtin history -a", "history -a; history -n", "history -a; history -c; history -r",
    "builtin history -a; builtin history -c; builtin history -r",
]


@for_each(SEEDS)
def check_random_history_file(seed):
    """Wherever and whenever bash saves its history, the file differs only by repeats that stay."""
    draw = random.Random(seed)
    saver = draw.choice(SAVERS)
    before, after = draw.choice([
        (":", ":"), (f"PROMPT_COMMAND='{saver}'", ":"), (f"PROMPT_COMMAND=(true '{saver}')", ":"),
        (":", f'PROMPT_COMMAND="{saver}; ${{PROMPT_COMMAND-}}"'), (":", f"PROMPT_COMMAND+=('{saver}')"),
    ])
    settings = f"HISTCONTROL={draw.choice(['ignoreboth', 'ignoredups'])}; shopt -{draw.choice('su')} histappend; {before}"

    prompts, line = [[]], "echo first"
    for number in range(16):
        if prompts[-1] and draw.random() < 0.6:
            prompts.append([])
        prompts[-1].append(line)
        line = draw.choice([line, line, f"echo {number}", f"echo {number}", " echo private", draw.choice(SAVERS)])

    def saved_with(hooks):
        return [line for line, _ in itertools.groupby(saved_after(settings, prompts, f"{hooks}; {after}"))]

    same(saved_with(HOOKS), saved_with(":"), f"session {seed} has {settings}, {after} and {prompts}: ")


run_checks()
