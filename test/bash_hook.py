#!/usr/bin/env python3
"""Types into a real bash that has the prompt hooks, and checks what $PROGRAM records."""
import itertools
import os
import signal

from shells import ALT_S, ALT_W, HOOKS, fresh_shell, listed, pasted, run_checks, same, wait_until, wrap_program

STALLING = """
stall() { if mv ~/"$1" ~/stalled 2> /dev/null; then while [ -e ~/stalled ]; do sleep 0.01; done; fi; }
stall "before $1"; "$PROGRAM" "$@"; stall "after $1"
"""


def interrupt(shell, keys, moment, key_signal):
    """Enters the keys, and sends what Ctrl-C or its like would while a hook stalls, as "after start"."""
    open(moment, "w").close()
    os.write(shell.terminal, os.fsencode(keys) + b"\r")
    wait_until(lambda: os.path.exists("stalled"))
    os.killpg(os.tcgetpgrp(shell.terminal), key_signal)
    os.remove("stalled")
    shell.read_to_prompt()


def check_interrupted_start():
    """Ctrl-C just after Enter costs no other command, and Ctrl-Z doesn't freeze the terminal."""
    for key_signal, status in [(signal.SIGINT, "130"), (signal.SIGTSTP, "3")]:
        with fresh_shell(wrap_program("slow", STALLING)) as shell:
            interrupt(shell, "(exit 3)", "after start", key_signal)
            shell.enter("false")
            same(shell.recorded(), [(status, "", "(exit 3)"), ("1", "", "false")])


def check_every_interruption():
    """Only Ctrl-C costs anything, and then just the report that it cuts off and the command it stops."""
    first, second = ("3", "", "(exit 3)"), ("4", "", "(exit 4)")
    left_by_ctrl_c = {
        "before start": [], "after start": [("130", "", "(exit 3)")],
        "before finish": [("-", "", "(exit 3)")], "after finish": [first],
    }

    for key_signal, moment, is_paste in itertools.product(
        [signal.SIGINT, signal.SIGTSTP, signal.SIGQUIT], left_by_ctrl_c, [False, True]
    ):
        is_ctrl_c = key_signal == signal.SIGINT
        expected = left_by_ctrl_c[moment] if is_ctrl_c else [first]

        # In a paste, a status is reported as the next command begins, so Ctrl-C stops that one.
        if is_paste and not (is_ctrl_c and "finish" in moment):
            expected = expected + [second]

        with fresh_shell(wrap_program("slow", STALLING)) as shell:
            interrupt(shell, pasted(["(exit 3)", "(exit 4)"]) if is_paste else "(exit 3)", moment, key_signal)
            assert b"Stopped" not in shell.enter("jobs")
            same(shell.recorded(), expected + [("0", "", "jobs")], f"{key_signal.name} {moment}: ")

    for key_signal in [signal.SIGTSTP, signal.SIGQUIT]:
        with fresh_shell(wrap_program("slow", STALLING)) as shell:
            shell.enter("echo stalled offer")
            interrupt(shell, "echo stalled" + ALT_S, "before suggest", key_signal)
            same(shell.recorded(), [("0", "", "echo stalled offer")] * 2)
            interrupt(shell, "offer stalled" + ALT_W, "before search", key_signal)
            same(shell.recorded(), [("0", "", "echo stalled offer")] * 3)


def check_loading_again():
    with fresh_shell("HISTCONTROL=ignorespace; set -a") as shell:
        for line in ["bash --rcfile bashrc", "echo inner", " exit", "echo outer"]:
            shell.enter(line)
        same([text for _, _, text in listed("--limit", "2")], ["echo inner", "echo outer"])

    with fresh_shell("HISTCONTROL=ignoredups; PROMPT_COMMAND=(true true)") as shell:
        for line in ["source bashrc", "false", "false"]:
            shell.enter(line)
        same(shell.recorded()[1:], [("1", "", "false")] * 2)


def check_every_reload():
    """Whatever ~/.bashrc does to the prompt, a second load or a new shell works like the first."""
    settings = [
        "set -a", "unset PROMPT_COMMAND PS0", "PROMPT_COMMAND=(true 'history -a' true)",
        "PROMPT_COMMAND='history -a'", 'PROMPT_COMMAND="history -a; ${PROMPT_COMMAND-}"',
        'PROMPT_COMMAND="${PROMPT_COMMAND-true}; history -a"', "PROMPT_COMMAND+=('history -a')",
        "PS0='$(true)'${PS0-}", "PS0=",
    ]
    reloads = [["source bashrc"] * 2, ["exec bash --rcfile bashrc"], ["bash --rcfile bashrc"]]

    def history_file_after(setting, lines, hooks):
        with fresh_shell(f"HISTCONTROL=ignoreboth; {setting}", hooks=hooks) as shell:
            for line in lines:
                shell.enter(line)
            shell.paste(["(exit 3)", "false"])
            for line in ["false", " (exit 7)", "(exit 4)"]:
                shell.enter(line)
            with open(".bash_history") as history:
                return history.read()

    for setting, lines in itertools.product(settings, reloads):
        context = f"{setting}, then {lines}: "
        same(history_file_after(setting, lines, HOOKS), history_file_after(setting, lines, ""), context)
        rows = [(status, text) for status, _, text in listed("--limit", "5")]
        same(rows[0][1], lines[-1], context)
        same(rows[1:], [("3", "(exit 3)"), ("1", "false"), ("1", "false"), ("4", "(exit 4)")], context)

    # A child that doesn't load the hooks records nothing, and a hook of the user's still runs once.
    with fresh_shell("set -a; HISTCONTROL=ignorespace; PS1=$PS1; PROMPT_COMMAND='echo hook ran'") as shell:
        for line in [" bash --norc", "echo inner", " exit", " source bashrc", " source bashrc"]:
            shell.enter(line)
        same(shell.enter("false").count(b"hook ran"), 1)
        same(shell.recorded(), [("1", "", "false")])


run_checks()
