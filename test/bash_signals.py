#!/usr/bin/env python3
"""Ctrl-C and its like, pressed while a hook is running."""
import itertools
import os
import signal

from shells import ALT_S, ALT_W, fresh_shell, pasted, run_checks, same, wait_until, wrap_program

STALLING = """
stall() { if mv ~/"$1" ~/stalled 2> /dev/null; then while [ -e ~/stalled ]; do sleep 0.01; done; fi; }
stall "before $1"; "$PROGRAM" "$@"; stall "after $1"
"""


def interrupt(shell, keys, moment, key_signal):
    """Enters the keys, and sends what Ctrl-C or its like would while a hook stalls, as "after start"."""
    open(moment, "w").close()
    os.write(shell.terminal, os.fsencode(keys) + b"\r")
    wait_until(lambda: os.path.exists("stalled"))
    os.killpg(os.tcgetpgrp(shell.terminal), key_signal)
    os.remove("stalled")
    shell.read_to_prompt()


def check_command_after_a_signal():
    """Ctrl-C just after Enter costs no other command, and Ctrl-Z doesn't freeze the terminal."""
    for key_signal, status in [(signal.SIGINT, "130"), (signal.SIGTSTP, "3")]:
        with fresh_shell(wrap_program("slow", STALLING)) as shell:
            interrupt(shell, "(exit 3)", "after start", key_signal)
            shell.enter("false")
            same(shell.recorded(), [(status, "", "(exit 3)"), ("1", "", "false")])


def check_every_signal_at_every_report():
    """Only Ctrl-C costs anything, and then just the report that it cuts off and the command it stops."""
    first, second = ("3", "", "(exit 3)"), ("4", "", "(exit 4)")
    left_by_ctrl_c = {
        "before start": [], "after start": [("130", "", "(exit 3)")],
        "before finish": [("-", "", "(exit 3)")], "after finish": [first],
    }

    for key_signal, moment, is_paste in itertools.product(
        [signal.SIGINT, signal.SIGTSTP, signal.SIGQUIT], left_by_ctrl_c, [False, True]
    ):
        is_ctrl_c = key_signal == signal.SIGINT
        expected = left_by_ctrl_c[moment] if is_ctrl_c else [first]

        # In a paste, a status is reported as the next command begins, so Ctrl-C stops that one.
        if is_paste and not (is_ctrl_c and "finish" in moment):
            expected = expected + [second]

        with fresh_shell(wrap_program("slow", STALLING)) as shell:
            interrupt(shell, pasted(["(exit 3)", "(exit 4)"]) if is_paste else "(exit 3)", moment, key_signal)
            assert b"Stopped" not in shell.enter("jobs")
            same(shell.recorded(), expected + [("0", "", "jobs")], f"{key_signal.name} {moment}: ")


def check_signals_during_keys():
    """Only Ctrl-C can stop Alt-S or Alt-W."""
    for key_signal in [signal.SIGTSTP, signal.SIGQUIT]:
        with fresh_shell(wrap_program("slow", STALLING)) as shell:
            shell.enter("echo stalled offer")
            interrupt(shell, "echo stalled" + ALT_S, "before suggest", key_signal)
            same(shell.recorded(), [("0", "", "echo stalled offer")] * 2)
            interrupt(shell, "offer stalled" + ALT_W, "before search", key_signal)
            same(shell.recorded(), [("0", "", "echo stalled offer")] * 3)


run_checks()
