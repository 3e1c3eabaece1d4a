#!/usr/bin/env python3
"""Which lines are recorded, and with what text and status."""
import contextlib
import os
import random
import subprocess

from random_sessions import draw_session
from shells import ALT_W, SEEDS, SHARING, Shell, for_each, forget, fresh_shell, listed, run_checks, same


def check_ordinary_session():
    """Typed and pasted commands are recorded, even repeats. Blank lines, comments and private lines aren't."""
    os.mkdir("app")
    with fresh_shell("HISTCONTROL=ignoreboth") as shell:
        for line in ["cd app", "false", "", "false", " echo private", "# a comment", "(exit 3)"]:
            shell.enter(line)
        assert b"was 3" in shell.enter("echo was $? é")
        shell.paste(["(exit 4)", " echo private", "(exit 5)"])
        same(shell.recorded(), [
            ("0", "", "cd app"), ("1", "/app", "false"), ("1", "/app", "false"), ("3", "/app", "(exit 3)"),
            ("0", "/app", "echo was $? é"), ("4", "/app", "(exit 4)"), ("5", "/app", "(exit 5)"),
        ])
        same(shell.enter(" history").count(b"false"), 1)


def check_private_lines():
    """Bash's newest entry changes just before a private line, and mustn't be taken for it."""
    with fresh_shell("HISTCONTROL=ignorespace", earlier=["echo old"]) as shell:
        shell.paste(["echo a", " history -d 1", " (exit 7)", "# a comment", " (exit 8)"])
        same(shell.recorded(), [("0", "", "echo a")])


def check_no_history_file():
    """`unset HISTFILE` doesn't make a session private, and a command that ends the shell gets no status."""
    with contextlib.closing(Shell(":")) as shell:
        for line in ["unset HISTFILE", "echo a"]:
            shell.enter(line)
        shell.end_with("exit 3")
    same(listed(), [("0", "", "unset HISTFILE"), ("0", "", "echo a"), ("-", "", "exit 3")])
    assert not os.path.exists(".bash_history")


def check_shared_history():
    """Each shell reads the other's lines at every prompt, and mustn't report them as its own."""
    sharing = f"HISTCONTROL=ignoreboth; {SHARING}"
    with fresh_shell(sharing) as first, fresh_shell(sharing) as second:
        first.enter("echo first")
        second.enter("")
        second.enter(" echo private")
        second.enter("echo second")
        second.enter("source bashrc")
        second.enter("false")
        same(second.recorded(), [("0", "", "echo second"), ("0", "", "source bashrc"), ("1", "", "false")])


def check_erasedups():
    """Bash erases the earlier copy of a line, so the newest entry's number stays the same."""
    lines = ["echo build", "(exit 3)", "echo ship"]
    for settings in ["HISTCONTROL=erasedups", f"HISTCONTROL=ignoredups:erasedups; {SHARING}"]:
        for pastes in [[lines * 2], [lines, lines]]:
            with fresh_shell(settings) as shell:
                for paste in pastes:
                    shell.paste(paste)
                same(shell.recorded(), [("0", "", "echo build"), ("3", "", "(exit 3)"), ("0", "", "echo ship")] * 2)
                if SHARING not in settings:
                    same(shell.own_history(), lines)

    with fresh_shell("HISTCONTROL=ignoreboth:erasedups", earlier=["echo old", "echo other"]) as shell:
        shell.paste(["echo new", "echo old"])
        same(shell.recorded(), [("0", "", "echo new"), ("0", "", "echo old")])
        same(subprocess.check_output(["histkeep", "suggest", "echo ol"]), b"echo old\n")

    with fresh_shell("HISTCONTROL=ignoreboth:erasedups") as shell:
        for line in ["echo a", "echo b"] * 2:
            shell.enter(line)
        same(shell.recorded(), [("0", "", "echo a"), ("0", "", "echo b")] * 2)

    with fresh_shell("HISTCONTROL=ignoreboth:erasedups; HISTIGNORE=pwd") as shell:
        shell.paste(["echo a", " (exit 7)", "false", "pwd", "echo a", "false"])
        same(shell.recorded(), [("0", "", "echo a"), ("1", "", "false")] * 2)


def check_unusual_shells():
    """The hook asks bash about each line, and its answer has to hold in these states too."""
    for settings in ["readonly HISTFILE HISTSIZE HISTCONTROL HISTIGNORE", "HISTTIMEFORMAT='%F '", "set +H"]:
        with fresh_shell(f"HISTCONTROL=ignorespace:erasedups; {settings}", earlier=["echo old"]) as shell:
            # The error leaves LINENO a line behind.
            shell.paste([" (exit 7)", "{ for x in 1; do : $((1/0))\ndone; } 2>&-", "echo old", " (exit 8)"])
            shell.enter("\x1b[A\x1b[A\x01 \x0b(exit 9)")  # This recalls a line, and makes it a private one.
            same(shell.recorded(), [("1", "", "{ for x in 1; do : $((1/0)); done; } 2>&-"), ("0", "", "echo old")])


def check_settings_that_once_interfered():
    """Each of these once changed what's recorded, or what bash's history keeps."""
    for setting in ["PS0='$(date +%T) '", "histchars=", "readonly HISTTIMEFORMAT='%F '", "shopt -s nocasematch"]:
        with fresh_shell(f"HISTCONTROL=ignoreboth; {setting}") as shell:
            shell.paste(["(exit 3)", "echo a", "echo A"])
            same(shell.recorded(), [("3", "", "(exit 3)"), ("0", "", "echo a"), ("0", "", "echo A")], f"{setting}: ")
            same(shell.own_history(), ["(exit 3)", "echo a", "echo A"], f"{setting}: ")

    with fresh_shell("readonly HISTCONTROL=ignoreboth") as shell:
        shell.enter("false")
        same(shell.recorded(), [("1", "", "false")])


def check_any_bytes():
    """A command is recorded byte for byte, whatever locale the user has fixed."""
    pieces = [b"a", b" ", b"\t", b"\n", b"\\", b"*", b"1", "é".encode(), b"\xc3", b"\xe2\x82", b"\xf0", b"\xff"]
    draw = random.Random(1)
    for locale in ["C", "C.UTF-8"]:
        texts = [f": {locale} bytes '".encode() + b"".join(draw.choices(pieces, k=8)) + b"'" for _ in range(30)]
        with fresh_shell(f"readonly LC_ALL={locale}") as shell:
            shell.paste([os.fsdecode(text) for text in texts])
        offers = subprocess.check_output(["histkeep", "suggest", "--null", "--limit", "99", f": {locale} bytes"])
        same(set(offers.split(b"\0")[:-1]), set(texts), f"{locale}: ")


def check_allowing():
    """The text isn't shown as it's typed, and a shell that's already open records it at once."""
    with fresh_shell(":") as first, fresh_shell(":") as second:
        forget("fox")
        second.enter("echo blue fox")
        os.write(first.terminal, b"histkeep allow\r")
        first.read_until(lambda shown: b"Text to allow: " in shown)
        shown = first.enter("fox")
        assert b"That text will be recorded from now on." in shown and b"fox" not in shown, shown
        second.enter("echo red fox")
        same(second.lines_after("fox" + ALT_W, ALT_W), ["echo red fox|", "fox|"])


@for_each(SEEDS)
def check_random_session(seed):
    """Every command that isn't private is recorded once, in order, with its own folder and status."""
    os.mkdir("app")
    settings, prompts, expected = draw_session(random.Random(seed))
    with fresh_shell(settings, earlier=["echo old", "echo other"]) as shell:
        for lines in prompts:
            shell.paste(lines)
        same(shell.recorded(), expected, f"session {seed} has {settings} and {prompts}: ")


run_checks()
