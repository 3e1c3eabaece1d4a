#!/usr/bin/env python3
"""Types into a real bash that has the prompt hooks, and checks what $PROGRAM records."""
import os
import pty
import select
import subprocess
import time

TOP = os.getcwd()
PROMPT = b"ready> "
os.mkdir("bin")
os.symlink(os.environ["PROGRAM"], "bin/histkeep")
os.environ.update(
    HISTKEEP_DIR=f"{TOP}/keep", HOME=TOP, PATH=f"{TOP}/bin:{os.environ['PATH']}", LC_ALL="C.UTF-8",
    TERM="xterm",
)


class Shell:
    def __init__(self, settings):
        with open("bashrc", "w") as bashrc:
            bashrc.write(f'set -u; PS1="ready> "; {settings}\neval "$(histkeep bash-hook)"\n')
        self.pid, self.terminal = pty.fork()
        if self.pid == 0:
            os.execvp("bash", ["bash", "--rcfile", "bashrc"])
        os.set_inheritable(self.terminal, False)  # Or the next shell would keep this one open.
        self.read_until(lambda shown: shown.endswith(PROMPT))
        self.session = self.enter(" echo =$__histkeep_session=").split(b"=")[-2].decode()

    def read_until(self, is_done):
        shown = b""
        while not is_done(shown):
            assert select.select([self.terminal], [], [], 60)[0], shown
            shown += os.read(self.terminal, 65536)
        assert b"bash:" not in shown and b"histkeep:" not in shown, shown
        return shown

    def enter(self, keys):
        """Presses the keys and Enter, and returns what's shown up to the next prompt."""
        os.write(self.terminal, os.fsencode(keys) + b"\r")
        # Readline turns bracketed paste off when it has a line, and on again at the next prompt.
        return self.read_until(lambda shown: shown.endswith(b"\x1b[?2004h" + PROMPT) and b"\x1b[?2004l" in shown)

    def recorded(self):
        listing = subprocess.check_output(["histkeep", "list", "--session", self.session], text=True)
        rows = [line.split("\t") for line in listing.splitlines()]
        return [(status, folder.removeprefix(TOP), text) for _, _, status, folder, text in rows]

    def close(self):
        os.close(self.terminal)
        os.waitpid(self.pid, 0)


def same(actual, expected):
    assert actual == expected, f"expected {expected}, but got {actual}"


def check_recording(shell):
    os.mkdir("app")
    for line in ["cd app", "false", "", "false", " echo private", "# a comment", "(exit 3)"]:
        shell.enter(line)
    assert b"was 3" in shell.enter("echo was $? é")
    shell.enter("\x1b[200~(exit 4)\n echo private\n(exit 5)\x1b[201~")
    same(shell.recorded(), [
        ("0", "", "cd app"), ("1", "/app", "false"), ("1", "/app", "false"), ("3", "/app", "(exit 3)"),
        ("0", "/app", "echo was $? é"), ("4", "/app", "(exit 4)"), ("5", "/app", "(exit 5)"),
    ])
    same(shell.enter(" history").count(b"false"), 1)


def check_suggestions(shell):
    for line in ["echo one", "echo two", "echo three", "echo one"]:
        shell.enter(line)
    shell.enter("echo t\x1bs")
    shell.enter("echo t\x1bs\x1bs")
    shell.enter("echo t\x1bs\x1bs\x1bs")
    same([text for _, _, text in shell.recorded()[-3:]], ["echo two", "echo two", "echo t"])


def check_shared_history(first, second):
    """Each shell reads the other's lines at every prompt, and mustn't report them as its own."""
    first.enter("echo first")
    second.enter("")
    second.enter(" echo private")
    second.enter("echo second")
    second.enter("source bashrc")
    second.enter("false")
    same(second.recorded(), [("0", "", "echo second"), ("0", "", "source bashrc"), ("1", "", "false")])


daemon = subprocess.Popen(["histkeep", "serve"])
try:
    deadline = time.monotonic() + 60
    while subprocess.run(["histkeep", "list"], capture_output=True).returncode != 0:
        assert time.monotonic() < deadline, "the daemon didn't start"
        time.sleep(0.05)

    shell = Shell("HISTCONTROL=ignoreboth")
    check_recording(shell)
    check_suggestions(shell)
    shell.close()

    sharing = "HISTCONTROL=ignoreboth; PROMPT_COMMAND='history -a; history -c; history -r'"
    pair = Shell(sharing), Shell(sharing)
    check_shared_history(*pair)
    for shell in pair:
        shell.close()
finally:
    daemon.terminate()
same(daemon.wait(), 0)
