"""Helpers for the bash_*.py scripts, which type into a real bash that has the prompt hooks.

A check is a function whose name begins with check_. Each gets a new home folder and a new daemon, so any one
can be run alone. After `stet build`:

    PROGRAM=tmp/main test/bash_keys.py                        # every check in that script
    PROGRAM=tmp/main test/bash_keys.py check_failed_search    # just the ones that are named

SESSIONS sets how many random sessions are tried by each check that takes SEEDS.
"""
import contextlib
import os
import pty
import re
import select
import shutil
import subprocess
import sys
import tempfile
import time
import unittest.mock

SEEDS = range(int(os.environ.get("SESSIONS", 40)))
PROMPT = b"ready> "
HOOKS = 'eval "$(histkeep bash-hook)"'
SHARING = "shopt -s histappend; PROMPT_COMMAND='history -a; history -c; history -r'"
ALT_S, ALT_W, CLEAR = "\x1bs", "\x1bw", "\x05\x15"

# What's recorded mustn't depend on any of these.
BYSTANDERS = [
    "PS0='$(true)'", "PS0='$(exit 9)'", "histchars=", "histchars='%^'",
    "readonly HISTTIMEFORMAT='%s%n'", "IFS=1", "set +H", "set -o pipefail", "set -o noclobber", "set -o noglob", "set -o posix",
    "set -E; trap : ERR", "trap : DEBUG", "shopt -s nocasematch", "shopt -s extglob", "shopt -s failglob",
    "shopt -s nullglob", "shopt -s lastpipe", "shopt -s inherit_errexit", "shopt -s xpg_echo",
    "shopt -s localvar_inherit", "LC_ALL=C", "readonly LC_ALL", "readonly HISTFILE HISTSIZE",
]


def for_each(values):
    """Has a check run once for each value, which it's passed."""
    def decorate(check):
        check.cases = [(value,) for value in values]
        return check
    return decorate


def run_checks():
    """Runs the script's checks, or those that its arguments name."""
    script = vars(sys.modules["__main__"])
    for name in sys.argv[1:] or [name for name in script if name.startswith("check_")]:
        for arguments in getattr(script[name], "cases", [()]):
            with fresh_home(), running_daemon():
                try:
                    script[name](*arguments)
                except Exception:
                    print(f"{name}({', '.join(map(repr, arguments))}) failed", file=sys.stderr)
                    raise


@contextlib.contextmanager
def fresh_home():
    """Meanwhile, the working folder and HOME are a new folder, with $PROGRAM in bin/ and the history in keep/."""
    earlier, program = os.getcwd(), os.path.abspath(os.environ["PROGRAM"])
    top = tempfile.mkdtemp(dir=earlier)
    os.chdir(top)
    os.mkdir("bin")
    os.symlink(program, "bin/histkeep")
    os.makedirs(".local/state")
    os.symlink(f"{top}/keep", ".local/state/histkeep")
    try:
        with unittest.mock.patch.dict(
            os.environ, PROGRAM=program, HISTKEEP_DIR=f"{top}/keep", HOME=top, PATH=f"{top}/bin:{os.environ['PATH']}",
            LC_ALL="C.UTF-8", TERM="xterm",
        ):
            os.environ.pop("XDG_STATE_HOME", None)
            yield
    finally:
        os.chdir(earlier)
        shutil.rmtree(top, ignore_errors=True)  # A shell's child may still be saving its history there.


@contextlib.contextmanager
def running_daemon():
    daemon = subprocess.Popen(["histkeep", "serve"])
    try:
        wait_until(lambda: subprocess.run(["histkeep", "list"], capture_output=True).returncode == 0)
        yield
    finally:
        daemon.terminate()
    same(daemon.wait(), 0)


def home():
    return os.environ["HOME"]


def pasted(lines):
    return "\x1b[200~" + "\n".join(lines) + "\x1b[201~"


def listed(*options):
    listing = subprocess.check_output(["histkeep", "list", *options], text=True)
    rows = [line.split("\t") for line in listing.splitlines()]
    return [(status, folder.removeprefix(home()), text) for _, _, status, folder, text in rows]


def wait_until(is_done):
    deadline = time.monotonic() + 60
    while not is_done():
        assert time.monotonic() < deadline, "it didn't happen in time"
        time.sleep(0.01)


def forget(text):
    subprocess.run(["histkeep", "forget", text], check=True, capture_output=True)


class Shell:
    complaint = b"\0"  # The one error message that a test expects, if any.

    def __init__(self, settings, hooks=HOOKS):
        with open("bashrc", "w") as bashrc:
            bashrc.write(f'set -u; PS1="ready> "; {settings}\n{hooks}\n')
            bashrc.write('echo "=${__histkeep_session-}="\n')
        self.pid, self.terminal = pty.fork()
        if self.pid == 0:
            os.execvp("bash", ["bash", "--rcfile", "bashrc"])
        os.set_inheritable(self.terminal, False)  # Or the next shell would keep this one open.
        self.session = self.read_until(lambda shown: shown.endswith(PROMPT)).split(b"=")[-2].decode()

    def read_until(self, is_done):
        shown = b""
        while not is_done(shown):
            assert select.select([self.terminal], [], [], 60)[0], shown
            try:
                shown += os.read(self.terminal, 65536)
            except OSError:
                raise AssertionError(f"bash died after {shown}") from None
        rest = shown.replace(self.complaint, b"")
        assert b"bash:" not in rest and b"histkeep:" not in rest, shown
        return shown

    def enter(self, keys):
        """Presses the keys and Enter, and returns what's shown up to the next prompt."""
        os.write(self.terminal, os.fsencode(keys) + b"\r")
        return self.read_to_prompt()

    def read_to_prompt(self):
        # Readline turns bracketed paste off when it has a line, and on again at the next prompt.
        return self.read_until(lambda shown: shown.endswith(b"\x1b[?2004h" + PROMPT) and b"\x1b[?2004l" in shown)

    def paste(self, lines):
        return self.enter(pasted(lines))

    def lines_after(self, *steps):
        """Returns the line after each step's keys, with a | at the cursor, and doesn't run it.

        A step may be a function, which is called once the keys before it have been dealt with.
        """
        look = r'printf "%s|%s\0" "${READLINE_LINE::READLINE_POINT}" "${READLINE_LINE:READLINE_POINT}" >> ~/lines'
        self.enter(f""" : >| ~/lines; bind -x '"\\C-t": {look}'""")

        def lines():
            with open("lines", "rb") as file:
                return os.fsdecode(file.read()).split("\0")[:-1]

        for index, step in enumerate(steps):
            if callable(step):
                wait_until(lambda: len(lines()) == sum(not callable(earlier) for earlier in steps[:index]))
                step()
            else:
                os.write(self.terminal, os.fsencode(f"{step}\x14"))
        self.enter(CLEAR)
        return lines()

    def own_history(self):
        """Returns bash's history, without its times or the line that asks for it."""
        self.enter("history -w ~/shown")
        with open("shown") as shown:
            return [line for line in shown.read().splitlines() if not re.fullmatch(r"#\d+", line)][:-1]

    def recorded(self):
        return listed("--session", self.session)

    def end_with(self, line):
        """Enters a line that ends the shell, and waits for that."""
        os.write(self.terminal, os.fsencode(line) + b"\r")
        os.waitid(os.P_PID, self.pid, os.WEXITED | os.WNOWAIT)

    def close(self):
        os.close(self.terminal)
        os.waitpid(self.pid, 0)


def fresh_shell(settings, earlier=(), hooks=HOOKS):
    """Starts a shell whose own history has just the earlier lines."""
    with open(".bash_history", "w") as history:
        history.writelines(f"{line}\n" for line in earlier)
    return contextlib.closing(Shell(settings, hooks))


def saved_after(settings, prompts, hooks=HOOKS):
    """Returns the lines of ~/.bash_history, once each prompt's lines and `exit` have been entered."""
    with fresh_shell(settings, hooks=hooks) as shell:
        for lines in prompts:
            shell.paste([lines] if isinstance(lines, str) else lines)
        shell.end_with("exit")
    with open(".bash_history") as history:
        return history.read().splitlines()


def wrap_program(folder, script):
    """Makes a `histkeep` that runs the script, and returns the setting that puts it on the PATH."""
    os.makedirs(folder, exist_ok=True)
    with open(f"{folder}/histkeep", "w") as wrapper:
        wrapper.write(f"#!/bin/sh\n{script}\n")
    os.chmod(f"{folder}/histkeep", 0o700)
    return f"PATH=~/{folder}:$PATH"


def same(actual, expected, context=""):
    assert actual == expected, f"{context}expected {expected}, but got {actual}"
