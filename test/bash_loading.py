#!/usr/bin/env python3
"""Loading the hooks: a second time, and in other shells."""
import itertools
import os
import shutil
import subprocess

from shells import ALT_S, ALT_W, HOOKS, for_each, fresh_shell, home, listed, run_checks, same

EARLIER_HOOKS = os.path.abspath(f"{os.path.dirname(__file__)}/earlier_hooks.bash")


def check_repeats_after_reload():
    """Sourcing ~/.bashrc sets ignoredups again, and a repeat is still recorded."""
    with fresh_shell("HISTCONTROL=ignoredups; PROMPT_COMMAND=(true true)") as shell:
        for line in ["source bashrc", "false", "false"]:
            shell.enter(line)
        same(shell.recorded()[1:], [("1", "", "false")] * 2)


def check_reload_under_every_prompt_setting():
    """Whatever ~/.bashrc does to the prompt, a second load or a new shell works like the first."""
    settings = [
        "set -a", "unset PROMPT_COMMAND PS0", "PROMPT_COMMAND=(true 'history -a' true)",
        "PROMPT_COMMAND='history -a'", 'PROMPT_COMMAND="history -a; ${PROMPT_COMMAND-}"',
        'PROMPT_COMMAND="${PROMPT_COMMAND-true}; history -a"', "PROMPT_COMMAND+=('history -a')",
        "PS0='$(true)'${PS0-}", "PS0=",
    ]
    reloads = [["source bashrc"] * 2, ["exec bash --rcfile bashrc"], ["bash --rcfile bashrc"]]

    def history_file_after(setting, lines, hooks):
        with fresh_shell(f"HISTCONTROL=ignoreboth; {setting}", hooks=hooks) as shell:
            for line in lines:
                shell.enter(line)
            shell.paste(["(exit 3)", "false"])
            for line in ["false", " (exit 7)", "(exit 4)"]:
                shell.enter(line)
            with open(".bash_history") as history:
                return history.read()

    for setting, lines in itertools.product(settings, reloads):
        context = f"{setting}, then {lines}: "
        same(history_file_after(setting, lines, HOOKS), history_file_after(setting, lines, ""), context)
        rows = [(status, text) for status, _, text in listed("--limit", "5")]
        same(rows[0][1], lines[-1], context)
        same(rows[1:], [("3", "(exit 3)"), ("1", "false"), ("1", "false"), ("4", "(exit 4)")], context)


@for_each([["load"], ["load", "(exit 5)"], ["load_and_fail"]])
def check_reload_over_earlier_hooks(paste):
    """An earlier build's hooks work with this program, and these take over from them, even in mid-command."""
    statuses = {"load": "0", "(exit 5)": "5", "load_and_fail": "5"}
    settings = "; ".join([
        "HISTCONTROL=ignoreboth", "PROMPT_COMMAND='history -a'", f"load() {{ {HOOKS}; }}",
        "alias load_and_fail=$'load\\n(exit 5)'",
    ])
    shutil.copy(EARLIER_HOOKS, "earlier")

    def use(shell):
        shell.paste(["(exit 3)", " (exit 7)", "echo red fox", "echo red fox"])
        for keys in ["(exit 3" + ALT_S, "fox" + ALT_W]:
            shell.enter(keys)

    with fresh_shell(settings, hooks="source ./earlier") as shell:
        use(shell)
        shell.paste(paste)
        use(shell)
        first, fox = ("3", "", "(exit 3)"), ("0", "", "echo red fox")
        used, loaded = [first, fox, fox, first, fox], [(statuses[line], "", line) for line in paste]
        same(shell.recorded(), used + loaded + used)
        kept = ["(exit 3)", "echo red fox"] * 2
        same(shell.own_history(), kept + paste + kept)


def check_child_with_hooks():
    """A child's commands don't clash with its parent's, even if `set -a` exports the hooks' variables."""
    with fresh_shell("HISTCONTROL=ignorespace; set -a") as shell:
        for line in ["bash --rcfile bashrc", "echo inner", " exit", "echo outer"]:
            shell.enter(line)
        same([text for _, _, text in listed("--limit", "2")], ["echo inner", "echo outer"])


def check_child_without_hooks():
    """A child that doesn't load the hooks records nothing, and a hook of the user's still runs once."""
    with fresh_shell("set -a; HISTCONTROL=ignorespace; PS1=$PS1; PROMPT_COMMAND='echo hook ran'") as shell:
        for line in [" bash --norc", "echo inner", " exit", " source bashrc", " source bashrc"]:
            shell.enter(line)
        same(shell.enter("false").count(b"hook ran"), 1)
        same(shell.recorded(), [("1", "", "false")])


def check_shell_that_isnt_interactive():
    """The hooks do nothing there. They need no daemon, and don't make histkeep's folder."""
    script = f'{HOOKS}; false; echo "[${{PS0-}}${{PROMPT_COMMAND[*]-}}]"'
    environment = {**os.environ, "HISTKEEP_DIR": f"{home()}/unmade"}
    ran = subprocess.run(["bash", "-c", script], env=environment, capture_output=True, text=True)
    same((ran.returncode, ran.stdout, ran.stderr), (0, "[]\n", ""))
    assert not os.path.exists("unmade")


run_checks()
