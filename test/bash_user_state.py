#!/usr/bin/env python3
"""The user's variables, prompt commands and other state, which the hooks have to leave alone."""
import difflib
import itertools
import os
import random
import re
import subprocess

from shells import ALT_S, ALT_W, CLEAR, HOOKS, SEEDS, for_each, fresh_shell, run_checks, same, saved_after


def check_read_only_variables():
    """A script that the user sources may make these read-only, before the hooks are loaded or after."""
    line = "readonly text=a status=b entry=c number=d mark=e pattern=f later=g LC_ALL=C.UTF-8"
    for settings, typed in [(":", [line]), (line, [])]:
        with fresh_shell(f"HISTCONTROL=ignoreboth; {settings}") as shell:
            for keys in typed + ["echo a", "(exit 3)", "(exit 3)", " echo private"]:
                shell.enter(keys)
            same(shell.recorded(), [("0", "", text) for text in typed + ["echo a"]] + [("3", "", "(exit 3)")] * 2)
            shell.enter("echo" + ALT_S)
            same(shell.own_history(), typed + ["echo a", "(exit 3)", "echo a"])


SOURCE = os.path.abspath(f"{os.path.dirname(__file__)}/../src/hook.bash")

# README.md lists these as having to stay writable.
WRITABLE = {"PS0", "PROMPT_COMMAND", "READLINE_LINE", "READLINE_POINT", "HISTCONTROL", "HISTIGNORE"}


def check_variables_named_for_every_word():
    """No variable of the user's matters or is changed, even one named for any word in the hooks."""
    with open(SOURCE) as source:
        script = source.read() + subprocess.check_output(["histkeep", "bash-hook"], text=True)
    words = set(re.findall(r"\b[A-Za-z]\w*", script))
    mine = sorted(word for word in words if not word.isupper())
    special = sorted(words - set(mine) - WRITABLE | {"BASH_REMATCH", "IFS", "LANG", "LC_ALL", "MAPFILE", "REPLY"})
    look = f" declare -p {' '.join(mine)} >"

    # The trap shows up an assignment that fails with its message hidden.
    settings = "HISTCONTROL=ignoreboth; shopt -s localvar_inherit; set -E; trap 'echo failed' ERR"

    for attributes, is_early in itertools.product(["-r", "-ri", "-x", "-i", "-u", "-a", "-A", "-n"], [False, True]):
        value = "target" if attributes == "-n" else "7"
        assignments = " ".join(f"{name}={value}" for name in mine)
        declaring = f" readonly target=7 {' '.join(special)}; declare {attributes} {assignments}; {look} before"
        with fresh_shell(f"{settings}; {declaring if is_early else ':'}") as shell:
            if not is_early:
                shell.enter(declaring)
            shell.enter(f" {HOOKS}")
            shell.paste(["(exit 3) # any variable", " (exit 7)", "if true\nthen false\nfi", "(exit 4)"])
            for keys in ["(exit 4)", "(exit 3) # any v" + ALT_S, "variable any" + ALT_W, f"{look} after"]:
                shell.enter(keys)

            first, long = ("3", "", "(exit 3) # any variable"), ("1", "", "if true; then false; fi")
            same(shell.recorded(), [first, long, ("4", "", "(exit 4)"), ("4", "", "(exit 4)"), first, first], f"{attributes}: ")
            same(shell.own_history(), [first[2], long[2], "(exit 4)", first[2]], f"{attributes}: ")
        with open("before") as before, open("after") as after:
            same(after.read(), before.read(), f"{attributes}: ")


def check_last_job_and_word():
    """`kill $!` and `rm $_` have to mean the same after Alt-S as when they're typed out."""
    with fresh_shell(":") as shell:
        shell.enter("(exit 3) & job=$!; : word")
        shell.enter('[[ $! == "$job" && $_ == word ]]')
        shell.enter(": word")
        shell.enter("[[ $! " + ALT_S)
        same(shell.recorded()[-1], ("0", "", '[[ $! == "$job" && $_ == word ]]'))


# This prints all that a command can see of its shell, apart from the hooks' own variables.
STATE = """
state() {
  printf '%s\\n' "$@" "${BASH_REMATCH[*]}" "$(($! == job))"
  declare -p | grep -Ev '^declare -[-a-zA-Z]+ (__histkeep_|BASH|EPOCH|S?RANDOM|SECONDS|LINENO|job=|PPID|PS0|PROMPT_COMMAND)'
  set +o; shopt; trap; umask; jobs
} > ~/state
"""


def check_shell_state():
    """The hooks, Alt-S and Alt-W leave the shell just as it would be without them."""
    probe = 'state "$?" "${PIPESTATUS[*]}" "$_"'

    def state_after(keys, hooks):
        with fresh_shell(f"{STATE}:", hooks=hooks) as shell:
            for line in [": & job=$!; wait; [[ ab =~ a(b) ]]", probe, ": word; (exit 3) | (exit 4)", keys]:
                shell.enter(line)
        with open("state") as state:
            return state.read().splitlines()

    plain = state_after(probe, hooks="")
    suggesting = ["state " + ALT_S, f"state {ALT_S * 2}{CLEAR}{probe}", f"no such command{ALT_S}{CLEAR}{probe}"]
    for keys in [probe, *suggesting, *(keys.replace(ALT_S, ALT_W) for keys in suggesting)]:
        same(list(difflib.unified_diff(plain, state_after(keys, HOOKS), n=0)), [], f"after {keys!r}: ")


def check_removed_prompt_command():
    """A prompt command from before the hooks can still be cleared, replaced and looked for."""
    for loading in [[], [HOOKS]]:
        lines = ["PROMPT_COMMAND=", *loading, ": hunter2", "history -c"]
        same(saved_after("PROMPT_COMMAND='history -a'", lines), ["exit"])

    with fresh_shell("""PROMPT_COMMAND='PS1="ready> "; echo was old'""") as shell:
        shell.enter("sed -i s/old/new/ bashrc; source bashrc")
        same(re.findall(rb"was \w+", shell.enter("")), [b"was new"])

    adding = '[[ ${PROMPT_COMMAND-} == *tick* ]] || PROMPT_COMMAND="echo tick; ${PROMPT_COMMAND-}"'
    with fresh_shell(adding) as shell:
        same([shell.enter(line).count(b"tick") for line in ["", "source bashrc", ""]], [1, 1, 1])


# Each @ becomes a new prompt command. The hooks survive these changes.
PROMPT_CHANGES = [
    "PROMPT_COMMAND='@'", "PROMPT_COMMAND=", "PROMPT_COMMAND+=('@')", "PROMPT_COMMAND[0]='@'",
    'PROMPT_COMMAND="@${PROMPT_COMMAND:+; $PROMPT_COMMAND}"', 'PROMPT_COMMAND="${PROMPT_COMMAND:+$PROMPT_COMMAND; }@"',
    "[[ ${PROMPT_COMMAND-} == ran* ]] || PROMPT_COMMAND='@'",
    'PROMPT_COMMAND=${PROMPT_COMMAND-}; PROMPT_COMMAND=${PROMPT_COMMAND#*; }',
]


@for_each(SEEDS)
def check_random_prompt_commands(seed):
    """The user's prompt commands run when they would with no hooks, and see what they would."""
    draw = random.Random(seed)
    names = itertools.count()

    def change(choices):
        return draw.choice(choices).replace("@", f"ran {next(names)}")

    # These remove the hooks too, so they're loaded again.
    replacements = ["unset PROMPT_COMMAND", "PROMPT_COMMAND=('@' true)", "PROMPT_COMMAND=()"]
    settings = "; ".join([
        "set +u", """ran() { echo "<$1 $? ${PIPESTATUS[*]} $_>"; }""", f"HISTCONTROL={draw.choice(['', 'ignoreboth'])}",
        change([":", *PROMPT_CHANGES]), change([":", *PROMPT_CHANGES]),
    ])
    lines = [": first"]
    for _ in range(8):
        lines += [change(draw.choice([PROMPT_CHANGES] * 4 + [[f"{line}; load" for line in replacements], ["load"]]))]
        lines += ['echo "<${PROMPT_COMMAND-}>"; : word; (exit 3) | (exit 4)'] * draw.choice([1, 2])

    def shown_with(hooks):
        with fresh_shell(f"load() {{ {hooks}; }}; {settings}", hooks="load") as shell:
            shown = [re.findall(rb"<[^$<]*>\r", shell.enter(line)) for line in lines]
            return shown, shell.recorded() if hooks == HOOKS else None

    context = f"session {seed} has {settings} and {lines}: "
    shown, recorded = shown_with(HOOKS)
    same(shown, shown_with(":")[0], context)
    same(recorded, [("4" if "exit" in line else "0", "", line) for line in lines], context)


run_checks()
