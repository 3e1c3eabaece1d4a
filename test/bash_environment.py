#!/usr/bin/env python3
"""How the hooks run histkeep: which program, with what arguments, for which history and from which folder."""
import itertools
import os

from shells import ALT_S, ALT_W, CLEAR, HOOKS, fresh_shell, home, run_checks, same, wrap_program


def check_projects_own_program():
    """A project's own bin/histkeep isn't given the commands that are run there."""
    wrap_program("project/bin", "touch ~/impostor")
    with fresh_shell("PATH=./bin:$PATH") as shell:
        for line in ["cd project", "echo there", "cd .."]:
            shell.enter(line)
        same(shell.recorded(), [("0", "", "cd project"), ("0", "/project", "echo there"), ("0", "/project", "cd ..")])
    assert not os.path.exists("impostor")


def check_every_way_to_find_the_program():
    """However the program was found, every hook and key runs that one, from any folder."""
    os.mkdir("app")
    for folder in ["maze", "maze/bin", "maze/a", "maze/a/bin"]:
        wrap_program(folder, "touch ~/impostor")
    wrap_program("odd $(name)'\udcff", 'exec "$PROGRAM" "$@"')
    loadings = [(f"PATH={path}:$PATH", HOOKS) for path in ["./bin", "bin", "bin/../bin", "'~/bin'"]] + [
        ("cd bin; PATH=:$PATH", HOOKS), ("cd bin; PATH=.:$PATH", HOOKS), ("cd app; PATH=../bin:$PATH", HOOKS),
        ("PATH=./bin:$PATH; PWD=~/maze", HOOKS), ("PATH=./bin:$PATH; unset PWD", f"{HOOKS}; cd"),
        ("PATH=./bin:$PATH; histkeep bash-hook > saved", "source ./saved"),
        ("PATH=~/maze/bin:$PATH", 'eval "$(~/bin/histkeep bash-hook)"'),
        ("PATH=/usr/bin:/bin", 'eval "$(odd*/histkeep bash-hook)"'),
    ]
    for settings, hooks in loadings:
        with fresh_shell(settings, hooks=hooks) as shell:
            lines = ["cd ~/maze", "(exit 3) # in the maze", "cd a", "hash -r; PATH=.:$PATH"]
            for keys in lines + ["(exit 3) # in the m" + ALT_S, "maze exit" + ALT_W]:
                shell.enter(keys)
            assert not os.path.exists("impostor"), f"{settings}; {hooks} ran another program"
            rows = [(status, text) for status, _, text in shell.recorded()]
            same(rows, list(zip("030033", lines + [lines[1]] * 2)), f"{settings}; {hooks}: ")


def check_arguments():
    """Any user can read a process's arguments, so no command or folder may be among them."""
    spying = wrap_program("spy", 'echo "$@" >> ~/arguments; exec "$PROGRAM" "$@"')
    os.mkdir(b"secret \xff")

    with fresh_shell(f"{spying}; cd secret*; export -n PWD") as shell:
        for line in ["echo secret here", "cd ..", "echo secret above", "cd secret*"]:
            shell.enter(line)
        shell.enter("echo secret" + ALT_S)
        same(shell.recorded()[-1], ("0", "/secret \ufffd", "echo secret here"))
        shell.enter("above secret" + ALT_W)
        same(shell.recorded()[-1], ("0", "/secret \ufffd", "echo secret above"))

    with open("arguments", "rb") as log:
        calls = log.read().splitlines()
    same({call.split()[0] for call in calls}, {b"bash-hook", b"new-session", b"start", b"finish", b"suggest", b"search"})
    same([call for call in calls if b"secret" in call], [])


def check_changed_home_or_path():
    """People change these for other programs, and that mustn't send their history somewhere else."""
    for change in ["export HOME=~/elsewhere", "PATH=/usr/bin:/bin"]:
        with fresh_shell("unset HISTKEEP_DIR") as shell:
            for line in [change, "false"]:
                shell.enter(line)
            same(shell.recorded(), [("0", "", change), ("1", "", "false")])
    assert not os.path.exists("elsewhere")


def check_only_histkeep_dir_moves_history():
    """However the folder was found at the first prompt, only HISTKEEP_DIR moves it afterward."""
    beginnings = [
        (":", HOOKS),
        ("unset HISTKEEP_DIR; XDG_STATE_HOME=~/unused", HOOKS),
        # A ~/.profile may go on after it has read ~/.bashrc.
        ("unset HISTKEEP_DIR; HOME=~/unused", f"{HOOKS}; export XDG_STATE_HOME={home()}/.local/state"),
    ]
    changes = [
        "readonly $names", "unset $names", "export -n $names", "export $(printf '%s= ' $names)",
        f"export $(printf '%s={home()}/elsewhere ' $names)", f"readonly $(printf '%s={home()}/elsewhere ' $names)",
    ]
    for (settings, hooks), change in itertools.product(beginnings, changes):
        with fresh_shell(f"names='HOME PATH XDG_STATE_HOME TMPDIR'; {settings}", hooks=hooks) as shell:
            for line in [change, "(exit 3) # in any environment", "(exit 3) # in any" + ALT_S]:
                shell.enter(line)
            same(shell.recorded()[1:], [("3", "", "(exit 3) # in any environment")] * 2, f"{settings}; {change}: ")
    assert not os.path.exists("elsewhere") and not os.path.exists("unused")

    with fresh_shell(":") as shell:
        for line in ["export HISTKEEP_DIR=~/moved", "false"]:
            shell.enter(line)
    with open("moved/spool") as spool:
        assert '"false"' in spool.read()


def check_relative_histkeep_dir():
    """The hooks say what's wrong and leave no spool, and the command runs as usual."""
    os.mkdir("proj")
    for settings in [":", "set -e -o pipefail; shopt -s inherit_errexit"]:
        with fresh_shell(f"HISTKEEP_DIR='~/keep'; {settings}") as shell:
            shell.complaint = b"histkeep: HISTKEEP_DIR has to be an absolute path"
            for keys in ["cd proj", "echo hunter$((1 + 1))", "echo hunter$((1 + 1))" + ALT_S, "echo hunter$((1 + 1))" + ALT_W]:
                shown = shell.enter(keys)
                assert shell.complaint in shown and (b"hunter2" in shown) == ("echo" in keys), shown
            assert b"was 3" in shell.paste(["(exit 3) && :", "echo was $?"])
            same(shell.recorded(), [])
    assert os.listdir("proj") == [] and not os.path.exists("~")


def check_unset_or_false_pwd():
    """PWD is only a variable, and a command's folder is where bash is."""
    os.mkdir("app")
    lines = ["cd app", "unset PWD", "echo a", "echo was ${PWD-none}", "PWD=hunter2", "echo b"]
    with fresh_shell(":") as shell:
        assert b"was none" in b"".join(shell.enter(line) for line in lines)
        same(shell.recorded(), [("0", "/app" if index else "", line) for index, line in enumerate(lines)])


def check_pwd_in_linked_and_deleted_folders():
    """Whatever is done to PWD, commands and keys go by the folder that `cd` went to."""
    os.makedirs("real/odd \n")
    os.symlink("real", "link")
    changes = [
        "unset PWD", "PWD=", "PWD=/", "PWD=.", "PWD=~/real", "PWD=(a b)", "declare -u PWD; PWD=$PWD", "declare -i PWD=1",
        "unset PWD; declare -n PWD=HOME", "readonly PWD=/", "unset PWD; readonly PWD", "set -P; PWD=/", "pwd() { :; }; PWD=/",
    ]
    for index, change in enumerate(changes):
        name = f": pwd{index}."
        with fresh_shell("HISTCONTROL=ignorespace") as shell:
            for line in [" cd link/odd*", f"{name} here", " cd /", f"{name} there", " cd -", f" {change}"]:
                shell.enter(line)
            same(shell.lines_after(name + ALT_S, CLEAR + name + ALT_W), [f"{name} here|"] * 2, f"{change}: ")
            shell.enter("false")
            same(shell.recorded()[-1], ("1", "/link/odd \ufffd", "false"), f"{change}: ")

    for settings in [":", "set -o posix"]:
        with fresh_shell(settings) as shell:
            for line in ["mkdir gone; cd gone", "rmdir ../gone; unset PWD", "false"]:
                shell.enter(line)
            same(shell.recorded()[-1], ("1", "/gone", "false"), f"{settings}: ")


run_checks()
