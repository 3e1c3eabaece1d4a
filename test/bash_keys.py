#!/usr/bin/env python3
"""Alt-S and Alt-W: what each press puts on the line."""
import itertools
import os
import random
import subprocess

from shells import (
    ALT_S, ALT_W, BYSTANDERS, CLEAR, for_each, forget, fresh_shell, home, listed, run_checks, same, wrap_program,
)


def check_alt_s_presses():
    """Each press gives the next suggestion, and then what was typed."""
    with fresh_shell("HISTCONTROL=ignoreboth") as shell:
        for line in ["echo one", "echo two", "echo three", "echo one"]:
            shell.enter(line)
        shell.enter("echo t" + ALT_S)
        shell.enter("echo t" + ALT_S * 2)
        shell.enter("echo t" + ALT_S * 3)
        same([text for _, _, text in shell.recorded()[-3:]], ["echo two", "echo two", "echo t"])


def check_alt_w_presses():
    """Each press gives the next of the ten best matches, and then what was typed. The words aren't kept."""
    with fresh_shell("HISTCONTROL=ignorespace") as shell:
        for line in ["echo red fox", "echo red hen", "echo blue fox"]:
            shell.enter(line)
        same(shell.lines_after("fox" + ALT_W, ALT_W, ALT_W, ALT_W), [
            "echo blue fox|", "echo red fox|", "fox|", "echo blue fox|",
        ])
        same(shell.lines_after("fox red" + ALT_W, CLEAR + "wolf" + ALT_W, CLEAR + "fox" + ALT_S), [
            "echo red fox|", "wolf|", "fox|",
        ])
        same(shell.lines_after(ALT_W, CLEAR + "wolf\x02" + ALT_W), ["echo blue fox|", "wol|f"])

        # An edit, or the other key, starts afresh.
        same(shell.lines_after("fox" + ALT_W, "\x17\x17red" + ALT_W, ALT_W, ALT_W), [
            "echo blue fox|", "echo red hen|", "echo red fox|", "echo red|",
        ])
        same(shell.lines_after("fox" + ALT_S, ALT_W, ALT_S, ALT_W, ALT_W), ["fox|"] + ["echo blue fox|"] * 4)
        same(shell.lines_after("echo r" + ALT_S, ALT_W, ALT_S), ["echo red hen|"] * 3)
        same(len(listed()), 3)
        same(subprocess.run(["grep", "-rq", "wolf", "keep"]).returncode, 1)
        assert not any("wolf" in line for line in shell.own_history())

        for number in range(12):
            shell.enter(f": job {number}")
        same(shell.lines_after("job" + ALT_W, *[ALT_W] * 10), [f": job {11 - n}|" for n in range(10)] + ["job|"])


def check_search_order():
    """Alt-W searches from this folder and this terminal."""
    os.mkdir("den")
    with fresh_shell("HISTCONTROL=ignorespace") as shell:
        for line in [" cd den", ": fox here", " cd", ": first", ": fox next", ": fox last", ": other", " cd den"]:
            shell.enter(line)
        same(shell.lines_after("fox" + ALT_W), [": fox here|"])
        shell.enter(": first")
        same(shell.lines_after("fox" + ALT_W), [": fox next|"])


def check_failed_search():
    """The line stays as it is, and the next press tries again."""
    failing = wrap_program("flaky", '[ "$1" = search ] && rm ~/fail 2> /dev/null && exit 1; exec "$PROGRAM" "$@"')
    for settings in [":", "set -e -o pipefail; shopt -s inherit_errexit"]:
        with fresh_shell(f"{failing}; HISTCONTROL=ignorespace; {settings}") as shell:
            shell.enter("echo red fox")
            open("fail", "w").close()
            same(shell.lines_after("fox\x02" + ALT_W, ALT_W), ["fo|x", "echo red fox|"])


def check_awkward_offers():
    """A suggestion or a match comes back byte for byte, and none of it is run before Enter."""
    for index, text in enumerate([
        """'$(touch ran)' "'`:`" \\) * {a,b} ~""", "'a\nb' 'é\udcff' '!x'", "'); touch ran; ('", "[0]=x $'\\''",
    ]):
        with fresh_shell("HISTCONTROL=ignorespace") as shell:
            shell.paste([f": awkward {index} {text}"])
            shell.enter(f": awkward {index}" + ALT_S)
            same(shell.lines_after(f"awkward {index}" + ALT_W), [f": awkward {index} {text}|"])
        command = ["histkeep", "suggest", "--null", f": awkward {index}"]
        same(subprocess.check_output(command), os.fsencode(f": awkward {index} {text}\0"))
    assert not os.path.exists("ran")


@for_each([("login", ALT_W), ("echo login", ALT_S)])
def check_next_offer_forgotten(press):
    """A further press passes over a command that's been forgotten since the first."""
    typed, key = press
    with fresh_shell("HISTCONTROL=ignorespace") as shell:
        for name in ["bob", "hunter2", "ann"]:
            shell.enter(f"echo login {name}")
        same(shell.lines_after(typed + key, lambda: forget("hunter2"), key, key), [
            "echo login ann|", "echo login bob|", f"{typed}|",
        ])


def check_every_offer_forgotten():
    """Each further press then gives back what was typed."""
    with fresh_shell("HISTCONTROL=ignorespace") as shell:
        for name in ["bob", "ann"]:
            shell.enter(f"echo login {name}")
        same(shell.lines_after("login" + ALT_W, lambda: forget("login"), ALT_W, ALT_W), [
            "echo login ann|", "login|", "login|",
        ])


@for_each(range(12))
def check_random_presses(seed):
    """Whatever happens between presses, they go in order through what's left of the first answer."""
    draw = random.Random(seed)
    key, action = draw.choice([(ALT_W, "search"), (ALT_S, "suggest")])
    numbers = itertools.count(1)

    def hand_over(text, folder):
        command = ["histkeep", "start", "--session", "1", "--number", str(next(numbers)), "--folder", folder]
        subprocess.run(command, input=os.fsencode(text), check=True)

    with fresh_shell(f"HISTCONTROL=ignorespace; {draw.choice(BYSTANDERS)}") as shell:
        # Some texts begin with others, and some were run in two folders.
        texts = [f"job {draw.choice('abcd')}{draw.choice(['', ' x', ' y', ' z'])}" for _ in range(14)]
        runs = [(text, draw.choice(["/one", "/two"])) for text in texts]
        for run in runs:
            hand_over(*run)
        command = ["histkeep", action, "job", "--folder", home(), "--session", shell.session]
        answer = subprocess.check_output([*command, "--null"], text=True).split("\0")[:-1]

        steps, expected, waiting = ["job" + key], [answer[0]], answer[1:]
        for _ in range(14):
            event = draw.choice(["nothing"] * 5 + ["forget"] * 2 + ["crowd", "outage"])
            if event == "forget":
                secret = draw.choice(["job a", "job b", " x", " y", "/one/"])
                steps.append(lambda secret=secret: forget(secret))
                runs = [(text, folder) for text, folder in runs if secret not in text and secret != folder + "/"]
            elif event == "crowd":
                steps.append(lambda: [hand_over(f"job new {number}", home()) for number in range(10)])

            waiting = [text for text in waiting if text in dict(runs) and event != "outage"]
            expected.append(waiting[0] if waiting else "job")
            waiting = waiting[1:] if waiting else answer
            if event == "outage":
                steps += [lambda: os.rename("keep/socket", "hidden"), key, lambda: os.rename("hidden", "keep/socket")]
            else:
                steps.append(key)

        shell.complaint = b"histkeep: can't reach the daemon"
        same(shell.lines_after(*steps), [f"{line}|" for line in expected], f"session {seed}: ")


run_checks()
