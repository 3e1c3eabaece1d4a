"""Draws the sessions for bash_recording.py and bash_own_history.py."""
from shells import BYSTANDERS, SHARING

# Each is what's typed, what's listed if that differs, and the exit status.
COMMON = [("echo a", None, 0), ("false", None, 1), ("(exit 3)", None, 3)]
RARE = [
    ("echo old", None, 0), ("echo A", None, 0), ("pwd", None, 0), ("cd ~/app", None, 0), ("cd ~", None, 0), ("two_lines", None, 4),
    ("for x in 1 2\ndo false\ndone", "for x in 1 2; do false; done", 1), ("echo 'a\nb'", "echo 'a\ufffdb'", 0),
    ("history -d 1 2>&- || :", None, 0), ("history -c", None, 0), ("history -r", None, 0),
    ("history -s other", None, 0), ("set +o history", None, 0), ("set -o history", None, 0),
]


def draw_session(draw):
    """Returns settings, the lines to enter at each prompt, and what has to be recorded."""
    words = [word for word in ["ignorespace", "ignoredups", "ignoreboth", "erasedups"] if draw.random() < 0.5]
    ignored = draw.choice(["", "pwd", "false"])
    settings = "; ".join([
        f"HISTCONTROL={':'.join(words)}", f"HISTIGNORE={ignored}", "alias two_lines=$'true\\n(exit 4)'",
        draw.choice([":", ":", "HISTSIZE=2", SHARING]),
        *sorted(draw.sample(BYSTANDERS, 4), key=BYSTANDERS.index),  # So LC_ALL is set before it's read-only.
    ])

    prompts, expected, folder, is_history_on = [[]], [], "", True
    for _ in range(30):
        if draw.random() < 0.1:
            prompts[-1].append(draw.choice(["", "# a comment"]))
        if prompts[-1] and draw.random() < 0.3:
            prompts.append([])

        typed, shown, status = draw.choice(draw.choice([COMMON, COMMON, RARE]))
        if not is_history_on and draw.random() < 0.5:
            typed, shown, status = "set -o history", None, 0
        space = " " if draw.random() < 0.2 else ""
        prompts[-1].append(space + typed)

        is_private = space + typed == ignored or space and ("ignorespace" in words or "ignoreboth" in words)
        if is_history_on and not is_private:
            expected.append((str(status), folder, space + (shown or typed)))
        folder = {"cd ~/app": "/app", "cd ~": ""}.get(typed, folder)
        is_history_on = {"set +o history": False, "set -o history": True}.get(typed, is_history_on)
    return settings, prompts, expected
