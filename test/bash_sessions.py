#!/usr/bin/env python3
"""Types random sessions into a real bash, and checks what $PROGRAM and bash record."""
import os
import random

from random_sessions import draw_session
from shells import HOOKS, SEEDS, SHARING, for_each, fresh_shell, run_checks, same


@for_each(SEEDS)
def check_own_history(seed):
    """Bash's history ends up as it does with no hooks, apart from what README.md says of ignoredups."""
    os.mkdir("app")
    settings, prompts, _ = draw_session(random.Random(seed))
    plain = settings
    if "ignoredups" in settings or "ignoreboth" in settings:
        prompts = [[line for line in lines if not line.lstrip().startswith(("history", "#"))] for lines in prompts]
        prompts.append(["set -o history", "echo last"])  # This refills a history that a repeat left short.
        if "erasedups" in settings and SHARING in settings:
            plain = settings.replace("ignoredups", "").replace("ignoreboth", "ignorespace")

    def history_after(settings, hooks):
        with fresh_shell(settings, ["echo old", "echo other"], hooks) as shell:
            for lines in prompts:
                shell.paste(lines)
            return shell.own_history()

    same(history_after(settings, HOOKS), history_after(plain, ""), f"session {seed} has {settings} and {prompts}: ")


run_checks()
