# histkeep

With ten terminals open, it's easy to lose the command that you need. histkeep is a Linux daemon that
gathers the history of all of them. It suggests earlier commands by what you've typed, where you are,
what worked and what you ran just before, and it finds them by any of their words.

**It saves your commands on disk, with any passwords in them.** See [Secrets](#secrets).

## Trying it

Build it with `stet build`, and copy tmp/main to a folder on your PATH as `histkeep`. This example keeps
its history in a temporary folder, so it leaves yours alone. Its function `ran` stands in for the prompt
hooks, which report each command in real use.

```sh
(
  HISTKEEP_DIR=$(mktemp -d) || exit
  export HISTKEEP_DIR
  histkeep serve &
  until histkeep list 2> /dev/null; do sleep 0.1; done

  ran() {
    echo "$4" | histkeep start --session 1 --number "$1" --folder "$2"
    histkeep finish --session 1 --number "$1" --status "$3"
  }
  ran 1 /app   0 'git commit'
  ran 2 /notes 0 'git pull'
  ran 3 /app   1 'git psuh'
  ran 4 /app   0 'make test'
  histkeep suggest --folder /app git

  kill $!; wait; rm -r "$HISTKEEP_DIR"
)
```

The command that was run in /app comes first, and the one that has only failed comes last:

```text
git commit
git pull
git psuh
```

## Everyday use

Start the daemon with `setsid -f histkeep serve`, or have your login session or a systemd user unit run
`histkeep serve`. While it's down, commands wait in a spool file. Then end ~/.bashrc (bash 5.1 or later)
with this line, and open a new terminal:

    eval "$(histkeep bash-hook)"

Type the start of a command and press **Alt-S** for the best suggestion, or type any of its words and press
**Alt-W** to search. Either key replaces the line, and doesn't run it. Each further press gives the next of
the ten best, and then what you typed. You can also ask directly:

    histkeep suggest 'git '      # the ten best for this folder
    histkeep search logs docker  # the ten best that have both words
    histkeep list --limit 20     # time, session, exit status, folder and command
    histkeep sessions            # session, commands, first and last time, and last folder
    histkeep forget              # asks for a text, and erases every command that has it
    histkeep allow               # asks for a forgotten text, and records it again from now on

The history is kept in `$HISTKEEP_DIR`, or else `$XDG_STATE_HOME/histkeep` or `~/.local/state/histkeep`.
That folder has to be yours, with mode 700.

## Secrets

A line that you keep out of bash's history, by `ignorespace`, `HISTIGNORE` or `set +o history`, is never
recorded. **`unset HISTFILE` doesn't make a session private,** and nor does `HISTFILE=/dev/null`.

If a secret gets in, run `histkeep forget` and type it. That erases every command that has the text, and
keeps such commands out from then on. The text is taken exactly, with its case, and a command has it if
it's in any of these:
- the command as it's written;
- the command with every backslash, single quote and double quote left out;
- its folder's name, with a slash at the end.

So forgetting `pa$$word` erases `echo pa\$\$word`, and forgetting `/work/acme/` erases what ran there and
below. If you forget a text by mistake, give exactly that text to `histkeep allow`. New commands that have
it are then recorded, unless they have another forgotten text, but the old ones don't come back.

- **Change a leaked password anyway.** The file `forgotten` keeps a salted hash of each text, called its
  *fingerprint*, even once you've allowed it. Whoever gets that file, as from a backup, learns each text's
  length and can test guesses quickly.
- **Don't give a secret as an argument.** Bash keeps that in its own history, which `forget` doesn't touch.
  Type it when you're asked, or send it on standard input.
- **Check the count that `forget` prints.** An arrow key doesn't move the cursor at its prompt, so mend a
  typo with Backspace. A carriage return or a second newline that's piped in counts as part of the text.
  Either slip can leave the secret, with `Forgot 0 commands.`
- **A text with a backslash or a quote is found only as it's spelled.** Forgetting `it's` leaves
  `echo 'it'\''s'`.
- **Don't edit, remove or put back `forgotten` by hand.** Nothing notices a lost line, so its text can be
  recorded again or come back from a late spool. Losing an allowed text's line keeps that text out until the
  daemon is restarted. An older copy undoes any later `allow`, and erases the commands that it let in.

## Searching

`histkeep search [WORD...]` finds the commands that have every word somewhere in them, in any order. Words
are literal, and an argument is one word even if it has spaces. A word with no capital A to Z matches those
letters in either case, and any other is compared exactly. `--stdin` adds words from standard input, where
other users can't see them. Folders aren't searched, and a command that contains `histkeep search` never
matches.

A run of a command counts only if it passes every filter that you give:
- `--in FOLDER` keeps the runs in that folder or below it.
- `--worked` or `--failed` keeps the successes or the failures. A run with no status is neither.
- `--since TIME` keeps the runs that began at or after TIME, and `--before TIME` those that began before it.
  Write TIME as `list` prints it, or as a whole number of minutes, hours or days ago, such as `90m` or `7d`.

Each match with a run that counts gets one line. That has the time, session, status and folder of its latest
such run, the number of those runs, and the command, with tabs between them. `--null` prints only the exact
commands, with a NUL after each. The lines come in the order that `suggest` gives with no prefix, and
`--limit`, 10 by default, applies last.

## The ranking

Each text that begins with the prefix gets the sum of these points, each rounded down.

| For | Points |
|-|-|
| Sequence | 600 × the times that it came straight after this terminal's last command, in any terminal ÷ (that count for all the matching texts + 1) |
| Location | 300 × its runs in this folder ÷ (those runs + 1). With none, 75 if it was run in a folder above or below |
| Recency | 10,000 ÷ (50 + the commands that have been run since) |
| Success | 200 × (successes + 1) ÷ (successes + failures + 2) |

A text that has failed and never succeeded comes after all the others. A tie goes to the more recent.
Ctrl-C, Ctrl-Z and a closed pipe (statuses 130, 148 and 141) count as neither success nor failure.

## Other shells

Hooks for another shell call `histkeep new-session` once, and then `start` and `finish` for each command, as
the example does. Any user can see a process's arguments, so a real hook should export `$PWD` in place of
passing `--folder`, and send what's been typed to `suggest --stdin` or `search --stdin`. Before it shows a
command from an earlier answer, it should send that to `histkeep has`, which prints `yes` or `no`.

## Limits

The limits on forgetting are under [Secrets](#secrets).

**What's recorded**
- A command that ends the shell, such as `exit` or `exec`, gets no status.
- Ctrl-C ends a hook, which can lose that one report. If it stops a prompt command of your own, the command
  before that gets the status 130.
- In a paste, a command that's straight before a line with a syntax error gets that error's status, 2.
- Under `ignoredups`, a repeat of the line before is left out if `HISTCONTROL` is read-only, or if the same
  paste turned that setting on. Other repeats are recorded.
- What's run from the editor by Ctrl-X Ctrl-E isn't recorded. With `shopt -u cmdhist`, only the last line of
  a long command is.
- Commands can be lost or recorded wrongly after you define a function named `printf`, or after
  `unset LINENO`, `set -k`, `set -T` with a DEBUG trap that prints, or `BASH_XTRACEFD=1; set -x`. So can one
  of about 128 KB or more under `set -a`. Undo the setting, or open a new shell.
- With `set +m; shopt -s lastpipe`, an alias of several lines is recorded once for each, and repeats stay in
  bash's history.

**Your bash settings**
- The hooks live in `PS0` and at the end of the array `PROMPT_COMMAND`, after your own prompt commands, and
  need `promptvars` left on. You can use `$PROMPT_COMMAND` as usual. If you replace `PS0`, or unset or replace
  that whole array, load them again. Remove an item of your own by its index, and not by -1.
- `PS0`, `PROMPT_COMMAND`, `HISTIGNORE`, `HISTCONTROL` and the `READLINE_` variables have to stay writable.
  Names that begin with `__histkeep` are histkeep's.
- If your PATH has a relative folder, such as `./bin`, give histkeep's full path in ~/.bashrc. Otherwise a
  terminal that opens in a project could load that project's program.
- In vi mode, Esc and then `s` or `w` can be taken for Alt-S or Alt-W. Put `bind 'set keyseq-timeout 20'` in
  ~/.bashrc, or give up the keys with `bind -r '\es'; bind -r '\ew'`.

**Bash's own history** ends up as it would without histkeep, except that under `ignoredups` or `ignoreboth` a
repeat is let in, and only dropped at the next prompt.
- A repeat pushes the oldest line out of a full history, even one that isn't saved yet. `history -a` at the
  prompt, or a larger `HISTSIZE`, keeps that line.
- `history` becomes a function that drops the repeats and then calls the builtin, unless you have a function
  of that name.
- A repeat stays if it's saved first, as by `builtin history -a`, or if the shell exits or a command edits the
  history first. So does a repeated comment, syntax error or `history -s`, and a repeat by `fc -s`, `!!:p` or
  Ctrl-X Ctrl-E.
- With `erasedups` as well, bash acts as under `erasedups` alone, so each repeat adds a line to what it
  appends to the history file.
- If `HISTCONTROL` is exported, a child bash that doesn't load the hooks keeps its repeats.

**The files**
- To clear the history, stop the daemon and remove both `journal` and `spool`.
- If `forgotten` is damaged, all recording stops at the next start, `forget` or `allow`, and the hooks say why.
  As a last resort, stop the daemon, remove the file, start it and forget each text again.

**With a million commands**
- A hook takes about 3 ms, a suggestion 0.1 to 0.3 s, a search 0.1 to 0.6 s, allowing about 1 s, and starting
  or forgetting 2 to 3 s. The daemon holds about 350 MB, after a peak of 680 MB.
- With 100 forgotten texts, starting or forgetting takes 7 to 8 s, and a key that's pressed during a `forget`
  or an `allow` can time out.
- If the journal can't grow, as on a full disk, each command's hooks take 0.5 s and questions can time out.
  Commands wait in the spool, if that can still be written.

## What's proved and what's only tested

The proofs cover calls that return, so they don't rule out a crash. They trust Stet's library, and assume that
no two texts have the same SHA-256.

**These are proved of the history in the daemon's memory:**
- No command is there twice. A new one is added unless a fingerprint keeps it out, and adding it loses no
  other. A status goes only to its own command, and the first one stands.
- While the history has a text's fingerprint, none of its commands has that text. Forgetting a text keeps
  every other command, and every status.
- A hook marks each command with the latest `allow`. An allowed text keeps out the commands that are marked
  as earlier, and none that has the latest mark. Allowing it removes no command, and leaves every other text
  forgotten.
- Asked whether it has a text, it says yes just if one of its commands is exactly that.

Forgetting and allowing load the history again. It's only tested that the journal then gives back the same
commands, and that the hooks and the daemon agree on the latest `allow`.

**These are proved of suggestions and searches,** from the question that the daemon is given to what it finds:
- The same commands and statuses give the same ranking, whatever order they arrived in.
- Every suggestion is in the history and begins with the prefix. Every search result is in the history and has
  the words, and comes with its latest run that counts, that run's status and the right count.
- Both come in the ranking's order, with none twice. A match is left out only if better ones fill the limit,
  and other words or filters never reorder those that remain.

**These are proved of the steps that save and load.** They stop at the calls that read and write a file, and say
nothing of which file that is, of a crash or of another process.
- A report or a fingerprint is encoded as one line, which decodes to the same value.
- `start` looks up the latest `allow` once, before it reads its input, and marks the command with that.
- Handing over a report succeeds only if the daemon confirmed it, it was synced to the spool, or a fingerprint
  keeps it out. A hook reads the fingerprints after it opens the spool, and spools no command that they keep out.
- The daemon confirms a report only after recording it and syncing its line, and empties the spool only after
  recording each report there that it can decode. Loading leaves out none that it can decode. Repeats and
  forgotten commands are the exceptions.
- It confirms a `forget` only after saving the earlier fingerprints again, and then rewriting the journal and
  emptying the spool. That the new fingerprint is saved, and the text is gone from the files, is only tested.
- It confirms an `allow` only if the text was forgotten, and only after saving every fingerprint, with that
  text's noted as allowed. That nothing else in the file still keeps the text out is only tested.

**These are checked on every call:** the folder has to be an absolute path, yours and closed to others, and the
other end of the socket has to be yours. It's proved that the folder is opened, a request is sent or a
connection is accepted only if it passes. The refusals are tested with a simulated second user, and not a
real one.

**Everything else is only tested:**
- The tests check that nothing is lost, recorded twice or brought back between socket, spool and journal. They
  run the real program under simulated kills, power failures, full disks, clock changes and racing terminals.
- They check the command line, what's printed, what `list` and `sessions` select, and how folders, times and
  words are read.
- They check the files' permissions, that a fingerprint is a salted SHA-256, that an earlier build's files open,
  and that a search leaves no trace.
- They try the hooks and keys in a real bash 5.2, by examples and random sessions, and compare its history,
  variables and prompt commands with those of a bash with no hooks.
- They check that bash survives typos. Bash 5.2 damages its own memory after a syntax error inside `$(…)`, and
  the hooks work around that in a way that's been tried only with bash 5.2.15 and glibc 2.36.

To run the proofs and the tests, use `stet prove` and `stet test --scripts`. test/shells.py says how to run one
bash check alone, and NOTES.md has the finer rules.
