# histkeep

A Linux daemon that gathers the command history of every open terminal, and suggests earlier
commands by prefix, folder, success and what you ran just before. It also finds them by any words in
them, and by where, when and how they ran.

## Running it

Build it with `stet build`, and copy tmp/main to a folder on your PATH as `histkeep`. Start the
daemon, or have your login session or a systemd user unit run `histkeep serve`:

    setsid -f histkeep serve

End ~/.bashrc (bash 5.1 or later) with:

    eval "$(histkeep bash-hook)"

The hooks keep to the program that this line runs. If your PATH has a relative folder, such as `./bin`,
give the full path there, so that a terminal which opens in a project doesn't load that project's.

Now type the start of a command and press **Alt-S** for the best suggestion. Press it again for the
next one. Or type any words of a command and press **Alt-W** to search for it. While the daemon is
down, commands wait in a spool file.

    histkeep suggest 'git '      # the ten best for this folder
    histkeep search logs docker  # the ten best that have both words
    histkeep list --limit 20     # time, session, exit status, folder and command
    histkeep sessions            # session, commands, first and last time, and last folder
    histkeep forget              # asks for a text, and erases every command that has it
    histkeep allow               # asks for a forgotten text, and records it again from now on

`forget` also takes the text as an argument or on standard input, but bash keeps an argument in its
own history, which histkeep doesn't touch. `--stdin` is the same as giving no text. A text that begins
with `-` has to follow `--`, as in `histkeep forget -- -pswordfish`.

A command that has the text isn't recorded again, unless you allow it. A command has a text if that's
in any of these:
- the command as it's written;
- the command with every backslash, single quote and double quote left out;
- its folder's name, with a slash at the end.

So forgetting `pa$$word` erases `echo pa\$\$word`, and forgetting `/work/acme/` erases what ran in
`/work/acme` and below it. Your text is taken exactly as it is, with its case. No rule can catch
every spelling: a text that itself has a backslash or a quote is found only as spelled, so forgetting
`it's` leaves `echo 'it'\''s'`.

**If you forgot a text by mistake, run `allow`.** It takes the text as `forget` does, and that has to be
exactly what you forgot. Commands that you run from then on are recorded in every terminal, unless they
have another forgotten text. Those that were erased or left out don't come back, even from a late
spool. You can forget the text again, and allow it again.

**Change a leaked password anyway.** Whoever gets the file `forgotten`, as from a backup, learns each
text's length and can test guesses quickly. That goes for a text that you've since allowed, too.

A line that you keep out of bash's history, by `ignorespace`, `HISTIGNORE` or `set +o history`, is
never recorded. Every other command is, even a repeat within the same second under `ignoredups` or
`erasedups`, with these limits:
- If a paste itself turns on `ignoredups`, a later line that repeats the one just before is left out.
  So is any such repeat if `HISTCONTROL` is read-only.
- In a paste, a command that's straight before a line with a syntax error gets that error's status, 2.
- Ctrl-C ends a hook, which can lose that one report.
- A command that ends the shell, such as `exit` or `exec`, gets no status.
- What's run from the editor by Ctrl-X Ctrl-E isn't recorded.
- With `shopt -u cmdhist`, only the last line of a long command is recorded.
- The hooks live in `PS0` and at the end of the array `PROMPT_COMMAND`, and need bash's `promptvars`
  left on. You can read, set and clear `$PROMPT_COMMAND` as usual. If you replace `PS0`, or unset or
  replace that whole array, load them again. Remove an item of your own by its index, and not by -1.
- Your own prompt commands run before the hooks. If you stop one with Ctrl-C, the command before it
  gets the status 130.
- Bash's `PS0`, `PROMPT_COMMAND`, `HISTIGNORE` and `HISTCONTROL` have to stay writable, and so do its
  `READLINE_` variables for Alt-S and Alt-W. Names that begin with `__histkeep` are histkeep's. Your
  own variables may be read-only: they don't change what's recorded, and the hooks don't change them.

Bash's own history ends up as it would without histkeep, except that under `ignoredups` or
`ignoreboth` a repeat is let in, and only dropped at the next prompt. So:
- `history` is a function, which drops the repeats and then calls the builtin, so that a `history -a` at
  the prompt doesn't save them. If you have a function of that name, it's left alone.
- A repeat stays if it's saved first, as by `builtin history -a`, or if the shell exits or a command
  edits the history first. So does a repeated comment, syntax error or `history -s`, and a repeat by
  `fc -s`, `!!:p` or Ctrl-X Ctrl-E.
- A repeat pushes the oldest line out of a full history, even one that isn't saved yet. `history -a` at
  the prompt, or a larger `HISTSIZE`, keeps it.
- With `erasedups` as well, bash acts as under `erasedups` alone, so each repeat adds a line to what
  it appends to the history file.
- If `HISTCONTROL` is exported, a child bash that doesn't load the hooks keeps its repeats.

Hooks for another shell need three commands:

    session=$(histkeep new-session)                                    # once
    echo 'make test' | histkeep start --session $session --number 1
    histkeep finish --session $session --number 1 --status 0

Any user can see a process's arguments. So a hook should export `$PWD` in place of passing
`--folder`, and send what's been typed to `histkeep suggest --stdin` or `search --stdin`. Before it shows a
command from an earlier answer, it should send that to `histkeep has`, which prints `yes` or `no`.

The socket and the files are in `$HISTKEEP_DIR`, or else `$XDG_STATE_HOME/histkeep` or
`~/.local/state/histkeep`. The folder has to be yours, with mode 700. An empty setting counts as
unset, and so does a relative `XDG_STATE_HOME`. A relative `HISTKEEP_DIR`, such as `'~/keep'` in
quotes, is refused, and so is a relative `HOME` if it would be used.

## Other limits

Privacy and forgetting:
- **`unset HISTFILE` doesn't make a session private,** and nor does `HISTFILE=/dev/null`. Use
  `set +o history`.
- **`forget` takes an arrow key or a carriage return as part of its text,** and a second newline too. It
  then says `Forgot 0 commands.` and leaves the secret. Mend a typo with Backspace, pipe the text
  through `tr -d '\r'`, and check the count.
- **Don't edit, remove or put back the file `forgotten` by hand.** Use `forget` and `allow`. Nothing
  notices a lost line, so its text can be recorded again or come back from a late spool. Losing an
  allowed text's line silently keeps that text out until the daemon is restarted. An older copy erases
  the commands that were recorded since an `allow`.
- If `forgotten` is damaged, all recording stops at the next start, `forget` or `allow`, and the hooks
  say why. As a last resort, stop the daemon, remove the file, start it and forget each text again.
- Removing `journal` doesn't clear the commands that wait in `spool`. Stop the daemon, and remove both.

In bash:
- **In vi mode, Esc and then `s` or `w` can be taken for Alt-S or Alt-W.** Put
  `bind 'set keyseq-timeout 20'` in ~/.bashrc, or give up the keys with `bind -r '\es'; bind -r '\ew'`.
- With `set +m; shopt -s lastpipe`, repeats stay in bash's history, and an alias of several lines is
  recorded once for each. Keep that setting for scripts.
- Commands can be lost or recorded wrongly after you define a function named `printf`, or after
  `unset LINENO`, `set -k`, `set -T` with a DEBUG trap that prints, or `BASH_XTRACEFD=1; set -x`. So can
  one of about 128 KB or more under `set -a`. Undo the setting, or open a new shell.

With a million commands:
- Each forgotten text slows loading. With 100, starting or forgetting takes 7 to 8 s, and a key that's
  pressed during a `forget` or an `allow` can time out. Press it again afterward.
- If the journal can't grow, as on a full disk, each command's hooks take 0.5 s and questions can time
  out. Commands wait in the spool, if that can still be written. Free some room.

## Searching

`histkeep search [WORD...]` finds the commands that have every word somewhere in them as written, in
any order. Their folders aren't searched. Words are literal, and an argument is one word even if it
has spaces. A word with no capital A to Z matches those letters in either case, and any other word is
compared exactly. With no words, every command matches. `--stdin` adds the words on standard input,
split at spaces, tabs and newlines, which keeps them out of the process's arguments and bash's history.

A command that contains `histkeep search` never matches, though it's still recorded, listed and
suggested. An alias isn't recognized, so a search that you run by one can find itself.

A run counts only if that one run passes every filter that's given:
- `--in FOLDER`: it ran in that folder or below. A relative FOLDER starts from where you are. `.`, `..`
  and extra slashes are worked out by name, and links aren't followed.
- `--worked` or `--failed`: it was a success, or a failure, as the ranking means them. A run with no
  status is neither.
- `--since TIME`: it began at or after TIME. `--before TIME`: it began before it. TIME is in the form
  that `list` prints, with or without the fraction, or is a whole number of minutes, hours or days
  ago, such as `90m`, `12h` or `7d`.

Each matching text with a run that counts gets one line, with tabs between the time, session, status
and folder of its latest run that counts, how many of its runs count, and the command. `--null` prints
only the exact commands, with a NUL after each.

The lines come in the order that `suggest` gives with no prefix and no limit, so what you search for
never changes a text's points. `--folder` and `--session` say where you are, and filter nothing.
`--limit`, 10 by default, applies last.

Alt-W searches for the words on your line, split as for `--stdin`, from this folder and terminal. It
replaces the line with the best match, and doesn't run it. Each further press gives the next of the ten
best, and then what you typed. With no match, or on a failure, the line stays. After an edit, or on
changing between Alt-W and Alt-S, a press starts afresh from the line as it stands.

A further press of either key passes over any command that's been forgotten since the first. If it gets
no answer from the daemon, it gives back what you typed.

## The ranking

Each text that begins with the prefix gets the sum of these points, each rounded down.

| For | Points |
|-|-|
| Sequence | 600 × the times that it came straight after this terminal's last command, in any terminal ÷ (that count for all the matching texts + 1) |
| Location | 300 × its runs in this folder ÷ (those runs + 1). With none, 75 if it was run in a folder above or below |
| Recency | 10,000 ÷ (50 + the commands that have been run since) |
| Success | 200 × (successes + 1) ÷ (successes + failures + 2) |

A text that has failed and never succeeded comes after all the others. A tie goes to the more recent.
Ctrl-C, Ctrl-Z and a closed pipe (statuses 130, 148 and 141) count as neither success nor failure.

## What's proved and what's tested

The proofs cover calls that return. They don't rule out a panic, and they trust Stet's library.

A forgotten text is kept as a salted hash, called its *fingerprint*. A hook marks each command with the
latest `allow` in the file `forgotten`, which is how the daemon tells that it began after that one.

**Proved of the history in memory:**
- It never has a command twice. A new command is added unless a fingerprint keeps it out, and adding
  one loses no other.
- A status goes to its own command, the first one stands, and no other command's changes.
- While it has a text's fingerprint, none of its commands has that text, by the rule under "Running
  it". Once the text is allowed, only commands that are marked as beginning later can have it.
- Forgetting a text keeps every status, and every command that doesn't have the text.
- Allowing a text leaves every other text forgotten. It removes no command, and brings back none that's
  marked as beginning earlier.
- An allowed text keeps out no command that's marked with the latest `allow` that the daemon knows of.
- Asked whether it has a text, it says yes just if a command that isn't forgotten is exactly that. That
  the keys ask, and heed the answer, is only tested.

These assume that no two texts have the same SHA-256. They also rely on two things that are only tested:
- Forgetting and allowing load the history again, and the journal has to give back the same commands.
- The hooks and the daemon have to agree on the latest `allow`. They may not if `forgotten` is changed
  by hand.

**Proved of the ranking:**
- Two histories with the same commands and statuses give the same ranking, whatever order those
  arrived in. The daemon always sorts its history by time before it ranks or lists it.
- Every suggestion is in the history and begins with the prefix. None comes twice, and no such
  command is left out while there's room under the limit.
- They come in the order given above, which src/ranking_rules.stet restates for the proof. Any text
  that the limit cuts off ranks below all that are shown.

**Proved of a search,** from the words and filters that the daemon is given to the hits that it finds:
- It shows only commands that are in the history, have the words and have a run that counts, and none
  twice. None is one that a fingerprint keeps out. src/search_rules.stet restates the rules.
- Each hit has its text's latest run that counts, that run's status, and the number that count.
- They come in the ranking's order with no prefix, and a match is left out only if the limit is filled
  by better ones. Other words or filters never reorder those that remain.
- Working out a folder's `.`, `..` and slashes, reading a TIME and splitting words are only tested.

**Proved of the steps that save and load.** These stop at the calls that read and write a file, and
say nothing of which file that is, of a crash or of another process. An *event* is a hook's report of
a command or of its status.
- An event or a fingerprint is encoded as one line, which decodes to the same value.
- `start` looks up the latest `allow` once, before it reads its input, and marks the command with that.
- Handing over an event succeeds only if the daemon confirmed it, or it was added to the spool and
  synced, or a fingerprint keeps it out. A hook reads the fingerprints after it opens the spool, and
  spools no command that they keep out.
- The daemon confirms an event only after adding it to the history and syncing its line, unless it's a
  repeat or forgotten.
- It records each event that it could decode from the spool before it empties the spool. Loading leaves
  out no event that it could decode, but for repeats and forgotten commands.
- It confirms a `forget` only after it has saved all the earlier fingerprints again, and then rewritten
  the journal and emptied the spool. That it saves the new text's fingerprint with them, and that the
  text is then gone from the files, is only tested.
- It confirms an `allow` only if the text was forgotten, and only after saving all the fingerprints,
  with that text's noted as allowed. If the text wasn't forgotten, it saves no fingerprint. That
  nothing else in the saved file still keeps the text out is only tested.

**Checked at run time:** the folder has to be an absolute path, yours and closed to others, and the
other end of the socket has to be yours. It's proved that the folder is opened, a request is sent or a
connection is accepted only if it passes. The refusals are tested with a simulated second user, but not
with a real one.

**Only tested:**
- What ends up in the files: that nothing is lost or recorded twice between socket, spool and
  journal, that a new fingerprint is saved and loaded, and that a rewritten journal has all the
  other commands and no forgotten text. These run the real program under simulated kills, power
  failures and full disks, and stall or kill a hook or a `forget` at each of its file operations.
- That an `allow` takes effect at once, and lasts through kills, power failures and changes of the
  clock. One is killed at each of its file operations.
- Races between terminals: about 300 simulated runs of one or two, and about 150 of ten.
- That a fingerprint's digest is a salted SHA-256, and that an earlier build's files can be read.
- Which setting names the folder, and that a refused one creates nothing.
- The command line, what's printed, and what `list` and `sessions` select. For `forget` and `allow`,
  every pair of 17 awkward arguments is compared with a model.
- That a search leaves the journal as it was, and puts its words in none of the daemon's files or its log.
- The bash hooks, in a real bash 5.2, by examples and by random sessions of typed, pasted and private
  lines under each `HISTCONTROL` and a mix of other settings. They're also interrupted, loaded again
  and run with a changed `HOME` or `PATH`, and beside a user's variable for each word in the script.
  Bash's own history and the shell's state are compared with those of a bash with no hooks.
- That bash survives typos, typed or pasted. Bash 5.2 damages its own memory after a syntax error inside
  `$(…)`. The hooks work around that, in a way that's been tried only with bash 5.2.15 and glibc 2.36.
- That ~/.bash_history differs from a plain bash's only by repeats, and that your prompt commands run as
  they would there, in random sessions that save and change them.
- That the hooks run the program that loaded them under a relative `PATH`, and record bash's own folder
  whatever is done to `PWD`.
- That the keys pass over forgotten commands, with forgets, new commands and outages between presses.
- That commands which arrive out of order take about as long to load as those in order.
- The files' permissions, and that the bash hooks put no command, folder or word to search for in a
  process's arguments.

With a million commands, a hook takes about 3 ms, a suggestion 0.1 to 0.3 s, a search 0.1 to 0.6 s,
allowing about 1 s, and starting or forgetting 2 to 3 s. The daemon then holds about 350 MB, after a
peak of 680 MB.
