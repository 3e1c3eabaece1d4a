# Notes

## Rules that must always hold
1. Each command is recorded once, even if it arrives by both socket and spool. Once a hook has handed
   it over, it's never lost, even if the daemon is down or killed, or the power fails.
2. Every command that I run and don't keep private is recorded with its own status, whether typed or
   pasted, under any `HISTCONTROL`, apart from forgotten texts and README.md's limits.
3. A private line is never recorded, never makes another command be recorded twice, and never gives
   its status to another command, apart from README.md's limit on syntax errors.
4. The same history always gives the same ranking, whatever order it arrived in and whenever I ask.
5. I'm only offered commands that I ran. Those from `suggest` and Alt-S begin with what I've typed.
6. A search shows every command that matches and fits under the limit, once, and no other. Adding a
   word or a filter never reorders those that remain. A search changes nothing in my history.
7. Once I'm told that a text is forgotten, it's in none of the daemon's files, and nor is any command
   that has it by README.md's rule, apart from those that I run after allowing it. No search or key
   shows me such a command, and no late spool brings one back, even once the text is allowed. This
   doesn't cover the files' own words, such as field names, times and ids.
8. Forgetting a text costs me no other command. Allowing one removes no command, and leaves every other
   text forgotten.
9. Once I'm told that a text is allowed, it keeps none of my new commands out until I forget it
   again, even if the daemon is down, killed or restarted.
10. No other user can read my history or add to it. This doesn't cover the session, number and status
    in a hook's arguments.
11. Words that I give by Alt-W or standard input are in no file, log or process's arguments.
12. Where my history is kept never depends on the folder that I'm working in.
13. Bash's own history ends up as it would without histkeep, and every command that bash would save is
    saved. Rule 2 wins where they clash, which is in README.md's limits for `ignoredups`.
14. My own variables don't change what the hooks record, and the hooks don't change them. A prompt
    command that I removed never runs.
15. A typing mistake that bash survives without the hooks, it survives with them.

## Other rules

### Recording
- A command is known by its session and number. If two reports of one disagree, the first stands.
- A blank command isn't recorded. Nothing that's recorded expires.
- A hook waits 250 ms for the daemon, and then waits as long as it takes for its turn at the spool.
  It says so after 10 s. If it can't write there, as on a full disk, it prints why and exits with 1.
- The daemon empties the spool when it starts, before each question and every 10 s. A spool or a
  journal that's put back by hand keeps a forgotten text on the disk until then.
- A damaged line of the journal is skipped and logged, and stays until the next `forget`. One in the
  spool is dropped and logged. One in `forgotten` stops the daemon from starting and the hooks from
  spooling commands, since its text could otherwise come back. `forget` and `allow` then fail.

### The command line
- `suggest`, `search`, `has`, `list`, `sessions`, `forget` and `allow` need the daemon. The first three
  give up after 3 s. A failure exits with 1, and a wrong command line with 2.
- Control characters and bytes that aren't UTF-8 are printed as U+FFFD, except with `--null`.
- Prefixes and folders are compared exactly, with case. A slash at the end of `$PWD` or `--folder` is
  ignored, but links aren't resolved.
- An empty setting for histkeep's folder counts as unset, and so does a relative `XDG_STATE_HOME`. A
  relative `HISTKEEP_DIR`, such as `'~/keep'` in quotes, is refused, and so is a relative `HOME` if it
  would be used.
- Only histkeep's own folder is checked for its owner and mode, and not those above it.
- Every command but `bash-hook` and `new-session` refuses a relative folder before it reads its input.
  The bash hooks then show the message at each report, and my command runs as usual.

### Suggesting and searching
- A command that's unrecorded or forgotten breaks a sequence, so its neighbors don't count as one.
  A terminal's last command is the recorded one with the highest number, whatever the clock says.
- A search that finds nothing exits with 0. An unreadable TIME, `--worked` with `--failed` and an
  unknown option are wrong command lines, so a word that looks like an option has to follow `--`.
- With no words, every command matches. `--stdin` and Alt-W split words at spaces, tabs and newlines.
  `--folder` and `--session` say where I am, and filter nothing.
- A command that contains `histkeep search` is still recorded, listed and suggested. An alias isn't
  recognized, so a search that I run by one can find itself.
- A TIME that's written out is in UTC, with its `T` and `Z`, and may leave out the fraction. A day ago
  is 24 hours ago.
- `--in` works out `.`, `..` and extra slashes by name, in a run's folder too, since bash keeps the `//`
  of `cd //work`. A relative FOLDER starts from where I am, and for `--in` alone, a relative `--folder`
  starts from `$PWD`. If that leaves FOLDER with nowhere to start from, the search fails.
- A key asks from this folder and terminal at its first press, and further presses go through that
  answer. After an edit that changes the line, or on changing keys, a press starts afresh.
- With no match, or on a failure, the line stays. For Alt-W the cursor stays too, and the next press
  searches again.
- A further press passes over a command that's been forgotten since the first, and no eleventh replaces
  it. If the daemon doesn't answer, the press gives back what I typed. That's given back even if it has a
  forgotten text, and the press after that begins the round again.

### Forgetting and allowing
- A blank text can't be forgotten or allowed. One that's been allowed can be forgotten and allowed again.
- `--stdin` is the same as giving no text, and beside a text it's a wrong command line. So is any argument
  before `--` that begins with `-`, other than `--stdin`, `--help` and `-h`, and the message doesn't
  repeat it.
- A `forget` or an `allow` that fails may still take effect, so run it again to be sure. An `allow` then
  succeeds, or says that the text isn't forgotten.
- A `forget` needs room on the disk for a copy of the journal, and until it has that, the daemon answers
  nothing. It also fails if hooks keep it from the spool for a second.
- The root folder's name already ends with a slash, so forgetting `//` leaves what ran in `/`.
- The rule for having a text also covers texts that an earlier build forgot, from the daemon's start.
- A command is new to an `allow` if its hook began after it, whatever the clock says. One that began
  earlier stays out, even if it comes later in a spool or in a journal that's put back. A hook begins
  when `start` reads `forgotten`, which it does before it waits for its input.
- A fingerprint is a text's length, the sum of its bytes and a salted hash, which is a fast one by the
  owner's choice.
- Forgetting leaves a command's session, number and exit status in the journal. It replaces files,
  and doesn't overwrite the disk's freed blocks or reach backups.

### The bash hooks
- Each interactive bash that loads the hooks has its own session. Loading them again keeps it, even if
  the first were an earlier build's. In a bash that isn't interactive, they do nothing.
- Ctrl-Z and Ctrl-\ don't stop a hook.
- To record a repeat under `ignoredups`, the hooks change that word in `HISTCONTROL` to `histkeepdups`.
- The hooks are items 1000000 and 1000001 of `PROMPT_COMMAND`. Under `set -u`, loading them makes an
  unset `$PROMPT_COMMAND` empty.
- They keep the `histkeep` that printed them, by its absolute path. If that had another name or is gone,
  they keep the one that PATH gave when they were loaded.
- They keep the `HOME` and `XDG_STATE_HOME` of the next prompt, and follow a later change of
  `HISTKEEP_DIR`.
- They take the folder from `pwd -L`, whatever `$PWD` says, and pass it on in the variable
  `__histkeep_folder`. Only a bash that began in a deleted folder goes by `$PWD`.
