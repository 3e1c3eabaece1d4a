# Reviews

## 2027-01-07, at 6238c77

I tried the built program, with its hooks in bash 5.2:
- `forget` and `allow` twice, at once, at the prompt, on a busy daemon and before late spools;
- files that were cut short, replaced, removed or linked, and odd names for histkeep's folder;
- extreme times and limits, bytes that aren't UTF-8, and piping the program into itself;
- about 50 shell settings, history expansion, editing keys and signals, beside a bash with no hooks;
- 300 random pastes of long, failing and private commands;
- a million commands with 100 forgotten texts, and one command of 70 MB.

I saw no wrong search result, no panic, and no private line that was recorded as a command.

### Bugs, worst first

**1. An allowed text silently keeps new commands out, once its hash is removed under a running daemon.**
README.md warns that `forgotten` still gives an allowed text away, so a user may well remove it.
- Input: with the daemon running, `forget make`, `allow make`, and then remove the file `forgotten`, or
  just that text's line. Wait 11 s, and hand over `make a` and `ls`.
- Right: `list` shows both. By rule 16, an allowed text keeps nothing out until it's forgotten again.
  It does show `make a` if the daemon was stopped for the removal.
- Seen: each hook exits with 0, nothing is logged, and `list` shows only `ls`. `allow make` says
  `that text isn't forgotten`, and `make b` after that is dropped too. A restart brings neither back.

**2. With a relative folder on PATH, commands are lost after `cd`.**
- Input: histkeep is in ~/bin, and ~/.bashrc has `PATH=./bin:$PATH`, as is common for a project's own
  scripts. Open a terminal in ~, and run `cd proj`, `echo there` and `cd ..`.
- Right: all three are recorded with status 0 (rule 8). NOTES.md says that the hooks keep the program
  that PATH gave when they were loaded.
- Seen: bash prints `…/proj/bin/histkeep: No such file or directory` at each report. `cd proj` has no
  status, and the other two are lost. If proj has a bin/histkeep of its own, the hooks silently run
  that, and give it each command's text.

**3. `forget --stdin` leaves the secret, erases other commands, and reports success.** `suggest` and
`search` have that option, and README.md says that `forget` reads standard input.
- Input: hand over `login hunter2` and `git hash-object --stdin`. Run
  `echo hunter2 | histkeep forget --stdin`.
- Right: it forgets `hunter2`, or exits with 2 for a wrong command line and changes nothing.
- Seen: `Forgot 1 command. That text won't be recorded again.`, and exit 0. `hunter2` is still in the
  journal, and the git command is gone for good. Any unknown option is taken as the text, which is
  handy for `forget -phunter2`, but the user isn't shown which text was forgotten.

**4. `set +m; shopt -s lastpipe` changes bash's history, and can record a command twice.** That's how
`lastpipe` is turned on at a prompt. README.md lists no limit for it.
- Input: under `HISTCONTROL=ignoreboth`, type that line, and then `echo a` three times. Then, with
  `alias two=$'true\n(exit 5)'`, run `two`.
- Right: bash's history has `echo a` once (rule 10), and `two` is recorded once with 5 (rule 8).
- Seen: bash's history has `echo a` three times. `two` is recorded twice, with 0 and with 5.

**5. Some rarer shell states give a wrong record.** Rules 8, 9 and 12 rule these out, and README.md's
limits don't list them. Each command should be recorded as it was run, with its own status.
- After ` PWD=hunter2`, even as a private line, `echo a` is recorded with the folder `hunter2`.
- After `printf() { echo mine; }`, `false` is recorded as `mine`.
- After `unset LINENO`, paste `(exit 3)`, `echo b` and a private ` (exit 7)`. `echo b` is lost, and
  `(exit 3)` gets the status 7.
- After `set -k`, `false` is recorded with 0, and bash prints an error at each command.
- After `set -T` with a DEBUG trap that prints, as one that sets the window's title does, bash prints
  an error at each command and nothing is recorded.

### For the owner to decide
I tried each of these. They look deliberate, or follow from a rule, but could hurt a user.
- **Alt-W can show a text that was just forgotten.** Press it once, forget the next match's text in
  another terminal, and press it again. The line gets that command. NOTES.md allows this, but rule 14
  says that a search never shows a forgotten command.
- **In vi mode, Esc and then `s` or `w` is taken for Alt-S or Alt-W.** With `set -o vi` before the hooks,
  `echo he`, Esc, `sX` and Enter, a quarter of a second apart, ran `echo hello worldX`, not `echo hX`.
- **Losing whole lines of `forgotten` isn't noticed.** I emptied it under a running daemon, and the text
  was recorded again after the next `forget` of another. With the file removed, a command from after
  an earlier `allow` came back from a late spool, though I had forgotten and allowed its text again.
- **Putting back a `forgotten` from before an `allow` erases** the commands with that text that were
  recorded since, at the next start and with no message.
- **A text that ends in a carriage return or a second newline matches nothing.**
  `printf 'make\r\n' | histkeep forget` says `Forgot 0 commands.` and leaves `make test`.
- **A damaged `forgotten` stops all recording after one failed `forget` or `allow`,** though the daemon
  was recording until then. The hooks say why, and those commands are lost.
- **Under `ignoredups`, `fc -s`, `!!:p` and Ctrl-X Ctrl-E leave a repeat in bash's history.** README.md
  names only `history -s`, comments and syntax errors.
- **Forgotten texts slow every load.** With 100 and a million commands, starting took 7 s and forgetting
  8 s, where README.md gives 2 to 3 s. A suggestion during an `allow` timed out. No command was lost.
