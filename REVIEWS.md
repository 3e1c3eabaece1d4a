# Reviews

Each review describes the program as it was then. Bugs 2, 3, 6 and 7 have since been fixed, and so have
the cases of `PWD`, of Alt-W after a forget, and of the crash after a typo. README.md gives the rest as
limits.

## 2027-01-07, at 6238c77

I tried the built program, with its hooks in bash 5.2:
- `forget` and `allow` twice, at once, at the prompt, on a busy daemon and before late spools;
- files that were cut short, replaced, removed or linked, and odd names for histkeep's folder;
- extreme times and limits, bytes that aren't UTF-8, and piping the program into itself;
- about 50 shell settings, history expansion, editing keys and signals, beside a bash with no hooks;
- 300 random pastes of long, failing and private commands;
- a million commands with 100 forgotten texts, and one command of 70 MB.

I saw no wrong search result, no panic, and no private line that was recorded as a command.

### Bugs, worst first

**1. An allowed text silently keeps new commands out, once its hash is removed under a running daemon.**
README.md warns that `forgotten` still gives an allowed text away, so a user may well remove it.
- Input: with the daemon running, `forget make`, `allow make`, and then remove the file `forgotten`, or
  just that text's line. Wait 11 s, and hand over `make a` and `ls`.
- Right: `list` shows both. By rule 16, an allowed text keeps nothing out until it's forgotten again.
  It does show `make a` if the daemon was stopped for the removal.
- Seen: each hook exits with 0, nothing is logged, and `list` shows only `ls`. `allow make` says
  `that text isn't forgotten`, and `make b` after that is dropped too. A restart brings neither back.

**2. With a relative folder on PATH, commands are lost after `cd`.**
- Input: histkeep is in ~/bin, and ~/.bashrc has `PATH=./bin:$PATH`, as is common for a project's own
  scripts. Open a terminal in ~, and run `cd proj`, `echo there` and `cd ..`.
- Right: all three are recorded with status 0 (rule 8). NOTES.md says that the hooks keep the program
  that PATH gave when they were loaded.
- Seen: bash prints `…/proj/bin/histkeep: No such file or directory` at each report. `cd proj` has no
  status, and the other two are lost. If proj has a bin/histkeep of its own, the hooks silently run
  that, and give it each command's text.

**3. `forget --stdin` leaves the secret, erases other commands, and reports success.** `suggest` and
`search` have that option, and README.md says that `forget` reads standard input.
- Input: hand over `login hunter2` and `git hash-object --stdin`. Run
  `echo hunter2 | histkeep forget --stdin`.
- Right: it forgets `hunter2`, or exits with 2 for a wrong command line and changes nothing.
- Seen: `Forgot 1 command. That text won't be recorded again.`, and exit 0. `hunter2` is still in the
  journal, and the git command is gone for good. Any unknown option is taken as the text, which is
  handy for `forget -phunter2`, but the user isn't shown which text was forgotten.

**4. `set +m; shopt -s lastpipe` changes bash's history, and can record a command twice.** That's how
`lastpipe` is turned on at a prompt. README.md lists no limit for it.
- Input: under `HISTCONTROL=ignoreboth`, type that line, and then `echo a` three times. Then, with
  `alias two=$'true\n(exit 5)'`, run `two`.
- Right: bash's history has `echo a` once (rule 10), and `two` is recorded once with 5 (rule 8).
- Seen: bash's history has `echo a` three times. `two` is recorded twice, with 0 and with 5.

**5. Some rarer shell states give a wrong record.** Rules 8, 9 and 12 rule these out, and README.md's
limits don't list them. Each command should be recorded as it was run, with its own status.
- After ` PWD=hunter2`, even as a private line, `echo a` is recorded with the folder `hunter2`.
- After `printf() { echo mine; }`, `false` is recorded as `mine`.
- After `unset LINENO`, paste `(exit 3)`, `echo b` and a private ` (exit 7)`. `echo b` is lost, and
  `(exit 3)` gets the status 7.
- After `set -k`, `false` is recorded with 0, and bash prints an error at each command.
- After `set -T` with a DEBUG trap that prints, as one that sets the window's title does, bash prints
  an error at each command and nothing is recorded.

### For the owner to decide
I tried each of these. They look deliberate, or follow from a rule, but could hurt a user.
- **Alt-W can show a text that was just forgotten.** Press it once, forget the next match's text in
  another terminal, and press it again. The line gets that command. NOTES.md allows this, but rule 14
  says that a search never shows a forgotten command.
- **In vi mode, Esc and then `s` or `w` is taken for Alt-S or Alt-W.** With `set -o vi` before the hooks,
  `echo he`, Esc, `sX` and Enter, a quarter of a second apart, ran `echo hello worldX`, not `echo hX`.
- **Losing whole lines of `forgotten` isn't noticed.** I emptied it under a running daemon, and the text
  was recorded again after the next `forget` of another. With the file removed, a command from after
  an earlier `allow` came back from a late spool, though I had forgotten and allowed its text again.
- **Putting back a `forgotten` from before an `allow` erases** the commands with that text that were
  recorded since, at the next start and with no message.
- **A text that ends in a carriage return or a second newline matches nothing.**
  `printf 'make\r\n' | histkeep forget` says `Forgot 0 commands.` and leaves `make test`.
- **A damaged `forgotten` stops all recording after one failed `forget` or `allow`,** though the daemon
  was recording until then. The hooks say why, and those commands are lost.
- **Under `ignoredups`, `fc -s`, `!!:p` and Ctrl-X Ctrl-E leave a repeat in bash's history.** README.md
  names only `history -s`, comments and syntax errors.
- **Forgotten texts slow every load.** With 100 and a million commands, starting took 7 s and forgetting
  8 s, where README.md gives 2 to 3 s. A suggestion during an `allow` timed out. No command was lost.

## 2027-01-07, second review, at ec44d06

The code hasn't changed since the review above, so I left its cases alone. With bash 5.2.15, I tried:
- changing `PROMPT_COMMAND` after the hooks are loaded, and comparing ~/.bash_history with a plain bash's;
- 400 random sessions of here-documents, substitutions, continued lines, expansion errors, Ctrl-C and
  private lines, typed and pasted;
- `ulimit`s, aliases for builtins, compatibility levels, a deleted folder and control bytes in commands;
- tabs, editing keys, long pastes and pastes of several lines at `forget`'s prompt;
- a daemon with a closed terminal or log, with its folder, socket or lock removed, with a journal that
  can't grow, stopped through 5,000 hooks, and sent 60,000 requests, most of them broken.

I found no bug in the daemon. Both bugs are in what the hooks do to bash, and histkeep's own history was
right in both.

### Bugs, worst first

**6. Under `ignoredups`, saving a repeat makes the next command vanish from ~/.bash_history.** It takes a
`history -a` that's typed, or that's put in `PROMPT_COMMAND` after the hooks, as by a line added to the
end of ~/.bashrc.
- Input: with `HISTCONTROL=ignoreboth` and the hooks loaded, set
  `PROMPT_COMMAND="history -a; $PROMPT_COMMAND"`. Run `ls`, `ls`, `echo precious`, `echo b` and `exit`.
- Right: ~/.bash_history has `echo precious`, as it does with no hooks (rule 10). README.md says that
  a repeat may stay, but not that another command may go.
- Seen: the file has `ls`, `ls`, `echo b` and `exit`, with no message. It happens after every repeat:
  five rounds of `pwd`, `pwd` and `echo N` saved ten of `pwd` and no `echo`.
- Also seen with no `PROMPT_COMMAND` of the user's, and the hooks last in ~/.bashrc: run `history -a`,
  `history -a`, `echo precious`, `echo b` and `exit`. The file lacks `echo precious`.

**7. A prompt command from before the hooks goes on running after it's cleared or replaced.** So bash
saves lines that the user meant to keep off the disk.
- Input: ~/.bashrc has `PROMPT_COMMAND='history -a'`, and then the hooks. Run `PROMPT_COMMAND=`, and load
  the hooks again, as README.md says to. Run `: hunter2`, `history -c` and `exit`.
- Right: ~/.bash_history has only `exit`, as it does with no hooks (rule 10).
- Seen: it has `: hunter2`. The same happens without the second load, and after taking `history -a` out
  of ~/.bashrc and sourcing that.
- Also seen: change `PROMPT_COMMAND='PS1="old> "'` in ~/.bashrc to `new`, and source it. The prompt stays
  `old> `. And a hook that's added only if `$PROMPT_COMMAND` lacks it runs twice at each prompt once
  ~/.bashrc is sourced again.

### For the owner to decide
I tried each of these.
- **With the hooks, a typing mistake can crash bash 5.2.15.** After `echo $(ls |)` and a few ordinary
  commands, some with quotes, bash died in 28 of 100 shells, with an error from the allocator such as
  `free(): invalid next size`. The fault is bash's own: valgrind shows a bad read under `bash --norc`.
  But the hooks make it far likelier to be fatal. It killed none of 100 plain shells, and 1 and 3 of 100
  with two other prompts that run commands.
- **`unset HISTFILE` and `HISTFILE=/dev/null` don't keep a session private.** They're common ways to keep
  one off the disk, and histkeep goes on recording. README.md lists the ways that do work, but doesn't
  warn of these.
- **Removing `journal` while the daemon is down doesn't clear the whole history,** though NOTES.md says
  that it does. Commands in the spool are listed after the next start.
- **`forget`'s prompt ignores the arrow keys unseen.** Mending `huner2` with three Lefts and a `t` says
  `Forgot 0 commands. That text won't be recorded again.`, exits with 0 and leaves `hunter2`.
- **A journal that can't grow stalls a long history.** With a million commands and a limit on the file's
  size, each command's hooks took 0.5 s. After ten commands, `suggest` timed out and `list` took 13 s.
  No command was lost, and with 100,000 every answer took under 0.2 s.
- **More rare shell states lose commands,** like those of bug 5, though these print an error:
  `BASH_XTRACEFD=1; set -x`, `unset PWD`, and a command of 140 KB under `set -a`.
