# Notes

## Open questions
- **Does forgetting cover commands that are typed later?** The spec only says that a late spool
  never brings the text back. Telling a late command from a new one would mean trusting the clock,
  so a forgotten text is refused for good.
- **May the daemon keep a fingerprint of a forgotten text?** It needs something to recognize the
  text by, so it keeps a salted hash. Someone who can read the user's private files can test guesses
  against that.

## Rules that must always hold
1. Each command is recorded once, even if it arrives by both socket and spool.
2. A command that a hook has handed over is never lost, even if the daemon is down or killed, or
   the power fails.
3. The same history always gives the same ranking, whatever order it arrived in and whenever I ask.
4. I'm only offered commands that I ran, and that begin with what I've typed.
5. Once I'm told that a text is forgotten, it's in none of the daemon's files, and a late spool
   never brings it back.
6. Forgetting a text costs me no other command.
7. No other user can read my history or add to it.
