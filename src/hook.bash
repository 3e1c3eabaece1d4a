# Prompt hooks for bash 5.1 or later. End ~/.bashrc with: eval "$(histkeep bash-hook)"
#
# From Enter to the next prompt, things happen in this order:
# 1. The start of PS0 gives the command its number, and notes $? and the line that bash is on.
# 2. The end of PS0 runs __histkeep_start, which reports the command unless it's private.
# 3. Bash runs the command. If more were pasted, it goes back to step 1, and step 2 reports the status.
# 4. The user's own prompt commands run.
# 5. __histkeep_finish reports the status.
# 6. __histkeep_prepare gets ready for the next line.
#
# These variables last between prompts:
#   __histkeep_session      this terminal's number
#   __histkeep_number       the latest command's number
#   __histkeep_is_running   1 if that command's status has yet to be reported
#   __histkeep_origin       where in bash's input that command came from
#   __histkeep_program      the histkeep to run
#   __histkeep_places       the HOME and XDG_STATE_HOME to run it with
#   __histkeep_is_new       1 from loading until the next prompt
#   __histkeep_repeats      the history entries that are waiting to be dropped
#   __histkeep_offers       what a key's first press found, and then what was typed
#   __histkeep_offer        the index of the one that's on the line
#   __histkeep_offered_by   which command found them, suggest or search
# Step 1 also sets __histkeep_status, __histkeep_line and __histkeep_was_running, just for step 2.
#
# Rules for changing this file:
# - Any user can read a process's arguments, so texts go by standard input, and the folder in a variable.
# - Even a local's name begins with __histkeep, since a local can't hide a user's read-only variable.
# - `histkeep bash-hook` leaves out each later line that begins with #, even inside a quoted text.
# - This may be loaded over an earlier build's hooks. Their variables, their text in PS0 and
#   PROMPT_COMMAND, and their `history` function all stay, and have to go on working.

# ---- Recording a command ----

# Puts steps 1 and 2 around the user's own PS0, since a command in that would change $?. They expand to
# nothing, but their offsets are arithmetic, which makes the assignments.
__histkeep_place_in_ps0() {
  local __histkeep_count='${__histkeep_session:(__histkeep_status = $?, __histkeep_line = LINENO, '
  __histkeep_count+='__histkeep_was_running = __histkeep_is_running, '
  __histkeep_count+='__histkeep_is_running = 1, ++__histkeep_number):0}'
  PS0=$__histkeep_count${PS0+${PS0//"$__histkeep_count"}}
  if [[ $PS0 != *__histkeep_start* ]]; then PS0+='${__histkeep_session:($(__histkeep_start) + 0):0}'; fi
}

# Step 2 runs in a subshell, so it prints assignments for PS0 to make. Step 1 has counted the command
# already, so that a Ctrl-C here can't leave its number to the next one.
__histkeep_start() {
  local __histkeep_entry __histkeep_text __histkeep_new_origin
  local __histkeep_is_kept=0 __histkeep_is_long=0 __histkeep_is_repeat=0
  builtin trap '' TSTP QUIT
  __histkeep_read_entry
  __histkeep_ask_bash "$__histkeep_entry" "$__histkeep_text"

  # An alias of several lines gets here once for each, with the same origin, and is still one command.
  # The line number alone won't show that, since an error in a long command winds LINENO back. So a long
  # command's history entry counts too. Each is under 2^32, so the shift packs both into one number.
  __histkeep_new_origin=$((__histkeep_line << 32 | (__histkeep_is_long ? __histkeep_entry : 0)))
  if ((__histkeep_was_running && __histkeep_new_origin == __histkeep_origin)); then
    echo --__histkeep_number
    return
  fi

  # There's no prompt between commands that are pasted together.
  if ((__histkeep_was_running)); then
    __histkeep_report_status "$((__histkeep_number - 1))" "$__histkeep_status"
  fi

  # A line that bash kept out of its own history is private.
  if ((__histkeep_is_kept)); then
    printf '%s\n' "$__histkeep_text" | __histkeep_exec_here start --number "$__histkeep_number"
  fi

  if ((__histkeep_is_repeat)); then __histkeep_note_repeat "$__histkeep_entry"; fi
  echo "__histkeep_origin = $__histkeep_new_origin, __histkeep_is_running = $__histkeep_is_kept"
}

# Step 5 still sees the command's $?, since bash gives the same one to each prompt command.
__histkeep_finish() {
  local __histkeep_status=$?
  __histkeep_reset_parser
  if ((__histkeep_is_running)); then
    __histkeep_is_running=0
    __histkeep_report_status "$__histkeep_number" "$__histkeep_status"
  fi
  __histkeep_drop_repeats
}

# Reports status $2 for command number $1. The substitution keeps it from being one of the user's jobs.
__histkeep_report_status() {
  : "$(__histkeep_exec finish --session "$__histkeep_session" --number "$1" --status "$2")"
}

# Step 6 comes last, after any hook that sets HISTCONTROL. Each of these jobs is in its own section below.
__histkeep_prepare() {
  __histkeep_settle_places
  __histkeep_take_over_ignoredups
  __histkeep_clear_offers
  __histkeep_move_added_prompt_commands
}

# ---- Reading bash's history ----

# Reads bash's newest history entry into __histkeep_text, and its number, or 0, into __histkeep_entry.
# Unlike `history`, `fc` prints no time. It puts a tab and a space or a * after the number, except in
# POSIX mode. A regular expression would need LC_ALL=C to match any bytes, and that may be read-only.
__histkeep_read_entry() {
  __histkeep_text=$(builtin set +o posix; builtin fc -l -0 -0 2> /dev/null || :)
  __histkeep_entry=${__histkeep_text%%[!0-9]*}
  __histkeep_text=${__histkeep_text:${#__histkeep_entry} + 2}
  __histkeep_entry=${__histkeep_entry:-0}
}

# Sets __histkeep_is_kept if the newest entry, with number $1 and text $2, is the command that's about
# to run. Then it sets __histkeep_is_long if that took several lines, or else __histkeep_is_repeat if
# it follows a copy of itself.
#
# Comparing entries can't tell what was kept, since erasedups reuses numbers and commands can edit
# the history. But `history -p` and `history -s` each begin by removing the current command's entry,
# if it has one. So this must only run in a subshell.
__histkeep_ask_bash() {
  local __histkeep_entry __histkeep_text
  [[ -o history ]] && (($1)) || return 0

  builtin history -p '' > /dev/null
  __histkeep_read_entry
  if ((__histkeep_entry != $1)); then
    __histkeep_is_kept=1
    if __histkeep_is_same "$__histkeep_text" "$2"; then __histkeep_is_repeat=1; fi
    return
  fi

  # Only -s removes a command of several lines, and only once history is on again and a whole line
  # has been read. The entry that it adds then gets the same number, if no setting interferes.
  local HISTFILE= HISTSIZE= HISTCONTROL= HISTIGNORE= 2> /dev/null || :
  builtin eval $'builtin set -o history; builtin history -s __histkeep_probe; builtin set +o history\n'
  __histkeep_read_entry
  if ((__histkeep_entry == $1)); then __histkeep_is_kept=1 __histkeep_is_long=1; fi
}

# Unlike [[ ]], this heeds case under nocasematch.
__histkeep_is_same() { builtin test "$1" = "$2"; }

# ---- Running histkeep ----

# Replaces this subshell with histkeep. Nothing would wake that after a Ctrl-Z, and it might have the
# spool's lock. Ctrl-C still ends it, as the way out of a long wait.
__histkeep_exec() {
  builtin trap '' TSTP QUIT
  builtin export -n HOME XDG_STATE_HOME
  builtin set -- "$__histkeep_program" "$@"

  # Only another program can give a read-only variable its earlier value.
  builtin export __histkeep_folder "${__histkeep_places[@]}" 2> /dev/null ||
    builtin set -- /usr/bin/env "${__histkeep_places[@]}" "$@"
  builtin exec "$@"
}

# Runs command $1 of histkeep, as above, from this terminal and the folder that bash is in. The user may
# have changed $PWD. The dot keeps a newline at the end of the folder's name.
__histkeep_exec_here() {
  __histkeep_folder=$(
    builtin set +o posix
    builtin pwd -L 2> /dev/null || builtin printf '%s\n' "${PWD-}"  # Bash began in a deleted folder.
    builtin echo .
  )
  __histkeep_folder=${__histkeep_folder%?.}
  __histkeep_exec "$@" --session "$__histkeep_session"
}

# Settles on the program that printed these hooks, which a line above them names, or else on the one
# that PATH gives. Its path has to be absolute, or a `cd` would change what it means.
__histkeep_find_program() {
  __histkeep_program=$(builtin type -P -- "${__histkeep_program-}" || builtin type -P histkeep)
  if [[ $__histkeep_program == [!/]* ]]; then __histkeep_program=$(builtin pwd -P)/$__histkeep_program; fi
}

# Keeps these as the startup files exported them, so that changing one for the sake of another
# program doesn't send the history to a folder that no daemon reads.
__histkeep_remember_places() {
  local __histkeep_name
  __histkeep_places=()
  for __histkeep_name in HOME XDG_STATE_HOME; do
    if [[ -v $__histkeep_name && ${!__histkeep_name@a} == *x* ]]; then
      __histkeep_places+=("$__histkeep_name=${!__histkeep_name}")
    fi
  done
}

# Looks at them once more at the first prompt, since a startup file may go on after it loads the hooks.
__histkeep_settle_places() {
  if ((__histkeep_is_new)); then __histkeep_remember_places; fi
  __histkeep_is_new=0
}

# ---- Standing in for ignoredups ----

# Under ignoredups, a command that's run again would look like a line to keep private. So the hooks have
# bash let it in, and drop it themselves once it's recorded. Bash skips the word that takes the place of
# ignoredups, which lasts until the user sets HISTCONTROL anew.
__histkeep_take_over_ignoredups() {
  if [[ (${HISTCONTROL-} == *ignoredups* || ${HISTCONTROL-} == *ignoreboth*) && ${HISTCONTROL@a} != *r* ]]; then
    HISTCONTROL=${HISTCONTROL//ignoredups/histkeepdups}
    HISTCONTROL=${HISTCONTROL//ignoreboth/ignorespace:histkeepdups}
  fi
  if [[ ${HISTCONTROL-} == *histkeepdups* ]]; then __histkeep_wrap_history; fi
}

# Prints the assignment by which step 2 has entry number $1 dropped later. With erasedups, bash has
# dropped the earlier line itself.
__histkeep_note_repeat() {
  if [[ ${HISTCONTROL-} == *histkeepdups* && $HISTCONTROL != *erasedups* ]]; then
    echo "__histkeep_repeats[$__histkeep_number] = $1,"
  fi
}

# Drops the repeats that were noted. It looks again, in case a command has edited the history.
__histkeep_drop_repeats() {
  local __histkeep_entry
  while [[ ${__histkeep_repeats[*]-} ]]; do
    __histkeep_entry=${__histkeep_repeats[-1]}
    unset '__histkeep_repeats[-1]'
    if __histkeep_is_unsaved_repeat "$__histkeep_entry"; then builtin history -d "$__histkeep_entry"; fi
  done
}

# Succeeds if bash's history has an entry number $1 that's the same as the one before, and hasn't been
# saved. Bash only counts its unsaved entries, so dropping any other would leave one of them out.
__histkeep_is_unsaved_repeat() (
  local __histkeep_entry __histkeep_text __histkeep_later
  while builtin history -d "$(($1 + 1))" 2> /dev/null; do :; done
  [[ $(builtin history -a /dev/stdout) ]] || return
  __histkeep_read_entry
  __histkeep_later=$__histkeep_text
  builtin history -d "$1" 2> /dev/null && __histkeep_read_entry &&
    __histkeep_is_same "$__histkeep_text" "$__histkeep_later"
)

# The user's prompt commands come before the hooks, so their `history -a` has to drop the repeats that
# it would save. A repeat that's still running is number HISTCMD, and stays for `history -s` to replace.
__histkeep_wrap_history() {
  if builtin declare -F history > /dev/null; then return; fi
  function history {
    if [[ ${__histkeep_repeats[*]-} ]] && ((${HISTCMD-0} > __histkeep_repeats[-1])); then
      __histkeep_drop_repeats
    fi
    builtin history "$@"
  }
}

# ---- Alt-S and Alt-W ----

__histkeep_bind_keys() {
  bind -x '"\es": __histkeep_next_offer suggest "$_"'
  bind -x '"\ew": __histkeep_next_offer search "$_"'
}

# Makes the next press a first one.
__histkeep_clear_offers() { __histkeep_offers=(); }

# Replaces the line with the best offer of command $1. Each further press of the same key gives the
# next one, and then what was typed. It's passed $_ last, which keeps that as it was.
__histkeep_next_offer() {
  if ((${#__histkeep_offers[@]})) && [[ $1 == "$__histkeep_offered_by" ]] &&
    __histkeep_is_same "$READLINE_LINE" "${__histkeep_offers[__histkeep_offer]}"
  then
    __histkeep_offer=$(((__histkeep_offer + 1) % ${#__histkeep_offers[@]}))
    __histkeep_pass_forgotten
  else
    # A process substitution would change $!.
    builtin eval "__histkeep_offers=($(__histkeep_quote_offers "$1"))"

    # After a search with no answer, the cursor stays too, and the next press tries again.
    if [[ $1 == search ]] && ((${#__histkeep_offers[@]} == 0)); then return 0; fi

    __histkeep_offers+=("$READLINE_LINE")
    __histkeep_offer=0 __histkeep_offered_by=$1
  fi
  READLINE_LINE=${__histkeep_offers[__histkeep_offer]}
  READLINE_POINT=${#READLINE_LINE}
}

# Prints what command $1, suggest or search, offers for the line, as quoted words.
__histkeep_quote_offers() {
  builtin trap '' TSTP QUIT
  printf '%s\n' "$READLINE_LINE" | __histkeep_exec_here "$1" --stdin --null | {
    mapfile -d '' __histkeep_offers
    printf '%s ' "${__histkeep_offers[@]@Q}"
  }
}

# Moves on from an offer that's been forgotten since the first press. If the daemon doesn't say, that
# leaves only the last, which is what was typed.
__histkeep_pass_forgotten() {
  local __histkeep_last=$((${#__histkeep_offers[@]} - 1))
  while ((__histkeep_offer < __histkeep_last)); do
    case $(builtin trap '' TSTP QUIT; printf '%s\n' "${__histkeep_offers[__histkeep_offer]}" | __histkeep_exec has) in
      yes) break ;;
      no) __histkeep_offer=$((__histkeep_offer + 1)) ;;
      *) __histkeep_offer=$__histkeep_last ;;
    esac
  done
}

# ---- Working around a fault in bash 5.2 ----

# After a syntax error in a substitution, such as `echo $(ls |)`, bash 5.2 has one too few on its stack
# of open quotes. Until its parser is reset, each quote then damages the header of that stack's memory,
# and bash aborts if it ever frees the block just before.

# Expanding a substitution, even an empty one, resets the parser. Step 5 does that at each prompt.
__histkeep_reset_parser() { : $(); }

# No prompt comes between the lines of a paste, so this moves the stack behind a block that's never
# freed. Bash leaks the words of a command that it can't parse. A thousand of them fill the heap's gaps,
# and then a 20th open quote outgrows the stack.
__histkeep_guard_parser() {
  local - __histkeep_quotes __histkeep_words
  builtin set +e -B
  builtin printf -v __histkeep_quotes '"${-+%.0s' {1..19}
  builtin printf -v __histkeep_words '%030d ' {1..1000}
  builtin eval "$__histkeep_quotes\$($__histkeep_words '' |)"
} 2> /dev/null

# ---- Loading ----

# Puts steps 5 and 6 far along PROMPT_COMMAND, and each of the user's items where it would be without
# them. So the user can read, change and remove those as usual.
__histkeep_place_in_prompt_command() {
  local __histkeep_index __histkeep_is_past=0 __histkeep_added=()
  for __histkeep_index in "${!PROMPT_COMMAND[@]}"; do
    case ${PROMPT_COMMAND[__histkeep_index]} in
      __histkeep_finish | __histkeep_prepare) __histkeep_is_past=1 ;;
      *) if ((__histkeep_is_past)); then __histkeep_added+=("${PROMPT_COMMAND[__histkeep_index]}"); fi ;;
    esac
    if ((__histkeep_is_past)); then unset 'PROMPT_COMMAND[__histkeep_index]'; fi
  done
  PROMPT_COMMAND+=("${__histkeep_added[@]}" [1000000]=__histkeep_finish __histkeep_prepare)
}

# An item that's added by += lands after the hooks. With no hooks, the first such would be the one in
# $PROMPT_COMMAND, so it's moved there.
__histkeep_move_added_prompt_commands() {
  if [[ ${PROMPT_COMMAND-__histkeep_finish} == __histkeep_finish ]] && ((${#PROMPT_COMMAND[@]} > 2)); then
    __histkeep_place_in_prompt_command
  fi
}

# Adds the hooks to the user's own. On a second load, those may have removed or passed them.
__histkeep_install() {
  __histkeep_place_in_prompt_command

  # A later line of ~/.bashrc may add to "$PROMPT_COMMAND", which `set -u` refuses if it's unset.
  if [[ -o nounset ]]; then PROMPT_COMMAND=${PROMPT_COMMAND-}; fi

  __histkeep_place_in_ps0
  __histkeep_bind_keys
}

if [[ $- == *i* ]]; then
  __histkeep_is_new=1
  __histkeep_find_program
  __histkeep_remember_places

  # The session is an array, since a child shell can't inherit one, even under `set -a`.
  if [[ ! -v __histkeep_session || ${__histkeep_session@a} != *a* ]]; then
    __histkeep_session=("$("$__histkeep_program" new-session)")
    __histkeep_number=0 __histkeep_is_running=0 __histkeep_origin=0
    __histkeep_repeats=() __histkeep_offers=()
    if [[ ${BASH_VERSION-} == 5.2.* ]]; then __histkeep_guard_parser || :; fi
  fi

  # An earlier build's hooks had another name for this.
  __histkeep_origin=${__histkeep_origin-$__histkeep_mark}
  __histkeep_install
fi
