# Prompt hooks for bash 5.1 or later. End ~/.bashrc with: eval "$(histkeep bash-hook)"
#
# Any user can read a process's arguments, so texts go by standard input, and the folder by $PWD.

# Reads the newest entry of bash's own history into `text`, and its number, or 0, into `entry`.
# Unlike `history`, `fc` prints no time. It puts a mark after the tab, except in POSIX mode.
__histkeep_read_entry() {
  local LC_ALL=C pattern=$'^([0-9]+)\t[ *](.*)$'
  entry=0 text=
  if [[ $(builtin set +o posix; builtin fc -l -0 -0 2> /dev/null) =~ $pattern ]]; then
    entry=${BASH_REMATCH[1]} text=${BASH_REMATCH[2]}
  fi
}

# Unlike [[ ]], this heeds case under nocasematch.
__histkeep_is_same() { builtin test "$1" = "$2"; }

# Sets `is_kept` if the newest entry, with number $1 and text $2, is the command that's about to run.
# Then it sets `is_long` if that took several lines, or else `is_repeat` if it follows a copy of itself.
#
# Comparing entries can't tell what was kept, since erasedups reuses numbers and commands can edit
# the history. But `history -p` and `history -s` each begin by removing the current command's entry,
# if it has one. So this must only run in a subshell.
__histkeep_ask_bash() {
  local entry text
  [[ -o history ]] && (($1)) || return 0

  builtin history -p '' > /dev/null
  __histkeep_read_entry
  if ((entry != $1)); then
    is_kept=1
    if __histkeep_is_same "$text" "$2"; then is_repeat=1; fi
    return
  fi

  # Only -s removes a command of several lines, and only once history is on again and a whole line
  # has been read. The entry that it adds then gets the same number, if no setting interferes.
  local HISTFILE= HISTSIZE= HISTCONTROL= HISTIGNORE= 2> /dev/null
  builtin eval $'builtin set -o history; builtin history -s __histkeep_probe; builtin set +o history\n'
  __histkeep_read_entry
  if ((entry == $1)); then is_kept=1 is_long=1; fi
}

# Replaces this subshell with histkeep. Nothing would wake that after a Ctrl-Z, and it might have the
# spool's lock. Ctrl-C still ends it, as the way out of a long wait.
__histkeep_exec() {
  builtin trap '' TSTP QUIT
  builtin export -n HOME XDG_STATE_HOME
  builtin export PWD "${__histkeep_places[@]}" 2> /dev/null || :  # A read-only one is exported as it is.
  builtin exec "$__histkeep_program" "$@" --session "$__histkeep_session"
}

# Reports status $2 for command number $1. The substitution keeps it from being one of the user's jobs.
__histkeep_report_status() {
  : "$(__histkeep_exec finish --number "$1" --status "$2")"
}

# Runs just before each command. That's in a subshell, so it prints assignments for PS0 to make.
# PS0 has counted the command already, so that a Ctrl-C here can't leave its number to the next one.
__histkeep_start() {
  local number=$__histkeep_number entry text mark
  local is_kept=0 is_long=0 is_repeat=0
  builtin trap '' TSTP QUIT
  __histkeep_read_entry
  __histkeep_ask_bash "$entry" "$text"

  # An alias of several lines gets here once for each, and is still one command. Its line number
  # alone won't show that, since an error in a long command winds LINENO back.
  mark=$((__histkeep_line << 32 | (is_long ? entry : 0)))
  if ((__histkeep_was_running && mark == __histkeep_mark)); then echo --__histkeep_number; return; fi

  # There's no prompt between commands that are pasted together.
  if ((__histkeep_was_running)); then __histkeep_report_status "$((number - 1))" "$__histkeep_status"; fi

  if ((is_kept)); then printf '%s\n' "$text" | __histkeep_exec start --number "$number"; fi

  # With erasedups, bash has dropped the earlier line itself.
  if ((is_repeat)) && [[ ${HISTCONTROL-} == *histkeepdups* && $HISTCONTROL != *erasedups* ]]; then
    echo "__histkeep_repeats[$number] = $entry,"
  fi
  echo "__histkeep_mark = $mark, __histkeep_is_running = $is_kept"
}

# Succeeds if bash's history has an entry number $1, and it's the same as the one before.
__histkeep_is_repeat() (
  local entry text later
  while builtin history -d "$(($1 + 1))" 2> /dev/null; do :; done
  __histkeep_read_entry
  later=$text
  builtin history -d "$1" 2> /dev/null && __histkeep_read_entry && __histkeep_is_same "$text" "$later"
)

# Runs at each prompt, before any hook that saves bash's history.
__histkeep_finish() {
  local status=$? entry
  if ((__histkeep_is_running)); then
    __histkeep_is_running=0
    __histkeep_report_status "$__histkeep_number" "$status"
  fi

  # This stands in for ignoredups. It looks again, in case a command has edited the history.
  while [[ ${__histkeep_repeats[*]-} ]]; do
    entry=${__histkeep_repeats[-1]}
    unset '__histkeep_repeats[-1]'
    if __histkeep_is_repeat "$entry"; then builtin history -d "$entry"; fi
  done
}

# Keeps these as the startup files exported them, so that changing one for the sake of another
# program doesn't send the history to a folder that no daemon reads.
__histkeep_remember_places() {
  local name
  __histkeep_places=()
  for name in HOME XDG_STATE_HOME; do
    if [[ -v $name && ${!name@a} == *x* ]]; then __histkeep_places+=("$name=${!name}"); fi
  done
}

# Runs last at each prompt, after any hook that sets HISTCONTROL.
__histkeep_prepare() {
  __histkeep_offers=()

  # A startup file may have gone on after it loaded the hooks.
  if ((__histkeep_is_new)); then __histkeep_remember_places; fi
  __histkeep_is_new=0

  # Under ignoredups, a command that's run again would look like a line to keep private. Bash skips
  # the word that takes its place, which lasts until the user sets HISTCONTROL anew.
  if [[ (${HISTCONTROL-} == *ignoredups* || ${HISTCONTROL-} == *ignoreboth*) && ${HISTCONTROL@a} != *r* ]]; then
    HISTCONTROL=${HISTCONTROL//ignoredups/histkeepdups}
    HISTCONTROL=${HISTCONTROL//ignoreboth/ignorespace:histkeepdups}
  fi
}

# Prints the suggestions for the line, as quoted words.
__histkeep_quote_offers() {
  builtin trap '' TSTP QUIT
  printf '%s\n' "$READLINE_LINE" | __histkeep_exec suggest --stdin --null | {
    mapfile -d '' __histkeep_offers
    printf '%s ' "${__histkeep_offers[@]@Q}"
  }
}

# Replaces the line with the best suggestion for it. Each further press gives the next one, and then
# what was typed. It's passed $_, which keeps that as it was.
__histkeep_suggest() {
  if ((${#__histkeep_offers[@]})) && __histkeep_is_same "$READLINE_LINE" "${__histkeep_offers[__histkeep_offer]}"
  then
    __histkeep_offer=$(((__histkeep_offer + 1) % ${#__histkeep_offers[@]}))
  else
    # A process substitution would change $!.
    builtin eval "__histkeep_offers=($(__histkeep_quote_offers))"
    __histkeep_offers+=("$READLINE_LINE")
    __histkeep_offer=0
  fi
  READLINE_LINE=${__histkeep_offers[__histkeep_offer]}
  READLINE_POINT=${#READLINE_LINE}
}

# Puts the hooks around the user's own. On a second load, those may have removed or passed them.
__histkeep_install() {
  local hook hooks=() moved=
  for hook in "${PROMPT_COMMAND[@]}"; do
    case $hook in
      __histkeep_finish) moved=${PROMPT_COMMAND-} ;;  # The last load may have moved a copy of this.
      '' | : | __histkeep_prepare | "$moved") ;;
      *) hooks+=("$hook") ;;
    esac
  done

  # An assignment to PROMPT_COMMAND replaces its first item, so that one is left to the user. It's a
  # colon if there was a command there, so that they can still add "; more" to it.
  PROMPT_COMMAND=("${PROMPT_COMMAND:+:}" __histkeep_finish "${hooks[@]}" __histkeep_prepare)

  # These expand to nothing, but their offsets are arithmetic, which makes the assignments. The first
  # comes before the user's own PS0, since a command in that would change $?.
  local count='${__histkeep_session:(__histkeep_status = $?, __histkeep_line = LINENO, '
  count+='__histkeep_was_running = __histkeep_is_running, __histkeep_is_running = 1, ++__histkeep_number):0}'
  PS0=$count${PS0+${PS0//"$count"}}
  if [[ $PS0 != *__histkeep_start* ]]; then PS0+='${__histkeep_session:($(__histkeep_start) + 0):0}'; fi

  bind -x '"\es": __histkeep_suggest "$_"'
}

if [[ $- == *i* ]]; then
  __histkeep_program=$(builtin type -P histkeep) __histkeep_is_new=1
  __histkeep_remember_places

  # The session is an array, since a child shell can't inherit one, even under `set -a`.
  if [[ ! -v __histkeep_session || ${__histkeep_session@a} != *a* ]]; then
    __histkeep_session=("$("$__histkeep_program" new-session)")
    __histkeep_number=0 __histkeep_is_running=0 __histkeep_mark=0
    __histkeep_repeats=() __histkeep_offers=()
  fi
  __histkeep_install
fi
