# Prompt hooks for bash 5.1 or later. End ~/.bashrc with: eval "$(histkeep bash-hook)"

# Reads the newest line of bash's own history into `text`. `mark` is made of its number and its
# time, so it changes when bash accepts a line, and not when bash is told to ignore one.
__histkeep_read_entry() {
  local LC_ALL=C pattern='^ *([0-9]+)[ *] ([0-9]+) (.*)$'
  mark=0 text=
  if [[ $(HISTTIMEFORMAT='%s ' builtin history 1) =~ $pattern ]]; then
    mark=$((BASH_REMATCH[1] << 34 | BASH_REMATCH[2])) text=${BASH_REMATCH[3]}
  fi
}

__histkeep_report_status() {
  command histkeep finish --session "$__histkeep_session" --number "$__histkeep_number" --status "$1"
}

# Runs just before each command. That's in a subshell, so it prints assignments for PS0 to make.
__histkeep_start() {
  local status=$? number=$((__histkeep_number + 1)) mark text is_new

  # There's no prompt between commands that are pasted together.
  if ((__histkeep_is_running)); then __histkeep_report_status "$status"; fi

  __histkeep_read_entry
  is_new=$((mark != 0 && mark != __histkeep_mark))
  if ((is_new)); then
    printf '%s\n' "$text" |
      command histkeep start --session "$__histkeep_session" --number "$number" --folder "$PWD"
  fi
  echo "__histkeep_number = $number, __histkeep_mark = $mark, __histkeep_is_running = $is_new"
}

# Runs at each prompt, before any hook that saves bash's history.
__histkeep_finish() {
  local status=$? mark text
  ((__histkeep_is_running)) || return 0
  __histkeep_is_running=0
  __histkeep_report_status "$status"

  # This stands in for ignoredups. With erasedups, bash has dropped the earlier line itself.
  if ((__histkeep_drops_repeats)) && [[ ${HISTCONTROL-} != *erasedups* ]]; then
    __histkeep_read_entry
    if ((mark == __histkeep_mark)) && [[ $text == "$__histkeep_text" ]]; then
      builtin history -d -1
    fi
  fi
}

# Runs last at each prompt, after any hook that brings in other terminals' lines.
__histkeep_prepare() {
  local mark text
  __histkeep_read_entry
  __histkeep_mark=$mark __histkeep_text=$text __histkeep_offers=()

  # Under ignoredups, a command that's run again would look like a line to keep private.
  if [[ ${HISTCONTROL-} == *ignoredups* || ${HISTCONTROL-} == *ignoreboth* ]]; then
    HISTCONTROL=${HISTCONTROL//ignoredups/}
    HISTCONTROL=${HISTCONTROL//ignoreboth/ignorespace}
    __histkeep_drops_repeats=1
  fi
}

# Replaces the line with the best suggestion for it. Each further press gives the next one, and then
# what was typed.
__histkeep_suggest() {
  if ((${#__histkeep_offers[@]})) && [[ $READLINE_LINE == "${__histkeep_offers[__histkeep_offer]}" ]]
  then
    __histkeep_offer=$(((__histkeep_offer + 1) % ${#__histkeep_offers[@]}))
  else
    mapfile -d '' __histkeep_offers < <(
      command histkeep suggest --null --session "$__histkeep_session" --folder "$PWD" -- "$READLINE_LINE"
    )
    __histkeep_offers+=("$READLINE_LINE")
    __histkeep_offer=0
  fi
  READLINE_LINE=${__histkeep_offers[__histkeep_offer]}
  READLINE_POINT=${#READLINE_LINE}
}

if [[ $- == *i* ]]; then
  if [[ -z ${__histkeep_session-} ]]; then
    __histkeep_session=$(command histkeep new-session)
    __histkeep_number=0 __histkeep_is_running=0 __histkeep_drops_repeats=0
    __histkeep_mark=0 __histkeep_text= __histkeep_offers=()

    # An assignment to PROMPT_COMMAND replaces its first item, so that one is left to the user.
    PROMPT_COMMAND=('' __histkeep_finish "${PROMPT_COMMAND[@]}" __histkeep_prepare)
  fi

  # This expands to nothing, but its offset is arithmetic, which makes the assignments.
  if [[ ${PS0-} != *__histkeep_start* ]]; then PS0+='${__histkeep_session:($(__histkeep_start)):0}'; fi
  bind -x '"\es": __histkeep_suggest'
fi
