# The hooks of an earlier build, without their comments, for bash_loading.py. Don't bring them up to date:
# they stand for a terminal that stayed open through an upgrade.

__histkeep_read_entry() {
  __histkeep_text=$(builtin set +o posix; builtin fc -l -0 -0 2> /dev/null || :)
  __histkeep_entry=${__histkeep_text%%[!0-9]*}
  __histkeep_text=${__histkeep_text:${#__histkeep_entry} + 2}
  __histkeep_entry=${__histkeep_entry:-0}
}

__histkeep_is_same() { builtin test "$1" = "$2"; }

__histkeep_ask_bash() {
  local __histkeep_entry __histkeep_text
  [[ -o history ]] && (($1)) || return 0

  builtin history -p '' > /dev/null
  __histkeep_read_entry
  if ((__histkeep_entry != $1)); then
    __histkeep_is_kept=1
    if __histkeep_is_same "$__histkeep_text" "$2"; then __histkeep_is_repeat=1; fi
    return
  fi

  local HISTFILE= HISTSIZE= HISTCONTROL= HISTIGNORE= 2> /dev/null || :
  builtin eval $'builtin set -o history; builtin history -s __histkeep_probe; builtin set +o history\n'
  __histkeep_read_entry
  if ((__histkeep_entry == $1)); then __histkeep_is_kept=1 __histkeep_is_long=1; fi
}

__histkeep_exec() {
  builtin trap '' TSTP QUIT
  builtin export -n HOME XDG_STATE_HOME
  builtin set -- "$__histkeep_program" "$@"

  builtin export __histkeep_folder "${__histkeep_places[@]}" 2> /dev/null ||
    builtin set -- /usr/bin/env "${__histkeep_places[@]}" "$@"
  builtin exec "$@"
}

__histkeep_exec_here() {
  __histkeep_folder=$(
    builtin set +o posix
    builtin pwd -L 2> /dev/null || builtin printf '%s\n' "${PWD-}"  # Bash began in a deleted folder.
    builtin echo .
  )
  __histkeep_folder=${__histkeep_folder%?.}
  __histkeep_exec "$@" --session "$__histkeep_session"
}

__histkeep_report_status() {
  : "$(__histkeep_exec finish --session "$__histkeep_session" --number "$1" --status "$2")"
}

__histkeep_start() {
  local __histkeep_entry __histkeep_text __histkeep_new_mark
  local __histkeep_is_kept=0 __histkeep_is_long=0 __histkeep_is_repeat=0
  builtin trap '' TSTP QUIT
  __histkeep_read_entry
  __histkeep_ask_bash "$__histkeep_entry" "$__histkeep_text"

  __histkeep_new_mark=$((__histkeep_line << 32 | (__histkeep_is_long ? __histkeep_entry : 0)))
  if ((__histkeep_was_running && __histkeep_new_mark == __histkeep_mark)); then
    echo --__histkeep_number
    return
  fi

  if ((__histkeep_was_running)); then
    __histkeep_report_status "$((__histkeep_number - 1))" "$__histkeep_status"
  fi

  if ((__histkeep_is_kept)); then
    printf '%s\n' "$__histkeep_text" | __histkeep_exec_here start --number "$__histkeep_number"
  fi

  if ((__histkeep_is_repeat)) && [[ ${HISTCONTROL-} == *histkeepdups* && $HISTCONTROL != *erasedups* ]]; then
    echo "__histkeep_repeats[$__histkeep_number] = $__histkeep_entry,"
  fi
  echo "__histkeep_mark = $__histkeep_new_mark, __histkeep_is_running = $__histkeep_is_kept"
}

__histkeep_is_unsaved_repeat() (
  local __histkeep_entry __histkeep_text __histkeep_later
  while builtin history -d "$(($1 + 1))" 2> /dev/null; do :; done
  [[ $(builtin history -a /dev/stdout) ]] || return
  __histkeep_read_entry
  __histkeep_later=$__histkeep_text
  builtin history -d "$1" 2> /dev/null && __histkeep_read_entry &&
    __histkeep_is_same "$__histkeep_text" "$__histkeep_later"
)

__histkeep_drop_repeats() {
  local __histkeep_entry
  while [[ ${__histkeep_repeats[*]-} ]]; do
    __histkeep_entry=${__histkeep_repeats[-1]}
    unset '__histkeep_repeats[-1]'
    if __histkeep_is_unsaved_repeat "$__histkeep_entry"; then builtin history -d "$__histkeep_entry"; fi
  done
}

__histkeep_wrap_history() {
  if builtin declare -F history > /dev/null; then return; fi
  function history {
    if [[ ${__histkeep_repeats[*]-} ]] && ((${HISTCMD-0} > __histkeep_repeats[-1])); then
      __histkeep_drop_repeats
    fi
    builtin history "$@"
  }
}

__histkeep_finish() {
  local __histkeep_status=$?

  : $()

  if ((__histkeep_is_running)); then
    __histkeep_is_running=0
    __histkeep_report_status "$__histkeep_number" "$__histkeep_status"
  fi
  __histkeep_drop_repeats
}

__histkeep_remember_places() {
  local __histkeep_name
  __histkeep_places=()
  for __histkeep_name in HOME XDG_STATE_HOME; do
    if [[ -v $__histkeep_name && ${!__histkeep_name@a} == *x* ]]; then
      __histkeep_places+=("$__histkeep_name=${!__histkeep_name}")
    fi
  done
}

__histkeep_prepare() {
  __histkeep_offers=()

  if ((__histkeep_is_new)); then __histkeep_remember_places; fi
  __histkeep_is_new=0

  if [[ (${HISTCONTROL-} == *ignoredups* || ${HISTCONTROL-} == *ignoreboth*) && ${HISTCONTROL@a} != *r* ]]; then
    HISTCONTROL=${HISTCONTROL//ignoredups/histkeepdups}
    HISTCONTROL=${HISTCONTROL//ignoreboth/ignorespace:histkeepdups}
  fi
  if [[ ${HISTCONTROL-} == *histkeepdups* ]]; then __histkeep_wrap_history; fi

  if [[ ${PROMPT_COMMAND-__histkeep_finish} == __histkeep_finish ]] && ((${#PROMPT_COMMAND[@]} > 2)); then
    __histkeep_place_hooks
  fi
}

__histkeep_quote_offers() {
  builtin trap '' TSTP QUIT
  printf '%s\n' "$READLINE_LINE" | __histkeep_exec_here "$1" --stdin --null | {
    mapfile -d '' __histkeep_offers
    printf '%s ' "${__histkeep_offers[@]@Q}"
  }
}

__histkeep_pass_forgotten() {
  local __histkeep_last=$((${#__histkeep_offers[@]} - 1))
  while ((__histkeep_offer < __histkeep_last)); do
    case $(builtin trap '' TSTP QUIT; printf '%s\n' "${__histkeep_offers[__histkeep_offer]}" | __histkeep_exec has) in
      yes) break ;;
      no) __histkeep_offer=$((__histkeep_offer + 1)) ;;
      *) __histkeep_offer=$__histkeep_last ;;
    esac
  done
}

__histkeep_next_offer() {
  if ((${#__histkeep_offers[@]})) && [[ $1 == "$__histkeep_offered_by" ]] &&
    __histkeep_is_same "$READLINE_LINE" "${__histkeep_offers[__histkeep_offer]}"
  then
    __histkeep_offer=$(((__histkeep_offer + 1) % ${#__histkeep_offers[@]}))
    __histkeep_pass_forgotten
  else
    builtin eval "__histkeep_offers=($(__histkeep_quote_offers "$1"))"

    if [[ $1 == search ]] && ((${#__histkeep_offers[@]} == 0)); then return 0; fi

    __histkeep_offers+=("$READLINE_LINE")
    __histkeep_offer=0 __histkeep_offered_by=$1
  fi
  READLINE_LINE=${__histkeep_offers[__histkeep_offer]}
  READLINE_POINT=${#READLINE_LINE}
}

__histkeep_guard_parser() {
  local - __histkeep_quotes __histkeep_words
  builtin set +e -B
  builtin printf -v __histkeep_quotes '"${-+%.0s' {1..19}
  builtin printf -v __histkeep_words '%030d ' {1..1000}
  builtin eval "$__histkeep_quotes\$($__histkeep_words '' |)"
} 2> /dev/null

__histkeep_find_program() {
  __histkeep_program=$(builtin type -P -- "${__histkeep_program-}" || builtin type -P histkeep)
  if [[ $__histkeep_program == [!/]* ]]; then __histkeep_program=$(builtin pwd -P)/$__histkeep_program; fi
}

__histkeep_place_hooks() {
  local __histkeep_index __histkeep_is_past=0 __histkeep_added=()
  for __histkeep_index in "${!PROMPT_COMMAND[@]}"; do
    case ${PROMPT_COMMAND[__histkeep_index]} in
      __histkeep_finish | __histkeep_prepare) __histkeep_is_past=1 ;;
      *) if ((__histkeep_is_past)); then __histkeep_added+=("${PROMPT_COMMAND[__histkeep_index]}"); fi ;;
    esac
    if ((__histkeep_is_past)); then unset 'PROMPT_COMMAND[__histkeep_index]'; fi
  done
  PROMPT_COMMAND+=("${__histkeep_added[@]}" [1000000]=__histkeep_finish __histkeep_prepare)
}

__histkeep_install() {
  __histkeep_place_hooks

  if [[ -o nounset ]]; then PROMPT_COMMAND=${PROMPT_COMMAND-}; fi

  local __histkeep_count='${__histkeep_session:(__histkeep_status = $?, __histkeep_line = LINENO, '
  __histkeep_count+='__histkeep_was_running = __histkeep_is_running, '
  __histkeep_count+='__histkeep_is_running = 1, ++__histkeep_number):0}'
  PS0=$__histkeep_count${PS0+${PS0//"$__histkeep_count"}}
  if [[ $PS0 != *__histkeep_start* ]]; then PS0+='${__histkeep_session:($(__histkeep_start) + 0):0}'; fi

  bind -x '"\es": __histkeep_next_offer suggest "$_"'
  bind -x '"\ew": __histkeep_next_offer search "$_"'
}

if [[ $- == *i* ]]; then
  __histkeep_is_new=1
  __histkeep_find_program
  __histkeep_remember_places

  if [[ ! -v __histkeep_session || ${__histkeep_session@a} != *a* ]]; then
    __histkeep_session=("$("$__histkeep_program" new-session)")
    __histkeep_number=0 __histkeep_is_running=0 __histkeep_mark=0
    __histkeep_repeats=() __histkeep_offers=()
    if [[ ${BASH_VERSION-} == 5.2.* ]]; then __histkeep_guard_parser || :; fi
  fi
  __histkeep_install
fi
