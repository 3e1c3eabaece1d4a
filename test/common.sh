# Helpers for the scripts in this folder, each of which starts in an empty folder of its own.
export HISTKEEP_DIR="$PWD/keep"
daemon=
trap '[ -z "$daemon" ] || kill -KILL "$daemon"' EXIT

histkeep() { "$PROGRAM" "$@"; }

# same ACTUAL EXPECTED
same() {
  [ "$1" = "$2" ] || { printf 'expected:\n%s\nbut got:\n%s\n' "$2" "$1"; exit 1; }
}

start_daemon() {
  "$PROGRAM" serve 2>> daemon.log &
  daemon=$!
  for _ in $(seq 600); do
    if histkeep list > /dev/null 2>&1; then return; fi
    sleep 0.1
  done
  echo "the daemon didn't start: $(cat daemon.log)"
  exit 1
}

stop_daemon() {
  kill -TERM "$daemon"
  wait "$daemon"
  daemon=
}

kill_daemon() {
  kill -KILL "$daemon"
  wait "$daemon" || true
  daemon=
}

# enter SESSION NUMBER FOLDER TEXT STATUS
enter() {
  printf %s "$4" | histkeep start --session "$1" --number "$2" --folder "$3"
  histkeep finish --session "$1" --number "$2" --status "$5"
}
