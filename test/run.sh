#!/bin/sh
# Tests the built program, $PROGRAM, with a real socket, real files and real signals.
set -eu
. "$(dirname "$0")/common.sh"

start_daemon
enter 7 1 /app 'make test' 2
same "$(histkeep list | cut -f 2-)" "$(printf '7\t2\t/app\tmake test')"

# A kill leaves the socket and the lock behind, and neither stops the next daemon.
kill_daemon
start_daemon
same "$(histkeep list | cut -f 5)" 'make test'

# Nobody else can get at anything.
same "$(stat -c %a keep)" 700
same "$(find keep -type f -perm /077)" ''

# A client that stalls, talks nonsense or never stops holds nobody up.
python3 - <<'END'
import socket

def connect():
    client = socket.socket(socket.AF_UNIX)
    client.settimeout(20)
    client.connect("keep/socket")
    return client

stalled, wrong = connect(), connect()
stalled.sendall(b'{"list":')
wrong.sendall(b"\xff nonsense\n")
assert wrong.makefile().read() == '{"failed":"the request is unreadable"}\n'
endless = connect()
endless.sendall(b"x" * ((64 << 20) + 1))
assert endless.makefile().read() == '{"failed":"the request is too long"}\n'
stalled.sendall(b'{"limit":0}}\n')
assert stalled.makefile().read() == '{"runs":[]}\n'
END

# A hook doesn't hang on a frozen daemon, which then gets the command by both socket and spool.
kill -STOP "$daemon"
enter 7 2 /app frozen 0
same "$(grep -c frozen keep/spool)" 1
kill -CONT "$daemon"
same "$(histkeep list | grep -c frozen)" 1
same "$(grep -c frozen keep/journal)" 1

# Ten terminals keep working while the daemon is killed and started again and again.
terminals=
for session in $(seq 10 19); do
  for number in $(seq 40); do enter "$session" "$number" /app "job $session $number" 0; done &
  terminals="$terminals $!"
done
for _ in 1 2 3 4 5; do
  kill_daemon
  start_daemon
done
for terminal in $terminals; do wait "$terminal"; done
histkeep list --limit 1000 | grep job | cut -f 3,5 > jobs
same "$(wc -l < jobs)" 400
same "$(sort -u jobs | grep -c ^0)" 400

# A forgotten text leaves the files, and an old copy of the spool doesn't bring it back.
stop_daemon
enter 7 3 /app 'login hunter2' 0
cp keep/spool late
start_daemon
same "$(histkeep suggest log)" 'login hunter2'
echo hunter2 | histkeep forget > /dev/null
same "$(grep -rl hunter2 keep daemon.log)" ''
cp late keep/spool
same "$(histkeep suggest log)" ''
same "$(grep -rl hunter2 keep daemon.log)" ''
same "$(find keep -type f -perm /077)" ''

stop_daemon

# A relative HISTKEEP_DIR is refused, and leaves nothing in the working folder.
mkdir first second third
refusals=0
for folder in keep '~/keep'; do
  for command in $(histkeep --help | sed -n 's/^  \([a-z][a-z-]*\) .*/\1/p'); do
    case $command in
      bash-hook | new-session) continue ;;  # These don't need the folder.
      start) command='start --session 7 --number 9' ;;
      finish) command='finish --session 7 --number 9 --status 0' ;;
    esac
    said=$(cd first; echo make | HISTKEEP_DIR=$folder timeout 60 "$PROGRAM" $command 2>&1 || echo "exit $?")
    same "$said" "$(printf 'histkeep: HISTKEEP_DIR has to be an absolute path\nexit 1')"
    refusals=$((refusals + 1))
  done
done
[ "$refusals" -ge 20 ]  # So the commands were found in the help.
same "$(find first -mindepth 1)" ''

# A relative HOME does no harm if it isn't used.
(cd first; export HOME=h; enter 7 4 /app unharmed 0)
same "$(grep -c unharmed keep/spool)" 1

# A relative XDG_STATE_HOME is ignored, so every working folder has the same history.
unset HISTKEEP_DIR
export XDG_STATE_HOME=state HOME="$PWD/ann"
cd first
start_daemon
cd ../second
enter 7 1 /app make 0
cd ../third
same "$(histkeep list | cut -f 5)" make
stop_daemon
cd ..
same "$(grep -c make ann/.local/state/histkeep/journal)" 1
same "$(find first second third -mindepth 1)" first/daemon.log
