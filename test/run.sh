#!/bin/sh
# Tests the built program, $PROGRAM, with a real socket, real files and real signals.
set -eu
. "$(dirname "$0")/common.sh"

start_daemon
enter 7 1 /app 'make test' 2
same "$(histkeep list | cut -f 2-)" "$(printf '7\t2\t/app\tmake test')"

# A kill leaves the socket and the lock behind, and neither stops the next daemon.
kill -KILL "$daemon"
wait "$daemon" || true
start_daemon
same "$(histkeep list | cut -f 5)" 'make test'

# Nobody else can get at anything.
same "$(stat -c %a keep)" 700
same "$(find keep -type f -perm /077)" ''

# A client that stalls or talks nonsense holds nobody up.
python3 - <<'END'
import socket

def connect():
    client = socket.socket(socket.AF_UNIX)
    client.settimeout(20)
    client.connect("keep/socket")
    return client

stalled, wrong = connect(), connect()
stalled.sendall(b'{"list":')
wrong.sendall(b"\xff nonsense\n")
assert wrong.makefile().read() == '{"failed":"the request is unreadable"}\n'
stalled.sendall(b'{"limit":0}}\n')
assert stalled.makefile().read() == '{"runs":[]}\n'
END

stop_daemon
