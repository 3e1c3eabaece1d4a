#!/usr/bin/env python3
"""Runs each of $PROGRAM's commands on a long history, and prints how long it took.

COMMANDS sets the length. The default is a few years of heavy use.
"""
import json
import os
import random
import subprocess
import time
import zlib

COUNT = int(os.environ.get("COMMANDS", 100_000))
os.environ["HISTKEEP_DIR"] = os.path.abspath("keep")


def histkeep(*arguments, input=b""):
    began = time.monotonic()
    output = subprocess.check_output([os.environ["PROGRAM"], *arguments], input=input)
    print(f"{time.monotonic() - began:7.3f} s  {' '.join(arguments)}")
    return output


def record(event):
    body = json.dumps(event).encode()
    return b"%08x %s\n" % (zlib.crc32(body), body)


def write_spool(order=range(COUNT)):
    with open("keep/spool", "wb") as spool:
        for index in order:
            id = {"session": index // 1000 * 10 + index % 10, "number": index % 1000 // 10 + 1}
            at = time.strftime("%Y-%m-%dT%H:%M:%SZ", time.gmtime(1_600_000_000 + index * 60))
            text = f"login --password hunter2 {index}" if index % 100 == 0 else f"make target-{index // 3}"
            folder = f"/home/ann/project-{index % 37}"
            spool.write(record({"started": {"id": id, "at": at, "folder": folder, "text": text}}))
            spool.write(record({"finished": {"id": id, "status": index % 7 // 6}}))


def start_daemon():
    began = time.monotonic()
    daemon = subprocess.Popen([os.environ["PROGRAM"], "serve"])
    while subprocess.run([os.environ["PROGRAM"], "list"], capture_output=True).returncode != 0:
        assert daemon.poll() is None, "the daemon didn't start"
        time.sleep(0.05)
    print(f"{time.monotonic() - began:7.3f} s  serve")
    return daemon


def has_secret():
    return subprocess.run(["grep", "-rq", "hunter2", "keep"]).returncode != 1


def cost_of_starting():
    """Returns the processor's seconds, which a busy machine changes little, and all that's listed."""
    daemon = start_daemon()
    try:
        listing = histkeep("list", "--limit", str(COUNT + 1))
    finally:
        daemon.kill()
        usage = os.wait4(daemon.pid, 0)[2]
    return usage.ru_utime + usage.ru_stime, listing


def check_orders(orders):
    """Commands that come out of order cost about the same to take in, and to load at the next start."""
    write_spool()
    usual, expected = cost_of_starting()
    for name, order in orders.items():
        os.remove("keep/journal")
        write_spool(order)
        for source in ["spool", "journal"]:
            cost, listing = cost_of_starting()
            assert listing == expected, f"the {source} gives another history when it's {name}"
            assert cost < 5 * usual + 1, f"a {source} that's {name} takes {cost:.1f} s, and not {usual:.1f} s"
    os.remove("keep/journal")


def check_searches():
    everything = ["--session", "3", "--folder", "/home/ann", "--null", "--limit", str(COUNT)]
    assert histkeep("search", *everything) == histkeep("suggest", *everything)
    assert histkeep("search", "target", "make").count(b"\n") == 10
    assert histkeep("search", "target", "nowhere") == b""

    lines = histkeep("search", "--in", "/home/ann/project-1", "--failed", "--before", "1d", "--limit", str(COUNT))
    counts = [int(line.split(b"\t")[4]) for line in lines.splitlines()]
    assert sum(counts) == sum(index % 37 == 1 and index % 7 == 6 for index in range(COUNT))


os.mkdir("keep", 0o700)
check_orders({
    "shuffled": random.Random(1).sample(range(COUNT), COUNT),
    "reversed": range(COUNT)[::-1],
    "from two machines": [*range(0, COUNT, 2), *range(1, COUNT, 2)],
    "older in its second half": [*range(COUNT // 2, COUNT), *range(COUNT // 2)],
})

write_spool()
daemon = start_daemon()
try:
    assert histkeep("list", "--limit", str(COUNT + 1)).count(b"\n") == COUNT
    assert histkeep("sessions").count(b"\n") == COUNT // 100
    assert histkeep("suggest", "--session", "3", "--folder", "/home/ann").count(b"\n") == 10
    assert histkeep("suggest", "login").count(b"\n") == 10
    check_searches()

    histkeep("finish", "--session", "0", "--number", "101", "--status", "0")
    pasted = b"cat <<END\n" + b"a long pasted line\n" * 500_000 + b"END"
    histkeep("start", "--session", "0", "--number", "101", "--folder", "/", input=pasted)
    assert histkeep("suggest", "--null", "cat") == pasted + b"\0"
    assert histkeep("search", "--null", "--stdin", input=pasted) == pasted + b"\0"
    assert histkeep("has", input=pasted) == b"yes\n" and histkeep("has", input=b"make target") == b"no\n"

    assert has_secret()
    assert histkeep("forget", "hunter2").startswith(f"Forgot {COUNT // 100:,} commands.".encode())
    assert not has_secret()
    print(*(line for line in open(f"/proc/{daemon.pid}/status") if "VmHWM" in line or "VmRSS" in line), sep="", end="")

    daemon.kill()
    daemon.wait()
    write_spool()
    daemon = start_daemon()
    assert not has_secret()
    assert histkeep("list", "--limit", str(COUNT + 1)).count(b"\n") == COUNT - COUNT // 100 + 1

    histkeep("allow", "hunter2")
    daemon.kill()
    daemon.wait()
    write_spool()
    histkeep("start", "--session", "0", "--number", "102", "--folder", "/", input=b"echo hunter2")
    daemon = start_daemon()
    assert histkeep("list", "--limit", str(COUNT + 1)).count(b"\n") == COUNT - COUNT // 100 + 2
    assert histkeep("search", "--null", "hunter2") == b"echo hunter2\0"

    assert histkeep("forget", input=pasted).startswith(b"Forgot 1 command.")
    histkeep("allow", input=pasted)
    histkeep("start", "--session", "0", "--number", "103", "--folder", "/", input=pasted)
    assert histkeep("suggest", "--null", "cat") == pasted + b"\0"
finally:
    daemon.kill()
    daemon.wait()
