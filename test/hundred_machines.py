#!/usr/bin/env python3
# Reboots a hundred machines with the built program, over a real socket. On the way its terminal is
# closed, it's killed and resumed, and some of its reboot requests get no response. Some
# machines and their members drop out of the reports while they're away.
import json
import os
import pty
import signal
import subprocess
import sys
import time

sys.dont_write_bytecode = True
from fleet_server import Fleet, serve

hosts = {f"m{i:02}": [f"db{i // 5}", f"cache{i % 10}", "web"] for i in range(100)}
minimums = {"web": 70, **{f"db{i}": 3 for i in range(20)}, **{f"cache{i}": 7 for i in range(10)}}
fleet = Fleet(hosts, minimums)
fleet.loses_reply = {name for name in hosts if name.endswith("7")}
fleet.terse = {name for name in hosts if name.endswith(("3", "7"))}
serve(fleet, int(os.environ["PORT"]))

# If the kill comes between saving a reboot and sending it, the next run waits out both of these
# times, and then repeats it.
repeats = {"server_checks_boot": True, "request_seconds": 1, "boot_seconds": 10}
with open("services.json", "w") as file:
    json.dump({"minimums": minimums, **repeats}, file)

program = os.environ["PROGRAM"]
os.environ["MANAGER_URL"] = os.environ["URL"]


def run(*arguments):
    result = subprocess.run([program, *arguments], capture_output=True, text=True, timeout=180)
    assert result.returncode == 0 and result.stderr == "", result
    return result.stdout.splitlines()


def wait_for_reboots(count):
    deadline = time.monotonic() + 90
    while len(fleet.rebooted_at) < count:
        assert time.monotonic() < deadline, f"only {len(fleet.rebooted_at)} of {count} reboots"
        time.sleep(0.01)


# The web service can spare 30 machines, so no plan has fewer than four waves.
assert len(run("plan", "services.json")) == 4

pid, terminal = pty.fork()
if pid == 0:
    os.execv(program, [program, "start", "services.json", "campaign"])
try:
    wait_for_reboots(5)
    os.close(terminal)
    wait_for_reboots(45)
finally:
    os.kill(pid, signal.SIGKILL)
    os.waitpid(pid, 0)

assert run("resume", "services.json", "campaign")[-1] == "rebooted and back: 100 of 100"
assert run("status", "services.json", "campaign") == ["rebooted and back: 100 of 100"]
assert fleet.broken_rules == [], fleet.broken_rules
assert len(fleet.rebooted_at) == 100 and fleet.drained == set()
