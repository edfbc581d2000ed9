#!/usr/bin/env python3
# Reboots a hundred machines with the built program, over a real socket. On the way its terminal is
# closed, it's killed and resumed, and some of its reboot requests get no response. Some
# machines and their members drop out of the reports while they're away.
import os
import pty
import signal
import sys
import time

sys.dont_write_bytecode = True
from fleet_server import Fleet
from harness import check_fleet, command, run, set_up

hosts = {f"m{i:02}": [f"db{i // 5}", f"cache{i % 10}", "web"] for i in range(100)}
minimums = {"web": 70, **{f"db{i}": 3 for i in range(20)}, **{f"cache{i}": 7 for i in range(10)}}
fleet = Fleet(hosts, minimums)
fleet.loses_reply = {name for name in hosts if name.endswith("7")}
fleet.terse = {name for name in hosts if name.endswith(("3", "7"))}

# If the kill comes between saving a reboot and sending it, the next run waits out both of these
# times, and then repeats it.
set_up(fleet, server_checks_boot=True, request_seconds=1, boot_seconds=10)


def wait_for_reboots(count):
    deadline = time.monotonic() + 90
    while len(fleet.rebooted_at) < count:
        assert time.monotonic() < deadline, f"only {len(fleet.rebooted_at)} of {count} reboots"
        time.sleep(0.01)


# The web service can spare 30 machines, so no plan has fewer than four waves.
assert len(run("plan")) == 4

pid, terminal = pty.fork()
if pid == 0:
    os.execv(os.environ["PROGRAM"], command("start"))
try:
    wait_for_reboots(5)
    os.close(terminal)
    wait_for_reboots(45)
finally:
    os.kill(pid, signal.SIGKILL)
    os.waitpid(pid, 0)

assert run("resume")[-1] == "rebooted and back: 100 of 100"
assert run("status") == ["rebooted and back: 100 of 100"]
check_fleet(fleet, rebooted=100)
