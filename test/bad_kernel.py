#!/usr/bin/env python3
# Gives a hundred machines a kernel that dies just after they're back. With the built program, only
# the canaries get it, even though the run is killed. Once it's mended, the campaign finishes.
import json
import os
import subprocess
import sys

sys.dont_write_bytecode = True
from fleet_server import Fleet, serve

hosts = {f"m{i:02}": [f"db{i // 5}", "web"] for i in range(100)}
fleet = Fleet(hosts, {"web": 60, **{f"db{i}": 3 for i in range(20)}})
fleet.dying = set(hosts)
serve(fleet, int(os.environ["PORT"]))
limits = {"canaries": 2, "max_wave": 25, "soak_seconds": 4, "max_failures": 1}
with open("services.json", "w") as file:
    json.dump({"minimums": fleet.minimums, "boot_seconds": 10, "blocked_seconds": 1, **limits}, file)

os.environ["MANAGER_URL"] = os.environ["URL"]


def command(name):
    return [os.environ["PROGRAM"], name, "services.json", "campaign"]


def run(name, exit_code):
    result = subprocess.run(command(name), capture_output=True, text=True, timeout=120)
    assert result.returncode == exit_code and result.stderr == "", result
    return result.stdout.splitlines()


with subprocess.Popen(command("start"), stdout=subprocess.PIPE, text=True) as first:
    assert any("has failed" in line for line in first.stdout)
    first.kill()

# m00 is a leader, so it goes later.
for name in ["resume", "status"]:
    lines = run(name, 1)
    assert "rebooted and back: 0 of 100" in lines and "halted: 2 failed, 0 allowed (m01 m02)" in lines, lines
assert sorted(fleet.rebooted_at) == ["m01", "m02"] and fleet.drained == set()

fleet.dying = set()
lines = run("resume", 0)
assert lines[-1] == "rebooted and back: 100 of 100"
assert max(len(line.split()[2:]) for line in lines if line.startswith("wave ")) == 25
assert len(fleet.rebooted_at) == 100 and fleet.drained == set() and fleet.broken_rules == []
