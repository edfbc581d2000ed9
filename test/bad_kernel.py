#!/usr/bin/env python3
# Gives a hundred machines a kernel that dies just after they're back. With the built program, only
# the canaries get it, even though the run is killed. Once it's mended, the campaign finishes.
import sys

sys.dont_write_bytecode = True
from fleet_server import Fleet
from harness import check_fleet, kill_at, run, set_up

hosts = {f"m{i:02}": [f"db{i // 5}", "web"] for i in range(100)}
fleet = Fleet(hosts, {"web": 60, **{f"db{i}": 3 for i in range(20)}})
fleet.dying = set(hosts)
set_up(fleet, canaries=2, max_wave=25, soak_seconds=4, max_failures=1, boot_seconds=10, blocked_seconds=1)

kill_at("start", "has failed")

# m00 is a leader, so it goes later.
for name in ["resume", "status"]:
    lines = run(name, exit_code=1)
    assert "rebooted and back: 0 of 100" in lines and "halted: 2 failed, 0 allowed (m01 m02)" in lines, lines
assert sorted(fleet.rebooted_at) == ["m01", "m02"]
check_fleet(fleet, rebooted=2)

fleet.dying = set()
lines = run("resume")
assert lines[-1] == "rebooted and back: 100 of 100"
assert max(len(line.split()[2:]) for line in lines if line.startswith("wave ")) == 25
check_fleet(fleet, rebooted=100)
