#!/usr/bin/env python3
# Kills the built program in the middle of a wave of 80 machines, when some have rebooted.
# A release is killed halfway, another puts the rest back to work, and the campaign then finishes.
import sys

sys.dont_write_bytecode = True
from fleet_server import Fleet
from harness import check_fleet, kill_at, run, set_up

hosts = {f"m{i:02}": ["web"] for i in range(100)}
fleet = Fleet(hosts, {"web": 20})
fleet.leaders = {}
fleet.slow_to_drain = {name for name in hosts if name >= "m40"}
set_up(fleet, request_seconds=1)

kill_at("start", "m79: drain accepted")
assert len(fleet.rebooted_at) == 40
kill_at("release", "m50: undrain accepted")

drained = set(fleet.drained)
label, *released = run("release")[-1].split()
assert label == "released:" and drained <= set(released) and released == sorted(released), released
check_fleet(fleet, rebooted=40)
assert run("release")[-1] == "released: none"

fleet.slow_to_drain = set()
assert run("resume")[-1] == "rebooted and back: 100 of 100"
check_fleet(fleet, rebooted=100)
