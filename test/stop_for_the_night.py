#!/usr/bin/env python3
# Kills the built program in the middle of a wave of 80 machines, when some have rebooted.
# A release is killed halfway, another puts the rest back to work, and the campaign then finishes.
import json
import os
import subprocess
import sys

sys.dont_write_bytecode = True
from fleet_server import Fleet, serve

hosts = {f"m{i:02}": ["web"] for i in range(100)}
fleet = Fleet(hosts, {"web": 20})
fleet.leaders = {}
fleet.slow_to_drain = {name for name in hosts if name >= "m40"}
serve(fleet, int(os.environ["PORT"]))
with open("services.json", "w") as file:
    json.dump({"minimums": fleet.minimums, "request_seconds": 1}, file)

os.environ["MANAGER_URL"] = os.environ["URL"]


def command(name):
    return [os.environ["PROGRAM"], name, "services.json", "campaign"]


def run(name):
    result = subprocess.run(command(name), capture_output=True, text=True, timeout=120)
    assert result.returncode == 0 and result.stderr == "", result
    return result.stdout.splitlines()


def stop_at(name, text):
    with subprocess.Popen(command(name), stdout=subprocess.PIPE, text=True) as process:
        assert any(text in line for line in process.stdout)
        process.kill()


stop_at("start", "m79: drain accepted")
assert len(fleet.rebooted_at) == 40
stop_at("release", "m50: undrain accepted")

drained = set(fleet.drained)
label, *released = run("release")[-1].split()
assert label == "released:" and drained <= set(released) and released == sorted(released), released
assert fleet.drained == set() and len(fleet.rebooted_at) == 40
assert run("release")[-1] == "released: none"

fleet.slow_to_drain = set()
assert run("resume")[-1] == "rebooted and back: 100 of 100"
assert len(fleet.rebooted_at) == 100 and fleet.drained == set() and fleet.broken_rules == []
