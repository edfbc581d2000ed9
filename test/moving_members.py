#!/usr/bin/env python3
# Reboots a hundred machines with the built program, while drains move the 30 members of one service
# from machine to machine.
import json
import os
import subprocess
import sys

sys.dont_write_bytecode = True
from fleet_server import Fleet, serve

hosts = {f"m{i:02}": [f"db{i // 5}"] + (["web"] if i % 10 < 3 else []) for i in range(100)}
fleet = Fleet(hosts, {"web": 20, **{f"db{i}": 3 for i in range(20)}})
fleet.movable = ["web"]
serve(fleet, int(os.environ["PORT"]))
with open("services.json", "w") as file:
    json.dump({"minimums": fleet.minimums, "movable": fleet.movable}, file)

os.environ["MANAGER_URL"] = os.environ["URL"]
command = [os.environ["PROGRAM"], "start", "services.json", "campaign"]
result = subprocess.run(command, capture_output=True, text=True, timeout=120)

assert result.returncode == 0 and result.stdout.endswith("rebooted and back: 100 of 100\n"), result
assert len(fleet.rebooted_at) == 100 and fleet.drained == set() and fleet.broken_rules == []
assert fleet.move_count >= 30, fleet.move_count
