#!/usr/bin/env python3
# A connection that drops without a hangup leaves a terminal that's open, and that nobody reads. The
# campaign has to finish, though it prints far more than the terminal holds.
import json
import os
import pty
import subprocess
import sys

sys.dont_write_bytecode = True
from fleet_server import Fleet, serve

hosts = {f"node-{i:03}.rack-12.hall-3.north.production.example": ["web"] for i in range(100)}
fleet = Fleet(hosts, {"web": 50})
serve(fleet, int(os.environ["PORT"]))
with open("services.json", "w") as file:
    json.dump({"minimums": fleet.minimums}, file)

os.environ["MANAGER_URL"] = os.environ["URL"]
unread, terminal = pty.openpty()
command = [os.environ["PROGRAM"], "start", "services.json", "campaign"]
result = subprocess.run(command, stdout=terminal, stderr=terminal, timeout=60)

assert result.returncode == 0, result
assert len(fleet.rebooted_at) == 100 and fleet.drained == set() and fleet.broken_rules == []
with open("campaign/log") as log:
    assert log.read().endswith(" rebooted and back: 100 of 100\n")
