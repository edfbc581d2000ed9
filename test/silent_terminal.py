#!/usr/bin/env python3
# A connection that drops without a hangup leaves a terminal that's open, and that nobody reads. The
# campaign has to finish, though it prints far more than the terminal holds.
import pty
import subprocess
import sys

sys.dont_write_bytecode = True
from fleet_server import Fleet
from harness import check_fleet, command, set_up

hosts = {f"node-{i:03}.rack-12.hall-3.north.production.example": ["web"] for i in range(100)}
fleet = Fleet(hosts, {"web": 50})
set_up(fleet)

unread, terminal = pty.openpty()
result = subprocess.run(command("start"), stdout=terminal, stderr=terminal, timeout=60)

assert result.returncode == 0, result
check_fleet(fleet, rebooted=100)
with open("campaign/log") as log:
    assert log.read().endswith(" rebooted and back: 100 of 100\n")
