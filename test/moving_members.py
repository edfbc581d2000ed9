#!/usr/bin/env python3
# Reboots a hundred machines with the built program, while drains move the 30 members of one service
# from machine to machine.
import sys

sys.dont_write_bytecode = True
from fleet_server import Fleet
from harness import check_fleet, run, set_up

hosts = {f"m{i:02}": [f"db{i // 5}"] + (["web"] if i % 10 < 3 else []) for i in range(100)}
fleet = Fleet(hosts, {"web": 20, **{f"db{i}": 3 for i in range(20)}})
fleet.movable = ["web"]
set_up(fleet, movable=fleet.movable)

assert run("start")[-1] == "rebooted and back: 100 of 100"
check_fleet(fleet, rebooted=100)
assert fleet.move_count >= 30, fleet.move_count
