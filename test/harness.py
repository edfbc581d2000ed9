"""Runs the built program against a pretend fleet, for the scripts in this folder."""
import json
import os
import subprocess

from fleet_server import serve


def set_up(fleet, **settings):
    """Serves the fleet, and gives the program its address and a services file with these settings."""
    serve(fleet, int(os.environ["PORT"]))
    os.environ["MANAGER_URL"] = os.environ["URL"]
    with open("services.json", "w") as file:
        json.dump({"minimums": fleet.minimums, **settings}, file)


def command(name):
    folder = [] if name == "plan" else ["campaign"]
    return [os.environ["PROGRAM"], name, "services.json", *folder]


def run(name, exit_code=0):
    """Runs a command to its end, and returns the lines that it printed."""
    result = subprocess.run(command(name), capture_output=True, text=True, timeout=120)
    assert result.returncode == exit_code and result.stderr == "" and result.stdout.endswith("\n"), result
    return result.stdout.splitlines()


def kill_at(name, text):
    """Runs a command until it prints this text."""
    with subprocess.Popen(command(name), stdout=subprocess.PIPE, text=True) as process:
        assert any(text in line for line in process.stdout)
        process.kill()


def check_fleet(fleet, rebooted):
    """Checks that this many machines were rebooted, none is left drained, and no rule was broken."""
    assert fleet.broken_rules == [], fleet.broken_rules
    assert len(fleet.rebooted_at) == rebooted and fleet.drained == set(), (fleet.rebooted_at, fleet.drained)
