"""A management server for a pretend fleet, which notes every broken rule.

To try rollboot by hand: python3 test/fleet_server.py PORT
That serves five machines, and stops after ten minutes.
"""
import http.server
import json
import sys
import threading
import time

BOOTS_AFTER = 0.5  # seconds
HEALTHY_AFTER = 1.0
DIES_AFTER = 4.0


class Fleet:
    def __init__(self, hosts, minimums):
        self.hosts = hosts  # the services on each machine
        self.minimums = minimums
        self.leaders = {}
        for name, services in hosts.items():
            for service in services:
                self.leaders.setdefault(service, name)
        self.drained = set()
        self.slow_to_drain = set()  # machines whose drain doesn't finish
        self.rebooted_at = {}
        self.loses_reply = set()  # machines whose reboot gets no response
        self.terse = set()  # machines that are unlisted while down, and list only healthy members
        self.dying = set()  # machines that go down soon after their reboot
        self.movable = []  # services whose members a drain moves to another machine
        self.move_count = 0
        self.broken_rules = []

    def has_had(self, name, seconds):
        return name not in self.rebooted_at or time.monotonic() >= self.rebooted_at[name] + seconds

    def is_dead(self, name):
        return name in self.dying and name in self.rebooted_at and self.has_had(name, DIES_AFTER)

    def is_working(self, name):
        return name not in self.drained and self.has_had(name, HEALTHY_AFTER) and not self.is_dead(name)

    def machine(self, name):
        is_up = self.has_had(name, BOOTS_AFTER)
        health = "healthy" if self.has_had(name, HEALTHY_AFTER) else "unknown"
        is_idle = name in self.terse and not self.is_working(name)
        drain = "draining" if name in self.slow_to_drain else "drained"
        return {
            "boot": 8 if is_up and name in self.rebooted_at else 7,
            "is_up": is_up and not self.is_dead(name),
            "drain": drain if name in self.drained else "in_service",
            "services": {} if is_idle else {service: health for service in self.hosts[name]},
        }

    def report(self):
        listed = [name for name in self.hosts if name not in self.terse or self.has_had(name, BOOTS_AFTER)]
        return {"machines": {name: self.machine(name) for name in listed}, "leaders": self.leaders}

    def check_reboot(self, name):
        if name in self.rebooted_at or name not in self.drained or name in self.leaders.values():
            self.broken_rules.append(f"{name} was rebooted twice, undrained or as a leader")
        self.check_minimums(name)

    def check_minimums(self, name):
        for service in self.hosts[name]:
            working = sum(service in self.hosts[other] and self.is_working(other) for other in self.hosts)
            if working < self.minimums[service]:
                self.broken_rules.append(f"{name} left {service} with {working}")

    def move_members(self, name):
        for service in self.movable:
            free = [other for other in self.hosts if self.is_working(other) and service not in self.hosts[other]]
            if service in self.hosts[name] and free:
                self.hosts[name].remove(service)
                self.hosts[free[0]].append(service)
                self.move_count += 1

    def post(self, path, body):
        """Returns a status, or None to hang up."""
        if path == "/handover":
            if self.leaders[body["service"]] != body["from"]:
                return 409
            self.leaders[body["service"]] = body["to"]
        elif path == "/drain":
            self.drained.add(body["machine"])
            self.check_minimums(body["machine"])
            self.move_members(body["machine"])
        elif path == "/undrain":
            self.drained.discard(body["machine"])
        elif path == "/reboot":
            self.check_reboot(body["machine"])
            self.rebooted_at[body["machine"]] = time.monotonic()
            if body["machine"] in self.loses_reply:
                return None
        else:
            return 404
        return 200


def serve(fleet, port):
    """Serves the fleet in the background, one request at a time."""

    class Handler(http.server.BaseHTTPRequestHandler):
        def do_GET(self):
            self.reply(200, fleet.report())

        def do_POST(self):
            body = json.loads(self.rfile.read(int(self.headers["Content-Length"])))
            status = fleet.post(self.path, body)
            if status:
                self.reply(status, {})

        def reply(self, status, value):
            body = json.dumps(value).encode()
            self.send_response(status)
            self.send_header("Content-Length", str(len(body)))
            self.end_headers()
            self.wfile.write(body)

        def log_message(self, *_):
            pass

    server = http.server.HTTPServer(("127.0.0.1", port), Handler)
    threading.Thread(target=server.serve_forever, daemon=True).start()


if __name__ == "__main__":
    hosts = {"a": ["db"], "b": ["db"], "c": ["db"], "d": ["web"], "e": ["web"]}
    serve(Fleet(hosts, {"db": 2, "web": 1}), int(sys.argv[1]))
    time.sleep(600)
