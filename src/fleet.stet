// What the management server says about the fleet at one moment.
import json { Json }

pub type Health = healthy | unhealthy | unknown
pub type Drain = in_service | draining | drained

pub data Machine {
  boot: Int,  // goes up each time that the machine starts
  is_up: Bool,
  drain: Drain,
  services: Map<Text, Health>,  // the health of this machine's member of each service
}

pub fn Machine.is_at_work(self) -> Bool { @is_up and @drain == :in_service }

pub fn Machine.runs(self, service: Str) -> Bool {
  @is_at_work() and @services.get(service) == :healthy
}

// No field has a default, so a report that leaves something out is refused and not guessed at.
pub data Report {
  machines: Map<Text, Machine>,
  leaders: Map<Text, Text>,  // the machine that leads each service, if it has a leader
}

pub Report is Json

// A service keeps its leader while reports name none, since that one may win the election.
pub fn Report.update(edit self, take latest: Report) {
  claim follows(old self, old latest, self)

  for service, leader in latest.leaders { @leaders[service] = leader }
  @machines = latest.machines
}

// A run goes by the latest report, but a service keeps its leader until a report names another.
pub spec fn follows(was: Report, latest: Report, now: Report) -> Bool {
  identical(now.machines, latest.machines) and every service: Text {
    now.leaders.get(service) == (latest.leaders.get(service) else was.leaders.get(service))
  }
}

// This refuses a repeated name, since two entries for one machine could disagree.
pub fn parse(source: [u8]) -> Report {
  json.decode_strict<Report>(source, ignores_unknown_names: true)
}

test "a report is read, and extra fields are skipped" {
  machine =
    `{"boot": 7, "is_up": true, "drain": "drained", "services": {"db": "unknown"}, "rack": 4}`
  report = parse("\{\"machines\": \{\"a\": {machine}\}, \"leaders\": \{\"db\": \"a\"\}\}")
  services = Map.of_pairs([(Text("db"), Health.unknown)])
  expect report.machines.get("a") == Machine { boot: 7, is_up: true, drain: :drained, services }
  expect report.leaders.get("db") == "a"
}

test "an incomplete or ambiguous report is refused" {
  source = each(
    `{"machines": {}}`,
    `{"machines": {"a": {"boot": 7, "drain": "drained", "services": {}}}, "leaders": {}}`,
    `{"machines": {}, "leaders": {"db": "a", "db": "b"}}`,
  )
  expect parse(source) fails json.Error { .. }
}
