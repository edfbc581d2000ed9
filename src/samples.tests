// Short ways for tests to write a fleet.
import ./campaign { Campaign }
import ./fleet { Health, Machine, Report }
import ./policy { Policy }
import ./safety { Situation }

// Returns a healthy fleet from a layout such as "a:db*,web b:db", where a star marks a leader.
// Every boot counter is 7.
pub fn fleet_of(layout: Str) -> Report {
  var report = Report { machines: Map(), leaders: Map() }
  for entry in layout.words() {
    (name, members) = entry.cut(':')
    var services = Map<Text, Health>()
    if members is some(listed) {
      for member in listed.split(',') {
        service = member.trim_suffix("*")
        services[service] = :healthy
        if member != service { report.leaders[service] = name }
      }
    }

    report.machines[name] = Machine { boot: 7, is_up: true, drain: :in_service, services }
  }

  report
}

pub fn change_machine(edit report: Report, name: Str, change: fn(edit Machine)) {
  edit found = report.machines.get(name) else panic("the test's fleet has no {name}")
  change(edit found)
}

// Returns the start of a campaign for a healthy fleet.
pub fn situation_of(layout: Str, minimums: [(Text, Size)]) -> Situation {
  report = fleet_of(layout)
  Situation {
    policy: Policy { minimums: Map.of_pairs(minimums) },
    campaign: Campaign.new(report),
    report,
  }
}
