import ./campaign { Event }
import ./samples { change_machine, fleet_of, situation_of }

test "a blocked machine names each service that needs it, and the members that don't count" {
  var situation =
    situation_of("a:db,web,log b:db c:db d:web e:log", [("db", 1), ("web", 1), ("log", 1)])
  change_machine(edit situation.report, "b", b => b.is_up = false)
  change_machine(edit situation.report, "c", c => c.services["db"] = :unknown)
  change_machine(edit situation.report, "d", d => d.drain = :drained)
  expect outlook(situation) == [
    "wave 1: c e",
    "a: blocked: db needs 1 member and would have 0 (b is down, c's health is unknown); "
      + "web needs 1 member and would have 0 (d is drained)",
    "b: blocked: it's down",
    "d: blocked: someone else has drained it",
  ]
}

test "a machine that is under way says what it's waiting for" {
  var situation = situation_of("a:db* b:db", [("db", 1)])
  situation.campaign.record("a", :join_wave)
  expect holdup(situation, "a") == "it hasn't handed over db"
  expect holdup(situation, "b") == "blocked: db needs 1 member and would have 0 (a isn't back)"

  for event in [Event.ask_drain, :ask_reboot] { situation.campaign.record("a", event) }
  expect holdup(situation, "a")
    == "its reboot request went unanswered, and its boot counter hasn't gone up"

  change_machine(edit situation.report, "a", a => {
    a.boot = 8
    a.services["db"] = :unhealthy
  })

  situation.campaign.observe(situation.report, [])
  expect holdup(situation, "a") == "it has rebooted, but db isn't healthy"
}

test "a machine that's unhealthy, unlisted or on an earlier boot counter is explained" {
  var situation = situation_of("a:db b:db c:db d:db e:typo", [("db", 1)])
  situation.report = fleet_of("a:db b:db c:db e:typo")
  change_machine(edit situation.report, "b", b => b.services["db"] = :unhealthy)
  change_machine(edit situation.report, "c", c => c.boot = 6)
  expect outlook(situation) == [
    "wave 1: b",
    "a: blocked: db needs 1 member and would have 0 (b is unhealthy, c's boot counter went back)",
    "c: blocked: its boot counter went back",
    "d: blocked: the management server no longer lists it",
    "e: blocked: typo has no minimum in the services file",
  ]
}

test "a machine that has rebooted says what it still lacks" {
  var situation = situation_of("a:db,web", [])
  change_machine(edit situation.report, "a", a => {
    a.boot = 8
    a.services = Map()
  })

  situation.campaign.observe(situation.report, [])
  expect holdup(situation, "a") == "it has rebooted, but db, web are missing"

  change_machine(edit situation.report, "a", a => a.services["db"] = :unhealthy)
  expect holdup(situation, "a") == "it has rebooted, but web is missing, and db isn't healthy"

  change_machine(edit situation.report, "a", a => a.services["web"] = :unknown)
  expect holdup(situation, "a") == "it has rebooted, but db, web aren't healthy"

  change_machine(edit situation.report, "a", a => a.is_up = false)
  expect holdup(situation, "a") == "it has rebooted, but it's down"

  situation.report = fleet_of("")
  expect holdup(situation, "a") == "it has rebooted, but the management server no longer lists it"
}

test "a member that drops out blocks machines, and is explained, as an unhealthy one is" {
  var situation = situation_of("a:db b:db c:db", [("db", 3)])
  change_machine(edit situation.report, "c", c => {
    if each(false, true) { c.services = Map() } else { c.services["db"] = :unhealthy }
  })

  situation.campaign.observe(situation.report, [])
  expect outlook(situation) == [
    "a: blocked: db needs 3 members and would have 1 (c is unhealthy)",
    "b: blocked: db needs 3 members and would have 1 (c is unhealthy)",
    "c: blocked: db needs 3 members and would have 2",
  ]
}

test "a machine that's drained and wasn't rebooted says so" {
  var situation = situation_of("a:db", [("db", 0)])
  for event in [Event.join_wave, :ask_drain] { situation.campaign.record("a", event) }
  expect holdup(situation, "a") == "it's being drained"

  situation.campaign.record("a", :leave_wave)
  expect holdup(situation, "a") == "it wasn't rebooted, and has yet to be undrained"
}

type EventCount = Int where 0 <= it <= 3

test "until its reboot is accepted, a machine names just the services that can't spare it" (
  count: EventCount,
  has_left: Bool,
  are_short: [Bool; 2],
) {
  var situation = situation_of("a:db,web db:db web:web", [("db", 1), ("web", 1)])
  events = [Event.join_wave, :ask_drain, if has_left { :leave_wave } else { :ask_reboot }]
  for event in events[..count] { situation.campaign.record("a", event) }
  for i, service in ["db", "web"] {
    change_machine(edit situation.report, service, other => other.is_up = not are_short[i])
  }

  line = holdup(situation, "a") else ""
  for i, service in ["db", "web"] { expect line.contains("{service} needs 1") == are_short[i] }
}

test "a member that has moved blocks nothing and isn't blamed, until it's listed again" {
  var situation = situation_of("a:web b:web", [("web", 2)])
  situation.policy.movable = ["web"]
  situation.report = fleet_of("a b:web")
  situation.campaign.observe(situation.report, ["web"])
  expect outlook(situation) == ["wave 1: a", "b: blocked: web needs 2 members and would have 0"]

  situation.report = fleet_of("a:web b:web")
  situation.campaign.observe(situation.report, ["web"])
  expect holdup(situation, "a") == "blocked: web needs 2 members and would have 1"
}
