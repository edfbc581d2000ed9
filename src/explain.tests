import ./campaign { Event }
import ./samples { change_machine, situation_of }

test "a blocked machine names each service that needs it, and the members that don't count" {
  var situation =
    situation_of("a:db,web,log b:db c:db d:web e:log", [("db", 1), ("web", 1), ("log", 1)])
  change_machine(edit situation.report, "b", b => b.is_up = false)
  change_machine(edit situation.report, "c", c => c.services["db"] = :unknown)
  change_machine(edit situation.report, "d", d => d.drain = :drained)
  expect outlook(situation) == [
    "wave 1: c e",
    "a: blocked: db needs 1 member and would have 0 (b is down, c's health is unknown); "
      + "web needs 1 member and would have 0 (d is drained)",
    "b: blocked: it's down",
    "d: blocked: someone else has drained it",
  ]
}

test "a machine that is under way says what it's waiting for" {
  var situation = situation_of("a:db* b:db", [("db", 1)])
  situation.campaign.record("a", :join_wave)
  expect holdup(situation, "a") == "it hasn't handed over db"
  expect holdup(situation, "b") == "blocked: db needs 1 member and would have 0 (a isn't back)"

  for event in [Event.ask_drain, :ask_reboot] { situation.campaign.record("a", event) }
  expect holdup(situation, "a")
    == "its reboot request went unanswered, and its boot counter hasn't gone up"

  change_machine(edit situation.report, "a", a => {
    a.boot = 8
    a.services["db"] = :unhealthy
  })

  situation.campaign.observe(situation.report)
  expect holdup(situation, "a") == "it has rebooted, but db isn't healthy"
}
