import ./campaign { Event }
import ./samples { change_machine, fleet_of, situation_of }

fn three_of_two() -> Situation { situation_of("a:db b:db c:db", [("db", 2)]) }

fn drain(edit situation: Situation, name: Str) {
  for event in [Event.join_wave, :ask_drain] { situation.campaign.record(name, event) }
  change_machine(edit situation.report, name, machine => machine.drain = :drained)
}

test "a service can lose members down to its minimum, and no further" {
  expect three_of_two().obstacle("a", ["a"]) is none
  expect three_of_two().obstacle("a", ["a", "b"]) == :needed_by(["db"])
}

test "a member that the report leaves in doubt counts as down" {
  var situation = three_of_two()
  change_machine(edit situation.report, "b", b => match each(0..6) {
    0 => b.is_up = false
    1 => b.drain = :draining
    2 => b.services["db"] = :unknown
    3 => b.services["db"] = :unhealthy
    4 => b.boot = 6
    else => b.boot = 8
  })

  expect situation.obstacle("a", ["a"]) == :needed_by(["db"])
}

test "a machine with an unanswered request counts as down, however healthy it looks" {
  var situation = three_of_two()
  for event in [Event.join_wave, :ask_drain, :ask_reboot] { situation.campaign.record("b", event) }
  expect situation.obstacle("a", ["a"]) == :needed_by(["db"])
}

test "a machine that joins later counts toward the minimums, and isn't rebooted" {
  var situation = situation_of("a:db", [("db", 1)])
  situation.report = fleet_of("a:db late:db")
  expect situation.obstacle("a", ["a"]) is none
  expect situation.obstacle("late", ["late"]) is not none
}

test "a service with no minimum holds its machines, and one with 0 doesn't" {
  situation = situation_of("a:typo b:batch* c", [("batch", 0), ("absent", 5)])
  expect situation.obstacle("a", ["a"]) == :needed_by(["typo"])
  expect situation.obstacle("b", ["b"]) is none and leadership.duty(situation, "b") == :free
  expect situation.obstacle("c", ["c"]) is none
}

test "a machine that someone else drained is left alone" {
  var situation = three_of_two()
  change_machine(edit situation.report, "a", a => a.drain = :drained)
  expect situation.obstacle("a", ["a"]) == :drained_by_others and not situation.may_reboot("a")
}

test "a reboot waits for the drain and the handover" {
  var situation = situation_of("a:db* b:db c:db", [("db", 2)])
  expect not situation.may_reboot("a")

  drain(edit situation, "a")
  expect not situation.may_reboot("a") and leadership.successors(situation, "db", "a") == ["b", "c"]

  situation.report.leaders["db"] = "b"
  expect situation.may_reboot("a")
}

test "a drained machine that lists no members is still needed by the services that it had" {
  var situation = three_of_two()
  drain(edit situation, "a")
  change_machine(edit situation.report, "a", a => a.services = Map())
  change_machine(edit situation.report, "b", b => b.is_up = false)
  if each(false, true) { situation.policy.movable = ["db"] }
  situation.campaign.observe(situation.report, situation.policy.movable)
  expect not situation.may_reboot("a")
}

test "a member that moved before the drain doesn't block the reboot" {
  var situation = three_of_two()
  situation.policy.movable = ["db"]
  situation.report = fleet_of("a b:db")
  situation.campaign.observe(situation.report, ["db"])
  drain(edit situation, "a")
  situation.campaign.observe(situation.report, ["db"])
  expect situation.may_reboot("a")

  situation.policy.movable = []
  expect not situation.may_reboot("a")
}
