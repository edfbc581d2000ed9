import ./samples { change_machine, situation_of }

test "a leader hands over to a member that's ready, waits for one that's running, or else is free" {
  var situation = situation_of("a:db* b:db", [("db", 0)])
  expect duty(situation, "a") == :hand_over("db") and duty(situation, "b") == :free

  situation.campaign.record("b", :join_wave)
  expect duty(situation, "a") == :wait

  change_machine(edit situation.report, "b", b => b.drain = :draining)
  expect duty(situation, "a") == :free
}

test "a leader hands over one service while it waits for another" {
  var situation = situation_of("a:db*,web* b:db c:web", [("db", 0), ("web", 0)])
  situation.campaign.record("b", :join_wave)
  expect duty(situation, "a") == :hand_over("web")
}

test "a leader whose own member has moved can have nobody to take over, whatever the minimum" {
  var situation = situation_of("a:db* b:db", [("db", 1)])
  situation.policy.movable = ["db"]
  change_machine(edit situation.report, "a", a => a.services = Map())
  change_machine(edit situation.report, "b", b => b.is_up = false)
  situation.campaign.observe(situation.report, ["db"])
  expect duty(situation, "a") == :free and situation.obstacle("a", ["a"]) is none
}
