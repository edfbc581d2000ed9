// Handing over leadership.
import server/scenarios { Peers, checkpoint, wait }
import ../policy { Policy }
import ./draws { Few, Lag, ShortLifetime, Treatment, handlings }
import ./fake_manager { FakeManager, Handling, acts, ignores }
import ./harness {
  await_line, change_policy, expect_all_done, expect_ending, finish, launch, one_at_a_time,
  rollboot, with_fleet,
}

with scenarios
with Peers = FakeManager.new()

test "a leader tries another successor, and isn't rebooted if none will take over" {
  with_fleet("a:db* b:db c:db", [("db", 2)], () => {
    Peers.handle(:handover, "b c", [ignores(409)])
    expect_ending(rollboot("start"), 1, [
      "rebooted and back: 2 of 3",
      "a: set aside: it didn't hand over db in time",
    ])

    Peers.handle(:handover, "c", [acts()])
    expect rollboot("resume").exit_code == 0
    expect_all_done(3)
  })
}

test "a leader isn't rebooted while a machine that's stuck in its wave could take over" {
  with_fleet("m0:db m1 m2:web m3:db m4:db*,web*", [("db", 0), ("web", 0)], () => {
    Peers.set_fault("m0", :never_recovers)
    Peers.handle(:handover, "m2", [ignores(409)])
    Peers.handle(:reboot, "m3 m4", [ignores(403)])
    expect rollboot("start").exit_code == 1
    expect_all_done(3)
  })
}

test "a leader that wins its own election is asked again, and only then drained" {
  with_fleet("a:db b:db*", [("db", 1)], () => {
    change_policy(one_at_a_time)
    Peers.slow_elections(3s)
    Peers.handle(:handover, "a", [ignores(202), acts(after: 3s)])
    process = launch("start")
    asked = "b: handover of db to a accepted\n"
    await_line(process, asked)
    wait(7s)
    expect process.stdout().ends_with("wave 2: b\n{asked}")
    expect_ending(finish(process), 0, ["rebooted and back: 2 of 2"])
    expect process.stdout().contains("wave 2: b\n{asked}{asked}b: drain accepted\n")
  })
}

test "a leader is never drained if its election never ends" {
  with_fleet("a:db b:db*", [("db", 1)], () => {
    change_policy(one_at_a_time)
    Peers.slow_elections(1h)
    run = rollboot("start")
    expect_ending(run, 1, [
      "rebooted and back: 1 of 2",
      "b: set aside: it didn't hand over db in time",
    ])
    expect not run.stdout.contains("b: drain")

    // A run that has seen no leader assumes none.
    expect_ending(rollboot("resume"), 0, ["rebooted and back: 2 of 2"])
  })
}

// The fake checks who really leads when it acts on each reboot.
test "no leader is rebooted, whenever reports stop naming it" (
  handovers: [Treatment; 2],
  election: Lag,
  hidden_from: Few,
  hidden_for: ShortLifetime,
) {
  with_fleet("a:db b:db*", [("db", 1)], () => {
    change_policy(one_at_a_time)
    Peers.slow_elections(1s * election)
    Peers.handle(:handover, "a", handlings(handovers, 0s))
    process = launch("start")
    wait(1s + 4s * hidden_from)
    Peers.hide_leaders(1s * hidden_for)
    expect finish(process).exit_code == 0
    expect_all_done(2)
  })
}

test "a leader waits for a member whose drains do nothing, and hands over when it leaves the wave" {
  (leader, other) = each(("a", "b"), ("b", "a"))
  with_fleet("{leader}:db* {other}:db", [("db", 0)], () => {
    change_policy(rules => rules = Policy { ..rules, request_seconds: 8, drain_seconds: 30 })
    Peers.handle(:drain, other, [ignores(each(503, 502, 429))])
    run = rollboot("start")
    expect_ending(run, 1, [
      "rebooted and back: 1 of 2",
      "{other}: set aside: it didn't drain in time",
    ])
    expect run.stdout.contains(
      "{leader}: handover of db to {other} accepted\n{leader}: reboot accepted\n"
    )
    expect not run.stdout.contains("{leader}: left the wave")
  })
}

test "a leader whose reboot was lost stays drained, once another member could take over" {
  with_fleet("a:db* b:db", [("db", 0)], () => {
    change_policy(rules => rules.server_checks_boot = true)
    Peers.handle(:reboot, "a", [ignores(504), acts()])
    since = checkpoint()
    expect_ending(rollboot("start"), 1, [
      "rebooted and back: 1 of 2",
      "a: its reboot request went unanswered, and its boot counter hasn't gone up",
    ])
    expect since.outgoing_calls("POST /handover").is_empty()
    expect since.outgoing_calls("POST /reboot").count(call => call.contains(`"a"`)) == 1
    expect Peers.out_of_service() == ["a"]
  })
}

// These requests do nothing, and later ones work at once.
fn after_misses(are_lost: [Bool]) -> List<Handling> {
  handlings(are_lost.map(is_lost => if is_lost { Treatment.lost } else { :busy }), 0s)
}

test "a leader's wait for its wave leaves it all of its time and tries" (
  own_drains: [Bool; 2],
  handovers: [Bool; 2],
  other_drains: [Bool; 4],
) {
  with_fleet("a:db* b:db", [("db", 0)], () => {
    Peers.handle(:drain, "a", after_misses(own_drains))
    Peers.handle(:handover, "b", after_misses(handovers))
    Peers.handle(:drain, "b", after_misses(other_drains))
    run = rollboot("start")
    expect_ending(run, 0, ["rebooted and back: 2 of 2"])
    expect not run.stdout.contains("a: left the wave")
  })
}
