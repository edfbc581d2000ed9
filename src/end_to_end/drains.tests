// Drains and undrains.
import server/scenarios { Peers, becomes_true, checkpoint, wait }
import ./draws { Lag, Treatment, handlings }
import ./fake_manager { Action, FakeManager, acts, ignores }
import ./harness {
  await_line, change_policy, expect_all_done, expect_ending, finish, kill, kill_after, kill_at,
  launch, one_at_a_time, rollboot, wave_lines, with_fleet,
}

with scenarios
with Peers = FakeManager.new()

// ## Whose drain it is

test "someone else's drain counts as down, and is left in place" {
  with_fleet("a:web b:web c:web", [("web", 1)], () => {
    Peers.drain_by_hand("a")
    run = rollboot("start")
    expect wave_lines(run) == ["wave 1: b", "wave 2: c"]
    expect_ending(run, 1, ["rebooted and back: 2 of 3", "a: blocked: someone else has drained it"])
    expect Peers.out_of_service() == ["a"]
  })
}

test "someone else's drain is left in place if it comes during a handover" {
  with_fleet("a:db* b:db", [("db", 1)], () => {
    Peers.handle(:handover, "b", [ignores(409)])
    process = launch("start")
    await_line(process, "a: handover of db to b refused")
    Peers.drain_by_hand("a")
    expect finish(process).exit_code == 1
    expect process.stdout().contains("a: left the wave: someone else has drained it\n")
    expect Peers.rebooted == ["b"] and Peers.out_of_service() == ["a"]
  })
}

test "someone else's drain is left in place if ours wasn't taken" {
  with_fleet("a:db b:db", [("db", 1)], () => {
    Peers.handle(:drain, "a b", [ignores(each(409, 429))])
    process = launch("start")
    wait(1s)
    Peers.drain_by_hand("a")
    Peers.handle(:drain, "a b", [acts()])
    expect finish(process).exit_code == 1
    expect Peers.rebooted.is_empty() and Peers.out_of_service() == ["a"]
  })
}

test "someone else's drain is left in place after a reboot, whether it was theirs or ours" {
  with_fleet("a:db", [("db", 0)], () => {
    is_theirs = each(false, true)
    if is_theirs { Peers.drain_by_hand("a") } else { Peers.set_fault("a", :never_recovers) }
    expect rollboot("start").exit_code == 1
    if is_theirs { Peers.reboot_by_hand("a") } else { Peers.drain_by_hand("a") }
    wait(1m)
    expect_ending(rollboot("resume"), 1, [
      "rebooted and back: 0 of 1",
      "a: it has rebooted, but it's still drained",
    ])
    expect Peers.out_of_service() == ["a"]
  })
}

test "someone else's drain is left in place after an undrain that worked, but went unanswered" {
  with_fleet("a:web b:web", [("web", 1)], () => {
    change_policy(one_at_a_time)
    Peers.handle(:undrain, "a b", [acts(status: 504)])
    since = checkpoint()
    process = launch("start")
    await_line(process, "a: undrain unanswered")
    wait(4s)
    Peers.drain_by_hand("a")
    expect finish(process).exit_code == 1
    expect since.outgoing_calls("POST /undrain").size == 1 and Peers.out_of_service() == ["a"]
  })
}

test "release leaves someone else's drain on a machine that was undrained by hand" {
  with_fleet("a:web b:web", [("web", 1)], () => {
    change_policy(one_at_a_time)
    kill_at("start", "a: reboot accepted")
    wait(1m)
    Peers.undrain_by_hand("a")
    since = checkpoint()
    process = launch("release")
    wait(4s)
    Peers.drain_by_hand("a")
    expect_ending(finish(process), 0, ["released: none"])
    expect since.outgoing_calls("POST").is_empty() and Peers.out_of_service() == ["a"]
  })
}

test "someone else's drain is left in place if ours was lost, and its repeat was refused" {
  with_fleet("a:web b:web", [("web", 1)], () => {
    change_policy(one_at_a_time)
    Peers.handle(:drain, "a", [ignores(503), ignores(409)])
    process = launch("start")
    await_line(process, "a: drain refused")
    wait(4s)
    Peers.drain_by_hand("a")
    expect finish(process).exit_code == 1 and Peers.out_of_service() == ["a"]
  })
}

type Stop = draining | rebooting | undraining | backing_out

test "once a report has shown a machine's drain to be over, no command undoes a later one" (
  lag: Lag,
  are_releases: [Bool; 2],
  is_killed: Bool,
) {
  stop = each(Stop.all)
  with_fleet("a:web b:web", [("web", 1)], () => {
    change_policy(one_at_a_time)
    Peers.handle(:undrain, "a", handlings([:lost], 0s))
    if stop == :draining { Peers.slow_drain("a", 1m) }
    if stop == :backing_out { Peers.handle(:reboot, "a", [ignores(403)]) }
    match stop {
      :draining => kill_after("start", 2s)
      :rebooting => kill_at("start", "a: reboot accepted")
      :undraining | :backing_out => kill_at("start", "a: undrain unanswered")
    }

    wait(1m)
    Peers.undrain_by_hand("a")
    since = checkpoint()

    // `resume` would go on with the drain, so there the machine isn't due to be undrained.
    command = if are_releases[0] or stop == :draining { "release" } else { "resume" }
    process = launch(command)
    wait(500ms + 1s * lag)
    if is_killed { kill(process) }
    Peers.drain_by_hand("a")
    _ = finish(process)
    if are_releases[1] { expect rollboot("release").exit_code == 0 } else { _ = rollboot("resume") }
    expect not since.outgoing_calls("POST").any(call => call.contains(`"a"`))
    expect Peers.out_of_service() == ["a"]
  })
}

// ## Requests that take effect late, or never

test "a drain that's called off before it has begun is still undone" {
  with_fleet("a:db b:db c:db", [("db", 2)], () => {
    Peers.handle(:drain, "a b c", [acts(after: 4s)])
    since = checkpoint()
    process = launch("start")
    wait(1s)
    Peers.set_fault("c", :dead)
    expect finish(process).exit_code == 1 and since.outgoing_calls("POST /drain").size == 1
    expect_all_done(0)
  })
}

test "a slow report doesn't settle a request that was still on its way when it was made" {
  with_fleet("a:db b:db", [("db", 1)], () => {
    Peers.handle(:drain, "a b", [acts(after: 4s, status: 500)])
    process = launch("start")
    since = checkpoint()
    await_line(process, "a: drain unanswered", limit: 1s)
    Peers.delay_reports(6s)
    expect becomes_true(1m, () => not Peers.rebooted.is_empty())
    expect since.outgoing_calls("POST /drain").size == 1
  })
}

test "a machine that can't be undrained isn't back, until someone does it by hand" {
  with_fleet("a:db b:db", [("db", 1)], () => {
    Peers.handle(:undrain, "a b", [ignores(403)])
    expect_ending(rollboot("start"), 1, [
      "rebooted and back: 0 of 2",
      "a: it has rebooted, but it's still drained",
      "b: blocked: db needs 1 member and would have 0 (a isn't back)",
    ])
    expect Peers.rebooted == ["a"]

    Peers.undrain_by_hand("a")
    expect rollboot("resume").stdout.contains("a: is in service again\na: is back\n")
  })
}

test "a machine is back if its undrain worked, though no reply said so" {
  with_fleet("a:db b:db", [("db", 1)], () => {
    Peers.handle(:undrain, "a b", [acts(after: 4s, status: 500)])
    run = rollboot("start")
    expect_ending(run, 0, ["rebooted and back: 2 of 2"])
    expect run.stdout.count("undrain unanswered") == 2
    expect_all_done(2)
  })
}

test "a machine whose first drains did nothing is still drained when it reboots" {
  with_fleet("a:web b:web", [("web", 1)], () => {
    change_policy(one_at_a_time)
    change_policy(rules => rules.drain_seconds = 10)
    Peers.handle(:drain, "a", List.filled(4, ignores(503)) + [acts(after: 1s)])
    for action in [Action.undrain, :reboot] { Peers.handle(action, "a", [acts(after: 5s)]) }
    expect_ending(rollboot("start"), 0, ["rebooted and back: 2 of 2"])
  })
}

test "a machine is still drained when it reboots, after a release that was killed" {
  with_fleet("a:web b:web", [("web", 1)], () => {
    change_policy(one_at_a_time)
    Peers.handle(:drain, "a", [acts(after: 1s)])
    Peers.handle(:reboot, "a", [acts(after: 5s)])
    Peers.handle(:undrain, "a", [acts(status: 504), acts(after: 5s)])
    kill_at("start", "a: drain accepted")
    kill_at("release", "a: undrain unanswered")
    expect_ending(rollboot("resume"), 0, ["rebooted and back: 2 of 2"])
  })
}

test "an undrain that works promptly doesn't delay the next drain" {
  with_fleet("a:web b:web", [("web", 1)], () => {
    change_policy(one_at_a_time)
    Peers.handle(:undrain, "a", [acts(after: each(0s, 1s))])
    kill_at("start", "a: drain accepted")
    expect_ending(rollboot("release"), 0, ["released: a"])
    process = launch("resume")
    await_line(process, "a: drain accepted", limit: 1s)
  })
}

test "the undrain of a machine that was unlisted isn't settled by finding it in service" {
  with_fleet("a:web b:web", [("web", 1)], () => {
    change_policy(one_at_a_time)
    Peers.be_terse()
    Peers.handle(:drain, "a", handlings([:lost], 1s))
    Peers.handle(:undrain, "a", [acts(after: 7s)])
    process = launch("start")
    await_line(process, "a: drain unanswered")
    Peers.set_fault("a", :dead)
    await_line(process, "a: undrain accepted")
    Peers.set_fault("a", none)
    expect finish(process).exit_code == 0
  })
}

// The fake checks this at each drain request.
test "no drain is requested while an undrain may still be acted on, whichever command sent it" (
  drain: Treatment,
  undrains: [Treatment; 2],
  is_called_off: Bool,
  is_killed: Bool,
  is_helped: Bool,
  is_later: Bool,
) {
  with_fleet("a:web b:web", [("web", 1)], () => {
    change_policy(one_at_a_time)
    Peers.handle(:drain, "a", handlings([drain], 1s))
    Peers.handle(:undrain, "a", handlings(undrains, 7s))
    Peers.handle(:reboot, "a", [ignores(409), acts(after: 7s)])
    if is_called_off { kill_at("start", "a: drain ") }
    command = if is_called_off { "release" } else { "start" }
    process = launch(command)
    await_line(process, "a: left the wave")
    wait(if is_later { 10500ms } else { 2500ms })  // Requests are 8s apart.
    if is_helped { Peers.undrain_by_hand("a") }
    if is_killed { kill(process) }
    _ = finish(process)
    expect_ending(rollboot("resume"), 0, ["rebooted and back: 2 of 2"])
  })
}
