// These tests run the real main against a fake management server, on a simulated machine.
import tasks
import server/scenarios {
  CommandResult, FakeResponse, Peers, becomes_true, checkpoint, set_peer, wait,
}
import ./end_to_end/draws { ShortLifetime, Tenths }
import ./end_to_end/fake_manager { FakeManager, Handling, acts, ignores, no_response }
import ./end_to_end/harness {
  change_policy, db_and_web, drop_terminal, expect_all_done, expect_ending, finish, kill,
  kill_after, kill_at, launch, one_at_a_time, read_log, rollboot, six_web, start_or_resume,
  wave_lines, with_fleet,
}

with scenarios
with Peers = FakeManager.new()

// ## Machines that fail

test "the boot counter settles a lost reply, and a lost request if the server checks `boot`" {
  (first, checks_boot, requests) = each(
    (acts(status: no_response), false, 5),
    (acts(status: no_response), true, 5),
    (ignores(no_response), true, 6),
    (ignores(504), true, 6),
  )
  with_fleet(db_and_web, [("db", 2), ("web", 1)], () => {
    change_policy(rules => rules.server_checks_boot = checks_boot)
    Peers.handle(:reboot, "b", [first, acts()])
    since = checkpoint()
    expect rollboot("start").exit_code == 0
    expect since.outgoing_calls("POST /reboot").size == requests
    expect_all_done(5)
  })
}

// ## Stopping a bad update early

test "a lost reboot is still repeated after its machine has failed, if the server checks `boot`" {
  with_fleet("a:db", [("db", 0)], () => {
    Peers.handle(:reboot, "a", [ignores(no_response), acts()])
    expect rollboot("start").stdout.contains("a: has failed")
    change_policy(rules => rules.server_checks_boot = true)
    expect rollboot("resume").exit_code == 0
    expect_all_done(1)
  })
}

// ## Calling off a wave

test "release sends machines that were draining back to waiting" {
  with_fleet(six_web, [("web", 1)], () => {
    change_policy(rules => rules.max_wave = 2)
    kill_at("start", "b: drain accepted")
    expected = """
      a: left the wave: the wave is called off
      a: undrain accepted
      b: left the wave: the wave is called off
      b: undrain accepted
      released: a b

      """
    expect rollboot("release") == CommandResult { stdout: expected }
    expect expected.lines().all(line => read_log().contains(" {line}\n"))
    expect_all_done(0)
    expect rollboot("status").stdout
      == "rebooted and back: 0 of 6\nwave 1: a b\nwave 2: c d\nwave 3: e f\n"

    since = checkpoint()
    expect rollboot("release") == CommandResult { stdout: "released: none\n" }
    expect since.outgoing_calls("POST").is_empty()

    expect_ending(rollboot("resume"), 0, ["rebooted and back: 6 of 6"])
    expect_all_done(6)
  })
}

test "release undrains machines that have rebooted, and leaves their soak to resume" {
  with_fleet(six_web, [("web", 1)], () => {
    change_policy(rules => rules.max_wave = 2)
    kill_at("start", "b: reboot accepted")
    wait(1m)
    since = checkpoint()
    expect_ending(rollboot("release"), 0, ["released: a b"])
    expect rollboot("release") == CommandResult { stdout: "released: none\n" }
    expect since.outgoing_calls("POST").size == 2
    expect_all_done(2)

    if each(false, true) {
      change_policy(rules => rules.soak_seconds = 5)
      expect_ending(rollboot("status"), 1, [
        "rebooted and back: 0 of 6",
        "wave 1: c d",
        "wave 2: e f",
        "a: it's soaking",
        "b: it's soaking",
      ])
    }

    run = rollboot("resume")
    expect_ending(run, 0, ["rebooted and back: 6 of 6"])
    expect wave_lines(run) == ["wave 1: c d", "wave 2: e f"]
    expect_all_done(6)
  })
}

test "release neither undrains nor lists a machine that someone has rebooted and put back" {
  with_fleet("a:web b:web c:web", [("web", 1)], () => {
    kill_at("start", "b: drain accepted")
    Peers.reboot_by_hand("a")
    Peers.undrain_by_hand("a")
    wait(1m)
    since = checkpoint()
    expected = """
      a: left the wave: the wave is called off
      a: has rebooted
      a: is in service again
      a: is back
      b: left the wave: the wave is called off
      b: undrain accepted
      released: b

      """
    expect rollboot("release") == CommandResult { stdout: expected }
    expect since.outgoing_calls("POST").size == 1 and Peers.out_of_service().is_empty()
    expect rollboot("status")
      == CommandResult { exit_code: 1, stdout: "rebooted and back: 1 of 3\nwave 1: b c\n" }
  })
}

test "release repeats an undrain until its time runs out, and another release can finish" {
  with_fleet(six_web, [("web", 1)], () => {
    change_policy(rules => rules.max_wave = 2)
    kill_at("start", "b: drain accepted")
    Peers.handle(:undrain, "b", [ignores(403)])
    since = checkpoint()
    expect_ending(rollboot("release"), 1, [
      "released: a",
      "b: it wasn't rebooted, and has yet to be undrained",
    ])
    expect since.outgoing_calls("POST /undrain").count(call => call.contains(`"b"`)) == 4

    Peers.handle(:undrain, "b", [acts()])
    expect_ending(rollboot("release"), 0, ["released: b"])
    expect_all_done(0)
  })
}

test "release leaves drained a machine whose reboot may still happen, and takes it once it has" {
  with_fleet("a:db b:db", [("db", 0)], () => {
    change_policy(rules => rules.server_checks_boot = each(false, true))
    (status, line) = each(
      (202, "a: its reboot was accepted, and its boot counter hasn't gone up"),
      (504, "a: its reboot request went unanswered, and its boot counter hasn't gone up"),
    )
    Peers.handle(:reboot, "a", [ignores(status), acts()])
    Peers.slow_drain("b", 10s)
    kill_at("start", "a: reboot ")
    wait(each(0s, 12h))
    expect_ending(rollboot("release"), 1, ["released: b", line])
    expect_ending(rollboot("release"), 1, ["released: none", line])
    expect Peers.out_of_service() == ["a"]

    Peers.reboot_by_hand("a")  // The server gets round to the request.
    wait(5s)                   // It comes up during the release.
    expect_ending(rollboot("release"), 0, ["released: a"])
    expect rollboot("resume").exit_code == 0
    expect_all_done(2)
  })
}

test "release undoes a drain that had yet to begin when the run was killed" {
  with_fleet("a:db", [("db", 0)], () => {
    Peers.handle(:drain, "a", [acts(after: 4s)])
    kill_at("start", "a: drain accepted")
    expect_ending(rollboot("release"), 0, ["released: a"])
    expect_all_done(0)
  })
}

test "release leaves leadership, and someone else's drain, where they are" {
  with_fleet("a:db* b:db", [("db", 1)], () => {
    Peers.handle(:handover, "b", [ignores(409)])
    kill_at("start", "a: handover of db to b refused")
    if each(false, true) { Peers.drain_by_hand("a") }
    since = checkpoint()
    expect_ending(rollboot("release"), 0, ["released: a"])
    expect since.outgoing_calls("POST").is_empty()
  })
}

test "release doesn't wait for a boot or for health, and works during a halt" {
  with_fleet("a:db b:db", [("db", 0)], () => {
    Peers.set_fault("a", :never_boots)
    Peers.set_fault("b", :never_recovers)
    change_policy(rules => rules.max_failures = 0)
    kill_at("start", "b: reboot accepted")
    wait(1m)
    began = Clock.monotonic()
    expect_ending(rollboot("release"), 1, [
      "released: b",
      "a: its reboot was accepted, and it's down",
    ])
    expect Clock.monotonic() - began < 7s

    expect_ending(rollboot("resume"), 1, [
      "rebooted and back: 0 of 2",
      "halted: 2 failed, 0 allowed (a b)",
      "a: its reboot was accepted, and it's down",
      "b: it has rebooted, but db isn't healthy",
    ])
    Peers.set_fault("a", none)
    expect_ending(rollboot("release"), 0, ["a: is back", "released: a"])
    expect_all_done(2)
  })
}

test "the report settles whether an undrain released its machine, whatever the reply was" {
  with_fleet(six_web, [("web", 1)], () => {
    change_policy(rules => rules.max_wave = 2)
    kill_at("start", each("b: drain accepted", "b: reboot accepted"))
    wait(1m)
    if each(false, true) {
      Peers.handle(:undrain, "a b", [acts(status: 502)])
      expect_ending(rollboot("release"), 0, ["released: a b"])
      expect Peers.out_of_service().is_empty()
    } else {
      Peers.handle(:undrain, "a b", [ignores(202)])
      run = rollboot("release")
      lines = rollboot("status").stdout.lines().last_items(2).map(line => Text(line))
      expect_ending(run, 1, [Text("released: none")] + lines)
    }
  })
}

test "release outlives its terminal, and stops as a run does if the server is gone" {
  with_fleet(six_web, [("web", 1)], () => {
    change_policy(rules => rules.max_wave = 2)
    kill_at("start", "b: drain accepted")
    process = launch("release")
    wait(1s)
    drop_terminal(process)
    (exit_code, ending) = each(
      (0, " released: a b\n"),
      (3, " stopped: no report from the management server: the peer refused it: 401\n"),
    )
    if exit_code == 3 { set_peer("manager", :status(401)) }
    expect finish(process).exit_code == exit_code
    expect read_log().ends_with(ending)
  })
}

test "of a release and another command that begin at once, one is kept out" {
  with_fleet("a:db", [("db", 0)], () => {
    kill_at("start", "a: drain accepted")
    commands = ["release", each("release", "resume")]
    codes = simulate(only: [], () => tasks.map_index(2, i => rollboot(commands[i]).exit_code))
    expect codes.sorted() == [0, 2] and Peers.out_of_service().is_empty()
  })
}

test "whatever fails during a release, release or resume can carry on" {
  set_time_limit(120s)
  with_fleet("a:db b:db", [("db", 0)], () => {
    Peers.slow_drain("b", 4s)
    kill_at("start", "a: reboot accepted")
    wait(1m)
    _ = simulate(() => rollboot("release"))
    if each(false, true) {
      expect rollboot("release").exit_code == 0
      expect_all_done(1)
    }

    expect rollboot("resume").exit_code == 0
    expect_all_done(2)
  })
}

data Night { run_for: ShortLifetime, kills_release_after: Tenths? }

test "a campaign can be stopped for the night at any moment" (nights: [Night; 3], is_terse: Bool) {
  set_time_limit(120s)
  with_fleet(db_and_web, [("db", 2), ("web", 1)], () => {
    change_policy(rules => rules.server_checks_boot = true)
    if is_terse { Peers.be_terse() }
    Peers.set_fault("b", :lingers)
    Peers.handle(:reboot, "c", [acts(status: no_response)])
    for night in nights {
      kill_after(start_or_resume(), 1s * night.run_for)
      since = checkpoint()
      if night.kills_release_after is some(tenths) {
        kill_after("release", 100ms * tenths)
      } else {
        run = rollboot("release")
        drained = Peers.out_of_service()
        ending = [Text("released: …")] + drained.map(name => "{name}: …")
        expect_ending(run, if drained.is_empty() { 0 } else { 1 }, ending)
      }

      expect since.outgoing_calls("POST").size == since.outgoing_calls("POST /undrain").size
    }

    expect rollboot("resume").exit_code == 0
    expect_all_done(5)
  })
}

// ## Whose drain it is

test "release undoes an unanswered drain that takes effect after it has begun" {
  with_fleet("a:web b:web", [("web", 1)], () => {
    change_policy(one_at_a_time)
    Peers.handle(:drain, "a", [acts(after: 4s, status: 504)])
    kill_at("start", "a: drain unanswered")
    expect_ending(rollboot("release"), 0, ["a: undrain accepted", "released: a"])
    expect_all_done(0)
  })
}

// ## A server, a network and a disk that fail

test "whatever fails, a server that ignores `boot` never gets a second request for a machine" {
  set_time_limit(120s)
  with_fleet("a:db", [("db", 0)], () => {
    change_policy(rules => rules.boot_seconds = 10)  // Each second of waiting adds faults to try.
    Peers.handle(:reboot, "a", [ignores(504), acts()])
    _ = simulate(() => rollboot("start"))
    expect_ending(rollboot(start_or_resume()), 1, [
      "rebooted and back: 0 of 1",
      "a: its reboot request went unanswered, and its boot counter hasn't gone up",
    ])
    expect Peers.reboots_asked_at.size <= 1 and Peers.out_of_service() == ["a"]

    Peers.reboot_by_hand("a")
    expect rollboot("resume").exit_code == 0
    expect_all_done(1)
  })
}

test "a reboot that happens after an error reply is waited for, and not asked for again" {
  with_fleet(db_and_web, [("db", 2), ("web", 1)], () => {
    change_policy(rules => rules.server_checks_boot = each(false, true))
    Peers.handle(:reboot, "a b c d e", [acts(after: 4s, status: 500)])
    since = checkpoint()
    run = rollboot("start")
    expect run.stdout.count("reboot unanswered") == 5
    expect run.exit_code == 0 and since.outgoing_calls("POST /reboot").size == 5
    expect_all_done(5)
  })
}

test "a reboot that has begun isn't asked for again, whatever doubtful reply it got" {
  status = each(302, 408, 499, 500, 502, 503, 504, 507)
  headers: List<(Text, Text)> = if each(false, true) { [("retry-after", "1")] } else { [] }
  with_fleet("a:db b:db", [("db", 1)], () => {
    change_policy(rules => rules.server_checks_boot = each(false, true))
    Peers.set_fault("a", :lingers)
    Peers.handle(:reboot, "a b", [Handling { ..acts(), reply: FakeResponse { status, headers } }])
    since = checkpoint()
    run = rollboot("start")
    expect run.exit_code == 0 and run.stdout.contains("a: reboot unanswered: ")
    expect since.outgoing_calls("POST /reboot").size == 2
    expect_all_done(2)
  })
}

test "a reboot that the server holds isn't asked for again, and is picked up when it happens" {
  with_fleet("a:db b:db c:db", [("db", 2)], () => {
    Peers.handle(:reboot, "a", [ignores(504), acts()])
    for run in [rollboot("start"), rollboot("resume")] {
      expect_ending(run, 1, [
        "rebooted and back: 0 of 3",
        "a: its reboot request went unanswered, and its boot counter hasn't gone up",
        "b: blocked: db needs 2 members and would have 1 (a isn't back)",
        "c: blocked: db needs 2 members and would have 1 (a isn't back)",
      ])
    }

    expect Peers.reboots_asked_at.size == 1 and Peers.out_of_service() == ["a"]

    Peers.reboot_by_hand("a")  // The server gets round to the request.
    expect_ending(rollboot("resume"), 0, ["rebooted and back: 3 of 3"])
    expect_all_done(3)
  })
}

test "a reboot that's never answered keeps its machine counted as down" {
  with_fleet("a:db b:db", [("db", 1)], () => {
    change_policy(rules => rules.server_checks_boot = true)
    stall = Handling { reply: FakeResponse { delay_ms: 1h.ms() }, acts_after: none }
    Peers.handle(:reboot, "a b", [stall])
    since = checkpoint()
    expect_ending(rollboot("start"), 1, [
      "rebooted and back: 0 of 2",
      "a: its reboot request went unanswered, and its boot counter hasn't gone up",
      "b: blocked: db needs 1 member and would have 0 (a isn't back)",
    ])
    expect since.outgoing_calls("POST /reboot").size == 3

    // A refusal now doesn't show that the earlier requests had no effect.
    Peers.handle(:reboot, "a b", [ignores(409)])
    run = rollboot("resume")
    expect run.stdout.contains("a: reboot refused")
    expect run.exit_code == 1 and Peers.out_of_service() == ["a"]
  })
}

test "a lost reboot that can't be repeated says which service is in the way" {
  with_fleet("a:db b:db c:db", [("db", 2)], () => {
    change_policy(rules => rules.server_checks_boot = true)
    Peers.handle(:reboot, "a", [ignores(no_response), acts()])
    process = launch("start")
    expect becomes_true(1m, () => Peers.reboots_asked_at.size == 1)
    Peers.set_fault("c", :dead)
    line = "a: its reboot request went unanswered, and its boot counter hasn't gone up; "
      + "blocked: db needs 2 members and would have 1 (c is down)"
    expect_ending(finish(process), 1, [
      "rebooted and back: 0 of 3",
      line,
      "b: blocked: …",
      "c: blocked: it's down",
    ])
  })
}

test "each repeat of a reboot waits out the time for a request and a boot, even after a kill" {
  with_fleet("a:db", [("db", 0)], () => {
    change_policy(rules => rules.server_checks_boot = true)
    Peers.handle(:reboot, "a", [ignores(no_response), ignores(no_response), acts()])
    var process = launch("start")
    expect becomes_true(1m, () => Peers.reboots_asked_at.size == 1)
    if each(false, true) {
      kill(process)
      process = launch("resume")
    }

    expect finish(process).exit_code == 0
    times = Peers.reboots_asked_at
    expect times.size == 3
    for i in 1..3 { expect 35s <= times[i] - times[i - 1] <= 38s }
  })
}

test "a reboot request that certainly did nothing is sent again" {
  with_fleet("a:db", [("db", 0)], () => {
    Peers.handle(:reboot, "a", [ignores(each(409, 429)), acts()])
    since = checkpoint()
    expect rollboot("start").exit_code == 0 and since.outgoing_calls("POST /reboot").size == 2
    expect_all_done(1)
  })
}

test "a reboot that was accepted and never happens isn't asked for again" {
  with_fleet("a:db", [("db", 0)], () => {
    Peers.handle(:reboot, "a", [ignores(202)])
    since = checkpoint()
    for run in [rollboot("start"), rollboot("resume")] {
      expect_ending(run, 1, [
        "rebooted and back: 0 of 1",
        "a: its reboot was accepted, and its boot counter hasn't gone up",
      ])
    }

    expect since.outgoing_calls("POST /reboot").size == 1
    Peers.reboot_by_hand("a")
    expect rollboot("resume").exit_code == 0
    expect_all_done(1)
  })
}
