// Calling off a wave.
import tasks
import server/scenarios { CommandResult, Peers, checkpoint, set_peer, wait }
import ./draws { ShortLifetime, Tenths }
import ./fake_manager { FakeManager, acts, ignores, no_response }
import ./harness {
  change_policy, db_and_web, drop_terminal, expect_all_done, expect_ending, finish, kill_after,
  kill_at, launch, one_at_a_time, read_log, rollboot, six_web, start_or_resume, wave_lines,
  with_fleet,
}

with scenarios
with Peers = FakeManager.new()

test "release sends machines that were draining back to waiting" {
  with_fleet(six_web, [("web", 1)], () => {
    change_policy(rules => rules.max_wave = 2)
    kill_at("start", "b: drain accepted")
    expected = """
      a: left the wave: the wave is called off
      a: undrain accepted
      b: left the wave: the wave is called off
      b: undrain accepted
      released: a b

      """
    expect rollboot("release") == CommandResult { stdout: expected }
    expect expected.lines().all(line => read_log().contains(" {line}\n"))
    expect_all_done(0)
    expect rollboot("status").stdout
      == "rebooted and back: 0 of 6\nwave 1: a b\nwave 2: c d\nwave 3: e f\n"

    since = checkpoint()
    expect rollboot("release") == CommandResult { stdout: "released: none\n" }
    expect since.outgoing_calls("POST").is_empty()

    expect_ending(rollboot("resume"), 0, ["rebooted and back: 6 of 6"])
    expect_all_done(6)
  })
}

test "release undrains machines that have rebooted, and leaves their soak to resume" {
  with_fleet(six_web, [("web", 1)], () => {
    change_policy(rules => rules.max_wave = 2)
    kill_at("start", "b: reboot accepted")
    wait(1m)
    since = checkpoint()
    expect_ending(rollboot("release"), 0, ["released: a b"])
    expect rollboot("release") == CommandResult { stdout: "released: none\n" }
    expect since.outgoing_calls("POST").size == 2
    expect_all_done(2)

    if each(false, true) {
      change_policy(rules => rules.soak_seconds = 5)
      expect_ending(rollboot("status"), 1, [
        "rebooted and back: 0 of 6",
        "wave 1: c d",
        "wave 2: e f",
        "a: it's soaking",
        "b: it's soaking",
      ])
    }

    run = rollboot("resume")
    expect_ending(run, 0, ["rebooted and back: 6 of 6"])
    expect wave_lines(run) == ["wave 1: c d", "wave 2: e f"]
    expect_all_done(6)
  })
}

test "release neither undrains nor lists a machine that someone has rebooted and put back" {
  with_fleet("a:web b:web c:web", [("web", 1)], () => {
    kill_at("start", "b: drain accepted")
    Peers.reboot_by_hand("a")
    Peers.undrain_by_hand("a")
    wait(1m)
    since = checkpoint()
    expected = """
      a: left the wave: the wave is called off
      a: has rebooted
      a: is in service again
      a: is back
      b: left the wave: the wave is called off
      b: undrain accepted
      released: b

      """
    expect rollboot("release") == CommandResult { stdout: expected }
    expect since.outgoing_calls("POST").size == 1 and Peers.out_of_service().is_empty()
    expect rollboot("status")
      == CommandResult { exit_code: 1, stdout: "rebooted and back: 1 of 3\nwave 1: b c\n" }
  })
}

test "release repeats an undrain until its time runs out, and another release can finish" {
  with_fleet(six_web, [("web", 1)], () => {
    change_policy(rules => rules.max_wave = 2)
    kill_at("start", "b: drain accepted")
    Peers.handle(:undrain, "b", [ignores(403)])
    since = checkpoint()
    expect_ending(rollboot("release"), 1, [
      "released: a",
      "b: it wasn't rebooted, and has yet to be undrained",
    ])
    expect since.outgoing_calls("POST /undrain").count(call => call.contains(`"b"`)) == 4

    Peers.handle(:undrain, "b", [acts()])
    expect_ending(rollboot("release"), 0, ["released: b"])
    expect_all_done(0)
  })
}

test "release leaves drained a machine whose reboot may still happen, and takes it once it has" {
  with_fleet("a:db b:db", [("db", 0)], () => {
    change_policy(rules => rules.server_checks_boot = each(false, true))
    (status, line) = each(
      (202, "a: its reboot was accepted, and its boot counter hasn't gone up"),
      (504, "a: its reboot request went unanswered, and its boot counter hasn't gone up"),
    )
    Peers.handle(:reboot, "a", [ignores(status), acts()])
    Peers.slow_drain("b", 10s)
    kill_at("start", "a: reboot ")
    wait(each(0s, 12h))
    expect_ending(rollboot("release"), 1, ["released: b", line])
    expect_ending(rollboot("release"), 1, ["released: none", line])
    expect Peers.out_of_service() == ["a"]

    Peers.reboot_by_hand("a")  // The server gets round to the request.
    wait(5s)                   // It comes up during the release.
    expect_ending(rollboot("release"), 0, ["released: a"])
    expect rollboot("resume").exit_code == 0
    expect_all_done(2)
  })
}

test "release undoes a drain that had yet to begin when the run was killed" {
  with_fleet("a:db", [("db", 0)], () => {
    Peers.handle(:drain, "a", [acts(after: 4s)])
    kill_at("start", "a: drain accepted")
    expect_ending(rollboot("release"), 0, ["released: a"])
    expect_all_done(0)
  })
}

test "release undoes an unanswered drain that takes effect after it has begun" {
  with_fleet("a:web b:web", [("web", 1)], () => {
    change_policy(one_at_a_time)
    Peers.handle(:drain, "a", [acts(after: 4s, status: 504)])
    kill_at("start", "a: drain unanswered")
    expect_ending(rollboot("release"), 0, ["a: undrain accepted", "released: a"])
    expect_all_done(0)
  })
}

test "release leaves leadership, and someone else's drain, where they are" {
  with_fleet("a:db* b:db", [("db", 1)], () => {
    Peers.handle(:handover, "b", [ignores(409)])
    kill_at("start", "a: handover of db to b refused")
    if each(false, true) { Peers.drain_by_hand("a") }
    since = checkpoint()
    expect_ending(rollboot("release"), 0, ["released: a"])
    expect since.outgoing_calls("POST").is_empty()
  })
}

test "release doesn't wait for a boot or for health, and works during a halt" {
  with_fleet("a:db b:db", [("db", 0)], () => {
    Peers.set_fault("a", :never_boots)
    Peers.set_fault("b", :never_recovers)
    change_policy(rules => rules.max_failures = 0)
    kill_at("start", "b: reboot accepted")
    wait(1m)
    began = Clock.monotonic()
    expect_ending(rollboot("release"), 1, [
      "released: b",
      "a: its reboot was accepted, and it's down",
    ])
    expect Clock.monotonic() - began < 7s

    expect_ending(rollboot("resume"), 1, [
      "rebooted and back: 0 of 2",
      "halted: 2 failed, 0 allowed (a b)",
      "a: its reboot was accepted, and it's down",
      "b: it has rebooted, but db isn't healthy",
    ])
    Peers.set_fault("a", none)
    expect_ending(rollboot("release"), 0, ["a: is back", "released: a"])
    expect_all_done(2)
  })
}

test "the report settles whether an undrain released its machine, whatever the reply was" {
  with_fleet(six_web, [("web", 1)], () => {
    change_policy(rules => rules.max_wave = 2)
    kill_at("start", each("b: drain accepted", "b: reboot accepted"))
    wait(1m)
    if each(false, true) {
      Peers.handle(:undrain, "a b", [acts(status: 502)])
      expect_ending(rollboot("release"), 0, ["released: a b"])
      expect Peers.out_of_service().is_empty()
    } else {
      Peers.handle(:undrain, "a b", [ignores(202)])
      run = rollboot("release")
      lines = rollboot("status").stdout.lines().last_items(2).map(line => Text(line))
      expect_ending(run, 1, [Text("released: none")] + lines)
    }
  })
}

test "release outlives its terminal, and stops as a run does if the server is gone" {
  with_fleet(six_web, [("web", 1)], () => {
    change_policy(rules => rules.max_wave = 2)
    kill_at("start", "b: drain accepted")
    process = launch("release")
    wait(1s)
    drop_terminal(process)
    (exit_code, ending) = each(
      (0, " released: a b\n"),
      (3, " stopped: no report from the management server: the peer refused it: 401\n"),
    )
    if exit_code == 3 { set_peer("manager", :status(401)) }
    expect finish(process).exit_code == exit_code
    expect read_log().ends_with(ending)
  })
}

test "of a release and another command that begin at once, one is kept out" {
  with_fleet("a:db", [("db", 0)], () => {
    kill_at("start", "a: drain accepted")
    commands = ["release", each("release", "resume")]
    codes = simulate(only: [], () => tasks.map_index(2, i => rollboot(commands[i]).exit_code))
    expect codes.sorted() == [0, 2] and Peers.out_of_service().is_empty()
  })
}

test "whatever fails during a release, release or resume can carry on" {
  set_time_limit(120s)
  with_fleet("a:db b:db", [("db", 0)], () => {
    Peers.slow_drain("b", 4s)
    kill_at("start", "a: reboot accepted")
    wait(1m)
    _ = simulate(() => rollboot("release"))
    if each(false, true) {
      expect rollboot("release").exit_code == 0
      expect_all_done(1)
    }

    expect rollboot("resume").exit_code == 0
    expect_all_done(2)
  })
}

data Night { run_for: ShortLifetime, kills_release_after: Tenths? }

test "a campaign can be stopped for the night at any moment" (nights: [Night; 3], is_terse: Bool) {
  set_time_limit(120s)
  with_fleet(db_and_web, [("db", 2), ("web", 1)], () => {
    change_policy(rules => rules.server_checks_boot = true)
    if is_terse { Peers.be_terse() }
    Peers.set_fault("b", :lingers)
    Peers.handle(:reboot, "c", [acts(status: no_response)])
    for night in nights {
      kill_after(start_or_resume(), 1s * night.run_for)
      since = checkpoint()
      if night.kills_release_after is some(tenths) {
        kill_after("release", 100ms * tenths)
      } else {
        run = rollboot("release")
        drained = Peers.out_of_service()
        ending = [Text("released: …")] + drained.map(name => "{name}: …")
        expect_ending(run, if drained.is_empty() { 0 } else { 1 }, ending)
      }

      expect since.outgoing_calls("POST").size == since.outgoing_calls("POST /undrain").size
    }

    expect rollboot("resume").exit_code == 0
    expect_all_done(5)
  })
}
