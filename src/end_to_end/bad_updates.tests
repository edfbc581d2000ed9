// The limits that stop a bad update early.
import server/scenarios { CommandResult, Peers, checkpoint, set_peer, wait }
import ../policy { Policy }
import ./draws { Few, ShortLifetime }
import ./fake_manager { FakeManager }
import ./harness {
  await_line, change_policy, expect_all_done, expect_ending, finish, kill, kill_after, kill_at,
  launch, not_started, rollboot, six_web, start_or_resume, wave_lines, with_fleet,
}

with scenarios
with Peers = FakeManager.new()

// ## The size of a wave

test "a run keeps to max_wave, as its plan does" {
  with_fleet(six_web, [("web", 1)], () => {
    change_policy(rules => rules.max_wave = 4)
    expect rollboot("plan").stdout == "wave 1: a b c d\nwave 2: e f\n"
    run = rollboot("start")
    expect run.exit_code == 0 and wave_lines(run) == ["wave 1: a b c d", "wave 2: e f"]
    expect_all_done(6)
  })
}

test "a wave that was begun without limits sheds machines when it's resumed with them" {
  with_fleet(six_web, [("web", 1)], () => {
    kill_at("start", "e: drain accepted")

    (canaries, rebooted) = each((1, 1), (0, 2))
    change_policy(rules => rules = Policy { ..rules, canaries, max_wave: 2, max_failures: 0 })
    for name in "a b c d e f".words() { Peers.set_fault(name, :never_recovers) }
    run = rollboot("resume")
    expect run.exit_code == 1
      and run.stdout.contains("a: left the wave: the wave is over its limit")
    expect_all_done(rebooted)
  })
}

// ## Canaries

test "a canary that never boots halts the campaign, until it's back" {
  with_fleet(six_web, [("web", 1)], () => {
    change_policy(rules => rules = Policy { ..rules, canaries: 1, max_wave: 2 })
    expect rollboot("plan")
      == CommandResult { stdout: "wave 1: a\nwave 2: b c\nwave 3: d e\nwave 4: f\n" }

    Peers.set_fault("a", :never_boots)
    since = checkpoint()
    standing: List<Text> = [
      "rebooted and back: 0 of 6",
      "halted: 1 failed, 0 allowed (a)",
      "a: its reboot was accepted, and it's down",
    ]
    for run in [rollboot("start"), rollboot("status"), rollboot("resume")] {
      expect_ending(run, 1, standing + not_started("b c d e f"))
    }

    expect since.outgoing_calls("POST").size == 2 and Peers.rebooted == ["a"]

    Peers.set_fault("a", none)
    run = rollboot("resume")
    expect_ending(run, 0, ["rebooted and back: 6 of 6"])
    expect wave_lines(run) == ["wave 1: b c", "wave 2: d e", "wave 3: f"]
    expect_all_done(6)
  })
}

test "a canary that has passed once still counts after it fails" {
  (canaries, rebooted) = each((1, 6), (2, 1))
  with_fleet(six_web, [("web", 1)], () => {
    change_policy(rules => rules = Policy { ..rules, canaries, max_wave: 1, max_failures: 1 })
    process = launch("start")
    await_line(process, "wave 2: b")
    Peers.set_fault("a", :dead)
    expect finish(process).exit_code == 1
    expect process.stdout().contains("halted: 1 failed, 0 allowed (a)") == (canaries == 2)
    expect_all_done(rebooted)
  })
}

test "a fleet that's smaller than its canaries is finished" {
  with_fleet("a:db b:db", [("db", 0)], () => {
    change_policy(rules => rules.canaries = each(3, Int.max_value()))
    expect rollboot("start").exit_code == 0
  })
}

test "whatever fails, a canary that dies in its soak keeps every other machine untouched" {
  set_time_limit(120s)
  with_fleet("a:db b:db", [("db", 0)], () => {
    change_policy(rules => rules = Policy {
      ..rules,
      canaries: 1,
      soak_seconds: 5,
      boot_seconds: 10,
    })

    for name in ["a", "b"] { Peers.die_after_reboot(name) }
    _ = simulate(() => rollboot("start"))
    expect_ending(rollboot(start_or_resume()), 1, [
      "rebooted and back: 0 of 2",
      "halted: 1 failed, 0 allowed …",
      "a: …",
      "b: …",
    ])
    expect Peers.reboots_asked_at.size <= 1
  })
}

// ## Soaks

test "the next wave and the run's end wait for a soak, which an outage doesn't count toward" {
  outage = each(0s, 15s)
  with_fleet("a:db b:db", [("db", 1)], () => {
    change_policy(rules => rules.soak_seconds = 10)
    process = launch("start")
    await_line(process, "a: is back")
    if outage > 0s {
      set_peer("manager", :down)
      wait(outage)
      set_peer("manager", :ok)
    }

    wait(8s)
    expect process.stdout().count("wave") == 1
    expect rollboot("status") == CommandResult {
      exit_code: 1,
      stdout: "rebooted and back: 0 of 2\nwave 1: b\na: it's soaking\n",
    }

    await_line(process, "a: has passed\nwave 2: b\n", limit: 4s)
    await_line(process, "b: is back")
    expect process.wait_for_exit(9s) is none and process.wait_for_exit(3s) == 0
  })
}

test "resume starts an unfinished soak afresh, and a finished one is kept" {
  with_fleet("a:db", [("db", 0)], () => {
    change_policy(rules => rules.soak_seconds = 10)
    process = launch("start")
    await_line(process, "a: is back")
    wait(8s)
    kill(process)
    wait(1m)
    resumed = launch("resume")
    expect resumed.wait_for_exit(10s) is none and resumed.wait_for_exit(2s) == 0
    expect rollboot("status").exit_code == 0
  })
}

test "a machine that ails during its soak has to soak again from the start" {
  with_fleet("a:db", [("db", 0)], () => {
    change_policy(rules => rules.soak_seconds = 10)
    process = launch("start")
    await_line(process, "a: is back")
    wait(5s)
    Peers.set_fault("a", :never_recovers)
    wait(2s)
    Peers.set_fault("a", none)
    expect rollboot("status").stdout
      == "rebooted and back: 0 of 1\na: it was back, but db isn't healthy\n"
    expect process.wait_for_exit(10s) is none and process.wait_for_exit(3s) == 0
  })
}

test "a machine that keeps crashing holds neither the next wave nor the run" {
  with_fleet("a:db b:db", [("db", 1)], () => {
    change_policy(rules => rules.soak_seconds = 10)
    process = launch("start")
    await_line(process, "a: is back")
    for _ in 0..10 {
      if process.wait_for_exit(6s) is none { Peers.restart("a") }
    }

    expect_ending(finish(process, 0s), 1, [
      "rebooted and back: 1 of 2",
      "a: it was back, but it restarted",
    ])
    expect_all_done(2)
  })
}

// ## All of the limits at once

type Outcome = good | never_boots | dies_soon
type Limit = Int where 1 <= it <= 3
data Limits { max_wave: Limit?, canaries: Few, max_failures: Few? }

// How far the limits let an update get, in a fleet whose minimums are no obstacle.
data Spread { passed: Int = 0, failed: List<Text> = [], allowed: Int? = none }

fn spread_of(outcomes: [Outcome], limits: Limits) -> Spread {
  var spread = Spread {}, next = 0
  loop {
    needed = limits.canaries - spread.passed
    allowed: Int? = if needed > 0 { 0 } else { limits.max_failures.map(most => Int(most)) }
    if allowed is some(most) and spread.failed.size > most { return Spread { ..spread, allowed } }
    if next == outcomes.size { return spread }

    var size = outcomes.size - next
    if limits.max_wave is some(most) { size = min(size, most) }
    if needed > 0 { size = min(size, needed) }
    for i in next..next + size {
      if outcomes[i] == :good { spread.passed += 1 } else { spread.failed.push("m{i}") }
    }

    next += size
  }
}

test "a bad update gets just as far as the limits allow, however the command is killed" (
  outcomes: [Outcome; 5],
  limits: Limits,
  kills: [ShortLifetime?; 2],
) {
  set_time_limit(120s)
  with_fleet("m0:web m1:web m2:web m3:web m4:web", [("web", 0)], () => {
    change_policy(rules => {
      rules.max_wave = limits.max_wave.map(most => most)
      rules.canaries = limits.canaries
      rules.max_failures = limits.max_failures.map(most => most)
      rules.soak_seconds = 5
      rules.boot_seconds = 12
    })

    for i, outcome in outcomes {
      if outcome == :never_boots { Peers.set_fault("m{i}", :never_boots) }
      if outcome == :dies_soon { Peers.die_after_reboot("m{i}") }
    }

    for lifetime in kills {
      if lifetime is some(seconds) { kill_after(start_or_resume(), 1s * seconds) }
    }

    run = rollboot(start_or_resume())

    Spread { passed, failed, allowed } = spread_of(outcomes, limits)
    var expected: List<Text> = ["rebooted and back: {passed} of 5"]
    if allowed is some(most) {
      expected.push("halted: {failed.size} failed, {most} allowed ({failed.join(" ")})")
    }

    reached = passed + failed.size
    for i, outcome in outcomes {
      if i >= reached or outcome != :good { expected.push("m{i}: …") }
    }

    expect_ending(run, if passed == 5 { 0 } else { 1 }, expected)
    expect Peers.rebooted.size == reached
  })
}
