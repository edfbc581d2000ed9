// A campaign that has too many failures.
import server/scenarios { CommandResult, Peers, checkpoint, wait }
import ../policy { Policy }
import ./fake_manager { FakeManager, ignores }
import ./harness {
  await_line, change_policy, expect_all_done, expect_ending, finish, kill, launch, not_started,
  read_log, rollboot, six_web, wave_lines, with_fleet,
}

with scenarios
with Peers = FakeManager.new()

// ## Halting

test "too many failures halt a campaign, until more are allowed" {
  with_fleet(six_web, [("web", 1)], () => {
    change_policy(rules => rules = Policy { ..rules, max_wave: 2, max_failures: 1 })
    for name in ["a", "c"] { Peers.set_fault(name, :never_boots) }
    dead = ["a", "c"].map(name => "{name}: its reboot was accepted, and it's down")
    standing: List<Text> = ["rebooted and back: 2 of 6", "halted: 2 failed, 1 allowed (a c)"]
    run = rollboot("start")
    expect wave_lines(run) == ["wave 1: a b", "wave 2: c d"]
    expect_ending(run, 1, standing + dead + not_started("e f"))

    news = "the campaign is halted: 2 failed, 1 allowed (a c)\n"
    expect run.stdout.contains("c: has failed: it's overdue\n{news}")
    expect read_log().contains(news)

    change_policy(rules => rules.max_failures = 2)
    resumed = rollboot("resume")
    expect not resumed.stdout.contains("halted")
    expect_ending(resumed, 1, [Text("rebooted and back: 4 of 6")] + dead)
    expect Peers.rebooted == ["a", "b", "c", "d", "e", "f"]
  })
}

test "a bad update halts the campaign, even if the server drains the machines that it kills" {
  with_fleet(six_web, [("web", 1)], () => {
    change_policy(rules => rules = Policy { ..rules, max_wave: 1, max_failures: 0 })
    Peers.drain_the_dead()
    for name in "a b c d e f".words() { Peers.die_after_reboot(name) }
    standing: List<Text> = [
      "rebooted and back: 0 of 6",
      "halted: 2 failed, 0 allowed (a b)",
      "a: it was back, but it's down",
      "b: it was back, but it's down",
    ]
    expect_ending(rollboot("start"), 1, standing + not_started("c d e f"))
    expect Peers.rebooted == ["a", "b"]  // a dies just after b's reboot is requested.
  })
}

test "a restart during a soak halts a campaign, until the machine has soaked afresh" {
  with_fleet(six_web, [("web", 1)], () => {
    change_policy(rules => rules = Policy {
      ..rules,
      max_wave: 1,
      soak_seconds: 5,
      max_failures: 0,
    })

    process = launch("start")
    await_line(process, "a: is back")
    wait(2s)
    kill(process)
    waves = "wave 1: b\nwave 2: c\nwave 3: d\nwave 4: e\nwave 5: f\n"
    expect rollboot("status") == CommandResult {
      exit_code: 1,
      stdout: "rebooted and back: 0 of 6\n{waves}a: it's soaking\n",
    }

    Peers.restart("a")
    standing: List<Text> = [
      "rebooted and back: 0 of 6",
      "halted: 1 failed, 0 allowed (a)",
      "a: it was back, but it restarted",
    ]
    expect_ending(rollboot("status"), 1, standing + not_started("b c d e f"))

    change_policy(rules => rules.blocked_seconds = 1)
    since = checkpoint()
    resumed = launch("resume")
    wait(5s)
    expect since.outgoing_calls("POST").is_empty()
    expect_ending(finish(resumed), 0, ["rebooted and back: 6 of 6"])
    expect resumed.stdout().contains("a: has passed\nthe halt has lifted\nwave 1: b\n")
    expect Peers.reboots_asked_at.size == 6
    expect_all_done(6)
  })
}

test "a halt undrains the machines that haven't been rebooted" {
  with_fleet(six_web, [("web", 1)], () => {
    change_policy(rules => rules = Policy { ..rules, max_wave: 2, max_failures: 0 })
    process = launch("start")
    await_line(process, "d: drain accepted")
    Peers.set_fault("a", :dead)
    standing: List<Text> = [
      "rebooted and back: 1 of 6",
      "halted: 1 failed, 0 allowed (a)",
      "a: it was back, but it's down",
    ]
    expect_ending(finish(process), 1, standing + not_started("c d e f"))
    expect_all_done(2)
  })
}

test "a machine that's blocked or set aside keeps its own line during a halt, and hasn't failed" {
  with_fleet("a:db b:db c:db d:db e:web", [("db", 0), ("web", 1)], () => {
    change_policy(rules => rules = Policy { ..rules, max_wave: 1, max_failures: 0 })
    Peers.handle(:drain, "a", [ignores(409)])
    Peers.set_fault("c", :never_boots)
    expect_ending(rollboot("start"), 1, [
      "rebooted and back: 1 of 5",
      "halted: 1 failed, 0 allowed (c)",
      "a: set aside: the management server refused to drain it",
      "c: its reboot was accepted, and it's down",
      "d: not started: the campaign is halted",
      "e: blocked: web needs 1 member and would have 0",
    ])
  })
}

// ## A halt that keeps lifting

// The machine goes down, and three seconds later is healthy on a higher counter.
fn crash(name: Str) {
  Peers.set_fault(name, :dead)
  wait(3s)
  Peers.restart(name)
  Peers.set_fault(name, none)
}

test "halts don't count toward setting a machine aside, and a reboot starts their count again" {
  with_fleet("a:db b:db c:db", [("db", 1)], () => {
    change_policy(rules => rules = Policy { ..rules, canaries: 1, max_failures: 0 })
    Peers.set_fault("b", :never_drains)
    process = launch("start")
    for count in 1..=4 {
      await_line(process, "b: drain accepted", count)
      if count == 3 { await_line(process, "c: reboot accepted") }
      Peers.set_fault("a", :dead)
      await_line(process, "b: undrain accepted", count)
      Peers.set_fault("a", none)
    }

    Peers.set_fault("b", none)
    expect finish(process).exit_code == 0
    expect process.stdout().count("b: left the wave: the campaign is halted") == 4
  })
}

const gives_up = "after 3 halts with no reboot, no failed machine will pass until `resume`\n"

test "a run gives up at its third halt with no reboot, and resume counts afresh" {
  with_fleet(six_web, [("web", 1)], () => {
    change_policy(rules => rules = Policy {
      ..rules,
      max_wave: 1,
      max_failures: 0,
      blocked_seconds: 10,
      drain_seconds: 300,
    })

    Peers.slow_drain("b", 1m)
    for command in ["start", "resume"][..each(1, 2)] {
      since = checkpoint()
      process = launch(command)
      for count in 1..=3 {
        await_line(process, "b: drain accepted", count)
        crash("a")
      }

      halted = finish(process, 1m)
      expect halted.stdout.count(gives_up) == 1
      standing: List<Text> = [
        "rebooted and back: 0 of 6",
        "halted: 1 failed, 0 allowed (a)",
        "a: it was back, but it restarted",
      ]
      expect_ending(halted, 1, standing + not_started("b c d e f"))
      for request in ["POST /drain", "POST /undrain"] {
        expect since.outgoing_calls(request).count(call => call.contains(`"b"`)) == 3
      }

      expect_all_done(1)
    }

    expect_ending(rollboot("resume"), 0, ["rebooted and back: 6 of 6"])
    expect_all_done(6)
  })
}

test "a run that has given up doesn't wait for a soak, even of a machine that never failed before" {
  with_fleet("a:db b:db c:db", [("db", 1)], () => {
    change_policy(rules => rules = Policy { ..rules, max_failures: 0, soak_seconds: each(0, 2) })
    Peers.set_fault("c", :never_drains)
    process = launch("start")
    for i, name in ["a", "a", "b"] {
      await_line(process, "c: drain accepted", i + 1)
      crash(name)
    }

    expect_ending(finish(process, 10s), 1, [
      "rebooted and back: 1 of 3",
      "halted: 1 failed, 0 allowed (b)",
      "b: it was back, but it restarted",
      "c: not started: the campaign is halted",
    ])
    expect_all_done(2)
  })
}

test "a run that has given up passes no failed machine, even if the last canary lifts its halt" {
  with_fleet("a:db b:db c:db", [("db", 1)], () => {
    change_policy(rules => rules.canaries = 2)
    Peers.set_fault("b", :never_recovers)
    process = launch("start")
    await_line(process, "a: is back")
    for _ in 0..3 {
      crash("a")
      wait(2s)
    }

    Peers.set_fault("b", none)
    expect_ending(finish(process, 1m), 1, [
      "rebooted and back: 2 of 3",
      "a: it was back, but it restarted",
    ])
    expect_all_done(3)
  })
}
