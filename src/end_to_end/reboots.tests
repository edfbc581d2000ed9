// Reboot requests that are lost, held, refused or answered wrongly.
import server/scenarios { FakeResponse, Peers, becomes_true, checkpoint }
import ./fake_manager { FakeManager, Handling, acts, ignores, no_response }
import ./harness {
  change_policy, db_and_web, expect_all_done, expect_ending, finish, kill, launch, rollboot,
  start_or_resume, with_fleet,
}

with scenarios
with Peers = FakeManager.new()

test "the boot counter settles a lost reply, and a lost request if the server checks `boot`" {
  (first, checks_boot, requests) = each(
    (acts(status: no_response), false, 5),
    (acts(status: no_response), true, 5),
    (ignores(no_response), true, 6),
    (ignores(504), true, 6),
  )
  with_fleet(db_and_web, [("db", 2), ("web", 1)], () => {
    change_policy(rules => rules.server_checks_boot = checks_boot)
    Peers.handle(:reboot, "b", [first, acts()])
    since = checkpoint()
    expect rollboot("start").exit_code == 0
    expect since.outgoing_calls("POST /reboot").size == requests
    expect_all_done(5)
  })
}

test "a lost reboot is still repeated after its machine has failed, if the server checks `boot`" {
  with_fleet("a:db", [("db", 0)], () => {
    Peers.handle(:reboot, "a", [ignores(no_response), acts()])
    expect rollboot("start").stdout.contains("a: has failed")
    change_policy(rules => rules.server_checks_boot = true)
    expect rollboot("resume").exit_code == 0
    expect_all_done(1)
  })
}

test "whatever fails, a server that ignores `boot` never gets a second request for a machine" {
  set_time_limit(120s)
  with_fleet("a:db", [("db", 0)], () => {
    change_policy(rules => rules.boot_seconds = 10)  // Each second of waiting adds faults to try.
    Peers.handle(:reboot, "a", [ignores(504), acts()])
    _ = simulate(() => rollboot("start"))
    expect_ending(rollboot(start_or_resume()), 1, [
      "rebooted and back: 0 of 1",
      "a: its reboot request went unanswered, and its boot counter hasn't gone up",
    ])
    expect Peers.reboots_asked_at.size <= 1 and Peers.out_of_service() == ["a"]

    Peers.reboot_by_hand("a")
    expect rollboot("resume").exit_code == 0
    expect_all_done(1)
  })
}

test "a reboot that happens after an error reply is waited for, and not asked for again" {
  with_fleet(db_and_web, [("db", 2), ("web", 1)], () => {
    change_policy(rules => rules.server_checks_boot = each(false, true))
    Peers.handle(:reboot, "a b c d e", [acts(after: 4s, status: 500)])
    since = checkpoint()
    run = rollboot("start")
    expect run.stdout.count("reboot unanswered") == 5
    expect run.exit_code == 0 and since.outgoing_calls("POST /reboot").size == 5
    expect_all_done(5)
  })
}

test "a reboot that has begun isn't asked for again, whatever doubtful reply it got" {
  status = each(302, 408, 499, 500, 502, 503, 504, 507)
  headers: List<(Text, Text)> = if each(false, true) { [("retry-after", "1")] } else { [] }
  with_fleet("a:db b:db", [("db", 1)], () => {
    change_policy(rules => rules.server_checks_boot = each(false, true))
    Peers.set_fault("a", :lingers)
    Peers.handle(:reboot, "a b", [Handling { ..acts(), reply: FakeResponse { status, headers } }])
    since = checkpoint()
    run = rollboot("start")
    expect run.exit_code == 0 and run.stdout.contains("a: reboot unanswered: ")
    expect since.outgoing_calls("POST /reboot").size == 2
    expect_all_done(2)
  })
}

test "a reboot that the server holds isn't asked for again, and is picked up when it happens" {
  with_fleet("a:db b:db c:db", [("db", 2)], () => {
    Peers.handle(:reboot, "a", [ignores(504), acts()])
    for run in [rollboot("start"), rollboot("resume")] {
      expect_ending(run, 1, [
        "rebooted and back: 0 of 3",
        "a: its reboot request went unanswered, and its boot counter hasn't gone up",
        "b: blocked: db needs 2 members and would have 1 (a isn't back)",
        "c: blocked: db needs 2 members and would have 1 (a isn't back)",
      ])
    }

    expect Peers.reboots_asked_at.size == 1 and Peers.out_of_service() == ["a"]

    Peers.reboot_by_hand("a")  // The server gets round to the request.
    expect_ending(rollboot("resume"), 0, ["rebooted and back: 3 of 3"])
    expect_all_done(3)
  })
}

test "a reboot that's never answered keeps its machine counted as down" {
  with_fleet("a:db b:db", [("db", 1)], () => {
    change_policy(rules => rules.server_checks_boot = true)
    stall = Handling { reply: FakeResponse { delay_ms: 1h.ms() }, acts_after: none }
    Peers.handle(:reboot, "a b", [stall])
    since = checkpoint()
    expect_ending(rollboot("start"), 1, [
      "rebooted and back: 0 of 2",
      "a: its reboot request went unanswered, and its boot counter hasn't gone up",
      "b: blocked: db needs 1 member and would have 0 (a isn't back)",
    ])
    expect since.outgoing_calls("POST /reboot").size == 3

    // A refusal now doesn't show that the earlier requests had no effect.
    Peers.handle(:reboot, "a b", [ignores(409)])
    run = rollboot("resume")
    expect run.stdout.contains("a: reboot refused")
    expect run.exit_code == 1 and Peers.out_of_service() == ["a"]
  })
}

test "a lost reboot that can't be repeated says which service is in the way" {
  with_fleet("a:db b:db c:db", [("db", 2)], () => {
    change_policy(rules => rules.server_checks_boot = true)
    Peers.handle(:reboot, "a", [ignores(no_response), acts()])
    process = launch("start")
    expect becomes_true(1m, () => Peers.reboots_asked_at.size == 1)
    Peers.set_fault("c", :dead)
    line = "a: its reboot request went unanswered, and its boot counter hasn't gone up; "
      + "blocked: db needs 2 members and would have 1 (c is down)"
    expect_ending(finish(process), 1, [
      "rebooted and back: 0 of 3",
      line,
      "b: blocked: …",
      "c: blocked: it's down",
    ])
  })
}

test "each repeat of a reboot waits out the time for a request and a boot, even after a kill" {
  with_fleet("a:db", [("db", 0)], () => {
    change_policy(rules => rules.server_checks_boot = true)
    Peers.handle(:reboot, "a", [ignores(no_response), ignores(no_response), acts()])
    var process = launch("start")
    expect becomes_true(1m, () => Peers.reboots_asked_at.size == 1)
    if each(false, true) {
      kill(process)
      process = launch("resume")
    }

    expect finish(process).exit_code == 0
    times = Peers.reboots_asked_at
    expect times.size == 3
    for i in 1..3 { expect 35s <= times[i] - times[i - 1] <= 38s }
  })
}

test "a reboot request that certainly did nothing is sent again" {
  with_fleet("a:db", [("db", 0)], () => {
    Peers.handle(:reboot, "a", [ignores(each(409, 429)), acts()])
    since = checkpoint()
    expect rollboot("start").exit_code == 0 and since.outgoing_calls("POST /reboot").size == 2
    expect_all_done(1)
  })
}

test "a reboot that was accepted and never happens isn't asked for again" {
  with_fleet("a:db", [("db", 0)], () => {
    Peers.handle(:reboot, "a", [ignores(202)])
    since = checkpoint()
    for run in [rollboot("start"), rollboot("resume")] {
      expect_ending(run, 1, [
        "rebooted and back: 0 of 1",
        "a: its reboot was accepted, and its boot counter hasn't gone up",
      ])
    }

    expect since.outgoing_calls("POST /reboot").size == 1
    Peers.reboot_by_hand("a")
    expect rollboot("resume").exit_code == 0
    expect_all_done(1)
  })
}
