// Machines and members that drop out of the reports, or move.
import server/scenarios { CommandResult, Peers, becomes_true, wait, write_file }
import ./draws { Few }
import ./fake_manager { FakeManager, acts, ignores }
import ./harness {
  await_line, change_policy, expect_all_done, expect_ending, finish, launch, rollboot, with_fleet,
}

with scenarios
with Peers = FakeManager.new()

// ## Reports that leave things out

test "an empty report during a campaign only blocks its machines" {
  with_fleet("a:db", [("db", 1)], () => {
    expect rollboot("start").exit_code == 1
    Peers.be_terse()
    Peers.set_fault("a", :dead)
    expected = "rebooted and back: 0 of 1\na: blocked: the management server no longer lists it\n"
    for run in [rollboot("status"), rollboot("resume")] {
      expect run == CommandResult { exit_code: 1, stdout: expected }
    }
  })
}

test "a machine that the server stops listing counts as down, and isn't back" {
  with_fleet("a:db b:db c:db", [("db", 2)], () => {
    Peers.be_terse()
    Peers.set_fault("a", :never_boots)
    expect_ending(rollboot("start"), 1, [
      "rebooted and back: 0 of 3",
      "a: its reboot was accepted, and it's down",
      "b: blocked: db needs 2 members and would have 1",
      "c: blocked: db needs 2 members and would have 1",
    ])
  })
}

test "a machine that vanishes before its turn is left, and isn't forgotten" {
  with_fleet("a:db b:db c:db", [("db", 1)], () => {
    Peers.be_terse()
    process = launch("start")
    wait(5s)
    Peers.set_fault("c", :dead)
    expect_ending(finish(process), 1, [
      "rebooted and back: 2 of 3",
      "c: blocked: the management server no longer lists it",
    ])
  })
}

test "a machine isn't back while a member is missing, whoever drained and rebooted it" {
  with_fleet("a:db b:db", [("db", 1)], () => {
    Peers.be_terse()
    Peers.set_fault("b", :never_recovers)
    process = launch("start")
    if each(false, true) {
      wait(5s)  // The campaign is busy with a.
      Peers.drain_by_hand("b")
      wait(2s)
      Peers.reboot_by_hand("b")
      wait(4s)
      Peers.undrain_by_hand("b")
    }

    expect_ending(finish(process), 1, [
      "rebooted and back: 1 of 2",
      "b: it has rebooted, but db is missing",
    ])
  })
}

test "a member that's slow to return after a drain that was called off is still waited for" {
  with_fleet("a:db", [("db", 0)], () => {
    Peers.be_terse()
    Peers.handle(:reboot, "a", [ignores(403)])
    process = launch("start")
    await_line(process, "a: left the wave")
    Peers.handle(:reboot, "a", [acts()])
    Peers.set_fault("a", :never_recovers)
    expect_ending(finish(process), 1, [
      "rebooted and back: 0 of 1",
      "a: it has rebooted, but db is missing",
    ])
  })
}

test "a member that's slow to return after someone else's drain is still waited for" {
  with_fleet("a:db b:db", [("db", 1)], () => {
    Peers.be_terse()
    Peers.set_fault("b", :never_recovers)
    process = launch("start")
    wait(5s)  // The campaign is busy with a.
    Peers.drain_by_hand("b")
    await_line(process, "a: is back")
    Peers.undrain_by_hand("b")
    expect_ending(finish(process), 1, [
      "rebooted and back: 1 of 2",
      "b: it has rebooted, but db is missing",
    ])
  })
}

test "a member that drops out between runs is waited for, unless it's movable" {
  is_movable = each(false, true)
  with_fleet("a:db b:db,log", [("db", 1), ("log", 0)], () => {
    if is_movable { change_policy(rules => rules.movable = ["log"]) }
    Peers.drain_by_hand("a")
    expect rollboot("start").exit_code == 1

    Peers.remove_member("b", "log")
    Peers.undrain_by_hand("a")
    run = rollboot("resume")
    if is_movable {
      expect run.exit_code == 0
    } else {
      expect_ending(run, 1, ["rebooted and back: 1 of 2", "b: it has rebooted, but log is missing"])
    }

    expect_all_done(2)
  })
}

test "a member that drops out before its machine's turn keeps that machine from being back" {
  with_fleet("a:db,web b:db,web c:db,web d:db,web", [("db", 2), ("web", 3)], () => {
    change_policy(rules => rules.movable = ["web"])
    process = launch("start")
    expect becomes_true(1m, () => Peers.rebooted == ["a"])
    Peers.remove_member("d", "db")
    expect_ending(finish(process), 1, [
      "rebooted and back: 3 of 4",
      "d: it has rebooted, but db is missing",
    ])
    expect_all_done(4)
  })
}

// ## Members that move

test "a member that its drain moves is waited for only until its service is called movable" {
  with_fleet("a:db,web b:db,web c:db", [("db", 2), ("web", 1)], () => {
    Peers.move_on_drain("a", "web", "c")
    expect_ending(rollboot("start"), 1, [
      "rebooted and back: 0 of 3",
      "a: it has rebooted, but web is missing",
      "b: blocked: db needs 2 members and would have 1 (a isn't back)",
      "c: blocked: db needs 2 members and would have 1 (a isn't back)",
    ])

    change_policy(rules => rules.movable = ["web"])
    expect rollboot("status").stdout == "rebooted and back: 1 of 3\nwave 1: b\nwave 2: c\n"
    expect_ending(rollboot("resume"), 0, ["rebooted and back: 3 of 3"])
    expect_all_done(3)
  })
}

test "a campaign that an earlier version left waiting for a member goes by the current file" {
  with_fleet("a:db", [("db", 0), ("web", 0)], () => {
    progress = `{"boot":7,"services":["db","web"],"stage":"recovering","was_undrained":true}`
    saved = `{"machines":{"a":` + progress + "}}"
    write_file("campaign/campaign.json", saved)
    Peers.reboot_by_hand("a")
    wait(1m)
    stalled = "rebooted and back: 0 of 1\na: it has rebooted, but web is missing\n"
    expect rollboot("status") == CommandResult { exit_code: 1, stdout: stalled }
    expect rollboot("resume")
      == CommandResult { exit_code: 1, stdout: "a: has failed: it's overdue\n{stalled}" }

    write_file("campaign/campaign.json", saved)
    change_policy(rules => rules.movable = ["web"])
    for run in [rollboot("status"), rollboot("resume")] {
      expect_ending(run, 0, ["rebooted and back: 1 of 1"])
    }
  })
}

type HostIndex = Int where 0 <= it < 4

test "a healthy fleet is finished, wherever its drains move the movable members" (
  targets: [HostIndex; 4],
  db: Few,
  is_terse: Bool,
) {
  with_fleet("m0:db,web m1:db m2:db*,web m3:db", [("db", db), ("web", 1)], () => {
    change_policy(rules => rules.movable = ["web"])
    if is_terse { Peers.be_terse() }
    for i, target in targets { Peers.move_on_drain("m{i}", "web", "m{target}") }
    expect_ending(rollboot("start"), 0, ["rebooted and back: 4 of 4"])
    expect_all_done(4)
  })
}
