// Planning, running, resuming and looking at a campaign.
import tasks
import server/scenarios { CommandResult, Peers, read_file, wait, write_file }
import ./draws { Tenths }
import ./fake_manager { FakeManager }
import ./harness {
  db_and_web, drop_terminal, expect_all_done, finish, launch, read_log, rollboot, with_fleet,
}

with scenarios
with Peers = FakeManager.new()

// ## Planning

test "plan shows the waves" {
  with_fleet(db_and_web, [("db", 2), ("web", 1)], () => {
    expect rollboot("plan") == CommandResult { stdout: "wave 1: b d\nwave 2: c e\nwave 3: a\n" }
  })
}

test "plan says which service blocks a machine" {
  with_fleet(db_and_web, [("db", 2), ("web", 1)], () => {
    write_file("services.json", `{"minimums": {"db": 1, "web": 2}}`)
    expected = """
      wave 1: b c
      wave 2: a
      d: blocked: web needs 2 members and would have 1
      e: blocked: web needs 2 members and would have 1

      """
    expect rollboot("plan") == CommandResult { exit_code: 1, stdout: expected }
  })
}

// ## Running and resuming

test "a campaign reboots every machine, in the waves that were planned" {
  with_fleet(db_and_web, [("db", 2), ("web", 1)], () => {
    expect rollboot("start").exit_code == 0
    expect Peers.rebooted == ["b", "d", "c", "e", "a"] and Peers.out_of_service().is_empty()
  })
}

test "a campaign tells each step, and a leader hands over first" {
  with_fleet("a:db* b:db", [("db", 1)], () => {
    expected = """
      wave 1: b
      b: drain accepted
      b: reboot accepted
      b: has rebooted
      b: undrain accepted
      b: is back
      wave 2: a
      a: handover of db to b accepted
      a: drain accepted
      a: reboot accepted
      a: has rebooted
      a: undrain accepted
      a: is back
      rebooted and back: 2 of 2

      """
    expect rollboot("start") == CommandResult { stdout: expected }
  })
}

test "a campaign that's stopped at any stage can be resumed" {
  with_fleet(db_and_web, [("db", 2), ("web", 1)], () => {
    process = launch("start")
    wait(each(1s, 3s, 6s, 11s, 15s, 29s, 40s))
    process.signal(each(:kill, :int))
    expect process.wait_for_exit(1s) is some(code) and code != 0

    expect rollboot("resume").exit_code == 0
    expect_all_done(5)
    expect rollboot("resume") == CommandResult { stdout: "rebooted and back: 5 of 5\n" }
  })
}

test "status works beside a running campaign, and a second run is kept out" {
  with_fleet(db_and_web, [("db", 2), ("web", 1)], () => {
    process = launch("start")
    wait(7s)
    expected = """
      rebooted and back: 0 of 5
      a: blocked: db needs 2 members and would have 1 (b is down)
      b: its reboot was accepted, and it's down
      c: blocked: db needs 2 members and would have 1 (b is down)
      d: its reboot was accepted, and it's down
      e: blocked: web needs 1 member and would have 0 (d is down)

      """
    expect rollboot("status") == CommandResult { exit_code: 1, stdout: expected }

    busy = CommandResult { exit_code: 2, stderr: "rollboot: the campaign is already running\n" }
    expect rollboot("resume") == busy and rollboot("start") == busy and rollboot("release") == busy
    expect finish(process).exit_code == 0
    expect rollboot("status") == CommandResult { stdout: "rebooted and back: 5 of 5\n" }
  })
}

test "status goes by the latest report, and saves nothing" {
  with_fleet("a:db", [("db", 1)], () => {
    expect rollboot("start").exit_code == 1
    saved = read_file("campaign/campaign.json")
    Peers.reboot_by_hand("a")
    wait(1m)
    expect rollboot("status") == CommandResult { stdout: "rebooted and back: 1 of 1\n" }
    expect read_file("campaign/campaign.json") == saved
  })
}

test "of two people who start at once, one runs the campaign" {
  with_fleet(db_and_web, [("db", 2), ("web", 1)], () => {
    codes = simulate(only: [], () => tasks.map_index(2, _ => rollboot("start").exit_code))
    expect codes.sorted() == [0, 2]
    expect_all_done(5)
  })
}

// ## A terminal that drops

test "a campaign goes on when its terminal drops, and its log has the rest" {
  with_fleet(db_and_web, [("db", 2), ("web", 1)], () => {
    process = launch("start")
    wait(5s)
    drop_terminal(process)
    expect finish(process).exit_code == 0
    expect_all_done(5)
    expect read_log().ends_with(" rebooted and back: 5 of 5\n")
  })
}

test "a campaign goes on when its terminal drops before the first report has come" {
  with_fleet("a:db b:db", [("db", 1)], () => {
    Peers.delay_reports(2s)
    process = launch("start")
    wait(1s)
    process.signal(:hup)
    expect finish(process).exit_code == 0
  })
}

test "neither start nor resume is ended by a hangup, whenever it comes" (
  tenths: Tenths,
  is_resumed: Bool,
) {
  with_fleet("a:db", [("db", 0)], () => {
    if is_resumed {
      Peers.set_fault("a", :dead)
      expect rollboot("start").exit_code == 1
      Peers.set_fault("a", none)
    }

    Peers.delay_reports(2s)
    command = if is_resumed { "resume" } else { "start" }
    process = launch(command)
    wait(100ms * tenths)
    drop_terminal(process)
    expect finish(process).exit_code == 0
    expect_all_done(1)
  })
}
