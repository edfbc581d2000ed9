// These tests run the real main against a fake management server, on a simulated machine.
import json
import tasks
import server/scenarios {
  CommandResult, Peers, peer_address, read_file, run_command, set_peer, start_command, wait,
  write_file,
}
import ./fake_manager { FakeManager }

with scenarios
with Peers = FakeManager.new()

fn with_these(layout: Str, minimums: [(Text, Int)], story: fn()) {
  Peers.set_up(layout, minimums)
  services = "\{\"minimums\": {json.encode(Map.of_pairs(minimums))}\}"
  settings: [Str] = ["MANAGER_URL={peer_address("manager")}"]
  scenarios.run(
    main,
    autostart: false,
    settings: settings,
    files: [("services.json", services)],
    story,
  )
}

fn with_fleet(story: fn()) {
  with_these("a:db* b:db c:db d:web e:web", [("db", 2), ("web", 1)], story)
}

fn start_campaign() -> CommandResult { run_command("start services.json campaign") }
fn resume_campaign() -> CommandResult { run_command("resume services.json campaign") }

fn expect_all_done(count: Int) {
  expect Peers.rebooted.size == count and Peers.out_of_service().is_empty()
}

test "plan shows the waves" {
  with_fleet(() => {
    expect run_command("plan services.json")
      == CommandResult { stdout: "wave 1: b d\nwave 2: c e\nwave 3: a\n" }
  })
}

test "plan says which service blocks a machine" {
  with_fleet(() => {
    write_file("services.json", `{"minimums": {"db": 1, "web": 2}}`)
    expected = """
      wave 1: b c
      wave 2: a
      d: blocked: web needs 2 members and would have 1
      e: blocked: web needs 2 members and would have 1

      """
    expect run_command("plan services.json") == CommandResult { exit_code: 1, stdout: expected }
  })
}

test "a missing or mistaken file is refused" {
  with_fleet(() => {
    expect run_command("plan x")
      == CommandResult { exit_code: 2, stderr: "rollboot: \"x\": no such file or folder\n" }

    write_file("x", `{"minimums": {"db": -1}}`)
    expect run_command("plan x") == CommandResult {
      exit_code: 2,
      stderr: "rollboot: x: \"minimums.*\": must be at least 0, and not too large\n",
    }
  })
}

test "plan fails if the server gives no report" {
  with_fleet(() => {
    set_peer("manager", :status(401))
    expect run_command("plan services.json") == CommandResult {
      exit_code: 3,
      stderr: "rollboot: no report from the management server: the peer refused it: 401\n",
    }
  })
}

test "a campaign reboots every machine, in the waves that were planned" {
  with_fleet(() => {
    expect start_campaign().exit_code == 0
    expect Peers.rebooted == ["b", "d", "c", "e", "a"] and Peers.out_of_service().is_empty()
  })
}

test "a campaign tells each step, and a leader hands over first" {
  with_these("a:db* b:db", [("db", 1)], () => {
    expected = """
      wave 1: b
      b: drain accepted
      b: reboot accepted
      b: has rebooted
      b: undrain accepted
      b: is back
      wave 2: a
      a: handover of db to b accepted
      a: drain accepted
      a: reboot accepted
      a: has rebooted
      a: undrain accepted
      a: is back
      rebooted and back: 2 of 2

      """
    expect start_campaign() == CommandResult { stdout: expected }
  })
}

test "a campaign can't be started twice" {
  with_fleet(() => {
    expect start_campaign().exit_code == 0
    expect start_campaign() == CommandResult {
      exit_code: 2,
      stderr: "rollboot: that folder already has a campaign: use `rollboot resume`\n",
    }
  })
}

test "a campaign goes on when its terminal drops, and its log has the rest" {
  with_fleet(() => {
    process = start_command("start services.json campaign")
    wait(5s)
    process.close_output()
    process.signal(:hup)
    expect process.wait_for_exit(10m) == 0
    expect_all_done(5)
    expect read_file("campaign/log") is some(log) and log.ends_with(" rebooted and back: 5 of 5\n")
  })
}

test "a campaign that's stopped at any stage can be resumed" {
  with_fleet(() => {
    process = start_command("start services.json campaign")
    wait(each(1s, 3s, 6s, 11s, 15s, 29s, 40s))
    process.signal(each(:kill, :int))
    expect process.wait_for_exit(1s) is some(code) and code != 0

    expect resume_campaign().exit_code == 0
    expect_all_done(5)
    expect resume_campaign() == CommandResult { stdout: "rebooted and back: 5 of 5\n" }
  })
}

test "status works beside a running campaign, and a second run is kept out" {
  with_fleet(() => {
    process = start_command("start services.json campaign")
    wait(7s)
    expected = """
      rebooted and back: 0 of 5
      a: blocked: db needs 2 members and would have 1 (b is down)
      b: its reboot was accepted, and it's down
      c: blocked: db needs 2 members and would have 1 (b is down)
      d: its reboot was accepted, and it's down
      e: blocked: web needs 1 member and would have 0 (d is down)

      """
    expect run_command("status services.json campaign")
      == CommandResult { exit_code: 1, stdout: expected }

    busy = CommandResult { exit_code: 2, stderr: "rollboot: the campaign is already running\n" }
    expect resume_campaign() == busy and start_campaign() == busy
    expect process.wait_for_exit(10m) == 0
    expect run_command("status services.json campaign")
      == CommandResult { stdout: "rebooted and back: 5 of 5\n" }
  })
}

test "of two people who start at once, one runs the campaign" {
  with_fleet(() => {
    codes = simulate(only: [], () => tasks.map_index(2, _ => start_campaign().exit_code))
    expect codes.sorted() == [0, 2]
    expect_all_done(5)
  })
}

test "a missing or damaged campaign is never started over" {
  with_fleet(() => {
    expect resume_campaign().exit_code == 2

    write_file("campaign/other", "")
    expect resume_campaign().stderr
      == "rollboot: that folder has no campaign: use `rollboot start`\n"

    write_file("campaign/campaign.json", `{"machines": {"a": {"boot"`)
    expect resume_campaign().stderr.starts_with("rollboot: can't read the campaign: ")
    expect start_campaign().exit_code == 2 and Peers.rebooted.is_empty()
  })
}
