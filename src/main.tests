// These tests run the real main against a fake management server, on a simulated machine.
import json
import server/scenarios { CommandResult, Peers, peer_address, run_command, set_peer, write_file }
import ./fake_manager { FakeManager }

with scenarios
with Peers = FakeManager.new()

fn with_these(layout: Str, minimums: [(Text, Int)], story: fn()) {
  Peers.set_up(layout, minimums)
  services = "\{\"minimums\": {json.encode(Map.of_pairs(minimums))}\}"
  settings: [Str] = ["MANAGER_URL={peer_address("manager")}"]
  scenarios.run(
    main,
    autostart: false,
    settings: settings,
    files: [("services.json", services)],
    story,
  )
}

fn with_fleet(story: fn()) {
  with_these("a:db* b:db c:db d:web e:web", [("db", 2), ("web", 1)], story)
}

fn start_campaign() -> CommandResult { run_command("start services.json campaign") }

test "plan shows the waves" {
  with_fleet(() => {
    expect run_command("plan services.json")
      == CommandResult { stdout: "wave 1: b d\nwave 2: c e\nwave 3: a\n" }
  })
}

test "plan says which service blocks a machine" {
  with_fleet(() => {
    write_file("services.json", `{"minimums": {"db": 1, "web": 2}}`)
    expected = """
      wave 1: b c
      wave 2: a
      d: blocked: web needs 2 members and would have 1
      e: blocked: web needs 2 members and would have 1

      """
    expect run_command("plan services.json") == CommandResult { exit_code: 1, stdout: expected }
  })
}

test "a missing or mistaken file is refused" {
  with_fleet(() => {
    expect run_command("plan x")
      == CommandResult { exit_code: 2, stderr: "rollboot: \"x\": no such file or folder\n" }

    write_file("x", `{"minimums": {"db": -1}}`)
    expect run_command("plan x") == CommandResult {
      exit_code: 2,
      stderr: "rollboot: x: \"minimums.*\": must be at least 0, and not too large\n",
    }
  })
}

test "plan fails if the server gives no report" {
  with_fleet(() => {
    set_peer("manager", :status(401))
    expect run_command("plan services.json") == CommandResult {
      exit_code: 3,
      stderr: "rollboot: no report from the management server: the peer refused it: 401\n",
    }
  })
}

test "a campaign reboots every machine, in the waves that were planned" {
  with_fleet(() => {
    expect start_campaign().exit_code == 0
    expect Peers.rebooted == ["b", "d", "c", "e", "a"] and Peers.out_of_service().is_empty()
  })
}

test "a campaign tells each step, and a leader hands over first" {
  with_these("a:db* b:db", [("db", 1)], () => {
    expected = """
      wave 1: b
      b: drain accepted
      b: reboot accepted
      b: has rebooted
      b: undrain accepted
      b: is back
      wave 2: a
      a: handover of db to b accepted
      a: drain accepted
      a: reboot accepted
      a: has rebooted
      a: undrain accepted
      a: is back
      rebooted and back: 2 of 2

      """
    expect start_campaign() == CommandResult { stdout: expected }
  })
}

test "a campaign can't be started twice" {
  with_fleet(() => {
    expect start_campaign().exit_code == 0
    expect start_campaign()
      == CommandResult { exit_code: 2, stderr: "rollboot: that folder already has a campaign\n" }
  })
}
