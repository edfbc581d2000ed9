// These tests run the real main against a fake management server, on a simulated machine.
import json
import server/scenarios {
  CommandResult, FakeResponse, PeerRequest, Peers, peer_address, run_command, set_peer, write_file,
}
import ./samples { fleet_of }

with scenarios

shared type FixedFleet {}

FixedFleet is Peers {
  fn respond(edit self, _request: PeerRequest) -> FakeResponse {
    FakeResponse { body: json.encode(fleet_of("a:db* b:db c:db d:web e:web")) }
  }
}

with Peers = FixedFleet {}

fn with_fleet(story: fn()) {
  settings: [Str] = ["MANAGER_URL={peer_address("manager")}"]
  files: [(Str, [u8])] = [("services.json", `{"minimums": {"db": 2, "web": 1}}`)]
  scenarios.run(main, autostart: false, settings: settings, files: files, story)
}

test "plan shows the waves" {
  with_fleet(() => {
    expect run_command("plan services.json")
      == CommandResult { stdout: "wave 1: b d\nwave 2: c e\nwave 3: a\n" }
  })
}

test "plan says which service blocks a machine" {
  with_fleet(() => {
    write_file("services.json", `{"minimums": {"db": 1, "web": 2}}`)
    expected = """
      wave 1: b c
      wave 2: a
      d: blocked: web needs 2 members and would have 1
      e: blocked: web needs 2 members and would have 1

      """
    expect run_command("plan services.json") == CommandResult { exit_code: 1, stdout: expected }
  })
}

test "a missing or mistaken file is refused" {
  with_fleet(() => {
    expect run_command("plan x")
      == CommandResult { exit_code: 2, stderr: "rollboot: \"x\": no such file or folder\n" }

    write_file("x", `{"minimums": {"db": -1}}`)
    expect run_command("plan x") == CommandResult {
      exit_code: 2,
      stderr: "rollboot: x: \"minimums.*\": must be at least 0, and not too large\n",
    }
  })
}

test "plan fails if the server gives no report" {
  with_fleet(() => {
    set_peer("manager", :status(401))
    expect run_command("plan services.json") == CommandResult {
      exit_code: 3,
      stderr: "rollboot: no report from the management server: the peer refused it: 401\n",
    }
  })
}
