// These tests run the real main against a fake management server, on a simulated machine.
import server/scenarios {
  CommandResult, FakeResponse, PeerRequest, Peers, peer_address, run_command, set_peer, write_file,
}

with scenarios

shared type EmptyFleet {}

EmptyFleet is Peers {
  fn respond(edit self, _request: PeerRequest) -> FakeResponse {
    FakeResponse { body: `{"machines": {}, "leaders": {}}` }
  }
}

with Peers = EmptyFleet {}

fn with_fleet(story: fn()) {
  settings: [Str] = ["MANAGER_URL={peer_address("manager")}"]
  files: [(Str, [u8])] = [("services.json", `{"minimums": {"db": 2}}`)]
  scenarios.run(main, autostart: false, settings: settings, files: files, story)
}

test "plan reads the file and the report" {
  with_fleet(() => {
    expect run_command("plan services.json") == CommandResult { stdout: "0 machines, 1 services\n" }
  })
}

test "a missing or mistaken file is refused" {
  with_fleet(() => {
    expect run_command("plan x")
      == CommandResult { exit_code: 2, stderr: "rollboot: \"x\": no such file or folder\n" }

    write_file("x", `{"minimums": {"db": -1}}`)
    expect run_command("plan x") == CommandResult {
      exit_code: 2,
      stderr: "rollboot: x: \"minimums.*\": must be at least 0, and not too large\n",
    }
  })
}

test "plan fails if the server gives no report" {
  with_fleet(() => {
    set_peer("manager", :status(401))
    expect run_command("plan services.json") == CommandResult {
      exit_code: 3,
      stderr: "rollboot: no report from the management server: the peer refused it: 401\n",
    }
  })
}
