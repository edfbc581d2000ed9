// What keeps a command from beginning.
import server/scenarios {
  CommandResult, Peers, checkpoint, read_file, run_command, set_peer, write_file,
}
import ../main
import ./fake_manager { FakeManager }
import ./harness { db_and_web, expect_ending, no_machines, rollboot, with_fleet }

with scenarios
with Peers = FakeManager.new()

// ## Arguments and files

// Runs a story with this services file, and MANAGER_URL unset.
fn without_server(services: Str, story: fn()) {
  scenarios.run(main.main, autostart: false, files: [("services.json", services)], story)
}

test "a missing or mistaken file is refused" {
  with_fleet(db_and_web, [("db", 2), ("web", 1)], () => {
    expect run_command("plan x")
      == CommandResult { exit_code: 2, stderr: "rollboot: \"x\": no such file or folder\n" }

    write_file("x", `{"minimums": {"db": -1}}`)
    expect run_command("plan x") == CommandResult {
      exit_code: 2,
      stderr: "rollboot: x: \"minimums.*\": must be at least 0, and not too large\n",
    }
  })
}

test "the settings are checked before the server's address is needed" {
  (setting, message) = each(
    (`"movable": ["web"], "server_checks_boot": true`, "MANAGER_URL isn't set"),
    (`"movable": ["web", "batch"]`, `services.json: "movable": batch isn't in "minimums"`),
    (`"movable": "web"`, `services.json: "movable": `),
    (`"movable": [1]`, `services.json: "movable[0]": `),
    (`"movable": null`, `services.json: "movable": `),
    (`"server_checks_boot": "yes"`, `services.json: "server_checks_boot": `),
    (`"server_checks_boot": 1`, `services.json: "server_checks_boot": `),
    (`"server_checks_boot": null`, `services.json: "server_checks_boot": `),
    (`"max_wave": 1, "canaries": 0, "soak_seconds": 0, "max_failures": 0`, "MANAGER_URL isn't set"),
    (`"max_wave": 0`, `services.json: "max_wave": `),
    (`"max_wave": 1.5`, `services.json: "max_wave": `),
    (`"max_wave": null`, `services.json: "max_wave": `),
    (`"canaries": -1`, `services.json: "canaries": `),
    (`"canaries": 2, "soak_seconds": "5m"`, `services.json: "soak_seconds": `),
    (`"soak_seconds": -1`, `services.json: "soak_seconds": `),
    (`"canaries": 1, "max_failures": -1`, `services.json: "max_failures": `),
    (`"max_failures": null`, `services.json: "max_failures": `),
  )
  services = `{"minimums": {"db": 2, "web": 1}, ` + setting + "}\n"
  without_server(services, () => {
    for command in ["plan services.json", "start services.json january"] {
      run = run_command(command)
      expect run.exit_code == 2 and run.stdout == ""
      expect run.stderr.starts_with("rollboot: {message}")
    }
  })
}

test "each command names the first thing that keeps it from beginning" {
  (command, services, message) = each(
    ("resume", `{"minimums": {"db": 0}, "request_seconds": 3, "drain_seconds": 30}`, "MANAGER_URL"),
    ("status", `{"minimums": {"web": 1}, "max_wave": 1, "max_failures": 0}`, "campaign"),
    ("resume", `{"minimums": {"web": 1}, "request_seconds": -8}`, "request_seconds"),
    ("start", `{"minimums": {"db": -1}}`, "minimums"),
  )
  without_server(services, () => {
    run = run_command("{command} services.json january")
    expect run.exit_code == 2 and run.stdout == "" and run.stderr.contains(message)
  })
}

test "a misspelled setting, a repeated service and an unknown command are refused" {
  (command, services, message) = each(
    ("plan", `{"minimums": {"web": 1}, "soak_second": 600}`, "soak_seconds"),
    ("plan", `{"minimums": {"db": 3, "db": 1}}`, "twice"),
    ("reboot", `{"minimums": {"web": 1}}`, "unknown"),
  )
  without_server(services, () => {
    run = run_command("{command} services.json")
    expect run.exit_code == 2 and run.stdout == "" and run.stderr.contains(message)
  })
}

test "release checks its arguments and the file before it needs the server" {
  (arguments, setting, message) = each(
    ("services.json january", "", "MANAGER_URL"),
    ("services.json january", `, "drain_seconds": 0`, "drain_seconds"),
    ("absent.json january", "", "absent.json"),
    ("services.json", "", "CAMPAIGN"),
  )
  services = `{"minimums": {"web": 1}` + setting + "}\n"
  without_server(services, () => {
    run = run_command("release {arguments}")
    expect run.exit_code == 2 and run.stdout == "" and run.stderr.contains(message)
  })
}

// ## The campaign's folder

test "a campaign of either saved version opens, unless it has an unknown stage" {
  first_version = `{"a": {"boot": 7, "services": ["web"], "stage": "waiting", `
    + `"was_undrained": true}, "b": {"boot": 7, "services": ["web"], "stage": "back"}, `
    + `"c": {"boot": 7, "services": ["web"], "stage": "releasing"}}`
  second_version = `{"a": {"stet_version": 2, "boot": 7, "services": ["web"], "dropped": [], `
    + `"stage": "back", "latest_boot": 8, "is_excused": true}, `
    + `"b": {"stet_version": 2, "boot": 7, "services": ["web"], "dropped": [], `
    + `"stage": "releasing", "in_flight": "undrain", "is_excused": false}}`
  (machines, message) = each(
    (first_version, "MANAGER_URL"),
    (second_version, "MANAGER_URL"),
    (`{"a": {"boot": 7, "services": ["web"], "stage": "flying"}}`, "stage"),
  )
  without_server(`{"minimums": {"web": 1}}`, () => {
    write_file("january/campaign.json", `{"machines": ` + machines + "}\n")
    run = run_command("status services.json january")
    expect run.exit_code == 2 and run.stdout == "" and run.stderr.contains(message)
  })
}

test "a campaign can't be started twice" {
  with_fleet(db_and_web, [("db", 2), ("web", 1)], () => {
    expect rollboot("start").exit_code == 0
    expect rollboot("start") == CommandResult {
      exit_code: 2,
      stderr: "rollboot: that folder already has a campaign: use `rollboot resume`\n",
    }
  })
}

test "a missing or damaged campaign is never started over" {
  with_fleet(db_and_web, [("db", 2), ("web", 1)], () => {
    expect rollboot("resume").exit_code == 2 and rollboot("release").exit_code == 2

    write_file("campaign/other", "")
    expect rollboot("resume").stderr
      == "rollboot: that folder has no campaign: use `rollboot start`\n"

    write_file("campaign/campaign.json", `{"machines": {"a": {"boot"`)
    expect rollboot("resume").stderr.starts_with("rollboot: can't read the campaign: ")
    expect rollboot("start").exit_code == 2 and Peers.rebooted.is_empty()
  })
}

// ## The server

test "plan fails if the server gives no report" {
  with_fleet(db_and_web, [("db", 2), ("web", 1)], () => {
    set_peer("manager", :status(401))
    expect rollboot("plan") == CommandResult {
      exit_code: 3,
      stderr: "rollboot: no report from the management server: the peer refused it: 401\n",
    }
  })
}

test "an empty first report is refused, and doesn't use up the folder" {
  with_fleet("", [("db", 2)], () => {
    for run in [rollboot("plan"), rollboot("start")] {
      expect run == CommandResult { exit_code: 2, stderr: no_machines }
    }

    expect read_file("campaign/campaign.json") is none

    Peers.set_up("a:db b:db c:db", [("db", 2)])
    expect_ending(rollboot("start"), 0, ["rebooted and back: 3 of 3"])
  })
}

test "the token goes to the server, and isn't printed" {
  with_fleet(db_and_web, [("db", 2), ("web", 1)], () => {
    since = checkpoint()
    run = run_command("MANAGER_TOKEN=placeholder start services.json campaign")
    expect run.exit_code == 0 and not run.stdout.contains("placeholder")
    expect since.outgoing_calls("POST")
      .all(call => call.header("authorization") == "Bearer placeholder")
  })
}

test "the token isn't sent unencrypted to another machine" {
  with_fleet(db_and_web, [("db", 2), ("web", 1)], () => {
    run = run_command("MANAGER_URL=http://manager.example MANAGER_TOKEN=x plan services.json")
    message =
      "rollboot: MANAGER_TOKEN must be a bare token, and needs an https or local MANAGER_URL\n"
    expect run == CommandResult { exit_code: 2, stderr: message }
  })
}
