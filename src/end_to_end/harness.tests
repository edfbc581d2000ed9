// The tests in this folder run the real main against a fake management server, on a simulated
// machine. Each file has one subject, and these are the helpers that they share.
import json
import server/scenarios {
  CommandResult, HostProcess, Peers, becomes_true, peer_address, read_file, run_command,
  set_peer_deadline, start_command, wait, write_file,
}
import ../main
import ../policy { Policy }
import ./fake_manager { FakeManager }

with scenarios
with Peers = FakeManager.new()

// Layouts that many tests use.
pub const db_and_web = "a:db* b:db c:db d:web e:web"
pub const six_web = "a:web b:web c:web d:web e:web f:web"

// Runs a story with this fleet, laid out as for `samples.fleet_of`, and a services file for it.
pub fn with_fleet(layout: Str, minimums: [(Text, Size)], story: fn()) {
  Peers.set_up(layout, minimums)

  // Short time limits, since each simulated second costs a report.
  rules = Policy {
    minimums: Map.of_pairs(minimums),
    request_seconds: 5,
    drain_seconds: 20,
    boot_seconds: 30,
    blocked_seconds: 5,
  }

  services = json.encode(rules)
  settings: [Str] = ["MANAGER_URL={peer_address("manager")}"]
  set_peer_deadline("manager", 5s)
  scenarios.run(
    main.main,
    autostart: false,
    settings: settings,
    files: [("services.json", services)],
    story,
  )
}

pub fn change_policy(change: fn(edit Policy)) {
  var rules = policy.parse(read_file("services.json") else panic("no services file"))
  change(edit rules)
  write_file("services.json", json.encode(rules))
}

// A change for `change_policy`, which also gives the server longer to act on a request.
pub fn one_at_a_time(edit rules: Policy) {
  rules.max_wave = 1
  rules.request_seconds = 8
}

// ## Running commands

fn arguments_of(command: Str) -> Text {
  if command == "plan" { "plan services.json" } else { "{command} services.json campaign" }
}

// Runs a command, such as "status", to its end.
pub fn rollboot(command: Str) -> CommandResult { run_command(arguments_of(command)) }

// Begins a command, and leaves it running.
pub fn launch(command: Str) -> HostProcess { start_command(arguments_of(command)) }

// The command that an administrator would use, when the last one may have saved nothing.
pub fn start_or_resume() -> Str {
  if read_file("campaign/campaign.json") is none { "start" } else { "resume" }
}

// Waits until the process has printed this text `count` times.
pub fn await_line(process: HostProcess, line: Str, count: Int = 1, limit: Duration = 1m) {
  expect becomes_true(limit, () => process.stdout().count(line) == count)
}

pub fn finish(process: HostProcess, limit: Duration = 10m) -> CommandResult {
  exit_code = process.wait_for_exit(limit) else panic("it's still running")
  CommandResult { exit_code, stdout: process.stdout(), stderr: process.stderr() }
}

pub fn drop_terminal(process: HostProcess) {
  process.close_output()
  process.signal(:hup)
}

pub fn kill(process: HostProcess) {
  process.signal(:kill)
  _ = finish(process, 1s)
}

// Runs a command until it prints this text.
pub fn kill_at(command: Str, line: Str) {
  process = launch(command)
  await_line(process, line)
  kill(process)
}

pub fn kill_after(command: Str, lifetime: Duration) {
  process = launch(command)
  wait(lifetime)
  kill(process)
}

// ## Checking what came of them

pub const no_machines = "rollboot: the management server lists no machines\n"

pub fn read_log() -> Text { read_file("campaign/log") else panic("there's no log") }

// Checks how a command ended: its exit code, and its last lines, from the tally or the list of
// released machines if not before. A line that ends in "…" matches any that begins with the rest.
pub fn expect_ending(run: CommandResult, exit_code: Int, ending: [Text]) {
  lines = run.stdout.lines()
  var last_lines = List<Text>()
  for i, line in lines.last_items(ending.size) {
    is_match = ending[i].strip_suffix("…") is some(start) and line.starts_with(start)
    last_lines.push(if is_match { ending[i] } else { Text(line) })
  }

  expect last_lines == ending and run.stdout.ends_with("\n")
  expect run.exit_code == exit_code and run.stderr == ""
  for line in lines[..lines.size - ending.size] {
    expect not line.starts_with("rebooted and back") and not line.starts_with("released: ")
  }
}

pub fn wave_lines(run: CommandResult) -> List<Text> {
  run.stdout.lines().filter(line => line.starts_with("wave ")).map(line => Text(line))
}

pub fn not_started(names: Str) -> List<Text> {
  names.words().map(name => "{name}: not started: the campaign is halted")
}

pub fn expect_all_done(count: Int) {
  expect Peers.rebooted.size == count and Peers.out_of_service().is_empty()
}
