// rollboot reboots a fleet in waves, while every service keeps enough members running.
//
// MANAGER_URL is the management server's address, and MANAGER_TOKEN is its token, if it needs one.
import cli
import io
import printf
import system
import ./campaign { Campaign }
import ./explain
import ./fleet { Report }
import ./manager { Manager, NoReport }
import ./policy { Policy }
import ./runner
import ./safety { Situation }
import ./store

// Reboots a fleet in waves, while every service keeps enough members running.
type Command =
  | plan(services: cli.File)                       // show the waves, and change nothing
  | start(services: cli.File, campaign: cli.File)  // begin a campaign, and keep it in this folder

Command is cli.Cli

// The ways that a command can fail. Each one holds the message for the user.
type Failure = cannot_start(Text) | stopped(Text)

fn read_policy(file: cli.File) -> Policy {
  source = io.read(file.path()) catch e { fail Failure.cannot_start("{e}") }
  policy.parse(source) catch e { fail Failure.cannot_start("{file.text()}: {e}") }
}

fn connect() -> Manager {
  manager.from_env() catch e { fail Failure.cannot_start("{e}") }
}

fn first_report(server: Manager) -> Report {
  server.report() catch NoReport(e) {
    fail Failure.stopped("no report from the management server: {e.reason}")
  }
}

// Keeps a second run out of the campaign until the result is dropped, or the process ends.
fn lock(folder: Path) -> io.Lock {
  io.lock("{folder}/", 0s) catch e {
    fail Failure.cannot_start(
      if e.reason is :busy { "the campaign is already running" } else { "{e}" }
    )
  }
}

fn plan(services: cli.File) -> u8 {
  rules = read_policy(services)
  report = first_report(connect())
  situation = Situation { policy: rules, campaign: Campaign.new(report), report }
  for line in explain.outlook(situation) { Console.print(printf.replace_control_chars(line)) }
  if report.machines.any((name, _) => situation.obstacle(name, [name]) is not none) { 1 } else { 0 }
}

fn start(services: cli.File, folder: Path) -> u8 {
  rules = read_policy(services)
  server = connect()
  io.make_folders(folder) catch e { fail Failure.cannot_start("{e}") }
  _lock = lock(folder)
  is_taken = store.exists(folder) catch e { fail Failure.cannot_start("{e}") }
  if is_taken {
    fail Failure.cannot_start("that folder already has a campaign")
  }

  report = first_report(server)
  campaign = Campaign.new(report)
  store.save(folder, campaign) catch e { fail Failure.cannot_start("{e}") }
  carry_out(server, folder, Situation { policy: rules, campaign, report })
}

fn carry_out(take server: Manager, folder: Path, take situation: Situation) -> u8 {
  is_complete = runner.run(server, folder, situation) catch e {
    fail Failure.stopped(match e {
      NoReport(outage) => "no report from the management server: {outage.reason}"
      io.Error(reason) => "can't save the campaign: {reason}"
    })
  }

  if is_complete { 0 } else { 1 }
}

fn perform(command: Command) -> u8 {
  match command {
    :plan(services) => plan(services)
    :start(services, folder) => start(services, folder.path())
  }
}

fn report_error(exit_code: u8, message: Str) -> u8 {
  io.report(exit_code, "rollboot: {system.unquoted_line(message)}")
}

fn main() -> u8 {
  command = cli.read<Command>("rollboot") catch e { return cli.report(e) }
  perform(command) catch failure {
    match failure {
      :cannot_start(message) => report_error(2, message)
      :stopped(message) => report_error(3, message)
    }
  }
}
