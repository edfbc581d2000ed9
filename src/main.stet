// rollboot reboots a fleet in waves, while every service keeps enough members running.
//
// MANAGER_URL is the management server's address, and MANAGER_TOKEN is its token, if it needs one.
import cli
import io
import printf
import system
import ./campaign { Campaign }
import ./explain
import ./manager { Manager }
import ./policy { Policy }
import ./safety { Situation }

// Reboots a fleet in waves, while every service keeps enough members running.
type Command =
  | plan(services: cli.File)  // show the waves, and change nothing

Command is cli.Cli

// The ways that a command can fail. Each one holds the message for the user.
type Failure = cannot_start(Text) | stopped(Text)

fn read_policy(file: cli.File) -> Policy {
  source = io.read(file.path()) catch e { fail Failure.cannot_start("{e}") }
  policy.parse(source) catch e { fail Failure.cannot_start("{file.text()}: {e}") }
}

fn connect() -> Manager {
  manager.from_env() catch e { fail Failure.cannot_start("{e}") }
}

fn plan(services: cli.File) -> u8 {
  rules = read_policy(services)
  report = connect().report() catch manager.NoReport(e) {
    fail Failure.stopped("no report from the management server: {e.reason}")
  }

  situation = Situation { policy: rules, campaign: Campaign.new(report), report }
  for line in explain.outlook(situation) { Console.print(printf.replace_control_chars(line)) }
  if report.machines.any((name, _) => situation.obstacle(name, [name]) is not none) { 1 } else { 0 }
}

fn perform(command: Command) -> u8 {
  match command {
    :plan(services) => plan(services)
  }
}

fn report_error(exit_code: u8, message: Str) -> u8 {
  io.report(exit_code, "rollboot: {system.unquoted_line(message)}")
}

fn main() -> u8 {
  command = cli.read<Command>("rollboot") catch e { return cli.report(e) }
  perform(command) catch failure {
    match failure {
      :cannot_start(message) => report_error(2, message)
      :stopped(message) => report_error(3, message)
    }
  }
}
