// rollboot reboots a fleet in waves, while every service keeps enough members running.
//
// MANAGER_URL is the management server's address, and MANAGER_TOKEN is its token, if it needs one.
import cli
import io
import json
import printf
import sockets
import system
import ./campaign { Campaign, has_succeeded }
import ./explain
import ./fleet { Report }
import ./manager { Manager, NoReport }
import ./policy { Policy, UnknownMovable }
import ./release
import ./requests
import ./runner
import ./safety { Situation }
import ./store

// The claims in requests.stet cover every drain, reboot and undrain that the program asks for.
claim never uses Manager.drain except [requests.drain]
claim never uses Manager.reboot except [requests.reboot]
claim never uses Manager.undrain except [requests.undrain]
claim never uses requests.drain except [runner.take_turn]
claim never uses requests.reboot except [runner.take_turn]

// In a run, a machine passes only by the runner's check of its soak.
claim never uses Campaign.pass except [runner.pass, status]

// A campaign with no machines would be a success with nothing done, so none is planned or begun.
claim before Campaign.new(report) { not report.machines.is_empty() }

// Reboots a fleet in waves, while every service keeps enough members running.
type Command =
  | plan(services: cli.File)                        // show the waves, and change nothing
  | start(services: cli.File, campaign: cli.File)   // begin a campaign, and keep it in this folder
  | resume(services: cli.File, campaign: cli.File)  // carry on with a campaign that stopped
  // call off the current wave of a campaign that stopped, and undrain its machines
  | release(services: cli.File, campaign: cli.File)
  // show a campaign's progress, and change nothing
  | status(services: cli.File, campaign: cli.File)

Command is cli.Cli

// The ways that a command can fail. Each one holds the message for the user.
type CommandError = cannot_start(Text) | stopped(Text)

fn read_policy(file: cli.File) -> Policy {
  source = io.read(file.path()) catch e { fail CommandError.cannot_start("{e}") }
  policy.parse(source) catch e {
    reason = match e {
      json.Error(cause) => "{cause}"
      UnknownMovable(unknown) => "\"movable\": {unknown.service} isn't in \"minimums\""
    }

    fail CommandError.cannot_start("{file.text()}: {reason}")
  }
}

fn connect() -> Manager {
  manager.from_env() catch e { fail CommandError.cannot_start("{e}") }
}

fn first_report(server: Manager) -> Report {
  server.report() catch NoReport(e) {
    fail CommandError.stopped("no report from the management server: {e.reason}")
  }
}

fn fleet_to_reboot(server: Manager) -> Report {
  report = first_report(server)
  if report.machines.is_empty() {
    fail CommandError.cannot_start("the management server lists no machines")
  }

  report
}

// Keeps a second run out of the campaign until the result is dropped, or the process ends.
fn lock(folder: Path) -> io.Lock {
  io.lock("{folder}/", 0s) catch e {
    fail CommandError.cannot_start(
      if e.reason is :busy { "the campaign is already running" } else { "{e}" }
    )
  }
}

fn load_campaign(folder: Path) -> Campaign {
  saved = store.load(folder) catch e {
    fail CommandError.cannot_start("can't read the campaign: {e}")
  }

  saved else fail CommandError.cannot_start("that folder has no campaign: use `rollboot start`")
}

fn print_lines(lines: [Text]) {
  for line in lines { Console.print(printf.replace_control_chars(line)) }
}

fn exit_code_for(campaign: Campaign) -> u8 {
  claim result
    == if every _, progress in campaign.machines { has_succeeded(progress) } { 0 } else { 1 }

  if campaign.is_complete() { 0 } else { 1 }
}

// The exit code was worked out from a campaign in which each of these machines has passed, and
// isn't failed.
spec fn have_passed(names: [Text]) -> Bool {
  last exit_code_for(ended) returned _ and every name in names {
    ended.machines.get(name) is some(progress) and has_succeeded(progress)
  }
}

// Every machine that the server listed at the start has passed.
spec fn has_fleet_passed() -> Bool {
  last first_report returned report and have_passed(report.machines.keys())
}

// Every machine of the campaign that was in the folder has passed.
spec fn has_saved_campaign_passed() -> Bool {
  last store.load returned some(saved) and have_passed(saved.machines.keys())
}

fn plan(services: cli.File) -> u8 {
  rules = read_policy(services)
  report = fleet_to_reboot(connect())
  situation = Situation { policy: rules, campaign: Campaign.new(report), report }
  print_lines(explain.outlook(situation))
  if report.machines.any((name, _) => situation.obstacle(name, [name]) is not none) { 1 } else { 0 }
}

// This takes no lock and saves nothing, so it works beside a running campaign.
fn status(services: cli.File, folder: Path) -> u8 {
  claim if succeeds and result == 0 { has_saved_campaign_passed() }
  claim before Campaign.pass(_, _) { last read_policy returned file and file.soak_seconds == 0 }

  rules = read_policy(services)
  var campaign = load_campaign(folder)
  report = first_report(connect())
  campaign.observe(report, rules.movable)
  var situation = Situation { policy: rules, campaign, report }
  if rules.soak_seconds == 0 {  // Only a run can time a soak.
    for name in situation.soaking() { situation.campaign.pass(name) }
  }

  print_lines(explain.standing(situation))
  print_lines(explain.outlook(situation))
  exit_code_for(situation.campaign)
}

// Starting and resuming are separate, so that a mistyped folder can't reboot the fleet again.
fn start(services: cli.File, folder: Path) -> u8 {
  claim if succeeds and result == 0 { has_fleet_passed() }

  // A saved campaign is never replaced by a fresh one, which would forget its reboots.
  claim before Campaign.new(_) { last store.exists(folder) returned false }

  rules = read_policy(services)
  server = connect()
  io.make_folders(folder) catch e { fail CommandError.cannot_start("{e}") }
  _lock = lock(folder)
  is_taken = store.exists(folder) catch e { fail CommandError.cannot_start("{e}") }
  if is_taken {
    fail CommandError.cannot_start("that folder already has a campaign: use `rollboot resume`")
  }

  report = fleet_to_reboot(server)
  campaign = Campaign.new(report)
  store.save(folder, campaign) catch e { fail CommandError.cannot_start("{e}") }
  carry_out(server, folder, Situation { policy: rules, campaign, report })
}

fn resume(services: cli.File, folder: Path) -> u8 {
  claim if succeeds and result == 0 { has_saved_campaign_passed() }

  rules = read_policy(services)
  server = connect()
  _lock = lock(folder)
  campaign = load_campaign(folder)
  carry_out(server, folder, Situation { policy: rules, campaign, report: first_report(server) })
}

fn release(services: cli.File, folder: Path) -> u8 {
  claim never uses network except [Manager.report, Manager.undrain]
  claim never uses Campaign.pass
  claim if succeeds { (result == 0) == release.call_off_wave returned true }

  rules = read_policy(services)
  server = connect()
  _lock = lock(folder)
  campaign = load_campaign(folder)
  situation = Situation { policy: rules, campaign, report: first_report(server) }
  is_released = log_if_stopped(folder, () => release.call_off_wave(server, folder, situation))
  if is_released { 0 } else { 1 }
}

fn carry_out(server: Manager, folder: Path, situation: Situation) -> u8 {
  exit_code_for(log_if_stopped(folder, () => runner.run(server, folder, situation)))
}

fn log_if_stopped<T>(folder: Path, work: fn() -> T fails NoReport | io.Error) -> T {
  // The terminal may be gone, so the log has to say why the run stopped.
  claim if fails CommandError(error) {
    error is :stopped(reason) and store.log_stop(_, reason) called
  }

  work() catch e {
    reason = match e {
      NoReport(outage) => "no report from the management server: {outage.reason}"
      io.Error(cause) => "can't save the campaign: {cause}"
    }

    store.log_stop(folder, reason) catch _ {}  // The disk may be what failed.
    fail CommandError.stopped(reason)
  }
}

fn perform(command: Command) -> u8 {
  // Success is never reported while a machine is left.
  claim if succeeds and result == 0 {
    match command {
      :start(_, _) => has_fleet_passed()
      :resume(_, _) | :status(_, _) => has_saved_campaign_passed()
      :release(_, _) => release.call_off_wave returned true
      :plan(_) => true
    }
  }

  match command {
    :plan(services) => plan(services)
    // A dropped terminal sends SIGHUP. Any other signal ends the run, which is safe at any moment.
    :start(services, folder) => sockets.ignore_signals([:hup], () => start(services, folder.path()))
    :resume(services, folder) =>
      sockets.ignore_signals([:hup], () => resume(services, folder.path()))
    :release(services, folder) =>
      sockets.ignore_signals([:hup], () => release(services, folder.path()))
    :status(services, folder) => status(services, folder.path())
  }
}

fn report_error(exit_code: u8, message: Str) -> u8 {
  io.report(exit_code, "rollboot: {system.unquoted_line(message)}")
}

fn main() -> u8 {
  // Apart from a request for help, only a command that returned 0 exits with it.
  claim result != 0 or perform returned 0 or perform never called

  command = cli.read<Command>("rollboot") catch e { return cli.report(e) }
  perform(command) catch error {
    match error {
      :cannot_start(message) => report_error(2, message)
      :stopped(message) => report_error(3, message)
    }
  }
}
