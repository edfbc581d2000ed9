// Runs a campaign, or calls off its wave: gets a report, takes one step, and repeats.
import system { Stdout }
import tasks
import ./campaign { Campaign, Event, has_succeeded, holds_drain }
import ./explain
import ./fleet { Report, follows }
import ./flight { Request }
import ./journal { Journal }
import ./manager { Answer, Manager, NoReport }
import ./pacing { Pacing }
import ./safety {
  Situation, is_back_and_well, is_safe_to_drain, is_safe_to_reboot, is_safe_to_undrain,
}
import ./screen { Screen }
import ./steps { Step }
import ./store

const poll_interval = 1s

// A slow disk or a stalled terminal can come between a report and the request that it allowed.
const max_report_age = 15s
const too_old: Answer = :not_taken("the report that allowed it is too old")

type Runner {
  manager: Manager,
  folder: Path,
  situation: Situation,
  pacing: Pacing,
  journal: Journal,
  began: MonotonicTime,
}

fn Runner.new(take manager: Manager, folder: Path, take situation: Situation) -> Runner {
  pacing = Pacing.new(situation.policy, situation.campaign)
  Runner {
    manager,
    folder,
    situation,
    pacing,
    journal: Journal.new(folder),
    began: Clock.monotonic(),
  }
}

// Runs until every machine has passed, or nothing more can be done. Returns the campaign as it
// ends.
pub fn run(take manager: Manager, folder: Path, take situation: Situation) -> Campaign {
  claim if succeeds { keeps_machines(old situation.campaign, result) }
  claim if succeeds {
    last Runner.sum_up(ended) returned _ and ended.situation.campaign == result
  }

  // Every other way to print can wait for the terminal for ever.
  claim never uses Stdout except [Screen.print]
  claim never uses Console except [Screen.print]
  claim never uses Stderr

  var runner = Runner.new(manager, folder, situation)
  runner.observe(runner.situation.report, 0s)
  var last_busy = 0s
  loop {
    step = runner.take_turn()
    if runner.situation.campaign.is_complete() { break }
    if step is not :idle {
      last_busy = runner.now()
    } else if runner.now() >= last_busy + runner.situation.policy.blocked_time() {
      break
    }

    if step is :wait | :idle { _ = tasks.sleep(poll_interval) }
  }

  runner.sum_up()
  runner.situation.campaign
}

// Calls off the current wave. Returns whether every machine of it was released.
pub fn release(take manager: Manager, folder: Path, take situation: Situation) -> Bool {
  claim if succeeds {
    last Situation.unreleased(ended, _) returned _
      and forgets_no_request(old situation.campaign, ended.campaign)
      and if result { holds_nothing(ended.campaign) }
  }

  var runner = Runner.new(manager, folder, situation)
  campaign = runner.situation.campaign
  wave = campaign.machines.keys().filter(name => campaign.needs_release(name))
  runner.observe_in_release(runner.situation.report, 0s)

  // The machines that it has asked to undrain, and those of them that have yet to be seen in
  // service.
  var asked = Set<Text>(), unconfirmed = Set<Text>()
  loop {
    invariant forgets_no_request(old situation.campaign, runner.situation.campaign)

    step = runner.take_release_turn(wave)
    if step is :send(name, :undrain) {
      asked.add(name)
      unconfirmed.add(name)
    }

    unconfirmed.retain(name => runner.situation.report.machines.get(name)?.drain != :in_service)
    if step is :idle { break }
    if step is :wait { _ = tasks.sleep(poll_interval) }
  }

  left = runner.situation.unreleased(unconfirmed)
  released = wave.filter(
    name => not left.has(name)
      and (asked.has(name) or runner.situation.campaign.stage(name) == :waiting)
  )
  runner.journal.say(explain.released(released))
  for name in left {
    runner.journal.say_why_left(name, runner.situation, runner.pacing.watch(name))
  }

  left.is_empty()
}

spec fn holds_nothing(campaign: Campaign) -> Bool {
  every name: Text {
    not holds_drain(campaign, name) and campaign.stage(name) != :chosen
  }
}

spec fn keeps_machines(was: Campaign, now: Campaign) -> Bool {
  every name, _ in was.machines { now.machines.has(name) }
}

fn Runner.sum_up(edit self) {
  // Each machine that's left gets a line.
  claim every name, progress in @situation.campaign.machines {
    has_succeeded(progress) or Journal.say_why_left(_, name, _, _) called
  }

  for line in explain.standing(@situation) { @journal.say(line) }
  for name, progress in @situation.campaign.machines {
    if not progress.is_done() { @journal.say_why_left(name, @situation, @pacing.watch(name)) }
  }
}

fn Runner.now(self) -> Duration { Clock.monotonic() - @began }

fn Runner.is_stale(self, report_asked_at: Duration) -> Bool {
  @now() - report_asked_at > max_report_age
}

// Returns the step that it took.
fn Runner.take_turn(edit self) -> Step {
  // A request is judged by the report that this turn got, and by the administrator's minimums.
  claim before Runner.drain(runner, _, _) { is_current(runner.situation, old @situation) }
  claim before Runner.reboot(runner, _, _) { is_current(runner.situation, old @situation) }
  claim identical(@situation.policy, old @situation.policy)

  // Only the server's own report can show that a machine is back, and only the administrator says
  // which members may move.
  claim before Campaign.observe(_, observed, movable) {
    last Manager.report returned report
      and identical(observed, report)
      and movable == (old @situation.policy).movable
  }

  // A drain becomes ours only when we ask for it, which takes a report of the machine in service.
  claim every name: Text {
    if holds_drain(@situation.campaign, name) and not holds_drain(old @situation.campaign, name) {
      Runner.drain(_, name, _) called
    }
  }

  // No reboot request follows one that may have worked, unless the server would refuse a second.
  claim before Runner.reboot(_, name, _) {
    (old @situation.policy).server_checks_boot
      or not may_have_rebooted(old @situation.campaign, name)
  }

  claim forgets_no_request(old @situation.campaign, @situation.campaign)
  claim keeps_machines(old @situation.campaign, @situation.campaign)

  // A run that has given up on its failed machines stays that way.
  claim if old @pacing.halts.count >= 3 { @pacing.halts.count >= 3 }

  first_asked_at = @now()
  (report, asked_at) = @wait_for_report()
  @observe(report, asked_at)
  @pacing.follow_soaks(@situation, asked_at - first_asked_at, @now())

  // A wait is over only if it was over before the report was made, or that could miss its outcome.
  @pass(@pacing.soaked(@situation, asked_at))
  @follow_halt()
  @pacing.follow(@situation.campaign, @now())
  @pacing.follow_leaders(@situation, @now())
  step = steps.next_step(@situation, @pacing, asked_at)
  match step {
    :start_wave(wave) => @start_wave(wave)
    :send(name, :hand_over(service, to)) => @hand_over(name, service, to)
    :send(name, :drain) => @drain(name, asked_at)
    :send(name, :reboot) => @reboot(name, asked_at)
    :send(name, :undrain) => @undrain(name)
    :leave_wave(name, reason) => @leave_wave(name, reason)
    :stand_down(name, reason) => @stand_down(name, reason)
    :mark_overdue(name) => @mark_overdue(name)
    :wait | :idle => {}
  }

  step
}

// Returns the step that it took. No machine passes, since its soak is for `resume` to see through.
fn Runner.take_release_turn(edit self, wave: [Text]) -> Step {
  claim takes_no_drain(old @situation.campaign, @situation.campaign)
  claim forgets_no_request(old @situation.campaign, @situation.campaign)

  (report, asked_at) = @wait_for_report()
  @observe_in_release(report, asked_at)
  @pacing.follow(@situation.campaign, @now())
  step = steps.next_release_step(@situation, @pacing, wave, asked_at)
  match step {
    :stand_down(name, reason) => @stand_down(name, reason)
    :send(name, :undrain) => @undrain(name)
    :wait | :idle => {}
    else => panic("a release takes no other step")
  }

  step
}

spec fn is_current(situation: Situation, was: Situation) -> Bool {
  last Manager.report returned report
    and follows(was.report, report, situation.report)
    and identical(situation.policy, was.policy)
}

spec fn takes_no_drain(was: Campaign, now: Campaign) -> Bool {
  every name: Text { holds_drain(was, name) or not holds_drain(now, name) }
}

// A machine that may have been rebooted never goes back to a stage that's before its reboot.
spec fn forgets_no_request(was: Campaign, now: Campaign) -> Bool {
  every name: Text {
    may_have_rebooted(now, name) or not may_have_rebooted(was, name)
  }
}

spec fn may_have_rebooted(campaign: Campaign, name: Text) -> Bool {
  campaign.stage(name) is some(:asked | :accepted | :booted | :recovering | :soaking | :passed)
}

spec fn changes_only(name: Text, was: Campaign, now: Campaign) -> Bool {
  every other: Text { other == name or now.stage(other) == was.stage(other) }
}

// Returns a report and when it was asked for. The server may be on a machine that's rebooting, so
// it gets as long as a machine does.
fn Runner.wait_for_report(edit self) -> (Report, Duration) {
  deadline = @now() + @situation.policy.boot_time()
  var has_warned = false
  loop {
    asked_at = @now()
    report = @manager.report() catch NoReport(e) {
      if @now() >= deadline { fail e }
      if not has_warned {
        @journal.say("waiting for the management server: {e.reason}")
      }

      has_warned = true
      _ = tasks.sleep(poll_interval)
      continue
    }

    return (report, asked_at)
  }
}

fn Runner.observe(edit self, take report: Report, asked_at: Duration) {
  // A failure is saved before anything else is done.
  claim if succeeds and @situation.campaign != old @situation.campaign {
    last store.save(_, saved) returned _ and saved == @situation.campaign
  }

  claim takes_no_drain(old @situation.campaign, @situation.campaign)
  claim forgets_no_request(old @situation.campaign, @situation.campaign)
  claim follows(old @situation.report, old report, @situation.report)

  earlier = copy @situation.campaign
  @situation.campaign.settle(@pacing.settled(earlier, report, asked_at))
  @situation.campaign.observe(report, @situation.policy.movable)
  @situation.report.update(report)
  if @situation.campaign == earlier { return }

  store.save(@folder, @situation.campaign)
  for name, was in earlier.machines {
    now = @situation.campaign.machines.get(name) else panic("a campaign keeps its machines")
    for event in explain.news(was, now) { @journal.say("{name}: {event}") }
  }
}

// A machine that's still in the wave is due to be undrained too. If its drain is already over, it
// leaves at once, so that this report lets it go.
fn Runner.observe_in_release(edit self, take report: Report, asked_at: Duration) {
  claim takes_no_drain(old @situation.campaign, @situation.campaign)
  claim forgets_no_request(old @situation.campaign, @situation.campaign)

  for name, seen in report.machines {
    progress = @situation.campaign.machines.get(name) else continue
    if progress.stage == :draining and progress.is_drain_over(seen) {
      @stand_down(name, steps.called_off)
    }
  }

  @observe(report, asked_at)
}

fn Runner.pass(edit self, names: [Text]) {
  proved require every name in names { is_back_and_well(@situation, name) }
  proved require if @pacing.halts.count >= 3 {
    every name in names { @situation.campaign.machines.get(name)?.failure is none }
  }

  claim before Campaign.pass(_, name) { names.has(name) }
  claim takes_no_drain(old @situation.campaign, @situation.campaign)
  claim forgets_no_request(old @situation.campaign, @situation.campaign)

  if names.is_empty() { return }

  // With no soak, saying that a machine is back has said it all.
  has_soak = @situation.policy.soak_seconds > 0
  noteworthy =
    names.filter(name => has_soak or @situation.campaign.machines.get(name)?.failure is not none)
  for name in names { @situation.campaign.pass(name) }
  store.save(@folder, @situation.campaign)
  for name in noteworthy { @journal.say("{name}: has passed") }
}

fn Runner.record(edit self, name: Str, event: Event) {
  @situation.campaign.record(name, event)
  store.save(@folder, @situation.campaign)
}

fn Runner.start_wave(edit self, wave: [Text]) {
  claim takes_no_drain(old @situation.campaign, @situation.campaign)
  claim forgets_no_request(old @situation.campaign, @situation.campaign)

  for name in wave { @situation.campaign.record(name, :join_wave) }
  store.save(@folder, @situation.campaign)
  @journal.say_wave(wave)
}

fn Runner.leave_wave(edit self, name: Str, reason: Str) {
  claim takes_no_drain(old @situation.campaign, @situation.campaign)
  claim forgets_no_request(old @situation.campaign, @situation.campaign)

  @stand_down(name, reason)
  @pacing.watch(name).setbacks.push(reason)
}

fn Runner.stand_down(edit self, name: Str, reason: Str) {
  claim takes_no_drain(old @situation.campaign, @situation.campaign)
  claim forgets_no_request(old @situation.campaign, @situation.campaign)

  @record(name, :leave_wave)
  @journal.say("{name}: left the wave: {reason}")
}

fn Runner.mark_overdue(edit self, name: Text) {
  claim if succeeds {
    last store.save(_, saved) returned _ and saved == @situation.campaign
  }

  claim takes_no_drain(old @situation.campaign, @situation.campaign)
  claim forgets_no_request(old @situation.campaign, @situation.campaign)

  @situation.campaign.mark_overdue(name)
  store.save(@folder, @situation.campaign)
  @journal.say("{name}: has failed: {explain.failure(:overdue)}")
  @follow_halt()
}

fn Runner.follow_halt(edit self) {
  for line in @pacing.halts.follow(@situation) { @journal.say(line) }
}

fn Runner.note(edit self, name: Str, request: Request, answer: Answer) {
  // A machine that's unlisted may be in service already, so no report can show an undrain's effect.
  can_show = @situation.report.machines.has(name)
  now = @now()
  @pacing.watch(name)
    .note_request(request, answer == :accepted and can_show, @situation.policy, now)
  @journal.say_answer(name, request, answer)
}

fn Runner.hand_over(edit self, name: Str, service: Str, to: Str) {
  @note(name, :hand_over(service, to), @manager.hand_over(service, name, to))
}

fn Runner.drain(edit self, name: Text, report_asked_at: Duration) {
  proved require is_safe_to_drain(@situation, name)

  // There's one request, for the machine that was checked, and it's saved first.
  claim Manager.drain.calls.size <= 1
  claim before Manager.drain(_, machine) {
    machine == name
      and last store.save(_, saved) returned _
      and saved.stage(name) == :draining
      and saved.in_flight(name) == :drain
  }

  // A drain that may have worked stays ours to undo, and one that can't have doesn't become ours.
  claim if succeeds {
    holds_drain(@situation.campaign, name)
      == (holds_drain(old @situation.campaign, name)
        or Manager.drain returned :accepted
        or Manager.drain returned :unanswered(_))
  }

  claim if succeeds {
    (@situation.campaign.in_flight(name) == :drain)
      == (Manager.drain returned :accepted or Manager.drain returned :unanswered(_))
  }

  claim changes_only(name, old @situation.campaign, @situation.campaign)

  is_first = @situation.campaign.stage(name) == :chosen
  @record(name, :ask_drain)
  answer = if @is_stale(report_asked_at) { too_old } else { @manager.drain(name) }
  if answer is :refused(_) | :not_taken(_) {
    @record(name, if is_first { :drain_denied } else { :settled })
  }

  @note(name, :drain, answer)
  if answer is :refused(_) {
    @leave_wave(name, "the management server refused to drain it")
  }
}

fn Runner.undrain(edit self, name: Text) {
  proved require is_safe_to_undrain(@situation, name)
  claim before Manager.undrain(_, machine) { machine == name }

  // If the machine may be drained again, the request is saved first, and stays in flight.
  spec is_backing_out = (old @situation.campaign).stage(name) == :backing_out
  claim before Manager.undrain(_, _) {
    if is_backing_out {
      last store.save(_, saved) returned _ and saved.in_flight(name) == :undrain
    }
  }

  claim if is_backing_out { @situation.campaign.in_flight(name) == :undrain }

  // Once it's undrained, a later drain is someone else's.
  claim holds_drain(@situation.campaign, name) == not Manager.undrain returned :accepted

  claim changes_only(name, old @situation.campaign, @situation.campaign)
  claim forgets_no_request(old @situation.campaign, @situation.campaign)

  if @situation.campaign.stage(name) == :backing_out { @record(name, :ask_undrain) }
  answer = @manager.undrain(name)
  if answer == :accepted { @record(name, :undrained) }
  @note(name, :undrain, answer)
}

fn Runner.reboot(edit self, name: Text, report_asked_at: Duration) {
  proved require is_safe_to_reboot(@situation, name)

  // There's one request, for the machine and the boot that were checked, and it's saved first.
  claim Manager.reboot.calls.size <= 1
  claim before Manager.reboot(_, machine, boot) {
    machine == name
      and (old @situation.report).machines.get(name)?.boot == boot
      and last store.save(_, saved) returned _
      and saved.stage(name) == :asked
  }

  // A request that may have worked is never forgotten.
  claim if Manager.reboot returned :accepted { @situation.campaign.stage(name) == :accepted }
  claim if Manager.reboot returned :unanswered(_) { @situation.campaign.stage(name) == :asked }
  claim if (old @situation.campaign).stage(name) == :asked {
    @situation.campaign.stage(name) is some(:asked | :accepted)
  }

  claim changes_only(name, old @situation.campaign, @situation.campaign)
  claim if old @pacing.halts.count >= 3 { @pacing.halts.count >= 3 }

  progress = @situation.campaign.machines.get(name) else panic("it's in the campaign")
  is_first = progress.stage == :draining
  boot = progress.boot
  @record(name, :ask_reboot)
  answer = if @is_stale(report_asked_at) { too_old } else { @manager.reboot(name, boot) }
  if answer != too_old { @pacing.halts.note_reboot() }

  // Turning down a second request says nothing about the first, so that one stays in doubt.
  match answer {
    :accepted => @record(name, :reboot_accepted)
    :refused(_) | :not_taken(_) => if is_first { @record(name, :reboot_denied) }
    :unanswered(_) => {}
  }

  @note(name, :reboot, answer)
  if is_first and answer is :refused(_) {
    @leave_wave(name, "the management server refused to reboot it")
  }
}
