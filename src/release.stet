// Calls off a campaign's wave: gets a report, takes one step, and repeats. It only undrains, and it
// passes no machine, since a soak is for `resume` to see through.
import tasks
import ./campaign { Campaign, holds_drain }
import ./explain
import ./fleet { Report }
import ./manager { Manager }
import ./pacing { Pacing }
import ./requests
import ./safety { Situation, is_drained_by_others }
import ./session { Session, forgets_no_request, poll_interval, takes_no_drain }
import ./steps { Step, is_allowed }

const called_off = "the wave is called off"

// ## Which machines count as released

// What has come of this command's undrain of a machine.
type Undrain =
  | not_sent
  | unconfirmed  // no report has since shown the machine in service
  | confirmed

// The machines that needed releasing when the command began.
type Wave { machines: Map<Text, Undrain> }

fn Wave.new(campaign: Campaign) -> Wave {
  names = campaign.machines.keys().filter(name => needs_release(campaign, name))
  Wave { machines: Map.of(names, name => (name, Undrain.not_sent)) }
}

fn needs_release(campaign: Campaign, name: Str) -> Bool {
  campaign.stage(name) is some(stage) and (stage == :chosen or stage.holds_drain())
}

// Notes a step, and the report that it was chosen from.
fn Wave.follow(edit self, step: Step, report: Report) {
  if step is :send(name, :undrain) { @machines[name] = :unconfirmed }
  for name, edit undrain in @machines {
    if undrain == :unconfirmed and report.machines.get(name)?.drain == :in_service {
      undrain = :confirmed
    }
  }
}

type Outcome =
  | released    // it was undrained, or sent back to waiting
  | unreleased  // it's named with its reason, and the command exits with 1
  | untouched   // it wasn't in the wave, or it had rebooted and was already undrained

fn Wave.outcome(self, situation: Situation, name: Str) -> Outcome {
  claim if holds_drain(situation.campaign, name) or situation.campaign.stage(name) == :chosen {
    result == :unreleased
  }

  if needs_release(situation.campaign, name) { return :unreleased }
  is_drained = situation.report.machines.get(name)?.drain is some(:draining | :drained)
  match @machines.get(name) {
    // The server may accept an undrain and never act on it.
    some(:unconfirmed) if is_drained => :unreleased
    some(:unconfirmed | :confirmed) => :released
    some(:not_sent) if situation.campaign.stage(name) == :waiting => :released
    some(:not_sent) | none => :untouched
  }
}

// ## Releasing them

// Returns whether every machine of the wave was released.
pub fn call_off_wave(take manager: Manager, folder: Path, take situation: Situation) -> Bool {
  claim if succeeds {
    last sum_up(ended, _) returned _
      and forgets_no_request(old situation.campaign, ended.situation.campaign)
      and if result { holds_nothing(ended.situation.campaign) }
  }

  var wave = Wave.new(situation.campaign)
  var session = Session.new(manager, folder, situation)
  stand_down_undrained(edit session, session.situation.report)
  session.observe_first_report()
  loop {
    invariant forgets_no_request(old situation.campaign, session.situation.campaign)

    step = take_turn(edit session, wave)
    wave.follow(step, session.situation.report)
    if step is :idle { break }
    if step is :wait { _ = tasks.sleep(poll_interval) }
  }

  sum_up(edit session, wave)
}

spec fn holds_nothing(campaign: Campaign) -> Bool {
  every name: Text {
    not holds_drain(campaign, name) and campaign.stage(name) != :chosen
  }
}

// Returns the step that it took.
fn take_turn(edit session: Session, wave: Wave) -> Step {
  claim takes_no_drain(old session.situation.campaign, session.situation.campaign)
  claim forgets_no_request(old session.situation.campaign, session.situation.campaign)

  (report, asked_at) = session.wait_for_report()
  stand_down_undrained(edit session, report)
  session.observe(report, asked_at)
  session.pacing.follow(session.situation.campaign, session.now())
  step = next_step(session.situation, session.pacing, wave, asked_at)
  match step {
    :stand_down(name, reason) => session.stand_down(name, reason)
    :send(name, :undrain) => requests.undrain(edit session, name)
    :wait | :idle => {}
    else => panic("a release takes no other step")
  }

  step
}

// A report ends our drain only for a machine that has left its wave or rebooted. So before one is
// taken in, each machine whose drain it shows to be over leaves the wave.
fn stand_down_undrained(edit session: Session, report: Report) {
  claim takes_no_drain(old session.situation.campaign, session.situation.campaign)
  claim forgets_no_request(old session.situation.campaign, session.situation.campaign)

  for name, seen in report.machines {
    progress = session.situation.campaign.machines.get(name) else continue
    if progress.stage == :draining and progress.is_drain_over(seen) {
      session.stand_down(name, called_off)
    }
  }
}

fn next_step(situation: Situation, pacing: Pacing, wave: Wave, now: Duration) -> Step {
  claim result is :stand_down(_, _) | :send(_, :undrain) | :wait | :idle
  claim is_allowed(situation, result)
  claim if result is :send(name, _) { not is_drained_by_others(situation, name) }

  var is_over = true
  for name, _ in wave.machines {
    watch = pacing.watch(name)
    step: Step = match situation.campaign.stage(name) else panic("it's in the campaign") {
      _ if watch.flight.status(situation.report, name, now) == :awaited => :wait
      :chosen | :draining => :stand_down(name, called_off)
      :backing_out | :booted => steps.step_for(situation, name, watch, now)
      // It may yet go down, so it stays drained, with its request on record.
      :asked | :accepted => :idle
      :waiting | :recovering | :soaking | :passed => :idle
    }

    if step is :wait { is_over = false } else if step is not :idle { return step }
  }

  if is_over { :idle } else { :wait }
}

// Says what came of each machine. Returns whether none is unreleased.
fn sum_up(edit session: Session, wave: Wave) -> Bool {
  claim identical(session.situation, old session.situation)
  claim if succeeds and result { holds_nothing(session.situation.campaign) }

  names = session.situation.campaign.machines.keys()
  released = names.filter(name => wave.outcome(session.situation, name) == :released)
  unreleased = names.filter(name => wave.outcome(session.situation, name) == :unreleased)
  session.journal.say(explain.released(released))
  for name in unreleased {
    session.journal.say_why_left(name, session.situation, session.pacing.watch(name))
  }

  unreleased.is_empty()
}
