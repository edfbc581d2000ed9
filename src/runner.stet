// Runs a campaign: gets a report, takes one step, and repeats.
import system { Stdout }
import tasks
import ./campaign { Campaign, has_succeeded, holds_drain }
import ./explain
import ./fleet { follows }
import ./journal { Journal }
import ./manager { Manager }
import ./requests
import ./safety { Situation, is_back_and_well }
import ./screen { Screen }
import ./session { Session, forgets_no_request, may_have_rebooted, poll_interval, takes_no_drain }
import ./steps { Step }
import ./store

// Runs until every machine has passed, or nothing more can be done. Returns the campaign as it
// ends.
pub fn run(take manager: Manager, folder: Path, take situation: Situation) -> Campaign {
  claim if succeeds { keeps_machines(old situation.campaign, result) }
  claim if succeeds {
    last sum_up(ended) returned _ and ended.situation.campaign == result
  }

  // Every other way to print can wait for the terminal for ever.
  claim never uses Stdout except [Screen.print]
  claim never uses Console except [Screen.print]
  claim never uses Stderr

  var session = Session.new(manager, folder, situation)
  session.observe_first_report()
  var last_busy = 0s
  loop {
    step = take_turn(edit session)
    if session.situation.campaign.is_complete() { break }
    if step is not :idle {
      last_busy = session.now()
    } else if session.now() >= last_busy + session.situation.policy.blocked_time() {
      break
    }

    if step is :wait | :idle { _ = tasks.sleep(poll_interval) }
  }

  sum_up(edit session)
  session.situation.campaign
}

spec fn keeps_machines(was: Campaign, now: Campaign) -> Bool {
  every name, _ in was.machines { now.machines.has(name) }
}

fn sum_up(edit session: Session) {
  // Each machine that's left gets a line.
  claim every name, progress in session.situation.campaign.machines {
    has_succeeded(progress) or Journal.say_why_left(_, name, _, _) called
  }

  for line in explain.standing(session.situation) { session.journal.say(line) }
  for name, progress in session.situation.campaign.machines {
    if not progress.is_done() {
      session.journal.say_why_left(name, session.situation, session.pacing.watch(name))
    }
  }
}

// Returns the step that it took.
fn take_turn(edit session: Session) -> Step {
  // A request is judged by the report that this turn got, and by the administrator's minimums.
  claim before requests.drain(sender, _, _) { is_current(sender.situation, old session.situation) }
  claim before requests.reboot(sender, _, _) { is_current(sender.situation, old session.situation) }
  claim identical(session.situation.policy, old session.situation.policy)

  // Only the server's own report can show that a machine is back, and only the administrator says
  // which members may move.
  claim before Campaign.observe(_, observed, movable) {
    last Manager.report returned report
      and identical(observed, report)
      and movable == (old session.situation.policy).movable
  }

  // A drain becomes ours only when we ask for it, which takes a report of the machine in service.
  claim every name: Text {
    if holds_drain(session.situation.campaign, name)
        and not holds_drain(old session.situation.campaign, name) {
      requests.drain(_, name, _) called
    }
  }

  // No reboot request follows one that may have worked, unless the server would refuse a second.
  claim before requests.reboot(_, name, _) {
    (old session.situation.policy).server_checks_boot
      or not may_have_rebooted(old session.situation.campaign, name)
  }

  claim forgets_no_request(old session.situation.campaign, session.situation.campaign)
  claim keeps_machines(old session.situation.campaign, session.situation.campaign)

  // A run that has given up on its failed machines stays that way.
  claim if old session.pacing.halts.count >= 3 { session.pacing.halts.count >= 3 }

  first_asked_at = session.now()
  (report, asked_at) = session.wait_for_report()
  session.observe(report, asked_at)
  session.pacing.follow_soaks(session.situation, asked_at - first_asked_at, session.now())

  // A wait is over only if it was over before the report was made, or that could miss its outcome.
  pass(edit session, session.pacing.soaked(session.situation, asked_at))
  follow_halt(edit session)
  session.pacing.follow(session.situation.campaign, session.now())
  session.pacing.follow_leaders(session.situation, session.now())
  step = steps.next_step(session.situation, session.pacing, asked_at)
  match step {
    :start_wave(wave) => start_wave(edit session, wave)
    :send(name, :hand_over(service, to)) => requests.hand_over(edit session, name, service, to)
    :send(name, :drain) => requests.drain(edit session, name, asked_at)
    :send(name, :reboot) => requests.reboot(edit session, name, asked_at)
    :send(name, :undrain) => requests.undrain(edit session, name)
    :leave_wave(name, reason) => session.leave_wave(name, reason)
    :stand_down(name, reason) => session.stand_down(name, reason)
    :mark_overdue(name) => mark_overdue(edit session, name)
    :wait | :idle => {}
  }

  step
}

spec fn is_current(situation: Situation, was: Situation) -> Bool {
  last Manager.report returned report
    and follows(was.report, report, situation.report)
    and identical(situation.policy, was.policy)
}

fn pass(edit session: Session, names: [Text]) {
  proved require every name in names { is_back_and_well(session.situation, name) }
  proved require if session.pacing.halts.count >= 3 {
    every name in names {
      session.situation.campaign.machines.get(name)?.failure is none
    }
  }

  claim before Campaign.pass(_, name) { names.has(name) }
  claim takes_no_drain(old session.situation.campaign, session.situation.campaign)
  claim forgets_no_request(old session.situation.campaign, session.situation.campaign)

  if names.is_empty() { return }

  // With no soak, saying that a machine is back has said it all.
  has_soak = session.situation.policy.soak_seconds > 0
  noteworthy = names.filter(
    name => has_soak or session.situation.campaign.machines.get(name)?.failure is not none
  )
  for name in names { session.situation.campaign.pass(name) }
  store.save(session.folder, session.situation.campaign)
  for name in noteworthy { session.journal.say("{name}: has passed") }
}

fn start_wave(edit session: Session, wave: [Text]) {
  claim takes_no_drain(old session.situation.campaign, session.situation.campaign)
  claim forgets_no_request(old session.situation.campaign, session.situation.campaign)

  for name in wave { session.situation.campaign.record(name, :join_wave) }
  store.save(session.folder, session.situation.campaign)
  session.journal.say_wave(wave)
}

fn mark_overdue(edit session: Session, name: Text) {
  claim if succeeds {
    last store.save(_, saved) returned _ and saved == session.situation.campaign
  }

  claim takes_no_drain(old session.situation.campaign, session.situation.campaign)
  claim forgets_no_request(old session.situation.campaign, session.situation.campaign)

  session.situation.campaign.mark_overdue(name)
  store.save(session.folder, session.situation.campaign)
  session.journal.say("{name}: has failed: {explain.failure(:overdue)}")
  follow_halt(edit session)
}

fn follow_halt(edit session: Session) {
  claim identical(session.situation, old session.situation)
  claim session.pacing.halts.count >= old session.pacing.halts.count

  for line in session.pacing.halts.follow(session.situation) { session.journal.say(line) }
}
