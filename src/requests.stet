// Sends each request that changes the fleet, and records what came of it.
import ./campaign { holds_drain }
import ./flight { Request }
import ./manager { Answer, Manager }
import ./safety { is_safe_to_drain, is_safe_to_reboot, is_safe_to_undrain }
import ./session { Session, changes_only, forgets_no_request }
import ./store

// A slow disk or a stalled terminal can come between a report and the request that it allowed.
const max_report_age = 15s
const too_old: Answer = :not_taken("the report that allowed it is too old")

pub fn hand_over(edit session: Session, name: Str, service: Str, to: Str) {
  note(edit session, name, :hand_over(service, to), session.manager.hand_over(service, name, to))
}

pub fn drain(edit session: Session, name: Text, report_asked_at: Duration) {
  proved require is_safe_to_drain(session.situation, name)

  // There's one request, for the machine that was checked, and it's saved first.
  claim Manager.drain.calls.size <= 1
  claim before Manager.drain(_, machine) {
    machine == name
      and last store.save(_, saved) returned _
      and saved.stage(name) == :draining
      and saved.in_flight(name) == :drain
  }

  // A drain that may have worked stays ours to undo, and one that can't have doesn't become ours.
  claim if succeeds {
    holds_drain(session.situation.campaign, name)
      == (holds_drain(old session.situation.campaign, name)
        or Manager.drain returned :accepted
        or Manager.drain returned :unanswered(_))
  }

  claim if succeeds {
    (session.situation.campaign.in_flight(name) == :drain)
      == (Manager.drain returned :accepted or Manager.drain returned :unanswered(_))
  }

  claim changes_only(name, old session.situation.campaign, session.situation.campaign)

  is_first = session.situation.campaign.stage(name) == :chosen
  session.record(name, :ask_drain)
  answer = if is_stale(session, report_asked_at) { too_old } else { session.manager.drain(name) }
  if answer is :refused(_) | :not_taken(_) {
    session.record(name, if is_first { :drain_denied } else { :settled })
  }

  note(edit session, name, :drain, answer)
  if answer is :refused(_) {
    session.leave_wave(name, "the management server refused to drain it")
  }
}

pub fn undrain(edit session: Session, name: Text) {
  proved require is_safe_to_undrain(session.situation, name)
  claim before Manager.undrain(_, machine) { machine == name }

  // If the machine may be drained again, the request is saved first, and stays in flight.
  spec is_backing_out = (old session.situation.campaign).stage(name) == :backing_out
  claim before Manager.undrain(_, _) {
    if is_backing_out {
      last store.save(_, saved) returned _ and saved.in_flight(name) == :undrain
    }
  }

  claim if is_backing_out { session.situation.campaign.in_flight(name) == :undrain }

  // Once it's undrained, a later drain is someone else's.
  claim holds_drain(session.situation.campaign, name) == not Manager.undrain returned :accepted

  claim changes_only(name, old session.situation.campaign, session.situation.campaign)
  claim forgets_no_request(old session.situation.campaign, session.situation.campaign)

  if session.situation.campaign.stage(name) == :backing_out { session.record(name, :ask_undrain) }
  answer = session.manager.undrain(name)
  if answer == :accepted { session.record(name, :undrained) }
  note(edit session, name, :undrain, answer)
}

pub fn reboot(edit session: Session, name: Text, report_asked_at: Duration) {
  proved require is_safe_to_reboot(session.situation, name)

  // There's one request, for the machine and the boot that were checked, and it's saved first.
  claim Manager.reboot.calls.size <= 1
  claim before Manager.reboot(_, machine, boot) {
    machine == name
      and (old session.situation.report).machines.get(name)?.boot == boot
      and last store.save(_, saved) returned _
      and saved.stage(name) == :asked
  }

  // A request that may have worked is never forgotten.
  claim if Manager.reboot returned :accepted { session.situation.campaign.stage(name) == :accepted }
  claim if Manager.reboot returned :unanswered(_) {
    session.situation.campaign.stage(name) == :asked
  }

  claim if (old session.situation.campaign).stage(name) == :asked {
    session.situation.campaign.stage(name) is some(:asked | :accepted)
  }

  claim changes_only(name, old session.situation.campaign, session.situation.campaign)
  claim if old session.pacing.halts.count >= 3 { session.pacing.halts.count >= 3 }

  progress = session.situation.campaign.machines.get(name) else panic("it's in the campaign")
  is_first = progress.stage == :draining
  boot = progress.boot
  session.record(name, :ask_reboot)
  answer = if is_stale(session, report_asked_at) {
    too_old
  } else {
    session.manager.reboot(name, boot)
  }

  if answer != too_old { session.pacing.halts.note_reboot() }

  // Turning down a second request says nothing about the first, so that one stays in doubt.
  match answer {
    :accepted => session.record(name, :reboot_accepted)
    :refused(_) | :not_taken(_) => if is_first { session.record(name, :reboot_denied) }
    :unanswered(_) => {}
  }

  note(edit session, name, :reboot, answer)
  if is_first and answer is :refused(_) {
    session.leave_wave(name, "the management server refused to reboot it")
  }
}

fn is_stale(session: Session, report_asked_at: Duration) -> Bool {
  session.now() - report_asked_at > max_report_age
}

fn note(edit session: Session, name: Str, request: Request, answer: Answer) {
  claim identical(session.situation, old session.situation)
  claim session.pacing.halts.count == old session.pacing.halts.count

  // A machine that's unlisted may be in service already, so no report can show an undrain's effect.
  can_show = session.situation.report.machines.has(name)
  now = session.now()
  session.pacing.watch(name)
    .note_request(request, answer == :accepted and can_show, session.situation.policy, now)
  session.journal.say_answer(name, request, answer)
}
