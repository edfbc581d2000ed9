// Chooses the one thing to do next. Each request is chosen from a report of its own, so the same
// rules serve a first run, a resumed one, and a fleet that changes in the middle of a wave.
import ./campaign { Progress }
import ./explain
import ./flight { Request }
import ./leadership
import ./pacing { Pacing, Watch, max_tries }
import ./policy { Policy }
import ./rollout { ever_passed, has_too_many_failures, is_wave_within_limits, is_within_limits }
import ./safety {
  Situation, can_lose, is_available, is_drained_by_others, is_safe_to_drain, is_safe_to_reboot,
  is_safe_to_undrain,
}
import ./waves

pub type Step =
  | start_wave(List<Text>)
  | send(machine: Text, Request)
  | leave_wave(machine: Text, reason: Text)
  | stand_down(machine: Text, reason: Text)  // it leaves its wave, through no fault of its own
  | mark_overdue(machine: Text)  // it has failed, by not coming back in time
  | wait  // a machine is soaking, or is under way and still has time
  | idle  // every machine has passed or failed, or can't be started

// What has to be true for a step to be taken.
pub spec fn is_allowed(situation: Situation, step: Step) -> Bool {
  match step {
    :start_wave(wave) => (every name in wave { can_lose(situation, name, wave) })
      and is_within_limits(situation.policy, ever_passed(situation.campaign), wave.size)
      and not has_too_many_failures(situation.policy, situation.campaign)
      and every _, progress in situation.campaign.machines { is_judged(progress) }
    :send(name, :drain) => is_safe_to_drain(situation, name)
    :send(name, :reboot) => is_safe_to_reboot(situation, name)
    :send(name, :undrain) => is_safe_to_undrain(situation, name)
    :send(name, :hand_over(_, _)) => is_available(situation, name)
      and not has_too_many_failures(situation.policy, situation.campaign)
    :mark_overdue(name) =>
      situation.campaign.stage(name) is some(:asked | :accepted | :booted | :recovering)
    :leave_wave(_, _) | :stand_down(_, _) | :wait | :idle => true
  }
}

// The machine isn't on its way to a reboot, and if it may have had one, it has passed or failed.
spec fn is_judged(progress: Progress) -> Bool {
  progress.stage is not :chosen | :draining
    and (progress.stage is :waiting | :backing_out | :passed or progress.failure is not none)
}

// A reboot is asked for again only when the last request has had all its time to be carried out and
// to show. If it isn't among the attempts, it was made before the stage's clock started.
spec fn is_patient(situation: Situation, name: Text, watch: Watch, now: Duration) -> Bool {
  asked_at = watch.attempts.last()?.at else watch.since
  request_time = Duration.from_seconds(situation.policy.request_seconds)
  boot_time = Duration.from_seconds(situation.policy.boot_seconds)
  if situation.campaign.stage(name) == :asked { now >= asked_at + request_time + boot_time }
}

// An accepted reboot, or the recovery after one, has had all its time.
spec fn is_overdue(policy: Policy, watch: Watch, now: Duration) -> Bool {
  watch.stage is :accepted | :recovering
    and now >= watch.flight.ends_at
    and now >= watch.since + Duration.from_seconds(policy.boot_seconds)
}

pub fn next_step(situation: Situation, pacing: Pacing, now: Duration) -> Step {
  claim is_allowed(situation, result)
  claim if result is :send(name, :reboot) { is_patient(situation, name, pacing.watch(name), now) }

  // Even after the services file has changed, a wave that's too large gets no further.
  claim if result is :send(name, :drain | :reboot) and situation.campaign.stage(name) != :asked {
    is_wave_within_limits(situation.policy, situation.campaign)
  }

  // No request or wave comes before a failure that's due, which might rule it out.
  claim result is :mark_overdue(_) or every name, progress in situation.campaign.machines {
    if progress.stage is :accepted | :recovering and progress.failure is none {
      not is_overdue(situation.policy, pacing.watch(name), now)
    }
  }

  // No request at all is made for a machine that someone else has drained.
  claim if result is :send(name, _) { not is_drained_by_others(situation, name) }

  // This comes before any request, which a failure may rule out.
  for name, progress in situation.campaign.machines {
    invariant every other, checked in situation.campaign.machines {
      if not _rest.has(other) and checked.stage.is_due_back() and checked.failure is none {
        step_for(situation, other, pacing.watch(other), now) is not :idle
      }
    }

    is_expected = progress.stage.is_due_back() and progress.failure is none
    if is_expected and step_for(situation, name, pacing.watch(name), now) is :idle {
      return :mark_overdue(name)
    }
  }

  var is_wave_over = true
  for name, _ in situation.campaign.machines {
    invariant every other, checked in situation.campaign.machines {
      if is_wave_over and not _rest.has(other) { is_judged(checked) }
    }

    step = step_for(situation, name, pacing.watch(name), now)
    if step is :wait { is_wave_over = false } else if step is not :idle { return step }
  }

  if not is_wave_over { return :wait }
  if situation.is_halted() { return :idle }
  candidates = situation.campaign.waiting().filter(name => not pacing.watch(name).is_set_aside())
  wave = waves.next_wave(situation, candidates, rollout.passed_count(situation.campaign))
  if wave.is_empty() { :idle } else { :start_wave(wave) }
}

// Chooses the next step for one machine.
pub fn step_for(situation: Situation, name: Text, watch: Watch, now: Duration) -> Step {
  claim is_allowed(situation, result)
  claim if result is :send(machine, :reboot) {
    machine == name and is_patient(situation, name, watch, now)
  }

  claim if result is :idle {
    situation.campaign.machines.get(name) is some(idle)
      and (idle.stage.is_due_back() or is_judged(idle))
  }

  progress = situation.campaign.machines.get(name) else panic("it's in the campaign")
  if watch.flight.status(situation.report, name, now) == :awaited { return :wait }
  is_late = watch.is_late(situation.policy, now)
  may_repeat = now >= watch.overdue_at(situation.policy) and watch.attempts.size < max_tries - 1
  is_up = situation.report.machines.get(name)?.is_up == true
  match progress.stage {
    :waiting | :chosen | :draining if progress.in_flight == :undrain => :wait
    :waiting => :idle
    :soaking | :passed if progress.failure is not none => if watch.is_in_first_fresh_soak() {
      :wait
    } else {
      :idle
    }
    :soaking => :wait
    :passed => :idle
    :chosen | :draining => prepare(situation, name, watch, now)
    // If it's still up on its old boot counter after all this time, the request may be lost.
    :asked if may_repeat and situation.may_reboot(name) => :send(name, :reboot)
    :backing_out => undrain(situation, name, watch, now)
    :booted if is_up => undrain(situation, name, watch, now)
    :asked | :accepted | :booted | :recovering => if is_late { :idle } else { :wait }
  }
}

fn undrain(situation: Situation, name: Text, watch: Watch, now: Duration) -> Step {
  // The campaign holds such a machine only while its drain may still take effect.
  if situation.report.machines.get(name)?.drain == :in_service { return :wait }

  if watch.is_spent(situation.policy, now) { :idle } else { :send(name, :undrain) }
}

// Takes a machine of the current wave through its handovers and its drain, to its reboot.
fn prepare(situation: Situation, name: Text, watch: Watch, now: Duration) -> Step {
  proved require situation.campaign.stage(name) is some(:chosen | :draining)
  proved require situation.campaign.in_flight(name) != :undrain
  claim is_allowed(situation, result)

  if situation.is_halted() { return :stand_down(name, "the campaign is halted") }
  if rollout.is_wave_too_large(situation.policy, situation.campaign) {
    return :stand_down(name, "the wave is over its limit")
  }

  // The rest of the wave already counts as down.
  if situation.obstacle(name, [name]) is some(found) {
    return :leave_wave(name, explain.obstacle(situation, name, found))
  }

  if leadership.is_drained_and_waiting(situation, name) { return :wait }
  if watch.is_spent(situation.policy, now) {
    return :leave_wave(name, explain.out_of_time(situation, name))
  }

  if situation.may_reboot(name) { return :send(name, :reboot) }

  if leadership.duty(situation, name) is :hand_over(service) {
    :send(name, :hand_over(service, successor(situation, service, name, watch)))
  } else if situation.report.machines.get(name)?.drain == :in_service {
    :send(name, :drain)
  } else if watch.is_late(situation.policy, now) {
    :leave_wave(name, explain.out_of_time(situation, name))
  } else {
    :wait
  }
}

// If a handover doesn't work, the next one goes to another machine.
fn successor(situation: Situation, service: Str, leader: Str, watch: Watch) -> Text {
  others = leadership.successors(situation, service, leader)
  tried = watch.attempts.count(attempt => attempt.request is :hand_over(s, _) and s == service)
  others[tried % others.size]
}
