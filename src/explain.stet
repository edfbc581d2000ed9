// Puts a situation into words for the administrator.
import ./campaign { Ailment, Campaign, Failure, Progress, has_succeeded }
import ./fleet { Machine }
import ./leadership
import ./rollout
import ./safety { Obstacle, Situation, can_lose, is_available }
import ./waves

// Says why a member doesn't count.
fn doubt(situation: Situation, name: Str, seen: Machine, service: Str) -> Text {
  if not seen.is_up { return "{name} is down" }
  if situation.campaign.stage(name) is some(stage) and stage.is_under_way() {
    return "{name} isn't back"
  }

  if seen.drain != :in_service { return "{name} is {seen.drain.name}" }
  match seen.services.get(service) {
    some(:unhealthy) | none => "{name} is unhealthy"
    some(:unknown) => "{name}'s health is unknown"
    some(:healthy) => "{name}'s boot counter went back"
  }
}

fn shortage(situation: Situation, service: Text, name: Text) -> Text {
  minimum = situation.policy.minimums.get(service)
    else return "{service} has no minimum in the services file"
  doubts = situation.report.machines.filter_map((other, seen) => {
    is_other_member = other != name and situation.has_member(other, seen, service)
    if not is_other_member or situation.is_serving(other, seen, service) { return none }
    doubt(situation, other, seen, service)
  })

  left = situation.members_left(service, [name])
  count = "{service} needs {minimum.with_noun("member", "members")} and would have {left}"
  if doubts.is_empty() { count } else { "{count} ({doubts.join(", ")})" }
}

pub fn obstacle(situation: Situation, name: Text, found: Obstacle) -> Text {
  match found {
    :not_reported => "the management server no longer lists it"
    :down => "it's down"
    :counter_moved => "its boot counter went back"
    :drained_by_others => "someone else has drained it"
    :needed_by(services) => services.map(service => shortage(situation, service, name)).join("; ")
  }
}

// Says why a machine leaves its wave when it has run out of time before its reboot.
pub fn out_of_time(situation: Situation, name: Text) -> Text {
  if leadership.duty(situation, name) is :hand_over(service) {
    "it didn't hand over {service} in time"
  } else if situation.report.machines.get(name)?.drain != :drained {
    "it didn't drain in time"
  } else {
    "the management server didn't take its reboot request in time"
  }
}

fn ailment(found: Ailment) -> Text {
  match found {
    :unlisted => "the management server no longer lists it"
    :down => "it's down"
    :drained => "it's still drained"
    :members(missing, unhealthy) => ailing_members(missing, unhealthy)
    :old_counter => "its boot counter went back"
  }
}

fn ailing_members(missing: [Text], unhealthy: [Text]) -> Text {
  var lacks = List<Text>()
  if not missing.is_empty() {
    lacks.push("{missing.join(", ")} {if missing.size == 1 { "is" } else { "are" }} missing")
  }

  if not unhealthy.is_empty() {
    verb = if unhealthy.size == 1 { "isn't" } else { "aren't" }
    lacks.push("{unhealthy.join(", ")} {verb} healthy")
  }

  lacks.join(", and ")
}

// Says what a machine that has rebooted still lacks.
fn recovery(situation: Situation, name: Str) -> Text {
  match situation.ailment(name) {
    none | some(:old_counter) => "it hasn't been confirmed as back"
    some(found) => ailment(found)
  }
}

// Says what made a machine fail.
pub fn failure(cause: Failure) -> Text {
  match cause {
    :overdue => "it's overdue"
    :restarted => "it was back, but it restarted"
    :unwell(found) => "it was back, but {ailment(found)}"
  }
}

// Says why a machine that has been back isn't done.
fn probation(situation: Situation, name: Str, cause: Failure?) -> Text {
  if situation.ailment(name) is some(found) { return failure(:unwell(found)) }
  match cause {
    none | some(:overdue) => "it's soaking"
    some(relapse) => failure(relapse)
  }
}

// Says what a machine is waiting for. Returns none if it's done, or only needs its turn.
pub fn holdup(situation: Situation, name: Text) -> Text? {
  claim (result is none) == match situation.campaign.machines.get(name) {
    some(progress) if progress.stage == :waiting =>
      is_available(situation, name) and can_lose(situation, name, [name])
    some(progress) => has_succeeded(progress)
    none => true
  }

  is_up = situation.report.machines.get(name)?.is_up == true
  sign = if is_up { "its boot counter hasn't gone up" } else { "it's down" }
  progress = try situation.campaign.machines.get(name)
  if progress.is_done() { return none }
  stage = progress.stage
  reason: Text = match stage {
    :waiting => "blocked: {obstacle(situation, name, try situation.obstacle(name, [name]))}"
    :chosen | :draining => match leadership.duty(situation, name) {
      :hand_over(service) => "it hasn't handed over {service}"
      :wait | :free => "it's being drained"
    }
    :backing_out => "it wasn't rebooted, and has yet to be undrained"
    :asked => "its reboot request went unanswered, and {sign}"
    :accepted => "its reboot was accepted, and {sign}"
    :booted | :recovering => "it has rebooted, but {recovery(situation, name)}"
    :soaking | :passed => probation(situation, name, progress.failure)
  }

  if stage is :chosen | :draining | :backing_out | :asked
      and situation.obstacle(name, [name]) is some(found)
      and found is :needed_by(_) {
    return "{reason}; blocked: {obstacle(situation, name, found)}"
  }

  reason
}

// Says why a machine that only needs its turn won't get one, if it won't.
pub fn not_started(situation: Situation) -> Text? {
  if situation.is_halted() { "not started: the campaign is halted" } else { none }
}

// Says what a report has changed for a machine.
pub fn news(was: Progress, now: Progress) -> List<Text> {
  var events = List<Text>()
  if now.stage.has_rebooted() and not was.stage.has_rebooted() { events.push("has rebooted") }
  if was.stage.holds_drain() and not now.stage.holds_drain() { events.push("is in service again") }

  if now.stage.has_been_back() and not was.stage.has_been_back() { events.push("is back") }
  if now.failure is some(cause) and was.failure is none {
    events.push("has failed: {failure(cause)}")
  }

  events
}

// The waves to come, and then the machines that are in none of them.
pub fn outlook(situation: Situation) -> List<Text> {
  var lines = List<Text>()
  for index, wave in waves.forecast(situation) {
    lines.push("wave {index + 1}: {wave.sorted().join(" ")}")
  }

  unstarted = not_started(situation)
  for name, progress in situation.campaign.machines {
    if progress.is_done() { continue }
    if (holdup(situation, name) else unstarted) is some(reason) { lines.push("{name}: {reason}") }
  }

  lines
}

fn tally(campaign: Campaign) -> Text {
  done = campaign.machines.count((_, progress) => progress.is_done())
  "rebooted and back: {done} of {campaign.machines.size}"
}

pub fn halt(situation: Situation) -> Text? {
  found = try rollout.halt(situation.policy, situation.campaign)
  names = situation.campaign.machines.filter_map((name, progress) => if progress.failure is none {
    none
  } else {
    Text(name)
  })

  "halted: {found.failed} failed, {found.allowed} allowed ({names.sorted().join(" ")})"
}

// The tally, and then any halt.
pub fn standing(situation: Situation) -> List<Text> {
  var lines: List<Text> = [tally(situation.campaign)]
  if halt(situation) is some(line) { lines.push(line) }
  lines
}

pub fn released(names: [Text]) -> Text {
  if names.is_empty() { "released: none" } else { "released: {names.sorted().join(" ")}" }
}
