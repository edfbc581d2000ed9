// Which members can be counted on, and so which machines may go down.
import ./campaign { Ailment, Campaign, holds_drain, is_well }
import ./fleet { Machine, Report }
import ./leadership { has_stepped_down, none_could_take_over }
import ./policy { Policy }
import ./rollout { has_too_many_failures }

// All that a decision is based on.
pub data Situation { policy: Policy, campaign: Campaign, report: Report }

// ## The rules, for claims

// A member counts only if nothing casts doubt on it, in the report or in what we've asked for.
pub spec fn is_certain(situation: Situation, name: Str, seen: Machine, service: Str) -> Bool {
  seen.is_up
    and seen.drain == :in_service
    and seen.services.get(service) == :healthy
    and if situation.campaign.machines.get(name) is some(progress) {
      (progress.stage == :waiting and seen.boot == progress.boot)
        or (progress.stage is :soaking | :passed and seen.boot > progress.boot)
    }
}

// The service has its minimum even if all of `going` and every uncertain machine are down.
pub spec fn survives(situation: Situation, service: Str, going: [Text]) -> Bool {
  situation.policy.minimums.get(service) is some(minimum)
    and minimum <= situation.report.machines.count(
      (name, seen) => not going.has(name) and is_certain(situation, name, seen, service)
    )
}

// Every service that the report or the campaign places on this machine survives. A movable one is
// no longer there once it has dropped out.
pub spec fn can_lose(situation: Situation, name: Str, going: [Text]) -> Bool {
  situation.report.machines.get(name) is some(seen)
    and situation.campaign.machines.get(name) is some(progress)
    and (every service, _ in seen.services { survives(situation, service, going) })
    and (every service in progress.services {
      (situation.policy.movable.has(service) and progress.dropped.has(service))
        or survives(situation, service, going)
    })
}

// ## Counting members

pub fn Situation.is_serving(self, name: Str, seen: Machine, service: Str) -> Bool {
  claim result == is_certain(self, name, seen, service)

  if not seen.is_up or seen.drain != :in_service { return false }
  if seen.services.get(service) != :healthy { return false }
  progress = @campaign.machines.get(name) else return true
  match progress.stage {
    :waiting => seen.boot == progress.boot
    :soaking | :passed => seen.boot > progress.boot
    :chosen | :draining | :backing_out | :asked | :accepted | :booted | :recovering => false
  }
}

// How many members the service would have left without the machines in `going`.
pub fn Situation.members_left(self, service: Str, going: [Text]) -> Int {
  @report.machines.count((name, seen) => not going.has(name) and @is_serving(name, seen, service))
}

// A service that the file doesn't list might need every member, so it can spare none.
fn Situation.can_spare(self, service: Str, going: [Text]) -> Bool {
  claim result == survives(self, service, going)

  minimum = @policy.minimums.get(service) else return false
  @members_left(service, going) >= minimum
}

// A member that has failed, or whose machine is drained, may be missing from the report.
pub fn Situation.has_member(self, name: Str, seen: Machine, service: Text) -> Bool {
  seen.services.has(service)
    or (@campaign.machines.get(name) is some(progress) and progress.hosts(service, @policy.movable))
}

// Returns the services that the machine has a member of, whether it's listed or missing.
pub fn Situation.services_on(self, name: Str) -> List<Text> {
  var services = List<Text>()
  if @report.machines.get(name) is some(seen) { services = seen.services.keys() }
  if @campaign.machines.get(name) is some(progress) {
    missing = progress.services.filter(
      service => not services.has(service) and progress.hosts(service, @policy.movable)
    )
    services.append(missing)
  }

  services
}

// ## Machines that have rebooted

// Returns none if the report shows the machine well.
pub fn Situation.ailment(self, name: Str) -> Ailment? {
  progress = @campaign.machines.get(name) else panic("it's in the campaign")
  seen = @report.machines.get(name) else return :unlisted
  progress.ailment(seen, @policy.movable)
}

pub spec fn is_back_and_well(situation: Situation, name: Text) -> Bool {
  situation.campaign.machines.get(name) is some(progress)
    and progress.stage is :soaking | :passed
    and situation.report.machines.get(name) is some(seen)
    and is_well(progress, seen, situation.policy.movable)
}

// Whether the machine is back and well, and has yet to pass, or to pass afresh.
pub fn Situation.is_soaking(self, name: Str) -> Bool {
  progress = @campaign.machines.get(name) else return false
  progress.stage.has_been_back() and not progress.is_done() and @ailment(name) is none
}

pub fn Situation.soaking(self) -> List<Text> {
  claim every name in result { is_back_and_well(self, name) }

  @campaign.machines.keys().filter(name => @is_soaking(name))
}

// ## What may go down

pub fn Situation.is_halted(self) -> Bool { rollout.halt(@policy, @campaign) is not none }

// Why a machine can't be rebooted now.
pub type Obstacle =
  | not_reported
  | down
  | counter_moved
  | drained_by_others
  | needed_by(List<Text>)  // these services can't spare it

// Returns what keeps a machine from going down along with the others in `going`, which includes it.
pub fn Situation.obstacle(self, name: Str, going: [Text]) -> Obstacle? {
  claim (result is none) == (is_available(self, name) and can_lose(self, name, going))

  progress = @campaign.machines.get(name) else return :not_reported
  seen = @report.machines.get(name) else return :not_reported
  if not seen.is_up { return :down }
  if seen.boot != progress.boot { return :counter_moved }
  if progress.stage is :waiting | :chosen and seen.drain != :in_service {
    return :drained_by_others
  }

  short = @services_on(name).filter(service => not @can_spare(service, going))
  if short.is_empty() { none } else { :needed_by(short) }
}

// The machine is up, hasn't rebooted during the campaign, and isn't drained by someone else.
pub spec fn is_available(situation: Situation, name: Str) -> Bool {
  situation.report.machines.get(name) is some(seen)
    and situation.campaign.machines.get(name) is some(progress)
    and seen.is_up
    and seen.boot == progress.boot
    and if progress.stage is :waiting | :chosen { seen.drain == :in_service }
}

// The last check before a reboot request.
pub fn Situation.may_reboot(self, name: Text) -> Bool {
  claim if result { is_safe_to_reboot(self, name) }

  stage = @campaign.stage(name)
  (stage == :draining or (stage == :asked and @policy.server_checks_boot))
    and @report.machines.get(name)?.drain == :drained
    and leadership.duty(self, name) == :free
    and @obstacle(name, [name]) is none
    and not @is_halted()
}

pub spec fn is_safe_to_reboot(situation: Situation, name: Text) -> Bool {
  is_available(situation, name)
    and not has_too_many_failures(situation.policy, situation.campaign)
    and can_lose(situation, name, [name])
    and none_could_take_over(situation.report, name)
    and situation.report.machines.get(name)?.drain == :drained
    and match situation.campaign.machines.get(name)?.stage {
      some(:draining) => true
      // No wait shows that the earlier request is gone, so the server has to refuse one of the two.
      some(:asked) => situation.policy.server_checks_boot
      else => false
    }
}

// A drain takes members out of service as a reboot does. It's also never asked of a machine that
// the report shows as drained, which may be someone else's doing, or while it could overtake an
// undrain.
pub spec fn is_safe_to_drain(situation: Situation, name: Text) -> Bool {
  is_available(situation, name)
    and not has_too_many_failures(situation.policy, situation.campaign)
    and can_lose(situation, name, [name])
    and has_stepped_down(situation, name)
    and situation.report.machines.get(name)?.drain == :in_service
    and situation.campaign.machines.get(name)?.stage is some(:chosen | :draining)
    and situation.campaign.in_flight(name) != :undrain
}

// The drain is ours, and no reboot is still to come. An undrain of a machine that's in service
// could only undo a later drain.
pub spec fn is_safe_to_undrain(situation: Situation, name: Text) -> Bool {
  situation.campaign.stage(name) is some(:backing_out | :booted)
    and situation.report.machines.get(name)?.drain != :in_service
}

pub spec fn is_drained_by_others(situation: Situation, name: Text) -> Bool {
  situation.report.machines.get(name) is some(seen)
    and seen.drain != :in_service
    and not holds_drain(situation.campaign, name)
}
