// A leader isn't rebooted while another member of its service is running. It hands over as soon as
// one of those is ready to lead, and until then it may be drained, but has to wait.
import ./fleet { Report }
import ./safety { Situation, is_certain }

// ## The rules, for claims

// What a drain needs: no other member of a service that the machine leads counts toward the
// minimum.
pub spec fn has_stepped_down(situation: Situation, name: Str) -> Bool {
  every service, leader in situation.report.leaders {
    if leader == name {
      every other, seen in situation.report.machines {
        other == name or not is_certain(situation, other, seen, service)
      }
    }
  }
}

// What a reboot needs, which includes `has_stepped_down`: whatever the campaign has asked of them,
// the report shows no other member of a service that the machine leads as up, in service and
// healthy.
pub spec fn none_could_take_over(report: Report, name: Str) -> Bool {
  every service, leader in report.leaders {
    every other, seen in report.machines {
      if leader == name and other != name {
        not seen.is_up or seen.drain != :in_service or seen.services.get(service) != :healthy
      }
    }
  }
}

// ## What a leader has to do

pub type Duty =
  | hand_over(service: Text)  // another member is ready to lead this service
  | wait  // none is ready, but one is running, and may yet leave its wave or come back
  // It leads nothing that another member is running. A leader gets this far only if its service's
  // minimum is 0, or its own member has moved, so that the minimum doesn't block it.
  | free

// Returns what the services that the machine leads ask of it before its reboot.
pub fn duty(situation: Situation, name: Str) -> Duty {
  claim if result is not :hand_over(_) { has_stepped_down(situation, name) }
  claim if result is :free { none_could_take_over(situation.report, name) }

  var must_wait = false
  for service, leader in situation.report.leaders {
    if leader != name { continue }
    for other, seen in situation.report.machines {
      if other == name or not seen.runs(service) { continue }
      if is_ready(situation, other) { return :hand_over(service) }
      must_wait = true
    }
  }

  if must_wait { :wait } else { :free }
}

// A machine that's under way isn't ready to lead. In a limited time, it will be out of service, out
// of its wave, back or failed.
fn is_ready(situation: Situation, name: Str) -> Bool {
  progress = situation.campaign.machines.get(name) else return true
  not progress.stage.is_under_way() or progress.failure is not none
}

// Whether the campaign has drained the machine, and its duty is to wait.
pub fn is_drained_and_waiting(situation: Situation, name: Str) -> Bool {
  situation.campaign.stage(name) == :draining
    and situation.report.machines.get(name)?.drain == :drained
    and duty(situation, name) == :wait
}

// ## Whom it hands over to

// Returns the machines to try, best first. One that's back and hasn't failed comes first, since it
// won't have to hand over again. Those that don't count toward the minimum are a last resort.
pub fn successors(situation: Situation, service: Str, leader: Str) -> List<Text> {
  any_counts = situation.members_left(service, [Text(leader)]) > 0
  candidates = situation.report.machines.filter_map((name, seen) => {
    is_fit = if any_counts {
      situation.is_serving(name, seen, service)
    } else {
      seen.runs(service) and is_ready(situation, name)
    }

    if name != leader and is_fit { Text(name) } else { none }
  })

  candidates.sorted_by(name => {
    is_preferred = situation.campaign.machines.get(name) is some(progress)
      and progress.stage.has_been_back()
      and progress.failure is none
    (not is_preferred, name[..])
  })
}
