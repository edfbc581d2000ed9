// How far each machine has come. This is all that is saved, and all that a later run needs.
import json { Json }
import ./fleet { Machine, Report }

// A stage that stands for a request is saved before the request is sent. So after a crash it means
// that the request may have been carried out.
pub type Stage =
  | waiting      // untouched so far
  | chosen       // in the current wave, and handing over its leadership
  | draining     // asked to drain
  | backing_out  // left its wave without a reboot, for whatever reason, and has to be undrained
  | asked        // asked to reboot, with no answer
  | accepted     // the server has accepted the reboot
  | booted       // its boot counter has gone up, and it has to be undrained
  | recovering   // its boot counter has gone up, and its services have to become healthy
  | soaking      // it has been back, and has never passed
  | passed       // it has passed, though it may have failed since

// These keep the names that they were first saved under.
pub Stage is Json { backing_out as "releasing", passed as "back" }

pub fn Stage.has_been_back(self) -> Bool { self is :soaking | :passed }

pub fn Stage.has_rebooted(self) -> Bool { self is :booted | :recovering | :soaking | :passed }

// Whether the machine may have been rebooted, and has yet to be back.
pub fn Stage.is_due_back(self) -> Bool { self is :asked | :accepted | :booted | :recovering }

// Whether the campaign has started on the machine, and it has yet to be back.
pub fn Stage.is_under_way(self) -> Bool { self is not :waiting | :soaking | :passed }

// Whether the campaign holds the machine's drain: it has asked for one, and has yet to let it go.
pub fn Stage.holds_drain(self) -> Bool {
  claim result == holds_drain_at(self)

  self is not :waiting | :chosen | :recovering | :soaking | :passed
}

// What the program does or is told. What it sees in a report goes through `observe`.
pub type Event =
  | join_wave
  | leave_wave
  | ask_drain
  | drain_denied  // the request certainly had no effect
  | ask_reboot
  | reboot_denied  // the only request so far certainly had no effect
  | reboot_accepted
  | ask_undrain
  | undrained
  | settled  // the request that was in flight can no longer take effect

table stage_after(stage: Stage, event: Event) -> Stage? {
  :waiting             | :join_wave       => :chosen
  :chosen              | :leave_wave      => :waiting
  :chosen or :draining | :ask_drain       => :draining
  :draining            | :drain_denied    => :chosen
  :draining            | :leave_wave      => :backing_out
  :draining or :asked  | :ask_reboot      => :asked
  :asked               | :reboot_denied   => :draining
  :asked               | :reboot_accepted => :accepted
  :backing_out         | :ask_undrain     => :backing_out
  :backing_out         | :undrained       => :waiting
  :booted              | :undrained       => :recovering
  _                    | :settled         => stage
  _                    | _                => none
}

pub data Progress {
  boot: Int,             // the boot counter when the campaign began
  services: List<Text>,  // every one that a report has listed on it
  // Those that a report has shown it at work without, and that none has listed since. They're kept
  // even if they've moved, since the next run's services file may say otherwise.
  dropped: List<Text> = [],
  stage: Stage = :waiting,
  latest_boot: Int? = none,  // the counter that it was last seen on since its reboot
  failure: Failure? = none,  // it's failed until it passes afresh
  in_flight: InFlight? = none,
  is_excused: Bool = false,  // it has passed, and was up in the first report of its present drain
}

// A request that the server may yet act on. It's saved before it's sent, so that a later command
// knows of it too, and is cleared when `Flight.status` says that it's settled. An undrain after a
// reboot isn't kept, since no drain follows it.
pub type InFlight = drain | undrain

// What made a machine fail.
pub type Failure = overdue | restarted | unwell(Ailment)

pub Progress is Json {
  version = 2

  fn upgrade(take old: ProgressV1) -> Progress {
    Progress {
      boot: old.boot,
      services: old.services,
      dropped: old.dropped,
      stage: old.stage,
      latest_boot: old.latest_boot,
      failure: old.failure,
      in_flight: match old.stage {
        :draining => :drain
        :backing_out => :undrain
        else => none
      },
    }
  }
}

// In an older campaign, only the stage says what may be in flight.
data ProgressV1 {
  boot: Int,
  services: List<Text>,
  dropped: List<Text> = [],
  stage: Stage = :waiting,
  latest_boot: Int? = none,
  failure: Failure? = none,
}

pub ProgressV1 is Json { removed = ["was_undrained"] }

// Whether the machine has had a member of the service, and that hasn't moved.
pub fn Progress.hosts(self, service: Text, movable: [Text]) -> Bool {
  @services.has(service) and not (@dropped.has(service) and movable.has(service))
}

// Whether the machine has passed and isn't failed.
pub fn Progress.is_done(self) -> Bool { @stage == :passed and @failure is none }

// Why a machine isn't well.
pub type Ailment =
  | unlisted
  | down
  | drained
  | members(missing: List<Text>, unhealthy: List<Text>)
  | old_counter  // its boot counter is no higher than when the campaign began

// Returns none if the machine is well: it has rebooted, is in service, and has every one of its
// services healthy.
pub fn Progress.ailment(self, seen: Machine, movable: [Text]) -> Ailment? {
  claim (result is none) == is_well(self, seen, movable)

  if not seen.is_up { return :down }
  if seen.drain != :in_service { return :drained }
  missing = @services.filter(service => not seen.services.has(service) and not movable.has(service))
  unhealthy = seen.services.keys().filter(service => seen.services.get(service) != :healthy)
  if not missing.is_empty() or not unhealthy.is_empty() { return :members(missing, unhealthy) }
  if seen.boot > @boot { none } else { :old_counter }
}

// Whether the machine is in service, and no drain of ours may still take effect.
pub fn Progress.is_drain_over(self, seen: Machine) -> Bool {
  seen.drain == :in_service and @in_flight != :drain
}

fn Progress.observe(edit self, seen: Machine, movable: [Text]) {
  claim never_goes_back(old self, self)
  claim if not (old @stage).has_been_back() and @stage.has_been_back() {
    is_well(old self, seen, movable)
  }

  claim if old @stage == :recovering and is_well(old self, seen, movable) { @stage == :soaking }
  claim has_noted(old self, self, seen)
  claim keeps_verdict(old self, self)
  claim if old @stage == :asked { @stage == :asked or @stage.has_rebooted() }
  claim lets_go_when_due(old self, self, seen)
  claim hides_no_death(old self, self, seen)
  claim (@failure is not none) == (old @failure is not none or relapses(old self, seen, movable))
  claim @latest_boot == if seen.boot > @boot { seen.boot } else { old @latest_boot }

  @is_excused = @is_done() and seen.drain != :in_service and (@is_excused or seen.is_up)
  if @stage.has_been_back() and not @is_excused {
    if @latest_boot is some(latest) and seen.boot > latest {
      @failure = :restarted
    } else if @ailment(seen, movable) is some(found) {
      @fall_ill(found)
    }
  }

  @services.append(seen.services.keys().filter(service => not @services.has(service)))
  if seen.is_at_work() { @dropped = @services }
  @dropped.retain(service => not seen.services.has(service))
  if seen.boot > @boot {
    @latest_boot = seen.boot

    // A reboot counts whoever caused it, but a drain is only ours to undo if we asked for it.
    @stage = match @stage {
      :waiting | :chosen | :recovering => :recovering
      :draining | :backing_out | :asked | :accepted | :booted => :booted
      :soaking | :passed => @stage
    }
  }

  // Whoever ended our drain, any later one is someone else's.
  if @is_drain_over(seen) and stage_after(@stage, :undrained) is some(next) { @stage = next }
  if @stage == :recovering and @ailment(seen, movable) is none { @stage = :soaking }
}

// An earlier relapse stays the reason, since it says more than the stages of the machine's return.
fn Progress.fall_ill(edit self, take ailment: Ailment) {
  if @failure is none | some(:overdue) { @failure = :unwell(ailment) }
}

pub type Campaign { pub readonly machines: Map<Text, Progress> }
  claim every method {
    every name, was in old @machines {
      @machines.get(name) is some(now) and never_goes_back(was, now)
    }
  }

pub Campaign is Json { is_saved = true }

// No machine is dropped or given a new starting counter, and no reboot or member is forgotten.
spec fn never_goes_back(was: Progress, now: Progress) -> Bool {
  now.boot == was.boot
    and (every service in was.services { now.services.has(service) })
    and match was.stage {
      :accepted => now.stage is :accepted | :booted | :recovering | :soaking
      :booted | :recovering => now.stage is :booted | :recovering | :soaking | :passed
      :soaking => now.stage is :soaking | :passed
      :passed => now.stage == :passed
      else => true
    }
}

// The machine neither passes nor stops being failed.
spec fn keeps_verdict(was: Progress, now: Progress) -> Bool {
  (now.stage == :passed) == (was.stage == :passed)
    and if was.failure is not none { now.failure is not none }
}

// A report makes no drain ours. It ends ours just if it shows the machine in service when it's due
// to be undrained, and none of our drains may still take effect.
spec fn lets_go_when_due(was: Progress, now: Progress, seen: Machine) -> Bool {
  is_due = was.stage is :backing_out | :booted or seen.boot > was.boot
  is_over = is_due and seen.drain == :in_service and was.in_flight != :drain
  holds_drain_at(now.stage) == (holds_drain_at(was.stage) and not is_over)
    and now.in_flight == was.in_flight
}

// The machine has been back, and this report of it makes it fail.
spec fn relapses(was: Progress, seen: Machine, movable: [Text]) -> Bool {
  has_restarted = was.latest_boot is some(latest) and seen.boot > latest
  is_excused = was.stage == :passed
    and was.failure is none
    and seen.drain != :in_service
    and (was.is_excused or seen.is_up)
  was.stage is :soaking | :passed
    and not is_excused
    and (has_restarted or not is_well(was, seen, movable))
}

// An excuse begins only while the machine is up, and ends when it's in service. Without one, a
// passed machine that's shown down has failed.
spec fn hides_no_death(was: Progress, now: Progress, seen: Machine) -> Bool {
  (if seen.drain == :in_service { not now.is_excused })
    and if not seen.is_up and not was.is_excused {
      not now.is_excused and (was.stage != :passed or now.failure is not none)
    }
}

// Begins a campaign for every machine in the report.
pub fn Campaign.new(report: Report) -> Campaign {
  claim every name, seen in report.machines {
    result.machines.get(name) is some(progress) and is_fresh(progress, seen)
  }

  var machines = Map<Text, Progress>()
  names = report.machines.keys().sorted()
  for at, name in names {
    invariant every done in names[..at] { machines.has(done) }
    invariant every done, progress in machines {
      report.machines.get(done) is some(first) and is_fresh(progress, first)
    }

    seen = report.machines.get(name) else panic("the name is one of the report's keys")
    machines[name] = Progress { boot: seen.boot, services: seen.services.keys() }
  }

  Campaign { machines }
}

spec fn is_fresh(progress: Progress, seen: Machine) -> Bool {
  progress.stage == :waiting
    and progress.boot == seen.boot
    and progress.services == seen.services.keys()
    and progress.dropped.is_empty()
    and progress.failure is none
}

// Returns none for a machine that joined the fleet after the campaign began.
pub fn Campaign.stage(self, name: Str) -> Stage? { @machines.get(name)?.stage }

pub fn Campaign.in_flight(self, name: Str) -> InFlight? { @machines.get(name)?.in_flight }

// The campaign has asked to drain the machine, and that may still be in effect. Any other machine's
// drain is someone else's.
pub spec fn holds_drain(campaign: Campaign, name: Str) -> Bool {
  campaign.stage(name) is some(stage) and holds_drain_at(stage)
}

spec fn holds_drain_at(stage: Stage) -> Bool {
  stage is :draining | :backing_out | :asked | :accepted | :booted
}

pub fn Campaign.waiting(self) -> List<Text> {
  @machines.keys().filter(name => @stage(name) == :waiting)
}

pub fn Campaign.is_complete(self) -> Bool {
  claim result == every _, progress in @machines { has_succeeded(progress) }

  @machines.all((_, progress) => progress.is_done())
}

pub spec fn has_succeeded(progress: Progress) -> Bool {
  progress.stage == :passed and progress.failure is none
}

pub fn Campaign.record(edit self, name: Str, event: Event) {
  // Only a report can show that a machine is back.
  claim every other, now in @machines {
    if now.stage.has_been_back() { (old self).stage(other) == now.stage }
  }

  // Or what it hosts.
  claim every other, now in @machines { (old @machines).get(other)?.services == now.services }
  claim every other, now in @machines { (old @machines).get(other)?.dropped == now.dropped }

  // No event makes a machine fail, or ends its failure.
  claim every other, now in @machines { (old @machines).get(other)?.failure == now.failure }

  // Only asking for a drain makes it ours.
  claim every other: Text {
    if holds_drain(self, other) and not holds_drain(old self, other) {
      other == name and event == :ask_drain
    }
  }

  edit progress = @machines.get(name) else panic("events are about the campaign's machines")
  progress.stage = stage_after(progress.stage, event) else panic("the event suits the stage")
  match event {
    :ask_drain => progress.in_flight = :drain
    :ask_undrain => progress.in_flight = :undrain
    :drain_denied | :settled => progress.in_flight = none
    else => {}
  }
}

pub fn Campaign.settle(edit self, names: [Text]) {
  claim every name: Text { @stage(name) == (old self).stage(name) }

  for name in names { @record(name, :settled) }
}

pub fn Campaign.mark_overdue(edit self, name: Str) {
  claim @machines.get(name)?.failure == :overdue
  claim every other, was in old @machines {
    @machines.get(other) is some(now) and keeps_verdict(was, now)
  }

  edit progress = @machines.get(name) else panic("it's in the campaign")
  progress.failure = :overdue
}

// Only this makes a machine pass, or ends its failure.
pub fn Campaign.pass(edit self, name: Str) {
  require @stage(name) is some(:soaking | :passed)
  claim every other: Text {
    other == name or @machines.get(other) == (old @machines).get(other)
  }

  edit progress = @machines.get(name) else panic("it has a stage")
  progress.stage = :passed
  progress.failure = none
}

pub fn Campaign.observe(edit self, report: Report, movable: [Text]) {
  // A machine is back only when it has rebooted and all of its services are healthy.
  claim every name, was in old @machines {
    if not was.stage.has_been_back() and @stage(name) is some(:soaking | :passed) {
      report.machines.get(name) is some(seen) and is_well(was, seen, movable)
    }
  }

  claim every name, was in old @machines {
    @machines.get(name) is some(now) and match report.machines.get(name) {
      some(seen) => has_noted(was, now, seen)
        and lets_go_when_due(was, now, seen)
        and hides_no_death(was, now, seen)
      none => identical(now, Progress { ..was, failure: now.failure })
    }
  }

  // A machine that has been back fails if it relapses or is unlisted, and no other does.
  claim every name, was in old @machines {
    fails_now = match report.machines.get(name) {
      some(seen) => relapses(was, seen, movable)
      none => was.stage is :soaking | :passed
    }

    @machines.get(name) is some(now)
      and keeps_verdict(was, now)
      and (now.failure is not none) == (was.failure is not none or fails_now)
  }

  // An unanswered reboot stays on record until it has happened.
  claim every name, was in old @machines {
    if was.stage == :asked {
      @stage(name) is some(stage) and (stage == :asked or stage.has_rebooted())
    }
  }

  // Nothing in a report makes a drain ours.
  claim every name: Text { holds_drain(old self, name) or not holds_drain(self, name) }

  for name, edit progress in @machines {
    match report.machines.get(name) {
      some(seen) => progress.observe(seen, movable)
      none => if progress.stage.has_been_back() { progress.fall_ill(:unlisted) }
    }
  }
}

pub spec fn is_well(was: Progress, seen: Machine, movable: [Text]) -> Bool {
  seen.boot > was.boot
    and seen.is_up
    and seen.drain == :in_service
    and (every _, health in seen.services { health == :healthy })
    and (every service in was.services {
      movable.has(service) or seen.services.get(service) == :healthy
    })
}

// Every member that's listed is remembered, at any stage, so it's missed if it drops out. A machine
// that's down, draining or drained may leave members out, so its report shows no drop.
spec fn has_noted(was: Progress, now: Progress, seen: Machine) -> Bool {
  is_at_work = seen.is_up and seen.drain == :in_service
  every service: Text {
    if seen.services.has(service) {
      now.services.has(service) and not now.dropped.has(service)
    } else {
      now.services.has(service) == was.services.has(service)
        and now.dropped.has(service)
          == if is_at_work { was.services.has(service) } else { was.dropped.has(service) }
    }
  }
}
