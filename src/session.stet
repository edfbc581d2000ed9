// What a run and a release share: a campaign that's kept up with the server's reports, and saved at
// each change.
import tasks
import ./campaign { Campaign, Event, holds_drain }
import ./explain
import ./fleet { Report, follows }
import ./journal { Journal }
import ./manager { Manager, NoReport }
import ./pacing { Pacing }
import ./safety { Situation }
import ./store

pub const poll_interval = 1s

pub data Session {
  manager: Manager,
  folder: Path,
  situation: Situation,
  pacing: Pacing,
  journal: Journal,
  began: MonotonicTime,
}

pub fn Session.new(take manager: Manager, folder: Path, take situation: Situation) -> Session {
  pacing = Pacing.new(situation.policy, situation.campaign)
  Session {
    manager,
    folder,
    situation,
    pacing,
    journal: Journal.new(folder),
    began: Clock.monotonic(),
  }
}

// The time since the session began.
pub fn Session.now(self) -> Duration { Clock.monotonic() - @began }

// Returns a report and when it was asked for. The server may be on a machine that's rebooting, so
// it gets as long as a machine does.
pub fn Session.wait_for_report(edit self) -> (Report, Duration) {
  deadline = @now() + @situation.policy.boot_time()
  var has_warned = false
  loop {
    asked_at = @now()
    report = @manager.report() catch NoReport(e) {
      if @now() >= deadline { fail e }
      if not has_warned {
        @journal.say("waiting for the management server: {e.reason}")
      }

      has_warned = true
      _ = tasks.sleep(poll_interval)
      continue
    }

    return (report, asked_at)
  }
}

pub fn Session.observe(edit self, take report: Report, asked_at: Duration) {
  // A failure is saved before anything else is done.
  claim if succeeds and @situation.campaign != old @situation.campaign {
    last store.save(_, saved) returned _ and saved == @situation.campaign
  }

  claim takes_no_drain(old @situation.campaign, @situation.campaign)
  claim forgets_no_request(old @situation.campaign, @situation.campaign)
  claim follows(old @situation.report, old report, @situation.report)

  earlier = copy @situation.campaign
  @situation.campaign.settle(@pacing.settled(earlier, report, asked_at))
  @situation.campaign.observe(report, @situation.policy.movable)
  @situation.report.update(report)
  if @situation.campaign == earlier { return }

  store.save(@folder, @situation.campaign)
  for name, was in earlier.machines {
    now = @situation.campaign.machines.get(name) else panic("a campaign keeps its machines")
    for event in explain.news(was, now) { @journal.say("{name}: {event}") }
  }
}

// The report that the session was made with was asked for before its clock began. So it counts as
// asked for at 0s, and ends no wait.
pub fn Session.observe_first_report(edit self) { @observe(@situation.report, 0s) }

pub fn Session.record(edit self, name: Str, event: Event) {
  @situation.campaign.record(name, event)
  store.save(@folder, @situation.campaign)
}

// Unlike standing down, this counts toward setting the machine aside.
pub fn Session.leave_wave(edit self, name: Str, reason: Str) {
  claim changes_only(name, old @situation.campaign, @situation.campaign)
  claim takes_no_drain(old @situation.campaign, @situation.campaign)
  claim forgets_no_request(old @situation.campaign, @situation.campaign)

  @stand_down(name, reason)
  @pacing.watch(name).setbacks.push(reason)
}

pub fn Session.stand_down(edit self, name: Str, reason: Str) {
  claim changes_only(name, old @situation.campaign, @situation.campaign)
  claim takes_no_drain(old @situation.campaign, @situation.campaign)
  claim forgets_no_request(old @situation.campaign, @situation.campaign)

  @record(name, :leave_wave)
  @journal.say("{name}: left the wave: {reason}")
}

// ## The rules, for claims

pub spec fn takes_no_drain(was: Campaign, now: Campaign) -> Bool {
  every name: Text { holds_drain(was, name) or not holds_drain(now, name) }
}

// A machine that may have been rebooted never goes back to a stage that's before its reboot.
pub spec fn forgets_no_request(was: Campaign, now: Campaign) -> Bool {
  every name: Text {
    may_have_rebooted(now, name) or not may_have_rebooted(was, name)
  }
}

pub spec fn may_have_rebooted(campaign: Campaign, name: Text) -> Bool {
  campaign.stage(name) is some(:asked | :accepted | :booted | :recovering | :soaking | :passed)
}

pub spec fn changes_only(name: Str, was: Campaign, now: Campaign) -> Bool {
  every other: Text { other == name or now.stage(other) == was.stage(other) }
}
