// What one run remembers about time and about its own requests. None of it is saved: a later run
// starts every wait afresh, so nothing depends on the date. Times are since the run began.
import ./campaign { Campaign, Stage }
import ./fleet { Report }
import ./flight { Attempt, Flight, Request }
import ./halts { Halts }
import ./leadership
import ./policy { Policy }
import ./safety { Situation, is_back_and_well }

// How often a run tries something before it gives up on it.
pub const max_tries = 3

// Every report since this time has shown the machine well, on this boot counter.
pub data Soak { boot: Int?, since: Duration }

pub data Watch {
  stage: Stage,
  since: Duration,
  flight: Flight,
  attempts: List<Attempt> = [],  // during this stage
  setbacks: List<Text> = [],     // why it left each wave that didn't reboot it
  soak: Soak? = none,
  fresh_soaks: Int = 0,  // how many soaks it has begun while it was failed
}

pub type Pacing { watches: Map<Text, Watch>, pub halts: Halts }

// An earlier run may have ended with a request on its way, for any machine that's under way or that
// it has just undrained.
pub fn Pacing.new(policy: Policy, campaign: Campaign) -> Pacing {
  var watches = Map<Text, Watch>()
  for name, progress in campaign.machines {
    is_in_doubt = progress.stage.is_under_way() or progress.in_flight is not none
    flight = Flight { ends_at: if is_in_doubt { policy.request_time() } else { 0s } }
    watches[name] = Watch { stage: progress.stage, since: 0s, flight }
  }

  Pacing { watches, halts: Halts.new() }
}

pub fn Pacing.watch(self, name: Str) -> edit Watch {
  @watches.get(name) else panic("every machine in the campaign has a watch")
}

// Restarts the clock of each machine that has moved to another stage.
pub fn Pacing.follow(edit self, campaign: Campaign, now: Duration) {
  for name, progress in campaign.machines {
    edit watch = @watch(name)
    if watch.stage != progress.stage {
      watch.stage = progress.stage
      watch.restart(now)
    }
  }
}

// A leader that has to wait for another member has all of its time and tries when the wait ends.
pub fn Pacing.follow_leaders(edit self, situation: Situation, now: Duration) {
  for name, edit watch in @watches {
    if leadership.is_drained_and_waiting(situation, name) { watch.restart(now) }
  }
}

fn Watch.restart(edit self, now: Duration) {
  @since = now
  @attempts.clear()
}

// Each time that a halt lifts, the next wave is drained, only to be undrained by the next halt.
fn Pacing.may_pass(self, campaign: Campaign, name: Str) -> Bool {
  not @halts.has_given_up() or campaign.machines.get(name)?.failure is none
}

// Starts and breaks off soaks, by a report that has just come. Before it came, the server gave none
// for the length of `outage`, which doesn't count toward a soak.
pub fn Pacing.follow_soaks(edit self, situation: Situation, outage: Duration, now: Duration) {
  for name, progress in situation.campaign.machines {
    is_soaking = situation.is_soaking(name) and @may_pass(situation.campaign, name)
    edit watch = @watch(name)
    if not is_soaking {
      watch.soak = none
    } else if edit watch.soak is some(soak) and soak.boot == progress.latest_boot {
      soak.since += outage
    } else {
      watch.soak = Soak { boot: progress.latest_boot, since: now }
      if progress.failure is not none { watch.fresh_soaks += 1 }
    }
  }
}

// Returns the machines that pass, by a report that was asked for at `now`.
pub fn Pacing.soaked(self, situation: Situation, now: Duration) -> List<Text> {
  claim every name in result { is_back_and_well(situation, name) }
  claim if @halts.count >= 3 {
    every name in result { situation.campaign.machines.get(name)?.failure is none }
  }

  claim every name in result {
    soak_time = Duration.from_seconds(situation.policy.soak_seconds)
    situation.policy.soak_seconds == 0
      or (@watches.get(name)?.soak is some(soak) and now >= soak.since + soak_time)
  }

  situation.soaking().filter(
    name => @may_pass(situation.campaign, name) and @watch(name).has_soaked(situation.policy, now)
  )
}

// With no soak, one report is enough, though it was asked for before it came.
fn Watch.has_soaked(self, policy: Policy, now: Duration) -> Bool {
  policy.soak_seconds == 0 or (@soak is some(soak) and now >= soak.since + policy.soak_time())
}

// A run waits for one fresh soak of a failed machine, or one that kept crashing would hold it.
pub fn Watch.is_in_first_fresh_soak(self) -> Bool { @soak is not none and @fresh_soaks == 1 }

pub fn Watch.note_request(
  edit self,
  take request: Request,
  is_accepted: Bool,
  policy: Policy,
  now: Duration,
) {
  attempt = Attempt { request, at: now }
  accepted: Attempt? = if is_accepted { attempt } else { none }
  @flight = Flight { ends_at: now + policy.request_time(), accepted }
  @attempts.push(attempt)
}

// Returns the machines whose request is no longer in flight, by a report that was asked for at
// `now`.
pub fn Pacing.settled(self, campaign: Campaign, report: Report, now: Duration) -> List<Text> {
  claim every name in result {
    @watches.get(name) is some(watch)
      and (now >= watch.flight.ends_at
        or (watch.flight.accepted is some(sent) and sent.request.shows_in(report, name)))
  }

  campaign.machines.keys().filter(
    name => campaign.in_flight(name) is not none
      and @watch(name).flight.status(report, name, now) == :settled
  )
}

// Whether the machine has had all the time that its stage allows.
pub fn Watch.is_late(self, policy: Policy, now: Duration) -> Bool {
  match @stage {
    :waiting | :soaking | :passed => false
    :chosen | :draining | :backing_out => now >= @since + policy.drain_time()
    :accepted | :booted | :recovering => now >= @since + policy.boot_time()
    :asked => now >= @overdue_at(policy)
  }
}

// When an unanswered reboot becomes overdue. The latest request may have been acted on at the last
// moment, and then needs time to show.
pub fn Watch.overdue_at(self, policy: Policy) -> Duration {
  (@attempts.last()?.at else @since) + policy.request_time() + policy.boot_time()
}

// A stage's time can pass while the server is away, so its request gets a few tries in any case.
pub fn Watch.is_spent(self, policy: Policy, now: Duration) -> Bool {
  @is_late(policy, now) and @attempts.size >= max_tries
}

pub fn Watch.is_set_aside(self) -> Bool { @setbacks.size >= max_tries }
