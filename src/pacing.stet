// What one run remembers about time and about its own requests. None of it is saved: a later run
// starts every wait afresh, so nothing depends on the date. Times are since the run began.
import ./campaign { Campaign, Stage }
import ./fleet { Report }
import ./policy { Policy }

// How often a run tries something before it gives up on it.
pub const max_tries = 3

pub type Request = hand_over(service: Text, to: Text) | drain | reboot | undrain

fn Request.shows_in(self, report: Report, name: Str) -> Bool {
  match self {
    :hand_over(service, _) => report.leaders.get(service) != name
    :drain => report.machines.get(name)?.drain is some(:draining | :drained)
    :undrain => report.machines.get(name)?.drain == :in_service
    :reboot => true  // The machine's stage waits for the boot counter.
  }
}

pub data Attempt { request: Request, at: Duration }

pub data Watch {
  stage: Stage,
  since: Duration,
  attempts: List<Attempt> = [],  // during this stage
  quiet_until: Duration = 0s,    // the latest request may take effect until then
  accepted: Request? = none,     // the latest request, if the server accepted it
  setbacks: List<Text> = [],     // why it left each wave that didn't reboot it
}

pub type Pacing { watches: Map<Text, Watch> }

// An earlier run may have ended with a request on its way, for any machine that's under way.
pub fn Pacing.new(policy: Policy, campaign: Campaign) -> Pacing {
  var watches = Map<Text, Watch>()
  for name, progress in campaign.machines {
    quiet_until = if progress.stage.is_under_way() { policy.request_time() } else { 0s }
    watches[name] = Watch { stage: progress.stage, since: 0s, quiet_until }
  }

  Pacing { watches }
}

pub fn Pacing.watch(self, name: Str) -> edit Watch {
  @watches.get(name) else panic("every machine in the campaign has a watch")
}

// Restarts the clock of each machine that has moved to another stage.
pub fn Pacing.follow(edit self, campaign: Campaign, now: Duration) {
  for name, progress in campaign.machines {
    edit watch = @watch(name)
    if watch.stage != progress.stage {
      watch.stage = progress.stage
      watch.since = now
      watch.attempts.clear()
    }
  }
}

pub fn Watch.note_request(
  edit self,
  take request: Request,
  is_accepted: Bool,
  policy: Policy,
  now: Duration,
) {
  @quiet_until = now + policy.request_time()
  @accepted = if is_accepted { request } else { none }
  @attempts.push(Attempt { request, at: now })
}

// Whether the machine's latest request may still take effect, so that another could overtake it.
pub fn Watch.is_pending(self, report: Report, name: Str, now: Duration) -> Bool {
  now < @quiet_until and not (@accepted is some(request) and request.shows_in(report, name))
}

// Whether the machine has had all the time that its stage allows.
pub fn Watch.is_late(self, policy: Policy, now: Duration) -> Bool {
  match @stage {
    :waiting | :soaking | :passed => false
    :chosen | :draining | :releasing => now >= @since + policy.drain_time()
    :accepted | :booted | :recovering => now >= @since + policy.boot_time()
    :asked => now >= @overdue_at(policy)
  }
}

// When an unanswered reboot becomes overdue. The latest request may have been acted on at the last
// moment, and then needs time to show.
pub fn Watch.overdue_at(self, policy: Policy) -> Duration {
  (@attempts.last()?.at else @since) + policy.request_time() + policy.boot_time()
}

// A stage's time can pass while the server is away, so its request gets a few tries in any case.
pub fn Watch.is_spent(self, policy: Policy, now: Duration) -> Bool {
  @is_late(policy, now) and @attempts.size >= max_tries
}

pub fn Watch.is_set_aside(self) -> Bool { @setbacks.size >= max_tries }
