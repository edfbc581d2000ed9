// A management server and its fleet. It does whatever it's asked, even to a machine that's on its
// way down, and fails the test if that breaks a rule.
//
// - To make a request go wrong, use `handle`. Whatever comes of a request, it's checked against the
//   rules when it arrives, and again when it's acted on.
// - To make a machine go wrong, use `set_fault`.
// - To cut off the whole server, reports and all, use the scenario's own `set_peer`. The fake never
//   sees the requests that this stops.
import json
import server/scenarios { FakeResponse, PeerRequest, Peers }
import ../fleet { Health, Machine, Report }
import ../samples { fleet_of }

// After a reboot request, a machine looks untouched for a while, then is down, and then is up with
// services that are still starting.
const looks_up_for = 3s
const boots_after = 8s
const healthy_after = 12s
const drains_after = 2s
const relisted_after = 3s  // how long a terse server takes to list members after an undrain
const lingers_for = 12s    // longer than a request takes, and well within the time for a boot
const dies_after = 15s     // just after it's back

pub type Fault =
  | dead
  | lingers  // looks untouched for a long time after its reboot has begun
  | never_boots
  | never_recovers
  | never_drains

pub type Action = handover | drain | reboot | undrain

// The reply that a request gets, and how long after it arrives the server acts on it, if it does.
pub data Handling { reply: FakeResponse, acts_after: Duration? }

pub const no_response = 0  // as a status

// The server carries out the request, whatever its reply says.
pub fn acts(after: Duration = 0s, status: Int = 202) -> Handling {
  Handling { reply: FakeResponse { status }, acts_after: after }
}

// The server does nothing, whatever its reply says.
pub fn ignores(status: Int) -> Handling {
  Handling { reply: FakeResponse { status }, acts_after: none }
}

// A request that the server has yet to act on.
data Job {
  action: Action,
  machine: Text,  // for a handover, the one that's to take over
  request: PeerRequest,
  due: MonotonicTime,
  // The program couldn't foresee these deaths when it sent the request.
  died_since: List<Text> = [],
}

data Move { service: Text, to: Text }

data Host {
  services: List<Text>,
  move_on_drain: Move? = none,
  fault: Fault? = none,
  drained_at: MonotonicTime? = none,
  drain_time: Duration = drains_after,
  is_drained_by_hand: Bool = false,
  undrained_at: MonotonicTime? = none,
  rebooted_at: MonotonicTime? = none,
  dies_soon: Bool = false,  // after its reboot
  restarts: Int = 0,        // since its reboot
}

fn Host.is_dead(self, now: MonotonicTime) -> Bool {
  @fault == :dead or (@dies_soon and @rebooted_at is some(at) and now >= at + dies_after)
}

fn Host.seen(self, now: MonotonicTime) -> Machine {
  var seen = Machine { boot: 7, is_up: @fault != :dead, drain: :in_service, services: Map() }
  var health = Health.healthy
  if @drained_at is some(at) {
    seen.drain = if now >= at + @drain_time and @fault != :never_drains {
      :drained
    } else {
      :draining
    }
  }

  if @rebooted_at is some(at) and now >= at + looks_up_for {
    seen.is_up = now >= at + boots_after and @fault != :never_boots
    if seen.is_up { seen.boot = 8 + @restarts }
    if @is_dead(now) { seen.is_up = false }
    if now < at + healthy_after { health = :unknown }
    if @fault == :never_recovers { health = :unhealthy }
  }

  for service in @services { seen.services[service] = health }
  seen
}

// What a server says of a machine if it lists only what's running.
fn Host.seen_tersely(self, now: MonotonicTime) -> Machine? {
  var seen = @seen(now)
  if not seen.is_up { return none }
  is_idle = seen.drain != :in_service or (@undrained_at is some(at) and now < at + relisted_after)
  seen.services.retain((_, health) => health == :healthy and not is_idle)
  seen
}

// The truth, which the report lags behind.
fn Host.is_working(self, now: MonotonicTime) -> Bool {
  if @is_dead(now) or @drained_at is not none { return false }
  at = @rebooted_at else return true
  now >= at + healthy_after and @fault is not some(:never_boots | :never_recovers)
}

pub shared type FakeManager {
  hosts: Map<Text, Host> = Map(),
  minimums: Map<Text, Size> = Map(),
  leaders: Map<Text, Text> = Map(),
  election_time: Duration = 0s,
  leaderless_until: MonotonicTime? = none,
  report_delay: Duration = 0s,
  is_terse: Bool = false,
  drains_the_dead: Bool = false,
  handlings: Map<(Action, Text), List<Handling>> = Map(),  // by action and machine
  jobs: List<Job> = [],
  pub rebooted: List<Text> = [],
  pub reboots_asked_at: List<MonotonicTime> = [],
}

pub fn FakeManager.new() -> FakeManager { FakeManager {} }

pub fn FakeManager.set_up(edit self, layout: Str, minimums: [(Text, Size)]) {
  report = fleet_of(layout)
  for name, machine in report.machines { @hosts[name] = Host { services: machine.services.keys() } }
  @leaders = report.leaders
  @minimums = Map.of_pairs(minimums)
}

pub fn FakeManager.set_fault(edit self, name: Str, fault: Fault?) {
  @catch_up()
  find(edit @hosts, name).fault = fault
  if fault == :dead {
    for edit job in @jobs { job.died_since.push(name) }
  }
}

pub fn FakeManager.die_after_reboot(edit self, name: Str) {
  find(edit @hosts, name).dies_soon = true
}

pub fn FakeManager.delay_reports(edit self, delay: Duration) { @report_delay = delay }

pub fn FakeManager.slow_drain(edit self, name: Str, time: Duration) {
  find(edit @hosts, name).drain_time = time
}

// From now on, reports leave out the machines and the members that aren't running.
pub fn FakeManager.be_terse(edit self) { @is_terse = true }

// From now on, reports show each dead machine as drained.
pub fn FakeManager.drain_the_dead(edit self) { @drains_the_dead = true }

// After each handover request, reports name no leader for this long.
pub fn FakeManager.slow_elections(edit self, time: Duration) { @election_time = time }

pub fn FakeManager.hide_leaders(edit self, time: Duration) {
  @leaderless_until = Clock.monotonic() + time
}

// Sets what comes of the next requests of this kind for each machine in `names`, such as "a b". The
// last handling goes for all later requests. A handover is for the machine that's to take over.
pub fn FakeManager.handle(edit self, action: Action, names: Str, handlings: [Handling]) {
  for name in names.words() {
    expect @hosts.has(name)
    @handlings[(action, Text(name))] = copy handlings
  }
}

// These are another administrator's doing.
pub fn FakeManager.drain_by_hand(edit self, name: Str) {
  @catch_up()
  edit host = find(edit @hosts, name)
  host.drained_at = Clock.monotonic()
  host.is_drained_by_hand = true
}

pub fn FakeManager.undrain_by_hand(edit self, name: Str) {
  @catch_up()
  find(edit @hosts, name).is_drained_by_hand = false
  @undrain(name, Clock.monotonic())
}

pub fn FakeManager.reboot_by_hand(edit self, name: Str) {
  find(edit @hosts, name).rebooted_at = Clock.monotonic()
  @rebooted.push(name)
}

// A machine that has rebooted starts again, so quickly that only its counter shows it.
pub fn FakeManager.restart(edit self, name: Str) { find(edit @hosts, name).restarts += 1 }

pub fn FakeManager.remove_member(edit self, name: Str, service: Str) {
  find(edit @hosts, name).services.retain(hosted => hosted != service)
}

// A drain of the machine moves its member, if the other machine is working and has none.
pub fn FakeManager.move_on_drain(edit self, name: Str, service: Str, to: Str) {
  find(edit @hosts, name).move_on_drain = Move { service, to }
}

// Returns the machines that are drained, or that a request is still going to drain.
pub fn FakeManager.out_of_service(self) -> List<Text> {
  @hosts.keys().filter(name => find(@hosts, name).drained_at is not none or @has_job(:drain, name))
}

fn find(hosts: Map<Text, Host>, name: Str) -> edit Host {
  hosts.get(name) else panic("no host {name}")
}

fn FakeManager.has_job(self, action: Action, name: Str) -> Bool {
  @jobs.any(job => job.action == action and job.machine == name)
}

fn FakeManager.report(self, now: MonotonicTime) -> Report {
  var machines = Map<Text, Machine>()
  for name, host in @hosts {
    listed: Machine? = if @is_terse { host.seen_tersely(now) } else { host.seen(now) }
    var seen = listed else continue
    if @drains_the_dead and host.is_dead(now) { seen.drain = :drained }
    machines[name] = seen
  }

  is_leaderless = @leaderless_until is some(end) and now < end
  Report { machines, leaders: if is_leaderless { Map() } else { @leaders } }
}

// A handover from any machine but the leader does nothing.
fn FakeManager.is_void(self, job: Job) -> Bool {
  job.action == :handover
    and @leaders.get(job.request.text_at("service")) != job.request.text_at("from")
}

// ## The rules

fn FakeManager.check(self, job: Job, now: MonotonicTime) {
  if @is_void(job) { return }
  host = find(@hosts, job.machine)
  match job.action {
    :handover => expect host.services.has(job.request.text_at("service")) and host.is_working(now)
    :drain => {
      expect not @rebooted.has(job.machine) and not host.is_drained_by_hand
      @expect_to_spare(job, now)
    }
    :reboot => {
      expect job.request.int_at("boot") == 7 and not @rebooted.has(job.machine)
      expect host.seen(now).drain == :drained and not host.is_drained_by_hand
      @expect_to_spare(job, now)
      for service, leader in @leaders {
        if leader != job.machine { continue }
        expect not @other_members(service, leader).any(name => find(@hosts, name).is_working(now))
      }
    }
    :undrain => expect not host.is_drained_by_hand
  }
}

fn FakeManager.expect_to_spare(self, job: Job, now: MonotonicTime) {
  for service in find(@hosts, job.machine).services {
    left = @other_members(service, job.machine).count(name => {
      var other = copy find(@hosts, name)
      if job.died_since.has(name) and other.fault == :dead { other.fault = none }
      other.is_working(now) and not @has_job(:drain, name)
    })

    expect @minimums.get(service) is some(minimum) and left >= minimum
  }
}

fn FakeManager.other_members(self, service: Text, name: Str) -> List<Text> {
  @hosts.keys().filter(other => other != name and find(@hosts, other).services.has(service))
}

// ## Acting on requests

fn FakeManager.act(edit self, job: Job) {
  @check(job, job.due)
  if @is_void(job) { return }
  match job.action {
    :handover => @leaders[job.request.text_at("service")] = job.machine
    :drain => @drain(job.machine, job.due)
    :reboot => @reboot(job.machine, job.due)
    :undrain => @undrain(job.machine, job.due)
  }
}

fn FakeManager.drain(edit self, name: Str, now: MonotonicTime) {
  edit host = find(edit @hosts, name)
  if host.drained_at is none { host.drained_at = now }
  @move_member(name, now)
}

fn FakeManager.move_member(edit self, name: Str, now: MonotonicTime) {
  Move { service, to } = copy find(@hosts, name).move_on_drain else return
  has_room = find(@hosts, to).is_working(now) and not find(@hosts, to).services.has(service)
  if has_room and find(@hosts, name).services.has(service) {
    @remove_member(name, service)
    find(edit @hosts, to).services.push(service)
  }
}

fn FakeManager.undrain(edit self, name: Str, now: MonotonicTime) {
  edit host = find(edit @hosts, name)
  if host.drained_at is not none { host.undrained_at = now }
  host.drained_at = none
}

fn FakeManager.reboot(edit self, name: Text, now: MonotonicTime) {
  edit host = find(edit @hosts, name)
  host.rebooted_at = if host.fault == :lingers { now + lingers_for } else { now }
  @rebooted.push(name)
}

// Acts on each request that has come due, as of the time when it did.
fn FakeManager.catch_up(edit self) {
  while @jobs.find_min_by(job => job.due) is some(at) {
    if @jobs[at].due > Clock.monotonic() { return }
    job = @jobs.remove(at)
    @act(job)
  }
}

fn FakeManager.next_handling(edit self, job: Job) -> Handling {
  usual = if @is_void(job) { ignores(409) } else { acts() }
  edit script = @handlings.get((job.action, job.machine)) else return usual
  if script.size > 1 { script.remove(0) } else { script[0] }
}

fn FakeManager.receive(
  edit self,
  action: Action,
  request: PeerRequest,
  now: MonotonicTime,
) -> FakeResponse {
  machine = request.text_at(if action == :handover { "to" } else { "machine" })
  job = Job { action, machine, request, due: now }
  @check(job, now)
  match action {
    :handover => @hide_leaders(@election_time)
    :drain => expect not @has_job(:undrain, machine)
    :reboot => @reboots_asked_at.push(now)
    :undrain => {}
  }

  handling = @next_handling(job)
  if handling.acts_after is some(delay) { @jobs.push(Job { ..job, due: now + delay }) }
  @catch_up()
  handling.reply
}

pub FakeManager is Peers {
  fn respond(edit self, request: PeerRequest) -> FakeResponse {
    now = Clock.monotonic()  // `request.at` would follow jumps in the administrator's date.
    @catch_up()
    match request.route {
      ["GET", "fleet"] => {
        // A cached report could allow a reboot that's no longer safe.
        expect request.header("cache-control") == "no-cache"
        FakeResponse { body: json.encode(@report(now)), delay_ms: @report_delay.ms() }
      }
      ["POST", path] if Action.from_name(path) is some(action) => @receive(action, request, now)
      else => FakeResponse { status: 404 }
    }
  }
}
