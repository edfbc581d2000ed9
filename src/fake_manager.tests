// A management server and its fleet. It does whatever it's asked, even to a machine that's on its
// way down, and fails the test if that breaks a rule.
import json
import server/scenarios { FakeResponse, PeerRequest, Peers }
import ./fleet { Health, Machine, Report }
import ./samples { fleet_of }

// After a reboot request, a machine looks untouched for a while, then is down, and then is up with
// services that are still starting.
const looks_up_for = 3s
const boots_after = 8s
const healthy_after = 12s
const drains_after = 2s
const relisted_after = 3s  // how long a terse server takes to list members after an undrain
const lingers_for = 12s    // longer than a request takes, and well within the time for a boot
const dies_after = 15s     // just after it's back

const no_response = 0  // as a status

pub type Fault =
  | dead
  | lingers  // looks untouched for a long time after its reboot has begun
  | never_boots
  | never_recovers
  | never_drains
  | refuses_to_lead
  | refuses_drain
  | refuses_reboot
  | holds_reboot_request  // once, and answers it with 504
  | loses_reboot_request  // once
  | loses_reboot_reply

data Move { service: Text, to: Text }

// The reply that a request gets at once, and how much later the server acts on it, if it does.
pub data Handling { status: Int = 202, acts_after: Duration? = none }

data Deferred { request: PeerRequest, due: MonotonicTime }

data Host {
  services: List<Text>,
  move_on_drain: Move? = none,
  fault: Fault? = none,
  drained_at: MonotonicTime? = none,
  drain_time: Duration = drains_after,
  is_drained_by_hand: Bool = false,
  refuses_undrains: Bool = false,
  undrained_at: MonotonicTime? = none,
  rebooted_at: MonotonicTime? = none,
  dies_soon: Bool = false,  // after its reboot
  restarts: Int = 0,        // since its reboot
}

fn Host.is_dead(self, now: MonotonicTime) -> Bool {
  @fault == :dead or (@dies_soon and @rebooted_at is some(at) and now >= at + dies_after)
}

fn Host.seen(self, now: MonotonicTime) -> Machine {
  var seen = Machine { boot: 7, is_up: @fault != :dead, drain: :in_service, services: Map() }
  var health = Health.healthy
  if @drained_at is some(at) and now >= at {
    seen.drain = if now >= at + @drain_time and @fault != :never_drains {
      :drained
    } else {
      :draining
    }
  }

  if @rebooted_at is some(at) and now >= at + looks_up_for {
    seen.is_up = now >= at + boots_after and @fault != :never_boots
    if seen.is_up { seen.boot = 8 + @restarts }
    if @is_dead(now) { seen.is_up = false }
    if now < at + healthy_after { health = :unknown }
    if @fault == :never_recovers { health = :unhealthy }
  }

  for service in @services { seen.services[service] = health }
  seen
}

// What a server says of a machine if it lists only what's running.
fn Host.seen_tersely(self, now: MonotonicTime) -> Machine? {
  var seen = @seen(now)
  if not seen.is_up { return none }
  is_idle = seen.drain != :in_service or (@undrained_at is some(at) and now < at + relisted_after)
  seen.services.retain((_, health) => health == :healthy and not is_idle)
  seen
}

// The truth, which the report lags behind.
fn Host.is_working(self, now: MonotonicTime) -> Bool {
  if @is_dead(now) or @drained_at is not none { return false }
  at = @rebooted_at else return true
  now >= at + healthy_after and @fault is not some(:never_boots | :never_recovers)
}

pub shared type FakeManager {
  hosts: Map<Text, Host> = Map(),
  minimums: Map<Text, Size> = Map(),
  leaders: Map<Text, Text> = Map(),
  election_time: Duration = 0s,
  leaderless_until: MonotonicTime? = none,
  report_delay: Duration = 0s,
  drain_delay: Duration = 0s,
  is_terse: Bool = false,
  drains_the_dead: Bool = false,
  replies: Map<Text, FakeResponse> = Map(),
  handlings: Map<(Text, Text), List<Handling>> = Map(),  // by action and machine
  deferred: List<Deferred> = [],
  pub rebooted: List<Text> = [],
  pub reboots_asked_at: List<MonotonicTime> = [],
}

pub fn FakeManager.new() -> FakeManager { FakeManager {} }

pub fn FakeManager.set_up(edit self, layout: Str, minimums: [(Text, Size)]) {
  report = fleet_of(layout)
  for name, machine in report.machines { @hosts[name] = Host { services: machine.services.keys() } }
  @leaders = report.leaders
  @minimums = Map.of_pairs(minimums)
}

pub fn FakeManager.set_fault(edit self, name: Str, fault: Fault?) {
  find(edit @hosts, name).fault = fault
}

pub fn FakeManager.die_after_reboot(edit self, name: Str) {
  find(edit @hosts, name).dies_soon = true
}

pub fn FakeManager.delay_reports(edit self, delay: Duration) { @report_delay = delay }

// A drain is accepted at once, and begins this much later. An undrain before then does nothing.
pub fn FakeManager.delay_drains(edit self, delay: Duration) { @drain_delay = delay }

pub fn FakeManager.slow_drain(edit self, name: Str, time: Duration) {
  find(edit @hosts, name).drain_time = time
}

pub fn FakeManager.refuse_undrains(edit self, name: Str, refuses: Bool) {
  find(edit @hosts, name).refuses_undrains = refuses
}

// From now on, reports leave out the machines and the members that aren't running.
pub fn FakeManager.be_terse(edit self) { @is_terse = true }

// From now on, reports show each dead machine as drained.
pub fn FakeManager.drain_the_dead(edit self) { @drains_the_dead = true }

// After each handover request, reports name no leader for this long.
pub fn FakeManager.slow_elections(edit self, time: Duration) { @election_time = time }

pub fn FakeManager.hide_leaders(edit self, time: Duration) {
  @leaderless_until = Clock.monotonic() + time
}

// Sets the reply to each such request that's carried out, which a proxy may turn into anything.
pub fn FakeManager.reply_to(edit self, action: Str, take reply: FakeResponse) {
  @replies[action] = reply
}

// Sets what comes of the machine's next requests of this kind. The last goes for all later ones.
pub fn FakeManager.handle(edit self, action: Str, name: Str, take handlings: List<Handling>) {
  @handlings[(Text(action), Text(name))] = handlings
}

// These are another administrator's doing.
pub fn FakeManager.drain_by_hand(edit self, name: Str) {
  @catch_up()
  edit host = find(edit @hosts, name)
  host.drained_at = Clock.monotonic()
  host.is_drained_by_hand = true
}

pub fn FakeManager.undrain_by_hand(edit self, name: Str) {
  @catch_up()
  find(edit @hosts, name).is_drained_by_hand = false
  _ = @undrain(name, Clock.monotonic())
}

pub fn FakeManager.reboot_by_hand(edit self, name: Str) {
  find(edit @hosts, name).rebooted_at = Clock.monotonic()
  @rebooted.push(name)
}

// A machine that has rebooted starts again, so quickly that only its counter shows it.
pub fn FakeManager.restart(edit self, name: Str) { find(edit @hosts, name).restarts += 1 }

pub fn FakeManager.remove_member(edit self, name: Str, service: Str) {
  find(edit @hosts, name).services.retain(hosted => hosted != service)
}

// A drain of the machine moves its member, if the other machine is working and has none.
pub fn FakeManager.move_on_drain(edit self, name: Str, service: Str, to: Str) {
  find(edit @hosts, name).move_on_drain = Move { service, to }
}

pub fn FakeManager.out_of_service(self) -> List<Text> {
  @hosts.filter_map((name, host) => if host.drained_at is none { none } else { Text(name) })
}

fn find(hosts: Map<Text, Host>, name: Str) -> edit Host {
  hosts.get(name) else panic("no host {name}")
}

fn FakeManager.others_working(self, service: Text, name: Str, now: MonotonicTime) -> Int {
  @hosts.count(
    (other, host) => other != name and host.services.has(service) and host.is_working(now)
  )
}

fn FakeManager.expect_to_spare(self, name: Str, now: MonotonicTime) {
  for service in find(@hosts, name).services {
    others = @others_working(service, name, now)
    expect @minimums.get(service) is some(minimum) and others >= minimum
  }
}

fn FakeManager.report(self, now: MonotonicTime) -> Report {
  var machines = Map<Text, Machine>()
  for name, host in @hosts {
    listed: Machine? = if @is_terse { host.seen_tersely(now) } else { host.seen(now) }
    var seen = listed else continue
    if @drains_the_dead and host.is_dead(now) { seen.drain = :drained }
    machines[name] = seen
  }

  is_leaderless = @leaderless_until is some(end) and now < end
  Report { machines, leaders: if is_leaderless { Map() } else { @leaders } }
}

fn FakeManager.hand_over(edit self, request: PeerRequest, now: MonotonicTime) -> Int {
  (service, to) = (request.text_at("service"), request.text_at("to"))
  if @leaders.get(service) != request.text_at("from") { return 409 }
  expect find(@hosts, to).services.has(service) and find(@hosts, to).is_working(now)
  if find(@hosts, to).fault == :refuses_to_lead { return 409 }
  @leaders[service] = to
  200
}

fn FakeManager.drain(edit self, name: Str, now: MonotonicTime) -> Int {
  @expect_to_spare(name, now)
  expect not @rebooted.has(Text(name)) and not find(@hosts, name).is_drained_by_hand
  if find(@hosts, name).fault == :refuses_drain { return 409 }
  begins_at = now + @drain_delay
  if find(@hosts, name).drained_at is none { find(edit @hosts, name).drained_at = begins_at }
  @move_member(name, now)
  202
}

fn FakeManager.move_member(edit self, name: Str, now: MonotonicTime) {
  Move { service, to } = copy find(@hosts, name).move_on_drain else return
  has_room = find(@hosts, to).is_working(now) and not find(@hosts, to).services.has(service)
  if has_room and find(@hosts, name).services.has(service) {
    @remove_member(name, service)
    find(edit @hosts, to).services.push(service)
  }
}

fn FakeManager.undrain(edit self, name: Str, now: MonotonicTime) -> Int {
  edit host = find(edit @hosts, name)
  expect not host.is_drained_by_hand
  if host.refuses_undrains { return 403 }
  if host.drained_at is some(at) and at > now { return 200 }
  if host.drained_at is not none { host.undrained_at = now }
  host.drained_at = none
  200
}

fn FakeManager.reboot(edit self, name: Text, boot: Int, now: MonotonicTime) -> Int {
  expect boot == 7 and not @rebooted.has(name)
  expect find(@hosts, name).seen(now).drain == :drained
    and not find(@hosts, name).is_drained_by_hand
  @expect_to_spare(name, now)
  for service, leader in @leaders {
    expect leader != name or @others_working(service, name, now) == 0
  }

  @reboots_asked_at.push(now)
  edit host = find(edit @hosts, name)
  if host.fault == :refuses_reboot { return 403 }
  if host.fault is some(:holds_reboot_request | :loses_reboot_request) {
    return if host.fault.take() == :holds_reboot_request { 504 } else { no_response }
  }

  host.rebooted_at = if host.fault == :lingers { now + lingers_for } else { now }
  @rebooted.push(name)
  if host.fault == :loses_reboot_reply { no_response } else { 202 }
}

fn machine_of(request: PeerRequest) -> Text {
  request.text_at(if request.route[1] == "handover" { "from" } else { "machine" })
}

fn FakeManager.act(edit self, request: PeerRequest, now: MonotonicTime) -> Int {
  match request.route {
    ["POST", "handover"] => @hand_over(request, now)
    ["POST", "drain"] => @drain(machine_of(request), now)
    ["POST", "undrain"] => @undrain(machine_of(request), now)
    ["POST", "reboot"] => @reboot(machine_of(request), request.int_at("boot"), now)
    else => 404
  }
}

// Acts on each deferred request that has come due, as of the time when it did.
fn FakeManager.catch_up(edit self) {
  while @deferred.find_min_by(next => next.due) is some(at) {
    if @deferred[at].due > Clock.monotonic() { return }
    next = @deferred.remove(at)
    _ = @act(next.request, next.due)
  }
}

fn FakeManager.has_deferred(self, action: Str, name: Str) -> Bool {
  @deferred.any(next => next.request.route[1] == action and machine_of(next.request) == name)
}

fn FakeManager.receive(edit self, request: PeerRequest, now: MonotonicTime) -> Int {
  (action, name) = (request.route[1], machine_of(request))
  if action == "drain" { expect not @has_deferred("undrain", name) }
  if action == "handover" { @hide_leaders(@election_time) }
  edit script = @handlings.get((action, name)) else return @act(request, now)
  handling = if script.size > 1 { script.remove(0) } else { script[0] }
  if handling.acts_after is some(delay) { @deferred.push(Deferred { request, due: now + delay }) }
  handling.status
}

pub FakeManager is Peers {
  fn respond(edit self, request: PeerRequest) -> FakeResponse {
    now = Clock.monotonic()  // `request.at` would follow jumps in the administrator's date.
    @catch_up()
    if request.route == ["GET", "fleet"] {
      // A cached report could allow a reboot that's no longer safe.
      expect request.header("cache-control") == "no-cache"
      return FakeResponse { body: json.encode(@report(now)), delay_ms: @report_delay.ms() }
    }

    status = @receive(request, now)
    if status is 200..=299 and @replies.get(request.route[1]) is some(reply) { return reply }
    FakeResponse { status }
  }
}
