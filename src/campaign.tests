import ./samples { change_machine, fleet_of }

const layout = "a:db,web b:db"

// A campaign in which a has been asked to reboot, and no answer has come.
fn with_a_asked() -> Campaign {
  var campaign = Campaign.new(fleet_of(layout))
  for event in [Event.join_wave, :ask_drain, :settled, :ask_reboot] { campaign.record("a", event) }
  campaign
}

fn after_a_rebooted() -> Report {
  var report = fleet_of(layout)
  change_machine(edit report, "a", a => a.boot = 8)
  report
}

test "only a higher boot counter settles an unanswered request" {
  var campaign = with_a_asked(), report = fleet_of(layout)
  change_machine(edit report, "a", a => a.boot = each(6, 7))
  campaign.observe(report, [])
  expect campaign.stage("a") == :asked

  campaign.see_a(a => a.drain = :drained)
  expect campaign.stage("a") == :booted
}

test "a machine is back once it's in service, with every service that it had healthy" {
  var campaign = with_a_asked(), ailing = after_a_rebooted()
  campaign.see_a(a => a.drain = :drained)
  campaign.record("a", :undrained)

  change_machine(edit ailing, "a", a => match each(0..7) {
    0 => a.is_up = false
    1 => a.drain = :drained
    2 => a.boot = 7
    3 => a.services["web"] = :unhealthy
    4 => a.services["web"] = :unknown
    5 => a.services["new"] = :unhealthy
    else => a.services = Map()
  })

  campaign.observe(ailing, [])
  expect campaign.stage("a") == :recovering

  var mended = after_a_rebooted()
  if ailing.machines.get("a") is some(seen) and seen.services.has("new") {
    change_machine(edit mended, "a", a => a.services["new"] = :healthy)
  }

  campaign.observe(mended, [])
  expect campaign.stage("a") == :soaking and not campaign.is_complete()
}

test "a machine that rebooted by itself needs no second reboot" {
  var campaign = Campaign.new(fleet_of(layout))
  campaign.observe(after_a_rebooted(), [])
  expect campaign.stage("a") == :soaking and campaign.stage("b") == :waiting
}

test "a machine that reboots by itself is held for as long as its drain may still take effect" {
  var campaign = Campaign.new(fleet_of(layout))
  for event in [Event.join_wave, :ask_drain] { campaign.record("a", event) }
  campaign.observe(after_a_rebooted(), [])
  expect campaign.stage("a") == :booted

  campaign.record("a", :settled)
  campaign.observe(after_a_rebooted(), [])
  expect campaign.stage("a") == :soaking
}

test "a member that drops out before the machine's turn is waited for, even if another appears" {
  var campaign = Campaign.new(fleet_of(layout))
  campaign.observe(fleet_of("a:db b:db,web c:web"), [])
  expect campaign.stage("c") is none
  expect_to_wait_for_web(campaign)
}

test "a member that's missing while its machine is down or drained is still waited for" {
  var campaign = Campaign.new(fleet_of(layout)), away = fleet_of("a b:db")
  if each(false, true) { campaign.record("a", :join_wave) }
  match each(0..4) {
    0 => change_machine(edit away, "a", a => a.is_up = false)
    1 => change_machine(edit away, "a", a => a.drain = :draining)
    2 => change_machine(edit away, "a", a => a.drain = :drained)
    else => away = fleet_of("b:db")
  }

  campaign.observe(away, [])
  expect_to_wait_for_web(campaign)
}

test "a member that arrives before the machine's drain is waited for" {
  var campaign = Campaign.new(fleet_of("a:db b:db"))
  if each(false, true) { campaign.record("a", :join_wave) }
  campaign.observe(fleet_of(layout), [])
  expect_to_wait_for_web(campaign)
}

test "a member that's first listed after the reboot is waited for" {
  var campaign = Campaign.new(fleet_of("a:db b:db")), ailing = after_a_rebooted()
  change_machine(edit ailing, "a", a => a.services["web"] = :unhealthy)
  campaign.observe(ailing, [])
  expect_to_wait_for_web(campaign)
}

test "after a drain that was called off, members are noted and none is forgotten" {
  (before, after) = each((layout, "a b:db"), ("a:db b:db", "a:web b:db"))
  var campaign = Campaign.new(fleet_of(before))
  for event in [Event.join_wave, :ask_drain, :leave_wave, :undrained] {
    campaign.record("a", event)
  }

  for _ in 0..2 { campaign.observe(fleet_of(after), []) }
  expect campaign.machines.get("a")?.services == ["db", "web"]
  expect_to_wait_for_web(campaign)
}

type Absence = unlisted | down | draining | drained
data Sighting { absence: Absence?, lists_web: Bool }

fn Sighting.report(self) -> Report {
  var report = fleet_of(if @lists_web { layout } else { "a:db b:db" })
  match @absence {
    some(:unlisted) => report = fleet_of("b:db")
    some(:down) => change_machine(edit report, "a", a => a.is_up = false)
    some(:draining) => change_machine(edit report, "a", a => a.drain = :draining)
    some(:drained) => change_machine(edit report, "a", a => a.drain = :drained)
    none => {}
  }

  report
}

test "no report makes a machine's member forgotten once the machine has been away" (
  absence: Absence,
  is_at_start: Bool,
  later: List<Sighting>,
) {
  away = Sighting { absence, lists_web: true }.report()
  var campaign = Campaign.new(fleet_of(layout))
  campaign.observe(away, [])
  if is_at_start and absence != :unlisted { campaign = Campaign.new(away) }

  for sighting in later { campaign.observe(sighting.report(), []) }
  expect_to_wait_for_web(campaign)
}

test "a movable member has moved once its machine is at work without it, until it's listed again" (
  sightings: List<Sighting>,
) {
  var campaign = Campaign.new(fleet_of(layout))
  for sighting in sightings { campaign.observe(sighting.report(), ["web"]) }
  latest = sightings.last_where(
    sighting => sighting.absence is none or (sighting.lists_web and sighting.absence != :unlisted)
  )
  progress = campaign.machines.get("a") else panic("it's in the layout")
  expect progress.hosts("web", ["web"]) == (latest?.lists_web else true)

  // The next run's file doesn't call it movable.
  expect_to_wait_for_web(campaign)
}

test "a movable member has to be healthy for as long as it's listed" {
  var campaign = Campaign.new(fleet_of(layout)), report = after_a_rebooted()
  if each(false, true) { campaign.observe(fleet_of("a:db b:db"), ["web"]) }
  change_machine(edit report, "a", a => a.services["web"] = each(:unhealthy, :unknown))
  campaign.observe(report, ["web"])
  expect campaign.stage("a") == :recovering

  change_machine(edit report, "a", a => a.services.retain((service, _) => service != "web"))
  campaign.observe(report, ["web"])
  expect campaign.stage("a") == :soaking
}

// Reboots a, which returns without its member of web at first.
fn expect_to_wait_for_web(take campaign: Campaign) {
  var without_web = fleet_of("a:db b:db")
  change_machine(edit without_web, "a", a => a.boot = 8)
  campaign.observe(without_web, [])
  expect campaign.stage("a") == :recovering

  campaign.observe(after_a_rebooted(), [])
  expect campaign.stage("a") == :soaking
}

// ## After a machine is back

fn with_a_back(has_passed: Bool) -> Campaign {
  var campaign = Campaign.new(fleet_of(layout))
  campaign.observe(after_a_rebooted(), [])
  if has_passed { campaign.pass("a") }
  campaign
}

fn Campaign.see_a(edit self, change: fn(edit Machine)) {
  var report = after_a_rebooted()
  change_machine(edit report, "a", change)
  @observe(report, [])
}

fn Campaign.failure_of_a(self) -> Failure? { @machines.get("a")?.failure }

test "a machine that has been back fails if it's unwell or restarts, until it passes afresh" {
  var campaign = with_a_back(each(false, true))
  cause = each(
    Failure.restarted,
    :unwell(:unlisted),
    :unwell(:down),
    :unwell(:members(["web"], ["db"])),
    :unwell(:old_counter),
  )
  match cause {
    :restarted => campaign.see_a(a => a.boot = 9)
    :unwell(:unlisted) => campaign.observe(fleet_of("b:db"), [])
    :unwell(:members(_, _)) => campaign.see_a(a => a.services = Map.of_pairs([("db", :unknown)]))
    :unwell(:old_counter) => campaign.see_a(a => a.boot = 7)
    else => campaign.see_a(a => a.is_up = false)
  }

  campaign.observe(after_a_rebooted(), [])
  expect campaign.failure_of_a() == cause

  campaign.pass("a")
  expect campaign.failure_of_a() is none and campaign.stage("a") == :passed
}

test "someone else's drain excuses a machine that has passed, and its restart, but no other" {
  has_passed = each(false, true)
  var campaign = with_a_back(has_passed)
  campaign.see_a(a => a.drain = :draining)
  campaign.see_a(a => {
    a.drain = each(:draining, :drained)
    a.is_up = false
  })

  campaign.see_a(a => {
    a.drain = :drained
    a.boot = 9
  })

  campaign.see_a(a => a.boot = 9)
  expect campaign.failure_of_a() == if has_passed { none } else { Failure.restarted }
}

data Look { is_up: Bool, drain: fleet.Drain }

test "a passed machine fails just if it's down under no drain that began while it was up" (
  looks: List<Look>,
) {
  var campaign = with_a_back(true), has_died = false
  for at, look in looks {
    in_service_at = looks[..at].find_last_where(earlier => earlier.drain == :in_service) else -1
    first_drained = looks[in_service_at + 1]
    if not look.is_up and (look.drain == :in_service or not first_drained.is_up) { has_died = true }

    // Each report may be another command's.
    campaign = json.decode_saved<Campaign>(json.encode(campaign))
    campaign.see_a(a => a = Machine { ..a, is_up: look.is_up, drain: look.drain })
    expect (campaign.failure_of_a() is not none) == has_died
  }
}

test "a drain doesn't end a failure" {
  var campaign = with_a_back(true)
  campaign.see_a(a => a.is_up = false)
  campaign.see_a(a => a.drain = :drained)
  expect campaign.failure_of_a() == :unwell(:down)
}

test "a machine that an older campaign saved as back has passed, on the counter that it now has" {
  saved = `{"machines": {"a": {"boot": 7, "services": ["db"], "stage": "back"}}}`
  var campaign = json.decode_saved<Campaign>(saved)
  campaign.see_a(a => a.boot = 12)
  expect campaign.is_complete()

  campaign.see_a(a => a.boot = 13)
  expect campaign.failure_of_a() == :restarted and not campaign.is_complete()
}

// ## Saving

test "a campaign reads back as it was saved" (campaign: Campaign) {
  expect json.decode_saved<Campaign>(json.encode(campaign)) == campaign
}

test "a campaign that the first version saved can still be read" {
  saved = `{"machines": {"a": {"boot": 7, "services": ["db"], "stage": "asked"}}}`
  expect json.decode_saved<Campaign>(saved).machines.get("a")
    == Progress { boot: 7, services: ["db"], stage: :asked }
}

test "a campaign that the second version saved can still be read" {
  saved =
    `{"machines": {"a": {"boot": 7, "services": [], "stage": "waiting", "was_undrained": true}}}`
  expect json.decode_saved<Campaign>(saved).machines.get("a") == Progress { boot: 7, services: [] }
}

test "stages are saved under their first names" {
  expect json.encode(Stage.backing_out) == `"releasing"` and json.encode(Stage.passed) == `"back"`
}

test "an older campaign's stages say what may be in flight" {
  (stage, in_flight) = each(("draining", InFlight.drain), ("releasing", InFlight.undrain))
  saved = `{"machines": {"a": {"boot": 7, "services": [], "stage": "` + stage + `"}}}`
  expect json.decode_saved<Campaign>(saved).in_flight("a") == in_flight
}
