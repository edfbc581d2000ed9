import ./campaign { Event }
import ./samples { change_machine, situation_of }

// A run that begins at 0s, with the default time limits.
data Trial { situation: Situation, pacing: Pacing }

fn trial_of(layout: Str, events: [Event]) -> Trial {
  var situation = situation_of(layout, [("db", 2)])
  pacing = Pacing.new(situation.policy, situation.campaign)
  for event in events { situation.campaign.record("a", event) }
  if events.has(:ask_drain) {
    change_machine(edit situation.report, "a", a => a.drain = :drained)
  }

  var trial = Trial { situation, pacing }
  trial.pacing.follow(trial.situation.campaign, 0s)
  trial
}

fn Trial.at(self, now: Duration) -> Step { next_step(@situation, @pacing, now) }

// Expects a to fail at this time, and records that.
fn Trial.expect_overdue(edit self, now: Duration) {
  expect @at(now) == :mark_overdue("a")
  @situation.campaign.mark_overdue("a")
}

fn Trial.sent(edit self, request: Request, is_accepted: Bool, now: Duration) {
  @pacing.watch("a").note_request(request, is_accepted, @situation.policy, now)
}

const three = "a:db b:db c:db"

test "a machine is chosen, drained and then rebooted" {
  expect trial_of(three, []).at(0s) == :start_wave(["a"])
  expect trial_of(three, [:join_wave]).at(0s) == :send("a", :drain)
  expect trial_of(three, [:join_wave, :ask_drain]).at(0s) == :send("a", :reboot)
}

test "a handover that doesn't work is tried with each successor, and then given up" {
  var trial = trial_of("a:db* b:db c:db", [:join_wave])
  for i, to in ["b", "c", "b"] {
    expect trial.at(30s * i) == :send("a", :hand_over("db", to))
    trial.sent(:hand_over("db", to), true, 30s * i)
    expect trial.at(30s * i + 29s) == :wait
  }

  expect trial.at(5m) == :leave_wave("a", "it didn't hand over db in time")
}

test "a handover prefers a machine that's back, unless it has failed" {
  var trial = trial_of("a:db* b:db c:db d:db", [:join_wave])
  for boot in [8, 9] {
    change_machine(edit trial.situation.report, "c", c => c.boot = boot)
    change_machine(edit trial.situation.report, "d", d => d.boot = 8)
    trial.situation.campaign.observe(trial.situation.report, [])
    expect trial.at(0s) == :send("a", :hand_over("db", if boot == 8 { "c" } else { "d" }))
  }
}

test "a machine isn't drained if another member fails after the wave was formed" {
  var trial = trial_of(three, [:join_wave])
  change_machine(edit trial.situation.report, "c", c => c.is_up = false)
  expect trial.at(0s) == :leave_wave("a", "db needs 2 members and would have 1 (c is down)")
}

test "a drained machine leaves its wave if another member fails first" {
  var trial = trial_of(three, [:join_wave, :ask_drain])
  change_machine(edit trial.situation.report, "c", c => c.is_up = false)
  expect trial.at(0s) == :leave_wave("a", "db needs 2 members and would have 1 (c is down)")
}

test "a leader with no successor waits for the rest of its wave to drain or to leave" {
  var trial = trial_of("a:db* b:db", [:join_wave, :ask_drain])
  trial.situation.policy.minimums["db"] = 0
  trial.situation.campaign.record("b", :join_wave)
  expect trial.at(each(0s, 5m)) == :send("b", :drain)

  if each(false, true) {
    trial.situation.campaign.record("b", :leave_wave)
    expect trial.at(0s) == :send("a", :hand_over("db", "b"))
  } else {
    trial.situation.campaign.record("b", :ask_drain)
    expect trial.at(0s) == :send("b", :drain)
    change_machine(edit trial.situation.report, "b", b => b.drain = :draining)
    expect trial.at(0s) == :send("a", :reboot)
  }
}

test "a leader waits for a healthy member's machine to be back, and hands over even if it's overdue" {
  var trial = trial_of("a:db* b:db,web", [:join_wave, :ask_drain])
  trial.situation.policy.minimums["db"] = 0
  change_machine(edit trial.situation.report, "b", b => {
    b.boot = 8
    b.services["web"] = :unhealthy
  })

  trial.situation.campaign.observe(trial.situation.report, [])
  expect trial.at(5m) == :wait

  trial.situation.campaign.mark_overdue("b")
  expect trial.at(10m) == :send("a", :hand_over("db", "b"))
}

test "nothing overtakes a request that went unanswered, in this run or the last" {
  var trial = trial_of(three, [:join_wave, :ask_drain, :leave_wave])
  if each(true, false) {
    trial.sent(:undrain, false, 0s)
  } else {
    trial.pacing = Pacing.new(trial.situation.policy, trial.situation.campaign)
  }

  expect trial.at(29s) == :wait and trial.at(30s) == :send("a", :undrain)
}

type WithinRequestTime = Int where 0 <= it < 30

test "nothing overtakes a request that may still take effect, whatever happens to the fleet" (
  seconds: WithinRequestTime,
  is_accepted: Bool,
  are_up: [Bool; 3],
) {
  var trial = trial_of("a:db* b:db c:db", [:join_wave])
  request = each(Request.hand_over("db", "b"), :drain, :undrain)
  if request is not :hand_over(_, _) {
    trial.situation.report.leaders["db"] = "b"
    trial.situation.campaign.record("a", :ask_drain)
  }

  if request == :undrain {
    change_machine(edit trial.situation.report, "a", a => a.drain = :drained)
    trial.situation.campaign.record("a", :leave_wave)
    if is_accepted { trial.situation.campaign.record("a", :undrained) }
  }

  trial.sent(request, is_accepted, 0s)
  trial.pacing.follow(trial.situation.campaign, 0s)
  for i, name in ["a", "b", "c"] {
    change_machine(edit trial.situation.report, name, seen => seen.is_up = are_up[i])
  }

  expect trial.at(1s * seconds) == :wait
  expect trial.at(30s) != :wait
}

test "an unanswered reboot becomes overdue, and the next wave goes ahead without it" {
  var trial = trial_of("a:db b:db c:db d:db", [:join_wave, :ask_drain, :ask_reboot])
  expect trial.at(629s) == :wait
  now = each(630s, 1000h)
  trial.expect_overdue(now)
  expect trial.at(now) == :start_wave(["b"])
}

test "if the server checks `boot`, an unanswered reboot is asked for again once it's overdue" {
  var trial = trial_of(three, [:join_wave, :ask_drain, :ask_reboot])
  trial.situation.policy.server_checks_boot = true
  for due in [630s, 1260s] {
    expect trial.at(due - 1s) == :wait and trial.at(due) == :send("a", :reboot)
    trial.sent(:reboot, false, due)
  }

  trial.expect_overdue(1h)
  expect trial.at(1h) == :idle
}

test "a reboot isn't asked for again if it was accepted, may be going on, or is no longer safe" {
  var trial = trial_of(three, [:join_wave, :ask_drain, :ask_reboot])
  trial.situation.policy.server_checks_boot = each(false, true)
  match each(0..3) {
    0 => trial.situation.campaign.record("a", :reboot_accepted)
    1 => change_machine(edit trial.situation.report, "a", a => a.is_up = false)
    else => change_machine(edit trial.situation.report, "b", b => b.is_up = false)
  }

  trial.pacing.follow(trial.situation.campaign, 0s)
  trial.expect_overdue(1h)
  expect trial.at(1h) == :idle
}

test "the next wave goes ahead without a machine that is overdue" {
  var trial =
    trial_of("a:db b:db c:db d:db", [:join_wave, :ask_drain, :ask_reboot, :reboot_accepted])
  expect trial.at(599s) == :wait
  trial.expect_overdue(600s)
  expect trial.at(600s) == :start_wave(["b"])
}

// Takes in a report of a on this boot counter, as a run does, and returns the next step.
fn Trial.with_a_on(edit self, boot: Int, now: Duration) -> Step {
  change_machine(edit @situation.report, "a", a => a.boot = boot)
  @situation.campaign.observe(@situation.report, [])
  @pacing.follow_soaks(@situation, 0s, now)
  for name in @pacing.soaked(@situation, now) { @situation.campaign.pass(name) }
  @at(now)
}

test "a run waits for a machine's first soak and one fresh one, and a later one can still pass" {
  var trial = trial_of(three, [])
  trial.situation.policy.soak_seconds = 10
  expect trial.with_a_on(8, 0s) == :wait and trial.with_a_on(8, 9s) == :wait
  expect trial.with_a_on(9, 10s) == :wait and trial.with_a_on(9, 19s) == :wait
  if each(false, true) { expect trial.with_a_on(9, 20s) == :start_wave(["b"]) }

  for now in [21s, 30s, 31s] {
    expect trial.with_a_on(10, now) == :start_wave(["b"])
    expect trial.situation.is_soaking("a") == (now < 31s)
  }
}

test "a machine is found overdue before a request is made for any other" {
  var trial = trial_of("a:db b:db c:db d:db", [:join_wave, :ask_drain])
  for event in [Event.join_wave, :ask_drain, :ask_reboot, :reboot_accepted] {
    trial.situation.campaign.record("b", event)
  }

  trial.pacing.follow(trial.situation.campaign, 0s)
  expect trial.at(599s) == :send("a", :reboot) and trial.at(600s) == :mark_overdue("b")
}

// Makes d fail, where no failure is allowed.
fn Trial.halt(edit self) {
  @situation.policy.max_failures = 0
  for event in [Event.join_wave, :ask_drain, :ask_reboot, :reboot_accepted] {
    @situation.campaign.record("d", event)
  }

  @situation.campaign.mark_overdue("d")
  @pacing.follow(@situation.campaign, 0s)
}

test "a halt allows no wave, handover, drain or reboot" {
  count = each(0..3)
  events = [Event.join_wave, :ask_drain]
  var trial = trial_of(each("a:db b:db c:db d:db", "a:db* b:db c:db d:db"), events[..count])
  trial.halt()
  expect trial.at(1h) == if count == 0 { :idle } else { :stand_down("a", "the campaign is halted") }
}

test "a halt allows no repeat of a reboot, so that machine fails too, and stays drained" {
  var trial = trial_of("a:db b:db c:db d:db", [:join_wave, :ask_drain, :ask_reboot])
  trial.situation.policy.server_checks_boot = true
  trial.halt()
  expect trial.at(629s) == :wait
  trial.expect_overdue(630s)
  expect trial.at(630s) == :idle
}

test "a machine that has rebooted is undrained during a halt" {
  var trial = trial_of("a:db b:db c:db d:db", [:join_wave, :ask_drain, :ask_reboot])
  trial.halt()
  expect trial.with_a_on(8, 0s) == :send("a", :undrain)
}
