// Machines that fail, or won't cooperate.
import server/scenarios { CommandResult, HostProcess, Peers, becomes_true, wait }
import ./draws { Few }
import ./fake_manager { FakeManager, Fault, acts, ignores, no_response }
import ./harness {
  await_line, change_policy, db_and_web, expect_all_done, expect_ending, finish, kill, launch,
  no_machines, not_started, one_at_a_time, read_log, rollboot, six_web, wave_lines, with_fleet,
}

with scenarios
with Peers = FakeManager.new()

// ## Before they're back

test "later waves shrink when a machine doesn't come back" {
  with_fleet("a:web b:web c:web d:web", [("web", 2)], () => {
    Peers.set_fault("a", :never_boots)
    run = rollboot("start")
    expect wave_lines(run) == ["wave 1: a b", "wave 2: c", "wave 3: d"]
    expect_ending(run, 1, [
      "rebooted and back: 3 of 4",
      "a: its reboot was accepted, and it's down",
    ])
  })
}

test "an unhealthy machine isn't back, and blocks its service until it's mended" {
  with_fleet(db_and_web, [("db", 2), ("web", 1)], () => {
    Peers.set_fault("b", :never_recovers)
    expect_ending(rollboot("start"), 1, [
      "rebooted and back: 2 of 5",
      "a: blocked: db needs 2 members and would have 1 (b isn't back)",
      "b: it has rebooted, but db isn't healthy",
      "c: blocked: db needs 2 members and would have 1 (b isn't back)",
    ])

    Peers.set_fault("b", none)
    expect rollboot("resume").exit_code == 0
    expect_all_done(5)
  })
}

test "a machine is put back unrebooted if another member dies during its drain" {
  with_fleet("a:db b:db c:db", [("db", 2)], () => {
    process = launch("start")
    wait(1s)
    Peers.set_fault("c", :dead)
    expect finish(process).exit_code == 1
    expect process.stdout()
      .contains("a: left the wave: db needs 2 members and would have 1 (c is down)\n")
    expect_all_done(0)
  })
}

test "a machine that won't cooperate is set aside, and the others go on" {
  with_fleet(db_and_web, [("db", 2), ("web", 1)], () => {
    reason = match each(0..3) {
      0 => {
        Peers.set_fault("b", :never_drains)
        "it didn't drain in time"
      }
      1 => {
        Peers.handle(:drain, "b", [ignores(409)])
        "the management server refused to drain it"
      }
      else => {
        Peers.handle(:reboot, "b", [ignores(403)])
        "the management server refused to reboot it"
      }
    }

    expect_ending(rollboot("start"), 1, ["rebooted and back: 4 of 5", "b: set aside: {reason}"])
    expect_all_done(4)
  })
}

test "a machine that's overdue fails once, and passes when it returns in a later run" {
  with_fleet("a:db", [("db", 0)], () => {
    match each(0..4) {
      0 => Peers.set_fault("a", :never_boots)
      1 => Peers.set_fault("a", :never_recovers)
      2 => Peers.handle(:reboot, "a", [ignores(504), acts()])
      else => Peers.handle(:undrain, "a", [ignores(403)])
    }

    expect rollboot("start").stdout.count("a: has failed: it's overdue\n") == 1
    again = rollboot("resume")
    expect again.exit_code == 1 and not again.stdout.contains("has failed")

    Peers.handle(:undrain, "a", [acts()])
    Peers.set_fault("a", none)
    if Peers.rebooted.is_empty() { Peers.reboot_by_hand("a") }
    expect_ending(rollboot("resume"), 0, ["a: has passed", "rebooted and back: 1 of 1"])
  })
}

// ## After they're back

test "a machine that dies after it was back isn't counted, even with no soak or limit on failures" {
  with_fleet(six_web, [("web", 1)], () => {
    process = launch("start")
    expect becomes_true(1m, () => Peers.rebooted.has("f"))
    Peers.set_fault("a", :dead)
    run = finish(process)
    expect wave_lines(run) == ["wave 1: a b c d e", "wave 2: f"]
    expect_ending(run, 1, ["rebooted and back: 5 of 6", "a: it was back, but it's down"])

    failure = "a: has failed: it was back, but it's down\n"
    expect run.stdout.count(failure) == 1
    expect read_log().contains(failure)

    Peers.set_fault("a", none)
    expect rollboot("resume")
      == CommandResult { stdout: "a: has passed\nrebooted and back: 6 of 6\n" }
    expect_all_done(6)
  })
}

test "with no soak, a machine that has restarted and is well passes again at once" {
  with_fleet("a:db", [("db", 0)], () => {
    expect rollboot("start").exit_code == 0
    Peers.restart("a")
    expect rollboot("status").exit_code == 0
    expected = "a: has failed: it was back, but it restarted\na: has passed\n"
    expect rollboot("resume") == CommandResult { stdout: expected + "rebooted and back: 1 of 1\n" }
  })
}

test "status goes by how the machines are now, and excuses one that someone else has drained" {
  with_fleet("a:db", [("db", 0)], () => {
    expect rollboot("start").exit_code == 0
    Peers.set_fault("a", :never_recovers)
    expect rollboot("status") == CommandResult {
      exit_code: 1,
      stdout: "rebooted and back: 0 of 1\na: it was back, but db isn't healthy\n",
    }

    Peers.drain_by_hand("a")
    for run in [rollboot("status"), rollboot("resume")] {
      expect run == CommandResult { stdout: "rebooted and back: 1 of 1\n" }
    }
  })
}

// Returns when a has passed, and b has begun to drain.
fn start_until_b_drains() -> HostProcess {
  change_policy(rules => rules.max_failures = 0)
  Peers.drain_the_dead()
  Peers.slow_drain("b", 3s)
  process = launch("start")
  await_line(process, "b: drain accepted")
  process
}

test "a passed machine fails if it's first shown drained when it's down" {
  with_fleet("a:web b:web c:web", [("web", 1)], () => {
    change_policy(one_at_a_time)
    process = start_until_b_drains()
    Peers.set_fault("a", :dead)
    standing: List<Text> = [
      "rebooted and back: 0 of 3",
      "halted: 1 failed, 0 allowed (a)",
      "a: it was back, but it's down",
    ]
    expect_ending(finish(process), 1, standing + not_started("b c"))
    expect_all_done(1)
  })
}

test "a passed machine that was shown up and drained is excused when it's down, even after a kill" {
  with_fleet("a:web b:web c:web", [("web", 1)], () => {
    change_policy(one_at_a_time)
    process = start_until_b_drains()
    Peers.drain_by_hand("a")
    wait(5s)
    Peers.set_fault("a", :dead)
    if each(false, true) { kill(process) } else { expect finish(process).exit_code == 0 }
    wait(1m)
    for run in [rollboot("status"), rollboot("release")] { expect not run.stdout.contains("a: ") }
    expect_ending(rollboot("resume"), 0, ["rebooted and back: 3 of 3"])
  })
}

// ## Any small fleet

data DrawnHost { hosts_db: Bool, hosts_web: Bool, trouble: Trouble? }
type Trouble = machine(Fault) | request(Mishap)

type Mishap =
  | refuses_to_lead
  | refuses_drain
  | refuses_reboot
  | holds_reboot
  | loses_reboot
  | loses_reboot_reply

fn DrawnHost.has(self, fault: Fault) -> Bool { @trouble == :machine(fault) }

fn cause(trouble: Trouble, name: Str) {
  match trouble {
    :machine(fault) => Peers.set_fault(name, fault)
    :request(:refuses_to_lead) => Peers.handle(:handover, name, [ignores(409)])
    :request(:refuses_drain) => Peers.handle(:drain, name, [ignores(409)])
    :request(:refuses_reboot) => Peers.handle(:reboot, name, [ignores(403)])
    :request(:holds_reboot) => Peers.handle(:reboot, name, [ignores(504), acts()])
    :request(:loses_reboot) => Peers.handle(:reboot, name, [ignores(no_response), acts()])
    :request(:loses_reboot_reply) => Peers.handle(:reboot, name, [acts(status: no_response)])
  }
}

// The fake checks the rules at each request, so this only has to look at the ending.
test "any small fleet is rebooted safely, and every machine that's left is explained" (
  hosts: [DrawnHost; 5],
  db: Few,
  web: Few,
  is_terse: Bool,
  checks_boot: Bool,
) {
  var entries = List<Text>()
  for i, host in hosts {
    var services = List<Text>()
    if host.hosts_db { services.push("db*") }
    if host.hosts_web { services.push("web*") }
    entries.push(if services.is_empty() { "m{i}" } else { "m{i}:{services.join(",")}" })
  }

  with_fleet(entries.join(" "), [("db", db), ("web", web)], () => {
    change_policy(rules => rules.server_checks_boot = checks_boot)
    if is_terse { Peers.be_terse() }
    for i, host in hosts {
      if host.trouble is some(trouble) { cause(trouble, "m{i}") }
    }

    run = rollboot("start")
    if is_terse and hosts.all(host => host.has(:dead)) {
      expect run == CommandResult { exit_code: 2, stderr: no_machines }
      return
    }

    var left = List<Text>()
    for i, host in hosts {
      stays_ill = host.has(:never_recovers) and (host.hosts_db or host.hosts_web)
      is_back = Peers.rebooted.has("m{i}") and not host.has(:never_boots) and not stays_ill
      is_in_campaign = not (is_terse and host.has(:dead))
      if is_in_campaign and not is_back { left.push("m{i}: …") }
    }

    expect_ending(run, if left.is_empty() { 0 } else { 1 }, [Text("rebooted and back: …")] + left)
  })
}
