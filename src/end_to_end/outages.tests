// A server, a network and a disk that fail.
import server/scenarios { Peers, set_disk_fault, set_peer, wait }
import ./fake_manager { Action, FakeManager, acts, ignores, no_response }
import ./harness {
  await_line, change_policy, db_and_web, expect_all_done, expect_ending, finish, kill_after, launch,
  read_log, rollboot, start_or_resume, with_fleet,
}

with scenarios
with Peers = FakeManager.new()

test "whatever fails, each machine is rebooted once and no minimum is broken" {
  set_time_limit(120s)
  with_fleet("a:db* b:db", [("db", 1)], () => {
    change_policy(rules => rules.server_checks_boot = true)
    _ = simulate(() => rollboot("start"))
    expect rollboot(start_or_resume()).exit_code == 0
    expect_all_done(2)
  })
}

type Lifetime = Int where 1 <= it <= 90

test "a campaign gets through a flaky server and repeated kills" (kills: [Lifetime; 3]) {
  set_time_limit(120s)
  with_fleet("a:db*,web b:db c:db,web*", [("db", 2), ("web", 1)], () => {
    change_policy(rules => rules.server_checks_boot = true)
    set_peer("manager", :flaky(30))
    for seconds in kills { kill_after(start_or_resume(), 1s * seconds) }

    set_peer("manager", :ok)
    expect rollboot(start_or_resume()).exit_code == 0
    expect_all_done(3)
  })
}

test "a server that's always too busy for a request doesn't keep the command for ever" {
  with_fleet("a:db* b:db", [("db", 1)], () => {
    Peers.handle(each(:drain, :reboot), "a b", [ignores(429)])
    expect rollboot("start").exit_code == 1
    expect_all_done(0)
  })
}

table Garbled | status: Int {
  dropped     | no_response
  timed_out   | 408
  bad_gateway | 502
}

test "the replies that are lost make no difference to how a campaign ends" (
  replies: [Garbled?; 4],
  is_refused: Bool,
) {
  with_fleet("a:db* b:db", [("db", 1)], () => {
    for i, action in Action.all {
      if replies[i] is some(reply) { Peers.handle(action, "a b", [acts(status: reply.status)]) }
    }

    if is_refused { Peers.handle(:reboot, "b", [ignores(403)]) }
    expected: List<Text> = if is_refused {
      ["rebooted and back: 1 of 2", "b: set aside: the management server refused to reboot it"]
    } else {
      ["rebooted and back: 2 of 2"]
    }

    expect_ending(rollboot("start"), if is_refused { 1 } else { 0 }, expected)
    expect Peers.out_of_service().is_empty()
  })
}

test "a short outage is waited out, and a long one stops the run" {
  (outage, exit_code) = each((20s, 0), (1m, 3))
  with_fleet(db_and_web, [("db", 2), ("web", 1)], () => {
    process = launch("start")
    wait(5s)
    set_peer("manager", :down)
    wait(outage)
    set_peer("manager", :ok)
    expect finish(process).exit_code == exit_code and rollboot("resume").exit_code == 0
    expect_all_done(5)
  })
}

test "the log says that a run has given up on the server" {
  with_fleet(db_and_web, [("db", 2), ("web", 1)], () => {
    process = launch("start")
    wait(5s)
    process.close_output()
    set_peer("manager", :status(401))
    expect finish(process).exit_code == 3
    ending = " stopped: no report from the management server: the peer refused it: 401\n"
    expect read_log().ends_with(ending)
  })
}

test "a report that has gone stale during a slow save allows no reboot" {
  with_fleet("a:db b:db", [("db", 1)], () => {
    process = launch("start")
    wait(1s)
    set_disk_fault(:slow(20s))
    wait(2m)
    expect Peers.rebooted.is_empty()

    set_disk_fault(:ok)
    expect finish(process).exit_code == 0
    expect process.stdout().contains("a: reboot not taken: the report that allowed it is too old\n")
  })
}

test "a report that has gone stale during a slow save allows no drain" {
  with_fleet("a:db b:db", [("db", 1)], () => {
    set_disk_fault(:slow(20s))
    process = launch("start")
    await_line(process, "wave 1: a", limit: 1h)
    wait(5s)  // It has its report, and is saving the drain.
    Peers.set_fault("b", :dead)
    set_disk_fault(:ok)
    expect finish(process).exit_code == 1
    expect process.stdout().contains("a: drain not taken: the report that allowed it is too old\n")
    expect_all_done(0)
  })
}
