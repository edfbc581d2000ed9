# Notes

## Rules that must always hold
1. No drain or reboot is started that would take a service below its minimum. A machine that we
   aren't sure of counts as down.
2. No machine is rebooted twice in one campaign, whatever requests are lost and however often the
   command is killed. Unless the services file says that the server checks `boot`, no machine is
   sent a reboot request after one that may have been carried out.
3. A machine counts as back only when it has rebooted and all of its services are healthy. It never
   becomes back while a member that isn't movable is missing from it.
4. A machine is rebooted only after it's drained, and after it has handed over any leadership that
   another member could take.
5. A machine that we find drained by someone else is never rebooted or put back in service.
6. `start`, `resume` and `status` never report success while a machine is left, as one that's soaking
   or failed is, nor `release` while there's one that it couldn't release. They say why for each one.
7. No drain or reboot is requested while more machines are failed than allowed, however often the
   command is killed and resumed.
8. No wave exceeds `max_wave` or the canaries still needed, or starts before the last wave's rebooted
   machines have passed or failed.
9. `release` requests no handover, drain or reboot.
10. If `release` is killed at any moment, `release` or `resume` can carry on.
11. If the server acts within `request_seconds`, none of the campaign's undrains leaves a machine in
    service for its reboot, or undoes a drain that reports had shown to be someone else's. There's
    one exception. A report doesn't say who undrained a machine, so an accepted undrain counts as done
    if a report that's asked for within 2 seconds shows the machine in service. If someone undrained it
    by hand in those seconds, and the server is slow with ours, a drain can overtake ours.
12. A passed machine that's next shown down, straight from being in service, has failed.

## Other rules

### Machines and members
- A campaign covers the machines that the server listed at `start`. One that joins later counts toward
  the minimums, but isn't rebooted. One that drops out of the report stays in the campaign.
- A machine whose counter goes up for any reason has had its reboot. One whose counter goes back is
  blocked.
- A machine is blocked while any of its services is short of members, even if its own member is already
  unhealthy. A service that the file doesn't list blocks all of its machines, and a listed one with no
  members is ignored.
- A missing member is called unhealthy in the lines of the machines that it blocks. One that comes and
  goes while the campaign isn't running is never missed.
- If a service is taken out of `movable`, its members that had moved are missing again, from each
  machine that had one. A machine that has been back then fails.

### Waves and leaders
- Waves are packed greedily, tightest services first, so there may be more than the fewest possible.
- A machine leaves its wave, and is undrained, if it's no longer safe to reboot, if its drain or
  reboot is refused, or if it runs out of time. After three such waves it's set aside until `resume`.
- A wave that's over its limit, as after `resume` with a lower one, sheds machines that haven't been
  rebooted, which doesn't count toward setting them aside. A machine that reboots by itself takes up
  a place in the wave until it passes or fails, and can be a canary.
- If the only members that could take over from a leader are on machines that are under way, it waits,
  drained, until each is out of service, or one is out of its wave, back or overdue. Its own time and
  tries then start afresh. A leader can have nobody to take over only if the minimum is 0, or its own
  member has moved.
- A handover prefers a machine that's already back, and hasn't failed. It goes to a healthy member that
  doesn't count, as on an overdue machine, only if none counts.

### Requests
- After a request, a machine is left alone for `request_seconds`, unless the request was accepted and a
  report shows its effect. No wave starts while the undrain of a machine that wasn't rebooted may still
  be acted on. However much later they're run, `resume` and `release` start every time limit afresh, and
  wait `request_seconds` for each machine that's under way or has such an undrain.
- The server doesn't say who drained a machine. So from when the campaign asks for a drain, it takes any
  drain of that machine for its own, and may reboot and undrain it. An undrain that isn't accepted is
  repeated until its time runs out. The drain stops being the campaign's when an undrain is accepted, or
  when a report shows the machine in service while it's due to be undrained and no drain request may
  still take effect. Any drain after that is someone else's, even if the accepted undrain did nothing.
  During `release`, a machine that was being drained is due to be undrained from the first report on.
- A reboot that was accepted and never happened isn't requested again. Reboot that machine by hand,
  and `resume`. With `server_checks_boot`, an unanswered one is repeated at most twice in a run, even
  after its machine has failed.

### Failing and passing
- An overdue machine counts as down until it's back. One that can't be undrained after its reboot
  becomes overdue too. A failed machine counts toward the minimums whenever it's back and well.
- A drain that excuses a passed machine also excuses a restart that's first shown under that drain. It
  doesn't excuse an earlier failure, or being left out of a report. The machine has to be well as soon
  as it's in service again.
- With no soak, a machine that has restarted and is well fails and passes on the same report.
- A machine's second fresh soak isn't waited for even if the first one passed, but the machine can still
  pass while the run lasts.
- Each halt that a run prints counts toward giving up, even one that it begins in, and a reboot request
  starts the count again whatever its answer. After it has given up, a machine that hasn't failed can
  still pass. If that lifts the halt, as the last canary can, the run goes on without the failed ones.
- If nothing is wrong with a failed machine now, its line gives the words for what made it fail, or
  says that it restarted if it has since. One that was only overdue is said to be soaking.

### Commands
- `release` lists as released each machine that it undrained or sent back to waiting, even one that
  hadn't been drained yet, or had left an earlier wave. One that had rebooted and was already undrained
  isn't listed. One that's still shown drained after its undrain couldn't be released, unless a report
  showed it in service in between.
- `release` and `status` can find a machine back or failed, as a run does, but never overdue. `release`
  works during a halt.
- A running campaign waits `boot_seconds` for a server that gives no report. A command that's just
  beginning fails at once.
- A run doesn't wait for a terminal or a pipe that has taken no output for 2 seconds. It gets what it
  missed with a later line, and whatever it still hasn't taken at the end is only in the log.
- Only one run can use a campaign's folder. Two campaigns see each other only through their drains,
  so finish one before starting another.
- A campaign that an older version saved still opens, but that version can't read it once this one has
  saved it. It has no excuses or accepted undrains on record, so a passed machine that's first found
  down and drained fails. If it has no counter for a machine that's back, that machine is held to the
  first one that a run sees.
