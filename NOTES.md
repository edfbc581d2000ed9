# Notes

## Rules that must always hold
1. No drain or reboot is started that would take a service below its minimum. A machine that we
   aren't sure of counts as down.
2. No machine is rebooted twice in one campaign, whatever requests are lost and however often the
   command is killed. Unless the services file says that the server checks `boot`, no machine is
   sent a reboot request after one that may have been carried out.
3. A machine counts as back only when it has rebooted and all of its services are healthy. It never
   becomes back while a member that isn't movable is missing from it.
4. A machine is rebooted only after it's drained, and after it has handed over any leadership that
   another member could take.
5. A machine that we find drained by someone else is never rebooted or put back in service.
6. `start`, `resume` and `status` never report success while a machine is left, as one that's soaking
   or failed is, nor `release` while there's one that it couldn't release. They say why for each one.
7. No drain or reboot is requested while more machines are failed than allowed, however often the
   command is killed and resumed.
8. No wave exceeds `max_wave` or the canaries still needed, or starts before the last wave's rebooted
   machines have passed or failed.
9. `release` requests no handover, drain or reboot.
10. If `release` is killed at any moment, `release` or `resume` can carry on.
11. If the server acts within `request_seconds`, none of the campaign's undrains leaves a machine in
    service for its reboot, or undoes a drain that reports had shown to be someone else's. There's
    one exception. A report doesn't say who undrained a machine, so an accepted undrain counts as done
    if a report that's asked for within 2 seconds shows the machine in service. If someone undrained it
    by hand in those seconds, and the server is slow with ours, a drain can overtake ours.
12. A passed machine that's next shown down, straight from being in service, has failed.

## Other rules
- A campaign covers the machines that the server listed at `start`. One that joins later counts
  toward the minimums, but isn't rebooted.
- A machine's members are all those that the campaign has seen listed on it, at any stage. One that's
  missing is called unhealthy in the lines of the machines that it blocks. One that comes and goes
  while the campaign isn't running is never missed.
- If a service is taken out of `movable`, its members that had moved are missing again, from each
  machine that had one. A machine that has been back then fails.
- A machine that drops out of the report counts as down, and stays in the campaign.
- Only a machine's own members decide whether it's back. A sick one elsewhere can block later reboots.
- A machine that has been back fails if a report leaves it out, even if it was last seen drained.
- A restart of a machine that has passed is excused if the first report of its new counter shows it
  under a drain that excuses it. It has to be well as soon as it's in service again. A drain excuses no
  earlier failure.
- An older version saved no excuses, so a passed machine that's first found down and drained fails. Nor
  did it save an undrain once that was accepted. It can't read a campaign that this version has saved.
- A machine that an older version saved as back has no saved counter. It's held to the first one that
  a run sees.
- With no soak, a machine that has restarted and is well fails and passes on the same report.
- Time during which the server gives no report doesn't count toward a soak.
- A failed machine counts toward the minimums whenever it's back and well.
- If nothing is wrong with a failed machine now, its line gives the words for what made it fail, or
  says that it restarted if it has since. One that was only overdue is said to be soaking.
- A run doesn't wait for a machine's second fresh soak, even if the first one passed. The machine
  can still pass while the run lasts, unless the run has given up.
- A run gives up at its third halt with no reboot requested in between: no failed machine passes for
  the rest of it. Each halt that it prints counts, even one that it begins in. A reboot request starts
  the count again whatever its answer. A machine that hasn't failed can still pass, and if that lifts
  the halt, as the last canary can, the run goes on without the failed ones.
- `status` has no clock, so it finds no machine overdue, and passes one only if there's no soak.
- A machine whose counter goes up for any reason has had its reboot. One whose counter goes back is
  blocked, and counts as down.
- A machine is blocked while any of its services is short of members, even if its own member is
  already unhealthy.
- A service that the file doesn't list blocks all of its machines. A listed one with no members is
  ignored.
- A leader is rebooted without a handover only if no other member is shown up, in service and healthy,
  which takes a minimum of 0 unless its own member has moved. While such a member's machine is under
  way, the leader waits, drained, until that is out of service, out of its wave, back or overdue. Its
  own time and tries then start afresh.
- A handover prefers a machine that's already back, and hasn't failed. It goes to a healthy member that
  doesn't count, as on an overdue machine, only if none counts.
- A machine leaves its wave, and is undrained, if it's no longer safe to reboot, if its drain or
  reboot is refused, or if it runs out of time. After three such waves it's set aside until `resume`.
- A wave that's over its limit, as after `resume` with a lower one, sheds machines that haven't been
  rebooted, which doesn't count toward setting them aside. A machine that reboots by itself takes up
  a place in the wave until it passes or fails, and can be a canary.
- An overdue machine goes on counting as down, and is picked up if it returns. One that can't be
  undrained after its reboot becomes overdue too.
- A machine whose reboot went unanswered stays drained, even if its service runs short.
- A reboot that was accepted and never happened isn't requested again. Reboot that machine by hand,
  and `resume`. With `server_checks_boot`, an unanswered one is repeated at most twice in a run, even
  after its machine has failed, unless the campaign is halted, or it leads a service that another
  member could now take over.
- An undrain that wasn't accepted is repeated until a report shows the machine in service, or its
  time runs out. One that was accepted isn't repeated, since a later drain may be someone else's.
- No wave starts while the undrain of a machine that wasn't rebooted may still be acted on. If a command
  ends before that's settled, `resume` first waits `request_seconds`, however much later it's run.
- After a request, a machine is left alone for `request_seconds`, unless the request was accepted
  and a report shows its effect. After `resume`, so is each machine that's under way. `resume` starts
  every time limit afresh, and reads the services file again. `release` does the same for its machines.
- `release` lists as released each machine that it undrained or sent back to waiting, even one that
  hadn't been drained yet, or had left an earlier wave. One that had rebooted and was already undrained
  isn't listed. Nor is one that's still shown drained after its undrain was accepted: that one couldn't
  be released, and its drain is someone else's from then on. A machine that someone else drains after
  it was shown in service doesn't count against `release`.
- `release` takes in reports as a run does, so it can find a machine back or failed. It passes none,
  finds none overdue, and works during a halt.
- A running campaign waits `boot_seconds` for a server that gives no report. A command that's just
  beginning fails at once.
- The server doesn't say who drained a machine. If someone drains one that the campaign has also
  asked to drain, the campaign takes the drain for its own, and may reboot and undrain it. But once a
  report shows a machine in service when it's due to be undrained, and no drain of the campaign's may
  still take effect, it's sent no undrain, and any later drain is someone else's. During `release`, a
  machine that was being drained is due to be undrained from the first report on.
- A run doesn't wait for a terminal or a pipe that has taken no output for 2 seconds. It gets what it
  missed with a later line, and whatever it still hasn't taken at the end is only in the log.
- Only one run can use a campaign's folder. Two campaigns see each other only through their drains,
  so finish one before starting another.
- Waves are packed greedily, tightest services first, so there may be more than the fewest possible.
