# Notes

## Open questions about the spec
None. Halting after failures is to have a ticket of its own.

## Rules that must always hold
1. No drain or reboot is started that would take a service below its minimum. A machine that we
   aren't sure of counts as down.
2. No machine is rebooted twice in one campaign, whatever requests are lost and however often the
   command is killed. Unless the services file says that the server checks `boot`, no machine is
   sent a reboot request after one that may have been carried out.
3. A machine counts as back only when it has rebooted and all of its services are healthy. It never
   becomes back while a member that isn't movable is missing from it.
4. A machine is rebooted only after it's drained, and after it has handed over any leadership that
   another member could take.
5. A machine that we find drained by someone else is never rebooted or put back in service.
6. The command never reports success while a machine is left, and says why each one is left.

## Other rules
- A campaign covers the machines that the server listed at `start`. One that joins later counts
  toward the minimums, but isn't rebooted.
- A machine's members are all those that the campaign has seen listed on it, at any stage. One that's
  missing is called unhealthy in the lines of the machines that it blocks. One that comes and goes
  while the campaign isn't running is never missed.
- If a service is taken out of `movable`, its members that had moved are missing again, from each
  machine that isn't back yet.
- A machine that drops out of the report counts as down, and stays in the campaign.
- Only a machine's own members decide whether it's back. A sick one elsewhere can block later reboots.
- A machine that's back stays back. If it falls ill later, it counts as down for the minimums only.
- A machine whose counter goes up for any reason has had its reboot. One whose counter goes back is
  blocked, and counts as down.
- A machine is blocked while any of its services is short of members, even if its own member is
  already unhealthy.
- A service that the file doesn't list blocks all of its machines. A listed one with no members is
  ignored.
- A leader is rebooted without a handover only if no other member counts, which takes a minimum of 0
  unless its own member has moved. It first waits for the members in its wave to be drained, and
  hands over to one that leaves the wave instead. A handover prefers a machine that's already back.
- A machine leaves its wave, and is undrained, if it's no longer safe to reboot, if its drain or
  reboot is refused, or if it runs out of time. After three such waves it's set aside until `resume`.
- The next wave starts when every machine of the last is back or overdue. An overdue one goes on
  counting as down, and is picked up if it returns.
- However many machines fail to come back, a campaign goes on for as long as the minimums allow.
- A machine whose reboot went unanswered stays drained, even if its service runs short.
- A reboot that was accepted and never happened isn't requested again. Reboot that machine by hand,
  and `resume`. With `server_checks_boot`, an unanswered one is repeated at most twice in a run.
- An undrain that wasn't accepted is repeated until a report shows the machine in service, or its
  time runs out. One that was accepted isn't repeated, since a later drain may be someone else's.
- After a request, a machine is left alone for `request_seconds`, unless the request was accepted
  and a report shows its effect. After `resume`, so is each machine that's under way. `resume` starts
  every time limit afresh, and reads the services file again.
- A running campaign waits `boot_seconds` for a server that gives no report. A command that's just
  beginning fails at once.
- The server doesn't say who drained a machine. If someone drains one that the campaign has also
  asked to drain, the campaign takes the drain for its own, and may reboot and undrain it.
- A run doesn't wait for a terminal or a pipe that has taken no output for 2 seconds. It gets what it
  missed with a later line, and whatever it still hasn't taken at the end is only in the log.
- Only one run can use a campaign's folder. Two campaigns see each other only through their drains,
  so finish one before starting another.
- Waves are packed greedily, tightest services first, so there may be more than the fewest possible.
