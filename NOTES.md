# Notes

## Open questions about the spec
- **What is the management server's API?** The spec gives none, so this program defines a small one.
  A real server will need an adapter, or changes to the one module that calls it.
- **Should a campaign stop after several machines fail to come back?** The spec says to reshape the
  later waves, so it goes on for as long as the minimums allow. A bad kernel could therefore bring
  every service down to its minimum, though no lower.
- **Does "carries on" mean that it keeps running, or that it can be resumed?** It does both.
- **May an unanswered reboot request be sent again?** Only when the boot counter has settled it: the
  machine is still up, on the same counter, after the whole time that a reboot is allowed.

## Rules that must always hold
1. No reboot is started that would take a service below its minimum. A machine that we aren't sure
   of counts as down.
2. No machine is rebooted twice in one campaign, whatever requests are lost and however often the
   command is killed.
3. A machine counts as back only when it has rebooted and all of its services are healthy.
4. A machine is rebooted only after it's drained, and after it has handed over any leadership that
   another member could take.
5. A machine that someone else has drained is never rebooted or put back in service.
6. The command never reports success while a machine is left, and says why each one is left.
