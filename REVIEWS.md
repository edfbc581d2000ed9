# Reviews

## 2027-01-08, at 7c27aa0

I ran the built program against a pretend server of my own. These went as they should:
- The ticket's cases 5 to 8.
- Sixteen random fleets of 14 machines, each through 20 `release`s and `resume`s that were killed at
  random times, with 429s, 503s and lost replies. All finished, and kept the rules.
- A second command beside a running one, a hangup and an outage during `release`, and a folder that's
  renamed in use, linked, missing, or has its campaign cut short.
- Odd names, the largest counters and times, an 8 MB report, and an address with a path.

### Bugs, worst first

Every machine hosts web, with a minimum of 1 and no leader. `request_seconds` is 30 unless it's given.

**1. A drain can overtake an undrain, so that a machine is rebooted while it's in service.**
- Input: machines a and b, with `max_wave` 1. Kill `start` while a is draining. Kill `release` once
  the server has undrained a, but before it replies. Then run `resume` against a server that answers
  202 at once, and acts on a drain after 1 s, and on an undrain or a reboot after 5 s.
- Right answer: a is drained when it reboots (NOTES.md, rules 4 and 10), and no request overtakes an
  earlier one for the same machine (README.md). This server acts well within `request_seconds`.
- What it did: it sent a's undrain and its next drain in the same tenth of a second, and the reboot a
  second later. The server acted on the drain at 1 s, the undrain at 5 s and the reboot at 6 s, with
  a in service. `resume` gave no warning, and exited with 0 at 2 of 2.
- It needs no kill. With `request_seconds` 8 and `drain_seconds` 10, have the same server answer a's
  first four drains with 503, and do nothing. `start` then ends in the same way.

**2. Someone else's drain is undone, though reports had shown the campaign's own to be over.**
- Input: machines a and b, with `max_wave` 1. After a's reboot, the server carries out the undrain,
  but answers 504. The next 15 reports show a in service. Someone else then drains a.
- Right answer: a stays drained, by rule 5. NOTES.md also says that an undrain is repeated only "until
  a report shows the machine in service".
- What it did: 30 s after the first undrain it sent another, which put a back in service. It then
  counted on a to reboot b, and exited with 0.
- `release` does it too. Kill `start` during a's reboot, and undrain a by hand once it's up. Run
  `release`, and have someone drain a 15 s later. It undrained a at 30 s, and printed `released: a`.

**3. Four machines whose requests hang keep the good ones after them waiting for minutes.**
- Input: machines a to g, with the default times. Kill `start` while a to f are draining, and run
  `release`. The server never answers a request for a, b, c or d, as if their rack were cut off. It
  answers all others at once.
- Right answer: e and f are undrained about 70 s in, once each of the four has had its 10 s try.
  Nothing stands in their way, and `release` is there to put them back to work.
- What it did: it tried a to d eight times each, and first asked to undrain e and f at 350 s. With
  only three hanging machines, the others were undrained at 60 s.
- A run does it too. With the same four hanging from the outset, `start` first drained e at 360 s.

### Gaps for the owner to decide

I saw each of these. README.md or NOTES.md gives most of them as the rule.

1. **`release` can exit with 0 while the wave is still drained.** If the server accepts an undrain and
   never acts on it, `release` exits with 1, and says `b: blocked: someone else has drained it`.
   Another `release` prints `released: none` and exits with 0, and `resume` never undrains b. If the
   first `release` is killed after the acceptance, no `release` gives a warning at all.
2. **A machine whose reboot was accepted or went unanswered isn't released,** though the ticket sends
   it back to waiting (NOTES.md's open questions). It stayed drained even when web's only other member
   was down. `release` does name it, and exits with 1.
3. **An update that kills a movable member gets past the canaries.** With `canaries` 1, `max_failures`
   0 and a soak, web dropped out of a and then b during their soaks. Both passed, and only web's
   minimum stopped the run.
4. **Restarts before a machine is first seen well aren't failures.** A canary that was released before
   it was healthy went from counter 8 to 15 "overnight". `resume` soaked it, and never mentioned them.
5. **A halt can still keep lifting without end,** since a reboot request that did nothing starts the
   count again. As in case 8, but b drains at once, its reboots get 429, and a goes down 1.5 s after
   each drain: b was drained 14 times in 70 s, when I killed the run.
6. **A drain that changes hands between runs is taken for the campaign's own.** After a kill, a was
   undrained by hand, and later drained by someone else. `resume` rebooted it and undrained it.
7. **`release` waits all of `boot_seconds`** (ten minutes by default), without saying why, for a
   machine that rebooted and then went down. It never asks to undrain that machine.
8. **`status` doesn't know that a run has given up.** Beside case 8's halted run, it showed 1 of 6, five
   waves to come and no halt.
9. **Time while a run is suspended counts toward a soak.** A canary passed a 10 s soak, though it was
   unhealthy for the 12 s that the run spent under SIGSTOP.
10. **`server_checks_boot` is taken on trust.** With a server that ignored `boot`, and held a request
    past `request_seconds`, a was rebooted twice, and the run exited with 0.
11. **Two campaigns in different folders can hold the same drain,** if it's slow to show. Both drained
    and undrained each machine.
12. **Limits that README.md doesn't give.** Every call is cut off at 10 s, whatever `request_seconds`
    is, so a server that takes 11 s over a report can't be used. With waves of one, `plan` took 0.1 s
    for 100 machines, 5 s for 500 and 34 s for 1,000.
