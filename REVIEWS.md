# Reviews

Bugs 1, 2, 4 and 5 and gap 13 have since been fixed. The other findings stand.

## 2027-01-08, at 7c27aa0

I ran the built program against a pretend server of my own. These went as they should:
- The ticket's cases 5 to 8.
- Sixteen random fleets of 14 machines, each through 20 `release`s and `resume`s that were killed at
  random times, with 429s, 503s and lost replies. All finished, and kept the rules.
- A second command beside a running one, a hangup and an outage during `release`, and a folder that's
  renamed in use, linked, missing, or has its campaign cut short.
- Odd names, the largest counters and times, an 8 MB report, and an address with a path.

### Bugs, worst first

Every machine hosts web, with a minimum of 1 and no leader. `request_seconds` is 30 unless it's given.

**1. A drain can overtake an undrain, so that a machine is rebooted while it's in service.**
- Input: machines a and b, with `max_wave` 1. Kill `start` while a is draining. Kill `release` once
  the server has undrained a, but before it replies. Then run `resume` against a server that answers
  202 at once, and acts on a drain after 1 s, and on an undrain or a reboot after 5 s.
- Right answer: a is drained when it reboots (NOTES.md, rules 4 and 10), and no request overtakes an
  earlier one for the same machine (README.md). This server acts well within `request_seconds`.
- What it did: it sent a's undrain and its next drain in the same tenth of a second, and the reboot a
  second later. The server acted on the drain at 1 s, the undrain at 5 s and the reboot at 6 s, with
  a in service. `resume` gave no warning, and exited with 0 at 2 of 2.
- It needs no kill. With `request_seconds` 8 and `drain_seconds` 10, have the same server answer a's
  first four drains with 503, and do nothing. `start` then ends in the same way.

**2. Someone else's drain is undone, though reports had shown the campaign's own to be over.**
- Input: machines a and b, with `max_wave` 1. After a's reboot, the server carries out the undrain,
  but answers 504. The next 15 reports show a in service. Someone else then drains a.
- Right answer: a stays drained, by rule 5. NOTES.md also says that an undrain is repeated only "until
  a report shows the machine in service".
- What it did: 30 s after the first undrain it sent another, which put a back in service. It then
  counted on a to reboot b, and exited with 0.
- `release` does it too. Kill `start` during a's reboot, and undrain a by hand once it's up. Run
  `release`, and have someone drain a 15 s later. It undrained a at 30 s, and printed `released: a`.

**3. Four machines whose requests hang keep the good ones after them waiting for minutes.**
- Input: machines a to g, with the default times. Kill `start` while a to f are draining, and run
  `release`. The server never answers a request for a, b, c or d, as if their rack were cut off. It
  answers all others at once.
- Right answer: e and f are undrained about 70 s in, once each of the four has had its 10 s try.
  Nothing stands in their way, and `release` is there to put them back to work.
- What it did: it tried a to d eight times each, and first asked to undrain e and f at 350 s. With
  only three hanging machines, the others were undrained at 60 s.
- A run does it too. With the same four hanging from the outset, `start` first drained e at 360 s.

### Gaps for the owner to decide

I saw each of these. README.md or NOTES.md gives most of them as the rule.

1. **`release` can exit with 0 while the wave is still drained.** If the server accepts an undrain and
   never acts on it, `release` exits with 1, and says `b: blocked: someone else has drained it`.
   Another `release` prints `released: none` and exits with 0, and `resume` never undrains b. If the
   first `release` is killed after the acceptance, no `release` gives a warning at all.
2. **A machine whose reboot was accepted or went unanswered isn't released,** though the ticket sends
   it back to waiting (NOTES.md's open questions). It stayed drained even when web's only other member
   was down. `release` does name it, and exits with 1.
3. **An update that kills a movable member gets past the canaries.** With `canaries` 1, `max_failures`
   0 and a soak, web dropped out of a and then b during their soaks. Both passed, and only web's
   minimum stopped the run.
4. **Restarts before a machine is first seen well aren't failures.** A canary that was released before
   it was healthy went from counter 8 to 15 "overnight". `resume` soaked it, and never mentioned them.
5. **A halt can still keep lifting without end,** since a reboot request that did nothing starts the
   count again. As in case 8, but b drains at once, its reboots get 429, and a goes down 1.5 s after
   each drain: b was drained 14 times in 70 s, when I killed the run.
6. **A drain that changes hands between runs is taken for the campaign's own.** After a kill, a was
   undrained by hand, and later drained by someone else. `resume` rebooted it and undrained it.
7. **`release` waits all of `boot_seconds`** (ten minutes by default), without saying why, for a
   machine that rebooted and then went down. It never asks to undrain that machine.
8. **`status` doesn't know that a run has given up.** Beside case 8's halted run, it showed 1 of 6, five
   waves to come and no halt.
9. **Time while a run is suspended counts toward a soak.** A canary passed a 10 s soak, though it was
   unhealthy for the 12 s that the run spent under SIGSTOP.
10. **`server_checks_boot` is taken on trust.** With a server that ignored `boot`, and held a request
    past `request_seconds`, a was rebooted twice, and the run exited with 0.
11. **Two campaigns in different folders can hold the same drain,** if it's slow to show. Both drained
    and undrained each machine.
12. **Limits that README.md doesn't give.** Every call is cut off at 10 s, whatever `request_seconds`
    is, so a server that takes 11 s over a report can't be used. With waves of one, `plan` took 0.1 s
    for 100 machines, 5 s for 500 and 34 s for 1,000.

## 2027-01-08, a second review, at c2602a2

The code is the same, so the findings above stand, and the numbers here carry on from them. I looked
mostly at leaders, time limits and what others do to the fleet, with the built program and a pretend
server. These went as they should:
- Forty random fleets of 10 machines, with crashes, unlisted machines and members, counters that go
  back, others' drains, failing requests and kills, and a new services file for each run. None had a
  panic, a request that broke a minimum, or a reboot request after one that may have worked.
- Redirects, 1xx, chunked, cut-off and garbled replies to a reboot. Odd addresses and tokens.
- Ctrl-C and SIGTERM during a hung call or an outage. Closed or full output, an error after the
  terminal has hung up or gone silent, odd folder names, and a log that can't be written.
- A hundred machines with 1,000 services (25 s), and six minutes of polling with no growth in memory.

### Bugs, worst first

Settings have their defaults unless they're given.

**4. A leader is rebooted before anyone has taken over, if a report shows no leader meanwhile.**
- Input: a and b host db, with a minimum of 1, and b leads. The server accepts b's handover, and
  leaves db out of `leaders` during a 3 s election, which b wins again. It acts on a drain after 1 s,
  and on a reboot after 5 s.
- Right answer: b isn't rebooted until it has handed over (NOTES.md, rule 4). No report has shown
  another leader, so b is left alone for `request_seconds`, and then asked again. The program does
  just that if the reports go on naming b during the election.
- What it did: it sent b's drain at once, and its reboot a second later, while db had no leader. b went
  down as db's leader. `start` gave no warning, and exited with 0 at 2 of 2.

**5. A leader is rebooted with no handover, while another member is healthy and in service.**
- Input: a and b host db, with a minimum of 0, and a leads. The server answers b's drains with 503,
  and does nothing.
- Right answer: by NOTES.md, a "first waits for the members in its wave to be drained, and hands over
  to one that leaves the wave instead". See also rule 4.
- What it did: it rebooted a within 0.1 s of b's 503, and never requested a handover. Every report
  showed b healthy and in service.
- If b's drains get 429 instead, a does wait, but still never hands over. With `request_seconds` 3 and
  `drain_seconds` 30, a spent 90 s as a drained leader, over three waves. The run ended with
  `a: set aside: it didn't hand over db in time`, though it had never been asked to.

**6. A leader can never be rebooted if the member that can take over comes late in the alphabet.**
- Input: replica00 to replica09, voter1 and voter2 host db, with a minimum of 6, and voter2 leads. The
  server refuses a handover to a replica with 409, and takes one to voter1. `request_seconds` is 3 and
  `drain_seconds` is 30, a tenth of their defaults.
- Right answer: voter2 hands over to voter1, which is back and healthy, and the run ends at 12 of 12.
  There's time for 30 tries, and there are only 11 members to try.
- What it did: it asked for each replica three times, and never for voter1. It exited with 1 at 11 of
  12. `resume` made the same 30 requests, and ended in the same way.

**7. A try that works is thrown away if it's late, and a request that was never made gets the blame.**
- Input: a and b host web, with a minimum of 1, and `drain_seconds` is 60. The server answers three of
  every four drains of a with 503, and does nothing. It carries out the fourth at once.
- Right answer: a is drained and safe to reboot, so it's rebooted. If it's too late for that, it isn't
  drained only to be undrained, and its line gives the true reason (rule 6).
- What it did: in each of three waves, it undrained a the moment that it was drained. It exited with 1
  and `a: set aside: the management server didn't take its reboot request in time`. It had never
  requested a's reboot.
- It needs no failing request. Take 100 machines that host web, with reports that take 1.2 s. The last
  three, m097 to m099, also host x, y and z. m097 leads those, m099 leads web, and every minimum is 1.
  m097's turn came at 353 s, and its three handovers worked at once. It then `left the wave: it didn't
  drain in time`, without having been asked to drain. It was rebooted in a second wave.

### Gaps for the owner to decide

I saw each of these. README.md or NOTES.md gives most of them as the rule.

13. **A server that drains dead machines hides a bad update.** Each machine died 10 s after it booted,
    and was then shown down and drained. With `canaries` 1, `max_failures` 0 and a 2 s soak, none
    failed. The run rebooted all six, and exited with 0 at 6 of 6, with three of them down.
14. **A campaign isn't tied to its server.** With `MANAGER_URL` set to another fleet with the same
    names and higher counters, `resume` exited with 0 at 4 of 4. Back on the right server, the three
    machines that had never been rebooted were failed, and the campaign wouldn't reboot them.
15. **Refused reboots never halt a campaign.** With 403 for every reboot, `canaries` 1 and
    `max_failures` 0, each machine in the fleet was drained three times. The server's reason isn't
    shown, and `status` then lists the waves as if nothing were wrong.
16. **Leadership can go to a failed machine.** c handed db to a, which had just failed its soak because
    its web was unhealthy, though b was healthy and untouched.
17. **A halt can have nothing to do with the update.** A machine whose member was already unhealthy was
    chosen as the only canary, ahead of three healthy ones, and `plan` gave no warning. A machine that
    someone else had drained and restarted held up every wave for `boot_seconds`, and then failed. A
    member that the run's own drain moved failed the machine on which it was starting up.
18. **Deleting the folder defeats the lock.** After `rm -r` of a running campaign's folder, as when its
    terminal has dropped and it's thought dead, `start` began another there. Both ran on in that
    folder, a was rebooted twice, and both exited with 0. Between them they left web below its minimum.
19. **A member that was listed for two seconds goes on blocking its machine.** After a backup job came
    and went on b, the run ended with `b: blocked: backup has no minimum in the services file`.
20. **`resume` waits all of `boot_seconds` again for a machine that has already failed by not booting.**
    After `max_failures` was raised to go on without it, no wave began until that time was up.
21. **A blocked machine's line doesn't name a member whose machine is unlisted.** It only says
    `db needs 2 members and would have 1`.
