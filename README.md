# rollboot

rollboot reboots a fleet of machines, as after a kernel update, while the services on them keep
running. Each machine hosts *members* of some services, and you say how many members each service
needs. rollboot asks your management server about their health, and reboots the machines in *waves*
that the services can spare.

For each machine, it hands any leadership to another member, *drains* the machine to take it out of
service, reboots it, undrains it and waits for its members to be healthy. It forms each wave from the
fleet's health at that moment, so a failure reshapes the later ones. One pass over the fleet is a
*campaign*. It's saved in a folder as it goes, so you can stop it and carry on later.

Before you use it on a real fleet, read [Known limits](#known-limits). The last sections say
[what's proved](#whats-proved) and [what's only tested](#whats-only-tested).

## Try it

Run these lines from the project's top folder. They build the program, and start a pretend fleet that
lasts ten minutes. Its machines a, b and c host db, which needs two members. Machines d and e host
web, which needs one.

    stet build -o tmp/rollboot
    echo '{"minimums": {"db": 2, "web": 1}}' > tmp/services.json
    python3 test/fleet_server.py 8099 & sleep 1
    export MANAGER_URL=http://127.0.0.1:8099

`plan` shows the waves, and changes nothing:

    $ tmp/rollboot plan tmp/services.json
    wave 1: b e
    wave 2: c d
    wave 3: a

`start` reboots the fleet, which takes a few seconds here. It keeps the campaign in the folder that
you name, so name another if you try it again.

    $ tmp/rollboot start tmp/services.json tmp/january
    wave 1: b e
    b: drain accepted
    b: reboot accepted
    e: drain accepted
    e: reboot accepted
    b: has rebooted
    e: has rebooted
    b: undrain accepted
    b: is back
    e: undrain accepted
    e: is back
    wave 2: c d
    c: drain accepted
    c: reboot accepted
    d: handover of web to e accepted
    d: drain accepted
    d: reboot accepted
    c: has rebooted
    d: has rebooted
    c: undrain accepted
    c: is back
    d: undrain accepted
    d: is back
    wave 3: a
    a: handover of db to b accepted
    a: drain accepted
    a: reboot accepted
    a: has rebooted
    a: undrain accepted
    a: is back
    rebooted and back: 5 of 5

`status` shows how far a campaign has come, even while it runs:

    $ tmp/rollboot status tmp/services.json tmp/january
    rebooted and back: 5 of 5

## Running a campaign

If the terminal drops or stops taking output, the campaign keeps running. What it prints is also in
the file `log` in its folder, as is the reason if an error stops it.

You can stop a campaign at any moment, by Ctrl-C or `kill`, but its machines then stay drained until
you run one of two commands. Both take the same arguments as `start`. `resume` carries on with the
campaign, and `release` calls off its current wave.

If a machine can't be rebooted, a line says why:

    a: blocked: db needs 2 members and would have 1 (b is down)

| Exit code | Meaning |
|-|-|
| 0 | Every machine has passed, and none is failed. For `plan`, none is blocked. For `release`, the whole wave was released. |
| 1 | Some machines are left, or for `plan`, blocked. For `release`, some couldn't be released. |
| 2 | It couldn't begin: a bad file, setting or folder, no machines for `plan` or `start`, or the campaign is already running. |
| 3 | The server gave no report, or the campaign couldn't be saved. |

## Stopping for the night

Stop the run with Ctrl-C, and call off its wave with `release`. For example, suppose that a has just
rebooted, b is draining and c is still down. `release` then prints this:

    a: has rebooted
    a: undrain accepted
    b: left the wave: the wave is called off
    b: undrain accepted
    released: a b
    c: its reboot was accepted, and it's down

`release` first waits `request_seconds`, since the run's last requests may still be on their way. It
then undrains the machines that the campaign has drained, with the same time limits and repeats as
`resume`. Those that certainly haven't been rebooted go back to waiting, and those that have are left
for `resume` to soak. It leaves leadership where it is, and doesn't wait for services to be healthy.

If it exits with 1, its last lines say which machines it couldn't release. **A machine whose reboot
was accepted or went unanswered stays drained until its boot counter goes up,** as c does here, since
it may still go down. `release` doesn't wait for that, so run it again once the machine is up. If its
request was lost, see "An unanswered reboot". You can repeat or kill `release` at any time.

When the next window opens, run `resume`.

## The services file

| Field | Default | Meaning |
|-|-|-|
| `minimums` | required | How many members each service needs. List every service, even with 0. |
| `movable` | `[]` | The services whose members may move to other machines. Each has to be in `minimums`. |
| `server_checks_boot` | `false` | `true` says that the server, at the moment when it acts, refuses a reboot whose `boot` isn't the machine's counter. Only then is an unanswered reboot repeated. |
| `request_seconds` | 30 | The server acts on a request within this time, or never. |
| `drain_seconds` | 300 | How long a machine has to hand over, and then to drain. |
| `boot_seconds` | 600 | How long it has to boot, and then to become healthy. |
| `blocked_seconds` | 60 | How long to wait for blocked machines when there's nothing else to do. |
| `max_wave` | no limit | The most machines in a wave. At least 1. |
| `canaries` | 0 | How many machines must pass before the rest begin. |
| `soak_seconds` | 0 | How long a machine that's back must stay well. |
| `max_failures` | no limit | How many machines may be failed at once. |

`resume`, `release` and `status` go by the file as it then is, so you can change it during a campaign.

### Stopping a bad update early

For a kernel update, start from these settings. Make the soak longer than a bad kernel might take to
show itself, and well above `blocked_seconds`.

    {"minimums": {"db": 2, "web": 1},
     "canaries": 2, "max_wave": 10, "soak_seconds": 600, "max_failures": 1}

A machine is *well* when it has rebooted, is up and in service, and has all of its members healthy.
It's *back* when it's first well, and *passes* once reports have shown it well, on one boot counter,
for `soak_seconds`. The next wave and the run's end wait for that. `resume` starts unfinished soaks
afresh. The tally counts the machines that have passed and aren't failed.

A machine *fails* if it's overdue after a reboot, or after an unanswered request that isn't about to
be repeated. It also fails if it has been back, and a report shows it not well or restarted. That
includes a member that moves to it and isn't healthy yet. A failed machine stays failed until it
passes afresh, and isn't rebooted a second time. A run waits for its fresh soak only once.

A machine that has passed is excused while someone else has it drained, but only if the first report
to show that drain showed the machine up. `resume`, `release` and `status` go by what the campaign has
already seen. **So a machine that's drained and switched off between reports, or between runs, is taken
for dead.**

Until `canaries` machines have each passed once, no failure is allowed, and a wave holds no more
machines than are still needed. While more machines are failed than allowed, the campaign is
*halted*. It requests no handover, drain or reboot, and undrains the machines that certainly haven't
been rebooted. If the halt doesn't lift within `blocked_seconds` of its last work, the run ends:

    rebooted and back: 1 of 3
    halted: 1 failed, 0 allowed (a)
    a: it was back, but it's down
    c: not started: the campaign is halted

A run also gives up on a halt that keeps lifting. Once it has halted three times with no reboot
requested in between, no failed machine passes for the rest of that run, which ends in the same way.
`resume` counts afresh.

To carry on after a halt, do one of these, and then run `resume`:
- Mend the failed machines. You may restart them by hand. Each soaks afresh, and the halt lifts when
  enough have passed.
- To go on without them, raise `max_failures`. If the canaries haven't all passed, also lower
  `canaries` to the number that have. The run exits with 1 for as long as any machine is failed.

### A member that drops out of the report

A movable service's member has moved once a report shows its machine up and in service without it.
It then neither blocks that machine nor is waited for, unless it's listed there again. A report of a
machine that's down, draining or drained shows no move. Any other member that drops out has failed,
and is treated as an unhealthy one is:

    a: it has rebooted, but web is missing

If it has really moved, add its service to `movable`, and `resume`.

**A movable member that dies and drops out is taken to have moved,** so a run can exit with 0 without
it. So is one that's only slow to be listed after an undrain. Neither counts toward the minimum.

## The management server

`MANAGER_URL` is its address. If `MANAGER_TOKEN` is set, it's sent as a bearer token, which needs
https or a local address. `GET /fleet` returns the current state, with no caching:

    {"machines": {"a": {"boot": 7, "is_up": true, "drain": "in_service",
                        "services": {"db": "healthy"}}},
     "leaders": {"db": "a"}}

`boot` goes up each time that the machine starts. `drain` is `in_service`, `draining` or `drained`,
and a member is `healthy`, `unhealthy` or `unknown`.

While reports name no leader for a service, the last one that this run saw is still its leader.
**A run that has seen no leader assumes none,** so don't `start` or `resume` during an election.

| Request | Body |
|-|-|
| `POST /handover` | `{"service": "db", "from": "a", "to": "b"}` |
| `POST /drain`, `POST /undrain` | `{"machine": "a"}`. Repeating either is harmless. |
| `POST /reboot` | `{"machine": "a", "boot": 7}`. A server that checks `boot` refuses it if the counter isn't 7. |

| What comes of a request | What it's taken to mean |
|-|-|
| A 2xx | Accepted. |
| 400 to 428, except 408 | Refused, and nothing was done. |
| 429 to 498, or it couldn't be sent | Not taken: nothing was done, and it may work later. |
| Any 5xx, even with `Retry-After`; 408, 499 or a redirect; no response, or part of one | Unanswered: it may have been carried out. |

### An unanswered reboot

    a: its reboot request went unanswered, and its boot counter hasn't gone up

The machine stays drained and counts as down until its boot counter goes up, even if one of its
services runs short. After `request_seconds` plus `boot_seconds` it's overdue. With
`server_checks_boot`, the request is then repeated if the machine is still up on its old counter, and
the campaign isn't halted. Otherwise the machine has failed, and the others go on as far as the
minimums and the limit on failures allow. Without `server_checks_boot`, the request is never sent
again, even by `resume`. A run that's killed just as it's about to send a reboot leaves its machine
in the same way. To finish such a machine:

1. Find out from the management server whether it, or a proxy before it, still holds the request. If
   so, let it go ahead or cancel it. Leave the machine drained meanwhile, since it may go down.
2. Only when the request is gone for certain, and the counter hasn't gone up, reboot the machine by
   hand. Look at `status` first: its line for the machine names any service that can't spare it.
3. Run `resume`, which sees the higher counter, undrains the machine and carries on. To only undrain
   it, run `release`.

If your server does check `boot`, set `server_checks_boot` and `resume` instead. If this failure has
halted the campaign, you also have to allow it, as above.

## Known limits

- **Never delete the folder of a campaign that may still be running.** That lets a second run begin
  there, and machines can then reboot twice.
- **A campaign isn't tied to its server.** If you resume it with another fleet's `MANAGER_URL`, it takes
  that fleet's machines for its own wherever the names match, and may record reboots that never happened.
- **Refused reboots never halt a campaign.** If the server refuses them all, every machine is drained
  three times and then set aside, whatever `canaries` and `max_failures` say.
- **Time while a run is suspended, as by Ctrl-Z, counts toward a soak,** though nothing is watching the
  machine. Time while the server gives no report doesn't count.
- **Every call is cut off at 10 seconds,** whatever `request_seconds` is, so a server that takes longer
  over a report can't be used. Calls are made one at a time, so requests that hang for a few machines
  can delay the rest by minutes.
- **Handovers may never reach a member that comes late in the alphabet.** Each wave tries the members
  in the same order, so if about ten refuse, the leader runs out of time and isn't rebooted.
- **A drain that works too late is undone.** If it takes several tries, and only works after
  `drain_seconds`, the machine is undrained without a reboot. Its line may blame a reboot request that
  was never made.
- **An undrain by hand can be mistaken for the campaign's own,** if it comes within 2 seconds after the
  server accepted that one. If the server is slow to act, the campaign's undrain can then land after its
  next drain, and the machine can reboot while it's in service.
- **A leader whose reboot request was lost can be left drained.** This happens if it had nobody to hand
  over to, as with a minimum of 0, and another member is back before it's overdue. It's then sent no
  handover and no second request, even with `server_checks_boot`. Finish it by hand, as in
  [An unanswered reboot](#an-unanswered-reboot).
- **If the server accepts an undrain and never acts on it,** the machine stays drained, and a later
  `release` exits with 0.

## What's proved

The compiler has proved each rule in this section for every fleet and every services file. The rules
take the server's latest report as true, and say what holds when a request is sent or a decision is
made. The fleet may change before the server acts.

**Services keep their minimums.**
- No machine is drained or rebooted unless every service on it keeps its minimum without it.
- A run never decides on a wave unless every service on it keeps its minimum with the whole wave down.
- A member counts toward a minimum only if it's healthy, and its machine is listed, up, in service and
  on the expected boot counter. Once a machine joins a wave, it doesn't count until it's back or
  waiting again.

**A reboot isn't asked for twice.**
- A reboot is requested only for a machine that's still on the boot counter that the campaign began
  with, and the campaign is saved to disk first.
- The campaign never forgets a reboot that was accepted or has happened, and never asks for it again.
- An unanswered reboot isn't forgotten either, even if a repeat of it is refused. It's repeated only if
  `server_checks_boot` is true. A run decides to repeat it only when it finds that `request_seconds` plus
  `boot_seconds` have passed.
- A drain, an undrain or a reboot is taken to have done nothing only if it was never sent, or got a
  4xx other than 408 and 499. Only a 2xx counts as accepted, and the HTTP client repeats nothing itself.
- `start` never begins a campaign in a folder where it has found one.

**A machine is back only when it's healthy.**
- A machine is back only once a report shows it up and in service on a higher boot counter, with every
  listed member healthy and none missing, unless the missing one is movable.
- The campaign remembers every member that it has seen on a machine. One stops blocking that machine
  only if it's movable, and has moved.

**A bad update is stopped.**
- While more machines are failed than allowed, no machine is drained or rebooted, and a run decides on
  no handover or wave.
- A run never decides on a wave that's larger than `max_wave` or the canaries still needed, or while a
  machine that may have rebooted has yet to pass or fail. Nor does it decide on a drain or a first
  reboot while its wave is too large.
- A machine that has been back fails if a report leaves it out, or shows it restarted or not well. The
  only exception is one that has passed, and is excused by a drain that was first shown while it was up.
- If a machine is overdue after an accepted reboot, or overdue to become well after its undrain, a run
  decides to fail an overdue machine before it requests anything more.
- A run saves a failure as soon as it finds it, and only passing ends one.
- A run passes a machine only if it has been back and the latest report shows it well. It decides to
  only when it finds that the soak has lasted `soak_seconds`. `status` passes none if there's a soak.
- Once a run has counted three halts, it passes no failed machine.

**Drains and leaders are respected.**
- A reboot is requested only for a machine that's shown up and drained.
- No service's leader is rebooted while another of its members is shown up, in service and healthy. A
  run remembers a leader until a report names another.
- The campaign takes a drain for its own only by asking to drain a machine that's shown in service. It
  gives the drain up if that first request did nothing, if its undrain is accepted, or if a report shows
  the machine in service after its reboot or after it left its wave, with no drain of the campaign's
  still on its way.
- The campaign undrains only its own drains, and never a machine that's shown in service. It decides on
  no request for a machine that someone else has drained.
- Each drain, and each undrain of a machine that hasn't rebooted, is saved before it's sent. That
  machine isn't drained again until the campaign has recorded the undrain as over.

**`release` only puts machines back.**
- It asks the server for nothing but reports and undrains, and passes no machine.
- It never sends a machine that may have rebooted back to waiting. No command undrains a machine while
  it's still waiting to see that machine's reboot.
- It exits with 0 only if the campaign has no drain of its own left, and no machine about to be drained.

**Success isn't reported early.**
- `start` exits with 0 only if every machine in its first report has passed and isn't failed. So do
  `resume` and `status`, for every machine in the saved campaign.
- `plan` and `start` make no campaign from a report that has no machines.
- A run that ends without an error has a line for each machine that's left.

## What's checked at run time

Just before each drain and reboot, the program checks that the report which allowed it is at most 15
seconds old. If it's older, the request isn't sent.

## What's only tested

Nothing in this section is proved.

- **Getting the job done.** The tests check that a campaign finishes, that a run does what it has
  decided to, and that a leader hands over to the right member. They also check that `release` leaves
  machines in service, and gives up a drain that someone has already ended.
- **Keeping time.** They check that a run notes correctly when each wait began, starts a soak again when
  it should, and waits for only one fresh soak. They also check the other ways of being overdue, and
  that a leader's wait for another member doesn't use up its time or tries.
- **Lost and late requests.** They check that no machine reboots twice when requests are lost, which
  with `server_checks_boot` also rests on the server's check. They also check that no request overtakes
  an earlier one for the same machine, so that it's still drained when it reboots, apart from the
  2 seconds in [Known limits](#known-limits).
- **Halts.** They check that halts are counted correctly, that a halt undrains machines without setting
  them aside, and that it lifts.
- **Stopping and carrying on.** They check that a campaign is read back after a kill or a power cut,
  even during `release`, that a run outlives its terminal, and that a second run is kept out.
- **What's read and sent.** They check the reading of the services file and the reports, each request's
  path and body, and that `resume` and `status` go by the file as it then is, also for an older campaign.
- **What's printed.** They check the wording of the lines, that the waves which `plan` and `status` show
  keep the limits, `plan`'s exit code, and exit codes 2 and 3.

The tests in src/end_to_end run the real command against a fake fleet that checks the rules at every
request. They add network and disk faults, kills, requests that take effect late, and reports that
leave things out, and they compare how far a bad update gets with a plain model. The scripts in test/
reboot a hundred pretend machines with the built program. To run it all, use `stet prove --thorough`
and then `stet test --thorough --scripts`.
