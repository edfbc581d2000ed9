# rollboot

Reboots a fleet in waves, while every service keeps enough members running. For each machine it
hands leadership elsewhere, drains it, reboots it, undrains it and waits for its services to be
healthy. Each wave is formed from the fleet's health at that moment, so a failure reshapes the rest.
Canaries, a soak and a limit on failures can stop a bad update early.

## Try it

Build it with `stet build -o tmp/rollboot`. The second line starts a pretend fleet of five machines.

    echo '{"minimums": {"db": 2, "web": 1}}' > tmp/services.json
    python3 test/fleet_server.py 8099 &
    export MANAGER_URL=http://127.0.0.1:8099
    tmp/rollboot plan tmp/services.json                 # show the waves, and change nothing
    tmp/rollboot start tmp/services.json tmp/january    # begin a campaign, kept in this folder
    tmp/rollboot status tmp/services.json tmp/january   # look at it, even while it runs
    tmp/rollboot release tmp/services.json tmp/january  # call off its wave after it stopped
    tmp/rollboot resume tmp/services.json tmp/january   # carry on after it stopped

If the terminal drops or stops taking output, the campaign keeps running, and what it prints is also
in `log` in its folder, as is the reason if an error stops it.
You can stop it at any moment, by Ctrl-C or `kill`, but machines stay drained until you `release`
or `resume`. A machine that can't be rebooted is explained:

    a: blocked: db needs 2 members and would have 1 (b is down)

| Exit code | Meaning |
|-|-|
| 0 | Every machine has passed, and none is failed. For `plan`, none is blocked. For `release`, the whole wave was released. |
| 1 | Some machines are left, or for `plan`, blocked. For `release`, some couldn't be released. |
| 2 | It couldn't begin: a bad file, setting or folder, no machines for `plan` or `start`, or the campaign is already running. |
| 3 | The server gave no report, or the campaign couldn't be saved. |

## Stopping for the night

Stop the run with Ctrl-C, and call off its wave:

    $ tmp/rollboot release tmp/services.json tmp/january
    a: has rebooted
    a: undrain accepted
    b: left the wave: the wave is called off
    b: undrain accepted
    released: a b
    c: its reboot was accepted, and it's down

`release` first waits `request_seconds`, since the run's last requests may still be on their way. It
then undrains the machines that the campaign has drained, with the same time limits and repeats as
`resume`. Those that certainly haven't been rebooted go back to waiting, and those that have are left
for `resume` to soak. It leaves leadership where it is, and doesn't wait for services to be healthy.

If it exits with 1, its last lines say which machines it couldn't release. **A machine whose reboot
was accepted or went unanswered stays drained until its boot counter goes up,** as c does here, since
it may still go down. `release` doesn't wait for that, so run it again once the machine is up. If its
request was lost, see "An unanswered reboot". You can repeat or kill `release` at any time.

When the next window opens, run `resume`.

## The services file

| Field | Default | Meaning |
|-|-|-|
| `minimums` | required | How many members each service needs. List every service, even with 0. |
| `movable` | `[]` | The services whose members may move to other machines. Each has to be in `minimums`. |
| `server_checks_boot` | `false` | `true` says that the server, at the moment when it acts, refuses a reboot whose `boot` isn't the machine's counter. Only then is an unanswered reboot repeated. |
| `request_seconds` | 30 | The server acts on a request within this time, or never. |
| `drain_seconds` | 300 | How long a machine has to hand over, and then to drain. |
| `boot_seconds` | 600 | How long it has to boot, and then to become healthy. |
| `blocked_seconds` | 60 | How long to wait for blocked machines when there's nothing else to do. |
| `max_wave` | no limit | The most machines in a wave. At least 1. |
| `canaries` | 0 | How many machines must pass before the rest begin. |
| `soak_seconds` | 0 | How long a machine that's back must stay well. |
| `max_failures` | no limit | How many machines may be failed at once. |

`resume`, `release` and `status` go by the file as it then is, so you can change it during a campaign.

### Stopping a bad update early

For a kernel update, start from these settings. Make the soak longer than a bad kernel might take to
show itself, and well above `blocked_seconds`.

    {"minimums": {"db": 2, "web": 1},
     "canaries": 2, "max_wave": 10, "soak_seconds": 600, "max_failures": 1}

A machine is *well* when it has rebooted, is up and in service, and has all of its members healthy.
It's *back* when it's first well, and *passes* once reports have shown it well, on one boot counter,
for `soak_seconds`. The next wave and the run's end wait for that. `resume` starts unfinished soaks
afresh. The tally counts the machines that have passed and aren't failed.

A machine *fails* if it's overdue after a reboot, or after an unanswered request that isn't about to
be repeated. It also fails if it has been back, and a report shows it not well or restarted. That
includes a member that moves to it and isn't healthy yet. A failed machine stays failed until it
passes afresh, and isn't rebooted a second time. A run waits for its fresh soak only once.

A machine that has passed is excused while someone else has it drained, but only if the first report
to show that drain showed the machine up. `resume`, `release` and `status` go by what the campaign has
already seen. **So a machine that's drained and switched off between reports, or between runs, is taken
for dead.**

Until `canaries` machines have each passed once, no failure is allowed, and a wave holds no more
machines than are still needed. While more machines are failed than allowed, the campaign is
*halted*. It requests no handover, drain or reboot, and undrains the machines that certainly haven't
been rebooted. If the halt doesn't lift within `blocked_seconds` of its last work, the run ends:

    rebooted and back: 1 of 3
    halted: 1 failed, 0 allowed (a)
    a: it was back, but it's down
    c: not started: the campaign is halted

A run also gives up on a halt that keeps lifting. Once it has halted three times with no reboot
requested in between, no failed machine passes for the rest of that run, which ends in the same way.
`resume` counts afresh.

To carry on after a halt, do one of these, and then run `resume`:
- Mend the failed machines. You may restart them by hand. Each soaks afresh, and the halt lifts when
  enough have passed.
- To go on without them, raise `max_failures`. If the canaries haven't all passed, also lower
  `canaries` to the number that have. The run exits with 1 for as long as any machine is failed.

### A member that drops out of the report

A movable service's member has moved once a report shows its machine up and in service without it.
It then neither blocks that machine nor is waited for, unless it's listed there again. A report of a
machine that's down, draining or drained shows no move. Any other member that drops out has failed,
and is treated as an unhealthy one is:

    a: it has rebooted, but web is missing

If it has really moved, add its service to `movable`, and `resume`.

**A movable member that dies and drops out is taken to have moved,** so a run can exit with 0 without
it. So is one that's only slow to be listed after an undrain. Neither counts toward the minimum.

## The management server

`MANAGER_URL` is its address. If `MANAGER_TOKEN` is set, it's sent as a bearer token, which needs
https or a local address. `GET /fleet` returns the current state, with no caching:

    {"machines": {"a": {"boot": 7, "is_up": true, "drain": "in_service",
                        "services": {"db": "healthy"}}},
     "leaders": {"db": "a"}}

`boot` goes up each time that the machine starts. `drain` is `in_service`, `draining` or `drained`,
and a member is `healthy`, `unhealthy` or `unknown`.

While reports name no leader for a service, the last one that this run saw is still its leader.
**A run that has seen no leader assumes none,** so don't `start` or `resume` during an election.

| Request | Body |
|-|-|
| `POST /handover` | `{"service": "db", "from": "a", "to": "b"}` |
| `POST /drain`, `POST /undrain` | `{"machine": "a"}`. Repeating either is harmless. |
| `POST /reboot` | `{"machine": "a", "boot": 7}`. A server that checks `boot` refuses it if the counter isn't 7. |

| What comes of a request | What it's taken to mean |
|-|-|
| A 2xx | Accepted. |
| 400 to 428, except 408 | Refused, and nothing was done. |
| 429 to 498, or it couldn't be sent | Not taken: nothing was done, and it may work later. |
| Any 5xx, even with `Retry-After`; 408, 499 or a redirect; no response, or part of one | Unanswered: it may have been carried out. |

### An unanswered reboot

    a: its reboot request went unanswered, and its boot counter hasn't gone up

The machine stays drained and counts as down until its boot counter goes up. After `request_seconds`
plus `boot_seconds` it's overdue. With `server_checks_boot`, the request is then repeated if the
machine is still up on its old counter, and the campaign isn't halted. Otherwise the machine has
failed, and the others go on as far as the minimums and the limit on failures allow. Without
`server_checks_boot`, the request is never sent again, even by `resume`. A run that's killed just as
it's about to send a reboot leaves its machine in the same way. To finish such a machine:

1. Find out from the management server whether it, or a proxy before it, still holds the request. If
   so, let it go ahead or cancel it. Leave the machine drained meanwhile, since it may go down.
2. Only when the request is gone for certain, and the counter hasn't gone up, reboot the machine by
   hand. Look at `status` first: its line for the machine names any service that can't spare it.
3. Run `resume`, which sees the higher counter, undrains the machine and carries on. To only undrain
   it, run `release`.

If your server does check `boot`, set `server_checks_boot` and `resume` instead. If this failure has
halted the campaign, you also have to allow it, as above.

## What's proved

These rules share three gaps:
- They take the server's reports as true, and say what holds when a request is sent. The fleet may
  change before the server acts on it.
- Where a step is *chosen*, the choice is proved. That the run then takes that step is only tested.
- Waits are measured from times that the run notes. Noting them, and starting a soak again, are only
  tested.

A member *counts* if it's healthy, and its machine is listed, up, in service and on the expected boot
counter. From when its machine joins a wave, it doesn't count until that is back, or waiting again.

**Minimums**
- A drain or a reboot is requested only if, by the latest report, every service on the machine keeps
  its minimum of members that count without it.
- A wave is chosen only if every service on it would keep its minimum with the whole wave down.

**At most one reboot**
- A reboot is requested only on the boot counter that the campaign began with, and is saved to disk
  before it's sent. None is requested for a machine whose reboot is recorded as accepted or as having
  happened, and no update of the campaign undoes such a record. `start` begins a campaign only in a
  folder where it has found none.
- A drain, an undrain or a reboot is taken to have done nothing only if it was never sent, or got a
  4xx other than 408 and 499. Only a 2xx counts as accepted. The HTTP client is called once for each,
  with its retries off.
- Unless `server_checks_boot` is true, none is requested for a machine that has a request on record
  that may have been carried out, and a run never drops such a record.
- An unanswered reboot stays in doubt, even if a repeat of it is refused. A repeat is chosen only once
  `request_seconds` plus `boot_seconds` have passed since the last request.

**Being back**
- A machine becomes back only on a report that shows a higher counter, no drain, every listed member
  healthy, and none missing that the campaign has noted for it, unless its service is movable.
- Each report that the campaign takes in has all of its members noted, and none is ever forgotten.
- A noted member stops blocking its machine only if it's movable, a report has shown the machine up
  and in service without it, and none has listed it there since.

**Stopping a bad update**
- No drain or reboot is requested, and no handover or wave is chosen, while the campaign has more
  machines marked as failed than the services file allows.
- A wave is chosen only if it keeps to `max_wave` and the canaries still needed, and every machine
  that may have rebooted has passed or failed. No drain or first reboot is chosen while the current
  wave is over those limits.
- A machine that has been back fails if a report leaves it out, or shows it restarted or not well.
  One that has passed and isn't failed is excused while it's shown drained or draining, if the first
  report of that drain showed it up. A report fails no other machine.
- Only passing ends a failure. A run saves a failure when it finds it.
- If a machine is overdue to boot after an accepted reboot, or to become well after its undrain, the
  next step chosen is to fail an overdue machine. The other ways of being overdue are only tested.
- In a run, a machine passes only if it has been back and the latest report shows it well. It's
  chosen to pass only once its soak has lasted `soak_seconds`. `status` passes a machine only if
  there's no soak.
- Once a run's count of halts has reached three, no failed machine passes for the rest of it. Counting
  them, and starting again at a reboot request, are only tested.

**Drains and leaders**
- A reboot is requested only for a machine that the latest report shows up and drained. That it's
  still drained when it reboots is only tested.
- Each drain, and each undrain of a machine that hasn't rebooted, is saved as *in flight* before it's
  sent. No drain is requested for a machine whose undrain is in flight. That a request stays in flight
  for long enough is only tested, and rule 11 in NOTES.md gives a case where it doesn't.
- No reboot is requested for a service's leader while the latest report shows another member up, in
  service and healthy. A run keeps a service's leader until a report names another.
- The campaign *holds* a drain, which means taking it for its own, only by setting out to drain a
  machine that the latest report shows in service. It saves that first. It lets go if that first
  request did nothing, or when an undrain is accepted. A report makes it let go just if it shows in
  service a machine that has rebooted or left its wave, and has no drain in flight. That's saved too.
  That `release` does likewise for a machine that's still in its wave is only tested.
- An undrain is requested only for a drain that the campaign holds, and never for a machine that's
  shown in service. No request is chosen for any other machine that's shown drained.

**Calling off a wave**
- `release` asks the server for nothing but reports and undrains, and passes no machine.
- A machine that may have been rebooted never goes back to waiting. It isn't undrained while its
  reboot is still recorded as accepted or unanswered.
- `release` exits with 0 only if the campaign then holds no drain, and has no machine that's about to
  be drained. That the machines are then in service, and what it prints, are only tested. If the
  server accepts an undrain and never acts on it, a later `release` exits with 0 and leaves it drained.

**The exit code**
- `start` exits with 0 only if every machine in its first report has passed and isn't failed, and
  `resume` and `status` only if that's so for every machine in the saved campaign.
- `plan` and `start` make no campaign from a report that has no machines.
- A run that ends without an error gives a line to each machine that's left. What the line says is
  only tested.

## What's checked at run time

That a report is at most 15 seconds old, just before each drain and reboot.

## What's only tested

- That no machine reboots twice when requests are lost, which with `server_checks_boot` also rests
  on the server's check.
- That no request overtakes an earlier one for the same machine.
- That a leader's wait for another member doesn't use up its time or tries.
- Reading a saved campaign back after a kill or a power cut, outliving the terminal, and keeping out
  a second run.
- Reading the services file and the reports, and each request's path and body.
- That `resume` and `status` go by the services file as it then is, also for an older campaign.
- That a halt undrains machines without setting them aside, and lifts. That a run waits for only one
  fresh soak. That the waves which `plan` and `status` show keep the limits.
- That `release` or `resume` can carry on after `release` is killed, or the power is cut.
- That a campaign finishes, whom a leader hands over to, the explanations, `plan`'s exit code, and
  exit codes 2 and 3.

The tests run the real command against a fake fleet that checks the rules at every request, with
simulated network and disk faults, with requests that take effect late, and with reports that leave
out machines, members and leaders. How far a bad update gets is compared with a plain model, through
kills. Scripts reboot a hundred pretend machines over a real socket, with a terminal that hangs up or
goes silent, with drains that move members, with a kernel that dies, and with a wave that's called off.
