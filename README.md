# Gallery climate alarm escalator

Air that's too damp or too dry can do lasting harm to the artworks in a museum's treatment rooms. This
program is a worker that keeps running and watches the humidity of those rooms. When a room leaves its
safe range, the worker opens an *alarm*, and calls that room's conservators in order until one of them
acknowledges or the room recovers. It reads the rooms from a sensor service, and places its calls
through a paging service, the *pager*.

## Trying it
You need `stet` and Python 3, but neither of the services. Run these commands in the project's folder:

    stet build
    python3 example/demo.py tmp/main

The demo starts fakes of both services, and runs the worker with the config in example/rooms.json:

```json
{
  "rooms": [
    {"name": "paintings", "low": 40, "high": 60, "call": ["di", "ann"]},
    {"name": "paper", "low": 45, "high": 55, "call": ["ann", "bo", "cy"]}
  ],
  "poll_seconds": 0.5,
  "acknowledge_seconds": 3
}
```

The paintings room gets too dry and recovers. Then the paper room gets too damp, ann doesn't answer, and
bo does. After about six seconds, the demo stops the worker. You'll see its log and then its report,
with a random ID in place of `ID`:

    rooms to watch: 2
    "paintings": 35%, out of range, so calls start from the top
    "paintings": called di
    "paintings": 50%, back in range, so calls are canceled
    "paper": 60%, out of range, so calls start from the top
    "paper": called ann
    "paper": called bo
    "paper": acknowledged by bo
    Open alarms: 1
    - paper: 60% (safe is 45% to 55%), open for 0 min, acknowledged by "bo" (alarm ID)

## Running it
`stet release` writes a folder to ship, out/. Set SENSOR_URL and PAGER_URL to the addresses of your own
[services](#the-services), and run `out/main CONFIG`, where CONFIG is a file like the one above. If the
pager needs a bearer token, set PAGER_TOKEN. PAGER_URL then has to be https or local.

Each room has a `name`, a safe range from `low` to `high` percent, and the people to `call`, in order.
These settings go beside `rooms`, and apply to all of them:

| Setting | Default | Meaning |
|-|-|-|
| `poll_seconds` | 15 | The worker pauses this long between a room's readings, and between checks for an acknowledgment. |
| `max_reading_age_seconds` | 120 | A sensor whose last reading is older than this is *silent*. |
| `acknowledge_seconds` | 300 | Each conservator has this long, from when their call is confirmed. A quick relapse gives them what was left, or a fifth of this if that's longer. |
| `grace_seconds` | 600 | A relapse up to this long after a recovery resumes at the step reached in the call list. A later one starts from the top. |
| `timeout_seconds` | 10 | A request is given up after this long. |

Each conservator's step in the call list is their *turn*. When the list runs out, it starts again from
the top. A call that fails or stalls is retried after 2, 4, 8, 16, 32, 60 and 60 seconds. A minute after
the eighth failure, or as soon as the room recovers in that minute, it's the next person's turn.
NOTES.md has the finer rules.

While it runs, a room has at most **five** connections open, however many of its requests stall: one
each for its sensor, its calls and its checks for an acknowledgment, and two for cancellations. The hard
limit on open files has to allow for that. For up to 2 seconds at shutdown, a room instead has one for
each cancellation that's still waiting.

## Stopping it
The worker logs events to standard error. On SIGTERM, SIGINT or SIGHUP it stops calling, and prints a
report to standard output:

    Open alarms: 1
    - paper: 70% (safe is 45% to 55%), open for 7 min, waiting for cy (alarm ID)
    Warning: earlier calls about paper couldn't be canceled (alarm ID)
    Warning: paper recovered, but its calls couldn't be canceled (alarm ID)
    Warning: the sensor in paintings is silent

An open alarm is listed once, with its latest ID and the time since it opened. A delayed one says
`nobody called yet`, a held one says who acknowledged, and an urgent one has `urgent, ` before its
status. The pager only knows an ID once a call has been tried under it. A room gets a warning for each
ID that couldn't be canceled, oldest first. A room whose first poll hasn't ended gets no warning, so a
report that comes just after the start can look all clear with no reading behind it.

The worker exits with 0 after the report, with 2 for a bad config or setting, and with 3 if the report
couldn't be written. A reader that's stuck has 5 seconds from the signal to take the report, and then
the exit code is 3. If the worker is still stuck on its output after 10 seconds, the signal ends it.

## Matching the calls to the danger
Each room can have any of these settings. With none, every *spell* out of range calls at once.

| Setting | Allowed | For a room kept at 45% to 55% | What it's for |
|-|-|-|-|
| `delay_seconds` | 0 or more | 300, a little longer than an opened door disturbs the air | An opened door rings nobody. |
| `hold_seconds` | more than 0 | 3600, about as long as a repair takes | An acknowledgment stops the calls for this long, and then they start again if the room still isn't right. |
| `danger_low` | 0 to `low` | 35 | Air that's far too dry doesn't wait for a delay or a hold. |
| `danger_high` | `high` to 100 | 65 | Air that's far too damp doesn't wait either. |

Those values are a start, to be fitted to what's in the room. If you set a delay or a hold, set both
danger limits too, or even 99% will wait.

The settings apply to an *episode*: a run of spells out of range, each starting within `grace_seconds`
of the last recovery. A new episode inherits nothing.

- **The delay.** An episode's first call goes once its alarms have been open for `delay_seconds` in
  all, even if the sensor has fallen silent. Later calls aren't delayed. A recovery that lasts longer
  than the grace period starts the delay afresh. So if any room has a delay above 0, a config whose
  `grace_seconds` is less than twice `poll_seconds` is refused.
- **The hold.** An acknowledgment lapses `hold_seconds` after the worker sees it, or without that
  setting, at the recovery. Until then, a relapse calls nobody. When it lapses, the calls start again
  if an alarm is open, and otherwise at the next relapse. This reminder goes to the step reached, and
  not always to whoever answered. If ann acknowledges after bo has been called, bo gets it.
- **Danger.** A reading below `danger_low` or above `danger_high`, however old, makes the episode
  *urgent*. If it wasn't already, any delay or acknowledgment is dropped and the calls start again at
  once. It stays urgent until an acknowledgment of an urgent call lapses, and after that only if an
  alarm is open and its last bad reading was dangerous.
- **Urgent retries.** In an urgent episode, a turn gets three attempts, however they fail. The retries
  come after 2 and 4 seconds, and the next turn 8 seconds after the third failure, or as soon as the
  room recovers in that wait.
- **Damp and dry.** An acknowledgment of an urgent call covers a side, damp or dry, only if every call
  tried under its ID gave a percentage on that side. That includes calls that failed, and percentages
  that weren't dangerous. It keeps that side through a hold's relapses. A dangerous reading on a side
  that it doesn't cover drops it, and urgent calls start again at once. Until someone has acknowledged,
  changing sides disturbs no call.

Calls start again at the step reached, with all of its time and attempts. If the alarm has had a call,
it gets a new ID, and the old one is canceled. The pager hears nothing of an alarm that spends its
whole life delayed or held.

## Letting the air settle
By default a room recovers at its first safe reading. So if it hovers at its limit, each dip into range
cancels the call, and the next bad reading rings the same person again. To stop that, give the room
`settle_seconds`, which has to be more than 0. About 120 suits a real room.

The count runs from when the room's last bad reading arrived, and each bad reading starts it again.
The room recovers at the first safe reading that, going by its age, was measured once the count had run
out. So the recovery can be late by a poll, plus the sensor's own interval. If the sensor has stopped
measuring or is silent, the alarm stays open and its calls go on until it's back.

- Until the recovery, it's all one spell, and its alarm is open like any other. The calls go on,
  acknowledgments and holds work as usual, and the calls and the report give the last bad reading. So
  you may be called about a room that already reads safe.
- At the recovery, the calls are canceled and the grace period starts.
- An alarm that's still delayed closes at its first safe reading, so settling adds nothing to what an
  opened door uses of the delay.

## Limits
- A silent sensor in a safe room calls nobody. It's only logged, and listed in the report.
- A reply that isn't JSON is silence. That's so even if only its age is a bare `NaN`, as Python writes
  it, and then even a reading of 90% calls nobody.
- An age of even -0.01 stops a recovery. So if a sensor's clock runs a little fast, the calls can go on
  about a room that's safe.
- Without `settle_seconds`, a room that's bad for one poll at a time seldom starts its hold. A recovery
  makes no last check for an acknowledgment, so the answer is usually missed, and the next bad reading
  calls again.
- Without `hold_seconds`, an acknowledgment lasts until the room recovers or danger drops it,
  however long that takes. It doesn't outlast even a quick relapse. With `settle_seconds`, a room that
  keeps hovering never recovers, so give it a hold too if you want to be reminded.
- There's one level of danger. Once an urgent call is acknowledged, worse readings on the side
  that it covers call nobody until that lapses.
- Alarms don't outlast a restart. A room that's still out of range is called from the top, and calls
  that the earlier run placed are neither followed nor canceled.

## The services
The worker expects the two services to answer these requests:

| Request | Response |
|-|-|
| Sensors: `GET /humidity?room=NAME` | `{"percent": 52.4, "age_seconds": 3}`, the room's latest measurement. It gives an age and not a date, so that clocks needn't agree |
| Pager: `PUT /alarms/ID/calls/STEP`, with `{"to": "ann", "room": "paper", "percent": 70, "low": 45, "high": 55}`, and `"urgent": true` just in an urgent episode | 2xx once the call is accepted. A repeat of the same ID and STEP mustn't ring again |
| Pager: `GET /alarms/ID` | `{"acknowledged_by": "ann"}` once any of the alarm's calls is acknowledged, and null or a blank name there until then. 404 if it has had no calls |
| Pager: `DELETE /alarms/ID` | 2xx, even for an unknown ID. It stops the alarm's calls, and the service must refuse any later PUT for that ID, since one may still be on its way |

If a reading's age is negative, missing, null or not a number, the sensor is logged and reported as
silent. Out of range, the reading still counts, as measured when it arrived. In range, it closes nothing.

Each spell out of range has a new ID, and gets another if its calls start again after one was tried.

## What's proved, and what's only tested
`stet prove` proves what the worker decides, and what it puts in each request, for every input. It takes
Stet's own library on trust. **That a request really goes out, and on time, is only tested.** So a call
that's *due* below is one that the worker has decided to place.

These rules are proved:
- A reading that's out of range always leaves an alarm open. Only a fresh, safe reading closes it,
  measured after the bad ones and after any time that it has to settle. A shorter dip changes nothing.
- Nobody is skipped, and a turn ends only when its time or its attempts have run out. While the alarm
  stays open, a confirmed call gets at least a fifth of `acknowledge_seconds` before the next turn.
- A quick relapse resumes at the step reached, and a later one inherits nothing. Once a call is due, each
  spell that nobody acknowledges uses up some of the turn, unless turning urgent starts it again. How
  many spells it takes to reach the next person isn't proved.
- No run of relapses stretches a delay or a hold.
- While an alarm's last bad reading is dangerous, either urgent calls are due or under way, or they were
  acknowledged under an ID whose calls were all about that side.
- A call is only tried when one is due, and it has the right ID, step, conservator, reading and urgency.
  If the room recovers just afterward, it's up to the pager to keep that call from ringing.
- An ID that closes or is replaced after a call came due stays on a list until the pager confirms its
  cancellation. An ID that's in use is never canceled.

These are only tested:
- Polls, calls, retries and cancellations go out on time, with the configured interval and timeout, and
  failures are counted as failures.
- The worker counts a hold from when it sees the acknowledgment, and acts when a delay or a hold ends or
  danger starts the calls again.
- Each room is called about with its own name, range and call list, and under IDs that no other has.
- Paths and JSON are spelled as above, and every valid reply is read, whatever it has for an age.
- A retry doesn't ring twice. Nothing waits for another room, an earlier cancellation or a log that
  nobody reads, and a room keeps to five connections.
- Lone safe readings can't keep a delayed room quiet, so long as the sensor service answers within
  `poll_seconds`.
- The log, the shutdown and the report are as this page says. The limits of 5 and 10 seconds on a stuck
  report have no test.

The config and each sensor reply are checked as they're read. The compiler checks that the code that
watches the rooms uses no output that can block.

## Working on it
`stet test --scripts` runs the tests, and `stet prove --list-claims` lists all that's proved.

- src/room.stet, src/escalation.stet and src/cancellations.stet have the rules, and src/watcher.stet
  carries them out.
- src/claims/ has the code that exists only for the proofs.
- src/stories/ and src/main.tests run the real `main` against the fakes in src/services.tests, on
  examples, on generated stories and with injected faults. src/room.tests compares a room with a model.
- The scripts in test/ run the built program with 300 rooms, with 200 stalled cancellations, with a log
  that nobody reads, and on the example above.
