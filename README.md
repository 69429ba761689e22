# Gallery climate alarm escalator

Air that's too damp or too dry can do lasting harm to the artworks in a museum's treatment rooms. This
program is a worker that keeps running and watches the humidity of those rooms. When a room leaves its
safe range, the worker opens an *alarm*, and calls that room's conservators in order until one of them
acknowledges or the room recovers. It reads the rooms from a sensor service, and places its calls
through a paging service, the *pager*.

## Trying it
You need `stet` and Python 3, but neither of the services. Run these commands in the project's folder:

    stet build
    python3 example/demo.py tmp/main

The demo starts fakes of both services, and runs the worker with the config in example/rooms.json:

```json
{
  "rooms": [
    {"name": "paintings", "low": 40, "high": 60, "call": ["di", "ann"]},
    {"name": "paper", "low": 45, "high": 55, "call": ["ann", "bo", "cy"]}
  ],
  "poll_seconds": 0.5,
  "acknowledge_seconds": 3
}
```

The paintings room gets too dry and recovers. Then the paper room gets too damp, ann doesn't answer, and
bo does. After about six seconds, the demo stops the worker. You'll see its log and then its report,
with a random ID in place of `ID`:

    rooms to watch: 2
    "paintings": 35%, out of range, so calls start from the top
    "paintings": called di
    "paintings": 50%, back in range, so calls are canceled
    "paper": 60%, out of range, so calls start from the top
    "paper": called ann
    "paper": called bo
    "paper": acknowledged by bo
    Open alarms: 1
    - paper: 60% (safe is 45% to 55%), open for 0 min, acknowledged by "bo" (alarm ID)

## Running it
`stet release` writes a folder to ship, out/. Set SENSOR_URL and PAGER_URL to the addresses of your own
[services](#the-services), and run `out/main CONFIG`, where CONFIG is a file like the one above. If the
pager needs a bearer token, set PAGER_TOKEN. PAGER_URL then has to be https or local.

Each room has a `name`, a safe range from `low` to `high` percent, and the people to `call`, in order.
These settings go beside `rooms`, and apply to all of them:

| Setting | Default | Meaning |
|-|-|-|
| `poll_seconds` | 15 | The pause between a room's readings, and between checks for an acknowledgment |
| `max_reading_age_seconds` | 120 | A sensor whose last reading is older than this is silent |
| `acknowledge_seconds` | 300 | How long each conservator has, from when their call is confirmed. A quick relapse gives them what was left, or a fifth of this if that's longer |
| `grace_seconds` | 600 | A relapse up to this long after a recovery resumes at the step reached. If any room has a delay above 0, this has to be at least twice `poll_seconds` |
| `timeout_seconds` | 10 | The limit on each request |

A call that fails or stalls is retried after 2, 4, 8, 16, 32, 60 and 60 seconds. A minute after the
eighth failure, or as soon as the room recovers in that minute, it's the next person's turn. In an
urgent episode, a turn gets three attempts, however they fail. The retries come after 2 and 4 seconds,
and the next turn 8 seconds after the third failure, or as soon as the room recovers in that wait. When
the list runs out, it starts again from the top. NOTES.md has the finer rules.

Events are logged to standard error. On SIGTERM, SIGINT or SIGHUP it stops calling, and prints a
report to standard output:

    Open alarms: 1
    - paper: 70% (safe is 45% to 55%), open for 7 min, waiting for cy (alarm ID)
    Warning: earlier calls about paper couldn't be canceled (alarm ID)
    Warning: paper recovered, but its calls couldn't be canceled (alarm ID)
    Warning: the sensor in paintings is silent

An open alarm is listed once, with its latest ID. A delayed one says `nobody called yet`, a held one
says who acknowledged, and an urgent one has `urgent, ` before its status. The pager only knows an ID
once a call has been tried under it. A room gets a warning for each ID that couldn't be canceled,
oldest first.

It exits with 0 after the report, with 2 for a bad config or setting, and with 3 if the report
couldn't be written. If it's still stuck on its output 10 seconds after the signal, the signal ends it.

While it runs, a room has at most **five** connections open, however many of its requests stall: one
each for its sensor, its calls and its checks for an acknowledgment, and two for cancellations. The hard
limit on open files has to allow for that. For up to 2 seconds at shutdown, a room instead has one for
each cancellation that's still waiting.

## Matching the calls to the danger
Each room can have any of these settings. With none, every spell out of range calls at once.

| Setting | Allowed | For a room kept at 45% to 55% | What it's for |
|-|-|-|-|
| `delay_seconds` | 0 or more | 300, a little longer than the air takes to settle | An opened door rings nobody |
| `hold_seconds` | more than 0 | 3600, about as long as a repair takes | Whoever has answered is left in peace, and is called again if the room still isn't right |
| `danger_low` | 0 to `low` | 35 | Air that's far too dry doesn't wait for either of those |
| `danger_high` | `high` to 100 | 65 | Nor does air that's far too damp |

Those values are a start, to be fitted to what's in the room. If you set a delay or a hold, set both
danger limits too, or even 99% will wait.

The settings apply to an *episode*: a run of spells out of range, each starting within `grace_seconds`
of the last recovery. A new episode inherits nothing.

- **The delay.** An episode's first call goes once its alarms have been open for `delay_seconds` in
  all, even if the sensor has fallen silent. Later calls aren't delayed. A recovery that lasts longer
  than the grace period starts the delay afresh. So if any room has a delay above 0, a config whose
  `grace_seconds` is less than twice `poll_seconds` is refused.
- **The hold.** An acknowledgment lapses `hold_seconds` after the worker sees it, or without that
  setting, at the recovery. Until then, a relapse calls nobody. When it lapses, the calls start again
  if an alarm is open, and otherwise at the next relapse.
- **Danger.** A reading below `danger_low` or above `danger_high`, however old, makes the episode
  *urgent*. If it wasn't already, any delay or acknowledgment is dropped and the calls start again at
  once. It stays urgent until an acknowledgment of an urgent call lapses, and after that only if an
  alarm is open and its last bad reading was dangerous.
- **Damp and dry.** An acknowledgment of an urgent call covers a side, damp or dry, only if every call
  tried under its ID gave a percentage on that side. That includes calls that failed, and percentages
  that weren't dangerous. It keeps that side through a hold's relapses. A dangerous reading on a side
  that it doesn't cover drops it, and urgent calls start again at once. Until someone has acknowledged,
  changing sides disturbs no call.

Calls start again at the step reached, with all of its time and attempts. If the alarm has had a call,
it gets a new ID, and the old one is canceled. The pager hears nothing of an alarm that spends its
whole life delayed or held.

## Letting the air settle
By default a room recovers at its first safe reading. So if it hovers at its limit, each dip into range
cancels the call, and the next bad reading rings the same person again. To stop that, give the room
`settle_seconds`, which has to be more than 0. About 120 suits a real room.

The count runs from when the room's last bad reading arrived, and each bad reading starts it again.
The room recovers at the first safe reading that, going by its age, was measured once the count had run
out. So the recovery can be late by a poll, plus the sensor's own interval. If the sensor has stopped
measuring or is silent, the alarm stays open and its calls go on until it's back.

- Until the recovery, it's all one spell, and its alarm is open like any other. The calls go on,
  acknowledgments and holds work as usual, and the calls and the report give the last bad reading. So
  you may be called about a room that already reads safe.
- At the recovery, the calls are canceled and the grace period starts.
- An alarm that's still delayed closes at its first safe reading, so settling adds nothing to what an
  opened door uses of the delay.

## Limits
- A silent sensor in a safe room calls nobody. It's only logged, and listed in the report.
- Without `hold_seconds`, an acknowledgment lasts until the room recovers or danger drops it,
  however long that takes. It doesn't outlast even a quick relapse. With `settle_seconds`, a room that
  keeps hovering never recovers, so give it a hold too if you want to be reminded.
- There's one level of danger. Once an urgent call is acknowledged, worse readings on the side
  that it covers call nobody until that lapses.
- Alarms don't outlast a restart. A room that's still out of range is called from the top, and calls
  that the earlier run placed are neither followed nor canceled.

## The services
| Request | Response |
|-|-|
| Sensors: `GET /humidity?room=NAME` | `{"percent": 52.4, "age_seconds": 3}`, the room's latest measurement. It gives an age and not a date, so that clocks needn't agree |
| Pager: `PUT /alarms/ID/calls/STEP`, with `{"to": "ann", "room": "paper", "percent": 70, "low": 45, "high": 55}`, and `"urgent": true` just in an urgent episode | 2xx once the call is accepted. A repeat of the same ID and STEP mustn't ring again |
| Pager: `GET /alarms/ID` | `{"acknowledged_by": "ann"}` once any of the alarm's calls is acknowledged, and null or a blank name there until then. 404 if it has had no calls |
| Pager: `DELETE /alarms/ID` | 2xx, even for an unknown ID. It stops the alarm's calls, and the service must refuse any later PUT for that ID, since one may still be on its way |

If a reading's age is negative, missing, null or not a number, the sensor is logged and reported as
silent. Out of range, the reading still counts, as measured when it arrived. In range, it closes nothing.

Each spell out of range has a new ID, and gets another if its calls start again after one was tried.
src/services.tests has fakes of both services.

## What's proved, and what's tested
The proofs cover what the worker decides, and what it puts in each request. **That a request really
goes out, and on time, is only tested.** So below, a call that's *due* is one that the worker has
decided to place. A *turn* is one conservator's step in the call list.

**Proved, of opening and closing an alarm:**
- A reading that's out of range always leaves an alarm open, and no other reading opens one.
- A reading closes an alarm exactly when it's in range, fresh and measured after all of that alarm's bad
  ones, and at least any `settle_seconds` after the last bad one arrived. An alarm that's still delayed
  needn't settle.
- Nothing else closes an alarm: no answer from the pager, and no amount of waiting.
- While an alarm settles, a dip into range leaves it as it was, with nothing new to call or cancel.

**Proved, of taking turns:**
- Nobody is skipped, and a turn ends only once its time or its attempts have run out. It then ends at
  a recovery, or when its last wait is over and a check finds no acknowledgment.
- While an alarm stays open, a confirmed call gets at least a fifth of `acknowledge_seconds` before the
  next turn. A recovery keeps only what's left of the person's own time.
- The wait that's set after a failed call is at most a minute. A turn gets eight attempts, or three in
  an urgent episode. The waits after an urgent turn's failures add up to 14 seconds at most, which leaves
  out the time that its requests take.
- A relapse within the grace period resumes the turn, with the time and attempts that were left. It gets
  all of them back if an acknowledgment has lapsed, or if its danger drops one or makes the episode
  urgent.
- Any other alarm starts afresh from the top, and inherits no delay, hold or urgency.
- Once a call is due, a spell that nobody acknowledges ends the turn or uses up some of it. Turning
  urgent gives that back. How many spells it takes to reach the next person isn't proved.

**Proved, of delays, holds and danger:**
- An acknowledgment counts only in its own episode. While the alarm is open, it lasts until the hold
  ends, the episode turns urgent, or there's danger on a side that it doesn't cover.
- A delay counts just the time that an alarm is open. No run of relapses stretches a delay or a hold.
- When the worker checks an open alarm's delay or hold, a call comes due exactly if that has run out. No
  reading is needed.
- A dangerous reading always leaves an urgent alarm that isn't delayed. If the episode wasn't urgent, a
  call is then due, whatever the pager says about earlier calls.
- While an alarm's last bad reading is dangerous, either urgent calls are under way, or they were
  acknowledged under an ID whose calls were all about that side. Any other acknowledgment is dropped, at
  that reading or as it's seen, and a call is then due.
- No other reading disturbs the calls of an alarm that stays open. An episode stays urgent until an
  acknowledgment lapses, so crossing either danger limit again doesn't start an unanswered turn over.
- Calls that start again go to the same step, with all of its time and attempts. The alarm keeps the
  time that it opened, and gets a new ID exactly if a call had come due under the old one.

**Proved, of canceling:**
- An ID that closes or is replaced goes on a list to be canceled, exactly if a call had come due under
  it. It stays there until the pager confirms the cancellation.
- An ID that's in use is never canceled.
- The newest ID to be listed is picked for canceling, whatever older ones are waiting.
- A room's alarms have different IDs. So do those of two rooms or runs, if their random prefixes differ.

**Proved, of talking to the services:**
- Each room starts with the range, danger limits, delay, hold, time to settle, reading age, time to
  acknowledge and grace period that the config gives it.
- A room only takes in what the sensor service answered to its poll, so a failed poll changes nothing.
  A slow reply never looks fresher than it is, and a percentage is always a finite number.
- Each time that the worker considers calling, it tries a call exactly if one is due. The room can
  recover just afterward, and keeping that call from ringing is up to the pager.
- A call has its alarm's ID and step, that step's conservator, and the room's name, range and last bad
  reading. It's marked urgent exactly when the episode is. Its side is noted before it's sent.
- A conservator's time starts only after the pager has confirmed their call.
- No check for an acknowledgment is begun for an alarm that's delayed or held.
- An answer goes to the alarm that it was asked about. An acknowledgment is the name that the pager
  gave, unless that's blank. "Nobody has answered" only counts as of when the pager was asked.

**Checked by the compiler:** the code that watches the rooms uses no output that can block. The log's
writer is outside it, and does block if standard error can't be opened as a stream.

**Checked at run time:** the config, and each sensor reply, as it's read.

**Only tested:**
- that polls, calls, retries and cancellations do go out, and on time, and that a failed call or check
  is counted as one
- that the name, range and call list in a room's requests are its own, and not another room's
- that a hold is counted from the moment that the worker sees the acknowledgment
- that the worker acts when a delay or a hold ends, and when danger starts the calls again
- that a room recovers within a poll of its first safe measurement after `settle_seconds`
- how paths and JSON are spelled, and that every valid reply is read, whatever it has for an age
- which ages count as numbers, and that a sensor with no usable age is logged and reported as silent
- that no accepted timings let lone safe readings keep a delayed room quiet, so long as the sensor
  service answers within `poll_seconds`
- that the configured poll interval and timeout are used, and that each room has a random prefix
- that a retry doesn't ring twice, and that rooms don't hold each other up
- that earlier cancellations don't hold up the latest, and that a room keeps to five connections
- the shutdown, its last cancellations and its report
- that the log gets written, and that a stalled reader holds up nothing else

**Only tried by hand:** that a dip while an alarm settles doesn't interrupt a call that the pager is
slow to confirm.

The tests run the real `main` against the fakes, on examples, on generated stories and with injected
faults, and compare a room with a simple model. Scripts run the built program with 300 rooms, with 200
stalled cancellations, and with a log that nobody reads.
