# Gallery climate alarm escalator

Watches the humidity of a museum's treatment rooms. When a room leaves its range, it calls that
room's conservators in order until one acknowledges or the room recovers.

## Running it
`stet build` writes tmp/main, and `stet release` writes a folder to ship, out/. Save this as
rooms.json:

```json
{
  "rooms": [
    {"name": "paper", "low": 45, "high": 55, "call": ["ann", "bo", "cy"]},
    {"name": "paintings", "low": 40, "high": 60, "call": ["di", "ann"]}
  ],
  "acknowledge_seconds": 180
}
```

    SENSOR_URL=http://127.0.0.1:8001 PAGER_URL=http://127.0.0.1:8002 tmp/main rooms.json

If the paging service needs a bearer token, set PAGER_TOKEN. PAGER_URL then has to be https or local.

| Setting | Default | Meaning |
|-|-|-|
| `poll_seconds` | 15 | The pause between a room's readings, and between checks for an acknowledgment |
| `max_reading_age_seconds` | 120 | A sensor whose last reading is older than this is silent |
| `acknowledge_seconds` | 300 | How long each conservator has, from when their call is confirmed. A quick relapse gives them what was left, or a fifth of this if that's longer |
| `grace_seconds` | 600 | A relapse up to this long after a recovery resumes at the step reached |
| `timeout_seconds` | 10 | The limit on each request |

A call that fails or stalls is retried after 2, 4, 8, 16, 32, 60 and 60 seconds. A minute after the
eighth failure, or as soon as the room recovers in that minute, it's the next person's turn. When the
list runs out, it starts again from the top. NOTES.md has the finer rules.

Events are logged to standard error. On SIGTERM, SIGINT or SIGHUP it stops calling, and prints a
report to standard output:

    Open alarms: 1
    - paper: 70% (safe is 45% to 55%), open for 7 min, waiting for cy (alarm ID)
    Warning: paper recovered, but its calls couldn't be canceled (alarm ID)
    Warning: the sensor in paintings is silent

Each ID is the one that the pager knows that alarm by. A room gets a warning for each alarm that
couldn't be canceled, oldest first.

It exits with 0 after the report, with 2 for a bad config or setting, and with 3 if the report
couldn't be written. If it's still stuck on its output 10 seconds after the signal, the signal ends it.

While it runs, a room has at most **five** connections open, however many of its requests stall: one
each for its sensor, its calls and its checks for an acknowledgment, and two for cancellations. The hard
limit on open files has to allow for that. For up to 2 seconds at shutdown, a room instead has one for
each cancellation that's still waiting.

## Limits
- A silent sensor in a safe room calls nobody. It's only logged, and listed in the report.
- An acknowledgment doesn't outlast a relapse. Even after a quick one, the calls start again.
- Alarms don't outlast a restart. A room that's still out of range is called from the top, and calls
  that the earlier run placed are neither followed nor canceled.

## The services
| Request | Response |
|-|-|
| Sensors: `GET /humidity?room=NAME` | `{"percent": 52.4, "age_seconds": 3}`, the room's latest measurement. It gives an age and not a date, so that clocks needn't agree |
| Pager: `PUT /alarms/ID/calls/STEP`, with `{"to": "ann", "room": "paper", "percent": 70, "low": 45, "high": 55}` | 2xx once the call is accepted. A repeat of the same ID and STEP mustn't ring again |
| Pager: `GET /alarms/ID` | `{"acknowledged_by": "ann"}` once any of the alarm's calls is acknowledged, and null or a blank name there until then. 404 if it has had no calls |
| Pager: `DELETE /alarms/ID` | 2xx, even for an unknown ID. It stops the alarm's calls, and the service must refuse any later PUT for that ID, since one may still be on its way |

Each spell out of range has a new ID. src/services.tests has fakes of both services.

## What's proved, and what's tested
**Proved,** of the rules that take in each reading and each answer from the pager:
- A reading that's out of range always leaves an alarm open, and no other reading opens one.
- A reading closes an alarm exactly when it's in range, fresh, and measured after all of that alarm's
  bad ones. No answer from the pager closes one.
- An alarm that closes is put on the list to cancel, and an open one is never on it. Canceling or
  postponing one drops no other.
- From the moment it closes, an alarm is the room's latest to cancel, whatever else is on the list. No
  reading changes that but the next recovery.
- A relapse within the grace period starts at the step reached, with the time and attempts that were
  left, or with all of them if an acknowledgment had come in. Any other alarm starts at the top, with
  all.
- Steps advance one at a time, and only once a turn's time or its eight attempts have run out. The
  turn then ends at a recovery, or at the next check after any extra wait that finds no acknowledgment.
- While an alarm stays open, a turn whose call is confirmed also lasts for a fifth of the time to
  acknowledge from then, however little it had left. A recovery keeps none of that extra wait.
- A turn never gets a ninth failed attempt. A failed call is given a retry time at most a minute away.
- Every spell out of range that nobody acknowledges ends a turn, or uses up some of its time or
  attempts, whatever the pager does before the instant of recovery. This doesn't say how many spells
  it takes to reach the next person.
- Only an acknowledgment marks an alarm as acknowledged, and it then stays so while it's open.

**Proved,** of each round of the tasks that talk to the services:
- Each room starts with its own range, and the configured reading age, time to acknowledge and grace.
- A room only takes in readings that the service gave for its name, so a failed poll changes nothing.
  A reading's age is counted from before its request was sent. Its percentage is a finite number.
- A call is sent exactly when the latest look at the room found an open alarm with a call due. It has
  that alarm's ID and step, that step's conservator, and the room's name, range and last bad reading.
- A conservator's time starts only after the pager has confirmed their call.
- An answer goes to the alarm that it was asked about. An acknowledgment is the name that the pager
  gave, unless that's blank, and "nobody has answered" is dated from before the pager was asked.
- The task that's kept for the latest alarm to cancel always tries it, if there is one.
- Only a closed alarm is canceled, and it stays on the list until the pager has confirmed that.
- A room's alarms have different IDs. So do those of two rooms or runs, if their random prefixes differ.

Those proofs stop at the HTTP client and the clock, and say nothing of when a round runs. A room can
recover after the latest look, so keeping that call from ringing is up to the pager.

**Checked by the compiler:** the code that watches the rooms uses no output that can block. The log's
writer is outside it, and does block if standard error can't be opened as a stream.

**Checked at run time:** the config, and each sensor reply, as it's read.

**Only tested** is the rest:
- that polls, calls, retries and cancellations do go out, and on time, and that a failed call or check
  is counted as one
- how paths and JSON are spelled, and that every valid reply is read
- that the configured poll interval and timeout are used, and that each room has a random prefix
- that a retry doesn't ring twice, and that rooms don't hold each other up
- that earlier cancellations don't hold up the latest, and that a room keeps to five connections
- the shutdown, its last cancellations and its report
- that the log gets written, and that a stalled reader holds up nothing else

The tests run the real `main` against the fakes, on examples, on generated stories and with injected
faults, and compare a room with a simple model. Scripts run the built program with 300 rooms, with 100
stalled cancellations, and with a log that nobody reads.
