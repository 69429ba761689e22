# Notes

## What must always hold
1. When a room is too damp or too dry, we're called in the listed order, and the calls go on until
   one of us acknowledges or the room recovers. Only a delay or a hold puts them off. A room that keeps
   crossing any of its limits within one episode, even both dangers, still gets past someone who doesn't
   answer.
2. Once my call is confirmed, I get my time to acknowledge before the next person is called. After a
   quick relapse, that's the time that I had left. But while my call is ringing, the next person isn't
   called until I've had a fifth of the time to acknowledge, at least.
3. Once a room has recovered, nobody is called about it, not even by a retry, until it reads bad again.
   Canceling its calls never waits for an earlier alarm's.
4. A relapse within the grace period resumes at the step that was reached, once any delay or hold is
   over. A later one starts from the top, and inherits nothing.
5. A silent sensor never closes an alarm, not even when `settle_seconds` run out.
6. With `settle_seconds`, an alarm that isn't delayed closes only on a safe measurement made at least
   that long after its last bad reading arrived. Once calls have begun, a shorter dip into range
   cancels no call, and rings nobody an extra time.
7. A dangerous reading is never kept quiet by a delay, by a missing age, or by the acknowledgment of a
   call that wasn't urgent or was about the other side.
8. No run of relapses or silence stretches a delay or a hold beyond its setting.
9. The pager hears nothing of an alarm that spends its whole life delayed or held.
10. A stalled call is retried, doesn't ring me twice, and doesn't hold up another room. Nor does a log
    that nobody reads hold up any.
11. After a shutdown no call is placed, and the report lists every alarm that's still open.

## Other rules

### The config
- A setting that's `null` is refused. To do without one, leave it out.
- The limit on `grace_seconds` with a delay applies to the defaults too, and doesn't allow for a sensor
  that measures less often than it's polled, or a service that's slower than `poll_seconds`.

### Readings
- Both ends of a room's range are safe.
- One reading that's out of range opens an alarm. It counts however old it is, even if it's from
  before a recovery, and even if it's below 0 or over 100.
- An alarm's last bad reading is the last to arrive, even if another was measured later. Swinging from
  too damp to too dry with no safe reading between is the same alarm.
- A safe reading counts only if it's fresh and was measured after all of the alarm's bad ones. Its age
  is counted back from when it was asked for, so a slow reply looks older.
- A reply whose percentage is missing, isn't a number, or is "NaN" or "Infinity" is silence.
- An age in quotes, even "3" or "Infinity", isn't a number. Nor is one that's too large for a float.
- The log gives a silent sensor's age, even a negative one. It says "no usable age" for one that isn't a
  number, is below about -36,000 years, or is exactly -1,000,000,000 seconds.

### Calls and relapses
- Each retry and each next call waits for a check for an acknowledgment that was sent once the wait was
  over, so a slow check delays it. If acknowledgments can't be read, the calls go on as if there were
  none.
- An attempt counts as failed if it stalls, is refused or is cut short by a recovery. One that rang but
  was never confirmed has failed too, and isn't owed a fifth of the time.
- The grace period runs from the reading that showed the recovery.
- A quick relapse keeps the turn's failed attempts and what's left of the person's own time, but none
  of a resumed call's extra wait. If that time or the attempts are used up, it resumes at the next step.
- Until someone acknowledges, there's no limit on how often relapses ring one person.

### Acknowledgments
- Any name that isn't blank counts, even if that person's turn has passed or they aren't on the call
  list. The alarm stays open.
- The pager isn't asked about an alarm while it's delayed or held.
- When an acknowledgment is seen, it's judged by the alarm's last bad reading alone. If that's dangerous
  on a side that it doesn't cover, it's dropped at once, even if the sensor is now silent or the room is
  settling. Danger that a milder bad reading has replaced doesn't drop it.
- A quick relapse after an acknowledgment has lapsed gives that step all of its time and attempts again.

### Delays, holds and danger
- A spell that's delayed or held uses none of a turn's time or attempts. Its recovery starts the grace
  period afresh.
- Danger starts the turn that's under way again, however little of it is left: even in a resumed
  call's extra wait, or the wait after its last failure.

### Settling
- Silence doesn't start the count again. So after a silence of `settle_seconds` or more, one safe
  measurement is a recovery.
- An alarm has to settle from the instant that its delay runs out, even if the first call hasn't gone.
- A held alarm has to settle too. If its hold lapses meanwhile, the calls start again, and are urgent if
  its last bad reading was dangerous, though the room now reads safe.

### Canceling
- The cancellation of a recovered or replaced ID goes at once, and again 5 seconds after each failure.
  If it's still unconfirmed when the room has another to cancel, its request or its wait is cut short,
  and it joins the earlier ones.
- Earlier cancellations go one at a time, until each is confirmed. One that fails goes behind the
  others, and the next waits 5 seconds.

### The log and the shutdown
- If nobody reads the log, up to 1 MiB of it waits in memory, and later lines are dropped and counted.
  But if standard error can't be opened as a stream, a write to it does block.
- A shutdown sends all the waiting cancellations at once and gives them 2 seconds. It then gives the log
  1 second before the report. It leaves an open alarm's calls ringing.
- The report's warnings come room by room, in the config's order.
