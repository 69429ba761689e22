# Notes

## Open questions
- **Should a reply with a bare `NaN` for its age count?** Python writes one, but it isn't JSON. So today
  the whole reply is unreadable and is silence, even at 90%, and the log says why. With `"NaN"` in
  quotes, the reading counts.
- **Should danger that came and went before an acknowledgment drop it?** Say ann is called about 70%, the
  room reads 10% and then 40%, and then she answers. Today only the last bad reading is judged, as at a
  hold's lapse. So nobody is called until the room is dangerously dry again.

## What must always hold
1. When a room is too damp or too dry, we're called in the listed order, and the calls go on until
   one of us acknowledges or the room recovers. Only a delay or a hold puts them off. A room that keeps
   crossing any of its limits within one episode, even both dangers, still gets past someone who doesn't
   answer.
2. Once my call is confirmed, I get my time to acknowledge before the next person is called. After a
   quick relapse, that's the time that I had left. But while my call is ringing, the next person isn't
   called until I've had a fifth of the time to acknowledge, at least.
3. Once a room has recovered, nobody is called about it, not even by a retry, until it reads bad again.
   Canceling its calls never waits for an earlier alarm's.
4. A relapse within the grace period resumes at the step that was reached, once any delay or hold is
   over. A later one starts from the top, and inherits nothing.
5. A silent sensor never closes an alarm, not even when `settle_seconds` run out.
6. A stalled call is retried, doesn't ring me twice, and doesn't hold up another room. Nor does a log
   that nobody reads hold up any.
7. After a shutdown no call is placed, and the report lists every alarm that's still open.
8. A dangerous reading is never kept quiet by a delay, by a missing age, or by the acknowledgment of a
   call that wasn't urgent or was about the other side.
9. No run of relapses or silence stretches a delay or a hold beyond its setting.
10. The pager hears nothing of an alarm that spends its whole life delayed or held.
11. With `settle_seconds`, an alarm that isn't delayed closes only on a safe measurement made at least
    that long after its last bad reading arrived.
12. Once calls have begun, a dip into range that ends before `settle_seconds` run out cancels no call,
    and rings nobody an extra time.

## Other rules
- Both ends of a room's range are safe. One reading is enough to open an alarm. One is enough to close
  it too, if it was measured after any `settle_seconds` or the alarm is still delayed.
- Silence doesn't start the count again. So after a silence of `settle_seconds` or more, one safe
  measurement is a recovery.
- A safe reading's age is counted back from when it was asked for, so a slow reply looks older.
- When an acknowledgment is seen, it's judged by the alarm's last bad reading. If that's dangerous on a
  side that it doesn't cover, it's dropped at once, even if the sensor is now silent or the room is
  settling.
- A delay is over at its last instant, even if the first call hasn't gone yet. From then on the alarm
  has to settle.
- A held alarm has to settle like any other. If its hold lapses meanwhile, the calls start again, and
  are urgent if its last bad reading was dangerous, though the room now reads safe.
- A reading that's out of range counts however old it is, and even if it's below 0 or over 100. A
  safe one counts only if it's fresh, its age isn't negative, and it was measured after the last bad
  one.
- A bad reading from before a recovery reopens the alarm. Doubt favors the artworks.
- A sensor reply whose percentage is missing, isn't a number, or is "NaN" or "Infinity" is silence.
- An age in quotes, even "3" or "Infinity", isn't a number. Nor is one that's too large for a float.
- Swinging from too damp to too dry with no safe reading between is the same alarm.
- The grace period runs from the reading that showed the recovery.
- A recovery keeps only what's left of a person's own time, and none of a resumed call's extra wait.
  A room that recovers with that time or the turn's attempts used up resumes at the next step.
- Danger starts the turn that's under way again, however little of it is left: even in a resumed
  call's extra wait, or the wait after its last failure.
- Until someone acknowledges, there's no limit on how often relapses ring one person.
- A call that rang but was never confirmed counts as failed, and isn't owed a fifth of the time.
- A spell that's delayed or held uses none of a turn's time or attempts. Its recovery starts the grace
  period afresh, like any other.
- An alarm's last bad reading is the last to arrive, even if another was measured later.
- The limit on `grace_seconds` with a delay applies to the defaults too, and doesn't allow for a sensor
  that measures less often than it's polled, or a service that's slower than `poll_seconds`.
- A setting that's `null` is refused. To do without one, leave it out.
- A recovery makes no last check for an acknowledgment, so one given since the last check isn't seen.
- An acknowledgment from someone whose turn has passed still counts. The alarm then stays open, with
  no more calls until the acknowledgment lapses or danger drops it.
- An acknowledgment with an empty or blank name is no acknowledgment. Any other name counts, even one
  that isn't on the call list.
- If acknowledgments can't be read, the calls go on as if there were none. Each retry and each next
  call waits for a check first, so a slow one delays it.
- A call that the pager refuses is retried like one that stalls. Failed attempts carry over a quick
  relapse, and one that a recovery cuts short counts as failed.
- A quick relapse after an acknowledgment has lapsed gives that step all of its time and attempts again.
- The cancellation of a recovered or replaced ID goes at once, and again 5 seconds after each failure.
  If it's still unconfirmed when the room has another to cancel, its request or its wait is cut short,
  and it joins the earlier ones. A recovery with nothing to cancel leaves it alone.
- Earlier cancellations go one at a time, until each is confirmed. One that fails goes behind the
  others, and the next waits 5 seconds.
- A shutdown sends all the waiting cancellations at once and gives them 2 seconds. The limit on
  connections doesn't cover that.
- The report's warnings come room by room, in the config's order. "Oldest first" is within each room.
- If nobody reads the log, up to 1 MiB of it waits in memory, and later lines are dropped and counted.
  A shutdown gives it 1 second before the report.
- A shutdown leaves an open alarm's calls ringing.
