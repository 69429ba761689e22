# Notes

## Open questions
- **Should a silent sensor call anyone?** SPEC.md only says that silence isn't recovery. Today it's
  logged and listed at shutdown, but a room that was safe when its sensor died raises no alarm.
- **Does an acknowledgment outlast a quick relapse?** Today it doesn't. Whoever answered may have
  seen the room recover and left, so the step that was reached is called again.
- **Does a resumed step get its whole time again?** Today it gets what was left of it. Otherwise a
  room that hovers at its limit would call the same absent person forever.

## What must always hold
1. When a room is too damp or too dry, we're called in the listed order, and the calls go on until
   one of us acknowledges or the room recovers.
2. Once my call is placed, I get my time to acknowledge before the next person is called.
3. Once a room has recovered, nobody is called about it, not even by a retry.
4. A relapse within the grace period resumes at the step that was reached. A later one starts from
   the top.
5. A silent sensor never closes an alarm.
6. A stalled call is retried, doesn't ring me twice, and doesn't hold up another room.
7. After a shutdown no call is placed, and the report lists every alarm that's still open.
