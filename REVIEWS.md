# Reviews
Each review describes the program at the commit that it names. Since then, the owner has settled the
first review's gaps 3 and 6, the missing age in 1 and the other side's danger in 2, and the second
review's gaps 1 and 2. README.md and NOTES.md say what holds today. The rest stay as they are.

## 2027-01-06, at f6f067c
**No bug found.** Everything was tried on the built program, against fake services over real sockets.

### What was tried
- Settling: the ticket's eight cases, and 240 random stories that mix it with delays, holds,
  danger and acknowledgments. Every call and cancellation matched a model written from the tickets.
- Replies that stall, trickle, redirect, fail, are cut short or are compressed. Extreme percentages and
  ages, and odd names for rooms and for whoever acknowledges.
- Configs that are cut short, misspelled, linked, piped or emptied while in use, and timings at their
  limits. URLs with a path or a query, https, and a token.
- Two working rooms among 1,000 stalled calls and 1,000 stalled sensors. Both were called and canceled
  on time, in 60 MB. In another run, 7,000 IDs came and went with none left ringing, in 4 MB.
- A pause of the process, a restart while busy, `nohup`, and a log that's full, closed or unread.

### For the owner to decide
README.md or NOTES.md allows each of these, but each was seen and could hurt. The worst are first. The
room is safe from 45% to 55%, and calls ann, bo and cy.

1. **A sensor that fails in a safe room calls nobody.** That includes one that keeps saying
   `{"percent": 90, "age_seconds": null}`, with `danger_high` 65. It gets one line in the log, and a
   warning at shutdown. Should a long silence call someone? Should a bad percentage count with no age?
2. **An acknowledgment can hide much worse air.** With `settle_seconds`, danger limits of 35 and 65 and
   no hold, ann acknowledged an urgent call about 70%. The room then fell through its range to 10%,
   too quickly to settle, and nobody was called again. With no danger limits, the same went for a room
   that was acknowledged at 60% and then swung between 50% and 99%. Should danger on the other side
   call again? Should `settle_seconds` require a hold?
3. **One safe measurement can still be a recovery, if the sensor then dies.** With the default timings
   and `settle_seconds` 120, the room read 60% at 0 s. The sensor measured 50% at 10 s and never again,
   and the service kept giving that, with its true age. At 120 s the alarm was canceled, since 110 s old
   still counts as fresh. The next poll found the sensor silent, and by item 1 nobody was called.
   Should the safe reading have to be *measured* after the count runs out?
4. **A hold seldom starts in a room that's bad for one poll at a time.** With the default timings and
   `hold_seconds` 3600, the readings alternated between 60% and 50%. ann acknowledged each call after
   5 s, and was rung ten times in five minutes. In a faster run, her acknowledgments were all missed,
   and bo and cy were rung too. That follows from "a recovery makes no last check", which was settled
   before there were holds. `settle_seconds` prevents it. Should a room with a hold make that check?
5. **A restart leaves calls ringing for good.** The earlier run's calls weren't canceled when the room
   recovered. A restart also served a whole delay again, and rang ann during her hold.
6. **Silence while settling** does as the two open questions in NOTES.md say. A room that read safe and
   then fell silent kept being called about. One that read bad, fell silent for `settle_seconds` and
   then read safe recovered at once, and its next bad reading rang the same person again.

### What's called proved
In a scratch copy, each of these slips left every claim proved. The committed code has none of them, and
README.md now says that they aren't covered.
- Giving every room the first room's name and call list.
- Counting a hold from a day after its acknowledgment was seen.
- Failing every call after the first step, or every cancellation after the first ID, without sending it.
- Letting each reading in a dip interrupt a call that the pager hasn't yet confirmed. This one passed
  `stet test` too. By hand, the committed program left both a slow and a stalled call alone.

## 2027-01-06, at 03f04dd
**No bug found.** This second review of the same code looked where the first didn't. Everything was tried
on the built program, against fake services over real sockets.

### What was tried
- https that goes wrong: an expired certificate and refused handshakes, with the log read or unread.
  Stalled handshakes, a TLS helper that's killed, and one working room among 1,200 stalled calls.
- Connections that are silently dropped, or reset after the reply. One room's late or doubled reply never
  became another's reading, and replies of 15 MB held up no other room. Low limits on open files.
- Odd replies: 1xx, 203, 204, 304, 410 and 429, a byte order mark, and extra or repeated fields. Tokens
  that are empty or badly pasted.
- 100 shutdowns amid calls, each by two signals. Signals to the whole process group, and shutdowns just
  before a retry and during a call's handshake. The log and the report sharing a file or a pipe.
- Seven minutes of 20 swinging rooms over faulty https, with 85,000 polls and 30,000 calls and
  cancellations. Memory stayed under 6 MB, plus 5 MB for the helper, and no cancellation was left waiting.
- The whole retry schedule, and a five-minute turn and delay, in real time.

Not tried: a name server that stalls, and a machine that sleeps.

### For the owner to decide
No document rules these out, but each was seen and could hurt. The worst are first, and the six above
still stand. The room is the same.

1. **A bad number holds up an urgent alarm for four minutes.** The room read 90%, with `danger_high` 65
   and `acknowledge_seconds` 60, and the pager refused every call to ann with 422. Nobody was rung until
   bo, at 242 s. Had ann just not answered, her turn would have been 60 s. When the room read 60% first and
   90% from 220 s, danger started her eight attempts again, and bo was rung at 467 s. So worse air made
   the first ring later. Should a refusal, or an urgent call that fails, move on sooner?
2. **With a delay, a grace period shorter than a poll can keep a damp room quiet for good.** Each safe
   reading then ends the episode, and the delay starts afresh. With `poll_seconds` 0.15, `grace_seconds`
   0.1, `delay_seconds` 3 and `settle_seconds` 1.2, 19 of every 20 readings were 64%. Nobody was called in
   12 times the delay. Should a delay require `grace_seconds` to be longer than `poll_seconds`?
3. **An age just below zero stops every recovery.** A service whose sensor's clock runs a little fast
   could give one. With `"age_seconds": -0.01`, the room read 60% and then 50% from 10 s on. ann's call was
   never canceled, and bo was rung at 300 s. Should a second or so be forgiven?
4. **A hold's reminder can go to someone who never took the alarm on.** With `hold_seconds` 60, ann
   acknowledged at 290 s, and the check at 300 s got a 503. bo was rung then, and again when her hold
   lapsed at 375 s. That's the step reached, as the ticket asked, but README.md's table says that whoever
   answered "is called again". Which is wanted?
5. **A slow reader has 5 seconds to take the report,** though the only limit that README.md gives is 10.
   With standard output full for longer, the program said that the report was lost, and exited with 3 at
   5 s. The log has no alarm IDs, so nothing then named the calls left ringing. Should it have them?
6. **The report can look all clear with no reading behind it.** Every poll stalled from the start, and a
   shutdown at 9 s printed just `Open alarms: 0`. The warning comes only once a poll has timed out. Should
   a room that has never been read get one?
