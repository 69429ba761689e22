# Reviews

## 2027-01-06, at f6f067c
**No bug found.** Everything was tried on the built program, against fake services over real sockets.

### What was tried
- Settling: the ticket's eight cases, and 240 random stories that mix it with delays, holds,
  danger and acknowledgments. Every call and cancellation matched a model written from the tickets.
- Replies that stall, trickle, redirect, fail, are cut short or are compressed. Extreme percentages and
  ages, and odd names for rooms and for whoever acknowledges.
- Configs that are cut short, misspelled, linked, piped or emptied while in use, and timings at their
  limits. URLs with a path or a query, https, and a token.
- Two working rooms among 1,000 stalled calls and 1,000 stalled sensors. Both were called and canceled
  on time, in 60 MB. In another run, 7,000 IDs came and went with none left ringing, in 4 MB.
- A pause of the process, a restart while busy, `nohup`, and a log that's full, closed or unread.

### For the owner to decide
README.md or NOTES.md allows each of these, but each was seen and could hurt. The worst are first. The
room is safe from 45% to 55%, and calls ann, bo and cy.

1. **A sensor that fails in a safe room calls nobody.** That includes one that keeps saying
   `{"percent": 90, "age_seconds": null}`, with `danger_high` 65. It gets one line in the log, and a
   warning at shutdown. Should a long silence call someone? Should a bad percentage count with no age?
2. **An acknowledgment can hide much worse air.** With `settle_seconds`, danger limits of 35 and 65 and
   no hold, ann acknowledged an urgent call about 70%. The room then fell through its range to 10%,
   too quickly to settle, and nobody was called again. With no danger limits, the same went for a room
   that was acknowledged at 60% and then swung between 50% and 99%. Should danger on the other side
   call again? Should `settle_seconds` require a hold?
3. **One safe measurement can still be a recovery, if the sensor then dies.** With the default timings
   and `settle_seconds` 120, the room read 60% at 0 s. The sensor measured 50% at 10 s and never again,
   and the service kept giving that, with its true age. At 120 s the alarm was canceled, since 110 s old
   still counts as fresh. The next poll found the sensor silent, and by item 1 nobody was called.
   Should the safe reading have to be *measured* after the count runs out?
4. **A hold seldom starts in a room that's bad for one poll at a time.** With the default timings and
   `hold_seconds` 3600, the readings alternated between 60% and 50%. ann acknowledged each call after
   5 s, and was rung ten times in five minutes. In a faster run, her acknowledgments were all missed,
   and bo and cy were rung too. That follows from "a recovery makes no last check", which was settled
   before there were holds. `settle_seconds` prevents it. Should a room with a hold make that check?
5. **A restart leaves calls ringing for good.** The earlier run's calls weren't canceled when the room
   recovered. A restart also served a whole delay again, and rang ann during her hold.
6. **Silence while settling** does as the two open questions in NOTES.md say. A room that read safe and
   then fell silent kept being called about. One that read bad, fell silent for `settle_seconds` and
   then read safe recovered at once, and its next bad reading rang the same person again.

### What's called proved
In a scratch copy, each of these slips left every claim proved. The committed code has none of them, and
README.md now says that they aren't covered.
- Giving every room the first room's name and call list.
- Counting a hold from a day after its acknowledgment was seen.
- Failing every call after the first step, or every cancellation after the first ID, without sending it.
- Letting each reading in a dip interrupt a call that the pager hasn't yet confirmed. This one passed
  `stet test` too. By hand, the committed program left both a slow and a stalled call alone.
