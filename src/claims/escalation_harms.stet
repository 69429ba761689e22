// What an escalation must never do, whatever its rules say. Each function plays out some events,
// and claims that they do no harm. Nothing calls them. They're here to be proved.
part of escalation

// One harm that relapses mustn't do is to leave someone no time to answer. So however little of a
// turn is left when its call is confirmed, and whatever the pager says next, the turn lasts for a
// fifth of the time to acknowledge.
pub fn call_can_be_answered(
  start: Escalation,
  confirmed_at: MonotonicTime,
  answers: [(Event, MonotonicTime)],
) -> Bool {
  require start.stage is :due
  require start.time_to_acknowledge > 0s  // The config refuses any other.
  claim result

  earliest_end = confirmed_at + start.time_to_acknowledge / 5
  var escalation = start
  escalation.record(:call_placed, confirmed_at)
  spec ringing = escalation
  for (event, at) in answers {
    // Until then the turn stays theirs, and only an acknowledgment changes anything.
    invariant escalation.step == start.step
    invariant escalation == ringing or escalation.stage is :acknowledged(_)

    if event is :unanswered(as_of) and as_of >= earliest_end { break }
    escalation.record(event, at)
  }

  escalation.step == start.step
}

// Another harm is to keep the next person from ever being called. So whatever the pager answers
// during a spell of calls, or if it never answers, a spell that nobody acknowledges brings their
// turn closer. It also leaves an urgent episode urgent, so that danger can't start the turn over
// a second time.
pub fn spell_makes_headway(
  start: Escalation,
  answers: [(Event, MonotonicTime)],
  recovered_at: MonotonicTime,
  relapsed_at: MonotonicTime,
) -> Bool {
  require start.stage is :due
  require start.time_to_acknowledge > 0s  // The config refuses any other.
  claim result

  var escalation = start
  for (event, at) in answers {
    invariant escalation.step >= start.step and escalation.is_urgent == start.is_urgent
    invariant escalation.stage is :due | :retrying(_) | :ringing(_)
    invariant if escalation.step == start.step {
      escalation.time_left == start.time_left and match escalation.stage {
        :due => escalation.failures >= start.failures
        :retrying(_) => escalation.failures > start.failures
        :ringing(since) => escalation.failures >= start.failures and since < recovered_at
        :delayed(_) | :acknowledged(_) => false
      }
    }

    if event is :acknowledged(_) { return true }
    if at < recovered_at { escalation.record(event, at) }
  }

  next = escalation.paused(recovered_at).resumed(recovered_at, relapsed_at)
  if next.stage is not :due or next.is_urgent != start.is_urgent { return false }

  next.step > start.step
    or (next.step == start.step
      and next.failures >= start.failures
      and next.time_left <= start.time_left
      and (next.failures > start.failures or next.time_left < start.time_left))
}

// Nor may a bad number hold up an urgent alarm. So whatever the pager answers, the waits after one
// turn's failed calls add up to 14 seconds at most.
pub fn urgent_retries_are_brief(start: Escalation, answers: [(Event, MonotonicTime)]) -> Bool {
  require start.stage is :due and start.is_urgent
  claim result

  var escalation = start, waited = 0s
  for (event, at) in answers {
    invariant match escalation.failures {
      0 => waited <= 0s
      1 => waited <= 2s
      2 => waited <= 6s
      else => waited <= 14s
    }

    was_due = escalation.stage is :due
    escalation.record(event, at)
    if escalation.step != start.step { break }
    if was_due and escalation.stage is :retrying(until) { waited += until - at }
  }

  waited <= 14s
}

// Nor may relapses stretch a delay. Each gap is a recovery and the relapse after it, and however
// many there are, the call is due, or will be once the spells add up to the delay.
pub fn delay_is_not_stretched(
  time_to_acknowledge: Duration,
  delay: Duration,
  opened_at: MonotonicTime,
  gaps: [(MonotonicTime, MonotonicTime)],
) -> Bool {
  claim result

  var escalation = Escalation(time_to_acknowledge).delayed_by(delay, opened_at)
  var spell_start = opened_at, earlier_spells = 0s
  for (recovered_at, relapsed_at) in gaps {
    if recovered_at < spell_start { break }  // The clock never goes back.
    escalation = escalation.paused(recovered_at).resumed(recovered_at, relapsed_at)
    earlier_spells += recovered_at - spell_start
    spell_start = relapsed_at
  }

  calls_within(escalation, spell_start, delay - earlier_spells)
}

// The same goes for a hold, counted from when its acknowledgment was seen.
pub fn hold_is_not_stretched(
  start: Escalation,
  by: Responder,
  seen_at: MonotonicTime,
  gaps: [(MonotonicTime, MonotonicTime)],
) -> Bool {
  require start.stage is not :acknowledged(_)
  require start.hold is some(hold) and hold > 0s  // The config refuses any other.
  claim result

  limit = start.hold else panic("it's required")
  var escalation = start
  escalation.record(:acknowledged(by), seen_at)
  for (recovered_at, relapsed_at) in gaps {
    escalation = escalation.paused(recovered_at).resumed(recovered_at, relapsed_at)
  }

  calls_within(escalation, seen_at, limit)
}

fn calls_within(escalation: Escalation, from: MonotonicTime, limit: Duration) -> Bool {
  escalation.stage is :due or (escalation.quiet_until() is some(until) and until - from <= limit)
}
