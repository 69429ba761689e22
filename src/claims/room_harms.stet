// What a room must never do, whatever its rules say. Each function plays out some events, and
// claims that they do no harm. Nothing calls them. They're here to be proved.
part of room

// All that can happen to an alarm.
pub type Input =
  | reading(Reading)
  | call(number: Int, percent: Measured)
  | answer(number: Int, event: Event, at: MonotonicTime)
  | wake(at: MonotonicTime)

// The harm that an acknowledgment mustn't do is to hide danger that it didn't know of. So whatever
// has happened to an alarm that isn't urgent, and whatever the pager says next about a number that
// it knew, danger leaves an urgent call due.
pub fn danger_is_heard(
  take room: Room,
  reading: Reading,
  number: Int,
  take late_answer: Event,
  answered_at: MonotonicTime,
) -> Bool {
  proved require is_dangerous(room.rules, reading.percent)
  proved require if latest_escalation(room) is some(latest) { not latest.is_urgent }
  proved require number <= room.last_number
  proved require if room.alarm is some(open) and open.number == number { open.call_has_come_due }
  claim result

  _ = room.observe(reading)
  _ = room.record(number, late_answer, answered_at)
  room.alarm is some(open) and open.escalation.is_urgent and open.escalation.stage is :due
}

// The harm that a dip into range mustn't do is to cancel a call or to ring someone again. So
// whatever else happens after a bad reading, a reading in range that may have been measured in the
// time to settle leaves an alarm that isn't delayed open and as it was, and wakes no task. That's
// so however late or often it arrives.
pub fn dip_changes_nothing(take room: Room, bad: Reading, later: [Input]) -> Bool {
  proved require room.rules.settle is not none and not is_in(room.rules.range, bad)
  claim result

  rules = room.rules
  settle = rules.settle else panic("it's required")
  _ = room.observe(bad)
  for input in later {
    invariant room.alarm is some(open) and open.last_bad_arrived_at >= bad.received_at

    match input {
      :call(number, percent) => room.mark_tried(number, percent)
      :answer(number, event, at) => _ = room.record(number, event, at)
      :wake(at) => _ = room.end_quiet(at)
      :reading(reading) => {
        now = reading.received_at
        if now < max(bad.received_at, reading.asked_at) { break }  // The clock never goes back.
        if reading.age is some(age)
            and age >= 0s
            and (reading.asked_at - age) - bad.received_at >= settle {
          break
        }

        was = room.alarm else return false
        to_cancel = copy room.to_cancel
        change = room.observe(reading)
        if was.escalation.stage is :delayed(until) and now < until {
          if change == Change { kind: :recovered } { return true }
        } else if rules.range.low <= reading.percent <= rules.range.high {
          if change is not none or room.alarm != was or room.to_cancel != to_cancel { return false }
        }
      }
    }
  }

  room.alarm is not none
}

// The harm that an answer about one side mustn't do is to hide danger on the other. So once a call
// has been tried under a number, and whatever happens until another number is acknowledged, danger
// on the other side from that call always has urgent calls under way.
pub fn other_side_is_heard(take room: Room, number: Int, said: Measured, later: [Input]) -> Bool {
  proved require room.has_open(number) and room.alarm?.escalation.stage is some(:due)
  proved require room.rules.range.low < room.rules.range.high  // The config refuses any other.
  claim result

  rules = room.rules
  was_damp = said > rules.range.high
  spec other = if was_damp { Side.dry } else { Side.damp }
  room.mark_tried(number, said)
  for input in later {
    invariant identical(room.rules, rules) and room.last_number >= number
    invariant if room.alarm is some(open) and open.number == number {
      open.call_has_come_due and open.told is not :nothing and open.told != :only(other)
    }

    invariant if latest_escalation(room)?.stage is some(:acknowledged(given)) {
      given.side != other
    }

    match input {
      :reading(reading) => _ = room.observe(reading)
      :call(id, percent) => room.mark_tried(id, percent)
      :answer(id, :acknowledged(_), _) if id != number => break
      :answer(id, event, at) => _ = room.record(id, event, at)
      :wake(at) => _ = room.end_quiet(at)
    }

    open = room.alarm else continue
    limit = if was_damp { rules.danger.below } else { rules.danger.above }
    if limit is some(percent)
        and (if was_damp { open.percent < percent } else { open.percent > percent }) {
      is_calling = open.escalation.stage is :due | :retrying(_) | :ringing(_)
      if not (is_calling and open.escalation.is_urgent) { return false }
    }
  }

  true
}
