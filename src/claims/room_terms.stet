// The terms that the claims about a room use. None of this runs. Some of it repeats the code on
// purpose, so that one slip can't change both a rule and the claim that checks it.
part of room

// ## A bad reading

spec fn is_in(range: Range, reading: Reading) -> Bool { range.low <= reading.percent <= range.high }

// The alarm keeps the last bad percentage, when it arrived, and the latest time that a bad one
// could be from. What was kept for a relapse doesn't change.
spec fn keeps_bad_reading(was: Room, next: Room, reading: Reading) -> Bool {
  open = next.alarm else return false
  latest = reading.received_at - max(reading.age else 0s, 0s)
  identical(open.percent, reading.percent)
    and open.last_bad_arrived_at == reading.received_at
    and open.last_bad_measured_by == max(was.alarm?.last_bad_measured_by else latest, latest)
    and next.last_recovery == was.last_recovery
}

// A new alarm has a number that no earlier one had, since the pager refuses a canceled one. It's at
// the step that was reached after a quick relapse, and otherwise inherits nothing.
spec fn opens_alarm(was: Room, next: Room, reading: Reading, change: Change?) -> Bool {
  open = next.alarm else return false
  now = reading.received_at
  open.number == was.last_number + 1
    and open.opened_at == now
    and open.call_has_come_due == (open.escalation.stage is :due)
    and open.told is :nothing
    and open.escalation.step == first_step(was, now)
    and takes_up_episode(was, open.escalation, reading, change)
    and (is_relapse(was, now) or inherits_nothing(was.rules, open.escalation, reading))
}

spec fn is_relapse(room: Room, now: MonotonicTime) -> Bool {
  room.last_recovery is some(kept) and now - kept.at <= room.rules.grace_period
}

spec fn first_step(room: Room, now: MonotonicTime) -> Int {
  kept = room.last_recovery else return 0
  if now - kept.at <= room.rules.grace_period { kept.escalation.step } else { 0 }
}

// The episode is taken up as it was left, unless this reading's danger would be unheard.
spec fn takes_up_episode(was: Room, next: Escalation, reading: Reading, change: Change?) -> Bool {
  start = starting_point(was, reading.received_at)
  if is_unheard(was.rules, start, reading.percent) {
    return tells_of_danger(start, false, change) and starts_again(start, next)
  }

  next == start and match start.stage {
    :due if is_relapse(was, reading.received_at) => change == Change { kind: :resumed }
    :due => change == Change { kind: :opened }
    :delayed(_) => change == Change { kind: :delayed }
    :acknowledged(_) => change == Change { kind: :held }
    :retrying(_) | :ringing(_) => false
  }
}

spec fn starting_point(room: Room, now: MonotonicTime) -> Escalation {
  if room.last_recovery is some(kept) and is_relapse(room, now) {
    kept.escalation.resumed(kept.at, now)
  } else {
    Escalation(room.rules.time_to_acknowledge, room.rules.hold).delayed_by(room.rules.delay, now)
  }
}

spec fn inherits_nothing(rules: Rules, escalation: Escalation, reading: Reading) -> Bool {
  escalation.time_left == rules.time_to_acknowledge
    and escalation.failures == 0
    and escalation.is_urgent == is_dangerous(rules, reading.percent)
    and if rules.delay > 0s and not escalation.is_urgent {
      escalation.stage == :delayed(reading.received_at + rules.delay)
    } else {
      escalation.stage is :due
    }
}

// While an alarm stays open, only danger that's unheard disturbs its calls. So until someone has
// acknowledged, changing sides doesn't.
spec fn continues_alarm(was: Room, next: Room, reading: Reading, change: Change?) -> Bool {
  earlier = was.alarm else return false
  open = next.alarm else return false
  open.opened_at == earlier.opened_at
    and if is_unheard(was.rules, earlier.escalation, reading.percent) {
      tells_of_danger(earlier.escalation, earlier.call_has_come_due, change)
        and calls_start_again(was, next)
    } else {
      change is none
        and open.number == earlier.number
        and open.call_has_come_due == earlier.call_has_come_due
        and open.told == earlier.told
        and open.escalation == earlier.escalation
    }
}

// ## A recovery

// A fresh, safe reading that was measured after the last bad one, and after any time that the air
// needs to settle.
spec fn shows_recovery(rules: Rules, alarm: Alarm, reading: Reading) -> Bool {
  age = reading.age else return false
  measured_at = reading.asked_at - age
  is_in(rules.range, reading)
    and age >= 0s
    and reading.received_at - measured_at <= rules.max_reading_age
    and measured_at > alarm.last_bad_measured_by
    and if rules.settle is some(settle) and not is_delayed(alarm, reading.received_at) {
      measured_at - alarm.last_bad_arrived_at >= settle
    } else {
      true
    }
}

spec fn is_delayed(alarm: Alarm, now: MonotonicTime) -> Bool {
  alarm.escalation.stage is :delayed(until) and now < until
}

// A recovery keeps the step that was reached, which is the next one if this turn has nothing left,
// along with the time and attempts that `paused` claims. The alarm's number is put down to be
// canceled, unless it never had a call due.
spec fn closes_alarm(was: Room, next: Room, now: MonotonicTime, change: Change?) -> Bool {
  closed = was.alarm else return false
  kept = next.last_recovery else return false
  next.alarm is none
    and next.last_number == was.last_number
    and kept.at == now
    and kept.escalation == closed.escalation.paused(now)
    and kept.escalation.step
      == closed.escalation.step + (if is_used_up(closed.escalation, now) { 1 } else { 0 })
    and change == Change { kind: :recovered, retires_number: closed.call_has_come_due }
    and if closed.call_has_come_due {
      cancellations.adds(was.to_cancel, next.to_cancel, closed.number, :recovered)
    }
}

// ## Danger

spec fn is_dangerous(rules: Rules, percent: F64) -> Bool {
  percent < (rules.danger.below else percent) or percent > (rules.danger.above else percent)
}

spec fn is_on(range: Range, percent: F64, side: Side?) -> Bool {
  side == if percent > range.high { Side.damp } else { Side.dry }
}

// Whether this is danger that no urgent call is telling of, and that nobody has taken on.
spec fn is_unheard(rules: Rules, escalation: Escalation, percent: F64) -> Bool {
  is_dangerous(rules, percent) and match escalation.stage {
    :delayed(_) => true
    :due | :retrying(_) | :ringing(_) => not escalation.is_urgent
    :acknowledged(given) => not (escalation.is_urgent and is_on(rules.range, percent, given.side))
  }
}

// The alarm is urgent and isn't delayed. An acknowledgment only keeps it quiet if it was already
// urgent, and for that side.
spec fn heeds_danger(was: Room, next: Room, percent: F64) -> Bool {
  open = next.alarm else return false
  open.escalation.is_urgent and match open.escalation.stage {
    :delayed(_) => false
    :acknowledged(given) => {
      latest_escalation(was) == open.escalation and is_on(was.rules.range, percent, given.side)
    }
    :due | :retrying(_) | :ringing(_) => true
  }
}

spec fn latest_escalation(room: Room) -> Escalation? {
  room.alarm?.escalation else room.last_recovery?.escalation
}

spec fn tells_of_danger(was: Escalation, retires_number: Bool, change: Change?) -> Bool {
  kind: ChangeKind = if was.is_urgent { :uncovered_danger } else { :turned_urgent }
  change == Change { kind, retires_number }
}

// ## Starting the calls again

// The open alarm's calls start again, under a new number just if the pager may know the old one.
spec fn calls_start_again(was: Room, next: Room) -> Bool {
  earlier = was.alarm else return false
  open = next.alarm else return false
  starts_again(earlier.escalation, open.escalation)
    and open.told is :nothing
    and if earlier.call_has_come_due {
      open.number == earlier.number + 1
        and cancellations.adds(was.to_cancel, next.to_cancel, earlier.number, :replaced)
    } else {
      open.number == earlier.number
    }
}

spec fn is_same_spell(was: Alarm, next: Alarm) -> Bool {
  next.opened_at == was.opened_at
    and next.last_bad_measured_by == was.last_bad_measured_by
    and next.last_bad_arrived_at == was.last_bad_arrived_at
    and identical(next.percent, was.percent)
}

// The result tells of each number to cancel, which is what wakes the task that cancels it.
spec fn tells_of_retiring(was: Room, next: Room, change: Change?) -> Bool {
  if change is some(told) and told.retires_number {
    next.to_cancel.waiting.size == was.to_cancel.waiting.size + 1
  } else {
    next.to_cancel == was.to_cancel
  }
}

// ## Any alarm

spec fn is_marked(open: Alarm) -> Bool {
  match open.escalation.stage {
    :due | :retrying(_) | :ringing(_) => open.call_has_come_due
    :delayed(_) => not open.call_has_come_due
    :acknowledged(_) => true
  }
}

spec fn has_configured_times(rules: Rules, escalation: Escalation) -> Bool {
  escalation.time_to_acknowledge == rules.time_to_acknowledge and escalation.hold == rules.hold
}

// Whether this could be the room's open alarm, but for any danger that it leaves unheard, and a
// first call that it hasn't noted as due.
spec fn can_store(room: Room, open: Alarm) -> Bool {
  open.number == room.last_number
    and every retired in room.to_cancel.waiting { retired.number != open.number }
    and (is_marked(open) or open.escalation.stage is :due)
    and has_configured_times(room.rules, open.escalation)
}

// Lets a claim name what `Escalation.record` does, since it can't call a function that edits.
fn recorded(
  take escalation: Escalation,
  take event: Event,
  now: MonotonicTime,
  side: Side?,
) -> Escalation {
  escalation.record(event, now, side)
  escalation
}
