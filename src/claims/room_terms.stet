// The terms that the claims about a room use. None of this runs. Some of it repeats the code on
// purpose, so that one slip can't change both a rule and the claim that checks it.
part of room

spec fn is_in(range: Range, reading: Reading) -> Bool { range.low <= reading.percent <= range.high }

spec fn is_dangerous(rules: Rules, percent: F64) -> Bool {
  percent < (rules.danger.below else percent) or percent > (rules.danger.above else percent)
}

spec fn is_on(range: Range, percent: F64, side: Side?) -> Bool {
  side == if percent > range.high { Side.damp } else { Side.dry }
}

// Whether this is danger that no urgent call is telling of, and that nobody has taken on.
spec fn is_unheard(rules: Rules, escalation: Escalation, percent: F64) -> Bool {
  is_dangerous(rules, percent) and match escalation.stage {
    :delayed(_) => true
    :due | :retrying(_) | :ringing(_) => not escalation.is_urgent
    :acknowledged(given) => not (escalation.is_urgent and is_on(rules.range, percent, given.side))
  }
}

spec fn tells_of_danger(was: Escalation, retires_number: Bool, change: Change?) -> Bool {
  kind: ChangeKind = if was.is_urgent { :uncovered_danger } else { :turned_urgent }
  change == Change { kind, retires_number }
}

spec fn shows_recovery(rules: Rules, alarm: Alarm, reading: Reading) -> Bool {
  age = reading.age else return false
  measured_at = reading.asked_at - age
  is_in(rules.range, reading)
    and age >= 0s
    and reading.received_at - measured_at <= rules.max_reading_age
    and measured_at > alarm.last_bad_measured_by
    and if rules.settle is some(settle) and not is_delayed(alarm, reading.received_at) {
      measured_at - alarm.last_bad_arrived_at >= settle
    } else {
      true
    }
}

spec fn is_delayed(alarm: Alarm, now: MonotonicTime) -> Bool {
  alarm.escalation.stage is :delayed(until) and now < until
}

spec fn first_step(room: Room, now: MonotonicTime) -> Int {
  kept = room.last_recovery else return 0
  if now - kept.at <= room.rules.grace_period { kept.escalation.step } else { 0 }
}

spec fn is_relapse(room: Room, now: MonotonicTime) -> Bool {
  room.last_recovery is some(kept) and now - kept.at <= room.rules.grace_period
}

spec fn starting_point(room: Room, now: MonotonicTime) -> Escalation {
  if room.last_recovery is some(kept) and is_relapse(room, now) {
    kept.escalation.resumed(kept.at, now)
  } else {
    Escalation(room.rules.time_to_acknowledge, room.rules.hold).delayed_by(room.rules.delay, now)
  }
}

spec fn latest_escalation(room: Room) -> Escalation? {
  room.alarm?.escalation else room.last_recovery?.escalation
}

spec fn tells_of_retiring(was: Room, next: Room, change: Change?) -> Bool {
  if change is some(told) and told.retires_number {
    next.to_cancel.waiting.size == was.to_cancel.waiting.size + 1
  } else {
    next.to_cancel == was.to_cancel
  }
}

// The open alarm's calls start again, under a new number just if the pager may know the old one.
spec fn calls_start_again(was: Room, next: Room) -> Bool {
  earlier = was.alarm else return false
  open = next.alarm else return false
  starts_again(earlier.escalation, open.escalation)
    and open.told is :nothing
    and if earlier.call_has_come_due {
      open.number == earlier.number + 1
        and cancellations.adds(was.to_cancel, next.to_cancel, earlier.number, :replaced)
    } else {
      open.number == earlier.number
    }
}

// Whether this could be the room's open alarm, but for any danger that it leaves unheard, and a
// first call that it hasn't noted as due.
spec fn can_store(room: Room, open: Alarm) -> Bool {
  open.number == room.last_number
    and every retired in room.to_cancel.waiting { retired.number != open.number }
    and (is_marked(open) or open.escalation.stage is :due)
    and has_configured_times(room.rules, open.escalation)
}

spec fn is_marked(open: Alarm) -> Bool {
  match open.escalation.stage {
    :due | :retrying(_) | :ringing(_) => open.call_has_come_due
    :delayed(_) => not open.call_has_come_due
    :acknowledged(_) => true
  }
}

spec fn has_configured_times(rules: Rules, escalation: Escalation) -> Bool {
  escalation.time_to_acknowledge == rules.time_to_acknowledge and escalation.hold == rules.hold
}

spec fn is_same_spell(was: Alarm, next: Alarm) -> Bool {
  next.opened_at == was.opened_at
    and next.last_bad_measured_by == was.last_bad_measured_by
    and next.last_bad_arrived_at == was.last_bad_arrived_at
    and identical(next.percent, was.percent)
}

// Lets a claim name what `Escalation.record` does, since it can't call a function that edits.
fn recorded(
  take escalation: Escalation,
  take event: Event,
  now: MonotonicTime,
  side: Side?,
) -> Escalation {
  escalation.record(event, now, side)
  escalation
}
