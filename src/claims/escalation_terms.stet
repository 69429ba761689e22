// The terms that the claims about an escalation use. None of this runs. Some of it repeats the code
// on purpose, so that one slip can't change both a rule and the claim that checks it.
part of escalation

spec fn attempts_allowed(is_urgent: Bool) -> Int {
  if is_urgent { 3 } else { 8 }
}

spec fn turn_is_over(escalation: Escalation, event: Event) -> Bool {
  :unanswered(as_of) = event else return false
  match escalation.stage {
    :ringing(since) =>
      as_of >= since + escalation.time_left and as_of >= since + escalation.time_to_acknowledge / 5
    :retrying(until) =>
      as_of >= until and escalation.failures >= attempts_allowed(escalation.is_urgent)
    :delayed(_) | :due | :acknowledged(_) => false
  }
}

pub spec fn starts_again(was: Escalation, next: Escalation) -> Bool {
  next.stage is :due
    and next.step == was.step
    and next.failures == 0
    and next.time_left == was.time_to_acknowledge
}

spec fn is_quiet(escalation: Escalation) -> Bool {
  escalation.stage is :delayed(_)
    or (escalation.stage is :acknowledged(_) and escalation.hold is not none)
}

pub spec fn has_lapsed(escalation: Escalation, now: MonotonicTime) -> Bool {
  escalation.stage is :acknowledged(given) and given.until is some(until) and until <= now
}

// Whether a recovery at `now` leaves the turn with no time or no attempts.
pub spec fn is_used_up(escalation: Escalation, now: MonotonicTime) -> Bool {
  match escalation.stage {
    :due => escalation.failures == attempts_allowed(escalation.is_urgent) - 1
    :retrying(_) => escalation.failures == attempts_allowed(escalation.is_urgent)
    :ringing(since) => now >= since + escalation.time_left
    :delayed(_) | :acknowledged(_) => false
  }
}
