fn at(elapsed: Duration) -> MonotonicTime { MonotonicTime.distant_past() + 1h + elapsed }

test "a conservator's time runs from when their call is placed" {
  var escalation = Escalation(5m)
  escalation.record(:call_placed, at(10s))
  escalation.record(:unanswered(at(309s)), at(315s))  // This answer was slow, and is out of date.
  expect escalation.step == 0

  escalation.record(:unanswered(at(310s)), at(316s))
  expect escalation.step == 1 and escalation.stage == :due
}

test "the call list starts again when it runs out" {
  call_list: List<Text> = ["ann", "bo"]
  expect [0, 1, 2, 3].map(step => "{conservator_at(step, call_list)}") == ["ann", "bo", "ann", "bo"]
}

test "retries back off, and after eight attempts it's the next person's turn" {
  var escalation = Escalation(5m), now = at(0s)
  for delay in [2s, 4s, 8s, 16s, 32s, 60s, 60s, 60s] {
    expect escalation.step == 0 and escalation.stage == :due
    escalation.record(:call_failed, now)
    now += delay
    expect escalation.stage == :retrying(now)
    escalation.record(:unanswered(now), now)
  }

  expect escalation.step == 1 and escalation.stage == :due and escalation.failures == 0
}

test "an acknowledgment ends the calls, even between retries" {
  var escalation = Escalation(5m)
  escalation.record(each(Event.call_placed, Event.call_failed), at(0s))
  escalation.record(:acknowledged("ann"), at(1s))
  escalation.record(:unanswered(at(1h)), at(1h))
  expect escalation.step == 0
    and escalation.stage == :acknowledged(Acknowledgment { by: "ann", until: none })
}

fn after_failures(count: Int, is_urgent: Bool = false) -> Escalation {
  var escalation = Escalation(5m).started_again(is_urgent)
  for _ in 0..count {
    escalation.record(:unanswered(at(1m)), at(0s))
    escalation.record(:call_failed, at(0s))
  }

  escalation
}

test "a recovery ends a turn only if it has no attempts left" {
  (failures, step, carried_over) = each((1, 0, 1), (7, 0, 7), (8, 1, 0))
  resumed = after_failures(failures).paused(at(1s))
  expect resumed.step == step and resumed.failures == carried_over and resumed.time_left == 5m
}

test "a recovery ends an urgent turn during its third attempt or the wait after it" {
  (failures, is_retrying, step, carried_over) =
    each((1, true, 0, 2), (2, false, 0, 2), (2, true, 1, 0), (3, false, 1, 0))
  var escalation = after_failures(failures, is_urgent: true)
  if is_retrying { escalation.record(:unanswered(at(1m)), at(1m)) }
  resumed = escalation.paused(at(1m))
  expect resumed.step == step and resumed.failures == carried_over and resumed.is_urgent
}

test "a recovery ends a turn only if it has no time left" {
  (elapsed, step, time_left) = each((5m - 1ms, 0, 1ms), (5m, 1, 5m), (1h, 1, 5m))
  var escalation = Escalation(5m)
  escalation.record(:call_placed, at(0s))
  resumed = escalation.paused(at(elapsed))
  expect resumed.step == step and resumed.time_left == time_left
}

test "someone who acknowledged after their last attempt gets a whole turn at a relapse" {
  var escalation = after_failures(8)
  escalation.record(:acknowledged("ann"), at(1s))
  expect escalation.paused(at(2s)) == Escalation(5m)
}

// Returns a turn of 5m whose call was resumed at 10m, with this much left.
fn resumed_with(time_left: Duration) -> Escalation {
  var escalation = Escalation(5m)
  escalation.record(:call_placed, at(0s))
  escalation = escalation.paused(at(5m - time_left))
  escalation.record(:call_placed, at(10m))
  escalation
}

test "a resumed call rings for the time that was left or a minute, whichever is longer" {
  (time_left, rings_for) = each((1ms, 1m), (1m, 1m), (61s, 61s))
  var escalation = resumed_with(time_left)
  escalation.record(:unanswered(at(10m + rings_for - 1ms)), at(1h))
  expect escalation.step == 0

  escalation.record(:unanswered(at(10m + rings_for)), at(1h))
  expect escalation.step == 1 and escalation.time_left == 5m
}

test "a recovery keeps only a conservator's own time, and ends a turn that's in its extra wait" {
  (elapsed, step, time_left) = each((4s, 0, 6s), (10s, 1, 5m), (59s, 1, 5m))
  resumed = resumed_with(10s).paused(at(10m + elapsed))
  expect resumed.step == step and resumed.time_left == time_left
}
