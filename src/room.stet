// One room's alarm: when it opens, closes and resumes. Nothing here waits or calls a service.
//
// An episode is a run of alarms, each opening within the grace period of the last recovery. They
// share one Escalation.
//
// The terms that the claims use, such as `opens_alarm`, are defined in claims/room_terms.stet.
import ./cancellations { Cancellations }
import ./escalation { Escalation, Event, has_lapsed, is_used_up, starts_again }
import ./humidity { Danger, Measured, Range, Reading, Side }

part claims/room_terms, claims/room_harms

pub data Rules {
  range: Range,
  max_reading_age: Duration,
  time_to_acknowledge: Duration,
  grace_period: Duration,
  delay: Duration = 0s,
  hold: Duration? = none,
  settle: Duration? = none,  // from the last bad reading to a measurement that shows recovery
  danger: Danger = Danger {},
}
  // No dangerous reading can pass as a safe one.
  where (danger.below else range.low) <= range.low and (danger.above else range.high) >= range.high

// One spell out of range, up to its recovery. The pager knows it by its number, which is replaced
// if its calls start again. Each of a room's numbers is higher than the last.
pub data Alarm {
  number: Int,
  opened_at: MonotonicTime,
  percent: Measured,                    // the last reading that was out of range
  last_bad_arrived_at: MonotonicTime,   // when that reading arrived
  last_bad_measured_by: MonotonicTime,  // No reading that was out of range was measured after this.
  escalation: Escalation,
  call_has_come_due: Bool = false,  // under this number, so that the pager may know it
  told: Told = :nothing,
}

// What the calls that were tried under one number have said. Even one that failed may have rung.
pub type Told = nothing | only(Side) | both_sides

fn Told.side(self) -> Side? {
  if self is :only(side) { side } else { none }
}

// What's kept of an alarm that has closed, in case of a relapse.
pub data Recovery { at: MonotonicTime, escalation: Escalation }

// Something that the room's tasks have to act on. If it retires a number, there are calls to
// cancel.
pub data Change { kind: ChangeKind, retires_number: Bool = false }

pub type ChangeKind =
  | opened
  | resumed
  | delayed
  | held
  | delay_ended
  | hold_lapsed
  | turned_urgent
  | uncovered_danger  // on a side that the acknowledgment doesn't cover
  | recovered

pub type Room {
  pub readonly rules: Rules,
  pub readonly alarm: Alarm? = none,
  pub readonly last_recovery: Recovery? = none,
  pub readonly last_number: Int = 0,
  pub readonly to_cancel: Cancellations = Cancellations(),
}
  claim @last_number >= 0

  // The calls of an open alarm are never waiting to be canceled.
  claim every retired in @to_cancel.waiting { retired.number <= @last_number }
  claim if @alarm is some(open) {
    open.number == @last_number
      and every retired in @to_cancel.waiting { retired.number != open.number }
  }
  claim if @last_recovery is some(kept) {
    kept.escalation.stage is :due | :delayed(_) | :acknowledged(_)
  }

  // Any number that the pager is asked about is marked, so that it will be canceled.
  claim if @alarm is some(open) { is_marked(open) }

  // While the last bad reading is dangerous, urgent calls are going on, or were acknowledged for
  // that side.
  claim if @alarm is some(open) { not is_unheard(@rules, open.escalation, open.percent) }

  // Every turn and every hold is given the configured time, however many relapses there have been.
  claim if @alarm is some(open) { has_configured_times(@rules, open.escalation) }
  claim if @last_recovery is some(kept) { has_configured_times(@rules, kept.escalation) }

pub fn Room.new(rules: Rules) -> Room {
  claim identical(result.rules, rules) and result.alarm is none and result.last_recovery is none

  Room { rules }
}

pub fn Room.snapshot(self) -> Room {
  claim identical(result, self)

  self
}

pub fn Room.has_open(self, number: Int) -> Bool { @alarm is some(open) and open.number == number }

// ## Readings

// Only a reading can close an alarm, so a poll that fails has nothing to tell a room.
pub fn Room.observe(edit self, reading: Reading) -> Change? {
  // A reading that's out of range always leaves an alarm open: a new one, or the one that was.
  claim if not is_in(@rules.range, reading) {
    keeps_bad_reading(old self, self, reading)
      and if old @alarm is none {
        opens_alarm(old self, self, reading, result)
      } else {
        continues_alarm(old self, self, reading, result)
      }
  }

  // One that's in range closes the alarm if it shows a recovery, and otherwise changes nothing.
  claim if old @alarm is some(was) and shows_recovery(@rules, was, reading) {
    closes_alarm(old self, self, reading.received_at, result)
  } else if is_in(@rules.range, reading) {
    result is none and identical(self, old self)
  }

  // Whatever those rules say, danger is never delayed, or quieted by an answer that didn't know of
  // it.
  claim if is_dangerous(@rules, reading.percent) { heeds_danger(old self, self, reading.percent) }

  claim tells_of_retiring(old self, self, result)
  claim identical(@rules, old @rules)

  match @rules.range.judge(reading, @rules.max_reading_age) {
    :out_of_range => @observe_bad(reading)
    :safe => @observe_safe(reading)
    :unknown => none
  }
}

fn Room.observe_bad(edit self, reading: Reading) -> Change? {
  var open = @alarm else return @open_alarm(reading)
  open.percent = reading.percent
  open.last_bad_arrived_at = reading.received_at
  open.last_bad_measured_by = max(open.last_bad_measured_by, reading.latest())
  @store(open)
}

fn Room.open_alarm(edit self, reading: Reading) -> Change {
  proved require @alarm is none

  now = reading.received_at
  resumed = @escalation_to_resume(now)
  escalation =
    resumed else Escalation(@rules.time_to_acknowledge, @rules.hold).delayed_by(@rules.delay, now)
  kind: ChangeKind = match escalation.stage {
    :delayed(_) => :delayed
    :acknowledged(_) => :held
    else => if resumed is none { :opened } else { :resumed }
  }

  @last_number += 1
  open = Alarm {
    number: @last_number,
    opened_at: now,
    percent: reading.percent,
    last_bad_arrived_at: now,
    last_bad_measured_by: reading.latest(),
    escalation,
  }

  @store(open) else Change { kind }
}

fn Room.escalation_to_resume(self, now: MonotonicTime) -> Escalation? {
  recovery = try @last_recovery
  if now - recovery.at <= @rules.grace_period {
    recovery.escalation.resumed(recovery.at, now)
  } else {
    none
  }
}

fn Room.observe_safe(edit self, reading: Reading) -> Change? {
  open = try @alarm
  if not @rules.ends_spell(open, reading) { return none }

  now = reading.received_at
  @last_recovery = Recovery { at: now, escalation: open.escalation.paused(now) }
  @alarm = none
  if open.call_has_come_due { @to_cancel.add(open.number, :recovered) }
  Change { kind: :recovered, retires_number: open.call_has_come_due }
}

// Whether a safe reading was surely measured late enough to close the alarm.
fn Rules.ends_spell(self, alarm: Alarm, reading: Reading) -> Bool {
  measured_at = reading.earliest() else return false

  // A service that has lost touch with a sensor might fall back on an earlier reading.
  if measured_at <= alarm.last_bad_measured_by { return false }

  // An alarm that's still delayed needn't settle, or an opened door would use up more of the delay.
  if alarm.escalation.stage is :delayed(until) and reading.received_at < until { return true }

  settle = @settle else return true
  measured_at - alarm.last_bad_arrived_at >= settle
}

// ## The end of a delay or a hold

// Ends the open alarm's delay or hold, if its time has come. This needs no reading, since the
// sensor may be silent.
pub fn Room.end_quiet(edit self, now: MonotonicTime) -> Change? {
  claim if old @alarm is some(was) and has_lapsed(was.escalation, now) {
    result == Change { kind: :hold_lapsed, retires_number: was.call_has_come_due }
  } else if old @alarm is some(was) and was.escalation.stage is :delayed(until) and until <= now {
    result == Change { kind: :delay_ended }
  } else {
    result is none and identical(self, old self)
  }

  // It's still the same spell, and is urgent just if its last bad reading was dangerous.
  claim if result is not none {
    calls_start_again(old self, self)
      and old @alarm is some(was)
      and @alarm is some(open)
      and open.escalation.is_urgent == is_dangerous(@rules, was.percent)
      and is_same_spell(was, open)
  }

  claim tells_of_retiring(old self, self, result)
  claim identical(@rules, old @rules) and @last_recovery == old @last_recovery

  open = try @alarm
  until = try open.escalation.quiet_until()
  if now < until { return none }

  @start_again(open, if open.escalation.stage is :delayed(_) { :delay_ended } else { :hold_lapsed })
}

// ## Calls and their answers

// Notes that a call giving this percentage is about to be tried under this number.
pub fn Room.mark_tried(edit self, number: Int, percent: Measured) {
  claim if not (old self).has_open(number) { identical(self, old self) }
  claim identical(self, Room { ..old self, alarm: @alarm })

  // A number has told of just one side for as long as all of its calls agree.
  claim if old @alarm is some(was) and was.number == number {
    @alarm is some(open)
      and identical(open, Alarm { ..was, told: open.told })
      and if was.told is :nothing or is_on(@rules.range, percent, was.told.side()) {
        is_on(@rules.range, percent, open.told.side())
      } else {
        open.told is :both_sides
      }
  }

  side = @rules.range.side_of(percent)
  if edit @alarm is some(open) and open.number == number {
    open.told = if open.told is :nothing or open.told == :only(side) {
      :only(side)
    } else {
      :both_sides
    }
  }
}

// Takes in what came of a request about the alarm with this number.
pub fn Room.record(edit self, number: Int, take event: Event, now: MonotonicTime) -> Change? {
  // A late answer about a number that's been retired changes nothing.
  claim if not (old self).has_open(number) { result is none and identical(self, old self) }
  claim (@alarm is none) == (old @alarm is none) and @last_recovery == old @last_recovery

  // One about the open alarm goes to its escalation, and changes nothing else, unless it's an
  // acknowledgment that would leave the last bad reading's danger unheard.
  claim if result is none { identical(self, Room { ..old self, alarm: @alarm }) }
  claim if old @alarm is some(was) and was.number == number {
    answered = recorded(was.escalation, old event, now, was.told.side())
    @alarm is some(open)
      and if is_unheard(@rules, answered, was.percent) {
        old event is :acknowledged(_)
          and result == Change { kind: :uncovered_danger, retires_number: true }
          and calls_start_again(old self, self)
          and is_same_spell(was, open)
      } else {
        result is none and identical(open, Alarm { ..was, escalation: answered })
      }
  }

  claim tells_of_retiring(old self, self, result)
  claim identical(@rules, old @rules)

  var open = try @alarm
  if open.number != number { return none }

  open.escalation.record(event, now, open.told.side())
  @store(open)
}

// ## Starting the calls again

// Makes this the open alarm, and starts its calls again if it would leave danger unheard.
fn Room.store(edit self, take open: Alarm) -> Change? {
  proved require can_store(self, open)

  if @rules.leaves_danger_unheard(open) {
    kind: ChangeKind = if open.escalation.is_urgent { :uncovered_danger } else { :turned_urgent }
    return @start_again(open, kind)
  }

  if open.escalation.stage is :due { open.call_has_come_due = true }
  @alarm = open
  none
}

fn Rules.leaves_danger_unheard(self, alarm: Alarm) -> Bool {
  if not @danger.includes(alarm.percent) { return false }
  if not alarm.escalation.is_urgent { return true }

  alarm.escalation.stage is :acknowledged(given) and given.side != @range.side_of(alarm.percent)
}

// Makes a call due at the step reached, which is urgent if the last bad reading was dangerous. The
// pager remembers acknowledgments and the steps that have rung, so a number that it may know is
// replaced.
fn Room.start_again(edit self, open: Alarm, kind: ChangeKind) -> Change {
  proved require can_store(self, open)

  retires_number = open.call_has_come_due
  if retires_number { @last_number += 1 }
  @alarm = Alarm {
    ..open,
    number: @last_number,
    escalation: open.escalation.started_again(is_urgent: @rules.danger.includes(open.percent)),
    call_has_come_due: true,
    told: :nothing,
  }

  if retires_number { @to_cancel.add(open.number, :replaced) }
  Change { kind, retires_number }
}

// ## Canceling

pub fn Room.mark_canceled(edit self, number: Int) {
  claim cancellations.removes_only(old @to_cancel, @to_cancel, number)
  claim identical(self, Room { ..old self, to_cancel: @to_cancel })

  @to_cancel.remove(number)
}

pub fn Room.postpone_cancel(edit self, number: Int) {
  claim cancellations.postpones(old @to_cancel, @to_cancel, number)
  claim identical(self, Room { ..old self, to_cancel: @to_cancel })

  @to_cancel.postpone(number)
}
