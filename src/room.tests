import ./cancellations { Cause }

fn at(elapsed: Duration) -> MonotonicTime { MonotonicTime.distant_past() + 1000h + elapsed }

fn new_room() -> Room {
  range = Range { low: 45.0, high: 55.0 }
  Room(Rules { range, max_reading_age: 2m, time_to_acknowledge: 5m, grace_period: 10m })
}

fn Room.read(edit self, percent: F64, elapsed: Duration, age: Duration = 0s) -> Change? {
  @observe(Reading { percent, age, asked_at: at(elapsed), received_at: at(elapsed) })
}

fn Room.escalation(self) -> Escalation { (@alarm else panic("no alarm is open")).escalation }

// A change that leaves no calls to cancel, and one that does.
fn just(kind: ChangeKind) -> Change { Change { kind } }
fn retiring(kind: ChangeKind) -> Change { Change { kind, retires_number: true } }

test "an alarm opens when the air is too damp or too dry, and closes when it's safe" {
  var room = new_room()
  expect room.read(50.0, 0s) is none
  expect room.read(each(30.0, 70.0), 10s) == just(:opened)
  expect room.read(each(30.0, 70.0), 20s) is none and room.has_open(1)
  expect room.read(50.0, 30s) == retiring(:recovered) and room.alarm is none
}

test "a stale reading and one from before the alarm aren't recovery" {
  var room = new_room()
  _ = room.read(70.0, 0s)
  expect room.read(50.0, 10s, age: 10s) is none
  expect room.read(50.0, 10m, age: 3m) is none
  expect room.has_open(1)
}

test "an older bad reading doesn't let an old safe one close the alarm" {
  var room = new_room()
  _ = room.read(70.0, 0s)
  _ = room.read(70.0, 10s, age: 60s)
  expect room.read(50.0, 20s, age: 30s) is none
}

test "a late acknowledgment of one alarm doesn't silence the next" {
  var room = new_room()
  _ = room.read(70.0, 0s)
  _ = room.read(50.0, 10s)
  _ = room.read(70.0, 20s)
  _ = room.record(1, :acknowledged("ann"), at(21s))
  expect room.has_open(2) and room.escalation().stage == :due
}

// Returns a room that recovered at 6m, one minute into the second conservator's turn.
fn recovered_at_second_step() -> Room {
  var room = new_room()
  _ = room.read(70.0, 0s)
  _ = room.record(1, :call_placed, at(0s))
  _ = room.record(1, :unanswered(at(5m)), at(5m))
  _ = room.record(1, :call_placed, at(5m))
  expect room.read(50.0, 6m) == retiring(:recovered)
  room
}

test "a relapse up to the end of the grace period resumes, with the time that was left" {
  var room = recovered_at_second_step()
  expect room.read(each(30.0, 70.0), each(361s, 16m)) == just(:resumed)
  expect room.escalation().step == 1 and room.escalation().time_left == 4m
}

test "a later relapse starts from the top, and safe readings don't extend the grace period" {
  var room = recovered_at_second_step()
  _ = room.read(50.0, 15m)
  expect room.read(70.0, 16m + 1ms) == just(:opened)
  expect room.escalation() == Escalation(5m)
}

test "a relapse after an acknowledgment calls the same step again, with all of its time" {
  var room = recovered_at_second_step()
  _ = room.read(70.0, 7m)
  _ = room.record(2, :acknowledged("bo"), at(8m))
  _ = room.read(50.0, 9m)
  expect room.read(70.0, 10m) == just(:resumed)
  escalation = room.escalation()
  expect escalation.step == 1 and escalation.stage == :due and escalation.time_left == 5m
}

test "a room that hovers at its limit still gets past someone who can't be reached" {
  var room = new_room()

  // A spell uses one minute of a turn, or else two attempts, since the recovery cuts a retry short.
  (outcome, step) = each((Event.call_placed, 1), (Event.call_failed, 2))
  for spell in 1..=8 {
    start = 2m * spell
    _ = room.read(55.1, start)
    _ = room.record(spell, outcome, at(start))
    _ = room.record(spell, :unanswered(at(start + 1m)), at(start + 1m))
    _ = room.read(54.9, start + 1m)
  }

  _ = room.read(55.1, 20m)
  expect room.escalation().step == step
}

// ## Delays, holds and danger

test "any number of delayed spells use up the delay, and none of the first turn" {
  var room = Room(Rules { ..new_room().rules, delay: 20s })
  for spell in 0..20 {
    expect room.read(60.0, 1m * spell) == just(:delayed)
    expect room.end_quiet(at(1m * spell + 999ms)) is none
    expect room.read(50.0, 1m * spell + 1s) == just(:recovered)
  }

  expect room.read(60.0, 20m) == just(:resumed)
  expect room.escalation() == Escalation(5m) and room.to_cancel.waiting.is_empty()
}

// Returns a room whose first call was acknowledged at 1m, and is held until 31m.
fn held_room() -> Room {
  var room = Room(Rules { ..new_room().rules, hold: 30m })
  _ = room.read(60.0, 0s)
  _ = room.record(1, :acknowledged("ann"), at(1m))
  room
}

test "a hold's lapse replaces a number that the pager knows, and answers about it don't count" {
  var room = held_room()
  expect room.end_quiet(at(31m - 1ms)) is none
  expect room.end_quiet(at(31m)) == retiring(:hold_lapsed)
  _ = room.record(1, :acknowledged("ann"), at(31m))
  expect room.has_open(2) and room.escalation() == Escalation(5m, 30m)
}

test "a held relapse keeps its number when the hold lapses" {
  var room = held_room()
  _ = room.read(50.0, 2m)
  expect room.read(60.0, 3m) == just(:held) and room.has_open(2)
  expect room.end_quiet(at(31m)) == just(:hold_lapsed) and room.has_open(2)
  expect room.read(50.0, 32m) == retiring(:recovered)
}

test "a hold doesn't outlast its episode" {
  var room = held_room()
  _ = room.read(50.0, 2m)
  expect room.read(60.0, 12m + 1ms) == just(:opened) and room.escalation().stage == :due
}

test "urgency outlasts a recovery, unless an acknowledgment lapses there" {
  acknowledges = each(true, false)
  var room = Room(Rules { ..new_room().rules, danger: Danger { above: 65.0 } })
  expect room.read(70.0, 0s) == just(:turned_urgent)
  room.mark_tried(1, 70.0)
  if acknowledges { _ = room.record(1, :acknowledged("ann"), at(1m)) }
  _ = room.read(50.0, 2m)
  expect room.read(60.0, 3m) == just(:resumed) and room.escalation().is_urgent == (not acknowledges)
}

// Returns an urgent room with a hold, whose calls have given these percentages.
fn tried_with(percents: [F64]) -> Room {
  var room = Room(Rules { ..new_room().rules, hold: 30m, danger: danger_of([:damp, :dry]) })
  _ = room.read(70.0, 0s)
  for percent in percents {
    _ = room.read(percent, 0s)
    room.mark_tried(1, percent)
  }

  room
}

test "an acknowledgment covers a side only if every call under its number was on that side" {
  (first, second, covers_damp, covers_dry) = each(
    (70.0, 60.0, true, false),
    (40.0, 10.0, false, true),
    (70.0, 40.0, false, false),
    (10.0, 70.0, false, false),
  )
  var room = tried_with([first, second])
  _ = room.read(60.0, 1s)
  expect room.record(1, :acknowledged("ann"), at(2s)) is none

  is_relapse = each(false, true)
  if is_relapse { expect room.read(50.0, 3s) == retiring(:recovered) }

  (percent, is_covered) = each((99.0, covers_damp), (10.0, covers_dry))
  change = room.read(percent, 4s)
  expect (change == Change { kind: :uncovered_danger, retires_number: not is_relapse })
    == (not is_covered)
  expect (room.escalation().stage is :due) == (not is_covered) and room.escalation().is_urgent
}

test "an acknowledgment is dropped as it's seen just if the last bad reading is uncovered danger" {
  (percent, is_dropped) = each((10.0, true), (40.0, false), (70.0, false))
  var room = tried_with([70.0])
  expect room.read(10.0, 1s) is none and room.read(percent, 2s) is none
  expect (room.record(1, :acknowledged("ann"), at(3s)) == retiring(:uncovered_danger)) == is_dropped
  expect room.has_open(2) == is_dropped
}

// ## Settling

fn settling_room(delay: Duration = 0s) -> Room {
  Room(Rules { ..new_room().rules, settle: 2m, delay })
}

test "the count runs from when the last bad reading arrived, however old or slow it was" {
  var room = settling_room()
  if each(true, false) { _ = room.read(70.0, 0s) }
  age = each(0s, 1h, -1h)
  _ = room.observe(Reading { percent: 30.0, age, asked_at: at(51s), received_at: at(1m) })
  expect room.read(50.0, 3m - 1us) is none and room.has_open(1)
  expect room.read(50.0, 3m) == retiring(:recovered)
}

test "the count runs to when a safe reading was measured, however old or slow it is" {
  var room = settling_room()
  _ = room.read(70.0, 0s)
  slow = Reading { percent: 50.0, age: 0s, asked_at: at(2m - 1us), received_at: at(130s) }
  expect room.observe(slow) is none
  expect room.read(50.0, 3m, age: 1m + 1us) is none
  expect room.read(50.0, 3m, age: 1m) == retiring(:recovered)
  expect room.last_recovery?.at == at(3m)
}

test "an alarm that's still delayed closes on a measurement that's too early to settle it" {
  var room = settling_room(delay: 20s)
  _ = room.read(60.0, 0s)
  expect room.read(50.0, 10s, age: 9s) == just(:recovered)
}

test "an alarm has to settle from the instant that its delay runs out, whichever is seen first" {
  var room = settling_room(delay: 20s)
  _ = room.read(60.0, 0s)
  var still_delayed = copy room
  expect still_delayed.read(50.0, 20s - 1us) == just(:recovered)

  expect room.read(50.0, 20s) is none
  expect room.end_quiet(at(20s)) == just(:delay_ended)
  expect room.read(50.0, 20s) is none
}

test "a held relapse has to settle, and its calls start again if the hold lapses meanwhile" {
  var room = Room(Rules { ..settling_room().rules, hold: 5m })
  _ = room.read(60.0, 0s)
  _ = room.record(1, :acknowledged("ann"), at(0s))
  expect room.read(50.0, 2m) == retiring(:recovered)
  expect room.read(60.0, 4m) == just(:held)
  expect room.read(50.0, 4m + 1s) is none
  expect room.end_quiet(at(5m)) == just(:hold_lapsed)
  expect room.read(50.0, 6m) == retiring(:recovered)
}

// ## A model

type Air = safe | safe_a_minute_ago | damp | dry | stale
type Minute = poll(Air) | silence | acknowledge

// A room's optional settings. Damp air is 70%, and dry air is 30%.
data Extras {
  delay_minutes: Int = 0,
  hold_minutes: Int? = none,
  dangerous_air: List<Air> = [],
  settle_minutes: Int? = none,
}

// The owner's rules, counted in whole minutes, with a paging service that always works.
type Model {
  turn_minutes: Int,
  extras: Extras,
  is_open: Bool = false,
  is_acknowledged: Bool = false,
  is_delayed: Bool = true,
  is_urgent: Bool = false,
  is_due: Bool = true,
  last_bad: Air = :safe,
  calls: List<Air> = [],     // what was said under the open alarm's id
  answered: List<Air> = [],  // the same, of the id that was acknowledged
  step: Int = 0,
  minutes_used: Int = 0,     // by all of this step's calls
  minutes_ringing: Int = 0,  // by the latest one
  minutes_open: Int = 0,     // in this episode
  minutes_held: Int = 0,
  minutes_safe: Int = 0,
  minutes_since_bad: Int = 0,
  canceled: List<Cause> = [],
}

fn Model.start_turn(edit self, step: Int) {
  @step = step
  @is_due = true
  @minutes_used = 0
  @minutes_ringing = 0
}

fn Model.start_again(edit self) {
  @start_turn(@step)
  @is_acknowledged = false
  @is_delayed = false
  if not @calls.is_empty() { @canceled.push(:replaced) }
  @calls = []
}

fn Model.is_dangerous(self) -> Bool { @extras.dangerous_air.has(@last_bad) }

fn Model.heed_danger(edit self) {
  is_uncovered = @is_acknowledged and not @answered.all(air => air == @last_bad)
  if @is_dangerous() and (not @is_urgent or is_uncovered) {
    @is_urgent = true
    @start_again()
  }
}

fn Model.lapse(edit self) {
  @is_urgent = @is_urgent and @is_open and @is_dangerous()
  @start_again()
}

fn Model.is_calling(self) -> Bool { @is_open and not @is_acknowledged and not @is_delayed }

fn Model.place_call(edit self) {
  if @minutes_open >= @extras.delay_minutes { @is_delayed = false }
  if @is_calling() and @is_due {
    @calls.push(@last_bad)
    @is_due = false
  }
}

fn Model.tick(edit self) {
  @minutes_since_bad += 1
  if @is_open { @minutes_open += 1 } else { @minutes_safe += 1 }
  if @is_calling() {
    @minutes_used += 1
    @minutes_ringing += 1
    if @minutes_used >= @turn_minutes and @minutes_ringing * 5 >= @turn_minutes {
      @start_turn(@step + 1)
    }
  }

  @minutes_held += 1
  if @is_acknowledged and @extras.hold_minutes == @minutes_held { @lapse() }
}

fn Model.read_bad(edit self, air: Air) {
  if not @is_open and @minutes_safe > 2 {
    self = Model { turn_minutes: @turn_minutes, extras: @extras, canceled: @canceled }
  }

  @is_open = true
  @minutes_since_bad = 0
  @last_bad = air
  @heed_danger()
}

fn Model.can_recover(self, minutes_old: Int) -> Bool {
  measured_after = @minutes_since_bad - minutes_old
  @is_open
    and measured_after > 0
    and (@is_delayed or measured_after >= (@extras.settle_minutes else 0))
}

fn Model.recover(edit self) {
  if not @calls.is_empty() { @canceled.push(:recovered) }
  self = Model {
    ..self,
    is_open: false,
    is_due: true,
    calls: [],
    minutes_ringing: 0,
    minutes_safe: 0,
  }

  if @is_acknowledged {
    if @extras.hold_minutes is none { @lapse() }
  } else if @minutes_used >= @turn_minutes {
    @start_turn(@step + 1)
  }
}

fn Model.pass(edit self, minute: Minute) {
  @tick()
  @place_call()
  match minute {
    :poll(air) if air is :damp | :dry => @read_bad(air)
    :poll(:safe) if @can_recover(minutes_old: 0) => @recover()
    :poll(:safe_a_minute_ago) if @can_recover(minutes_old: 1) => @recover()
    :acknowledge if @is_calling() => {
      @is_acknowledged = true
      @minutes_held = 0
      @answered = @calls
      @heed_danger()
    }
    else => {}
  }

  @place_call()
}

test "a room agrees with a simple model" (minutes: List<Minute>) {
  compare_with_model(turn_minutes: 3, minutes)
}

test "a room agrees with the model after a recovery near the end of a turn" (
  minutes: List<Minute>,
) {
  first_spell = List.filled(each(11..15), Minute.poll(:damp)) + [Minute.poll(:safe)]
  compare_with_model(turn_minutes: 15, first_spell + minutes)
}

test "a room agrees with the model under any mix of delay, hold, danger and settling" (
  minutes: List<Minute>,
) {
  dangers: List<List<Air>> = [[], [:damp], [:dry], [:damp, :dry]]

  // Going round several times gives holds the time to lapse.
  for delay_minutes in [0, 1, 4] {
    for hold_minutes in [none, some(1), some(3), some(7)] {
      for dangerous_air in dangers {
        for settle_minutes in [none, some(2), some(4)] {
          extras = Extras { delay_minutes, hold_minutes, dangerous_air, settle_minutes }
          compare_with_model(turn_minutes: 3, minutes + minutes + minutes, extras)
        }
      }
    }
  }
}

fn danger_of(airs: [Air]) -> Danger {
  Danger {
    below: if airs.has(:dry) { 35.0 } else { none },
    above: if airs.has(:damp) { 65.0 } else { none },
  }
}

fn Room.place_due_call(edit self, now: MonotonicTime) {
  open = @alarm else return
  if open.escalation.stage is :due { @mark_tried(open.number, open.percent) }
  _ = @record(open.number, :call_placed, now)
}

fn compare_with_model(turn_minutes: Int, minutes: [Minute], extras: Extras = Extras {}) {
  time_to_acknowledge = 1m * turn_minutes
  var room = Room(Rules {
    ..new_room().rules,
    time_to_acknowledge,
    grace_period: 2m,
    delay: 1m * extras.delay_minutes,
    hold: extras.hold_minutes.map(count => 1m * count),
    danger: danger_of(extras.dangerous_air),
    settle: extras.settle_minutes.map(count => 1m * count),
  })

  var model = Model { turn_minutes, extras }
  for index, minute in minutes {
    elapsed = 1m * index
    now = at(elapsed)
    _ = room.record(room.last_number, :unanswered(now), now)
    _ = room.end_quiet(now)
    room.place_due_call(now)
    match minute {
      :poll(:safe) => _ = room.read(50.0, elapsed)
      :poll(:safe_a_minute_ago) => _ = room.read(50.0, elapsed, age: 1m)
      :poll(:damp) => _ = room.read(70.0, elapsed)
      :poll(:dry) => _ = room.read(30.0, elapsed)
      :poll(:stale) => _ = room.read(50.0, elapsed, age: 3m)
      :silence => {}
      :acknowledge => if room.alarm is some(open) and open.call_has_come_due {
        _ = room.record(open.number, :acknowledged("ann"), now)
      }
    }

    room.place_due_call(now)
    model.pass(minute)
    expect (room.alarm is not none) == model.is_open
    expect room.to_cancel.waiting.map(retired => retired.cause) == model.canceled
    if model.is_open {
      expect room.escalation().step == model.step
      expect (room.escalation().stage is :acknowledged(_)) == model.is_acknowledged
      expect (room.escalation().stage is :ringing(_)) == model.is_calling()
      expect room.escalation().is_urgent == model.is_urgent
    }
  }
}
