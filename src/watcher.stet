// Watches the rooms. Each has tasks and state of its own, so a stalled request holds up no other.
import tasks
import uuid
import ./config { Config, RoomConfig }
import ./escalation { Event, conservator_at }
import ./humidity { Measured }
import ./pager { Call, Pager }
import ./room { Alarm, Change, ChangeKind, Room }
import ./sensors { Sensors }
import ./timing

shared port State = Room {
  observe,
  end_quiet,
  mark_tried,
  record,
  mark_canceled,
  postpone_cancel,
  snapshot,
}

const cancel_retry_delay = 5s

// How long a shutdown waits to cancel the calls about rooms that have recovered.
const last_cancel_limit = 2s

pub data Clients { sensors: Sensors, pager: Pager }

// What one room's tasks have in common, apart from its State.
type Watcher {
  settings: RoomConfig,
  clients: read Clients,
  poll_interval: Duration,
  id: Text,  // It's random, so that alarm ids differ between rooms and between runs.
  changed: tasks.Notify,  // woken at each Change
  id_retired: tasks.Notify,  // woken when there's another id to cancel
}

// How a room stood when the watching stopped.
pub data Outcome { settings: RoomConfig, watcher_id: Text, state: Room, is_silent: Bool }

// Watches every room until the task is canceled.
pub fn watch_all(setup: Config, clients: Clients) -> List<Outcome> {
  tasks.map(setup.rooms, settings => {
    // A room is judged by its own range, and has the configured timings.
    claim before Room.new(rules) { identical(rules, setup.rules_for(settings)) }
    claim Room.new called

    watcher = Watcher {
      settings,
      clients,
      poll_interval: setup.poll_interval,
      id: "{uuid.v4(Random.bytes(16))}",
      changed: tasks.Notify.new(),
      id_retired: tasks.Notify.new(),
    }

    with State = Room(setup.rules_for(settings)) {
      (is_silent, _, _, _) = tasks.all(
        () => watcher.poll_sensor(),
        () => watcher.escalate(),
        () => watcher.keep_canceling_latest(),
        () => watcher.keep_canceling_earlier(),
      )
      tasks.uncanceled(last_cancel_limit, () => watcher.cancel_all_at_once())
      Outcome { settings, watcher_id: watcher.id, state: State.snapshot(), is_silent }
    }
  })
}

// The id that the pager knows an alarm by.
fn alarm_id(watcher_id: Str, number: Int) -> Text { "{watcher_id}-{number}" }

fn Watcher.alarm_id(self, number: Int) -> Text { alarm_id(@id, number) }
pub fn Outcome.alarm_id(self, number: Int) -> Text { alarm_id(@watcher_id, number) }

// If two alarms shared an id, canceling one would silence the other.
pub proof fn alarm_ids_differ(a: Watcher, first: Int, b: Watcher, second: Int) {
  require a.id.size == b.id.size

  claim if a.alarm_id(first) == b.alarm_id(second) { a.id == b.id and first == second }
}

// Wakes the tasks that have to act on a change, and logs it with any reading that caused it.
fn Watcher.announce(self, change: Change, percent: Measured? = none) {
  @changed.wake_all()
  if change.retires_number { @id_retired.wake_all() }

  description = describe(change.kind, change.retires_number)
  match percent {
    some(cause) => Log.line("{@settings.name}: {cause}%, {description}")
    none => Log.line("{@settings.name}: {description}")
  }
}

table describe(kind: ChangeKind, retires_number: Bool) -> LogLine {
  :opened           | _     => "out of range, so calls start from the top"
  :resumed          | _     => "out of range again, so calls resume"
  :delayed          | _     => "out of range, but calls are delayed"
  :delay_ended      | _     => "still out of range, so calls start from the top"
  :held             | _     => "out of range again, but held by the acknowledgment"
  :hold_lapsed      | _     => "the hold has lapsed, so calls start again"
  :turned_urgent    | _     => "dangerous, so urgent calls start at once"
  :uncovered_danger | _     => "dangerous on a side that wasn't acknowledged, so urgent calls start again"
  :recovered        | true  => "back in range, so calls are canceled"
  :recovered        | false => "back in range, with no calls to cancel"
}

// ## The sensor

// Polls until the task is canceled, and returns whether the sensor was silent by then.
fn Watcher.poll_sensor(self) -> Bool {
  var is_silent = false
  loop {
    problem = @poll_once()
    if tasks.is_canceled() { return is_silent }

    if problem is some(reason) {
      if not is_silent { Log.line("{@settings.name}: the sensor is silent: {reason}") }
    } else if is_silent {
      Log.line("{@settings.name}: the sensor is back")
    }

    is_silent = problem is not none
    if tasks.sleep(@poll_interval) is not :woke { return is_silent }
  }
}

// Returns why there's no fresh reading, if there isn't one.
fn Watcher.poll_once(self) -> LogLine? {
  // The room only hears what its own sensor has just said, and hears all of it.
  claim before State.observe(reading) {
    last Sensors.read(_, name) returned answer
      and name == @settings.name
      and identical(reading, answer)
  }

  claim after Sensors.read(_, _) returned _ { State.observe called }

  reading = @clients.sensors.read(@settings.name) catch e { return "{e}" }
  if State.observe(reading) is some(change) { @announce(change, reading.percent) }

  if reading.is_fresh(State.snapshot().rules.max_reading_age) { return none }
  age = reading.age else return "its last reading has no usable age"
  "its last reading is {age} old"
}

// ## The calls

// Each round looks at the alarm afresh, and a change cancels whatever the round is waiting for.
fn Watcher.escalate(self) {
  while not tasks.is_canceled() { tasks.cancel_on_wake(@changed, () => @act_on_alarm()) }
}

fn Watcher.act_on_alarm(self) {
  // A call is placed only if the room has an open alarm whose call is due. It's for that alarm
  // and step, and tells that step's conservator about this room.
  claim before Pager.place_call(_, id, step, call) {
    last State.snapshot() returned state
      and state.alarm is some(open)
      and open.escalation.stage is :due
      and id == @alarm_id(open.number)
      and step == open.escalation.step
      and call.to == @settings.call[step % @settings.call.size]
      and call.room == @settings.name
      and identical(call.percent, open.percent)
      and call.low == @settings.low
      and call.high == @settings.high
      and if open.escalation.is_urgent { call.urgent is some(true) } else { call.urgent is none }
  }

  // The room knows what each call says before it can ring, and is told of no other.
  claim before Pager.place_call(_, id, _, call) {
    last State.mark_tried(number, percent) returned _
      and id == @alarm_id(number)
      and identical(percent, call.percent)
  }

  claim State.mark_tried.calls.size == Pager.place_call.calls.size

  // A call that's due is always tried, and only once before the room is looked at again.
  claim after State.snapshot() returned state {
    if state.alarm is some(open) and open.escalation.stage is :due { Pager.place_call called }
  }

  claim Pager.place_call.calls.size <= 1

  // The pager isn't asked about an alarm that's delayed or held, whose end is waited for instead.
  claim before Pager.acknowledged_by(_, _) {
    last State.snapshot() returned state
      and state.alarm is some(open)
      and open.escalation.stage is :ringing(_) | :retrying(_)
  }

  claim after State.snapshot() returned state {
    if state.alarm is some(open) and open.escalation.quiet_until() is some(until) {
      Watcher.keep_quiet(_, until) called
    }
  }

  // What comes of a request goes to the alarm that it was about.
  claim before State.record(number, _, _) {
    last State.snapshot() returned state and state.has_open(number)
  }

  alarm = State.snapshot().alarm else return idle()
  match alarm.escalation.stage {
    :delayed(until) => @keep_quiet(until)
    :due => @place_call(alarm)
    :ringing(since) => @listen(alarm, since + alarm.escalation.ring_time())
    :retrying(until) => @listen(alarm, until)
    :acknowledged(given) => if given.until is some(until) { @keep_quiet(until) } else { idle() }
  }
}

fn idle() { _ = tasks.sleep(forever) }

fn Watcher.keep_quiet(self, until: MonotonicTime) {
  claim before State.end_quiet(now) { last timing.now() returned now }

  if tasks.sleep(until - timing.now()) is not :woke { return }

  if State.end_quiet(timing.now()) is some(change) { @announce(change) }
}

fn Watcher.place_call(self, alarm: Alarm) {
  // A conservator's time only starts once the pager has confirmed their call.
  claim before State.record(_, event, now) {
    last timing.now() returned now and match event {
      :call_placed => Pager.place_call returned _
      :call_failed => Pager.place_call failed _
      :unanswered(_) | :acknowledged(_) => false
    }
  }

  claim before Pager.place_call(_, _, _, _) { timing.now never called }
  claim after Pager.place_call(_, _, _, _) returned _ { State.record called }

  RoomConfig { name, low, high, .. } = @settings
  step = alarm.escalation.step
  call = Call {
    to: conservator_at(step, @settings.call),
    room: name,
    percent: alarm.percent,
    low,
    high,
    urgent: if alarm.escalation.is_urgent { true } else { none },
  }

  State.mark_tried(alarm.number, call.percent)
  @clients.pager.place_call(@alarm_id(alarm.number), step, call) catch e {
    if tasks.is_canceled() { return }
    Log.line("{name}: the call to {call.to} failed: {e}")
    return @record(alarm, :call_failed)
  }

  Log.line("{name}: called {call.to}")
  @record(alarm, :call_placed)
}

// Waits for one poll interval, or up to `until`, and then asks whether anyone has acknowledged.
fn Watcher.listen(self, alarm: Alarm, until: MonotonicTime) {
  // "Nobody has answered" is dated from before the pager was asked, since someone may answer while
  // a slow reply is on its way. The clock's first reading is for the wait.
  claim before Pager.acknowledged_by(_, id) {
    id == @alarm_id(alarm.number) and timing.now.calls.size == 2
  }

  claim before State.record(number, event, _) {
    number == alarm.number and match event {
      :unanswered(as_of) => {
        Pager.acknowledged_by called
          and Pager.acknowledged_by never returned some(_)
          and timing.now.calls.size >= 2
          and as_of == timing.now.calls[1].result
      }
      :acknowledged(by) => last Pager.acknowledged_by(_, _) returned some(name) and by == name
      :call_placed | :call_failed => false
    }
  }

  // Every answer reaches the alarm.
  claim after Pager.acknowledged_by(_, _) returned _ { State.record called }

  if tasks.sleep(min(@poll_interval, until - timing.now())) is not :woke { return }

  asked_at = timing.now()
  answer = @clients.pager.acknowledged_by(@alarm_id(alarm.number)) catch e {
    if tasks.is_canceled() { return }
    Log.line("{@settings.name}: can't check for an acknowledgment: {e}")
    none  // It's better to call one person too many than to stop escalating.
  }

  by = answer else return @record(alarm, :unanswered(asked_at))
  Log.line("{@settings.name}: acknowledged by {by}")
  @record(alarm, :acknowledged(by))
}

fn Watcher.record(self, alarm: Alarm, take event: Event) {
  if State.record(alarm.number, event, timing.now()) is some(change) { @announce(change) }
}

// ## Canceling calls
//
// cancellations.stet explains how these tasks share the work.

fn Watcher.keep_canceling_latest(self) {
  while not tasks.is_canceled() { tasks.cancel_on_wake(@id_retired, () => @cancel_latest()) }
}

fn Watcher.cancel_latest(self) {
  // An id that's in use is never canceled.
  claim before Watcher.cancel_alarm(_, number) {
    last State.snapshot() returned state
      and state.to_cancel.latest()?.number == number
      and not state.has_open(number)
  }

  // It's always tried, whatever else is on the list.
  claim after State.snapshot() returned state {
    if state.to_cancel.latest() is not none { Watcher.cancel_alarm called }
  }

  retired = State.snapshot().to_cancel.latest() else return idle()
  @cancel_or_back_off(retired.number)
}

fn Watcher.keep_canceling_earlier(self) {
  claim before Watcher.cancel_alarm(_, number) {
    last State.snapshot() returned state
      and state.to_cancel.next_earlier()?.number == number
      and not state.has_open(number)
  }

  while not tasks.is_canceled() {
    match State.snapshot().to_cancel.next_earlier() {
      some(retired) => @cancel_or_back_off(retired.number)
      none => _ = @id_retired.wait()
    }
  }
}

fn Watcher.cancel_or_back_off(self, number: Int) {
  if @cancel_alarm(number) { return }
  State.postpone_cancel(number)
  _ = tasks.sleep(cancel_retry_delay)
}

fn Watcher.cancel_all_at_once(self) {
  claim before Watcher.cancel_alarm(_, number) {
    last State.snapshot() returned state
      and state.to_cancel.waiting.any(retired => retired.number == number)
      and not state.has_open(number)
  }

  _ = tasks.map(State.snapshot().to_cancel.for_shutdown(), retired => @cancel_alarm(retired.number))
}

fn Watcher.cancel_alarm(self, number: Int) -> Bool {
  // The alarm stays on the list until the pager confirms.
  claim before Pager.cancel_calls(_, id) { id == @alarm_id(number) }
  claim before State.mark_canceled(marked) {
    marked == number and Pager.cancel_calls(_, @alarm_id(number)) returned _
  }

  @clients.pager.cancel_calls(@alarm_id(number)) catch e {
    if not tasks.is_canceled() {
      Log.line("{@settings.name}: can't cancel the calls yet: {e}")
    }

    return false
  }

  State.mark_canceled(number)
  true
}
