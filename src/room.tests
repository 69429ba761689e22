fn at(elapsed: Duration) -> MonotonicTime { MonotonicTime.distant_past() + 1000h + elapsed }

fn new_room() -> Room {
  range = Range { low: 45.0, high: 55.0 }
  Room(Rules { range, max_reading_age: 2m, time_to_acknowledge: 5m })
}

fn Room.read(edit self, percent: F64, elapsed: Duration, age: Duration = 0s) -> Change? {
  @observe(Reading { percent, age, asked_at: at(elapsed), received_at: at(elapsed) })
}

fn Room.escalation(self) -> Escalation { (@alarm else panic("no alarm is open")).escalation }

test "an alarm opens when the air is too damp or too dry, and closes when it's safe" {
  var room = new_room()
  expect room.read(50.0, 0s) is none
  expect room.read(each(30.0, 70.0), 10s) == :opened
  expect room.read(each(30.0, 70.0), 20s) is none and room.has_open(1)
  expect room.read(50.0, 30s) == :recovered and room.alarm is none
}

test "silence, a stale reading and one from before the alarm aren't recovery" {
  var room = new_room()
  _ = room.read(70.0, 0s)
  expect room.observe(none) is none
  expect room.read(50.0, 10s, age: 10s) is none
  expect room.read(50.0, 10m, age: 3m) is none
  expect room.has_open(1)
}

test "an older bad reading doesn't let an old safe one close the alarm" {
  var room = new_room()
  _ = room.read(70.0, 0s)
  _ = room.read(70.0, 10s, age: 60s)
  expect room.read(50.0, 20s, age: 30s) is none
}

test "a late acknowledgment of one alarm doesn't silence the next" {
  var room = new_room()
  _ = room.read(70.0, 0s)
  _ = room.read(50.0, 10s)
  _ = room.read(70.0, 20s)
  room.record(1, :acknowledged("ann"), at(21s))
  expect room.has_open(2) and room.escalation().stage == :due
}
