import ./config_files { ConfigFile, RoomEntry, paper }
import ./humidity { Reading }
import ./room { Room }

const defaults = ConfigFile { rooms: [paper] }

fn problem(file: ConfigFile) -> Text {
  _ = json.decode_strict<Config>(file.json()) catch e { return "{e}" }
  "none"
}

fn room_problem(entry: RoomEntry) -> Text { problem(ConfigFile { rooms: [entry] }) }

test "timings have defaults, and can be set in seconds" {
  file = ConfigFile { rooms: [RoomEntry { ..paper, high: 55.5 }], grace_seconds: 1.5 }
  config = json.decode_strict<Config>(file.json())
  expect config.poll_interval == 15s and config.request_timeout == 10s
  expect config.rules_for(config.rooms[0]) == Rules {
    range: Range { low: 45.0, high: 55.5 },
    max_reading_age: 2m,
    time_to_acknowledge: 5m,
    grace_period: 1.5s,
  }
}

test "a config that couldn't protect a room is refused" {
  expect problem(defaults) == "none"
  expect problem(ConfigFile { rooms: [] }).contains("needs at least one room")
  expect problem(ConfigFile { rooms: [paper, paper] }).contains("two rooms have the same name")
  expect room_problem(RoomEntry { ..paper, name: " " }).contains("can't be blank")
  expect room_problem(RoomEntry { ..paper, low: 60.0 }).contains("low has to be below high")
  expect room_problem(RoomEntry { ..paper, high: 101.0 }).contains("must be from 0 to 100")
  expect room_problem(RoomEntry { ..paper, call: [] }).contains("needs at least one conservator")
  expect room_problem(RoomEntry { ..paper, call: [""] }).contains("can't have a blank name")
  for file in [
    ConfigFile { ..defaults, poll_seconds: 0.0 },
    ConfigFile { ..defaults, max_reading_age_seconds: 0.0 },
    ConfigFile { ..defaults, acknowledge_seconds: 0.0 },
    ConfigFile { ..defaults, timeout_seconds: 0.0 },
  ] {
    expect problem(file).contains("must be more than 0")
  }

  expect problem(ConfigFile { ..defaults, grace_seconds: -1.0 }).contains("can't be negative")
}

type Tenths = Int where 0 <= it <= 60
type Polls = Int where 1 <= it <= 20

test "no config that's accepted lets lone safe readings keep a damp room quiet" (
  poll: Tenths,
  grace: Tenths,
  delay: Tenths,
  damp_polls: Polls,
  is_slow: Bool,
) {
  file = ConfigFile {
    rooms: [paper, RoomEntry { ..paper, name: "prints", delay_seconds: F64(delay) / 10.0 }],
    poll_seconds: F64(poll) / 10.0,
    grace_seconds: F64(grace) / 10.0,
  }

  config = json.decode_strict<Config>(file.json()) catch _ {
    expect poll == 0 or (delay > 0 and grace < 2 * poll)
    return
  }

  // A slow service takes as long to answer as the pause between two polls.
  round_trip = if is_slow { config.poll_interval } else { 0s }
  var room = Room(config.rules_for(config.rooms[1]))
  var now = MonotonicTime.distant_past() + 1h, time_damp = 0s, polls = 0
  while time_damp <= 100ms * delay {
    polls += 1
    is_damp = polls % (damp_polls + 1) != 0
    percent = if is_damp { 64.0 } else { 50.0 }
    _ = room.observe(Reading { percent, age: 0s, asked_at: now - round_trip, received_at: now })
    now += config.poll_interval + round_trip
    _ = room.end_quiet(now)
    if is_damp { time_damp += config.poll_interval + round_trip }
  }

  expect room.alarm is some(open) and open.escalation.stage is :due
}
