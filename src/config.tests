import ./humidity { Reading }
import ./room { Room }

const paper = `{"name": "paper", "low": 45, "high": 55.5, "call": ["ann"]}`

fn problem(rooms: Str, more: Str = "") -> Text {
  _ = json.decode_strict<Config>("\{\"rooms\": [{rooms}]{more}\}") catch e { return "{e}" }
  "none"
}

test "timings have defaults, and can be set in seconds" {
  config = json.decode_strict<Config>("\{\"rooms\": [{paper}], \"grace_seconds\": 1.5\}")
  expect config.poll_interval == 15s and config.request_timeout == 10s
  expect config.rules_for(config.rooms[0]) == Rules {
    range: Range { low: 45.0, high: 55.5 },
    max_reading_age: 2m,
    time_to_acknowledge: 5m,
    grace_period: 1.5s,
  }
}

test "a config that couldn't protect a room is refused" {
  expect problem(paper) == "none"
  expect problem("").contains("needs at least one room")
  expect problem("{paper}, {paper}").contains("two rooms have the same name")
  expect problem(paper.replace("paper", " ")).contains("can't be blank")
  expect problem(paper.replace("45", "60")).contains("low has to be below high")
  expect problem(paper.replace("55.5", "101")).contains("must be from 0 to 100")
  expect problem(paper.replace(`"ann"`, "")).contains("needs at least one conservator")
  expect problem(paper.replace("ann", "")).contains("can't have a blank name")
  for setting in ["poll", "max_reading_age", "acknowledge", "timeout"] {
    expect problem(paper, ", \"{setting}_seconds\": 0").contains("must be more than 0")
  }

  expect problem(paper, `, "grace_seconds": -1`).contains("can't be negative")
}

type Tenths = Int where 0 <= it <= 60
type Polls = Int where 1 <= it <= 20

test "no config that's accepted lets lone safe readings keep a damp room quiet" (
  poll: Tenths,
  grace: Tenths,
  delay: Tenths,
  damp_polls: Polls,
  is_slow: Bool,
) {
  delayed = paper.replace(`"paper"`, "\"prints\", \"delay_seconds\": {delay}e-1")
  timings = "\"poll_seconds\": {poll}e-1, \"grace_seconds\": {grace}e-1"
  config = json.decode_strict<Config>("\{\"rooms\": [{paper}, {delayed}], {timings}\}") catch _ {
    expect poll == 0 or (delay > 0 and grace < 2 * poll)
    return
  }

  // A slow service takes as long to answer as the pause between two polls.
  round_trip = if is_slow { config.poll_interval } else { 0s }
  var room = Room(config.rules_for(config.rooms[1]))
  var now = MonotonicTime.distant_past() + 1h, time_damp = 0s, polls = 0
  while time_damp <= 100ms * delay {
    polls += 1
    is_damp = polls % (damp_polls + 1) != 0
    percent = if is_damp { 64.0 } else { 50.0 }
    _ = room.observe(Reading { percent, age: 0s, asked_at: now - round_trip, received_at: now })
    now += config.poll_interval + round_trip
    _ = room.end_quiet(now)
    if is_damp { time_damp += config.poll_interval + round_trip }
  }

  expect room.alarm is some(open) and open.escalation.stage is :due
}
