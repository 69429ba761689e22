const paper = `{"name": "paper", "low": 45, "high": 55.5, "call": ["ann"]}`

fn problem(rooms: Str, more: Str = "") -> Text {
  _ = json.decode_strict<Config>("\{\"rooms\": [{rooms}]{more}\}") catch e { return "{e}" }
  "none"
}

test "timings have defaults, and can be set in seconds" {
  config = json.decode_strict<Config>("\{\"rooms\": [{paper}], \"grace_seconds\": 1.5\}")
  expect config.poll_interval == 15s and config.request_timeout == 10s
  expect config.rules_for(config.rooms[0]) == Rules {
    range: Range { low: 45.0, high: 55.5 },
    max_reading_age: 2m,
    time_to_acknowledge: 5m,
    grace_period: 1.5s,
  }
}

test "a config that couldn't protect a room is refused" {
  expect problem(paper) == "none"
  expect problem("").contains("needs at least one room")
  expect problem("{paper}, {paper}").contains("two rooms have the same name")
  expect problem(paper.replace("paper", " ")).contains("can't be blank")
  expect problem(paper.replace("45", "60")).contains("low has to be below high")
  expect problem(paper.replace("55.5", "101")).contains("must be from 0 to 100")
  expect problem(paper.replace(`"ann"`, "")).contains("needs at least one conservator")
  expect problem(paper.replace("ann", "")).contains("can't have a blank name")
  for setting in ["poll", "max_reading_age", "acknowledge", "timeout"] {
    expect problem(paper, ", \"{setting}_seconds\": 0").contains("must be more than 0")
  }

  expect problem(paper, `, "grace_seconds": -1`).contains("can't be negative")
}
