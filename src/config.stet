// The operator's config file: the rooms to watch, and the timings.
import json { Json }
import time
import ./humidity { Danger, Range }
import ./room { Rules }

type Name = Text where not it.is_blank(), "can't be blank"
type Percent = F64 where 0.0 <= it <= 100.0, "must be from 0 to 100"
type Interval = time.Seconds where it > 0s, "must be more than 0"
type Period = time.Seconds where it >= 0s, "can't be negative"

type CallList = List<Text>
  where not it.is_empty(), "needs at least one conservator",
    it.all(name => not name.is_blank()), "can't have a blank name"

pub data RoomConfig {
  name: Name,
  low: Percent,
  high: Percent,
  call: CallList,
  delay: Period = 0s,
  hold: Interval? = none,
  settle: Interval? = none,
  danger_low: Percent? = none,
  danger_high: Percent? = none,
}
  where low < high, "low has to be below high",
    (danger_low else low) <= low, "danger_low can't be above low",
    (danger_high else high) >= high, "danger_high can't be below high"

pub RoomConfig is Json {
  delay as "delay_seconds"
  hold as "hold_seconds"
  settle as "settle_seconds"
  null_is_none = false
}

pub data Config {
  rooms: List<RoomConfig>,
  poll_interval: Interval = 15s,
  max_reading_age: Interval = 2m,
  time_to_acknowledge: Interval = 5m,
  grace_period: Period = 10m,
  request_timeout: Interval = 10s,
}
  where not rooms.is_empty(), "needs at least one room",
    has_distinct_names(rooms), "two rooms have the same name",
    // Otherwise one safe reading could end an episode, and a delay might never run out.
    grace_period >= poll_interval * 2 or rooms.all(each_room => each_room.delay == 0s),
    "with delay_seconds, grace_seconds has to be at least twice poll_seconds"

pub Config is Json {
  poll_interval as "poll_seconds"
  max_reading_age as "max_reading_age_seconds"
  time_to_acknowledge as "acknowledge_seconds"
  grace_period as "grace_seconds"
  request_timeout as "timeout_seconds"
}

fn has_distinct_names(rooms: [RoomConfig]) -> Bool {
  var names = Set<Text>()
  for each_room in rooms {
    if not names.add(each_room.name) { return false }
  }

  true
}

pub fn Config.rules_for(self, watched: RoomConfig) -> Rules {
  claim result.range.low == watched.low and result.range.high == watched.high
  claim result.max_reading_age == @max_reading_age and result.grace_period == @grace_period
  claim result.time_to_acknowledge == @time_to_acknowledge and result.time_to_acknowledge > 0s
  claim result.delay == watched.delay and result.hold == watched.hold
  claim result.settle == watched.settle
  claim result.danger.below == watched.danger_low and result.danger.above == watched.danger_high

  Rules {
    range: Range { low: watched.low, high: watched.high },
    max_reading_age: @max_reading_age,
    time_to_acknowledge: @time_to_acknowledge,
    grace_period: @grace_period,
    delay: watched.delay,
    hold: watched.hold,
    settle: watched.settle,
    danger: Danger { below: watched.danger_low, above: watched.danger_high },
  }
}
