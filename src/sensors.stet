// The sensor service's client. README.md describes the service.
import json { Json }
import web
import ./humidity { Measured, Reading }
import ./timing

pub type Sensors { api: web.Client }

// There are no retries here, since the next poll is one.
pub fn Sensors.new(url: Url, timeout: Duration) -> Sensors {
  Sensors { api: web.Client { site: web.site(url), timeout } }
}

// No age may cost us the reading, which could be out of range. So any JSON will do for it, or none.
data Measurement is Json { percent: Measured, age_seconds: json.RawJson? }

// JSON's "NaN" and "Infinity" are read as floats, but aren't numbers.
fn seconds_in(age: json.RawJson?) -> F64? {
  seconds = try json.try_decode<F64>((try age).text())
  if seconds.is_finite() { seconds } else { none }
}

// A number that's too large for a Duration counts as `forever`, with its sign. A measurement that's
// `forever` in the future has no usable age.
fn age_of(given: F64?) -> Duration? {
  claim if given is not some(seconds) {
    result is none
  } else if Duration.from_float_seconds(seconds) is some(age) {
    if age == -forever { result is none } else { result == age }
  } else {
    if seconds < 0.0 { result is none } else { result == forever }
  }

  seconds = try given
  age = Duration.from_float_seconds(seconds) else if seconds < 0.0 { -forever } else { forever }
  if age == -forever { none } else { age }
}

fn reading_path(room_name: Str) -> Url { "/humidity?room={room_name}" }

pub fn Sensors.read(self, room_name: Str) -> Reading {
  // The clock is read before the request and after the reply, so a slow reply never looks fresher
  // than it is.
  claim before web.Client.get_json(_, _) { timing.now called }
  claim after web.Client.get_json(_, _) returned _ { timing.now called }
  claim if succeeds {
    timing.now.calls.map(call => call.result) == [result.asked_at, result.received_at]
  }

  // The reading is what the service said about this room.
  claim before web.Client.get_json(_, path) { path == reading_path(room_name) }
  claim if succeeds {
    last web.Client.get_json<Measurement>(_, _) returned measured
      and identical(result.percent, measured.percent)
      and result.age == age_of(seconds_in(measured.age_seconds))
  }

  asked_at = timing.now()
  Measurement { percent, age_seconds } = @api.get_json<Measurement>(reading_path(room_name))
  Reading { percent, age: age_of(seconds_in(age_seconds)), asked_at, received_at: timing.now() }
}
