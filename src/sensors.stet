// The sensor service's client. README.md describes the service.
import json { Json }
import web
import ./humidity { Measured, Reading }
import ./timing

pub type Sensors { api: web.Client }

// There are no retries here, since the next poll is one.
pub fn Sensors.new(url: Url, timeout: Duration) -> Sensors {
  Sensors { api: web.Client { site: web.site(url), timeout } }
}

data Measurement is Json { percent: Measured, age_seconds: F64 }

// An age that's too large for a Duration mustn't cost us the reading, which may be out of range.
fn age_of(seconds: F64) -> Duration {
  claim if Duration.from_float_seconds(seconds) is some(age) {
    result == age
  } else {
    result.abs() == forever
  }

  Duration.from_float_seconds(seconds) else if seconds < 0.0 { -forever } else { forever }
}

fn reading_path(room_name: Str) -> Url { "/humidity?room={room_name}" }

pub fn Sensors.read(self, room_name: Str) -> Reading {
  // The clock is read before the request and after the reply, so a slow reply never looks fresher
  // than it is.
  claim before web.Client.get_json(_, _) { timing.now called }
  claim after web.Client.get_json(_, _) returned _ { timing.now called }
  claim if succeeds {
    timing.now.calls.map(call => call.result) == [result.asked_at, result.received_at]
  }

  // The reading is what the service said about this room.
  claim before web.Client.get_json(_, path) { path == reading_path(room_name) }
  claim if succeeds {
    last web.Client.get_json<Measurement>(_, _) returned measured
      and identical(result.percent, measured.percent)
      and result.age == age_of(measured.age_seconds)
  }

  asked_at = timing.now()
  Measurement { percent, age_seconds } = @api.get_json<Measurement>(reading_path(room_name))
  Reading { percent, age: age_of(age_seconds), asked_at, received_at: timing.now() }
}
