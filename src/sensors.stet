// The sensor service's client. README.md describes the service.
import json { Json }
import time
import web
import ./humidity { Reading }

pub type Sensors { api: web.Client }

// There are no retries here, since the next poll is one.
pub fn Sensors.new(url: Url, timeout: Duration) -> Sensors {
  Sensors { api: web.Client { site: web.site(url), timeout } }
}

// The percentage has no bounds, since a sensor that's wet can read over 100, and that's an alarm.
data Measurement is Json { percent: F64, age_seconds: time.Seconds }

pub fn Sensors.read(self, room_name: Str) -> Reading {
  asked_at = Clock.monotonic()
  Measurement { percent, age_seconds } = @api.get_json<Measurement>("/humidity?room={room_name}")
  Reading { percent, age: age_seconds, asked_at, received_at: Clock.monotonic() }
}
