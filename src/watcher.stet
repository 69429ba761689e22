// Watches the rooms. Each has tasks and state of its own, so a stalled request holds up no other.
import tasks
import ./config { Config, RoomConfig }
import ./room { Change, Room }
import ./sensors { Sensors }

shared port State = Room { observe, snapshot }

// How a room stood when the watching stopped.
pub data Outcome { settings: RoomConfig, state: Room }

// Watches every room until the task is canceled.
pub fn watch_all(setup: Config, sensor_service: Sensors) -> List<Outcome> {
  tasks.map(setup.rooms, settings => {
    with State = Room(setup.rules_for(settings)) {
      poll(settings.name, sensor_service, setup.poll_interval)
      Outcome { settings, state: State.snapshot() }
    }
  })
}

fn poll(name: Str, sensor_service: Sensors, interval: Duration) {
  loop {
    reading = sensor_service.read(name) catch _ { none }
    if State.observe(reading) is some(change) and reading is some(known) {
      Log.line("{name}: {known.percent}%, {describe(change)}")
    }

    if tasks.sleep(interval) is not :woke { return }
  }
}

table describe(change: Change) -> LogLine {
  :opened    => "out of range, so calls start from the top"
  :resumed   => "out of range again, so calls resume"
  :recovered => "back in range, so calls are canceled"
}
