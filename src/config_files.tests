// Config files for tests. Each field has the name that README.md gives it, and is left out of the
// file if it's none.
import json { Json }

pub data RoomEntry is Json {
  name: Text,
  low: F64,
  high: F64,
  call: List<Text>,
  delay_seconds: F64? = none,
  hold_seconds: F64? = none,
  settle_seconds: F64? = none,
  danger_low: F64? = none,
  danger_high: F64? = none,
}

pub data ConfigFile is Json {
  rooms: List<RoomEntry>,
  poll_seconds: F64? = none,
  max_reading_age_seconds: F64? = none,
  acknowledge_seconds: F64? = none,
  grace_seconds: F64? = none,
  timeout_seconds: F64? = none,
}

pub fn ConfigFile.json(self) -> Text { json.encode(self) }

pub const paper = RoomEntry { name: "paper", low: 45.0, high: 55.0, call: ["ann", "bo", "cy"] }
pub const oil = RoomEntry { name: "oil & wood", low: 40.0, high: 60.0, call: ["di", "ed"] }
pub const paper_with_danger = RoomEntry { ..paper, danger_low: 35.0, danger_high: 65.0 }

pub const delayed_and_held = RoomEntry {
  ..paper_with_danger,
  delay_seconds: 4.0,
  hold_seconds: 30.0,
}

// Polls every 5 seconds, and gives each person a minute.
pub fn two_rooms(first: RoomEntry = paper) -> ConfigFile {
  ConfigFile {
    rooms: [first, oil],
    poll_seconds: 5.0,
    acknowledge_seconds: 60.0,
    grace_seconds: 120.0,
  }
}

// Polls so often that a story can be told to the second, and gives each person 10 seconds.
pub fn brisk(room: RoomEntry = paper, poll_seconds: F64 = 0.1) -> ConfigFile {
  ConfigFile { rooms: [room], poll_seconds, acknowledge_seconds: 10.0, grace_seconds: 20.0 }
}
