// What counts as a reading, and what happens while a sensor is silent.
import json
import server/scenarios { FakeResponse, Peers, checkpoint, wait }
import ../config_files { ConfigFile, brisk, oil, paper, paper_with_danger, two_rooms }
import ../services { Services, reading }
import ./timeline { output_after, percents_rung, urgencies, whole_story }

with scenarios, Peers = Services()

// ## Silence

test "the calls go on while a sensor is silent, however it fails" {
  silence = each(
    FakeResponse { status: 404 },
    FakeResponse { ..reading(50.0), status: 500 },
    FakeResponse { ..reading(50.0), delay_ms: 11_000 },
    FakeResponse { status: 0 },
    FakeResponse { body: `{"percent": null, "age_seconds": 0}` },
    FakeResponse { body: `{"percent": "Infinity", "age_seconds": 0}` },
    FakeResponse { body: `{"percent": 50, "age_seconds": "NaN"}` },
    FakeResponse { body: `{"percent": 50}` },
    reading(50.0, age_seconds: 121),
    reading(50.0, age_seconds: -5),
    reading(50.0, age_seconds: Int.max_value()),
    reading(50.0, age_seconds: Int.min_value()),
  )
  output = output_after(two_rooms(), timeline => {
    timeline.read_from(1s, 70.0)
    timeline.wait_until(11s)
    Peers.set_sensor("paper", silence)
    timeline.wait_until(141s)
    expect Peers.ringing() == "ann bo cy"
  })

  expect output.report == """
    Open alarms: 1
    - paper: 70% (safe is 45% to 55%), open for 2 min, waiting for cy (alarm A)
    Warning: the sensor in paper is silent

    """
}

test "a sensor that says NaN is silent, and doesn't replace the last reading in a call" {
  output = output_after(two_rooms(), timeline => {
    timeline.read_from(1s, 70.0)
    timeline.wait_until(11s)
    since = checkpoint()
    for room in ["paper", "oil & wood"] {
      Peers.set_sensor(room, FakeResponse { body: `{"percent": "NaN", "age_seconds": 0}` })
    }

    timeline.wait_until(71s)
    expect since.outgoing_calls("PUT")[0].contains(`"percent":70,`)
    expect Peers.ringing() == "ann bo"
  })

  expect output.report == """
    Open alarms: 1
    - paper: 70% (safe is 45% to 55%), open for 1 min, waiting for bo (alarm A)
    Warning: the sensor in paper is silent
    Warning: the sensor in oil & wood is silent

    """
}

test "a reply with a bare NaN for its age isn't JSON, so it's silence even at 90%" {
  Peers.set_sensor("paper", FakeResponse { body: `{"percent": 90, "age_seconds": NaN}` })
  output = output_after(brisk(paper_with_danger), timeline => timeline.wait_until(3s))
  expect Peers.alarms_heard_of.is_empty()
  expect output.report == "Open alarms: 0\nWarning: the sensor in paper is silent\n"
}

test "a sensor isn't reported as silent until its first poll has ended" {
  (time, warning) = each((9s, ""), (11s, "Warning: the sensor in paper is silent\n"))
  Peers.set_sensor("paper", FakeResponse { delay_ms: 60_000 })
  output = output_after(brisk(paper_with_danger), timeline => timeline.wait_until(time))
  expect output.report == "Open alarms: 0\n{warning}"
}

test "a sensor is polled, waited for and trusted for as long as the config says" {
  (age_seconds, delay_ms, is_silent) = each((30, 0, true), (25, 2900, false), (0, 3100, true))
  config = ConfigFile {
    rooms: [paper],
    poll_seconds: 40.0,
    timeout_seconds: 3.0,
    max_reading_age_seconds: 29.0,
  }

  Peers.set_sensor("paper", FakeResponse { ..reading(50.0, age_seconds), delay_ms })
  output = output_after(config, timeline => {
    timeline.wait_until(100s)
    expect whole_story.outgoing_calls("GET").size == 3
  })

  expect output.report.contains("the sensor in paper is silent") == is_silent
}

test "an acknowledged alarm stays open while its sensor is silent, and the report says both" {
  output = output_after(two_rooms(), timeline => {
    timeline.read_from(1s, 70.0)
    timeline.acknowledge_at(11s, "ann")
    Peers.set_sensor("paper", FakeResponse { status: 404 })
    timeline.wait_until(191s)
  })

  expect output.report == """
    Open alarms: 1
    - paper: 70% (safe is 45% to 55%), open for 3 min, acknowledged by "ann" (alarm A)
    Warning: the sensor in paper is silent

    """
}

test "a silence is logged once, calls nobody and doesn't hold up another room" {
  output = output_after(two_rooms(), timeline => {
    timeline.wait_until(1s)
    Peers.set_sensor("paper", FakeResponse { delay_ms: 60_000 })
    timeline.read_from(1s, 70.0, room: oil.name)
    timeline.wait_until(6s)
    expect Peers.ringing() == "di"

    timeline.read_from(46s, 50.0)
    timeline.wait_until(62s)
    expect timeline.worker.stderr().count(`"paper": the sensor is silent`) == 1
    expect timeline.worker.stderr().count(`"paper": the sensor is back`) == 1
    expect Peers.called("paper") == ""
  })

  expect not output.report.contains("Warning")
}

// ## A reading's age

test "a reading that's out of range calls someone, however odd its value or its age" {
  percent = each("100.4", "-999", "1e308")
  age = each("0.0000001", "-5", "1700000000", "1e15", "-1e15", "18446744073709551615", "1e308")
  _ = output_after(two_rooms(), timeline => {
    timeline.wait_until(1s)
    Peers.set_sensor("paper", FakeResponse {
      body: "\{\"percent\": {percent}, \"age_seconds\": {age}\}",
    })

    timeline.wait_until(11s)
    expect Peers.ringing() == "ann"

    timeline.read_from(11s, 50.0)
    timeline.wait_until(21s)
    expect Peers.ringing() == ""
  })
}

test "a dangerous reading with no usable age calls at once, and a safe one closes nothing" {
  age = each(`, "age_seconds": null`, "", `, "age_seconds": "unknown"`)
  output = output_after(brisk(paper_with_danger), timeline => {
    Peers.set_sensor("paper", FakeResponse { body: "\{\"percent\": 90{age}\}" })
    timeline.wait_until(2s)
    Peers.set_sensor("paper", FakeResponse { body: `{"percent": 50}` })
    timeline.read_from(12s, 50.0)
    timeline.wait_until(13s)
    timeline.expect_calls([("ann", 0s), ("bo", 10s)])
    timeline.expect_cancels(ring: 0, [12s])
  })

  expect urgencies() == [true, true] and percents_rung() == [90.0, 90.0]
  expect output.log.count("the sensor is silent") == 1
    and output.log.count("the sensor is back") == 1
}

// Has the service give 10% and then 50%, with this JSON as the age of both.
fn check_age(age: Str, is_number: Bool) {
  output = output_after(brisk(paper_with_danger, poll_seconds: 1.0), timeline => {
    Peers.set_sensor("paper", FakeResponse { body: "\{\"age_seconds\": {age}, \"percent\": 10\}" })
    wait(1.5s)
    timeline.expect_calls([("ann", 0s)])
    expect urgencies() == [true] and percents_rung() == [10.0]
    if is_number { return }

    // The bad reading counts as new, so a safe one from before it is no recovery either.
    Peers.set_sensor("paper", reading(50.0, age_seconds: 10))
    wait(1s)
    Peers.set_sensor("paper", FakeResponse { body: "\{\"age_seconds\": {age}, \"percent\": 50\}" })
    wait(2s)
  })

  expect output.report.starts_with("Open alarms: 1\n") and Peers.ringing() == "ann"
  if not is_number {
    expect output.log.count("the sensor is silent") == 2
    expect output.report.ends_with("Warning: the sensor in paper is silent\n")
  }
}

test "no age hides danger, and one that isn't a number never shows a recovery" (age: json.Sample) {
  set_time_limit(120s)
  check_age(age.tree().json(), is_number: age.tree() is :number(_))
}

test "an age in quotes or too large for a float is no age" {
  check_age(each(`"0"`, `"NaN"`, `"Infinity"`, `"-Infinity"`, "1e999", "-1e999"), is_number: false)
}

test "a safe reading whose age is just below zero isn't recovery" {
  output = output_after(brisk(paper_with_danger), timeline => {
    timeline.read_from(0s, 60.0)
    timeline.wait_until(2s)
    Peers.set_sensor("paper", FakeResponse { body: `{"percent": 50, "age_seconds": -0.01}` })
    timeline.wait_until(12s)
    timeline.expect_calls([("ann", 0s), ("bo", 10s)])
  })

  expect Peers.cancel_times(Peers.rings[0]).is_empty()
  expect output.report == """
    Open alarms: 1
    - paper: 60% (safe is 45% to 55%), open for 0 min, waiting for bo (alarm A)
    Warning: the sensor in paper is silent

    """
}

test "the log says what's wrong with a silent sensor's age" {
  (age, problem) = each(
    ("121", "is 121s old"),
    ("-5", "is -5s old"),
    ("-2e9", "is -2000000000s old"),
    ("1e15", "is 1000000000s old"),
    ("-1e9", "has no usable age"),
    ("-1e15", "has no usable age"),
    ("null", "has no usable age"),
  )
  Peers.set_sensor("paper", FakeResponse { body: "\{\"percent\": 50, \"age_seconds\": {age}\}" })
  output = output_after(brisk(), timeline => timeline.wait_until(1s))
  expect output.log.ends_with("\"paper\": the sensor is silent: its last reading {problem}\n")
}

test "the time that a safe reading takes to arrive counts toward its age" {
  (age_seconds, ringing) = each((111, ""), (113, "ann bo cy"))
  _ = output_after(two_rooms(), timeline => {
    timeline.read_from(1s, 70.0)
    timeline.wait_until(11s)
    Peers.set_sensor("paper", FakeResponse { status: 404 })
    timeline.wait_until(141s)
    Peers.set_sensor("paper", FakeResponse { ..reading(50.0, age_seconds), delay_ms: 8000 })
    timeline.wait_until(171s)
    expect Peers.ringing() == ringing
  })
}

test "a slow safe reading from before the last bad one isn't recovery" {
  (age_seconds, ringing) = each((4, ""), (6, "ann"))
  _ = output_after(two_rooms(), timeline => {
    timeline.read_from(1s, 70.0)  // This is read at 5 s, and the next poll is at 10 s.
    timeline.wait_until(7s)
    Peers.set_sensor("paper", FakeResponse { ..reading(50.0, age_seconds), delay_ms: 8000 })
    timeline.wait_until(19s)
    expect Peers.ringing() == ringing
  })
}
