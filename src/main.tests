// These tests run the real main against fake services, on a simulated network and clock.
import json
import server/scenarios { FakeResponse, Peers, checkpoint, run_command, set_peer, wait, write_file }
import ./config_files { ConfigFile, RoomEntry, brisk, oil, paper, paper_with_danger, two_rooms }
import ./services { Services, reading }
import ./stories/timeline {
  ids_rung, output_after, percents_rung, start_worker, urgencies, whole_story, with_services,
}

with scenarios, Peers = Services()

// ## Escalating

test "a reading that's out of range calls someone, however odd its value or its age" {
  percent = each("100.4", "-999", "1e308")
  age = each("0.0000001", "-5", "1700000000", "1e15", "-1e15", "18446744073709551615", "1e308")
  _ = output_after(two_rooms(), timeline => {
    timeline.wait_until(1s)
    Peers.set_sensor("paper", FakeResponse {
      body: "\{\"percent\": {percent}, \"age_seconds\": {age}\}",
    })

    timeline.wait_until(11s)
    expect Peers.ringing() == "ann"

    timeline.read_from(11s, 50.0)
    timeline.wait_until(21s)
    expect Peers.ringing() == ""
  })
}

// ## Delays, holds and danger

test "a bad setting for a room is refused by name, before any request" {
  (setting, value) = each(
    ("delay_seconds", "-1"),
    ("delay_seconds", "null"),
    ("hold_seconds", "0"),
    ("hold_seconds", "null"),
    ("settle_seconds", "0"),
    ("settle_seconds", "-1"),
    ("settle_seconds", "null"),
    ("danger_low", "45.1"),
    ("danger_low", "-1"),
    ("danger_low", `"NaN"`),
    ("danger_high", "54.9"),
    ("danger_high", "101"),
  )
  with_services(() => {
    room = `"name": "paper", "low": 45, "high": 55, "call": ["ann"]`
    write_file("bad", "\{\"rooms\": [\{{room}, \"{setting}\": {value}\}]\}")
    since = checkpoint()
    result = run_command("bad")
    expect result.exit_code == 2 and result.stderr.contains(setting)
    expect since.outgoing_calls("GET").is_empty() and Peers.alarms_heard_of.is_empty()
  })
}

test "a delay with a grace period of less than two polls is refused, before any request" {
  (poll_seconds, grace_seconds, delay_seconds) =
    each((0.15, 0.1, 3.0), (15.0, 0.0, 300.0), (15.0, 29.9, 300.0))
  room = RoomEntry { ..paper, delay_seconds }
  with_services(() => {
    since = checkpoint()
    worker = start_worker(ConfigFile { rooms: [room], poll_seconds, grace_seconds })
    wait(1s)
    expect worker.exit_code() == 2
    expect worker.stderr().contains("delay_seconds") and worker.stderr().contains("grace_seconds")
    expect since.outgoing_calls("GET").is_empty() and Peers.alarms_heard_of.is_empty()
  })
}

test "a grace period of two polls is enough for a delay, and any will do without one" {
  (grace_seconds, room) = each(
    (30.0, RoomEntry { ..paper, delay_seconds: 300.0 }),
    (0.0, RoomEntry { ..paper, delay_seconds: 0.0 }),
    (0.0, paper_with_danger),
  )
  config = ConfigFile { rooms: [room], poll_seconds: 15.0, grace_seconds }
  expect output_after(config, _ => wait(1s)).report == "Open alarms: 0\n"
}

// ## Silent sensors

test "the calls go on while a sensor is silent, however it fails" {
  silence = each(
    FakeResponse { status: 404 },
    FakeResponse { ..reading(50.0), status: 500 },
    FakeResponse { ..reading(50.0), delay_ms: 11_000 },
    FakeResponse { status: 0 },
    FakeResponse { body: `{"percent": null, "age_seconds": 0}` },
    FakeResponse { body: `{"percent": "Infinity", "age_seconds": 0}` },
    FakeResponse { body: `{"percent": 50, "age_seconds": "NaN"}` },
    FakeResponse { body: `{"percent": 50}` },
    reading(50.0, age_seconds: 121),
    reading(50.0, age_seconds: -5),
    reading(50.0, age_seconds: Int.max_value()),
    reading(50.0, age_seconds: Int.min_value()),
  )
  output = output_after(two_rooms(), timeline => {
    timeline.read_from(1s, 70.0)
    timeline.wait_until(11s)
    Peers.set_sensor("paper", silence)
    timeline.wait_until(141s)
    expect Peers.ringing() == "ann bo cy"
  })

  expect output.report == """
    Open alarms: 1
    - paper: 70% (safe is 45% to 55%), open for 2 min, waiting for cy (alarm A)
    Warning: the sensor in paper is silent

    """
}

test "a dangerous reading with no usable age calls at once, and a safe one closes nothing" {
  age = each(`, "age_seconds": null`, "", `, "age_seconds": "unknown"`)
  output = output_after(brisk(paper_with_danger), timeline => {
    Peers.set_sensor("paper", FakeResponse { body: "\{\"percent\": 90{age}\}" })
    timeline.wait_until(2s)
    Peers.set_sensor("paper", FakeResponse { body: `{"percent": 50}` })
    timeline.read_from(12s, 50.0)
    timeline.wait_until(13s)
    timeline.expect_calls([("ann", 0s), ("bo", 10s)])
    timeline.expect_cancels(ring: 0, [12s])
  })

  expect urgencies() == [true, true] and percents_rung() == [90.0, 90.0]
  expect output.log.count("the sensor is silent") == 1
    and output.log.count("the sensor is back") == 1
}

// Has the service give 10% and then 50%, with this JSON as the age of both.
fn check_age(age: Str, is_number: Bool) {
  output = output_after(brisk(paper_with_danger, poll_seconds: 1.0), timeline => {
    Peers.set_sensor("paper", FakeResponse { body: "\{\"age_seconds\": {age}, \"percent\": 10\}" })
    wait(1.5s)
    timeline.expect_calls([("ann", 0s)])
    expect urgencies() == [true] and percents_rung() == [10.0]
    if is_number { return }

    // The bad reading counts as new, so a safe one from before it is no recovery either.
    Peers.set_sensor("paper", reading(50.0, age_seconds: 10))
    wait(1s)
    Peers.set_sensor("paper", FakeResponse { body: "\{\"age_seconds\": {age}, \"percent\": 50\}" })
    wait(2s)
  })

  expect output.report.starts_with("Open alarms: 1\n") and Peers.ringing() == "ann"
  if not is_number {
    expect output.log.count("the sensor is silent") == 2
    expect output.report.ends_with("Warning: the sensor in paper is silent\n")
  }
}

test "no age hides danger, and one that isn't a number never shows a recovery" (age: json.Sample) {
  set_time_limit(120s)
  check_age(age.tree().json(), is_number: age.tree() is :number(_))
}

test "an age in quotes or too large for a float is no age" {
  check_age(each(`"0"`, `"NaN"`, `"Infinity"`, `"-Infinity"`, "1e999", "-1e999"), is_number: false)
}

test "a sensor that says NaN is silent, and doesn't replace the last reading in a call" {
  output = output_after(two_rooms(), timeline => {
    timeline.read_from(1s, 70.0)
    timeline.wait_until(11s)
    since = checkpoint()
    for room in ["paper", "oil & wood"] {
      Peers.set_sensor(room, FakeResponse { body: `{"percent": "NaN", "age_seconds": 0}` })
    }

    timeline.wait_until(71s)
    expect since.outgoing_calls("PUT")[0].contains(`"percent":70,`)
    expect Peers.ringing() == "ann bo"
  })

  expect output.report == """
    Open alarms: 1
    - paper: 70% (safe is 45% to 55%), open for 1 min, waiting for bo (alarm A)
    Warning: the sensor in paper is silent
    Warning: the sensor in oil & wood is silent

    """
}

test "the time that a safe reading takes to arrive counts toward its age" {
  (age_seconds, ringing) = each((111, ""), (113, "ann bo cy"))
  _ = output_after(two_rooms(), timeline => {
    timeline.read_from(1s, 70.0)
    timeline.wait_until(11s)
    Peers.set_sensor("paper", FakeResponse { status: 404 })
    timeline.wait_until(141s)
    Peers.set_sensor("paper", FakeResponse { ..reading(50.0, age_seconds), delay_ms: 8000 })
    timeline.wait_until(171s)
    expect Peers.ringing() == ringing
  })
}

test "a slow safe reading from before the last bad one isn't recovery" {
  (age_seconds, ringing) = each((4, ""), (6, "ann"))
  _ = output_after(two_rooms(), timeline => {
    timeline.read_from(1s, 70.0)  // This is read at 5 s, and the next poll is at 10 s.
    timeline.wait_until(7s)
    Peers.set_sensor("paper", FakeResponse { ..reading(50.0, age_seconds), delay_ms: 8000 })
    timeline.wait_until(19s)
    expect Peers.ringing() == ringing
  })
}

test "a sensor is polled, waited for and trusted for as long as the config says" {
  (age_seconds, delay_ms, is_silent) = each((30, 0, true), (25, 2900, false), (0, 3100, true))
  config = ConfigFile {
    rooms: [paper],
    poll_seconds: 40.0,
    timeout_seconds: 3.0,
    max_reading_age_seconds: 29.0,
  }

  Peers.set_sensor("paper", FakeResponse { ..reading(50.0, age_seconds), delay_ms })
  output = output_after(config, timeline => {
    timeline.wait_until(100s)
    expect whole_story.outgoing_calls("GET").size == 3
  })

  expect output.report.contains("the sensor in paper is silent") == is_silent
}

test "an acknowledged alarm stays open while its sensor is silent, and the report says both" {
  output = output_after(two_rooms(), timeline => {
    timeline.read_from(1s, 70.0)
    timeline.acknowledge_at(11s, "ann")
    Peers.set_sensor("paper", FakeResponse { status: 404 })
    timeline.wait_until(191s)
  })

  expect output.report == """
    Open alarms: 1
    - paper: 70% (safe is 45% to 55%), open for 3 min, acknowledged by "ann" (alarm A)
    Warning: the sensor in paper is silent

    """
}

test "a silence is logged once, calls nobody and doesn't hold up another room" {
  output = output_after(two_rooms(), timeline => {
    timeline.wait_until(1s)
    Peers.set_sensor("paper", FakeResponse { delay_ms: 60_000 })
    timeline.read_from(1s, 70.0, room: oil.name)
    timeline.wait_until(6s)
    expect Peers.ringing() == "di"

    timeline.read_from(46s, 50.0)
    timeline.wait_until(62s)
    expect timeline.worker.stderr().count(`"paper": the sensor is silent`) == 1
    expect timeline.worker.stderr().count(`"paper": the sensor is back`) == 1
    expect Peers.called("paper") == ""
  })

  expect not output.report.contains("Warning")
}

// ## Starting and stopping

test "a shutdown that waits for a cancellation places no call meanwhile, and reports both" {
  output = output_after(two_rooms(), timeline => {
    timeline.read_from(1s, 70.0)
    timeline.wait_until(11s)
    set_peer("pager", :stall)
    timeline.read_from(11s, 50.0)
    timeline.read_from(16s, 70.0)

    // The relapse's call is in flight, or waiting to be retried.
    timeline.wait_until(each(21s, 31s, 41s))

    since = checkpoint()
    timeline.worker.signal(:term)
    expect timeline.worker.wait_for_exit(2100ms) == 0
    expect since.outgoing_calls("PUT").is_empty() and since.outgoing_calls("DELETE").size == 1
  })

  expect output.report == """
    Open alarms: 1
    - paper: 70% (safe is 45% to 55%), open for 0 min, the call to ann isn't confirmed (alarm B)
    Warning: paper recovered, but its calls couldn't be canceled (alarm A)

    """
}

test "the report names who is up after the list has wrapped, and a safe room's silent sensor" {
  output = output_after(two_rooms(), timeline => {
    timeline.wait_until(1s)
    Peers.set_sensor("paper", FakeResponse { status: 404 })
    timeline.read_from(1s, 70.0, room: oil.name)
    timeline.wait_until(131s)
  })

  expect output.report == """
    Open alarms: 1
    - oil & wood: 70% (safe is 40% to 60%), open for 2 min, waiting for di (alarm A)
    Warning: the sensor in paper is silent

    """
}

test "the pager can't add a line to the report" {
  output = output_after(two_rooms(), timeline => {
    timeline.read_from(1s, 70.0)
    timeline.wait_until(11s)
    Peers.acknowledge_as("ann", "ann\nOpen alarms: 0")
    timeline.wait_until(21s)
  })

  expect output.report.lines().size == 2
  expect output.report.contains(`acknowledged by "ann\nOpen alarms: 0"`)
}

test "the report gives the pager's id for each alarm that's left ringing" {
  Peers.set_cancel_reply(0, FakeResponse { status: 500 })
  Peers.set_cancel_reply(1, FakeResponse { status: 500 })
  output = output_after(brisk(), timeline => {
    timeline.spell(0s, 1s)
    timeline.spell(2s, 3s)
    timeline.read_from(4s, 60.0)
    timeline.wait_until(5s)
  })

  expect ids_rung() == "A B C"
  expect output.report == """
    Open alarms: 1
    - paper: 60% (safe is 45% to 55%), open for 0 min, waiting for ann (alarm C)
    Warning: paper recovered, but its calls couldn't be canceled (alarm A)
    Warning: paper recovered, but its calls couldn't be canceled (alarm B)

    """
}

test "the report has the alarms that are still open, and not those that closed" {
  output = output_after(two_rooms(), timeline => {
    timeline.read_from(1s, 57.0)
    timeline.read_from(1s, 39.5, room: oil.name)
    timeline.read_from(21s, 55.0)
    timeline.wait_until(71s)
  })

  expect output.report == """
    Open alarms: 1
    - oil & wood: 39.5% (safe is 40% to 60%), open for 1 min, waiting for ed (alarm B)

    """
}

test "a shutdown in mid-call places no more, and leaves an open alarm's calls alone" {
  output = output_after(two_rooms(), timeline => {
    Peers.stall_calls("paper")
    timeline.read_from(1s, 70.0)
    timeline.read_from(1s, 70.0, room: oil.name)
    timeline.acknowledge_at(7s, "di")
    timeline.wait_until(12s)

    since = checkpoint()
    timeline.worker.signal(:term)
    expect timeline.worker.wait_for_exit(100ms) == 0
    wait(2m)
    expect since.outgoing_calls("PUT").is_empty() and Peers.ringing() == "di"
  })

  expect output.report == """
    Open alarms: 2
    - paper: 70% (safe is 45% to 55%), open for 0 min, the call to ann isn't confirmed (alarm A)
    - oil & wood: 70% (safe is 40% to 60%), open for 0 min, acknowledged by "di" (alarm B)

    """
}

test "each stop signal gets a report" {
  with_services(() => {
    worker = start_worker(two_rooms())
    wait(1s)
    worker.signal(each(:term, :int, :hup))
    expect worker.wait_for_exit(1s) == 0 and worker.stdout() == "Open alarms: 0\n"
  })
}

test "the log has every event in order, up to those of the shutdown itself" {
  Peers.refuse_to_cancel([0])
  output = output_after(two_rooms(), timeline => {
    timeline.spell(1s, 6s)
    timeline.wait_until(11s)
  })

  expect output.log.lines().map(line => "{line.cut_text(" yet: ").0}") == [
    "rooms to watch: 2",
    `"paper": 60%, out of range, so calls start from the top`,
    `"paper": called ann`,
    `"paper": 50%, back in range, so calls are canceled`,
    `"paper": can't cancel the calls`,
    `"paper": can't cancel the calls`,
  ]
}

test "a report that can't be written is an error" {
  with_services(() => {
    worker = start_worker(two_rooms())
    wait(1s)
    worker.close_output()
    worker.signal(:term)
    expect worker.wait_for_exit(1s) == 3 and worker.stderr().contains("the report was lost")
  })
}

test "a missing or misspelled config stops the worker from starting" {
  with_services(() => {
    expect run_command("nowhere").exit_code == 2

    write_file(
      "typo",
      json.object().put("rooms", two_rooms().rooms).put("grace_second", 120).finish(),
    )
    result = run_command("typo")
    expect result.exit_code == 2 and result.stderr.contains("grace_second")
  })
}
