// These tests run the real main against fake services, on a simulated network and clock.
import json
import server/scenarios { FakeResponse, Peers, checkpoint, run_command, set_peer, wait, write_file }
import ./config_files { ConfigFile, RoomEntry, brisk, oil, paper, paper_with_danger, two_rooms }
import ./services { Services, reading }
import ./stories/timeline {
  Timeline, ids_rung, output_after, percents_rung, start_worker, stop, urgencies, whole_story,
  with_services,
}

with scenarios, Peers = Services()

// ## Escalating

test "a reading that's out of range calls someone, however odd its value or its age" {
  percent = each("100.4", "-999", "1e308")
  age = each("0.0000001", "-5", "1700000000", "1e15", "-1e15", "18446744073709551615", "1e308")
  _ = output_after(two_rooms(), timeline => {
    timeline.wait_until(1s)
    Peers.set_sensor("paper", FakeResponse {
      body: "\{\"percent\": {percent}, \"age_seconds\": {age}\}",
    })

    timeline.wait_until(11s)
    expect Peers.ringing() == "ann"

    timeline.read_from(11s, 50.0)
    timeline.wait_until(21s)
    expect Peers.ringing() == ""
  })
}

// ## Delays, holds and danger

test "a bad setting for a room is refused by name, before any request" {
  (setting, value) = each(
    ("delay_seconds", "-1"),
    ("delay_seconds", "null"),
    ("hold_seconds", "0"),
    ("hold_seconds", "null"),
    ("settle_seconds", "0"),
    ("settle_seconds", "-1"),
    ("settle_seconds", "null"),
    ("danger_low", "45.1"),
    ("danger_low", "-1"),
    ("danger_low", `"NaN"`),
    ("danger_high", "54.9"),
    ("danger_high", "101"),
  )
  with_services(() => {
    room = `"name": "paper", "low": 45, "high": 55, "call": ["ann"]`
    write_file("bad", "\{\"rooms\": [\{{room}, \"{setting}\": {value}\}]\}")
    since = checkpoint()
    result = run_command("bad")
    expect result.exit_code == 2 and result.stderr.contains(setting)
    expect since.outgoing_calls("GET").is_empty() and Peers.alarms_heard_of.is_empty()
  })
}

test "a delay with a grace period of less than two polls is refused, before any request" {
  (poll_seconds, grace_seconds, delay_seconds) =
    each((0.15, 0.1, 3.0), (15.0, 0.0, 300.0), (15.0, 29.9, 300.0))
  room = RoomEntry { ..paper, delay_seconds }
  with_services(() => {
    since = checkpoint()
    worker = start_worker(ConfigFile { rooms: [room], poll_seconds, grace_seconds })
    wait(1s)
    expect worker.exit_code() == 2
    expect worker.stderr().contains("delay_seconds") and worker.stderr().contains("grace_seconds")
    expect since.outgoing_calls("GET").is_empty() and Peers.alarms_heard_of.is_empty()
  })
}

test "a grace period of two polls is enough for a delay, and any will do without one" {
  (grace_seconds, room) = each(
    (30.0, RoomEntry { ..paper, delay_seconds: 300.0 }),
    (0.0, RoomEntry { ..paper, delay_seconds: 0.0 }),
    (0.0, paper_with_danger),
  )
  config = ConfigFile { rooms: [room], poll_seconds: 15.0, grace_seconds }
  expect output_after(config, _ => wait(1s)).report == "Open alarms: 0\n"
}

// ## Settling

const settling = RoomEntry { ..paper, settle_seconds: 5.0 }

test "a room recovers once it has settled, or without that setting at its first safe reading" {
  (room, recovery) = each((settling, 7s), (paper, 2s))
  output = output_after(brisk(room), timeline => {
    timeline.spell(0s, 2s)
    timeline.wait_until(9s)
    timeline.expect_calls([("ann", 0s)])
    timeline.expect_cancels(ring: 0, [recovery])
  })

  expect output.report == "Open alarms: 0\n" and output.log.count("back in range") == 1
}

test "a room that keeps dipping into range is called about in order, under one id" {
  _ = output_after(brisk(settling), timeline => {
    for second in 0..25 by 3 { timeline.spell(1s * second, 1s * second + 1s) }
    timeline.expect_calls([("ann", 0s), ("bo", 10s), ("cy", 20s)])
    timeline.expect_cancels(ring: 0, [])
  })

  expect ids_rung() == "A A A" and Peers.alarms_heard_of.size == 1
}

test "while a room settles, its calls go on, and they and the report give its last bad reading" {
  output = output_after(brisk(settling), timeline => {
    since = checkpoint()
    timeline.spell(0s, 7s)
    timeline.wait_until(11s)
    timeline.expect_calls([("ann", 0s), ("bo", 10s)])
    expect since.outgoing_calls("PUT").map(call => call.contains(`"percent":60,`)) == [true, true]
  })

  expect Peers.cancel_times(Peers.rings[0]).is_empty()
  expect output.report == """
    Open alarms: 1
    - paper: 60% (safe is 45% to 55%), open for 0 min, waiting for bo (alarm A)

    """
}

test "a turn runs on while a room settles, and the grace period starts when it has" {
  _ = output_after(brisk(settling), timeline => {
    timeline.spell(0s, 7s)
    timeline.read_from(30s, 60.0)
    timeline.wait_until(39s)
    timeline.expect_calls([("ann", 0s), ("bo", 10s), ("bo", 30s), ("cy", 38s)])
    timeline.expect_cancels(ring: 0, [12s])
  })

  expect ids_rung() == "A A B B"
}

test "an acknowledgment with no hold outlasts a dip, and lapses once the room has settled" {
  _ = output_after(brisk(settling), timeline => {
    timeline.read_from(0s, 60.0)
    timeline.acknowledge_at(1s, "ann")
    timeline.read_from(3s, 50.0)
    timeline.spell(6s, 8s)
    timeline.read_from(15s, 60.0)
    timeline.wait_until(16s)
    timeline.expect_calls([("ann", 0s), ("ann", 15s)])
    timeline.expect_cancels(ring: 0, [13s])
  })

  expect ids_rung() == "A B"
}

test "an alarm only has to settle once its delay is over" {
  _ = output_after(brisk(RoomEntry { ..settling, delay_seconds: 4.0 }), timeline => {
    timeline.spell(0s, 3s)
    timeline.spell(6s, 9s)
    timeline.wait_until(20s)
    timeline.expect_calls([("ann", 7s)])
    timeline.expect_cancels(ring: 0, [14s])
  })

  expect Peers.alarms_heard_of.size == 1
}

test "danger in a room that's settling replaces its id at once, and starts the count again" {
  _ = output_after(brisk(RoomEntry { ..settling, danger_high: 65.0 }), timeline => {
    timeline.spell(0s, 2s)
    timeline.spell(4s, 5s, percent: 70.0)
    timeline.wait_until(15s)
    timeline.expect_calls([("ann", 0s), ("ann", 4s)])
    timeline.expect_cancels(ring: 0, [4s])
    timeline.expect_cancels(ring: 1, [10s])
  })

  expect urgencies() == [false, true] and ids_rung() == "A B"
}

test "a room whose sensor is silent when the count runs out recovers only at a safe reading" {
  silence = each(
    FakeResponse { status: 404 },
    FakeResponse { body: `{"percent": "NaN", "age_seconds": 0}` },
    reading(50.0, age_seconds: 121),
  )
  silent_from = each(2s, 4s)  // with no safe reading before it, or with some
  _ = output_after(brisk(settling), timeline => {
    timeline.spell(0s, 2s)
    timeline.wait_until(silent_from)
    Peers.set_sensor("paper", silence)
    timeline.read_from(15s, 50.0)
    timeline.wait_until(21s)
    timeline.expect_calls([("ann", 0s), ("bo", 10s)])
    timeline.expect_cancels(ring: 0, [15s])
  })
}

test "a sensor that dies after one safe measurement doesn't close a settling alarm" {
  (damp_until, measured_at) = each((2s, 2s), (1s, 1.5s))
  output = output_after(brisk(RoomEntry { ..paper_with_danger, settle_seconds: 5.0 }), timeline => {
    timeline.spell(0s, damp_until)
    timeline.measure_at(measured_at, 50.0)
    timeline.wait_until(12s)
    timeline.expect_calls([("ann", 0s), ("bo", 10s)])
  })

  expect Peers.cancel_times(Peers.rings[0]).is_empty()
  expect output.report == """
    Open alarms: 1
    - paper: 60% (safe is 45% to 55%), open for 0 min, waiting for bo (alarm A)

    """
}

test "a room with a slow sensor recovers at its first measurement after the count has run out" {
  output = output_after(brisk(RoomEntry { ..paper_with_danger, settle_seconds: 5.0 }), timeline => {
    timeline.read_from(0s, 60.0)
    for time in [2s, 5s, 8s, 11s] { timeline.measure_at(time, 50.0) }
    timeline.wait_until(12s)
    timeline.expect_calls([("ann", 0s)])
    timeline.expect_cancels(ring: 0, [8s])
  })

  expect output.report == "Open alarms: 0\n"
}

// ## Silent sensors

test "the calls go on while a sensor is silent, however it fails" {
  silence = each(
    FakeResponse { status: 404 },
    FakeResponse { ..reading(50.0), status: 500 },
    FakeResponse { ..reading(50.0), delay_ms: 11_000 },
    FakeResponse { status: 0 },
    FakeResponse { body: `{"percent": null, "age_seconds": 0}` },
    FakeResponse { body: `{"percent": "Infinity", "age_seconds": 0}` },
    FakeResponse { body: `{"percent": 50, "age_seconds": "NaN"}` },
    FakeResponse { body: `{"percent": 50}` },
    reading(50.0, age_seconds: 121),
    reading(50.0, age_seconds: -5),
    reading(50.0, age_seconds: Int.max_value()),
    reading(50.0, age_seconds: Int.min_value()),
  )
  output = output_after(two_rooms(), timeline => {
    timeline.read_from(1s, 70.0)
    timeline.wait_until(11s)
    Peers.set_sensor("paper", silence)
    timeline.wait_until(141s)
    expect Peers.ringing() == "ann bo cy"
  })

  expect output.report == """
    Open alarms: 1
    - paper: 70% (safe is 45% to 55%), open for 2 min, waiting for cy (alarm A)
    Warning: the sensor in paper is silent

    """
}

test "a dangerous reading with no usable age calls at once, and a safe one closes nothing" {
  age = each(`, "age_seconds": null`, "", `, "age_seconds": "unknown"`)
  output = output_after(brisk(paper_with_danger), timeline => {
    Peers.set_sensor("paper", FakeResponse { body: "\{\"percent\": 90{age}\}" })
    timeline.wait_until(2s)
    Peers.set_sensor("paper", FakeResponse { body: `{"percent": 50}` })
    timeline.read_from(12s, 50.0)
    timeline.wait_until(13s)
    timeline.expect_calls([("ann", 0s), ("bo", 10s)])
    timeline.expect_cancels(ring: 0, [12s])
  })

  expect urgencies() == [true, true] and percents_rung() == [90.0, 90.0]
  expect output.log.count("the sensor is silent") == 1
    and output.log.count("the sensor is back") == 1
}

// Has the service give 10% and then 50%, with this JSON as the age of both.
fn check_age(age: Str, is_number: Bool) {
  output = output_after(brisk(paper_with_danger, poll_seconds: 1.0), timeline => {
    Peers.set_sensor("paper", FakeResponse { body: "\{\"age_seconds\": {age}, \"percent\": 10\}" })
    wait(1.5s)
    timeline.expect_calls([("ann", 0s)])
    expect urgencies() == [true] and percents_rung() == [10.0]
    if is_number { return }

    // The bad reading counts as new, so a safe one from before it is no recovery either.
    Peers.set_sensor("paper", reading(50.0, age_seconds: 10))
    wait(1s)
    Peers.set_sensor("paper", FakeResponse { body: "\{\"age_seconds\": {age}, \"percent\": 50\}" })
    wait(2s)
  })

  expect output.report.starts_with("Open alarms: 1\n") and Peers.ringing() == "ann"
  if not is_number {
    expect output.log.count("the sensor is silent") == 2
    expect output.report.ends_with("Warning: the sensor in paper is silent\n")
  }
}

test "no age hides danger, and one that isn't a number never shows a recovery" (age: json.Sample) {
  set_time_limit(120s)
  check_age(age.tree().json(), is_number: age.tree() is :number(_))
}

test "an age in quotes or too large for a float is no age" {
  check_age(each(`"0"`, `"NaN"`, `"Infinity"`, `"-Infinity"`, "1e999", "-1e999"), is_number: false)
}

test "a sensor that says NaN is silent, and doesn't replace the last reading in a call" {
  output = output_after(two_rooms(), timeline => {
    timeline.read_from(1s, 70.0)
    timeline.wait_until(11s)
    since = checkpoint()
    for room in ["paper", "oil & wood"] {
      Peers.set_sensor(room, FakeResponse { body: `{"percent": "NaN", "age_seconds": 0}` })
    }

    timeline.wait_until(71s)
    expect since.outgoing_calls("PUT")[0].contains(`"percent":70,`)
    expect Peers.ringing() == "ann bo"
  })

  expect output.report == """
    Open alarms: 1
    - paper: 70% (safe is 45% to 55%), open for 1 min, waiting for bo (alarm A)
    Warning: the sensor in paper is silent
    Warning: the sensor in oil & wood is silent

    """
}

test "the time that a safe reading takes to arrive counts toward its age" {
  (age_seconds, ringing) = each((111, ""), (113, "ann bo cy"))
  _ = output_after(two_rooms(), timeline => {
    timeline.read_from(1s, 70.0)
    timeline.wait_until(11s)
    Peers.set_sensor("paper", FakeResponse { status: 404 })
    timeline.wait_until(141s)
    Peers.set_sensor("paper", FakeResponse { ..reading(50.0, age_seconds), delay_ms: 8000 })
    timeline.wait_until(171s)
    expect Peers.ringing() == ringing
  })
}

test "a slow safe reading from before the last bad one isn't recovery" {
  (age_seconds, ringing) = each((4, ""), (6, "ann"))
  _ = output_after(two_rooms(), timeline => {
    timeline.read_from(1s, 70.0)  // This is read at 5 s, and the next poll is at 10 s.
    timeline.wait_until(7s)
    Peers.set_sensor("paper", FakeResponse { ..reading(50.0, age_seconds), delay_ms: 8000 })
    timeline.wait_until(19s)
    expect Peers.ringing() == ringing
  })
}

test "a sensor is polled, waited for and trusted for as long as the config says" {
  (age_seconds, delay_ms, is_silent) = each((30, 0, true), (25, 2900, false), (0, 3100, true))
  config = ConfigFile {
    rooms: [paper],
    poll_seconds: 40.0,
    timeout_seconds: 3.0,
    max_reading_age_seconds: 29.0,
  }

  Peers.set_sensor("paper", FakeResponse { ..reading(50.0, age_seconds), delay_ms })
  output = output_after(config, timeline => {
    timeline.wait_until(100s)
    expect whole_story.outgoing_calls("GET").size == 3
  })

  expect output.report.contains("the sensor in paper is silent") == is_silent
}

test "an acknowledged alarm stays open while its sensor is silent, and the report says both" {
  output = output_after(two_rooms(), timeline => {
    timeline.read_from(1s, 70.0)
    timeline.acknowledge_at(11s, "ann")
    Peers.set_sensor("paper", FakeResponse { status: 404 })
    timeline.wait_until(191s)
  })

  expect output.report == """
    Open alarms: 1
    - paper: 70% (safe is 45% to 55%), open for 3 min, acknowledged by "ann" (alarm A)
    Warning: the sensor in paper is silent

    """
}

test "a silence is logged once, calls nobody and doesn't hold up another room" {
  output = output_after(two_rooms(), timeline => {
    timeline.wait_until(1s)
    Peers.set_sensor("paper", FakeResponse { delay_ms: 60_000 })
    timeline.read_from(1s, 70.0, room: oil.name)
    timeline.wait_until(6s)
    expect Peers.ringing() == "di"

    timeline.read_from(46s, 50.0)
    timeline.wait_until(62s)
    expect timeline.worker.stderr().count(`"paper": the sensor is silent`) == 1
    expect timeline.worker.stderr().count(`"paper": the sensor is back`) == 1
    expect Peers.called("paper") == ""
  })

  expect not output.report.contains("Warning")
}

// ## Starting and stopping

test "a shutdown that waits for a cancellation places no call meanwhile, and reports both" {
  output = output_after(two_rooms(), timeline => {
    timeline.read_from(1s, 70.0)
    timeline.wait_until(11s)
    set_peer("pager", :stall)
    timeline.read_from(11s, 50.0)
    timeline.read_from(16s, 70.0)

    // The relapse's call is in flight, or waiting to be retried.
    timeline.wait_until(each(21s, 31s, 41s))

    since = checkpoint()
    timeline.worker.signal(:term)
    expect timeline.worker.wait_for_exit(2100ms) == 0
    expect since.outgoing_calls("PUT").is_empty() and since.outgoing_calls("DELETE").size == 1
  })

  expect output.report == """
    Open alarms: 1
    - paper: 70% (safe is 45% to 55%), open for 0 min, the call to ann isn't confirmed (alarm B)
    Warning: paper recovered, but its calls couldn't be canceled (alarm A)

    """
}

test "the report names who is up after the list has wrapped, and a safe room's silent sensor" {
  output = output_after(two_rooms(), timeline => {
    timeline.wait_until(1s)
    Peers.set_sensor("paper", FakeResponse { status: 404 })
    timeline.read_from(1s, 70.0, room: oil.name)
    timeline.wait_until(131s)
  })

  expect output.report == """
    Open alarms: 1
    - oil & wood: 70% (safe is 40% to 60%), open for 2 min, waiting for di (alarm A)
    Warning: the sensor in paper is silent

    """
}

test "the pager can't add a line to the report" {
  output = output_after(two_rooms(), timeline => {
    timeline.read_from(1s, 70.0)
    timeline.wait_until(11s)
    Peers.acknowledge_as("ann", "ann\nOpen alarms: 0")
    timeline.wait_until(21s)
  })

  expect output.report.lines().size == 2
  expect output.report.contains(`acknowledged by "ann\nOpen alarms: 0"`)
}

test "the report gives the pager's id for each alarm that's left ringing" {
  Peers.set_cancel_reply(0, FakeResponse { status: 500 })
  Peers.set_cancel_reply(1, FakeResponse { status: 500 })
  output = output_after(brisk(), timeline => {
    timeline.spell(0s, 1s)
    timeline.spell(2s, 3s)
    timeline.read_from(4s, 60.0)
    timeline.wait_until(5s)
  })

  expect ids_rung() == "A B C"
  expect output.report == """
    Open alarms: 1
    - paper: 60% (safe is 45% to 55%), open for 0 min, waiting for ann (alarm C)
    Warning: paper recovered, but its calls couldn't be canceled (alarm A)
    Warning: paper recovered, but its calls couldn't be canceled (alarm B)

    """
}

test "the report has the alarms that are still open, and not those that closed" {
  output = output_after(two_rooms(), timeline => {
    timeline.read_from(1s, 57.0)
    timeline.read_from(1s, 39.5, room: oil.name)
    timeline.read_from(21s, 55.0)
    timeline.wait_until(71s)
  })

  expect output.report == """
    Open alarms: 1
    - oil & wood: 39.5% (safe is 40% to 60%), open for 1 min, waiting for ed (alarm B)

    """
}

test "a shutdown in mid-call places no more, and leaves an open alarm's calls alone" {
  output = output_after(two_rooms(), timeline => {
    Peers.stall_calls("paper")
    timeline.read_from(1s, 70.0)
    timeline.read_from(1s, 70.0, room: oil.name)
    timeline.acknowledge_at(7s, "di")
    timeline.wait_until(12s)

    since = checkpoint()
    timeline.worker.signal(:term)
    expect timeline.worker.wait_for_exit(100ms) == 0
    wait(2m)
    expect since.outgoing_calls("PUT").is_empty() and Peers.ringing() == "di"
  })

  expect output.report == """
    Open alarms: 2
    - paper: 70% (safe is 45% to 55%), open for 0 min, the call to ann isn't confirmed (alarm A)
    - oil & wood: 70% (safe is 40% to 60%), open for 0 min, acknowledged by "di" (alarm B)

    """
}

test "each stop signal gets a report" {
  with_services(() => {
    worker = start_worker(two_rooms())
    wait(1s)
    worker.signal(each(:term, :int, :hup))
    expect worker.wait_for_exit(1s) == 0 and worker.stdout() == "Open alarms: 0\n"
  })
}

test "the log has every event in order, up to those of the shutdown itself" {
  Peers.refuse_to_cancel([0])
  output = output_after(two_rooms(), timeline => {
    timeline.spell(1s, 6s)
    timeline.wait_until(11s)
  })

  expect output.log.lines().map(line => "{line.cut_text(" yet: ").0}") == [
    "rooms to watch: 2",
    `"paper": 60%, out of range, so calls start from the top`,
    `"paper": called ann`,
    `"paper": 50%, back in range, so calls are canceled`,
    `"paper": can't cancel the calls`,
    `"paper": can't cancel the calls`,
  ]
}

test "a report that can't be written is an error" {
  with_services(() => {
    worker = start_worker(two_rooms())
    wait(1s)
    worker.close_output()
    worker.signal(:term)
    expect worker.wait_for_exit(1s) == 3 and worker.stderr().contains("the report was lost")
  })
}

test "a missing or misspelled config stops the worker from starting" {
  with_services(() => {
    expect run_command("nowhere").exit_code == 2

    write_file(
      "typo",
      json.object().put("rooms", two_rooms().rooms).put("grace_second", 120).finish(),
    )
    result = run_command("typo")
    expect result.exit_code == 2 and result.stderr.contains("grace_second")
  })
}

// ## Generated stories

type BriefSeconds = Int where 1 <= it <= 4
data Wobble { damp_seconds: BriefSeconds, safe_seconds: BriefSeconds }
type Wobbles = List<Wobble> where 1 <= it.size <= 8

test "however a room dips before it settles, it gets the calls of one that stayed damp" (
  wobbles: Wobbles,
) {
  set_time_limit(120s)

  // The half second keeps the recovery away from the end of a turn.
  _ = output_after(brisk(RoomEntry { ..paper, settle_seconds: 4.5 }), timeline => {
    var time = 0s, recovery = 0s
    for wobble in wobbles {
      dip = time + 1s * wobble.damp_seconds
      timeline.spell(time, dip)
      time = dip + 1s * wobble.safe_seconds
      recovery = dip + 4.5s
    }

    timeline.wait_until(recovery + 11s)
    names: [Str] = ["ann", "bo", "cy"]
    timeline.expect_calls(List.filled_by(recovery / 10s + 1, turn => (names[turn % 3], 10s * turn)))
    timeline.expect_cancels(ring: 0, [recovery])
  })

  expect Peers.alarms_heard_of.size == 1
}

// ## Faults

test "whatever fails, a dip cancels no call and rings nobody again" {
  set_time_limit(120s)
  with_services(() => {
    worker = start_worker(two_rooms(RoomEntry { ..paper, settle_seconds: 90.0 }))
    timeline = Timeline { worker, start: Clock.now() }
    timeline.spell(0s, 1s)

    simulate(() => {
      timeline.spell(7s, 13s)
      wait(6s)
    })

    timeline.wait_until(89s)
    expect Peers.cancel_times(Peers.rings[0]).is_empty()

    // A run that's been stopped or killed leaves its call ringing.
    timeline.wait_until(3m)
    if worker.exit_code() is not none {
      expect Peers.called("paper") == "ann" and Peers.ringing() == "ann"
    } else {
      expect Peers.called("paper") == "ann bo" and ids_rung() == "A A" and Peers.ringing() == ""
      expect stop(worker) == "Open alarms: 0\n"
    }
  })
}
