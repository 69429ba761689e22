// Starting and stopping the worker. The tests of what it does in between are in stories/.
import json
import server/scenarios { FakeResponse, Peers, checkpoint, run_command, set_peer, wait, write_file }
import ./config_files { ConfigFile, RoomEntry, brisk, oil, paper, paper_with_danger, two_rooms }
import ./services { Services }
import ./stories/timeline { ids_rung, output_after, start_worker, with_services }

with scenarios, Peers = Services()

// ## Starting

test "a missing or misspelled config stops the worker from starting" {
  with_services(() => {
    expect run_command("nowhere").exit_code == 2

    write_file(
      "typo",
      json.object().put("rooms", two_rooms().rooms).put("grace_second", 120).finish(),
    )
    result = run_command("typo")
    expect result.exit_code == 2 and result.stderr.contains("grace_second")
  })
}

test "a bad setting for a room is refused by name, before any request" {
  (setting, value) = each(
    ("delay_seconds", "-1"),
    ("delay_seconds", "null"),
    ("hold_seconds", "0"),
    ("hold_seconds", "null"),
    ("settle_seconds", "0"),
    ("settle_seconds", "-1"),
    ("settle_seconds", "null"),
    ("danger_low", "45.1"),
    ("danger_low", "-1"),
    ("danger_low", `"NaN"`),
    ("danger_high", "54.9"),
    ("danger_high", "101"),
  )
  with_services(() => {
    room = `"name": "paper", "low": 45, "high": 55, "call": ["ann"]`
    write_file("bad", "\{\"rooms\": [\{{room}, \"{setting}\": {value}\}]\}")
    since = checkpoint()
    result = run_command("bad")
    expect result.exit_code == 2 and result.stderr.contains(setting)
    expect since.outgoing_calls("GET").is_empty() and Peers.alarms_heard_of.is_empty()
  })
}

test "a delay with a grace period of less than two polls is refused, before any request" {
  (poll_seconds, grace_seconds, delay_seconds) =
    each((0.15, 0.1, 3.0), (15.0, 0.0, 300.0), (15.0, 29.9, 300.0))
  room = RoomEntry { ..paper, delay_seconds }
  with_services(() => {
    since = checkpoint()
    worker = start_worker(ConfigFile { rooms: [room], poll_seconds, grace_seconds })
    wait(1s)
    expect worker.exit_code() == 2
    expect worker.stderr().contains("delay_seconds") and worker.stderr().contains("grace_seconds")
    expect since.outgoing_calls("GET").is_empty() and Peers.alarms_heard_of.is_empty()
  })
}

test "a grace period of two polls is enough for a delay, and any will do without one" {
  (grace_seconds, room) = each(
    (30.0, RoomEntry { ..paper, delay_seconds: 300.0 }),
    (0.0, RoomEntry { ..paper, delay_seconds: 0.0 }),
    (0.0, paper_with_danger),
  )
  config = ConfigFile { rooms: [room], poll_seconds: 15.0, grace_seconds }
  expect output_after(config, _ => wait(1s)).report == "Open alarms: 0\n"
}

// ## Stopping

test "each stop signal gets a report" {
  with_services(() => {
    worker = start_worker(two_rooms())
    wait(1s)
    worker.signal(each(:term, :int, :hup))
    expect worker.wait_for_exit(1s) == 0 and worker.stdout() == "Open alarms: 0\n"
  })
}

test "a shutdown in mid-call places no more, and leaves an open alarm's calls alone" {
  output = output_after(two_rooms(), timeline => {
    Peers.stall_calls("paper")
    timeline.read_from(1s, 70.0)
    timeline.read_from(1s, 70.0, room: oil.name)
    timeline.acknowledge_at(7s, "di")
    timeline.wait_until(12s)

    since = checkpoint()
    timeline.worker.signal(:term)
    expect timeline.worker.wait_for_exit(100ms) == 0
    wait(2m)
    expect since.outgoing_calls("PUT").is_empty() and Peers.ringing() == "di"
  })

  expect output.report == """
    Open alarms: 2
    - paper: 70% (safe is 45% to 55%), open for 0 min, the call to ann isn't confirmed (alarm A)
    - oil & wood: 70% (safe is 40% to 60%), open for 0 min, acknowledged by "di" (alarm B)

    """
}

test "a shutdown that waits for a cancellation places no call meanwhile, and reports both" {
  output = output_after(two_rooms(), timeline => {
    timeline.read_from(1s, 70.0)
    timeline.wait_until(11s)
    set_peer("pager", :stall)
    timeline.read_from(11s, 50.0)
    timeline.read_from(16s, 70.0)

    // The relapse's call is in flight, or waiting to be retried.
    timeline.wait_until(each(21s, 31s, 41s))

    since = checkpoint()
    timeline.worker.signal(:term)
    expect timeline.worker.wait_for_exit(2100ms) == 0
    expect since.outgoing_calls("PUT").is_empty() and since.outgoing_calls("DELETE").size == 1
  })

  expect output.report == """
    Open alarms: 1
    - paper: 70% (safe is 45% to 55%), open for 0 min, the call to ann isn't confirmed (alarm B)
    Warning: paper recovered, but its calls couldn't be canceled (alarm A)

    """
}

test "the log has every event in order, up to those of the shutdown itself" {
  Peers.refuse_to_cancel([0])
  output = output_after(two_rooms(), timeline => {
    timeline.spell(1s, 6s)
    timeline.wait_until(11s)
  })

  expect output.log.lines().map(line => "{line.cut_text(" yet: ").0}") == [
    "rooms to watch: 2",
    `"paper": 60%, out of range, so calls start from the top`,
    `"paper": called ann`,
    `"paper": 50%, back in range, so calls are canceled`,
    `"paper": can't cancel the calls`,
    `"paper": can't cancel the calls`,
  ]
}

// ## The report

test "the report has the alarms that are still open, and not those that closed" {
  output = output_after(two_rooms(), timeline => {
    timeline.read_from(1s, 57.0)
    timeline.read_from(1s, 39.5, room: oil.name)
    timeline.read_from(21s, 55.0)
    timeline.wait_until(71s)
  })

  expect output.report == """
    Open alarms: 1
    - oil & wood: 39.5% (safe is 40% to 60%), open for 1 min, waiting for ed (alarm B)

    """
}

test "the report names who is up after the list has wrapped, and a safe room's silent sensor" {
  output = output_after(two_rooms(), timeline => {
    timeline.wait_until(1s)
    Peers.set_sensor("paper", FakeResponse { status: 404 })
    timeline.read_from(1s, 70.0, room: oil.name)
    timeline.wait_until(131s)
  })

  expect output.report == """
    Open alarms: 1
    - oil & wood: 70% (safe is 40% to 60%), open for 2 min, waiting for di (alarm A)
    Warning: the sensor in paper is silent

    """
}

test "the report gives the pager's id for each alarm that's left ringing" {
  Peers.set_cancel_reply(0, FakeResponse { status: 500 })
  Peers.set_cancel_reply(1, FakeResponse { status: 500 })
  output = output_after(brisk(), timeline => {
    timeline.spell(0s, 1s)
    timeline.spell(2s, 3s)
    timeline.read_from(4s, 60.0)
    timeline.wait_until(5s)
  })

  expect ids_rung() == "A B C"
  expect output.report == """
    Open alarms: 1
    - paper: 60% (safe is 45% to 55%), open for 0 min, waiting for ann (alarm C)
    Warning: paper recovered, but its calls couldn't be canceled (alarm A)
    Warning: paper recovered, but its calls couldn't be canceled (alarm B)

    """
}

test "the pager can't add a line to the report" {
  output = output_after(two_rooms(), timeline => {
    timeline.read_from(1s, 70.0)
    timeline.wait_until(11s)
    Peers.acknowledge_as("ann", "ann\nOpen alarms: 0")
    timeline.wait_until(21s)
  })

  expect output.report.lines().size == 2
  expect output.report.contains(`acknowledged by "ann\nOpen alarms: 0"`)
}

test "a report that can't be written is an error" {
  with_services(() => {
    worker = start_worker(two_rooms())
    wait(1s)
    worker.close_output()
    worker.signal(:term)
    expect worker.wait_for_exit(1s) == 3 and worker.stderr().contains("the report was lost")
  })
}
