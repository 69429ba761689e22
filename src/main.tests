// These tests run the real main against fake services, on a simulated network and clock.
import server/scenarios {
  FakeResponse, HostProcess, Peers, peer_address, run_command, start_command, wait, write_file,
}
import ./services { Services, reading }

with scenarios, Peers = Services()

const two_rooms = """
  \{
    "poll_seconds": 5, "acknowledge_seconds": 60, "grace_seconds": 120,
    "rooms": [
      \{"name": "paper", "low": 45, "high": 55, "call": ["ann", "bo", "cy"]\},
      \{"name": "oil & wood", "low": 40, "high": 60, "call": ["di", "ed"]\}
    ]
  \}
  """

fn with_services(scene: fn()) {
  variables: [Str] = ["SENSOR_URL={peer_address("sensors")}"]
  scenarios.run(main, autostart: false, settings: variables, files: [("rooms", two_rooms)], scene)
}

// Runs the worker for the length of a story, stops it, and returns its report.
fn report_after(story: fn(HostProcess)) -> Text {
  var printed = ""
  with_services(() => {
    worker = start_command("rooms")
    wait(1s)
    story(worker)
    printed = stop(worker)
  })

  printed
}

fn stop(worker: HostProcess) -> Text {
  worker.signal(:term)
  expect worker.wait_for_exit(6s) == 0
  worker.stdout()
}

fn set_humidity(room: Str, percent: F64) { Peers.set_sensor(room, reading(percent)) }

test "the report has the alarms that are still open, and not those that closed" {
  printed = report_after(_ => {
    set_humidity("paper", 57.0)
    set_humidity("oil & wood", 39.5)
    wait(20s)
    set_humidity("paper", 55.0)
    wait(50s)
  })

  expect printed == "Open alarms: 1\n- oil & wood: 39.5% (safe is 40% to 60%), open for 1 min\n"
}

test "each stop signal gets a report" {
  with_services(() => {
    worker = start_command("rooms")
    wait(1s)
    worker.signal(each(:term, :int, :hup))
    expect worker.wait_for_exit(1s) == 0 and worker.stdout() == "Open alarms: 0\n"
  })
}

test "a report that can't be written is an error" {
  with_services(() => {
    worker = start_command("rooms")
    wait(1s)
    worker.close_output()
    worker.signal(:term)
    expect worker.wait_for_exit(1s) == 3 and worker.stderr().contains("the report was lost")
  })
}

test "a missing or misspelled config stops the worker from starting" {
  with_services(() => {
    expect run_command("nowhere").exit_code == 2

    write_file("typo", two_rooms.replace("grace_seconds", "grace_second"))
    result = run_command("typo")
    expect result.exit_code == 2 and result.stderr.contains("grace_second")
  })
}
