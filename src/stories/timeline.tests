// Helpers for the stories in this folder and in main.tests. A story runs the real main against fake
// services, on a simulated network and clock.
import server/scenarios {
  Checkpoint, HostProcess, Peers, peer_address, start_command, wait, write_file,
}
import ../config_files { ConfigFile }
import ../main
import ../services { Services, reading }

with scenarios, Peers = Services()

// ## Running the worker

// For a test that starts or stops the worker itself. Most use `output_after`.
pub fn with_services(scene: fn()) {
  variables: [Str] = [
    "SENSOR_URL={peer_address("sensors")}",
    "PAGER_URL={peer_address("pager")}",
    "PAGER_TOKEN=placeholder-token",
  ]
  scenarios.run(main.main, autostart: false, settings: variables, scene)
}

pub fn start_worker(config: ConfigFile) -> HostProcess {
  write_file("config", config.json())
  start_command("config")
}

pub fn stop(worker: HostProcess) -> Text {
  worker.signal(:term)
  expect worker.wait_for_exit(6s) == 0
  worker.stdout()
}

// Tells a story in times since the worker started.
pub data Timeline { worker: HostProcess, start: Moment }

// In the report, each alarm's id has been replaced by its letter.
pub data Output { report: Text = "", log: Text = "" }

// Runs the worker for the length of a story, and then stops it.
pub fn output_after(config: ConfigFile, story: fn(Timeline)) -> Output {
  var output = Output {}
  with_services(() => {
    worker = start_worker(config)
    story(Timeline { worker, start: Clock.now() })
    output = Output { report: stop(worker), log: worker.stderr() }
    for id, name in id_letters() {
      output.report = output.report.replace("(alarm {id})", "(alarm {name})")
    }
  })

  output
}

// ## What happens

pub fn set_humidity(room: Str, percent: F64) { Peers.set_sensor(room, reading(percent)) }

pub fn Timeline.wait_until(self, time: Duration) { wait(max(@start + time - Clock.now(), 0s)) }

pub fn Timeline.read_from(self, time: Duration, percent: F64, room: Str = "paper") {
  @wait_until(time)
  set_humidity(room, percent)
}

pub fn Timeline.spell(self, from: Duration, to: Duration, percent: F64 = 60.0) {
  @read_from(from, percent)
  @read_from(to, 50.0)
}

// Has one spell after another, and waits until the last has been over for `safe_for`.
pub fn Timeline.hover(self, from: Duration, damp_for: Duration, safe_for: Duration, spells: Int) {
  period = damp_for + safe_for
  for at in 0..spells { @spell(from + period * at, from + period * at + damp_for) }
  @wait_until(from + period * spells)
}

pub fn Timeline.measure_at(self, time: Duration, percent: F64) {
  @wait_until(time)
  Peers.set_measurement("paper", percent, Clock.now())
}

pub fn Timeline.acknowledge_at(self, time: Duration, name: Str) {
  @wait_until(time)
  Peers.acknowledge(name)
}

// The air in a generated story. Its ends are dangerous for `paper_with_danger`.
pub table Level | percent: F64 {
  too_dry       | 10.0
  dry           | 40.0
  safe          | 50.0
  damp          | 60.0
  too_damp      | 70.0
}

pub fn Level.is_dangerous(self) -> Bool { self is :too_dry | :too_damp }

// ## What the services saw

// The checkpoint from before anything happened.
pub const whole_story = Checkpoint {}

// Ids are random, so the tests call them A, B, C and so on, in the order that calls were sent under
// them. Those about paper come before the other room's.
fn id_letters() -> Map<Text, Text> {
  var letters = Map<Text, Text>()
  calls = whole_story.outgoing_calls("PUT")
  for call in calls.sorted_by(call => not call.contains(`"room":"paper"`)) {
    id = call.text.split('/').get(2) else panic("the path has no id")
    if not letters.has(id) { letters[id] = letter(letters.size) }
  }

  letters
}

pub fn letter(position: Int) -> Text { "{Char(u8('A' + position))}" }

pub fn ids_rung() -> Text {
  letters = id_letters()
  Peers.rings.map(ring => letters.get(ring.alarm) else panic("it was never sent")).join(" ")
}

pub fn urgencies() -> List<Bool> { Peers.rings.map(ring => ring.is_urgent) }
pub fn percents_rung() -> List<F64> { Peers.rings.map(ring => ring.percent) }

const a_few_polls = 300ms

pub fn Timeline.is_near(self, moment: Moment, time: Duration) -> Bool {
  (moment - @start - time).abs() <= a_few_polls
}

pub fn Timeline.expect_times(self, moments: [Moment], times: [Duration]) {
  expect moments.size == times.size
  for at, time in times { expect @is_near(moments[at], time) }
}

// Expects exactly these people to have been rung so far, at these times.
pub fn Timeline.expect_calls(self, expected: [(Str, Duration)]) {
  expect Peers.called("paper") == expected.map(((name, _)) => "{name}").join(" ")
  @expect_times(Peers.rings.map(ring => ring.at), expected.map(((_, time)) => time))
}

// Expects the requests to call this person, whether or not they rang.
pub fn Timeline.expect_tries(self, name: Str, times: [Duration]) {
  @expect_times(Peers.tries.filter(call => call.to == name).map(call => call.at), times)
}

// Expects the requests to cancel the alarm of the ring at this position.
pub fn Timeline.expect_cancels(self, ring: Int, times: [Duration]) {
  @expect_times(Peers.cancel_times(Peers.rings[ring]), times)
}
