// Fakes of the two services, as README.md describes them.
import json
import server/scenarios { FakeResponse, PeerRequest, Peers }

// One ring of a conservator's phone.
pub data Ring {
  alarm: Text,
  step: Int,
  room: Text,
  to: Text,
  percent: F64,
  is_urgent: Bool,
  at: Moment,
}

// A request to cancel an alarm's calls, whatever came of it.
data Cancellation { alarm: Text, at: Moment }

type Sensor = replies(FakeResponse) | last_measured(percent: F64, at: Moment)

// A room reads 50% until a test says otherwise.
pub shared type Services {
  sensors: Map<Text, Sensor> = Map(),
  acknowledgments: Map<Text, Text> = Map(),
  stalled_rooms: Set<Text> = Set(),
  refusals: Map<Text, Int> = Map(),                // the status for calls to each name
  cancel_replies: Map<Int, FakeResponse> = Map(),  // by the position of the alarm's ring
  call_delay: Duration = 0s,
  check_delay: Duration = 0s,
  canceled: Set<Text> = Set(),
  pub readonly rings: List<Ring> = [],
  cancellations: List<Cancellation> = [],
  pub readonly tries: List<Ring> = [],  // each request to place a call, whether or not it rang
  pub readonly alarms_heard_of: Set<Text> = Set(),  // by a request of any kind
}

pub fn Services.new() -> Services { Services {} }

pub fn Services.set_sensor(edit self, room: Str, take reply: FakeResponse) {
  @sensors[room] = :replies(reply)
}

// The service keeps giving this one measurement, with its true age.
pub fn Services.set_measurement(edit self, room: Str, percent: F64, at: Moment) {
  @sensors[room] = :last_measured(percent, at)
}

// Calls about this room hang, and never ring.
pub fn Services.stall_calls(edit self, room: Str) { @stalled_rooms.add(room) }

pub fn Services.refuse_calls_to(edit self, name: Str, status: Int = 503) {
  @refusals[name] = status
}

pub fn Services.accept_all_calls(edit self) { @refusals = Map() }

// A call rings at once, but takes this long to be confirmed.
pub fn Services.delay_confirmations(edit self, delay: Duration) { @call_delay = delay }

// Refuses to cancel the alarms of the rings at these positions in `rings`, and no others.
pub fn Services.refuse_to_cancel(edit self, positions: [Int]) {
  @cancel_replies = Map.of(positions, at => (at, FakeResponse { status: 503 }))
}

// The alarm of the ring at this position is only canceled if the reply is a 204.
pub fn Services.set_cancel_reply(edit self, position: Int, take reply: FakeResponse) {
  @cancel_replies[position] = reply
}

// A check for an acknowledgment says how things stood when it arrived, but takes this long to.
pub fn Services.delay_checks(edit self, delay: Duration) { @check_delay = delay }

// Acknowledges the last call that this conservator got.
pub fn Services.acknowledge(edit self, name: Str) { @acknowledge_as(name, name) }

pub fn Services.acknowledge_as(edit self, name: Str, reported_name: Str) {
  ring = @rings.last_where(each_ring => each_ring.to == name) else panic("they weren't called")
  @acknowledgments[ring.alarm] = reported_name
}

pub fn Services.called(self, room: Str) -> Text {
  @rings.filter(ring => ring.room == room).map(ring => ring.to).join(" ")
}

pub fn Services.is_acknowledged(self, ring: Ring) -> Bool { @acknowledgments.has(ring.alarm) }
pub fn Services.is_canceled(self, ring: Ring) -> Bool { @canceled.has(ring.alarm) }

// When the service was asked to cancel this ring's alarm.
pub fn Services.cancel_times(self, ring: Ring) -> List<Moment> {
  @cancellations.filter(request => request.alarm == ring.alarm).map(request => request.at)
}

// The calls that haven't been canceled.
pub fn Services.ringing(self) -> Text {
  @rings.filter(ring => not @is_canceled(ring)).map(ring => ring.to).join(" ")
}

pub fn reading(percent: F64, age_seconds: Int = 0) -> FakeResponse {
  FakeResponse { body: "\{\"percent\": {percent}, \"age_seconds\": {age_seconds}\}" }
}

pub table CancelReply | status: Int | delay_ms: Int {
  confirms            | 204         | 0
  confirms_slowly     | 204         | 1500
  refuses             | 503         | 0
  hangs_up            | 0           | 0
  stalls              | 504         | 60_000
}

pub fn CancelReply.response(self) -> FakeResponse {
  FakeResponse { status: @status, delay_ms: @delay_ms }
}

fn Sensor.reply(self, now: Moment) -> FakeResponse {
  match self {
    :replies(reply) => reply
    :last_measured(percent, at) => FakeResponse {
      body: "\{\"percent\": {percent}, \"age_seconds\": {(now - at).float_seconds()}\}",
    }
  }
}

pub Services is Peers {
  fn respond(edit self, request: PeerRequest) -> FakeResponse {
    if request.peer == "sensors" {
      expect request.route == ["GET", "humidity"] and request.header("authorization") is none
      room = request.query.get("room") else panic("no room was named")
      return @sensors.get(room)?.reply(request.at) else reading(50.0)
    }

    expect request.header("authorization") == "Bearer placeholder-token"
    if request.route.get(2) is some(alarm) { @alarms_heard_of.add(alarm) }
    match request.route {
      ["PUT", "alarms", alarm, "calls", step] => {
        @place_call(alarm, step.to_int() else panic("the step isn't a number"), request)
      }
      ["GET", "alarms", alarm] => FakeResponse { ..@status(alarm), delay_ms: @check_delay.ms() }
      ["DELETE", "alarms", alarm] => @cancel(alarm, request.at)
      else => panic("the paging service has no such route")
    }
  }
}

fn Services.place_call(edit self, alarm: Str, step: Int, request: PeerRequest) -> FakeResponse {
  room = request.text_at("room")
  percent = json.parse(request.body).at("percent").float() catch e { panic("{e}") }
  is_urgent = request.body.contains(`"urgent":true`)
  expect is_urgent == request.body.contains(`"urgent":`)
  call = Ring { alarm, step, room, to: request.text_at("to"), percent, is_urgent, at: request.at }
  @tries.push(call)
  if @canceled.has(alarm) { return FakeResponse { status: 410 } }
  if @stalled_rooms.has(room) { return FakeResponse { status: 504, delay_ms: 60_000 } }
  if @refusals.get(call.to) is some(status) { return FakeResponse { status } }

  if not @rings.any(ring => ring.alarm == alarm and ring.step == step) { @rings.push(call) }
  FakeResponse { status: 204, delay_ms: @call_delay.ms() }
}

fn Services.cancel(edit self, alarm: Str, now: Moment) -> FakeResponse {
  @cancellations.push(Cancellation { alarm, at: now })
  var reply = FakeResponse { status: 204 }
  if @rings.find_where(ring => ring.alarm == alarm) is some(at) {
    reply = @cancel_replies.get(at) else reply
  }

  if reply.status == 204 { @canceled.add(alarm) }
  reply
}

fn Services.status(self, alarm: Str) -> FakeResponse {
  if not @rings.any(ring => ring.alarm == alarm) { return FakeResponse { status: 404 } }
  name = @acknowledgments.get(alarm) else return FakeResponse { body: `{"acknowledged_by": null}` }
  FakeResponse { body: json.object().put("acknowledged_by", name).finish() }
}
