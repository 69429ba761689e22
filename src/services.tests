// Fakes of the services, as README.md describes them, and a scene that runs the real main on them.
import server/scenarios { FakeResponse, HostProcess, PeerRequest, Peers }

// A room reads 50% until a test says otherwise.
pub shared type Services { sensor_replies: Map<Text, FakeResponse> = Map() }

pub fn Services.new() -> Services { Services {} }

pub fn Services.set_sensor(edit self, room: Str, take reply: FakeResponse) {
  @sensor_replies[room] = reply
}

pub fn reading(percent: F64, age_seconds: Int = 0) -> FakeResponse {
  FakeResponse { body: "\{\"percent\": {percent}, \"age_seconds\": {age_seconds}\}" }
}

pub Services is Peers {
  fn respond(edit self, request: PeerRequest) -> FakeResponse {
    expect request.peer == "sensors" and request.route == ["GET", "humidity"]
    room = request.query.get("room") else panic("no room was named")
    @sensor_replies.get(room) else reading(50.0)
  }
}
