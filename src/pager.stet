// The paging service's client. README.md describes the service.
import error
import json { Json }
import settings
import web
import ./escalation { Responder }
import ./humidity { Measured }

pub type Pager { api: web.Client }

// The client mustn't retry by itself, since each retry has to be decided from the room's state.
pub fn Pager.new(url: Url, timeout: Duration) -> Pager {
  auth = if settings.has("PAGER_TOKEN") { web.bearer_from_env("PAGER_TOKEN", url) } else { none }
  Pager { api: web.Client { site: web.site(url), auth, timeout } }
}

pub data Call is Json {
  to: Text,
  room: Text,
  percent: Measured,
  low: F64,
  high: F64,
  urgent: Bool?,  // It's true or left out, and never false.
}

fn alarm_path(alarm_id: Str) -> Url { "/alarms/{alarm_id}" }
fn call_path(alarm_id: Str, step: Int) -> Url { "/alarms/{alarm_id}/calls/{step}" }

// The service rings once for each alarm and step, so this is safe to repeat after a lost reply.
pub fn Pager.place_call(self, alarm_id: Str, step: Int, call: Call) {
  claim before web.Client.request(_, path, request) {
    path == call_path(alarm_id, step)
      and request.method == "PUT"
      and request.body is :json(sent)
      and sent == json.encode(call)
  }

  claim if succeeds { web.Client.request returned _ }

  body = json.encode(call)
  request = web.Request { method: "PUT", body: :json(body), status_only: true }
  _ = @api.request(call_path(alarm_id, step), request)
}

// Stops the alarm's calls. The service also refuses any that are still on their way to it.
pub fn Pager.cancel_calls(self, alarm_id: Str) {
  claim before web.Client.request(_, path, request) {
    path == alarm_path(alarm_id) and request.method == "DELETE"
  }

  claim if succeeds { web.Client.request returned _ }

  _ = @api.request(alarm_path(alarm_id), web.Request { method: "DELETE", status_only: true })
}

data AlarmStatus is Json { acknowledged_by: Text? }

// Returns who has acknowledged any of the alarm's calls. It's a 404 if no call has arrived.
pub fn Pager.acknowledged_by(self, alarm_id: Str) -> Responder? {
  // It asks about this alarm, and gives the name that the service gave, unless that's blank.
  claim before web.Client.get_json(_, path) { path == alarm_path(alarm_id) }
  claim if succeeds and result is some(name) {
    last web.Client.get_json<AlarmStatus>(_, _) returned status and status.acknowledged_by == name
  }

  claim every web.Client.get_json<AlarmStatus>(_, _) returned status {
    succeeds
      and (result is not none) == (status.acknowledged_by is some(name) and not name.is_blank())
  }

  status = @api.get_json<AlarmStatus>(
    alarm_path(alarm_id)
  ) catch error.Error { cause: :missing, .. } {
    return none
  }

  Responder.of(try status.acknowledged_by)  // A blank name means nobody, as null does.
}
