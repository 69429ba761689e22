// The report that's printed at shutdown.
import json
import ./cancellations { Retired }
import ./escalation { Escalation, conservator_at }
import ./room { Alarm }
import ./watcher { Outcome }

pub fn render(outcomes: [Outcome], now: MonotonicTime) -> Text {
  var text = "Open alarms: {outcomes.count(outcome => outcome.state.alarm is not none)}\n"
  for outcome in outcomes {
    if outcome.state.alarm is some(alarm) { text.add(alarm_line(outcome, alarm, now)) }
  }

  for outcome in outcomes {
    if outcome.is_silent {
      text.add("Warning: the sensor in {outcome.settings.name} is silent\n")
    }

    for retired in outcome.state.to_cancel.waiting { text.add(uncanceled_line(outcome, retired)) }
  }

  text
}

fn alarm_line(outcome: Outcome, alarm: Alarm, now: MonotonicTime) -> Text {
  settings = outcome.settings
  minutes = (now - alarm.opened_at) / 1m
  range = "{settings.low}% to {settings.high}%"
  urgency = if alarm.escalation.is_urgent { "urgent, " } else { "" }
  status = "{urgency}{progress(alarm.escalation, settings.call)}"
  ending = id_ending(outcome, alarm.number)
  "- {settings.name}: {alarm.percent}% (safe is {range}), open for {minutes} min, {status}{ending}\n"
}

fn uncanceled_line(outcome: Outcome, retired: Retired) -> Text {
  name = outcome.settings.name
  ending = id_ending(outcome, retired.number)
  match retired.cause {
    :recovered => "Warning: {name} recovered, but its calls couldn't be canceled{ending}\n"
    :replaced => "Warning: earlier calls about {name} couldn't be canceled{ending}\n"
  }
}

fn id_ending(outcome: Outcome, number: Int) -> Text { " (alarm {outcome.alarm_id(number)})" }

fn progress(escalation: Escalation, call_list: [Text]) -> Text {
  require not call_list.is_empty()

  conservator = conservator_at(escalation.step, call_list)
  match escalation.stage {
    :delayed(_) => "nobody called yet"
    :due | :retrying(_) => "the call to {conservator} isn't confirmed"
    :ringing(_) => "waiting for {conservator}"

    // The paging service chose this text, so it's quoted to keep it on one line.
    :acknowledged(given) => "acknowledged by {json.quote(given.by)}"
  }
}
