// The report that's printed at shutdown.
import ./room { Alarm }
import ./watcher { Outcome }

pub fn render(outcomes: [Outcome], now: MonotonicTime) -> Text {
  var text = "Open alarms: {outcomes.count(outcome => outcome.state.alarm is not none)}\n"
  for outcome in outcomes {
    if outcome.state.alarm is some(alarm) { text.add(alarm_line(outcome, alarm, now)) }
  }

  for outcome in outcomes {
    if not outcome.state.to_cancel.is_empty() {
      text.add("Warning: {outcome.settings.name} recovered, but its calls couldn't be canceled\n")
    }
  }

  text
}

fn alarm_line(outcome: Outcome, alarm: Alarm, now: MonotonicTime) -> Text {
  settings = outcome.settings
  minutes = (now - alarm.opened_at) / 1m
  range = "{settings.low}% to {settings.high}%"
  "- {settings.name}: {alarm.percent}% (safe is {range}), open for {minutes} min\n"
}
