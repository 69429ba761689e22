// escalator CONFIG
//
// Watches the humidity of the rooms in CONFIG until it's stopped, and then prints the alarms that
// are still open. SENSOR_URL and PAGER_URL say where the two services are, and PAGER_TOKEN is the
// paging service's token, if it needs one.
import cli
import client
import error
import io
import settings
import sockets
import tasks
import ./config { Config }
import ./event_log { Backlog }
import ./pager { Pager }
import ./report
import ./sensors { Sensors }
import ./watcher { Clients }

must only panic explicitly

// Every call goes through the one function whose claim says when it may.
claim never uses Pager.place_call except [watcher.Watcher.act_on_alarm]
claim never uses watcher.State.mark_tried except [watcher.Watcher.act_on_alarm]

// The same goes for every reading, answer, lapse and cancellation.
claim never uses watcher.State.observe except [watcher.Watcher.poll_once]
claim never uses watcher.State.record except [watcher.Watcher.act_on_alarm]
claim never uses watcher.State.end_quiet except [watcher.Watcher.keep_quiet]
claim never uses Pager.cancel_calls except [watcher.Watcher.cancel_alarm]
claim never uses watcher.State.mark_canceled except [watcher.Watcher.cancel_alarm]

claim never uses watcher.Watcher.cancel_alarm except [
  watcher.Watcher.cancel_latest,
  watcher.Watcher.keep_canceling_earlier,
  watcher.Watcher.cancel_all_at_once,
]

// Watches the humidity of treatment rooms, and calls conservators when it leaves the safe range.
data Options { config: cli.File }

Options is cli.Cli { config as "CONFIG" }

// How long after a signal the process is ended, even if it hasn't finished.
const shutdown_limit = 10s

// How long the report waits for the log's last lines to be written.
const last_log_limit = 1s

fn set_up(options: Options) -> (Config, Clients) {
  setup = settings.json_file<Config>(options.config.path())
  sensor_url = settings.url("SENSOR_URL") else fail error.bad_request("SENSOR_URL isn't set")
  pager_url = settings.url("PAGER_URL") else fail error.bad_request("PAGER_URL isn't set")
  timeout = setup.request_timeout
  (setup, Clients { sensors: Sensors(sensor_url, timeout), pager: Pager(pager_url, timeout) })
}

// The list leaves out the runtime's Log, Stderr and the other ports whose writes block, since a
// reader that stalled would stop every room.
fn watch(setup: Config, clients: Clients) -> List<watcher.Outcome>
    uses tasks, Clock, Random, Http, Http.send, Backlog, Log.implement {
  with Log = event_log.ToBacklog {} {
    Log.line("rooms to watch: {setup.rooms.size}")
    watcher.watch_all(setup, clients)
  }
}

fn run(setup: Config, clients: Clients) -> u8 {
  outcomes = with Backlog = event_log.Lines() {
    writer = event_log.Writer()
    (watched, _) = tasks.all(() => watch(setup, clients), () => writer.keep_writing())
    tasks.uncanceled(last_log_limit, () => writer.flush())
    watched
  }

  text = report.render(outcomes, Clock.monotonic())
  as_cleanup(() => io.write_stdout(text)) catch e {
    return io.report(3, "escalator: the report was lost: {e}")
  }

  0
}

fn main() -> u8 {
  options = cli.read<Options>("escalator") catch e { return cli.report(e) }
  (setup, clients) = set_up(options) catch e { return io.report(2, "escalator: {e}") }

  // The client would log every failed poll, and one outage would bury the alarms.
  with Http = client.new_pool(quiet: true) {
    sockets.until_signal([:term, :int, :hup], shutdown_limit, () => run(setup, clients)).0
  }
}
