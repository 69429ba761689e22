// A log that never makes the rooms wait. The runtime's own log blocks every task while standard
// error is full, so here lines wait in memory, and a task of their own writes them out.
import exec { Exec }
import net { Net }
import system { LogLevel, LogRecord }
import tasks
import unix { Stderr }

const max_waiting_bytes = 1 << 20
const line_added = tasks.Notify.new()

// The lines that are waiting to be written.
pub type Lines {
  text: Text = "",
  follows_failure: Bool = false,  // whether the write before these failed
  dropped: Int = 0,               // how many came after these, when there was no room
}

pub shared port Backlog = Lines { add, is_empty, take_all, note_failure }

pub fn Lines.new() -> Lines { Lines {} }

fn Lines.add(edit self, line: LogLine) {
  if @text.size < max_waiting_bytes { @text.add("{line}\n") } else { @dropped += 1 }
  line_added.wake_all()
}

fn Lines.is_empty(self) -> Bool { @text.is_empty() }

fn Lines.note_failure(edit self) { @follows_failure = true }

fn Lines.take_all(edit self) -> Text {
  Lines { text, follows_failure, dropped } = replace(edit self, Lines())

  // A write that failed may have ended in the middle of a line.
  opening = if follows_failure { "\n(some lines couldn't be written)\n" } else { "" }
  ending = if dropped > 0 { "(lines dropped while nobody was reading: {dropped})\n" } else { "" }
  "{opening}{text}{ending}"
}

pub data ToBacklog {}

pub ToBacklog is Log {
  fn line(self, line: LogLine) { Backlog.add(line) }
  fn record(self, record: LogRecord) { Backlog.add(record.text()) }
  fn is_enabled(self, _level: LogLevel) -> Bool { true }
}

// If standard error can't be opened as a stream, it's written in the way that blocks.
pub type Writer { stream: net.ConnId? }

pub fn Writer.new() -> Writer {
  Writer { stream: if Exec.standard_stream(:error) is :ok(stream) { stream } else { none } }
}

// Runs until the task is canceled, and leaves the last lines for a `flush`.
pub fn Writer.keep_writing(self) {
  while line_added.wait_until(forever, () => not Backlog.is_empty()) and not tasks.is_canceled() {
    @flush()
  }
}

pub fn Writer.flush(self) {
  if not @write(Backlog.take_all()) { Backlog.note_failure() }
}

fn Writer.write(self, text: Str) -> Bool {
  stream = @stream else return Stderr.write(text) is :done
  Net.write(stream, text) is :sent
}
