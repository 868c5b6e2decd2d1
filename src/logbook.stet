// The log of a run. `Log.line` blocks every task while standard error is full, as it is behind a
// pager or on a paused terminal. So lines wait here, and a task of their own writes them.
import exec
import net
import system
import tasks

// How long the last lines may hold up the report, or the exit. Any left at the exit are dropped.
const last_chance = 500ms

const added = tasks.Notify.new()

// It grows by at most a line for each slip in the roster, each request and each event.
pub type Backlog { lines: Deque<Text> = Deque() }

pub shared port Logbook = Backlog { add, first, remove_first }

pub fn Backlog.new() -> Backlog { Backlog {} }

pub fn Backlog.add(edit self, line: Str) {
  @lines.push_back(line)
  added.wake_all()
}

fn Backlog.first(self) -> Text? { @lines.first() }

fn Backlog.remove_first(edit self) { @lines.pop_front() }

// Runs `work`, and meanwhile writes what's added to the logbook.
pub fn write_during<R>(work: fn() -> R) -> R {
  stream: net.ConnId? = if Exec.standard_stream(:error) is :ok(conn) { conn } else { none }
  result = tasks.cancel_when(work, () => {
    while not tasks.is_canceled() {
      _ = added.wait_until(forever, () => Logbook.first() is not none)
      write_backlog(stream)
    }
  })

  tasks.uncanceled(last_chance, () => write_backlog(stream))
  result
}

// A line stays in the backlog until it's written, so a cancel doesn't lose it.
fn write_backlog(stream: net.ConnId?) {
  while Logbook.first() is some(line) and write(stream, system.unquoted_line(line)) {
    Logbook.remove_first()
  }
}

// Returns false if the wait for room was cut short. A line that has no reader is dropped.
fn write(stream: net.ConnId?, line: LogLine) -> Bool {
  claim never uses network except [Net.write]

  if stream is some(conn) {
    return Net.write(conn, "{line.unquoted()}\n") is not :canceled | :timed_out
  }

  Log.line(line)  // Standard error couldn't be opened again, as on a simulated machine.
  true
}
