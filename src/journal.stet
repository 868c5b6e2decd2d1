// Keeps a run's record, if it has one. Entries wait here, and a task of their own saves them, so
// that many lanes share one sync and a disk that fails holds none of them up.
import cores
import tasks
import ./history { Entry }
import ./logbook { Logbook }
import ./record { Record }

// A save that takes longer counts as failed.
const save_timeout = 2s

const retry_interval = 1s

const changed = tasks.Notify.new()

pub type State {
  is_kept: Bool,
  unsaved: List<u8> = [],
  saved_bytes: Int = 0,
  // The log says that saving failed, and it hasn't caught up since.
  is_failing: Bool = false,
}

pub shared port Journal = State {
  add,
  end,
  has_saved,
  unsaved_lines,
  mark_saved,
  mark_failed,
  has_failed,
}

pub fn State.new(is_kept: Bool) -> State { State { is_kept } }

pub fn State.add(edit self, entry: Entry, now: Moment) {
  if not @is_kept { return }
  @unsaved.extend(entry.line(now))
  changed.wake_all()
}

// How many bytes have been added.
fn State.end(self) -> Int { @saved_bytes + @unsaved.size }

fn State.has_saved(self, end: Int) -> Bool { @saved_bytes >= end }

fn State.unsaved_lines(self) -> List<u8> { @unsaved }

// Returns whether that ends a failure.
fn State.mark_saved(edit self, size: Size) -> Bool {
  if size > @unsaved.size { panic("only what was unsaved is saved") }
  @unsaved.remove_range(0, size)
  @saved_bytes += size
  changed.wake_all()
  @unsaved.is_empty() and replace(edit @is_failing, false)
}

// Returns whether that begins a failure.
fn State.mark_failed(edit self) -> Bool {
  changed.wake_all()
  not replace(edit @is_failing, true)
}

fn State.has_failed(self) -> Bool { @is_failing }

pub fn add(entry: Entry) { Journal.add(entry, Clock.now()) }

// Returns once all that has been added is saved, or the log says that saving failed.
pub fn wait_for_save() {
  end = Journal.end()
  if not wait_until(() => Journal.has_saved(end) or Journal.has_failed()) { report_delay() }
}

// Call this once no request can still reach a service. What's unsaved gets another chance, even if
// saving has been failing.
pub fn close() {
  add(:ended)
  end = Journal.end()
  if not wait_until(() => Journal.has_saved(end)) { report_delay() }
}

fn wait_until(is_over: nonblocking fn() -> Bool) -> Bool {
  tasks.uncanceled(forever, () => changed.wait_until(save_timeout, is_over))
}

fn report_delay() {
  report_failure("the record has taken over {save_timeout} to save")
}

fn report_failure(reason: Str) {
  if Journal.mark_failed() {
    Logbook.add("Saving failed, so a restart may lose what follows. Sending goes on: {reason}")
  }
}

// Runs `work`, and meanwhile saves what's added.
pub fn keep_during<R>(kept: Record?, work: fn() -> R) -> R {
  some(file) = kept else return work()
  tasks.cancel_when(work, () => keep_saving(file))
}

fn keep_saving(file: Record) {
  while tasks.may_wait()
      and changed.wait_until(forever, () => not Journal.has_saved(Journal.end())) {
    lines = Journal.unsaved_lines()
    cores.without_blocking(() => file.add(lines)) catch failure {
      record.Problem(problem) = failure else return  // The run is over.
      report_failure(problem.reason)
      _ = tasks.sleep(retry_interval)
      continue
    }

    if Journal.mark_saved(lines.size) { Logbook.add("Saving works again, and nothing was lost.") }
  }
}
