// Keeps a run's record, if it has one. Entries wait here, and a task of their own saves them, so
// that many lanes share one sync and a disk that fails holds none of them up.
import cores
import tasks
import ./history { Entry }
import ./logbook { Logbook }
import ./record { Record }

// A save that takes longer counts as failed.
const save_timeout = 2s

const retry_interval = 1s

const changed = tasks.Notify.new()

pub type State {
  is_kept: Bool,
  waiting: List<u8> = [],
  added_count: Int = 0,
  saved_count: Int = 0,
  // The log says that saving failed, and it hasn't caught up since.
  is_failing: Bool = false,
}

pub shared port Journal = State {
  add,
  count,
  has_saved,
  take_waiting,
  mark_saved,
  mark_failed,
  has_failed,
}

pub fn State.new(is_kept: Bool) -> State { State { is_kept } }

pub fn State.add(edit self, entry: Entry, now: Moment) {
  if not @is_kept { return }
  @waiting.extend(entry.line(now))
  @added_count += 1
  changed.wake_all()
}

fn State.count(self) -> Int { @added_count }

fn State.has_saved(self, count: Int) -> Bool { @saved_count >= count }

fn State.take_waiting(edit self) -> List<u8> { replace(edit @waiting, []) }

// Returns whether that ends a failure.
fn State.mark_saved(edit self, count: Int) -> Bool {
  @saved_count = count
  changed.wake_all()
  count == @added_count and replace(edit @is_failing, false)
}

// Returns whether that begins a failure.
fn State.mark_failed(edit self) -> Bool {
  changed.wake_all()
  not replace(edit @is_failing, true)
}

fn State.has_failed(self) -> Bool { @is_failing }

pub fn add(entry: Entry) { Journal.add(entry, Clock.now()) }

// Returns once all that has been added is saved, or the log says that saving failed.
pub fn wait_for_save() {
  count = Journal.count()
  if not wait_until(() => Journal.has_saved(count) or Journal.has_failed()) { report_delay() }
}

// Call this once no request can still reach a service. What's unsaved gets another chance, even if
// saving has been failing.
pub fn close() {
  add(:ended)
  count = Journal.count()
  if not wait_until(() => Journal.has_saved(count)) { report_delay() }
}

fn wait_until(is_over: nonblocking fn() -> Bool) -> Bool {
  tasks.uncanceled(forever, () => changed.wait_until(save_timeout, is_over))
}

fn report_delay() {
  report_failure("the record has taken over {save_timeout} to save")
}

fn report_failure(reason: Str) {
  if Journal.mark_failed() {
    Logbook.add("Saving failed, so a restart may lose what follows. Sending goes on: {reason}")
  }
}

// Runs `work`, and meanwhile saves what's added.
pub fn keep_during<R>(kept: Record?, work: fn() -> R) -> R {
  some(file) = kept else return work()
  tasks.cancel_when(work, () => keep_saving(file))
}

fn keep_saving(file: Record) {
  var lines = List<u8>()
  while tasks.may_wait()
      and changed.wait_until(forever, () => not Journal.has_saved(Journal.count())) {
    count = Journal.count()
    lines.append(Journal.take_waiting())
    cores.without_blocking(() => file.add(lines)) catch failure {
      record.Problem(problem) = failure else return  // The run is over.
      report_failure(problem.reason)
      _ = tasks.sleep(retry_interval)
      continue
    }

    lines.clear()
    if Journal.mark_saved(count) { Logbook.add("Saving works again, and nothing was lost.") }

    // A busy run always has more to save, and would otherwise keep the clerks out.
    _ = tasks.sleep(2 * record.lock_poll_interval)
  }
}
