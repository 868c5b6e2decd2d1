// When a run reads its record for what the clerks have added: at intervals, and whenever it's about
// to act on who is confirmed in a way that it can't undo.
import tasks
import ./logbook { Logbook }

// A live run has to heed the office within 2 s.
const interval = 500ms

// How long a disk that hangs may hold up the end of a run, and then its list.
const longest_wait = 1s

const changed = tasks.Notify.new()

pub type State { is_kept: Bool, asked_count: Int = 0, answered_count: Int = 0 }

pub shared port Lookout = State { ask, count, has_answered, mark_answered }

pub fn State.new(is_kept: Bool) -> State { State { is_kept } }

fn State.ask(edit self) -> Int {
  if @is_kept {
    @asked_count += 1
    changed.wake_all()
  }

  @asked_count
}

fn State.count(self) -> Int { @asked_count }

fn State.has_answered(self, count: Int) -> Bool { @answered_count >= count }

fn State.mark_answered(edit self, count: Int) {
  @answered_count = count
  changed.wake_all()
}

// Returns once the run has heeded all that the clerks have been told of, or the log says otherwise.
pub fn catch_up() {
  count = Lookout.ask()
  is_answered = tasks.uncanceled(
    forever,
    () => changed.wait_until(longest_wait, () => Lookout.has_answered(count)),
  )
  if not is_answered {
    Logbook.add("The record is slow to read, so check --status for the office's latest changes.")
  }
}

// Calls `look` whenever the record is to be read, until this task is canceled.
pub fn keep_looking(look: fn()) {
  loop {
    _ = changed.wait_until(interval, () => not Lookout.has_answered(Lookout.count()))
    if not tasks.may_wait() { return }

    count = Lookout.count()
    look()
    Lookout.mark_answered(count)
  }
}
