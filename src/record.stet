// The file that `--record` names, which several commands may use at once.
//
// Lines are only ever added. A command locks the contents to read or to add, and lets go only with
// its lines on the disk or taken back, so nobody sees a line that may yet be lost to a failed
// write.
import io
import system { Disk }
import tasks
import time
import ./history { Header, History }

// No record reaches these bytes. A lock on the first guards the contents, and one on the second is
// the right to send. They're separate so that clerks can read and add while a run goes on.
const contents_byte = 1 << 61
const sender_byte = contents_byte + 1

// How long to wait for the contents, in case whoever has locked them was suspended.
const lock_wait = 10s

// There's no queue for that lock. Whoever wants it asks this often.
pub const lock_poll_interval = 2ms

// A record that has been in use for longer is taken to be an earlier day's.
const longest_use = 18h

// Why the record can't be used. Nothing has been changed.
pub data Problem { reason: Text }

pub type Record {
  pub readonly path: Path,
  // This tells the record from another that has since been given its name.
  first_line: List<u8>,
  pub readonly run_id: Text,
  pub readonly size_at_open: Size,
}

fn problem(path: Path, reason: Str) -> Problem {
  Problem { reason: "the record \"{path.display()}\" {reason}" }
}

fn already_exists(path: Path) -> Problem {
  problem(path, "already exists: carry on with --resume, or name a new file for a new notice")
}

pub fn refuse_if_exists(path: Path) {
  is_taken = io.exists(path) catch e { fail problem(path, "can't be made: {e.reason}") }
  if is_taken { fail already_exists(path) }
}

// An earlier day's confirmations mustn't stand for today's notice, even if it has the same words.
pub fn refuse_if_old(path: Path, saved: History, today: Moment) {
  claim fails == (saved.first_used is some(first) and today - first > 18h)

  first = saved.first_used else return
  if today - first <= longest_use { return }

  clock = time.time_of_day(first)
  fail problem(
    path,
    "was first used on {time.date(first)} at {clock.hour.zero_pad(2)}:{clock.minute.zero_pad(2)} UTC, "
      + "over {longest_use / 1h} hours ago: name a new file for a new notice",
  )
}

pub fn create(path: Path, header: Header, lines: Str = "") -> Record {
  contents = header.line() + lines
  io.save_new(path, contents) catch e {
    if e.reason is :exists { fail already_exists(path) }
    fail problem(path, "can't be made: {e.reason}")
  }

  Record {
    path,
    first_line: contents.bytes.cut('\n').0,
    run_id: header.run_id,
    size_at_open: contents.size,
  }
}

// Keeps other senders out until the result is dropped, or this command is killed.
pub fn lock_for_sending(path: Path) -> io.File {
  file = io.open_to_write(path, create: false) catch e {
    fail problem(path, "can't be opened: {e.reason}")
  }

  match Disk.lock(file.handle, sender_byte, 1, :exclusive) {
    :done => file
    :failed(:busy) => fail problem(path, "is in use by another sender")
    :failed(reason) => fail problem(path, "can't be locked: {reason}")
  }
}

// Also returns the lines that follow the header.
pub fn open(path: Path, notice: Str) -> (Record, List<u8>) {
  contents = read_all(path) catch e { fail problem(path, "can't be read: {e.reason}") }
  (first_line, rest) = contents.cut('\n')
  header = history.read_header(first_line) else fail problem(path, "is no record of a notice")
  if header.notice != notice { fail problem(path, "is for another notice") }
  (Record { path, first_line, run_id: header.run_id, size_at_open: contents.size }, rest else [])
}

// Like `open`, but returns what those lines say.
pub fn read(path: Path, notice: Str) -> (Record, History) {
  (kept, lines) = open(path, notice)
  (kept, history.read(lines))
}

fn read_all(path: Path) -> List<u8> {
  // Opening a named pipe would wait for ever.
  if io.stat(path) is some(found) and found.kind is not :file { fail io.error(path, :not_file) }

  open_to_read(path).read_all()
}

// Returns the lines that have been added since the record had this size, and its size now.
pub fn Record.lines_since(self, size: Size) -> (List<u8>, Size) {
  @read_since(open_to_read(@path), size) catch e {
    fail problem(@path, "can't be read: {e.reason}")
  }
}

fn Record.read_since(self, file: io.File, size: Size) -> (List<u8>, Size) {
  @check_identity(file)
  end = file.size()
  start = if size <= end { size } else { 0 }  // Someone has edited it, so read it all again.
  (file.read_exact(start, end - start) else fail file.error(:changed), end)
}

fn open_to_read(path: Path) -> io.File {
  file = io.open(path)
  lock_contents(file, :shared)
  synced(file)
}

// A writer may have been killed before its sync. A disk that can't sync can still be read.
fn synced(take file: io.File) -> io.File {
  file.sync() catch _ {}
  file
}

fn Record.check_identity(self, file: io.File) {
  if file.read_exact(0, @first_line.size) != @first_line { fail file.error(:changed) }
}

// The lines are on the disk when this returns.
pub fn Record.add(self, lines: [u8]) {
  @append(@lock_to_add(), lines) catch e { fail @unsaved(e) }
}

// Like `add`, for lines that depend on what the record says. `compose` is given the lines that have
// been added since it was opened, and nobody else adds any before its own.
pub fn Record.add_in_view<E>(self, compose: fn([u8]) -> Text fails E) {
  lock = @lock_to_add() catch e { fail @unsaved(e) }
  (recent, _) = @read_since(synced(io.open(@path)), @size_at_open) catch e { fail @unsaved(e) }
  lines = compose(recent)
  @append(lock, lines) catch e { fail @unsaved(e) }
}

fn Record.unsaved(self, error: io.Error) -> Problem {
  problem(@path, "can't be saved: {error.reason}")
}

fn Record.lock_to_add(self) -> io.File {
  lock = io.open_to_write(@path, create: false)
  lock_contents(lock, :exclusive)
  lock
}

fn Record.append(self, lock: io.File, lines: [u8]) {
  // A handle whose sync has failed can't take back what it wrote, so the lock has its own.
  file = io.open_to_write(@path, create: false)
  @check_identity(file)

  end = file.size()
  was_cut_short = file.read_exact(end - 1, 1) != "\n".bytes
  {
    file.write_at(end, if was_cut_short { concat(["\n", lines]) } else { lines })
    file.sync()
  } catch e {
    lock.resize(end)
    fail e
  }
}

// The lock lasts until the file is closed.
fn lock_contents(file: io.File, mode: system.Lock) {
  deadline = Clock.monotonic() + lock_wait
  while Disk.lock(file.handle, contents_byte, 1, mode) is :failed(reason) {
    if reason is not :busy
        or Clock.monotonic() >= deadline
        or tasks.sleep(lock_poll_interval) is not :woke {
      fail file.error(reason)
    }
  }
}
