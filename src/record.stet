// The file that `--record` names, which several commands may use at once.
//
// Lines are only ever added. A command takes a turn to read or to add, and a turn ends with its
// lines on the disk or taken back, so nobody sees a line that may yet be lost to a failed write.
import io
import system { Disk }
import tasks
import ./history { Header, History }

// A lock on this byte, which no record reaches, is a turn.
const turn_byte = 1 << 61

// How long to wait for a turn, in case whoever has it was suspended.
const turn_wait = 10s

// Why the record can't be used. Nothing has been changed.
pub data Problem { reason: Text }

// `first_line` tells this record from another that has since been given its name.
pub type Record { path: Path, first_line: List<u8> }

fn problem(path: Path, reason: Str) -> Problem {
  Problem { reason: "the record \"{path.display()}\" {reason}" }
}

fn already_exists(path: Path) -> Problem {
  problem(path, "already exists: carry on with --resume, or name a new file for a new notice")
}

pub fn refuse_if_exists(path: Path) {
  is_taken = io.exists(path) catch e { fail problem(path, "can't be made: {e.reason}") }
  if is_taken { fail already_exists(path) }
}

pub fn create(path: Path, header: Header) -> Record {
  io.save_new(path, header.line()) catch e {
    if e.reason is :exists { fail already_exists(path) }
    fail problem(path, "can't be made: {e.reason}")
  }

  Record { path, first_line: header.line().bytes.trim_end() }
}

pub fn open(path: Path, notice: Str) -> (Record, History) {
  contents = read_all(path) catch e { fail problem(path, "can't be read: {e.reason}") }
  (first_line, rest) = contents.cut('\n')
  header = history.read_header(first_line) else fail problem(path, "is no record of a notice")
  if header.notice != notice { fail problem(path, "is for another notice") }
  (Record { path, first_line }, history.read(rest else []))
}

fn read_all(path: Path) -> List<u8> {
  // Opening a named pipe would wait for ever.
  if io.stat(path) is some(found) and found.kind is not :file { fail io.error(path, :not_file) }

  file = io.open(path)
  take_turn(file, :shared)

  // A writer may have been killed before its sync. A disk that can't sync can still be read.
  file.sync() catch _ {}
  file.read_all()
}

// The lines are on the disk when this returns.
pub fn Record.add(self, lines: [u8]) {
  @append(lines) catch e { fail problem(@path, "can't be saved: {e.reason}") }
}

fn Record.append(self, lines: [u8]) {
  // A handle whose sync has failed can't take back what it wrote, so the turn has its own.
  turn = io.open_to_write(@path, create: false)
  take_turn(turn, :exclusive)
  file = io.open_to_write(@path, create: false)
  if file.read_exact(0, @first_line.size) != @first_line { fail file.error(:changed) }

  end = file.size()
  was_cut_short = file.read_exact(end - 1, 1) != "\n".bytes
  {
    file.write_at(end, if was_cut_short { concat(["\n", lines]) } else { lines })
    file.sync()
  } catch e {
    turn.resize(end)
    fail e
  }
}

// The turn lasts until the file is closed.
fn take_turn(file: io.File, mode: system.Lock) {
  deadline = Clock.monotonic() + turn_wait
  while Disk.lock(file.handle, turn_byte, 1, mode) is :failed(reason) {
    if reason is not :busy or Clock.monotonic() >= deadline or tasks.sleep(2ms) is not :woke {
      fail file.error(reason)
    }
  }
}
