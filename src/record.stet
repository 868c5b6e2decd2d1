// The file that `--record` names.
import io
import ./history { Header }

// Why the record can't be used. Nothing has been changed.
pub data Problem { reason: Text }

fn problem(path: Path, reason: Str) -> Problem {
  Problem { reason: "the record \"{path.display()}\" {reason}" }
}

fn already_exists(path: Path) -> Problem {
  problem(path, "already exists: carry on with --resume, or name a new file for a new notice")
}

pub fn create(path: Path, header: Header) {
  io.save_new(path, header.line()) catch e {
    fail if e.reason is :exists {
      already_exists(path)
    } else {
      problem(path, "can't be made: {e.reason}")
    }
  }
}
