// The commands that use the record "today", and what it then holds.
import server/scenarios { CommandResult, Peers, read_file, run_command }
import ../../fakes { FakeServices }
import ../../history

with scenarios, Peers = FakeServices {}

pub const recorded = "notice roster --record today"
pub const resuming = "notice roster --record today --resume"
pub const asking = "notice roster --record today --status"

pub fn entering(guardian: Str, household: Str) -> Text {
  "{recorded} --confirm '{guardian}' --household '{household}'"
}

pub fn withdrawing(guardian: Str, household: Str) -> Text {
  "{recorded} --withdraw '{guardian}' --household '{household}'"
}

pub fn make_record() {
  expect run_command("{recorded} --prepare")
    == CommandResult { stdout: "The record is ready. Nothing was sent.\n" }
}

pub fn enter(guardian: Str, household: Str) {
  expect run_command(entering(guardian, household)).exit_code == 0
}

pub fn take_back(guardian: Str, household: Str) {
  expect run_command(withdrawing(guardian, household)).exit_code == 0
}

pub fn status_lines() -> List<Text> { run_command(asking).stdout.lines().map(line => "{line}") }

// Expects the command to be refused in words that include these, with nothing sent or changed.
pub fn expect_refusal(command: Str, words: Str) {
  (saved, sent) = (read_file("today"), Peers.sent.size)
  result = run_command(command)
  expect result.exit_code == 2 and result.stdout == "" and result.stderr.contains(words)
  expect read_file("today") == saved and Peers.sent.size == sent
}

pub fn saved() -> history.History {
  contents = read_file("today") else panic("there's a record")
  history.read(contents.cut('\n').1 else "")
}

pub fn saved_confirmers() -> List<Text> { saved().confirmations.map(each => each.guardian) }

pub fn lost(child: Str, household: Str) -> Text {
  "closure-notice: {child} ({household}) is unconfirmed in the record, but the roster no longer has "
    + "that child there\n"
}
