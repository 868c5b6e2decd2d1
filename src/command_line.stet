// The options, and which command they ask for.
import cli
import ./outreach { RetryWait }
import ./service { Rate }

const program = "closure-notice"

// Sends a school closure notice by text and voice, until a guardian has confirmed for every child.
// Set TEXT_URL, TEXT_TOKEN, VOICE_URL and VOICE_TOKEN first.
pub data Options {
  notice: cli.File,            // the notice, as plain text
  roster: cli.File,            // the households, as JSON
  text_rate: Rate = 10,        // the text service's limit, in requests a second
  voice_rate: Rate = 2,        // the voice service's limit, in requests a second
  retry_wait: RetryWait = 2m,  // how long a household has to answer before it's tried again
  check: Bool,                 // show the notice and check the roster, and send nothing
  record: cli.File?,           // save every message and confirmation in this file
  resume: Bool,                // carry on from where the record left off
  prepare: Bool,               // only make the empty record
  status: Bool,                // only show who the record has as confirmed, and who not
  confirm: Text?,              // only save in the record that this guardian confirmed at the office
  withdraw: Text?,             // only take back what --confirm saved for this guardian
  household: Text?,            // the id of that guardian's household
}

Options is cli.Cli {
  notice as "NOTICE",
  roster as "ROSTER",
  record as "--record FILE",
  confirm as "--confirm GUARDIAN",
  withdraw as "--withdraw GUARDIAN",
  household as "--household ID"
}

pub type Command =
  | check
  | send(record: Path?)
  | resume(record: Path)
  | prepare(record: Path)
  | status(record: Path)
  | confirm(record: Path, guardian: Text, household: Text)
  | withdraw(record: Path, guardian: Text, household: Text)

// An option that says what to do with a record.
type RecordOption = resume | prepare | status | confirm(guardian: Text) | withdraw(guardian: Text)

pub fn read() -> (Command, Options) {
  options = cli.read<Options>(program)
  (options.command(), options)
}

fn Options.record_options(self) -> List<RecordOption> {
  var given = List<RecordOption>()
  if @resume { given.push(:resume) }
  if @prepare { given.push(:prepare) }
  if @status { given.push(:status) }
  if @confirm is some(guardian) { given.push(:confirm(guardian)) }
  if @withdraw is some(guardian) { given.push(:withdraw(guardian)) }
  given
}

fn Options.command(self) -> Command {
  // It sends unless an option asks for something else.
  claim if succeeds {
    (result is :send(_) | :resume(_))
      == (not (@check or @prepare or @status) and @confirm is none and @withdraw is none)
  }

  match (@record?.path(), @record_options(), @household) {
    (some(_), _, _) if @check => refuse("--record can't be used with --check")
    (none, [_, ..], _) =>
      refuse("--resume, --prepare, --status, --confirm and --withdraw need --record")
    (_, [_, _, ..], _) => refuse(
      "--record takes at most one of --resume, --prepare, --status, --confirm and --withdraw"
    )
    (path, [], none) => if @check { :check } else { :send(path) }
    (some(path), [:resume], none) => :resume(path)
    (some(path), [:prepare], none) => :prepare(path)
    (some(path), [:status], none) => :status(path)
    (some(path), [:confirm(guardian)], some(id)) => :confirm(path, guardian, id)
    (some(path), [:withdraw(guardian)], some(id)) => :withdraw(path, guardian, id)
    else => refuse("--confirm and --withdraw need --household, and it needs one of them")
  }
}

fn refuse(reason: LogLine) -> never { fail cli.invalid(program, reason) }
