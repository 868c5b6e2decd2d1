// closure-notice NOTICE ROSTER
//
// Sends a school closure notice to every household by text and voice, until an authorized guardian
// has confirmed for every child. TEXT_URL and VOICE_URL say where the two services are, and
// TEXT_TOKEN and VOICE_TOKEN are their tokens.
must only panic explicitly

import cli
import client
import io
import sockets
import system
import tasks
import uuid
import web
import ./campaign { Campaign }
import ./confirmation { Confirmation }
import ./history { Entry, Header, History }
import ./journal { Journal }
import ./logbook { Logbook }
import ./office
import ./record { Record }
import ./report { Outstanding }
import ./resume
import ./roster { Household, Roster }
import ./service { Service }
import ./shutdown { Shutdown }
import ./status
import ./worker { Notices, Rate }

// Only a lane makes requests, so none escapes the rate limits. The logbook's one
// connection is standard error.
claim never uses network except [worker.rest_and_work, logbook.write]
claim never uses worker.rest_and_work except [worker.run_lane]

// Only a poll passes on events, and nothing but those and the record can confirm a child.
claim never uses Campaign.hear except [worker.poll]
claim never uses Campaign.accept except [Campaign.hear, office.watch, resume.restore_confirmations]

// Sends a school closure notice by text and voice, until a guardian has confirmed for every child.
// Set TEXT_URL, TEXT_TOKEN, VOICE_URL and VOICE_TOKEN first.
data Options {
  notice: cli.File,            // the notice, as plain text
  roster: cli.File,            // the households, as JSON
  text_rate: Rate = 10,        // the text service's limit, in requests a second
  voice_rate: Rate = 2,        // the voice service's limit, in requests a second
  retry_wait: RetryWait = 2m,  // how long a household has to answer before it's tried again
  check: Bool,                 // show the notice and check the roster, and send nothing
  record: cli.File?,           // save every message and confirmation in this new file
  prepare: Bool,               // only make the empty record
  status: Bool,                // only show who the record has as confirmed, and who not
  confirm: Text?,              // only save in the record that this guardian confirmed at the office
  household: Text?,            // the id of that guardian's household
}
  where record is none or not check, "--record can't be used with --check",
    record is not none or not (prepare or status or confirm is not none),
    "--prepare, --status and --confirm need --record",
    [prepare, status, confirm is not none].count(given => given) <= 1,
    "--record takes at most one of --prepare, --status and --confirm",
    (confirm is none) == (household is none), "--confirm and --household need each other"

type RetryWait = Duration where it > 0s, "must be more than 0s"

Options is cli.Cli {
  notice as "NOTICE",
  roster as "ROSTER",
  confirm as "--confirm GUARDIAN",
  household as "--household ID"
}

// Why the run couldn't start. Nothing has been sent.
data CannotStart { problems: List<Text> }

fn read_notice(file: Path) -> Text {
  source = io.read_text(file) catch e { fail CannotStart { problems: ["{e.text()}"] } }
  if source.is_blank() { fail CannotStart { problems: ["the notice is empty"] } }
  notice = source.trim_prefix("\u{feff}").trim()  // Some editors begin with a byte-order mark.

  // It may be the roster, which would give every family everyone's numbers.
  if notice.starts_with("\{") {
    fail CannotStart { problems: ["the notice looks like JSON"] }
  }

  notice
}

fn read_roster(file: Path) -> Roster {
  source = io.read(file) catch e { fail CannotStart { problems: ["{e.text()}"] } }
  roster.parse(source) catch invalid {
    fail CannotStart { problems: invalid.problems.map(problem => "roster: {problem}") }
  }
}

fn connect(options: Options, run_id: Str) -> List<(Service, Rate)> {
  texts = web.from_env(url: "TEXT_URL", bearer: "TEXT_TOKEN")
  calls = web.from_env(url: "VOICE_URL", bearer: "VOICE_TOKEN")
  [
    (Service.new(:text, texts, run_id), options.text_rate),
    (Service.new(:voice, calls, run_id), options.voice_rate),
  ]
}

fn run(options: Options) -> u8 {
  // Every command is given the whole roster.
  claim before send(_, _, given) { last roster.parse(_) returned parsed and given == parsed }

  notice = read_notice(options.notice.path())
  parsed = read_roster(options.roster.path())
  if options.check { return check(notice, parsed) }
  if options.record is some(file) {
    if options.prepare { return prepare(file.path(), notice) }
    if options.status {
      return show_status(options, file.path(), notice, parsed.households)
    }

    if (options.confirm, options.household) is (some(guardian), some(id)) {
      return confirm(file.path(), notice, office.entry(parsed.households, id, guardian))
    }
  }

  send(options, notice, parsed)
}

fn slip_warnings(parsed: Roster) -> List<Text> {
  parsed.slips.map(slip => "closure-notice: roster: {slip}")
}

fn head_count(households: [Household]) -> Text {
  children = households.flat_map(home => home.children).size.with_noun("child", "children")
  "{children} in {households.size.with_noun("household", "households")}"
}

fn check(notice: Str, parsed: Roster) -> u8 {
  for warning in slip_warnings(parsed) { Log.line(system.unquoted_line(warning)) }
  Console.print("Notice: {notice}")
  Console.print("Ready for {head_count(parsed.households)}. Nothing was sent.")
  for line in report.unreachable(parsed.households).lines() { Console.print(line) }
  if parsed.slips.is_empty() { 0 } else { 1 }
}

fn new_run_id() -> Text { "{uuid.v4(Random.bytes(16))}" }

fn prepare(path: Path, notice: Str) -> u8 {
  _ = record.create(path, Header { made: Clock.now(), run_id: new_run_id(), notice })
  print_report("The record is ready. Nothing was sent.\n", 0)
}

fn show_status(options: Options, path: Path, notice: Str, households: [Household]) -> u8 {
  proved require roster.has_unique_ids(households)

  (_, saved) = record.open(path, notice)
  if damage_warning(saved) is some(warning) { Log.line(system.unquoted_line(warning)) }
  var campaign = Campaign.new("", notice, households, options.retry_wait, Clock.monotonic())
  resume.restore_confirmations(edit campaign, saved)
  print_report(status.text(campaign, saved), if campaign.outstanding().is_empty() { 0 } else { 1 })
}

fn damage_warning(saved: History) -> Text? {
  if saved.unreadable_lines == 0 { return none }
  "closure-notice: skipped {saved.unreadable_lines.with_noun("unreadable line")} of the record"
}

fn confirm(path: Path, notice: Str, entered: Confirmation) -> u8 {
  // The clerk is only told of a confirmation that has been saved.
  claim before print_report(_, _) { record.Record.add returned _ }

  (kept, _) = record.open(path, notice)
  kept.add(Entry.confirmed(entered).line(Clock.now()))
  print_report(office.receipt(entered), 0)
}

fn send(options: Options, notice: Str, parsed: Roster) -> u8 {
  proved require roster.has_unique_ids(parsed.households)

  // The campaign is for the whole roster.
  claim before carry_out(campaign, _, _) {
    campaign.outreaches.map(each => each.household) == parsed.households
      and every each in campaign.outreaches { each.confirmations.is_empty() }
  }

  claim if succeeds { last carry_out(_, _, _) returned code and result == code }

  if options.record is some(file) { record.refuse_if_exists(file.path()) }
  run_id = new_run_id()
  services = connect(options, run_id) catch e { fail CannotStart { problems: ["{e}"] } }
  kept: Record? = if options.record is some(file) {
    record.create(file.path(), Header { made: Clock.now(), run_id, notice })
  } else {
    none
  }

  campaign = Campaign.new(run_id, notice, parsed.households, options.retry_wait, Clock.monotonic())

  // The worker logs failed requests itself, and says whose message each was.
  with Http = client.new_pool(quiet: true), Logbook = logbook.Backlog.new() {
    // Printing them could hold up the notice.
    for warning in slip_warnings(parsed) { Logbook.add(warning) }
    Logbook.add("Sending the notice for {head_count(parsed.households)}.")

    // There's no limit on the grace, since the list's reader may be as slow as a pager.
    (exit_code, _) =
      sockets.until_signal([:int, :term, :hup], forever, () => carry_out(campaign, services, kept))

    exit_code
  }
}

// Reports as soon as the run ends, but returns only once a restart would keep the rate limits.
fn carry_out(take campaign: Campaign, services: [(Service, Rate)], kept: Record?) -> u8 {
  claim before conclude(outstanding) {
    last worker.outstanding_at_stop returned left and outstanding == left
  }

  claim last conclude(_) returned code and result == code
  claim before shutdown.wait_out_doubt() { worker.run returned _ }
  claim shutdown.wait_out_doubt called

  with Notices = take campaign,
      Shutdown = shutdown.State.new(),
      Journal = journal.State.new(kept is not none) {
    shutdown.begin_at_cancel(() => journal.keep_during(kept, () => {
      // The log isn't written during the report, so that no line of it lands in the list.
      (exit_code, _) = tasks.all(
        () => conclude(logbook.write_during(() => worker.outstanding_at_stop())),
        () => office.heed_during(kept, () => worker.run(services)),
      )

      logbook.write_during(() => {
        shutdown.wait_out_doubt()
        journal.close()
      })

      exit_code
    }))
  }
}

// Prints the report, and returns the exit code.
fn conclude(outstanding: [Outstanding]) -> u8 {
  claim if result == 3 {
    io.print_error(report.text(outstanding).trim_end()) called
  } else {
    io.printed() == report.text(outstanding).bytes and (result == 0) == outstanding.is_empty()
  }

  print_report(report.text(outstanding), if outstanding.is_empty() { 0 } else { 1 })
}

// Returns `exit_code`, unless standard output can't be written.
fn print_report(summary: Str, exit_code: u8) -> u8 {
  io.write_stdout(summary) catch e {
    // Ctrl-C also ends the reader of a pipe, such as tee, and the office still needs its list.
    io.print_error(summary.trim_end())
    return io.report(3, "closure-notice: can't write to standard output: {e}")
  }

  exit_code
}

fn main() -> u8 {
  options = cli.read<Options>("closure-notice") catch e { return cli.report(e) }
  run(options) catch failure {
    problems: List<Text> = match failure {
      CannotStart(refusal) => refusal.problems
      record.Problem(problem) => [problem.reason]
      office.Refused(refusal) => [refusal.reason]
    }

    for problem in problems { Log.line("closure-notice: {system.unquoted_line(problem)}") }
    2
  }
}
