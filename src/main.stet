// closure-notice NOTICE ROSTER [--record FILE]
//
// Sends a school closure notice to every household by text and voice, until an authorized guardian
// has confirmed for every child. TEXT_URL and VOICE_URL say where the two services are, and
// TEXT_TOKEN and VOICE_TOKEN are their tokens.
must only panic explicitly

import cli
import system
import tasks
import uuid
import ./campaign { Campaign }
import ./command_line { Command, Options }
import ./history { Entry, Header, History, Start }
import ./logbook { Logbook }
import ./office
import ./record { Record }
import ./report { Outstanding }
import ./resume { Now }
import ./run { Run }
import ./setup { CannotStart, Setup }
import ./snapshot { Snapshot }
import ./status
import ./worker { Notices, Rate, Route }
import ./output

// Only a lane makes requests, so none escapes the rate limits. The logbook's one
// connection is standard error.
claim never uses network except [worker.rest_and_work, logbook.write]
claim never uses worker.rest_and_work except [worker.run_lane]

// Only a poll passes on events, and nothing but those and the record can confirm a child.
claim never uses Campaign.hear except [worker.poll]
claim never uses Campaign.accept except [Campaign.hear, office.watch, resume.restore_confirmations]

// Only the record can take a confirmation back.
claim never uses Campaign.withdraw except [office.watch]

fn perform(command: Command, options: Options) -> u8 {
  // A run is given the whole roster.
  claim before send(given, _) {
    last Setup.read returned found and given.households == found.households
  }

  claim before send_on(given, _) {
    last Setup.read returned found and given.households == found.households
  }

  // A command that sends exits with its run's code.
  claim if succeeds and command is :send(_) { last send returned code and result == code }
  claim if succeeds and command is :resume(_) { last send_on returned code and result == code }

  setup = Setup.read(options)
  match command {
    :check => check(setup)
    :send(path) => send(setup, path)
    :resume(path) => send_on(setup, path)
    :prepare(path) => prepare(setup, path)
    :status(path) => show_status(setup, path)
    :confirm(path, guardian, id) => confirm(setup, path, guardian, id)
    :withdraw(path, guardian, id) => withdraw(setup, path, guardian, id)
  }
}

fn check(setup: Setup) -> u8 {
  slips = setup.slip_warnings()
  output.log_all(slips)
  Console.print("Notice: {setup.notice}")
  Console.print("Ready for {setup.head_count()}. Nothing was sent.")
  for line in report.unreachable(setup.households).lines() { Console.print(line) }
  if slips.is_empty() { 0 } else { 1 }
}

fn new_run_id() -> Text { "{uuid.v4(Random.bytes(16))}" }

fn prepare(setup: Setup, path: Path) -> u8 {
  _ = record.create(path, Header { made: Clock.now(), run_id: new_run_id(), notice: setup.notice })
  output.print_report("The record is ready. Nothing was sent.\n", 0)
}

fn show_status(setup: Setup, path: Path) -> u8 {
  // It shows the whole roster, with just the confirmations of the record's latest reading.
  claim before status.text(shown, _) {
    shown.is_for(setup.households)
      and last history.read(_) returned found
      and resume.has_just(shown, found.confirmations)
      and last office.has_new_withdrawal(_) returned false
  }

  Snapshot { campaign, saved, .. } = Snapshot.read(setup, path).log_warnings(setup)
  exit_code: u8 = if campaign.outstanding().is_empty() { 0 } else { 1 }
  output.print_report(status.text(campaign, saved), exit_code)
}

fn confirm(setup: Setup, path: Path, guardian: Str, id: Str) -> u8 {
  // The clerk is only told of a confirmation that has been saved.
  claim before output.print_report(_, _) { Record.add returned _ }

  entered = office.entry(setup.households, id, guardian)
  (kept, _) = record.open(path, setup.notice)
  kept.add(Entry.confirmed(entered).line(Clock.now()))
  output.print_report(office.receipt(entered), 0)
}

fn withdraw(setup: Setup, path: Path, guardian: Str, id: Str) -> u8 {
  // The clerk is only told of a withdrawal that has been saved.
  claim before output.print_report(_, _) { Record.append returned _ }

  // Most of the record is read before the turn to add, so that a live run's saves aren't held up.
  (kept, lines) = record.open(path, setup.notice)
  var saved = history.read(lines), receipt = ""
  kept.add_in_view(recent => {
    saved.read_on(recent)
    taken = office.take_back(saved, id, guardian)
    receipt = taken.receipt()
    Entry.withdrawn(taken.withdrawal).line(Clock.now())
  })

  output.print_report(receipt, 0)
}

fn start_line(setup: Setup) -> Text {
  Entry.started(Start { retry_wait_seconds: setup.retry_wait }).line(Clock.now())
}

fn send(setup: Setup, path: Path?) -> u8 {
  // The campaign is for the whole roster, and nobody starts out confirmed.
  claim before run.launch(given, _, _) {
    given.campaign.is_for(setup.households)
      and every each in given.campaign.outreaches { each.confirmations.is_empty() }
  }

  claim if succeeds { last run.launch returned code and result == code }

  if path is some(file) { record.refuse_if_exists(file) }
  run_id = new_run_id()
  now = resume.read_clocks()
  campaign = Campaign.new(run_id, setup.notice, setup.households, setup.retry_wait, now.time)
  ready = Run.new(setup, campaign, run_id, History {}, now)
  opening = setup.slip_warnings() + ["Sending the notice for {setup.head_count()}."]
  file = path else return run.launch(ready, none, opening)

  kept =
    record.create(file, Header { made: now.date, run_id, notice: setup.notice }, start_line(setup))
  _reservation = record.reserve(file)
  run.launch(ready, kept, opening)
}

fn send_on(setup: Setup, path: Path) -> u8 {
  // It sends only as the record's one sender, and once the record shows that a run has begun.
  claim before run.launch(given, _, _) {
    given.campaign.is_for(setup.households) and record.reserve returned _ and Record.add returned _
  }

  claim if succeeds { last output.conclude(_) returned code and result == code }

  // The log can be held up for any time, so the record is read again before the report.
  claim after output.log_all(_) returned _ { Record.lines_since called }

  // An old record gives no report and begins no run.
  claim before output.conclude(_) { record.refuse_if_old returned _ }
  claim before Record.add(_, _) { record.refuse_if_old returned _ }

  // The children who start out confirmed are those for whom a saved confirmation counts.
  claim before run.launch(given, _, _) {
    last history.read(_) returned found and resume.has_just(given.campaign, found.confirmations)
  }

  _reservation = record.reserve(path)
  now = resume.read_clocks()
  (kept, saved) = record.read(path, setup.notice)
  record.refuse_if_old(path, saved, now.date)
  var snapshot = Snapshot.new(setup, kept, saved, now)
  if snapshot.campaign.is_complete() {
    output.log_all(setup.slip_warnings())
    return output.conclude(snapshot.log_warnings(setup).campaign.outstanding())
  }

  resume.restore_tries(edit snapshot.campaign, snapshot.saved, setup.retry_wait, now)
  warnings = setup.slip_warnings() + snapshot.warnings(setup)
  ready = Run.new(setup, take snapshot.campaign, kept.run_id, snapshot.saved, now)
  kept.add(start_line(setup))
  run.launch(ready, kept, warnings + ["Resuming the notice for {setup.head_count()}."])
}

fn main() -> u8 {
  (command, options) = command_line.read() catch e { return cli.report(e) }
  perform(command, options) catch failure {
    problems: List<Text> = match failure {
      CannotStart(refusal) => refusal.problems
      record.Problem(problem) => [problem.reason]
      office.Refused(refusal) => [refusal.reason]
    }

    for problem in problems { Log.line("closure-notice: {system.unquoted_line(problem)}") }
    2
  }
}
