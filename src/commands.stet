// The commands that send nothing, and so need no service settings. Each returns its exit code.
import ./history { Entry, Header }
import ./office
import ./output
import ./record { Record }
import ./report
import ./resume
import ./run
import ./setup { Setup }
import ./snapshot { Snapshot }
import ./status

pub fn check(setup: Setup) -> u8 {
  slips = setup.slip_warnings()
  output.log_all(slips)
  Console.print("Notice: {setup.notice}")
  Console.print("Ready for {setup.head_count()}. Nothing was sent.")
  for line in report.unreachable(setup.households).lines() { Console.print(line) }
  if slips.is_empty() { 0 } else { 1 }
}

pub fn prepare(setup: Setup, path: Path) -> u8 {
  _ = record.create(path, Header { made: Clock.now(), run_id: run.new_id(), notice: setup.notice })
  output.print_report("The record is ready. Nothing was sent.\n", 0)
}

pub fn show_status(setup: Setup, path: Path) -> u8 {
  // It shows the whole roster, with just the confirmations of the record's latest reading.
  claim before status.text(shown, _) {
    shown.is_for(setup.households)
      and last history.read(_) returned found
      and resume.has_just(shown, found.confirmations)
      and last office.has_new_withdrawal(_) returned false
  }

  Snapshot { campaign, saved, .. } = Snapshot.read(setup, path).log_warnings(setup)
  exit_code: u8 = if campaign.outstanding().is_empty() { 0 } else { 1 }
  output.print_report(status.text(campaign, saved), exit_code)
}

pub fn confirm(setup: Setup, path: Path, guardian: Str, id: Str) -> u8 {
  // The clerk is only told of a confirmation that has been saved.
  claim before output.print_report(_, _) { Record.add returned _ }

  entered = office.entry(setup.households, id, guardian)
  (kept, _) = record.open(path, setup.notice)
  kept.add(Entry.confirmed(entered).line(Clock.now()))
  output.print_report(office.receipt(entered), 0)
}

pub fn withdraw(setup: Setup, path: Path, guardian: Str, id: Str) -> u8 {
  // The clerk is only told of a withdrawal that has been saved.
  claim before output.print_report(_, _) { Record.append returned _ }

  // Most of the record is read before it's locked to add, so that a live run's saves aren't held
  // up.
  (kept, lines) = record.open(path, setup.notice)
  var saved = history.read(lines), receipt = ""
  kept.add_in_view(recent => {
    saved.read_on(recent)
    taken = office.take_back(saved, id, guardian)
    receipt = taken.receipt()
    Entry.withdrawn(taken.withdrawal).line(Clock.now())
  })

  output.print_report(receipt, 0)
}
