// The two commands that send. Each returns its exit code.
import ./campaign { Campaign }
import ./history { Entry, Header, History, Start }
import ./output
import ./record { Record }
import ./resume
import ./run { Run }
import ./setup { Setup }
import ./snapshot { Snapshot }

pub fn send_notice(setup: Setup, path: Path?) -> u8 {
  // The campaign is for the whole roster, and nobody starts out confirmed.
  claim before run.launch(_, given, _, _) {
    given.is_for(setup.households)
      and every each in given.outreaches { each.confirmations.is_empty() }
  }

  claim if succeeds { last run.launch returned code and result == code }

  if path is some(file) { record.refuse_if_exists(file) }
  run_id = run.new_id()
  now = resume.read_clocks()
  ready = Run.new(setup, run_id, History {}, now)
  campaign = Campaign.new(run_id, setup.notice, setup.households, setup.retry_wait, now.time)
  opening = setup.slip_warnings() + ["Sending the notice for {setup.head_count()}."]
  file = path else return run.launch(ready, campaign, none, opening)

  kept =
    record.create(file, Header { made: now.date, run_id, notice: setup.notice }, start_line(setup))
  _lock = record.lock_for_sending(file)
  run.launch(ready, campaign, kept, opening)
}

pub fn resume_notice(setup: Setup, path: Path) -> u8 {
  // It sends only as the record's one sender, and once the record shows that a run has begun.
  claim before run.launch(_, given, _, _) {
    given.is_for(setup.households) and record.lock_for_sending returned _ and Record.add returned _
  }

  claim if succeeds { last output.conclude(_) returned code and result == code }

  // The log can be held up for any time, so the record is read again before the report.
  claim after output.log_all(_) returned _ { Record.lines_since called }

  // An old record gives no report and begins no run.
  claim before output.conclude(_) { record.refuse_if_old returned _ }
  claim before Record.add(_, _) { record.refuse_if_old returned _ }

  // The children who start out confirmed are those for whom a saved confirmation counts.
  claim before run.launch(_, given, _, _) {
    last history.read(_) returned found and resume.has_just(given, found.confirmations)
  }

  _lock = record.lock_for_sending(path)
  now = resume.read_clocks()
  (kept, saved) = record.read(path, setup.notice)
  record.refuse_if_old(path, saved, now.date)
  snapshot = Snapshot.new(setup, kept, saved, now)
  if snapshot.campaign.is_complete() {
    output.log_all(setup.slip_warnings())
    return output.conclude(snapshot.log_warnings(setup).campaign.outstanding())
  }

  ready = Run.new(setup, kept.run_id, snapshot.saved, now)
  warnings = setup.slip_warnings() + snapshot.warnings(setup)
  opening = warnings + ["Resuming the notice for {setup.head_count()}."]
  var campaign = take snapshot.campaign
  resume.restore_tries(edit campaign, snapshot.saved, setup.retry_wait, now)
  kept.add(start_line(setup))
  run.launch(ready, campaign, kept, opening)
}

fn start_line(setup: Setup) -> Text {
  Entry.started(Start { retry_wait_seconds: setup.retry_wait }).line(Clock.now())
}
