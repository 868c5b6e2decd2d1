// One reading of a record, and who it has as confirmed under the roster as it is now. `--status`
// reports from one, and `--resume` either does that or carries on with its campaign.
import codec
import ./campaign { Campaign }
import ./history { History }
import ./leavers
import ./office
import ./output
import ./record { Record }
import ./resume { Now }
import ./setup { Setup }

// The campaign lacks its earlier tries, which only a run needs.
pub data Snapshot { kept: Record, saved: History, campaign: Campaign }

// It has the whole roster, with just the saved confirmations.
pub spec fn Snapshot.is_faithful(self, setup: Setup) -> Bool {
  @campaign.is_for(setup.households) and resume.has_just(@campaign, @saved.confirmations)
}

// It has the confirmations that the record had when it was last read.
spec fn Snapshot.is_latest(self) -> Bool {
  last history.read(_) returned found and @saved.confirmations == found.confirmations
}

pub fn Snapshot.new(setup: Setup, take kept: Record, take saved: History, now: Now) -> Snapshot {
  claim result.is_faithful(setup) and identical(result.saved, old saved)

  // An earlier run may have sent messages that it couldn't save, so the next has ids of its own.
  id = "{kept.run_id}-{codec.hex(Random.bytes(8))}"
  start = resume.last_arrival(saved, now)
  var campaign = Campaign.new(id, setup.notice, setup.households, setup.retry_wait, start)
  resume.restore_confirmations(edit campaign, saved)
  Snapshot { kept, saved, campaign }
}

pub fn Snapshot.read(setup: Setup, path: Path) -> Snapshot {
  claim if succeeds { result.is_faithful(setup) and result.is_latest() }

  (kept, saved) = record.read(path, setup.notice)
  Snapshot.new(setup, kept, saved, resume.read_clocks())
}

pub fn Snapshot.warnings(self, setup: Setup) -> List<Text> {
  damage_warnings(@saved) + leavers.find(@saved, setup.households).map(
    each => "closure-notice: {each.child} ({each.household}) is unconfirmed in the record, but the "
      + "roster no longer has that child there"
  )
}

fn damage_warnings(saved: History) -> List<Text> {
  if saved.unreadable_lines == 0 { return [] }
  ["closure-notice: skipped {saved.unreadable_lines.with_noun("unreadable line")} of the record"]
}

// Returns the snapshot to report from, which is a new one if an entry was taken back meanwhile.
pub fn Snapshot.log_warnings(take self, setup: Setup) -> Snapshot {
  proved require @is_faithful(setup)

  claim if succeeds { result.is_faithful(setup) }
  claim if succeeds {
    if history.read called { result.is_latest() } else { identical(result, old self) }
  }

  // The log can be held up for any time, so the record is read again after it.
  claim after output.log_all(_) returned _ { Record.lines_since called }
  claim if succeeds { last office.has_new_withdrawal(_) returned false }

  var latest = self, logged = Set<Text>()
  loop {
    invariant if history.read called { latest.is_latest() } else { identical(latest, old self) }

    warnings = latest.warnings(setup).filter(line => not logged.has(line))
    output.log_all(warnings)
    logged.extend(warnings)
    if not office.has_new_withdrawal(latest.kept) { return latest }
    latest = Snapshot.read(setup, latest.kept.path)
  }
}
