// A guardian who confirms in person: what the clerk enters or takes back, and how a live run learns
// of it.
import cores
import printf { replace_control_chars }
import tasks
import ./confirmation { Confirmation, Withdrawal, counts_for, is_entry_of }
import ./history { History }
import ./logbook { Logbook }
import ./lookout
import ./record { Record }
import ./report
import ./roster { Household, Name }
import ./shutdown { Shutdown }
import ./wording
import ./worker { Notices }

pub data Refused { reason: Text }

// This guardian's confirmation for all the children there for whom they're authorized.
pub fn entry(households: [Household], id: Str, guardian: Str) -> Confirmation {
  proved require roster.has_unique_ids(households)

  // It's refused only if it would confirm nobody.
  claim succeeds == any home in households {
    home.id == id
      and (any name in home.guardians { name == guardian })
      and any child in home.children {
        any name in child.guardians { name == guardian }
      }
  }

  claim if succeeds {
    result.household == id and result.guardian == guardian and result.by is :office
  }

  claim if succeeds {
    every home in households {
      every child in home.children {
        counts_for(result, home, child) == (home.id == id and child.guardians.has(result.guardian))
      }
    }
  }

  home = households.first_where(each => each.id == id)
    else fail Refused { reason: "the roster has no household {id}" }
  name = home.guardians.first_where(each => each == guardian)
    else fail Refused { reason: "household {id} has no guardian {guardian}" }
  children = home.children_of(name)
  if children.is_empty() {
    fail Refused { reason: "{guardian} is authorized for no child in household {id}" }
  }

  Confirmation { household: home.id, guardian: name, children, by: :office }
}

pub fn receipt(entered: Confirmation) -> Text {
  "Confirmed for {replace_control_chars(wording.join_names(entered.children))}.\n"
}

// A withdrawal, and each child for whom the entry was made, in the order first entered.
pub data TakenBack { withdrawal: Withdrawal, children: List<Name> }

// It goes by the record alone, since the roster may no longer have the guardian or the household.
pub fn take_back(saved: History, id: Str, guardian: Str) -> TakenBack {
  // It's refused only if there's no such entry.
  claim succeeds == any given in saved.confirmations { is_entry_of(given, id, guardian) }
  claim if succeeds {
    result.withdrawal.household == id and result.withdrawal.guardian == guardian
  }

  // It names exactly the children for whom that entry was ever made.
  claim if succeeds {
    every child: Name {
      result.children.has(child) == any given in saved.confirmations {
        is_entry_of(given, id, guardian) and given.children.has(child)
      }
    }
  }

  refusal = Refused { reason: "{guardian} has no entry to take back in household {id}" }
  (some(household), some(name)) = (Name.of(id), Name.of(guardian)) else fail refusal
  withdrawal = Withdrawal { household, guardian: name }
  entries = saved.confirmations.filter(given => withdrawal.takes_back(given))
  if entries.is_empty() { fail refusal }

  TakenBack { withdrawal, children: children_in(entries) }
}

fn children_in(entries: [Confirmation]) -> List<Name> {
  claim every child: Name {
    result.has(child) == any given in entries { given.children.has(child) }
  }

  var children = Set<Name>()
  for given in entries { children.extend(given.children) }
  children.keys()
}

pub fn TakenBack.receipt(self) -> Text {
  names = wording.join_names(@children)
  replace_control_chars("Took back {@withdrawal.guardian}'s entry for {names}.") + "\n"
}

// Whether an entry has been taken back since the record was opened.
pub fn has_new_withdrawal(kept: Record) -> Bool {
  var news = History {}
  news.read_on(kept.lines_since(kept.size_at_open).0)
  news.office_changes.any(change => change is :withdrawn(_, _))
}

// Runs `work`, and meanwhile passes on what the clerks add to the record.
pub fn heed_during<R>(kept: Record?, work: fn() -> R) -> R {
  some(file) = kept else return work()
  tasks.cancel_when(work, () => watch(file))
}

fn watch(file: Record) {
  var seen = file.size_at_open, is_failing = false
  lookout.keep_looking(() => {
    since = seen
    (lines, size) = cores.without_blocking(() => file.lines_since(since)) catch failure {
      record.Problem(problem) = failure else return  // The run is over.
      if not is_failing {
        Logbook.add("Entries at the office aren't being heeded: {problem.reason}")
      }

      is_failing = true
      return
    }

    (seen, is_failing) = (size, false)
    heed(history.read(lines))
  })
}

fn heed(news: History) {
  for change in news.office_changes {
    match change {
      :entered(given) => heed_entry(given)
      :withdrawn(withdrawal, _) => heed_withdrawal(withdrawal)
    }
  }

  // This comes last, since the entry that left nobody to contact may already have been taken back.
  if not news.office_changes.is_empty() and Notices.is_complete() { Shutdown.begin() }
}

fn heed_entry(given: Confirmation) {
  progress = Notices.accept(given) else return
  effect = report.which_leaves(progress.children_left)
  Logbook.add("{given.household}: {given.guardian} confirmed at the office, {effect}")
}

fn heed_withdrawal(withdrawal: Withdrawal) {
  effect = if Notices.withdraw(withdrawal) is some(left) {
    report.which_leaves(left)
  } else {
    "but this run's roster has no such household"
  }

  Logbook.add("{withdrawal.household}: {withdrawal.guardian}'s entry was taken back, {effect}")
}
