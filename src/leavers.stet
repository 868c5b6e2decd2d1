// The unconfirmed children whom a record names, but whom the roster no longer has in that
// household. No list shows them, and a partial roster looks just like one that was meant.
import ./history { History }
import ./roster { Household, Name }

// A child as the record knows one, which is by household and name.
pub data ChildId { household: Name, child: Name }

spec fn ChildId.is_among(self, household: Name, children: [Name]) -> Bool {
  @household == household and children.has(@child)
}

// A message asked for this child, or the office made an entry, even one that was taken back.
spec fn ChildId.is_named_in(self, saved: History) -> Bool {
  (any _, attempt in saved.attempts { @is_among(attempt.ask.household, attempt.ask.children) })
    or any change in saved.office_changes {
      change is :entered(given) and @is_among(given.household, given.children)
    }
}

spec fn ChildId.is_on(self, households: [Household]) -> Bool {
  any home in households {
    home.id == @household and any child in home.children { child.name == @child }
  }
}

spec fn ChildId.is_confirmed_in(self, saved: History) -> Bool {
  any given in saved.confirmations { @is_among(given.household, given.children) }
}

pub fn find(saved: History, households: [Household]) -> Set<ChildId> {
  claim every each: ChildId {
    result.has(each)
      == (each.is_named_in(saved)
        and not each.is_on(households)
        and not each.is_confirmed_in(saved))
  }

  unconfirmed = named(saved).difference(confirmed(saved))
  unconfirmed.difference(enrolled(households))
}

fn named(saved: History) -> Set<ChildId> {
  claim every each: ChildId { result.has(each) == each.is_named_in(saved) }

  var ids = Set<ChildId>()
  for _, attempt in saved.attempts { add(edit ids, attempt.ask.household, attempt.ask.children) }

  for change in saved.office_changes {
    if change is :entered(given) { add(edit ids, given.household, given.children) }
  }

  ids
}

fn confirmed(saved: History) -> Set<ChildId> {
  claim every each: ChildId { result.has(each) == each.is_confirmed_in(saved) }

  var ids = Set<ChildId>()
  for given in saved.confirmations { add(edit ids, given.household, given.children) }
  ids
}

fn enrolled(households: [Household]) -> Set<ChildId> {
  claim every each: ChildId { result.has(each) == each.is_on(households) }

  var ids = Set<ChildId>()
  for home in households {
    add(edit ids, home.id, home.children.map(child => child.name))
  }

  ids
}

fn add(edit ids: Set<ChildId>, household: Name, children: [Name]) {
  claim every each: ChildId {
    ids.has(each) == ((old ids).has(each) or each.is_among(household, children))
  }

  for child in children { ids.add(ChildId { household, child }) }
}
