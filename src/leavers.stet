// The unconfirmed children whom a record names, but whom the roster no longer has in that
// household. No list shows them, and a partial roster looks just like one that was meant.
import ./history { History }
import ./roster { Household, Name }

pub data Pupil { household: Name, child: Name }

spec fn Pupil.is_among(self, household: Name, children: [Name]) -> Bool {
  @household == household and children.has(@child)
}

// A message asked for this child, or the office made an entry, even one that was taken back.
spec fn Pupil.is_named_in(self, saved: History) -> Bool {
  (any _, attempt in saved.attempts { @is_among(attempt.ask.household, attempt.ask.children) })
    or any change in saved.office_changes {
      change is :entered(given) and @is_among(given.household, given.children)
    }
}

spec fn Pupil.is_on(self, households: [Household]) -> Bool {
  any home in households {
    home.id == @household and any child in home.children { child.name == @child }
  }
}

spec fn Pupil.is_confirmed_in(self, saved: History) -> Bool {
  any given in saved.confirmations { @is_among(given.household, given.children) }
}

pub fn find(saved: History, households: [Household]) -> Set<Pupil> {
  claim every each: Pupil {
    result.has(each)
      == (each.is_named_in(saved)
        and not each.is_on(households)
        and not each.is_confirmed_in(saved))
  }

  unconfirmed = named(saved).difference(confirmed(saved))
  unconfirmed.difference(enrolled(households))
}

fn named(saved: History) -> Set<Pupil> {
  claim every each: Pupil { result.has(each) == each.is_named_in(saved) }

  var pupils = Set<Pupil>()
  for _, attempt in saved.attempts {
    add(edit pupils, attempt.ask.household, attempt.ask.children)
  }

  for change in saved.office_changes {
    if change is :entered(given) { add(edit pupils, given.household, given.children) }
  }

  pupils
}

fn confirmed(saved: History) -> Set<Pupil> {
  claim every each: Pupil { result.has(each) == each.is_confirmed_in(saved) }

  var pupils = Set<Pupil>()
  for given in saved.confirmations { add(edit pupils, given.household, given.children) }
  pupils
}

fn enrolled(households: [Household]) -> Set<Pupil> {
  claim every each: Pupil { result.has(each) == each.is_on(households) }

  var pupils = Set<Pupil>()
  for home in households {
    add(edit pupils, home.id, home.children.map(child => child.name))
  }

  pupils
}

fn add(edit pupils: Set<Pupil>, household: Name, children: [Name]) {
  claim every each: Pupil {
    pupils.has(each) == ((old pupils).has(each) or each.is_among(household, children))
  }

  for child in children { pupils.add(Pupil { household, child }) }
}
