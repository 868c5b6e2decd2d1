// Reads the office's roster. A slip in it, such as a mistyped number, is only reported.
import json { Json }

pub type Name = Text where not it.is_blank(), "can't be blank"
pub type Phone = Text where is_phone(it)

// One way to reach one guardian. Guardians may share a phone, so the number alone isn't enough.
pub data Contact { guardian: Name, phone: Phone }

// `guardians` names those in the child's household who are authorized to confirm for the child.
pub data Child { name: Name, guardians: List<Name> }

// `contacts` is in the order in which to try them.
pub data Household {
  id: Name,
  guardians: List<Name>,
  children: List<Child>,
  contacts: List<Contact>,
} where not children.is_empty()

// The names of the children who list this guardian as authorized.
pub fn Household.children_of(self, guardian: Name) -> List<Name> {
  @children.filter(child => child.guardians.has(guardian)).map(child => child.name)
}

// `slips` has a line for each mistake that doesn't hold up the notice.
pub data Roster { households: List<Household>, slips: List<Text> }

// Everything that's wrong with a roster, slips included, so that the office can mend it in one go.
pub data Invalid { problems: List<Text> }

data RosterFile { households: List<Entry> }
data Entry { id: Name, guardians: List<Guardian>, children: List<Child> }
data Guardian { name: Name, phones: List<Text> }
RosterFile is Json

// International form only, because a number is compared with the services' by how it's spelled.
fn is_phone(text: Str) -> Bool {
  digits = text.strip_prefix("+") else return false
  7 <= digits.size <= 15 and not digits.starts_with("0") and digits.bytes.all(c => c.is_digit())
}

// A child for whom this is false is unreachable.
pub fn can_be_confirmed(child: Child, contacts: [Contact]) -> Bool {
  contacts.any(contact => child.guardians.has(contact.guardian))
}

fn has_reachable_child(household: Household) -> Bool {
  household.children.any(child => can_be_confirmed(child, household.contacts))
}

// This is one of the numbers that the entry gives for this guardian.
spec fn Entry.lists(self, contact: Contact) -> Bool {
  any guardian in @guardians {
    guardian.name == contact.guardian and guardian.phones.has(contact.phone)
  }
}

spec fn Entry.matches(self, household: Household) -> Bool {
  household.id == @id
    and household.guardians == @guardians.map(guardian => guardian.name)
    and household.children == @children
    and every contact: Contact { household.contacts.has(contact) == @lists(contact) }
}

pub spec fn has_unique_ids(households: [Household]) -> Bool {
  every later in 0..households.size {
    every earlier in 0..later { households[earlier].id != households[later].id }
  }
}

pub fn parse(source: [u8]) -> Roster {
  // Every household in the file is returned, with all its children and just its guardians' numbers.
  claim if succeeds {
    last json.decode_strict<RosterFile>(decoded, _, _) returned file
      and decoded == source
      and result.households.size == file.households.size
      and every at, entry in file.households { entry.matches(result.households[at]) }
  }

  claim if succeeds { has_unique_ids(result.households) }

  // There's someone to contact.
  claim if succeeds {
    any home in result.households {
      any child in home.children { can_be_confirmed(child, home.contacts) }
    }
  }

  file = json.decode_strict<RosterFile>(source) catch e { fail Invalid { problems: [e.text()] } }

  var problems = List<Text>(), slips = List<Text>(), ids = Set<Text>()
  if file.households.is_empty() { problems.push("there are no households") }
  for at, entry in file.households {
    invariant every done in file.households[..at] { ids.has(done.id) }
    invariant not problems.is_empty() or every later in 0..at {
      every earlier in 0..later { file.households[earlier].id != file.households[later].id }
    }

    if not ids.add(entry.id) { problems.push("household {entry.id}: it's listed twice") }
    for problem in entry.problems() { problems.push("household {entry.id}: {problem}") }
    for slip in entry.slips() { slips.push("household {entry.id}: {slip}") }
  }

  if not problems.is_empty() { fail Invalid { problems: problems + slips } }

  households = file.households.map(entry => entry.household() else panic("it has no problems"))
  if not households.any(has_reachable_child) {
    problems.push("nobody can be contacted for any child")
    fail Invalid { problems: problems + slips }
  }

  Roster { households, slips }
}

fn Entry.household(self) -> Household? {
  claim if result is some(household) { @matches(household) }

  if @children.is_empty() { return none }
  guardians = @guardians.map(guardian => guardian.name)
  Household { id: @id, guardians, children: @children, contacts: @contacts() }
}

// Every guardian's first usable number comes before anyone's second, so that a guardian who has
// many phones doesn't hold up the others.
fn Entry.contacts(self) -> List<Contact> {
  claim every contact: Contact { result.has(contact) == @lists(contact) }

  var ranked = List<(Int, Contact)>()
  for at, guardian in @guardians {
    // No number is made up.
    invariant every (_, contact) in ranked { @lists(contact) }

    var rank = 0
    for position, written in guardian.phones {
      // And none so far is left out.
      invariant every done in @guardians[..at] { has_ranked(ranked, done.name, done.phones) }
      invariant has_ranked(ranked, guardian.name, guardian.phones[..position])

      phone = Phone.of(written) else continue
      ranked.push((rank, Contact { guardian: guardian.name, phone }))
      rank += 1
    }
  }

  ranked.sorted_by(((rank, _)) => rank).map(((_, contact)) => contact)
}

spec fn has_ranked(ranked: [(Int, Contact)], guardian: Name, phones: [Text]) -> Bool {
  every phone in phones {
    not is_phone(phone)
      or any (_, each) in ranked { each.guardian == guardian and each.phone == phone }
  }
}

fn Entry.problems(self) -> List<Text> {
  var problems = List<Text>(), guardians = Set<Text>(), children = Set<Text>()
  for guardian in @guardians {
    if not guardians.add(guardian.name) { problems.push("two guardians are named {guardian.name}") }
  }

  if @children.is_empty() { problems.push("it has no children") }
  for child in @children {
    if not children.add(child.name) { problems.push("two children are named {child.name}") }
  }

  problems
}

fn Entry.slips(self) -> List<Text> {
  var slips = List<Text>(), guardians = Set<Text>()
  for guardian in @guardians {
    guardians.add(guardian.name)
    for phone in guardian.phones {
      if not is_phone(phone) {
        slips.push(
          "{guardian.name}'s number \"{phone}\" won't be used: it must be + and then 7 to 15 "
            + "digits, as in +15555550100"
        )
      }
    }
  }

  contacts = @contacts()
  for child in @children {
    for name in child.guardians {
      if not guardians.has(name) {
        slips.push("{child.name}'s guardian {name} isn't among its guardians")
      }
    }

    if not can_be_confirmed(child, contacts) {
      slips.push("{child.name} has no authorized guardian with a phone")
    }
  }

  slips
}
