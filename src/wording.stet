// The words that guardians get.
import ./outreach { Outreach }
import ./roster { Child, Name }

// The text addresses this guardian by their whole name.
pub spec fn asks(text: [u8], guardian: [u8]) -> Bool { text.contains(salutation(guardian)) }

spec fn salutation(guardian: [u8]) -> [u8] { ". " + guardian + ", please confirm for " }

pub spec fn names_all(text: [u8], children: [Child]) -> Bool {
  every child in children { text.contains(child.name) }
}

fn list_names(children: [Child]) -> Text {
  claim names_all(result, children)

  join_names(children.map(child => child.name))
}

pub fn join_names(names: [Name]) -> Text {
  claim every name in names { result.contains(name) }

  if names.size <= 2 { return names.join(" and ") }
  "{names[..names.size - 1].join(", ")} and {names[names.size - 1]}"
}

// Names all the siblings, and then those for whom this guardian can confirm. The service adds how.
pub fn message(notice: Str, outreach: Outreach, guardian: Name) -> Text {
  claim result.starts_with(notice)
  claim asks(result, guardian)
  claim names_all(result, outreach.household.children)

  siblings = outreach.household.children
  theirs = outreach.household.children_of(guardian)
  opening = "{notice}\nThis notice is for {list_names(siblings)}"
  address = ". {guardian}, please confirm for "
  opening + address + "{join_names(theirs)}. Nobody else should confirm this message."
}
