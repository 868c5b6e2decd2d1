// The words that guardians get.
import ./outreach { Outreach }
import ./roster { Child, Name }

fn list_names(children: [Child]) -> Text {
  names = children.map(child => child.name)
  if names.size <= 2 { return names.join(" and ") }
  "{names[..names.size - 1].join(", ")} and {names[names.size - 1]}"
}

// Names all the siblings, and then those for whom this guardian can confirm. The service adds how.
pub fn message(notice: Str, outreach: Outreach, guardian: Name) -> Text {
  siblings = outreach.household.children
  theirs = siblings.filter(child => child.guardians.has(guardian))
  "{notice}\nThis notice is for {list_names(siblings)}. "
    + "{guardian}, please confirm for {list_names(theirs)}. Nobody else should confirm this message."
}
