// What the office is told of the children who are still unconfirmed.
import printf { replace_control_chars }
import ./outreach { Outreach, is_confirmed }
import ./roster { Child, Contact, Household, Name, can_be_confirmed }

// A child who is still unconfirmed, and whom the office could call.
pub data Outstanding { household: Name, child: Child, contacts: List<Contact> }

// No unconfirmed child is left off the list.
pub spec fn omits_nobody(list: [Outstanding], outreaches: [Outreach]) -> Bool {
  every each in outreaches {
    every child in each.household.children {
      is_confirmed(child, each.confirmations) or any listed in list {
        listed.household == each.household.id and listed.child == child
      }
    }
  }
}

// Everyone on it is an unconfirmed child, with the numbers of exactly those who could confirm.
pub spec fn has_only_unconfirmed(list: [Outstanding], outreaches: [Outreach]) -> Bool {
  every listed in list {
    any each in outreaches { is_outstanding_in(each, listed) }
  }
}

spec fn is_outstanding_in(outreach: Outreach, listed: Outstanding) -> Bool {
  listed.household == outreach.household.id
    and outreach.household.children.has(listed.child)
    and not is_confirmed(listed.child, outreach.confirmations)
    and every contact: Contact {
      listed.contacts.has(contact)
        == (outreach.household.contacts.has(contact)
          and listed.child.guardians.has(contact.guardian))
    }
}

pub fn outstanding(outreaches: [Outreach]) -> List<Outstanding> {
  claim omits_nobody(result, outreaches)
  claim has_only_unconfirmed(result, outreaches)

  // It has one entry for each unconfirmed child.
  claim result.size == outreaches.sum(
    each => each.household.children.count(child => not is_confirmed(child, each.confirmations))
  )

  // The list is empty if every child is confirmed.
  claim result.is_empty() or any each in outreaches {
    any child in each.household.children { not is_confirmed(child, each.confirmations) }
  }

  var found = List<Outstanding>()
  for outreach in outreaches {
    for child in outreach.unconfirmed() {
      contacts = outreach.household.contacts.filter(each => child.guardians.has(each.guardian))
      found.push(Outstanding { household: outreach.household.id, child, contacts })
    }
  }

  found
}

pub fn text(children: [Outstanding]) -> Text {
  // Only an empty list is called confirmed. Any other is a heading, and then a line for each child.
  claim if children.is_empty() {
    result == "Every child is confirmed.\n"
  } else {
    result.bytes == heading(children.size).bytes + children.flat_map(each => line(each).bytes)
  }

  if children.is_empty() { return "Every child is confirmed.\n" }

  var report = heading(children.size)
  for each in children { report += line(each) }
  report
}

// What a check says of the children who are unreachable, which is nothing if there are none.
pub fn unreachable(households: [Household]) -> Text {
  var lines = List<Text>()
  for home in households {
    for child in home.children {
      if not can_be_confirmed(child, home.contacts) {
        lines.push(line(Outstanding { household: home.id, child, contacts: [] }))
      }
    }
  }

  if lines.is_empty() { return "" }
  "Nobody can be contacted for {lines.size.with_noun("child", "children")}:\n" + lines.join("")
}

fn heading(count: Size) -> Text {
  "Stopped with {count.with_noun("child", "children")} still unconfirmed:\n"
}

fn line(listed: Outstanding) -> Text {
  // It's one line, whatever the names hold, and it begins with the child and the household.
  claim result.ends_with("\n") and not result.bytes[..result.size - 1].has('\n')
  claim result.starts_with(
    replace_control_chars(listed.child.name) + " (" + replace_control_chars(listed.household) + ")"
  )

  describe(listed) + "\n"
}

// The child, the household and whom to call.
pub fn describe(listed: Outstanding) -> Text {
  phones = if listed.contacts.is_empty() {
    "no number to call"
  } else {
    listed.contacts.map(contact => "{contact.guardian} {contact.phone}").join(", ")
  }

  "{replace_control_chars(listed.child.name)} ({replace_control_chars(listed.household)}): {replace_control_chars(phones)}"
}

// Ends a line of the log about a household, with how many of its children are now unconfirmed.
pub fn which_leaves(children_left: Size) -> Text {
  "which leaves {children_left.with_noun("child", "children")} there"
}

test "a name can't add a line to the report" {
  child = Child { name: "Ana\nBen", guardians: ["Maria"] }
  contact = Contact { guardian: "Maria", phone: "+15555550101" }
  expect text([Outstanding { household: "a", child, contacts: [contact] }])
    == "Stopped with 1 child still unconfirmed:\nAna\u{fffd}Ben (a): Maria +15555550101\n"
}
