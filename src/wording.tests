import ./roster { Contact, Household }

// Maria's message, in a home where Tom answers for everyone and she only for the first few.
fn to_maria(names: [Name], hers: Size) -> Text {
  var children = List<Child>()
  for at, name in names {
    children.push(Child { name, guardians: if at < hers { ["Tom", "Maria"] } else { ["Tom"] } })
  }

  contacts: List<Contact> = [Contact { guardian: "Tom", phone: "+15555550103" }]
  household = Household { id: "a", guardians: ["Tom", "Maria"], children, contacts }
  text = message("Closed.", Outreach.new(household, 2m, MonotonicTime.distant_past()), "Maria")
  text.trim_prefix("Closed.\nThis notice is for ")
    .trim_suffix(". Nobody else should confirm this message.")
}

test "a guardian is told of every sibling, and asked only for their own" {
  expect to_maria(["Ana"], 1) == "Ana. Maria, please confirm for Ana"
  expect to_maria(["Ana", "Ben"], 1) == "Ana and Ben. Maria, please confirm for Ana"
  expect to_maria(["Ana", "Ben", "Cleo", "Dev"], 3)
    == "Ana, Ben, Cleo and Dev. Maria, please confirm for Ana, Ben and Cleo"
}
