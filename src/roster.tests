import ./samples

fn problems_in(source: Str) -> List<Text> {
  _ = parse(source) catch invalid { return invalid.problems }
  []
}

fn problems_after(before: Str, after: Str) -> List<Text> {
  problems_in(samples.roster_json.utf8_lossy().replace(before, after))
}

test "everyone's first number comes before anyone's second" {
  expect samples.households()[0].contacts == [
    Contact { guardian: "Maria Lopez", phone: samples.maria },
    Contact { guardian: "Tom Reed", phone: samples.tom },
    Contact { guardian: "Maria Lopez", phone: samples.maria_at_work },
  ]
}

test "a child whom nobody could confirm for is refused" {
  refusal: List<Text> = ["household 9 Oak Ave: Dev Shah has no authorized guardian with a phone"]
  expect problems_after(`["Priya Shah"]`, "[]") == refusal
  expect problems_after(`["+15555550104"]`, "[]") == refusal
}

test "a guardian may have no phone if another can answer for the child" {
  expect problems_after(`{"name": "Priya`, `{"name": "Raj", "phones": []}, {"name": "Priya`) == []
}

test "every problem is listed" {
  expect problems_after(`"name": "Tom Reed"`, `"name": "Maria Lopez"`) == [
    "household 14 Elm St: two guardians are named Maria Lopez",
    "household 14 Elm St: Ben Reed's guardian Tom Reed isn't among its guardians",
    "household 14 Elm St: Ben Reed has no authorized guardian with a phone",
    "household 14 Elm St: Cleo Reed's guardian Tom Reed isn't among its guardians",
  ]
}

test "nothing may be listed twice" {
  expect problems_after("9 Oak Ave", "14 Elm St") == ["household 14 Elm St: it's listed twice"]
  expect problems_after("Cleo", "Ben") == ["household 14 Elm St: two children are named Ben Reed"]
}

test "a misspelled or repeated field is refused, since it could hide a child" {
  field = each("childern", "children")
  extra = `"#": [{"name": "Eli Shah", "guardians": ["Priya Shah"]}],`.replace("#", field)
  problems = problems_after(`"9 Oak Ave",`, `"9 Oak Ave", ` + extra)
  expect problems.size == 1 and problems[0].contains(field)
}

test "an empty roster or household is refused, since it would pass for confirmed" {
  expect problems_in(`{"households": []}`) == ["there are no households"]
  expect problems_in(`{"households": [{"id": "a", "guardians": [], "children": []}]}`)
    == ["household a: it has no children"]
}

test "a phone number has to be in international form" {
  wrong = each("", "+", "5555550104", "+1 555 555 0104", "+05555550104", "+1234567890123456")
  expect problems_after(samples.priya, wrong) == [
    `"households[1].guardians[0].phones[0]": must be + and then 7 to 15 digits, as in +15555550100`,
  ]
}

test "damaged input is read or refused, and never crashes" (position: u16, new_byte: u8?) {
  var source = copy samples.roster_json
  at = Int(position) % source.size
  if new_byte is some(byte) { source[at] = byte } else { source.truncate(at) }
  _ = parse(source) catch invalid { expect not invalid.problems.is_empty() }
}
