import ./samples

fn problems_in(source: Str) -> List<Text> {
  _ = parse(source) catch invalid { return invalid.problems }
  []
}

fn problems_after(before: Str, after: Str) -> List<Text> {
  problems_in(samples.roster_json.utf8_lossy().replace(before, after))
}

fn parse_after(before: Str, after: Str) -> Roster {
  parse(samples.roster_json.utf8_lossy().replace(before, after))
}

test "everyone's first number comes before anyone's second" {
  expect samples.households()[0].contacts == [
    Contact { guardian: "Maria Lopez", phone: samples.maria },
    Contact { guardian: "Tom Reed", phone: samples.tom },
    Contact { guardian: "Maria Lopez", phone: samples.maria_at_work },
  ]
}

test "a child whom nobody could confirm for is a slip" {
  slips: List<Text> = ["household 9 Oak Ave: Dev Shah has no authorized guardian with a phone"]
  expect parse_after(`["Priya Shah"]`, "[]").slips == slips
  expect parse_after(`["+15555550104"]`, "[]").slips == slips
}

test "a guardian who isn't among the household's is a slip, even one of another household" {
  name = each("Tom Read", "Priya Shah")
  expect parse_after(`"Maria Lopez", "Tom Reed"`, `"Maria Lopez", "#"`.replace("#", name)).slips
    == ["household 14 Elm St: Cleo Reed's guardian {name} isn't among its guardians"]
}

test "a roster in which every child is unreachable is refused, with its slips" {
  problems = problems_after("+1555555", "555-")
  expect problems[0] == "nobody can be contacted for any child"
  expect problems.size == 9 and problems[7].contains("555-0104")  // 4 numbers and 4 children
}

test "a blank name, or a phone that isn't a string, is refused" {
  (before, after) =
    each((`["Priya Shah"]`, `["Priya Shah", " "]`), (`"+15555550104"`, "5555550104"))
  expect problems_after(before, after).size == 1
}

test "a guardian may have no phone if another can answer for the child" {
  expect parse_after(`{"name": "Priya`, `{"name": "Raj", "phones": []}, {"name": "Priya`).slips
    == []
}

test "every problem is listed" {
  expect problems_after(`"name": "Tom Reed"`, `"name": "Maria Lopez"`) == [
    "household 14 Elm St: two guardians are named Maria Lopez",
    "household 14 Elm St: Ben Reed's guardian Tom Reed isn't among its guardians",
    "household 14 Elm St: Ben Reed has no authorized guardian with a phone",
    "household 14 Elm St: Cleo Reed's guardian Tom Reed isn't among its guardians",
  ]
}

test "nothing may be listed twice" {
  expect problems_after("9 Oak Ave", "14 Elm St") == ["household 14 Elm St: it's listed twice"]
  expect problems_after("Cleo", "Ben") == ["household 14 Elm St: two children are named Ben Reed"]
}

test "a misspelled or repeated field is refused, since it could hide a child" {
  field = each("childern", "children")
  extra = `"#": [{"name": "Eli Shah", "guardians": ["Priya Shah"]}],`.replace("#", field)
  problems = problems_after(`"9 Oak Ave",`, `"9 Oak Ave", ` + extra)
  expect problems.size == 1 and problems[0].contains(field)
}

test "an empty roster or household is refused, since it would pass for confirmed" {
  expect problems_in(`{"households": []}`) == ["there are no households"]
  expect problems_in(`{"households": [{"id": "a", "guardians": [], "children": []}]}`)
    == ["household a: it has no children"]
}

test "a number that isn't in international form is a slip, and is passed over" {
  wrong = each("", "+", "5555550104", "+1 555 555 0104", "+05555550104", "+1234567890123456")
  parsed = parse_after(samples.maria, wrong)
  expect parsed.households[0].contacts.map(each => each.phone)
    == [samples.maria_at_work, samples.tom]
  expect parsed.slips == [
    "household 14 Elm St: Maria Lopez's number \"{wrong}\" won't be used: it must be + and then 7 "
      + "to 15 digits, as in +15555550100",
  ]
}

test "damaged input is read or refused, and never crashes" (position: u16, new_byte: u8?) {
  var source = copy samples.roster_json
  at = Int(position) % source.size
  if new_byte is some(byte) { source[at] = byte } else { source.truncate(at) }
  _ = parse(source) catch invalid { expect not invalid.problems.is_empty() }
}
