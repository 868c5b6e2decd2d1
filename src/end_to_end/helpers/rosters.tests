// Each of these replaces the roster, which begins as the sample.
import server/scenarios { write_file }
import ../../samples

// Replaces the roster with the sample, after making these changes to its text.
pub fn mistype(changes: [(Str, Str)]) {
  var source = samples.roster_json.utf8_lossy()
  for (right, wrong) in changes { source = source.replace(right, wrong) }
  write_file("roster", source)
}

// Replaces the roster with households of one child and one guardian, and returns their phones.
pub fn enroll(count: Int) -> List<Text> {
  phones = List.filled_by(count, n => "+1555555{n.zero_pad(4)}")
  entries = phones.map(
    phone => `{"id": "#", "guardians": [{"name": "g", "phones": ["#"]}],`.replace("#", phone)
      + ` "children": [{"name": "c", "guardians": ["g"]}]}`
  )
  write_file("roster", `{"households": [` + entries.join(",") + "]}")
  phones
}

pub fn lose_elm_street() {
  write_file(
    "roster",
    `{"households": [{"id": "9 Oak Ave", "guardians": [{"name": "Priya Shah", "phones": ["+15555550104"]}],`
      + ` "children": [{"name": "Dev Shah", "guardians": ["Priya Shah"]}]}]}`,
  )
}
