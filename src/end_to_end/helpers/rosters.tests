// Replacing the roster, which begins as the sample.
import json { Json }
import server/scenarios { write_file }
import ../../samples { elm }

// A roster as the office writes it, with whatever slips.
data RosterFile is Json { households: List<Household> }
pub data Household is Json { id: Text, guardians: List<Guardian>, children: List<Child> }
pub data Guardian is Json { name: Text, phones: List<Text> }
pub data Child is Json { name: Text, guardians: List<Text> }

pub fn write_roster(households: [Household]) {
  write_file("roster", json.encode(RosterFile { households }))
}

pub fn restore_sample() { write_file("roster", samples.roster_json) }

// Writes the sample, after making these changes to its text.
pub fn mistype(changes: [(Str, Str)]) {
  var source = samples.roster_json.utf8_lossy()
  for (right, wrong) in changes { source = source.replace(right, wrong) }
  write_file("roster", source)
}

pub fn lose_elm_street() {
  sample = json.decode<RosterFile>(samples.roster_json)
  write_roster(sample.households.filter(home => home.id != elm))
}

// A household of one child, "c", and one guardian, "g". Its id is its phone.
pub fn small_household(phone: Str, authorized: [Text]) -> Household {
  Household {
    id: phone,
    guardians: [Guardian { name: "g", phones: [phone] }],
    children: [Child { name: "c", guardians: authorized }],
  }
}

// Writes a roster of so many small households, and returns their phones.
pub fn enroll(count: Int) -> List<Text> {
  phones = List.filled_by(count, n => "+1555555{n.zero_pad(4)}")
  write_roster(phones.map(phone => small_household(phone, ["g"])))
  phones
}
