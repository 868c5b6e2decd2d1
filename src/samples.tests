// The sample roster, which several modules' tests use. At 14 Elm St, Maria answers for Ana, Tom for
// Ben, and either of them for Cleo. At 9 Oak Ave, Priya answers for Dev.
import ./roster

pub const roster_json: [u8] = embed "../sample/roster.json"

pub const elm = "14 Elm St"
pub const oak = "9 Oak Ave"

pub const maria = "+15555550101"
pub const maria_at_work = "+15555550102"
pub const tom = "+15555550103"
pub const priya = "+15555550104"

pub fn households() -> List<roster.Household> {
  (roster.parse(roster_json).households) catch _ { panic("the sample roster is valid") }
}
