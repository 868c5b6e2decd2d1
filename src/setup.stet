// What every command starts from: the notice, the roster, and the options that pace a run.
import io
import ./command_line { Options }
import ./outreach { RetryWait }
import ./roster { Household, Roster }
import ./service { Rate }

// Why the command couldn't start. Nothing has been sent.
pub data CannotStart { problems: List<Text> }

pub type Setup {
  pub readonly notice: Text,
  pub readonly households: List<Household>,
  slips: List<Text>,
  pub readonly text_rate: Rate,
  pub readonly voice_rate: Rate,
  pub readonly retry_wait: RetryWait,
}
  claim roster.has_unique_ids(@households)

pub fn Setup.read(options: Options) -> Setup {
  // It has the whole roster.
  claim if succeeds {
    last roster.parse(_) returned parsed and result.households == parsed.households
  }

  notice = read_notice(options.notice.path())
  Roster { households, slips } = read_roster(options.roster.path())
  Setup {
    notice,
    households,
    slips,
    text_rate: options.text_rate,
    voice_rate: options.voice_rate,
    retry_wait: options.retry_wait,
  }
}

fn read_notice(file: Path) -> Text {
  source = io.read_text(file) catch e { fail CannotStart { problems: ["{e.text()}"] } }
  if source.is_blank() { fail CannotStart { problems: ["the notice is empty"] } }
  notice = source.trim_prefix("\u{feff}").trim()  // Some editors begin with a byte-order mark.

  // It may be the roster, which would give every family everyone's numbers.
  if notice.starts_with("\{") {
    fail CannotStart { problems: ["the notice looks like JSON"] }
  }

  notice
}

fn read_roster(file: Path) -> Roster {
  source = io.read(file) catch e { fail CannotStart { problems: ["{e.text()}"] } }
  roster.parse(source) catch invalid {
    fail CannotStart { problems: invalid.problems.map(problem => "roster: {problem}") }
  }
}

pub fn Setup.slip_warnings(self) -> List<Text> {
  @slips.map(slip => "closure-notice: roster: {slip}")
}

pub fn Setup.head_count(self) -> Text {
  children = @households.flat_map(home => home.children).size.with_noun("child", "children")
  "{children} in {@households.size.with_noun("household", "households")}"
}
