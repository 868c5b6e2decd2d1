// closure-notice NOTICE ROSTER
//
// Reads and checks a school closure notice and the roster of those who are to get it.
import cli
import io
import system
import ./roster

// Checks a school closure notice and a roster.
data Options {
  notice: cli.File,  // the notice, as plain text
  roster: cli.File,  // the households, as JSON
}

Options is cli.Cli { notice as "NOTICE", roster as "ROSTER" }

// Why the run couldn't start. Nothing has been sent.
data CannotStart { problems: List<Text> }

fn read_notice(file: Path) -> Text {
  notice = io.read_text(file) catch e { fail CannotStart { problems: ["{e.text()}"] } }
  if notice.is_blank() { fail CannotStart { problems: ["the notice is empty"] } }
  notice.trim()
}

fn read_roster(file: Path) -> List<roster.Household> {
  source = io.read(file) catch e { fail CannotStart { problems: ["{e.text()}"] } }
  roster.parse(source) catch invalid {
    fail CannotStart { problems: invalid.problems.map(problem => "roster: {problem}") }
  }
}

fn run(options: Options) -> u8 {
  _ = read_notice(options.notice.path())
  households = read_roster(options.roster.path())
  children = households.sum(household => household.children.size).with_noun("child", "children")
  Console.print("Ready for {children} in {households.size.with_noun("household", "households")}.")
  0
}

fn main() -> u8 {
  options = cli.read<Options>("closure-notice") catch e { return cli.report(e) }
  run(options) catch failure {
    for problem in failure.problems { Log.line("closure-notice: {system.unquoted_line(problem)}") }
    2
  }
}
