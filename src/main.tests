// These tests run the real main on a simulated machine.
import server/scenarios { CommandResult, run_command, write_file }
import ./samples

with scenarios

fn at_the_office(story: fn()) {
  files: [(Str, [u8])] = [("notice", "School closes at noon.\n"), ("roster", samples.roster_json)]
  scenarios.run(main, autostart: false, files: files, story)
}

fn refused(problem: Str) -> CommandResult {
  CommandResult { exit_code: 2, stderr: "closure-notice: {problem}\n" }
}

test "it counts the roster" {
  at_the_office(() => {
    expect run_command("notice roster")
      == CommandResult { stdout: "Ready for 4 children in 2 households.\n" }
  })
}

test "bad input is refused" {
  at_the_office(() => {
    write_file("blank", " \n")
    write_file("nobody", `{"households": []}`)
    expect run_command("blank roster") == refused("the notice is empty")
    expect run_command("notice nobody") == refused("roster: there are no households")
    expect run_command("notice lost") == refused(`"lost": no such file or folder`)
  })
}
