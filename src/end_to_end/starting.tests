// What's checked before anything is sent: the notice, the options and the settings.
import server/scenarios { CommandResult, Peers, run_command, start_command, wait, write_file }
import ../fakes { FakeServices }
import ../main { with_services, without_services }
import ../samples { elm }
import ./helpers/records { entering, expect_refusal, make_record, recorded }
import ./helpers/runs { refused, stop }

with scenarios, Peers = FakeServices {}

test "--check shows the notice as it would be sent, and sends nothing" {
  with_services(() => {
    notice = "School closes at noon.\nUse the east gate \{not the main one}."
    write_file("notice", "\u{feff} {notice}\n\n")
    expect run_command("notice roster --check") == CommandResult {
      stdout: "Notice: {notice}\nReady for 4 children in 2 households. Nothing was sent.\n",
    }

    expect Peers.request_times.is_empty()
  })
}

test "bad input is refused before anything is sent" {
  with_services(() => {
    write_file("blank", " \n")
    write_file("nobody", `{"households": []}`)
    expect run_command("blank roster") == refused("the notice is empty")
    write_file("padded", "\u{feff}\n  " + `{"households": []}` + "\n")
    expect run_command("padded roster --check") == refused("the notice looks like JSON")
    expect run_command("notice nobody") == refused("roster: there are no households")
    expect run_command("notice lost") == refused(`"lost": no such file or folder`)
    for option in ["--text-rate 0", "--voice-rate 1001", "--retry-wait 0s"] {
      expect run_command("notice roster {option}").exit_code == 2
    }

    expect Peers.request_times.is_empty()
  })
}

test "the roster isn't sent as the notice" {
  with_services(() => {
    process = start_command("roster roster")
    wait(3s)
    expect Peers.sent.is_empty()
    expect process.exit_code() == 2 and process.stdout() == ""
    expect process.stderr() == "closure-notice: the notice looks like JSON\n"
  })
}

table Padding | text: Str {
  mark        | "\u{feff}"
  space       | " "
  tab         | "\t"
  line_feed   | "\n"
  return_char | "\r"
}

test "however it's saved, no file that passes as the roster passes as the notice" (
  before: List<Padding>,
  after: List<Padding>,
) {
  with_services(() => {
    (start, end) = (before.map(each => each.text).join(""), after.map(each => each.text).join(""))
    write_file("saved", concat([start, samples.roster_json, end]))
    expect run_command("saved saved --check").exit_code == 2
  })
}

test "a notice's byte-order mark isn't sent" {
  with_services(() => {
    write_file("notice", "\u{feff}Closed.\r\n")
    process = start_command("notice roster")
    wait(3s)
    expect Peers.sent[0].text.starts_with("Closed.\nThis notice")
    _ = stop(process)
  })
}

test "a record isn't sent as the notice" {
  with_services(() => {
    make_record()
    expect_refusal("today roster", "looks like JSON")
  })
}

test "both services have to be set up" {
  without_services(() => {
    expect run_command("notice roster") == refused("TEXT_URL: it isn't set")
  })
}

test "options that don't go together are refused" {
  with_services(() => {
    expect_refusal("{recorded} --prepare --check", "--check")
    expect_refusal("notice roster {each("--resume", "--prepare", "--status")}", "--record")
    expect_refusal("{recorded} {each("--resume", "--prepare")} --status", "one of")
    expect_refusal("notice roster --confirm Tom --household a", "--record")
    expect_refusal("{recorded} --prepare --confirm Tom --household a", "one of")
    expect_refusal("{recorded} --confirm Tom", "--household")
    expect_refusal("{recorded} --prepare --household a", "--confirm")
    expect_refusal("notice roster --withdraw Tom --household a", "--record")
    expect_refusal("{recorded} --withdraw Tom", "--household")
    expect_refusal("{recorded} --withdraw Tom --household a --check", "--check")
    for other in ["--resume", "--prepare", "--status", "--confirm Tom"] {
      expect_refusal("{recorded} --withdraw Tom --household a {other}", "one of")
    }
  })
}

test "only the last of a repeated option counts" {
  without_services(() => {
    make_record()
    expect run_command("{entering("Maria Lopez", elm)} --confirm 'Tom Reed'")
      == CommandResult { stdout: "Confirmed for Ben Reed and Cleo Reed.\n" }
  })
}
