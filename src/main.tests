// These tests run the real main against fake services, on a simulated network and clock.
import server/scenarios { CommandResult, Peers, peer_address, run_command, write_file }
import ./fakes { FakeServices }
import ./samples { maria, priya, tom }

with scenarios, Peers = FakeServices {}

fn at_the_office(story: fn()) {
  settings: [Str] = [
    "TEXT_URL={peer_address("text")}",
    "TEXT_TOKEN=text-token",
    "VOICE_URL={peer_address("voice")}",
    "VOICE_TOKEN=voice-token",
  ]
  files: [(Str, [u8])] = [("notice", "School closes at noon.\n"), ("roster", samples.roster_json)]
  scenarios.run(main, autostart: false, settings: settings, files: files, story)
}

fn answer(channel: Str, phones: [Str]) {
  for phone in phones { Peers.answering.add((channel, phone)) }
}

// Says where each message went, in order.
fn tries() -> List<Text> { Peers.sent.map(sent => "{sent.channel} {sent.to}") }

fn refused(problem: Str) -> CommandResult {
  CommandResult { exit_code: 2, stderr: "closure-notice: {problem}\n" }
}

// ## Starting

test "--check sends nothing" {
  at_the_office(() => {
    expect run_command("notice roster --check")
      == CommandResult { stdout: "Ready for 4 children in 2 households. Nothing was sent.\n" }
    expect Peers.request_times.is_empty()
  })
}

test "bad input is refused before anything is sent" {
  at_the_office(() => {
    write_file("blank", " \n")
    write_file("nobody", `{"households": []}`)
    expect run_command("blank roster") == refused("the notice is empty")
    expect run_command("notice nobody") == refused("roster: there are no households")
    expect run_command("notice lost") == refused(`"lost": no such file or folder`)
    for option in ["--text-rate 0", "--voice-rate 1001", "--retry-wait 0s"] {
      expect run_command("notice roster {option}").exit_code == 2
    }

    expect Peers.request_times.is_empty()
  })
}

test "both services have to be set up" {
  files: [(Str, [u8])] = [("notice", "Closed."), ("roster", samples.roster_json)]
  scenarios.run(main, autostart: false, files: files, () => {
    expect run_command("notice roster") == refused("TEXT_URL: it isn't set")
  })
}

// ## Confirming

test "it goes on until each stepsibling's own parent has confirmed" {
  at_the_office(() => {
    answer("text", [maria, priya])
    answer("voice", [tom])
    expect run_command("notice roster") == CommandResult {
      stdout: "Every child is confirmed.\n",
      stderr: """
        Sending the notice for 4 children in 2 households.
        14 Elm St: Maria Lopez confirmed, which leaves 1 child there
        9 Oak Ave: Priya Shah confirmed, which leaves 0 children there
        14 Elm St: Tom Reed confirmed, which leaves 0 children there

        """,
    }

    expect tries() == ["text {maria}", "text {priya}", "voice {tom}"]
    expect 120s <= Peers.sent[2].at - Peers.sent[0].at < 122s
    expect Peers.sent[2].text
      == "School closes at noon.\nThis notice is for Ana Lopez, Ben Reed and Cleo Reed. Tom Reed, "
        + "please confirm for Ben Reed and Cleo Reed. Nobody else should confirm this message."
  })
}
