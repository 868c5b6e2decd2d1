// These tests run the real main against fake services, on a simulated network and clock.
import server/scenarios {
  CommandResult, HostProcess, Peers, peer_address, run_command, set_peer, start_command, wait,
  write_file,
}
import ./fakes { FakeServices }
import ./samples { maria, maria_at_work, priya, tom }

with scenarios, Peers = FakeServices {}

fn at_the_office(story: fn()) {
  settings: [Str] = [
    "TEXT_URL={peer_address("text")}",
    "TEXT_TOKEN=text-token",
    "VOICE_URL={peer_address("voice")}",
    "VOICE_TOKEN=voice-token",
  ]
  files: [(Str, [u8])] = [("notice", "School closes at noon.\n"), ("roster", samples.roster_json)]
  scenarios.run(main, autostart: false, settings: settings, files: files, story)
}

fn answer(channel: Str, phones: [Str]) {
  for phone in phones { Peers.answering.add((channel, phone)) }
}

// Says where each message went, in order.
fn tries() -> List<Text> { Peers.sent.map(sent => "{sent.channel} {sent.to}") }

// Presses Ctrl-C, and returns the names in the report.
fn stop(process: HostProcess) -> List<Text> {
  process.signal(:int)
  expect process.wait_for_exit(1s) == 1
  process.stdout().lines()[1..].map(line => line.cut_text(" (").0)
}

fn refused(problem: Str) -> CommandResult {
  CommandResult { exit_code: 2, stderr: "closure-notice: {problem}\n" }
}

// ## Starting

test "--check sends nothing" {
  at_the_office(() => {
    expect run_command("notice roster --check")
      == CommandResult { stdout: "Ready for 4 children in 2 households. Nothing was sent.\n" }
    expect Peers.request_times.is_empty()
  })
}

test "bad input is refused before anything is sent" {
  at_the_office(() => {
    write_file("blank", " \n")
    write_file("nobody", `{"households": []}`)
    expect run_command("blank roster") == refused("the notice is empty")
    expect run_command("notice nobody") == refused("roster: there are no households")
    expect run_command("notice lost") == refused(`"lost": no such file or folder`)
    for option in ["--text-rate 0", "--voice-rate 1001", "--retry-wait 0s"] {
      expect run_command("notice roster {option}").exit_code == 2
    }

    expect Peers.request_times.is_empty()
  })
}

test "both services have to be set up" {
  files: [(Str, [u8])] = [("notice", "Closed."), ("roster", samples.roster_json)]
  scenarios.run(main, autostart: false, files: files, () => {
    expect run_command("notice roster") == refused("TEXT_URL: it isn't set")
  })
}

// ## Confirming

test "it goes on until each stepsibling's own parent has confirmed" {
  at_the_office(() => {
    answer("text", [maria, priya])
    answer("voice", [tom])
    expect run_command("notice roster") == CommandResult {
      stdout: "Every child is confirmed.\n",
      stderr: """
        Sending the notice for 4 children in 2 households.
        14 Elm St: Maria Lopez confirmed, which leaves 1 child there
        9 Oak Ave: Priya Shah confirmed, which leaves 0 children there
        14 Elm St: Tom Reed confirmed, which leaves 0 children there

        """,
    }

    expect tries() == ["text {maria}", "text {priya}", "voice {tom}"]
    expect 120s <= Peers.sent[2].at - Peers.sent[0].at < 122s
    expect Peers.sent[2].text
      == "School closes at noon.\nThis notice is for Ana Lopez, Ben Reed and Cleo Reed. Tom Reed, "
        + "please confirm for Ben Reed and Cleo Reed. Nobody else should confirm this message."
  })
}

test "receipts don't end the retries, which go through both channels and every number" {
  at_the_office(() => {
    answer("text", [priya])
    process = start_command("notice roster --retry-wait 20s")
    wait(140s)
    expect stop(process) == ["Ana Lopez", "Ben Reed", "Cleo Reed"]
    expect tries() == [
      "text {maria}",
      "text {priya}",
      "voice {maria}",
      "text {tom}",
      "voice {tom}",
      "text {maria_at_work}",
      "voice {maria_at_work}",
      "text {maria}",
    ]
  })
}

test "a message that a neighbor confirms, or one of an earlier run, confirms nobody" {
  at_the_office(() => {
    earlier = start_command("notice roster")
    wait(3s)
    _ = stop(earlier)

    process = start_command("notice roster")
    wait(3s)
    (old_message, message) = (Peers.sent[1], Peers.sent[3])
    Peers.report(message, "confirmed", "+15555550199")
    Peers.report(fakes.Sent { ..old_message, run: message.run }, "confirmed", priya)
    wait(20s)
    expect stop(process).has("Dev Shah")
  })
}

// ## Stopping

test "a stop lists the unconfirmed children at once, even while requests hang" {
  at_the_office(() => {
    answer("text", [maria])
    process = start_command("notice roster")
    wait(10s)
    set_peer("text", :stall)
    set_peer("voice", :stall)
    wait(8s)
    process.signal(each(:int, :term, :hup))
    expect process.wait_for_exit(1s) == 1
    expect process.stdout() == """
      Stopped with 2 children still unconfirmed:
      Ben Reed (14 Elm St): Tom Reed +15555550103
      Dev Shah (9 Oak Ave): Priya Shah +15555550104

      """
    expect not process.stderr().contains("failed")
  })
}

test "if standard output has gone, the list goes to standard error" {
  at_the_office(() => {
    process = start_command("notice roster")
    wait(3s)
    process.close_output()
    process.signal(:int)
    expect process.wait_for_exit(1s) == 3
    expect process.stderr().contains("Dev Shah (9 Oak Ave)")
  })
}
