// Which of the services' events confirm a child.
import server/scenarios { CommandResult, Peers, run_command, start_command, wait }
import ../fakes { FakeServices }
import ../main { with_services }
import ../samples { maria, priya, tom }
import ./helpers/rosters { enroll }
import ./helpers/runs { answer, stop, tries }

with scenarios, Peers = FakeServices {}

test "it goes on until each stepsibling's own parent has confirmed" {
  with_services(() => {
    answer("text", [maria, priya])
    answer("voice", [tom])
    expect run_command("notice roster") == CommandResult {
      stdout: "Every child is confirmed.\n",
      stderr: """
        Sending the notice for 4 children in 2 households.
        14 Elm St: Maria Lopez confirmed, which leaves 1 child there
        9 Oak Ave: Priya Shah confirmed, which leaves 0 children there
        14 Elm St: Tom Reed confirmed, which leaves 0 children there

        """,
    }

    expect tries() == ["text {maria}", "text {priya}", "voice {tom}"]
    expect 120s <= Peers.sent[2].at - Peers.sent[0].at < 122s
    expect Peers.sent[2].text
      == "School closes at noon.\nThis notice is for Ana Lopez, Ben Reed and Cleo Reed. Tom Reed, "
        + "please confirm for Ben Reed and Cleo Reed. Nobody else should confirm this message."
  })
}

test "a message that a neighbor confirms, or one of an earlier run, confirms nobody" {
  with_services(() => {
    earlier = start_command("notice roster")
    wait(3s)
    _ = stop(earlier)

    process = start_command("notice roster")
    wait(3s)
    (old_message, message) = (Peers.sent[1], Peers.sent[3])
    Peers.report(message, "confirmed", "+15555550199")
    Peers.report(fakes.Sent { ..old_message, run: message.run }, "confirmed", priya)
    Peers.report(message, "confirmed", "555\n0104")
    wait(20s)
    expect stop(process).has("Dev Shah")
    expect process.stderr().lines()[1..] == [
      "9 Oak Ave: ignored a confirmation from +15555550199, since its message went to {priya}",
      "9 Oak Ave: ignored a confirmation from 555\\x0a0104, since its message went to {priya}",
    ]
  })
}

test "an event that can't be read is skipped, and the confirmations around it are heard" {
  with_services(() => {
    answer("text", [maria])
    process = start_command("notice roster")
    wait(3s)
    Peers.publish(Peers.sent[0], `{"kind": 7}`)
    Peers.report(Peers.sent[1], "confirmed", priya)
    wait(20s)
    expect stop(process) == ["Ben Reed"]
    expect process.stderr().count("text service: skipped 1 unreadable event\n") == 1
  })
}

test "a confirmation that doesn't say who it's from is logged, and confirms nobody" {
  with_services(() => {
    process = start_command("notice roster")
    wait(3s)
    sent = Peers.sent[1]
    Peers.publish(sent, `{"kind": "confirmed", "message": "#", "from": null}`.replace("#", sent.id))
    wait(20s)
    expect stop(process).size == 4
    expect process.stderr().count("text service: skipped 1 unreadable event\n") == 1
  })
}

test "every confirmation is heard before any retry, whatever the size of the pages" {
  with_services(() => {
    answer("text", enroll(30))
    Peers.page_size = each(1, 7, 1000)
    process = start_command("notice roster --text-rate 40")
    expect process.wait_for_exit(100s) == 0
    expect Peers.sent.size == 30
  })
}
