// A roster that's changed between one command and the next.
import server/scenarios { CommandResult, Peers, run_command, start_command, wait }
import ../fakes { FakeServices }
import ../main { with_services, without_services }
import ../samples { elm, oak, priya, tom }
import ./helpers/records {
  asking, enter, lost, make_record, recorded, resuming, status_lines, take_back,
}
import ./helpers/rosters { lose_elm_street, mistype, restore_sample }
import ./helpers/runs { answer, halt, stop, tries }

with scenarios, Peers = FakeServices {}

test "a corrected number is tried next, and a reply from the old one no longer counts" {
  with_services(() => {
    mistype([(priya, "+15555550199")])
    first = start_command(recorded)
    wait(3s)
    halt(first, :ctrl_c)
    for sent in copy Peers.sent { Peers.report(sent, "confirmed", sent.to) }

    restore_sample()
    second = start_command(resuming)
    wait(125s)
    expect stop(second) == ["Ben Reed", "Dev Shah"]
    expect tries()[2..].sorted() == ["voice {tom}", "voice {priya}"]
    expect second.stderr().contains("ignored Priya Shah's confirmation from +15555550199")
  })
}

test "a reply is kept for a household that the roster lacks for a while" {
  with_services(() => {
    first = start_command(recorded)
    wait(2s)
    halt(first, :ctrl_c)
    for sent in copy Peers.sent { Peers.report(sent, "confirmed", sent.to) }

    mistype([(oak, "9 Oak Av")])
    second = start_command(resuming)
    wait(3s)
    expect stop(second) == ["Ben Reed", "Dev Shah"]
    restore_sample()
    expect status_lines().has("Dev Shah (9 Oak Ave): Priya Shah, by text")
  })
}

// ## Children whom the roster has lost

test "the children whom a stopped run asked for are warned of if the roster loses them" {
  with_services(() => {
    is_anyone_left = each(false, true)
    if not is_anyone_left { answer("text", [priya]) }
    first = start_command(recorded)
    wait(7s)
    halt(first, :ctrl_c)
    lose_elm_street()

    // Tom hasn't been tried yet, so the record doesn't name Ben.
    warnings = lost("Ana Lopez", elm) + lost("Cleo Reed", elm)
    expect run_command(asking).stderr == warnings
    if is_anyone_left {
      second = start_command(resuming)
      wait(2s)
      expect stop(second) == ["Dev Shah"]
      expect second.stderr() == warnings + "Resuming the notice for 1 child in 1 household.\n"
    } else {
      expect run_command(resuming)
        == CommandResult { stdout: "Every child is confirmed.\n", stderr: warnings }
    }
  })
}

test "so are the children of an entry that was taken back" {
  without_services(() => {
    make_record()
    enter("Tom Reed", elm)
    take_back("Tom Reed", elm)
    enter("Priya Shah", oak)
    lose_elm_street()
    stderr = lost("Ben Reed", elm) + lost("Cleo Reed", elm)
    expect run_command(resuming) == CommandResult { stdout: "Every child is confirmed.\n", stderr }
    expect run_command(asking) == CommandResult {
      stdout: "Unconfirmed: 0\nConfirmed: 1\nDev Shah (9 Oak Ave): Priya Shah, by office\n",
      stderr,
    }
  })
}
