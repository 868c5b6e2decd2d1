// What --status shows.
import server/scenarios { CommandResult, Peers, read_file, run_command, start_command, wait }
import ../fakes { FakeServices }
import ../main { with_services, without_services }
import ../samples { elm, maria, oak, priya, tom }
import ./helpers/records { asking, enter, entering, make_record, recorded, status_lines }
import ./helpers/rosters { mistype }
import ./helpers/runs { answer }

with scenarios, Peers = FakeServices {}

test "the office's entries show in the status, which follows a corrected roster" {
  without_services(() => {
    mistype([(`, "+15555550102"`, ""), (priya, "555-0104")])
    make_record()
    enter("Maria Lopez", elm)
    before = read_file("today")
    expect run_command(asking) == CommandResult {
      exit_code: 1,
      stdout: """
        Unconfirmed: 2
        Ben Reed (14 Elm St): Tom Reed +15555550103 (0 sent)
        Dev Shah (9 Oak Ave): no number to call (0 sent)
        Confirmed: 2
        Ana Lopez (14 Elm St): Maria Lopez, by office
        Cleo Reed (14 Elm St): Maria Lopez, by office

        """,
    }

    expect read_file("today") == before
    expect run_command(entering("Priya Shah", oak)).stdout == "Confirmed for Dev Shah.\n"

    // Ana is now Tom's to answer for, and Maria has a child who wasn't there when she confirmed.
    eli = `{"name": "Eli Lopez", "guardians": ["Maria Lopez"]}`
    mistype([
      (`, "+15555550102"`, ""),
      (priya, "555-0104"),
      (`["Maria Lopez"]`, `["Tom Reed"]`),
      (`"Maria Lopez", "Tom Reed"]}`, `"Maria Lopez", "Tom Reed"]}, ` + eli),
    ])
    expect run_command(asking) == CommandResult {
      exit_code: 1,
      stdout: """
        Unconfirmed: 3
        Ana Lopez (14 Elm St): Tom Reed +15555550103 (0 sent)
        Ben Reed (14 Elm St): Tom Reed +15555550103 (0 sent)
        Eli Lopez (14 Elm St): Maria Lopez +15555550101 (0 sent)
        Confirmed: 2
        Cleo Reed (14 Elm St): Maria Lopez, by office
        Dev Shah (9 Oak Ave): Priya Shah, by office

        """,
    }
  })
}

test "the status of a live run counts what may have gone out, and gives each first confirmation" {
  with_services(() => {
    Peers.landlines.add(priya)
    answer("text", [maria])
    answer("voice", [tom, priya])
    process = start_command("{recorded} --retry-wait 20s")
    wait(2s)
    expect status_lines().map(line => line.cut_last('(').1 else line)
      == ["Unconfirmed: 4", "1 sent)", "0 sent)", "1 sent)", "0 sent)", "Confirmed: 0"]

    expect process.wait_for_exit(1m) == 0
    expect run_command(asking) == CommandResult {
      stdout: """
        Unconfirmed: 0
        Confirmed: 4
        Ana Lopez (14 Elm St): Maria Lopez, by text
        Ben Reed (14 Elm St): Tom Reed, by voice
        Cleo Reed (14 Elm St): Maria Lopez, by text
        Dev Shah (9 Oak Ave): Priya Shah, by voice

        """,
    }

    // Maria's reply may have been a stranger's, but Tom's was saved for Cleo too.
    mistype([(maria, "+15555550109")])
    expect status_lines()[0] == "Unconfirmed: 1"
    expect status_lines().has("Cleo Reed (14 Elm St): Tom Reed, by voice")
  })
}
