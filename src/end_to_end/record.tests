// The record's file: making it, saving a run in it, and reading it back.
import server/scenarios {
  CommandResult, Peers, read_file, read_file_bytes, run_command, set_disk_fault, set_peer,
  start_command, wait, write_file,
}
import ../fakes { FakeServices }
import ../main { with_services, without_services }
import ../samples { elm, maria, oak, priya, tom }
import ./helpers/records {
  asking, enter, entering, expect_refusal, lost, make_record, recorded, resuming, saved,
  saved_confirmers, status_lines, withdrawing,
}
import ./helpers/rosters { enroll, lose_elm_street, mistype }
import ./helpers/runs { answer, halt, tries }

with scenarios, Peers = FakeServices {}

// ## Making and opening it

test "a new record never takes the place of a file" {
  without_services(() => {
    if each(true, false) { make_record() } else { write_file("today", "") }
    expect_refusal(each("{recorded} --prepare", recorded), "--resume")
  })
}

test "of two commands that make the same record at once, one is refused" {
  without_services(() => {
    scenarios.check_concurrent("{recorded} --prepare", "{recorded} --prepare", reads: [asking])
  })
}

test "only a record of this notice, as it's sent, can be used" {
  without_services(() => {
    command = each(entering("Tom Reed", elm), withdrawing("Tom Reed", elm), asking, resuming)
    expect_refusal(command, "no such file")
    for contents in ["", "School closes at noon.\n", "\{}\n"] {
      write_file("today", contents)
      expect_refusal(command, "is no record")
    }

    scenarios.remove_file("today")
    make_record()
    write_file("notice", "School closes at ten.\n")
    expect_refusal(command, "for another notice")
    write_file("notice", "\u{feff}  School closes at noon.")
    expect not run_command(command).stderr.contains("record")
  })
}

test "a run that can't start makes no record" {
  without_services(() => expect_refusal(recorded, "TEXT_URL"))
}

// ## Saving a run

test "a run with a record sends as any other, and saves each message and confirmation" {
  with_services(() => {
    answer("text", [maria, priya])
    answer("voice", [tom])
    expect run_command(recorded).stdout == "Every child is confirmed.\n"

    // The two texts are under way at once, so either may arrive first.
    expect tries().sorted() == ["text {maria}", "text {priya}", "voice {tom}"]
    expect saved().attempts.keys() == Peers.sent.map(sent => sent.id).sorted()
    expect saved().attempts.all((_, attempt) => attempt.ending?.0 == :sent)
    expect saved_confirmers().sorted() == ["Maria Lopez", "Priya Shah", "Tom Reed"]
  })
}

test "a message is in the record before its service answers" {
  with_services(() => {
    set_peer("text", :stall)
    process = start_command(recorded)
    wait(2s)
    process.signal(:kill)
    expect saved().attempts.values().map(attempt => attempt.ask.contact.phone) == [maria, priya]
  })
}

test "a disk that fails or hangs is logged once, holds nobody up, and gets everything later" {
  with_services(() => {
    answer("text", enroll(50))
    process = start_command(recorded)
    wait(500ms)
    set_disk_fault(each(:full, :error, :stalled("today")))
    wait(9s)
    expect Peers.sent.size == 50 and process.stderr().count("Saving failed") == 1
    expect not process.stderr().cut_text("Saving failed").0.contains("confirmed")

    set_disk_fault(:ok)
    expect process.wait_for_exit(1m) == 0 and process.stderr().contains("Saving works again")
    expect saved().attempts.size == 50 and saved().confirmations.size == 50
  })
}

test "a disk that never recovers doesn't keep the run from ending" {
  with_services(() => {
    answer("text", enroll(3))
    process = start_command(recorded)
    wait(500ms)
    set_disk_fault(each(:full, :stalled("today")))
    expect process.wait_for_exit(10s) == 0 and process.stderr().contains("Saving failed")
    set_disk_fault(:ok)
  })
}

test "a run neither heeds nor adds to another record that takes its record's name" {
  with_services(() => {
    process = start_command("{recorded} --retry-wait 10s")
    wait(2s)
    scenarios.remove_file("today")
    make_record()
    enter("Priya Shah", oak)
    wait(12s)
    process.signal(:int)
    expect process.wait_for_exit(3s) == 1 and process.stdout().contains("Dev Shah")
    expect process.stderr().contains("Saving failed") and saved().attempts.is_empty()
    expect process.stderr().count("aren't being heeded") == 1
  })
}

test "a confirmation that was logged outlives any kill or power cut, unless saving failed" {
  with_services(() => {
    answer("text", [maria, priya])
    make_record()
    process = start_command("{resuming} --text-rate 1 --voice-rate 1")
    wait(500ms)
    simulate(() => wait(8s))
    scenarios.power_loss()

    (log, shown) = (process.stderr().cut_text("Saving failed").0, run_command(asking).stdout)
    for guardian in ["Maria Lopez", "Priya Shah"] {
      expect not log.contains("{guardian} confirmed") or shown.contains("{guardian}, by text")
    }

    if not process.stderr().contains("Saving failed") {
      expect Peers.sent.all(sent => saved().attempts.has(sent.id))
    }
  })
}

// ## Damage

test "a line that a kill cut short is reported, and spoils no other" {
  without_services(() => {
    make_record()
    enter("Maria Lopez", elm)
    enter("Tom Reed", elm)
    contents = read_file("today") else ""
    write_file("today", contents[..contents.size - 20])
    enter("Priya Shah", oak)
    expect saved_confirmers() == ["Maria Lopez", "Priya Shah"]
    expect run_command(asking).stderr == "closure-notice: skipped 1 unreadable line of the record\n"
  })
}

test "a record that's cut short anywhere after its first line can be resumed" (lost: u8) {
  with_services(() => {
    answer("text", [maria, priya])
    first = start_command(recorded)
    wait(7s)
    halt(first, :kill)
    contents = read_file_bytes("today") else []
    write_file("today", contents[..contents.size - 4 * Int(lost)])

    for channel in ["text", "voice"] { answer(channel, [maria, tom, priya]) }
    expect start_command("{resuming} --retry-wait 1s").wait_for_exit(3m) == 0
    expect status_lines()[0] == "Unconfirmed: 0"
  })
}

// ## Records that an earlier build wrote

// A run that was killed while it called Tom.
const killed_run = """
  \{"closure_notice_record":"2026-02-03T16:00:00Z","run":"r1","notice":"School closes at noon."}
  \{"kind":"started","at":"2026-02-03T16:00:00Z","retry_wait_seconds":120}
  \{"kind":"message","at":"2026-02-03T16:00:01Z","id":"r1-1","household":"14 Elm St","contact":\{"guardian":"Maria Lopez","phone":"+15555550101"},"channel":"text","children":["Ana Lopez","Cleo Reed"]}
  \{"kind":"message","at":"2026-02-03T16:00:01Z","id":"r1-2","household":"9 Oak Ave","contact":\{"guardian":"Priya Shah","phone":"+15555550104"},"channel":"text","children":["Dev Shah"]}
  \{"kind":"outcome","at":"2026-02-03T16:00:02Z","id":"r1-1","fate":"sent"}
  \{"kind":"outcome","at":"2026-02-03T16:00:02Z","id":"r1-2","fate":"unsent"}
  \{"kind":"message","at":"2026-02-03T16:00:12Z","id":"r1-3","household":"9 Oak Ave","contact":\{"guardian":"Priya Shah","phone":"+15555550104"},"channel":"voice","children":["Dev Shah"]}
  \{"kind":"outcome","at":"2026-02-03T16:00:13Z","id":"r1-3","fate":"sent"}
  \{"kind":"confirmed","at":"2026-02-03T16:00:16Z","household":"14 Elm St","guardian":"Maria Lopez","children":["Ana Lopez","Cleo Reed"],"by":\{"reply":["text","+15555550101"]}}
  \{"kind":"polled","at":"2026-02-03T16:00:16Z","channel":"text","cursor":"1"}
  \{"kind":"message","at":"2026-02-03T16:02:02Z","id":"r1-4","household":"14 Elm St","contact":\{"guardian":"Tom Reed","phone":"+15555550103"},"channel":"voice","children":["Ben Reed","Cleo Reed"]}

  """

const killed_run_status = """
  Unconfirmed: 2
  Ben Reed (14 Elm St): Tom Reed +15555550103 (1 sent)
  Dev Shah (9 Oak Ave): Priya Shah +15555550104 (1 sent)
  Confirmed: 2
  Ana Lopez (14 Elm St): Maria Lopez, by text
  Cleo Reed (14 Elm St): Maria Lopez, by text

  """

test "a killed run's record gives its status, under the roster as it is now" {
  without_services(() => {
    write_file("today", killed_run)
    expect run_command(asking) == CommandResult { exit_code: 1, stdout: killed_run_status }
    expect_refusal(withdrawing("Maria Lopez", elm), "no entry")

    mistype([(`, "+15555550102"`, ""), (maria, "+15555550109")])
    expect run_command(asking) == CommandResult {
      exit_code: 1,
      stdout: """
        Unconfirmed: 4
        Ana Lopez (14 Elm St): Maria Lopez +15555550109 (1 sent)
        Ben Reed (14 Elm St): Tom Reed +15555550103 (1 sent)
        Cleo Reed (14 Elm St): Maria Lopez +15555550109, Tom Reed +15555550103 (2 sent)
        Dev Shah (9 Oak Ave): Priya Shah +15555550104 (1 sent)
        Confirmed: 0

        """,
    }
  })
}

test "a reply whose line the kill cut short confirms nobody" {
  without_services(() => {
    reply = `{"kind":"confirmed","at":"2026-02-03T16:02:10Z","household":"9 Oak Ave",`
      + `"guardian":"Priya Shah","children":["Dev Shah"],"by":{"reply":["voice","+1555555`
    write_file("today", killed_run + reply)
    expect run_command(asking) == CommandResult {
      exit_code: 1,
      stdout: killed_run_status,
      stderr: "closure-notice: skipped 1 unreadable line of the record\n",
    }
  })
}

test "a prepared record takes an entry, is resumed, and has the entry taken back" {
  without_services(() => {
    write_file("today", "{killed_run.lines()[0]}\n")
    mistype([(`["Maria Lopez"]`, `["Maria Lopez", "Tom Reed"]`), (priya, "555-0104")])
    expect run_command(entering("Tom Reed", elm))
      == CommandResult { stdout: "Confirmed for Ana Lopez, Ben Reed and Cleo Reed.\n" }

    resumed = run_command(resuming)
    expect resumed.exit_code == 1 and resumed.stderr.contains("555-0104")
    expect resumed.stdout
      == "Stopped with 1 child still unconfirmed:\nDev Shah (9 Oak Ave): no number to call\n"
    expect_refusal("{resuming} --status", "--record")

    lose_elm_street()
    expect run_command(withdrawing("Tom Reed", elm)) == CommandResult {
      stdout: "Took back Tom Reed's entry for Ana Lopez, Ben Reed and Cleo Reed.\n",
    }
  })
}
