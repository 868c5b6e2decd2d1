// These tests run the real main against fake services, on a simulated network and clock.
import tasks
import time
import server/scenarios {
  CommandResult, FakeResponse, Peers, checkpoint, peer_address, read_file, read_file_bytes,
  run_command, set_disk_fault, set_peer, set_peer_deadline, start_command, wait, write_file,
}
import ./fakes { FakeServices }
import ./samples { elm, maria, maria_at_work, oak, priya, tom }
import ./end_to_end/helpers/records {
  asking, enter, entering, expect_refusal, lost, make_record, recorded, resuming, saved,
  saved_confirmers, status_lines, take_back, withdrawing,
}
import ./end_to_end/helpers/rosters {
  Child, Guardian, Household, enroll, lose_elm_street, mistype, restore_sample, write_roster,
}
import ./end_to_end/helpers/runs { Halt, answer, halt, stop, tries, tries_of }

with scenarios, Peers = FakeServices {}

// Runs the story on a machine that has the settings for both fake services.
pub fn with_services(story: fn()) {
  settings: [Str] = [
    "TEXT_URL={peer_address("text")}",
    "TEXT_TOKEN=text-token",
    "VOICE_URL={peer_address("voice")}",
    "VOICE_TOKEN=voice-token",
  ]
  for service in ["text", "voice"] { set_peer_deadline(service, 10s) }
  scenarios.run(main, autostart: false, settings: settings, files: sample_files(), story)
}

// Runs it on one that has no such settings, which only the commands that send should need.
pub fn without_services(story: fn()) {
  scenarios.run(main, autostart: false, files: sample_files(), story)
}

fn sample_files() -> List<(Str, [u8])> {
  [("notice", "School closes at noon.\n"), ("roster", samples.roster_json)]
}

// ## Making a record

test "a new record never takes the place of a file" {
  without_services(() => {
    if each(true, false) { make_record() } else { write_file("today", "") }
    expect_refusal(each("{recorded} --prepare", recorded), "--resume")
  })
}

// ## Confirming at the office

test "the office can enter a guardian's confirmation, and repeat it" {
  without_services(() => {
    make_record()
    for _ in 0..2 {
      expect run_command(entering("Maria Lopez", elm))
        == CommandResult { stdout: "Confirmed for Ana Lopez and Cleo Reed.\n" }
    }
  })
}

test "an entry that would confirm nobody is refused, by name" {
  without_services(() => {
    make_record()
    mistype([(`["Priya Shah"]`, `["Pria Shah"]`)])
    expect_refusal(entering("Tom Reed", "1 Ash Rd"), "no household 1 Ash Rd")
    expect_refusal(entering("Tom Reed", oak), "no guardian Tom Reed")
    expect_refusal(entering("Pria Shah", oak), "no guardian Pria Shah")
    expect_refusal(entering("Priya Shah", oak), "Priya Shah is authorized for no child")
  })
}

test "an entry that can't be saved is refused" {
  without_services(() => {
    make_record()
    set_disk_fault(each(:full, :error))
    expect_refusal(entering("Tom Reed", elm), "can't be saved")
  })
}

test "only a record of this notice, as it's sent, can be used" {
  without_services(() => {
    command = each(entering("Tom Reed", elm), withdrawing("Tom Reed", elm), asking, resuming)
    expect_refusal(command, "no such file")
    for contents in ["", "School closes at noon.\n", "\{}\n"] {
      write_file("today", contents)
      expect_refusal(command, "is no record")
    }

    scenarios.remove_file("today")
    make_record()
    write_file("notice", "School closes at ten.\n")
    expect_refusal(command, "for another notice")
    write_file("notice", "\u{feff}  School closes at noon.")
    expect not run_command(command).stderr.contains("record")
  })
}

// ## Saving a run

test "a run with a record sends as any other, and saves each message and confirmation" {
  with_services(() => {
    answer("text", [maria, priya])
    answer("voice", [tom])
    expect run_command(recorded).stdout == "Every child is confirmed.\n"

    // The two texts are under way at once, so either may arrive first.
    expect tries().sorted() == ["text {maria}", "text {priya}", "voice {tom}"]
    expect saved().attempts.keys() == Peers.sent.map(sent => sent.id).sorted()
    expect saved().attempts.all((_, attempt) => attempt.ending?.0 == :sent)
    expect saved_confirmers().sorted() == ["Maria Lopez", "Priya Shah", "Tom Reed"]
  })
}

test "a run that can't start makes no record" {
  without_services(() => expect_refusal(recorded, "TEXT_URL"))
}

test "a message is in the record before its service answers" {
  with_services(() => {
    set_peer("text", :stall)
    process = start_command(recorded)
    wait(2s)
    process.signal(:kill)
    expect saved().attempts.values().map(attempt => attempt.ask.contact.phone) == [maria, priya]
  })
}

test "a disk that fails or hangs is logged once, holds nobody up, and gets everything later" {
  with_services(() => {
    answer("text", enroll(50))
    process = start_command(recorded)
    wait(500ms)
    set_disk_fault(each(:full, :error, :stalled("today")))
    wait(9s)
    expect Peers.sent.size == 50 and process.stderr().count("Saving failed") == 1
    expect not process.stderr().cut_text("Saving failed").0.contains("confirmed")

    set_disk_fault(:ok)
    expect process.wait_for_exit(1m) == 0 and process.stderr().contains("Saving works again")
    expect saved().attempts.size == 50 and saved().confirmations.size == 50
  })
}

test "a disk that never recovers doesn't keep the run from ending" {
  with_services(() => {
    answer("text", enroll(3))
    process = start_command(recorded)
    wait(500ms)
    set_disk_fault(each(:full, :stalled("today")))
    expect process.wait_for_exit(10s) == 0 and process.stderr().contains("Saving failed")
    set_disk_fault(:ok)
  })
}

// ## Status

test "the office's entries show in the status, which follows a corrected roster" {
  without_services(() => {
    mistype([(`, "+15555550102"`, ""), (priya, "555-0104")])
    make_record()
    enter("Maria Lopez", elm)
    before = read_file("today")
    expect run_command(asking) == CommandResult {
      exit_code: 1,
      stdout: """
        Unconfirmed: 2
        Ben Reed (14 Elm St): Tom Reed +15555550103 (0 sent)
        Dev Shah (9 Oak Ave): no number to call (0 sent)
        Confirmed: 2
        Ana Lopez (14 Elm St): Maria Lopez, by office
        Cleo Reed (14 Elm St): Maria Lopez, by office

        """,
    }

    expect read_file("today") == before
    expect run_command(entering("Priya Shah", oak)).stdout == "Confirmed for Dev Shah.\n"

    // Ana is now Tom's to answer for, and Maria has a child who wasn't there when she confirmed.
    eli = `{"name": "Eli Lopez", "guardians": ["Maria Lopez"]}`
    mistype([
      (`, "+15555550102"`, ""),
      (priya, "555-0104"),
      (`["Maria Lopez"]`, `["Tom Reed"]`),
      (`"Maria Lopez", "Tom Reed"]}`, `"Maria Lopez", "Tom Reed"]}, ` + eli),
    ])
    expect run_command(asking) == CommandResult {
      exit_code: 1,
      stdout: """
        Unconfirmed: 3
        Ana Lopez (14 Elm St): Tom Reed +15555550103 (0 sent)
        Ben Reed (14 Elm St): Tom Reed +15555550103 (0 sent)
        Eli Lopez (14 Elm St): Maria Lopez +15555550101 (0 sent)
        Confirmed: 2
        Cleo Reed (14 Elm St): Maria Lopez, by office
        Dev Shah (9 Oak Ave): Priya Shah, by office

        """,
    }
  })
}

test "the status of a live run counts what may have gone out, and gives each first confirmation" {
  with_services(() => {
    Peers.landlines.add(priya)
    answer("text", [maria])
    answer("voice", [tom, priya])
    process = start_command("{recorded} --retry-wait 20s")
    wait(2s)
    expect status_lines().map(line => line.cut_last('(').1 else line)
      == ["Unconfirmed: 4", "1 sent)", "0 sent)", "1 sent)", "0 sent)", "Confirmed: 0"]

    expect process.wait_for_exit(1m) == 0
    expect run_command(asking) == CommandResult {
      stdout: """
        Unconfirmed: 0
        Confirmed: 4
        Ana Lopez (14 Elm St): Maria Lopez, by text
        Ben Reed (14 Elm St): Tom Reed, by voice
        Cleo Reed (14 Elm St): Maria Lopez, by text
        Dev Shah (9 Oak Ave): Priya Shah, by voice

        """,
    }

    // Maria's reply may have been a stranger's, but Tom's was saved for Cleo too.
    mistype([(maria, "+15555550109")])
    expect status_lines()[0] == "Unconfirmed: 1"
    expect status_lines().has("Cleo Reed (14 Elm St): Tom Reed, by voice")
  })
}

test "a line that a kill cut short is reported, and spoils no other" {
  without_services(() => {
    make_record()
    enter("Maria Lopez", elm)
    enter("Tom Reed", elm)
    contents = read_file("today") else ""
    write_file("today", contents[..contents.size - 20])
    enter("Priya Shah", oak)
    expect saved_confirmers() == ["Maria Lopez", "Priya Shah"]
    expect run_command(asking).stderr == "closure-notice: skipped 1 unreadable line of the record\n"
  })
}

test "of two commands that make the same record at once, one is refused" {
  without_services(() => {
    scenarios.check_concurrent("{recorded} --prepare", "{recorded} --prepare", reads: [asking])
  })
}

test "two clerks at once lose nothing, and a status sees all of an entry or none" {
  without_services(() => {
    make_record()
    other = each(entering("Tom Reed", elm), asking)
    scenarios.check_concurrent(entering("Maria Lopez", elm), other, reads: [asking], busy: ["busy"])
  })
}

test "an entry is saved whole or not at all, whatever fails" {
  without_services(() => {
    make_record()
    enter("Priya Shah", oak)
    scenarios.check_all_or_nothing(entering("Tom Reed", elm), reads: [asking])
  })
}

// ## Entries during a run

test "a live run heeds several clerks at once within 2 s, even while its requests hang" {
  with_services(() => {
    mistype([(priya, "555-0104")])
    if each(false, true) { set_peer("text", :stall) }
    process = start_command(recorded)
    wait(2s)
    clerks = [("Maria Lopez", elm), ("Tom Reed", elm), ("Priya Shah", oak)]
    tasks.each_index(clerks.size, at => enter(clerks[at].0, clerks[at].1))
    wait(2s)
    expect process.stdout() == "Every child is confirmed.\n" and process.wait_for_exit(12s) == 0
    expect process.stderr().count("confirmed at the office") == 3
    expect saved().confirmations.size == 3 and saved().unreadable_lines == 0
  })
}

test "a busy run on a slow disk still lets a clerk in, and heeds the entry" {
  with_services(() => {
    phones = enroll(300)
    set_peer("text", :slow(130ms))
    process = start_command("{recorded} --text-rate 20")
    wait(500ms)
    set_disk_fault(:slow(300ms))
    wait(4s)
    expect start_command(entering("g", phones[0])).wait_for_exit(3s) == 0
    wait(2s)
    expect process.stderr().contains("confirmed at the office")
    process.signal(:kill)
  })
}

test "a household that has confirmed at the office is left alone" {
  with_services(() => {
    process = start_command("{recorded} --retry-wait 10s")
    wait(9s)
    enter("Priya Shah", oak)
    wait(30s)
    expect stop(process) == ["Ana Lopez", "Ben Reed", "Cleo Reed"]
    expect Peers.sent.count(sent => sent.to == priya) == 1
  })
}

test "a run neither heeds nor adds to another record that takes its record's name" {
  with_services(() => {
    process = start_command("{recorded} --retry-wait 10s")
    wait(2s)
    scenarios.remove_file("today")
    make_record()
    enter("Priya Shah", oak)
    wait(12s)
    process.signal(:int)
    expect process.wait_for_exit(3s) == 1 and process.stdout().contains("Dev Shah")
    expect process.stderr().contains("Saving failed") and saved().attempts.is_empty()
    expect process.stderr().count("aren't being heeded") == 1
  })
}

// ## Resuming

test "a resumed run leaves the confirmed alone, and keeps each household's wait and turn" {
  with_services(() => {
    answer("text", [priya])
    first = start_command("{recorded} --retry-wait 60s")
    wait(130s)
    halt(first, each(Halt.all))
    second = start_command("{resuming} --retry-wait 20s")
    wait(85s)
    expect stop(second) == ["Ana Lopez", "Ben Reed", "Cleo Reed"]
    expect tries()[2..] == ["voice {maria}", "text {tom}", "voice {tom}", "text {maria_at_work}"]
    expect 60s <= Peers.sent[4].at - Peers.sent[3].at < 61100ms
    expect 20s <= Peers.sent[5].at - Peers.sent[4].at < 21100ms
  })
}

test "a corrected number is tried next, and a reply from the old one no longer counts" {
  with_services(() => {
    mistype([(priya, "+15555550199")])
    first = start_command(recorded)
    wait(3s)
    halt(first, :ctrl_c)
    for sent in copy Peers.sent { Peers.report(sent, "confirmed", sent.to) }

    restore_sample()
    second = start_command(resuming)
    wait(125s)
    expect stop(second) == ["Ben Reed", "Dev Shah"]
    expect tries()[2..].sorted() == ["voice {tom}", "voice {priya}"]
    expect second.stderr().contains("ignored Priya Shah's confirmation from +15555550199")
  })
}

test "a prepared record is resumed at once, without those who confirmed at the office" {
  with_services(() => {
    make_record()
    enter("Priya Shah", oak)
    process = start_command(resuming)
    wait(1100ms)
    expect tries() == ["text {maria}"] and stop(process).size == 3
  })
}

test "with nobody left to contact, a resumed run only reports" {
  without_services(() => {
    mistype([(priya, "555-0104")])
    make_record()
    for guardian in ["Maria Lopez", "Tom Reed"] { enter(guardian, elm) }
    result = run_command(resuming)
    expect result.exit_code == 1
      and result.stdout
        == "Stopped with 1 child still unconfirmed:\nDev Shah (9 Oak Ave): no number to call\n"

    enter("Priya Shah", oak)
    result_after = run_command(resuming)
    expect result_after.exit_code == 0 and result_after.stdout == "Every child is confirmed.\n"
    expect run_command("notice roster --check").stdout.contains("Dev Shah")
  })
}

test "a record has one sender at a time, until that one has exited" {
  with_services(() => {
    is_prepared = each(false, true)
    if is_prepared { make_record() }
    set_peer("text", :stall)
    first = start_command(if is_prepared { resuming } else { recorded })
    wait(2s)
    expect_refusal(resuming, "in use")
    first.signal(:int)
    wait(5s)
    expect_refusal(resuming, "in use")
    expect first.wait_for_exit(7s) == 1
  })
}

test "a resumed run that can't save its start sends nothing" {
  with_services(() => {
    make_record()
    set_disk_fault(:full)
    expect_refusal(resuming, "can't be saved")
  })
}

// ## An earlier day's record

test "an old record can't be resumed, though its status can be shown" {
  without_services(() => {
    _ = enroll(1)
    write_file(
      "today",
      """
        \{"closure_notice_record":"2026-02-03T16:43:47.130652Z","run":"ad8c2f3a","notice":"School closes at noon."}
        \{"kind":"confirmed","at":"2026-02-03T16:43:47.133790Z","household":"+15555550000","guardian":"g","children":["c"],"by":"office"}

        """,
    )
    scenarios.move_clock(
      (time.parse("2026-02-04T11:00:00Z") else panic("it's a date")) - Clock.now()
    )
    expect_refusal(resuming, "2026-02-03 at 16:43 UTC, over 18 hours ago: name a new file")
    expect run_command(asking)
      == CommandResult { stdout: "Unconfirmed: 0\nConfirmed: 1\nc (+15555550000): g, by office\n" }
  })
}

test "a run that's under way has no such limit" {
  with_services(() => {
    process = start_command("{recorded} --retry-wait 10s")
    wait(2s)
    scenarios.move_clock(19h)
    enter("Priya Shah", oak)
    wait(12s)
    expect tries()[2..] == ["voice {maria}"] and stop(process).size == 3
  })
}

table Lapse | length: Duration {
  hours     | 9h - 1m
  minutes   | 3m
  days      | 48h
  set_back  | 0s - 7h
}

type Errand = pass(Lapse) | resume | enter | take_back
type Errands = List<Errand> where it.size <= 8

test "a record can be resumed for just 18 hours from its first message or entry, and used after" (
  errands: Errands,
) {
  with_services(() => {
    phone = enroll(1)[0]
    make_record()

    // The date is how far the clock has been moved. What the commands take adds under a minute.
    var date = 0s, first: Duration? = none, is_entered = false
    for errand in errands + [Errand.resume] {
      match errand {
        :pass(lapse) => {
          scenarios.move_clock(lapse.length)
          date += lapse.length
        }
        :resume => if first is some(began) and date - began > 18h {
          before = read_file("today")
          process = start_command(resuming)
          expect process.wait_for_exit(1s) == 2 and process.stderr().contains("name a new file")
          expect process.stdout() == "" and read_file("today") == before
          expect run_command(asking).exit_code == if is_entered { 0 } else { 1 }
        } else if is_entered {
          expect run_command(resuming).exit_code == 0
        } else {
          process = start_command(resuming)
          wait(2s)
          expect stop(process) == ["c"]
          first = first else date
        }
        :enter => {
          enter("g", phone)
          (first, is_entered) = (first else date, true)
        }
        :take_back => if replace(edit is_entered, false) { take_back("g", phone) }
      }
    }
  })
}

// ## Replies that were made while nothing ran

test "they're all read before anybody is retried, however many runs ago they were asked for" {
  with_services(() => {
    phones = enroll(30)
    how = each(Halt.all)
    for command in ["{recorded} --retry-wait 10m", resuming] {
      process = start_command(command)
      wait(2500ms)
      halt(process, how)
    }

    texted = Peers.sent.size
    for sent in copy Peers.sent { Peers.report(sent, "confirmed", sent.to) }
    answer("text", phones)
    wait(20m)
    expect start_command(resuming).wait_for_exit(30s) == 0
    expect texted >= 20 and Peers.sent.map(sent => sent.to).sorted() == phones
  })
}

test "a service that can't be read holds retries for 15 s at most, and first notices not at all" {
  with_services(() => {
    _ = enroll(1)
    first = start_command("{recorded} --retry-wait 1s")
    wait(1500ms)
    halt(first, :ctrl_c)
    phones = enroll(2)
    Peers.poll_failure = FakeResponse { status: 401 }
    second = start_command(resuming)
    wait(14s)
    expect tries() == ["text {phones[0]}", "text {phones[1]}"]
    wait(1s)
    expect tries()[2..] == ["voice {phones[0]}"]
    _ = stop(second)
  })
}

test "reading goes on from where it left off, unless a line is lost, and then retries follow" {
  with_services(() => {
    answer("text", [priya])
    first = start_command("{recorded} --retry-wait 10s")
    wait(7s)
    halt(first, :ctrl_c)
    wait(10s)
    is_damaged = each(false, true)
    if is_damaged {
      write_file("today", (read_file("today") else "").replace("confirmed", ""))
    }

    since = checkpoint()
    second = start_command(resuming)
    wait(2200ms)
    expect stop(second) == ["Ana Lopez", "Ben Reed", "Cleo Reed"]
    expect since.outgoing_calls("")[0].text
      .contains(if is_damaged { "after=0 " } else { "after=3 " })
    expect tries()[2..] == ["voice {maria}"]
  })
}

test "a reply is kept for a household that the roster lacks for a while" {
  with_services(() => {
    first = start_command(recorded)
    wait(2s)
    halt(first, :ctrl_c)
    for sent in copy Peers.sent { Peers.report(sent, "confirmed", sent.to) }

    mistype([(oak, "9 Oak Av")])
    second = start_command(resuming)
    wait(3s)
    expect stop(second) == ["Ben Reed", "Dev Shah"]
    restore_sample()
    expect status_lines().has("Dev Shah (9 Oak Ave): Priya Shah, by text")
  })
}

// ## Taking back an entry

test "an entry can be taken back once, and then entered again" {
  without_services(() => {
    mistype([(`, "+15555550102"`, ""), (priya, "555-0104")])
    make_record()
    enter("Maria Lopez", elm)
    enter("Priya Shah", oak)
    expect run_command(withdrawing("Maria Lopez", elm))
      == CommandResult { stdout: "Took back Maria Lopez's entry for Ana Lopez and Cleo Reed.\n" }
    expect run_command(asking) == CommandResult {
      exit_code: 1,
      stdout: """
        Unconfirmed: 3
        Ana Lopez (14 Elm St): Maria Lopez +15555550101 (0 sent)
        Ben Reed (14 Elm St): Tom Reed +15555550103 (0 sent)
        Cleo Reed (14 Elm St): Maria Lopez +15555550101, Tom Reed +15555550103 (0 sent)
        Confirmed: 1
        Dev Shah (9 Oak Ave): Priya Shah, by office

        """,
    }

    expect_refusal(
      withdrawing("Maria Lopez", elm),
      "Maria Lopez has no entry to take back in household {elm}",
    )
    enter("Maria Lopez", elm)
    expect run_command(asking) == CommandResult {
      exit_code: 1,
      stdout: """
        Unconfirmed: 1
        Ben Reed (14 Elm St): Tom Reed +15555550103 (0 sent)
        Confirmed: 3
        Ana Lopez (14 Elm St): Maria Lopez, by office
        Cleo Reed (14 Elm St): Maria Lopez, by office
        Dev Shah (9 Oak Ave): Priya Shah, by office

        """,
    }
  })
}

test "every repeat of an entry is taken back, whatever the roster says now or later" {
  without_services(() => {
    make_record()
    enter("Tom Reed", elm)
    mistype([(`["Maria Lopez"]`, `["Tom Reed"]`)])
    for _ in 0..2 { enter("Tom Reed", elm) }
    mistype([each((elm, "14 Elm Rd"), ("Tom Reed", "Thomas Reed"))])
    expect run_command(withdrawing("Tom Reed", elm)) == CommandResult {
      stdout: "Took back Tom Reed's entry for Ben Reed, Cleo Reed and Ana Lopez.\n",
    }

    restore_sample()
    expect status_lines()[0] == "Unconfirmed: 4"
    enter("Tom Reed", elm)
    expect run_command(withdrawing("Tom Reed", elm)).stdout
      == "Took back Tom Reed's entry for Ben Reed and Cleo Reed.\n"
  })
}

test "only that guardian's entry in that household is taken back, and never a reply" {
  with_services(() => {
    mistype([("Priya Shah", "Maria Lopez")])
    answer("text", [maria])
    process = start_command(recorded)
    wait(7s)
    halt(process, :ctrl_c)
    expect_refusal(withdrawing("Maria Lopez", elm), "no entry")

    for (guardian, id) in [("Maria Lopez", elm), ("Tom Reed", elm), ("Maria Lopez", oak)] {
      enter(guardian, id)
    }

    take_back("Maria Lopez", elm)
    expect status_lines()[2..] == [
      "Ana Lopez (14 Elm St): Maria Lopez, by text",
      "Ben Reed (14 Elm St): Tom Reed, by office",
      "Cleo Reed (14 Elm St): Maria Lopez, by text",
      "Dev Shah (9 Oak Ave): Maria Lopez, by office",
    ]
  })
}

test "the record still shows the entry, and when it was taken back" {
  without_services(() => {
    make_record()
    enter("Priya Shah", oak)
    before = read_file("today") else ""
    wait(1m)
    asked = Clock.now()
    take_back("Priya Shah", oak)
    added = (read_file("today") else "").strip_prefix(before) else panic("it's only added to")
    (at, rest) = added.trim_prefix(`{"kind":"withdrawn","at":"`).cut('"')
    expect time.parse(at) is some(moment) and asked <= moment <= Clock.now()
    expect rest == `,"household":"9 Oak Ave","guardian":"Priya Shah"}` + "\n"
  })
}

test "a withdrawal is refused if there's no such entry, or for its files, or if it can't be saved" {
  without_services(() => {
    make_record()
    enter("Tom Reed", elm)
    for (guardian, id) in [
      ("Maria Lopez", elm),
      ("Tom Reed", oak),
      ("Nobody", "1 Ash Rd"),
      ("", ""),
    ] {
      expect_refusal(
        withdrawing(guardian, id),
        "{guardian} has no entry to take back in household {id}",
      )
    }

    command = withdrawing("Tom Reed", elm)
    expect_refusal(command.replace("notice", "roster"), "looks like JSON")
    expect_refusal(command.replace("roster", "notice"), "roster: ")
    set_disk_fault(each(:full, :error))
    expect_refusal(command, "can't be saved")
  })
}

test "a withdrawal and another clerk's command act as if one came first" {
  without_services(() => {
    make_record()
    enter("Tom Reed", elm)
    mistype([(`["Maria Lopez"]`, `["Tom Reed"]`)])  // So a second entry has another child.
    command = withdrawing("Tom Reed", elm)
    other = each(command, entering("Tom Reed", elm), asking)
    scenarios.check_concurrent(command, other, reads: [asking], busy: ["busy"])
  })
}

test "a withdrawal is saved whole or not at all, and outlives a power cut once it's reported" {
  without_services(() => {
    make_record()
    enter("Priya Shah", oak)
    enter("Tom Reed", elm)
    scenarios.check_all_or_nothing(withdrawing("Tom Reed", elm), reads: [asking])
  })
}

// ## Taking back an entry during a run

test "a live run heeds a withdrawal within 2 s, logs it, and tries the family again" {
  with_services(() => {
    is_entered_first = each(false, true)
    make_record()
    if is_entered_first { enter("Priya Shah", oak) }
    process = start_command("{resuming} --retry-wait 10s")
    wait(2s)
    if not is_entered_first { enter("Priya Shah", oak) }
    wait(15s)
    before = tries_of(priya).size
    take_back("Priya Shah", oak)
    wait(2s)
    expect process.stderr()
      .ends_with("9 Oak Ave: Priya Shah's entry was taken back, which leaves 1 child there\n")
    expect tries_of(priya)[before..].map(sent => sent.channel)
      == [if is_entered_first { "text" } else { "voice" }]
    expect stop(process).has("Dev Shah")
  })
}

test "a family whose entry is taken back still has its time to answer, in this run or the next" {
  with_services(() => {
    var process = start_command("{recorded} --retry-wait 60s")
    wait(2s)
    enter("Priya Shah", oak)
    wait(2s)
    how: Halt? = each(none, :ctrl_c, :kill)
    take_back("Priya Shah", oak)
    if how is some(ending) {
      halt(process, ending)
      process = start_command(resuming)
    }

    wait(60s)
    expect stop(process).has("Dev Shah")
    [first, second] = tries_of(priya) else panic("she's tried twice")
    expect 60s <= second.at - first.at < 61100ms
  })
}

test "a family whose entry is taken back goes to the front of a long line, once" {
  with_services(() => {
    phone = enroll(300)[0]
    options = "--text-rate 1 --voice-rate 1 --retry-wait 1s"
    var process = start_command("{recorded} {options}")
    wait(1500ms)
    enter("g", phone)
    wait(40s)
    is_live = each(true, false)
    if not is_live { halt(process, :ctrl_c) }
    expect tries_of(phone).size == 1

    take_back("g", phone)
    if not is_live {
      Peers.page_size = 100
      process = start_command("{resuming} {options}")
    }

    wait(2500ms)  // A poll may be the first request.
    expect tries_of(phone).size == 2

    halt(process, :ctrl_c)
    process = start_command("{resuming} {options}")
    wait(8s)
    expect tries_of(phone).size == 2
    _ = stop(process)
  })
}

test "a family that replied after a mistaken entry is left alone when it's taken back" {
  with_services(() => {
    process = start_command("{recorded} --retry-wait 10s")
    wait(2s)
    enter("Priya Shah", oak)
    wait(1s)
    Peers.report(tries_of(priya)[0], "confirmed", priya)
    wait(5s)
    take_back("Priya Shah", oak)
    wait(30s)
    expect process.stderr().contains("taken back, which leaves 0 children there")
    expect not stop(process).has("Dev Shah") and tries_of(priya).size == 1
  })
}

test "a run that a mistaken entry ended is resumed for that family alone" {
  with_services(() => {
    first = start_command("{recorded} --retry-wait 10s")
    wait(2s)
    for guardian in ["Maria Lopez", "Tom Reed"] { enter(guardian, elm) }
    enter("Priya Shah", oak)
    expect first.wait_for_exit(2s) == 0
    wait(1m)
    take_back("Priya Shah", oak)
    answer("voice", [priya])
    second = start_command(resuming)
    wait(2200ms)
    expect tries()[2..] == ["voice {priya}"] and second.wait_for_exit(10s) == 0
  })
}

test "a live run follows entries and withdrawals that come close together, in their order" {
  with_services(() => {
    process = start_command(recorded)
    wait(2s)
    if each(false, true) {
      enter("Priya Shah", oak)
      wait(2s)
    }

    enter("Priya Shah", oak)
    take_back("Priya Shah", oak)
    is_entered_again = each(false, true)
    if is_entered_again { enter("Priya Shah", oak) }
    wait(2s)
    expect stop(process).has("Dev Shah") != is_entered_again
    expect process.stderr().count("taken back") == 1
  })
}

test "a withdrawal is logged with what it left, counting an entry that was saved just before it" {
  with_services(() => {
    mistype([(`["Maria Lopez"]`, `["Maria Lopez", "Tom Reed"]`)])
    process = start_command(recorded)
    wait(2s)
    enter("Maria Lopez", elm)
    wait(2s)
    enter("Tom Reed", elm)
    take_back("Maria Lopez", elm)
    wait(2s)
    expect process.stderr().lines()[1..] == [
      "14 Elm St: Maria Lopez confirmed at the office, which leaves 1 child there",
      "14 Elm St: Tom Reed confirmed at the office, which leaves 0 children there",
      "14 Elm St: Maria Lopez's entry was taken back, which leaves 0 children there",
    ]
    expect stop(process) == ["Dev Shah"]
  })
}

// The guardian's entry is made, or taken back if it stands.
data Visit { is_tom: Bool, follows_at_once: Bool }
type Visits = List<Visit> where it.size <= 8

test "however close together the office's changes are, the log gives them in the order saved" (
  visits: Visits,
) {
  with_services(() => {
    process = start_command(recorded)
    wait(2s)
    var entered = List<Text>(), expected = List<Text>()
    for visit in visits {
      if not visit.follows_at_once { wait(1s) }
      guardian = if visit.is_tom { "Tom Reed" } else { "Maria Lopez" }
      deed = if entered.has(guardian) {
        take_back(guardian, elm)
        entered.retain(each => each != guardian)
        "'s entry was taken back"
      } else {
        enter(guardian, elm)
        entered.push(guardian)
        " confirmed at the office"
      }

      left = ["3 children", "1 child", "0 children"][entered.size]
      expected.push("{elm}: {guardian}{deed}, which leaves {left} there")
    }

    _ = stop(process)
    expect process.stderr().lines()[1..].join("\n") == expected.join("\n")
  })
}

test "an entry that has been taken back by the time it's read doesn't end the run" {
  with_services(() => {
    phone = enroll(1)[0]
    process = start_command(recorded)
    wait(2200ms)
    enter("g", phone)
    take_back("g", phone)
    expect process.wait_for_exit(5s) is none and stop(process) == ["c"]
  })
}

test "a stop that comes straight after a withdrawal lists its children" {
  with_services(() => {
    process = start_command(recorded)
    wait(2s)
    enter("Priya Shah", oak)
    wait(1s + 100ms * each(0..5))
    take_back("Priya Shah", oak)
    expect stop(process).has("Dev Shah")
  })
}

test "the last reply doesn't end a run whose clerk has just been told of a withdrawal" {
  with_services(() => {
    make_record()
    enter("Priya Shah", oak)
    enter("Tom Reed", elm)
    answer("text", [maria])
    process = start_command(resuming)
    wait(each(5s, 5100ms, 5200ms))  // The first poll, at 5.25 s, brings Maria's reply.
    take_back("Priya Shah", oak)
    expect not process.stderr().contains("Maria Lopez confirmed")
    wait(3s)
    expect tries() == ["text {maria}", "text {priya}"] and stop(process) == ["Dev Shah"]
  })
}

test "a record that hangs holds up the list for a second, and the log says that it may be stale" {
  with_services(() => {
    process = start_command(recorded)
    wait(2s)
    set_disk_fault(:stalled("today"))
    process.signal(:int)
    wait(1010ms)
    expect process.stdout().starts_with("Stopped with 4") and process.stderr().contains("--status")
    expect process.wait_for_exit(3s) == 1
    set_disk_fault(:ok)
  })
}

test "a live run logs a withdrawal for a household that its roster lacks" {
  with_services(() => {
    process = start_command(recorded)
    wait(2s)
    mistype([(oak, "1 Ash Rd")])
    enter("Priya Shah", "1 Ash Rd")
    take_back("Priya Shah", "1 Ash Rd")
    wait(2s)
    expect process.stderr().contains("1 Ash Rd: Priya Shah's entry was taken back, but this run's")
    expect stop(process).size == 4
  })
}

// ## Children whom the roster has lost

test "the children whom a stopped run asked for are warned of if the roster loses them" {
  with_services(() => {
    is_anyone_left = each(false, true)
    if not is_anyone_left { answer("text", [priya]) }
    first = start_command(recorded)
    wait(7s)
    halt(first, :ctrl_c)
    lose_elm_street()

    // Tom hasn't been tried yet, so the record doesn't name Ben.
    warnings = lost("Ana Lopez", elm) + lost("Cleo Reed", elm)
    expect run_command(asking).stderr == warnings
    if is_anyone_left {
      second = start_command(resuming)
      wait(2s)
      expect stop(second) == ["Dev Shah"]
      expect second.stderr() == warnings + "Resuming the notice for 1 child in 1 household.\n"
    } else {
      expect run_command(resuming)
        == CommandResult { stdout: "Every child is confirmed.\n", stderr: warnings }
    }
  })
}

test "so are the children of an entry that was taken back" {
  without_services(() => {
    make_record()
    enter("Tom Reed", elm)
    take_back("Tom Reed", elm)
    enter("Priya Shah", oak)
    lose_elm_street()
    stderr = lost("Ben Reed", elm) + lost("Cleo Reed", elm)
    expect run_command(resuming) == CommandResult { stdout: "Every child is confirmed.\n", stderr }
    expect run_command(asking) == CommandResult {
      stdout: "Unconfirmed: 0\nConfirmed: 1\nDev Shah (9 Oak Ave): Priya Shah, by office\n",
      stderr,
    }
  })
}

type Export = whole | new_address | new_name | swapped_children

fn Export.write(self) {
  match self {
    :whole => restore_sample()
    :new_address => mistype([(elm, "14 Elm Rd")])
    :new_name => mistype([("Cleo Reed", "Cleo Lopez")])
    :swapped_children => mistype([("Ana Lopez", "#"), ("Dev Shah", "Ana Lopez"), ("#", "Dev Shah")])
  }
}

type Chore = export(Export) | run(is_answered: Bool) | enter(is_tom: Bool) | take_back(is_tom: Bool)
type Chores = List<Chore> where it.size <= 8

// The warning for each child whom these words name in this household.
fn warnings_for(words: Str, household: Str) -> List<Text> {
  ["Ana Lopez", "Ben Reed", "Cleo Reed", "Cleo Lopez", "Dev Shah"]
    .filter(child => words.contains(child))
    .map(child => lost(child, household))
}

test "whatever the roster loses, each child who was asked for or entered is confirmed, listed or warned of" (
  chores: Chores,
  last: Export,
) {
  with_services(() => {
    make_record()
    var home: Text = elm, named = Set<Text>(), replied = Set<Text>()
    var entered = Map<(Text, Text), List<Text>>()
    for chore in chores {
      match chore {
        :export(export) => {
          export.write()
          home = if export is :new_address { "14 Elm Rd" } else { elm }
        }
        :run(is_answered) => {
          if is_answered {
            for channel in ["text", "voice"] { answer(channel, [maria, priya]) }
          }

          count = Peers.sent.size
          process = start_command("{resuming} --retry-wait 10s")

          // Replies stop in time for a poll to read them all, since only a saved one counts.
          wait(4s)
          answered =
            Peers.sent[count..].filter(sent => Peers.answering.has((sent.channel, sent.to)))
          Peers.answering.clear()
          if process.wait_for_exit(5s) is none { halt(process, :ctrl_c) }
          for sent in Peers.sent[count..] {
            asked = warnings_for(
              sent.text.cut_text("please confirm").1 else "",
              if sent.to == priya { oak } else { home },
            )
            named.extend(asked)
            if answered.has(sent) { replied.extend(asked) }
          }
        }
        :enter(is_tom) => {
          guardian = if is_tom { "Tom Reed" } else { "Maria Lopez" }
          children = warnings_for(run_command(entering(guardian, home)).stdout, home)
          named.extend(children)
          entered.get_or_insert((guardian, home), []).extend(children)
        }
        :take_back(is_tom) => {
          guardian = if is_tom { "Tom Reed" } else { "Maria Lopez" }
          if entered.swap_remove((guardian, home)) is not none { take_back(guardian, home) }
        }
      }
    }

    last.write()
    shown = run_command(asking)
    expected = named.keys().filter(
      warning => not replied.has(warning)
        and not entered.any((_, children) => children.has(warning))
        and not shown.stdout.contains(warning.trim_prefix("closure-notice: ").cut_text(" is ").0)
    )
    expect shown.stderr.lines().map(line => "{line}\n").sorted() == expected.sorted()
  })
}

// ## Records that an earlier build wrote

// A run that was killed while it called Tom.
const killed_run = """
  \{"closure_notice_record":"2026-02-03T16:00:00Z","run":"r1","notice":"School closes at noon."}
  \{"kind":"started","at":"2026-02-03T16:00:00Z","retry_wait_seconds":120}
  \{"kind":"message","at":"2026-02-03T16:00:01Z","id":"r1-1","household":"14 Elm St","contact":\{"guardian":"Maria Lopez","phone":"+15555550101"},"channel":"text","children":["Ana Lopez","Cleo Reed"]}
  \{"kind":"message","at":"2026-02-03T16:00:01Z","id":"r1-2","household":"9 Oak Ave","contact":\{"guardian":"Priya Shah","phone":"+15555550104"},"channel":"text","children":["Dev Shah"]}
  \{"kind":"outcome","at":"2026-02-03T16:00:02Z","id":"r1-1","fate":"sent"}
  \{"kind":"outcome","at":"2026-02-03T16:00:02Z","id":"r1-2","fate":"unsent"}
  \{"kind":"message","at":"2026-02-03T16:00:12Z","id":"r1-3","household":"9 Oak Ave","contact":\{"guardian":"Priya Shah","phone":"+15555550104"},"channel":"voice","children":["Dev Shah"]}
  \{"kind":"outcome","at":"2026-02-03T16:00:13Z","id":"r1-3","fate":"sent"}
  \{"kind":"confirmed","at":"2026-02-03T16:00:16Z","household":"14 Elm St","guardian":"Maria Lopez","children":["Ana Lopez","Cleo Reed"],"by":\{"reply":["text","+15555550101"]}}
  \{"kind":"polled","at":"2026-02-03T16:00:16Z","channel":"text","cursor":"1"}
  \{"kind":"message","at":"2026-02-03T16:02:02Z","id":"r1-4","household":"14 Elm St","contact":\{"guardian":"Tom Reed","phone":"+15555550103"},"channel":"voice","children":["Ben Reed","Cleo Reed"]}

  """

const killed_run_status = """
  Unconfirmed: 2
  Ben Reed (14 Elm St): Tom Reed +15555550103 (1 sent)
  Dev Shah (9 Oak Ave): Priya Shah +15555550104 (1 sent)
  Confirmed: 2
  Ana Lopez (14 Elm St): Maria Lopez, by text
  Cleo Reed (14 Elm St): Maria Lopez, by text

  """

test "a killed run's record gives its status, under the roster as it is now" {
  without_services(() => {
    write_file("today", killed_run)
    expect run_command(asking) == CommandResult { exit_code: 1, stdout: killed_run_status }
    expect_refusal(withdrawing("Maria Lopez", elm), "no entry")

    mistype([(`, "+15555550102"`, ""), (maria, "+15555550109")])
    expect run_command(asking) == CommandResult {
      exit_code: 1,
      stdout: """
        Unconfirmed: 4
        Ana Lopez (14 Elm St): Maria Lopez +15555550109 (1 sent)
        Ben Reed (14 Elm St): Tom Reed +15555550103 (1 sent)
        Cleo Reed (14 Elm St): Maria Lopez +15555550109, Tom Reed +15555550103 (2 sent)
        Dev Shah (9 Oak Ave): Priya Shah +15555550104 (1 sent)
        Confirmed: 0

        """,
    }
  })
}

test "a reply whose line the kill cut short confirms nobody" {
  without_services(() => {
    reply = `{"kind":"confirmed","at":"2026-02-03T16:02:10Z","household":"9 Oak Ave",`
      + `"guardian":"Priya Shah","children":["Dev Shah"],"by":{"reply":["voice","+1555555`
    write_file("today", killed_run + reply)
    expect run_command(asking) == CommandResult {
      exit_code: 1,
      stdout: killed_run_status,
      stderr: "closure-notice: skipped 1 unreadable line of the record\n",
    }
  })
}

test "a prepared record takes an entry, is resumed, and has the entry taken back" {
  without_services(() => {
    write_file("today", "{killed_run.lines()[0]}\n")
    mistype([(`["Maria Lopez"]`, `["Maria Lopez", "Tom Reed"]`), (priya, "555-0104")])
    expect run_command(entering("Tom Reed", elm))
      == CommandResult { stdout: "Confirmed for Ana Lopez, Ben Reed and Cleo Reed.\n" }

    resumed = run_command(resuming)
    expect resumed.exit_code == 1 and resumed.stderr.contains("555-0104")
    expect resumed.stdout
      == "Stopped with 1 child still unconfirmed:\nDev Shah (9 Oak Ave): no number to call\n"
    expect_refusal("{resuming} --status", "--record")

    lose_elm_street()
    expect run_command(withdrawing("Tom Reed", elm)) == CommandResult {
      stdout: "Took back Tom Reed's entry for Ana Lopez, Ben Reed and Cleo Reed.\n",
    }
  })
}

// ## The record's rules, whatever happens

test "a confirmation that was logged outlives any kill or power cut, unless saving failed" {
  with_services(() => {
    answer("text", [maria, priya])
    make_record()
    process = start_command("{resuming} --text-rate 1 --voice-rate 1")
    wait(500ms)
    simulate(() => wait(8s))
    scenarios.power_loss()

    (log, shown) = (process.stderr().cut_text("Saving failed").0, run_command(asking).stdout)
    for guardian in ["Maria Lopez", "Priya Shah"] {
      expect not log.contains("{guardian} confirmed") or shown.contains("{guardian}, by text")
    }

    if not process.stderr().contains("Saving failed") {
      expect Peers.sent.all(sent => saved().attempts.has(sent.id))
    }
  })
}

test "a record that's cut short anywhere after its first line can be resumed" (lost: u8) {
  with_services(() => {
    answer("text", [maria, priya])
    first = start_command(recorded)
    wait(7s)
    halt(first, :kill)
    contents = read_file_bytes("today") else []
    write_file("today", contents[..contents.size - 4 * Int(lost)])

    for channel in ["text", "voice"] { answer(channel, [maria, tom, priya]) }
    expect start_command("{resuming} --retry-wait 1s").wait_for_exit(3m) == 0
    expect status_lines()[0] == "Unconfirmed: 0"
  })
}

// A roster of one household, where Maria and Tom each have one number and Ana and Ben one guardian.
data Version { is_ana_toms: Bool, is_ben_toms: Bool, is_phone_shared: Bool }

fn Version.phone_of(self, guardian: Str) -> Text {
  if guardian == "Tom" and not @is_phone_shared { tom } else { maria }
}

fn Version.guardian_of(self, child: Str) -> Text {
  if (if child == "Ana" { @is_ana_toms } else { @is_ben_toms }) { "Tom" } else { "Maria" }
}

fn Version.write(self) {
  guardians = ["Maria", "Tom"].map(name => Guardian { name, phones: [@phone_of(name)] })
  children = ["Ana", "Ben"].map(name => Child { name, guardians: [@guardian_of(name)] })
  write_roster([Household { id: "h", guardians, children }])
}

// What a parent said: who they are, the words that name their children, and any number they used.
data Word { guardian: Text, children: Text, phone: Text? }

fn Version.unconfirmed(self, words: [Word]) -> List<Text> {
  children: List<Text> = ["Ana", "Ben"]
  children.filter(
    child => not words.any(
      word => word.children.contains(child)
        and word.guardian == @guardian_of(child)
        and (word.phone is none or word.phone == @phone_of(word.guardian))
    )
  )
}

type Turn =
  | run(Halt)
  | correct(Version)
  | reply(which: u8)
  | at_the_door(is_tom: Bool)
  | taken_back(is_tom: Bool)

type Day = List<Turn> where it.size <= 8

test "whatever is resumed or corrected, a child is confirmed just by its guardian's word for it" (
  first: Version,
  day: Day,
) {
  with_services(() => {
    var version = first, words = List<Word>()
    version.write()
    make_record()
    for turn in [Turn.run(:kill)] + day + [Turn.run(:ctrl_c)] {
      match turn {
        :run(how) => {
          process = start_command("{resuming} --text-rate 1 --voice-rate 1 --retry-wait 5s")
          if process.wait_for_exit(14s) is none { halt(process, how) }
          listed = status_lines().filter(line => line.ends_with(" sent)"))
          expect listed.map(line => copy line.cut_text(" (").0) == version.unconfirmed(words)
        }
        :correct(next) => {
          version = next
          version.write()
        }
        :reply(which) => {
          sent = Peers.sent[Int(which) % Peers.sent.size]
          Peers.report(sent, "confirmed", sent.to)
          (opening, children) = sent.text.cut_text(", please confirm for ")
          words.push(Word {
            guardian: opening.cut_last(' ').1 else "",
            children: children else "",
            phone: sent.to,
          })
        }
        :at_the_door(is_tom) => {
          guardian = if is_tom { "Tom" } else { "Maria" }
          words.push(Word {
            guardian,
            children: run_command(entering(guardian, "h")).stdout,
            phone: none,
          })
        }
        :taken_back(is_tom) => {
          guardian = if is_tom { "Tom" } else { "Maria" }
          entered = words.filter(word => word.guardian == guardian and word.phone is none)
          words.retain(word => not entered.has(word))
          receipt = run_command(withdrawing(guardian, "h")).stdout
          for child in ["Ana", "Ben"] {
            expect receipt.count(child)
              == min(entered.count(word => word.children.contains(child)), 1)
          }
        }
      }
    }
  })
}
