// Taking back an entry.
import time
import server/scenarios {
  CommandResult, Peers, read_file, run_command, set_disk_fault, start_command, wait,
}
import ../fakes { FakeServices }
import ../main { with_services, without_services }
import ../samples { elm, maria, oak, priya }
import ./helpers/records {
  asking, enter, entering, expect_refusal, make_record, recorded, resuming, status_lines, take_back,
  withdrawing,
}
import ./helpers/rosters { enroll, mistype, restore_sample }
import ./helpers/runs { Halt, answer, halt, stop, tries, tries_of }

with scenarios, Peers = FakeServices {}

// ## Making a withdrawal

test "an entry can be taken back once, and then entered again" {
  without_services(() => {
    mistype([(`, "+15555550102"`, ""), (priya, "555-0104")])
    make_record()
    enter("Maria Lopez", elm)
    enter("Priya Shah", oak)
    expect run_command(withdrawing("Maria Lopez", elm))
      == CommandResult { stdout: "Took back Maria Lopez's entry for Ana Lopez and Cleo Reed.\n" }
    expect run_command(asking) == CommandResult {
      exit_code: 1,
      stdout: """
        Unconfirmed: 3
        Ana Lopez (14 Elm St): Maria Lopez +15555550101 (0 sent)
        Ben Reed (14 Elm St): Tom Reed +15555550103 (0 sent)
        Cleo Reed (14 Elm St): Maria Lopez +15555550101, Tom Reed +15555550103 (0 sent)
        Confirmed: 1
        Dev Shah (9 Oak Ave): Priya Shah, by office

        """,
    }

    expect_refusal(
      withdrawing("Maria Lopez", elm),
      "Maria Lopez has no entry to take back in household {elm}",
    )
    enter("Maria Lopez", elm)
    expect run_command(asking) == CommandResult {
      exit_code: 1,
      stdout: """
        Unconfirmed: 1
        Ben Reed (14 Elm St): Tom Reed +15555550103 (0 sent)
        Confirmed: 3
        Ana Lopez (14 Elm St): Maria Lopez, by office
        Cleo Reed (14 Elm St): Maria Lopez, by office
        Dev Shah (9 Oak Ave): Priya Shah, by office

        """,
    }
  })
}

test "every repeat of an entry is taken back, whatever the roster says now or later" {
  without_services(() => {
    make_record()
    enter("Tom Reed", elm)
    mistype([(`["Maria Lopez"]`, `["Tom Reed"]`)])
    for _ in 0..2 { enter("Tom Reed", elm) }
    mistype([each((elm, "14 Elm Rd"), ("Tom Reed", "Thomas Reed"))])
    expect run_command(withdrawing("Tom Reed", elm)) == CommandResult {
      stdout: "Took back Tom Reed's entry for Ben Reed, Cleo Reed and Ana Lopez.\n",
    }

    restore_sample()
    expect status_lines()[0] == "Unconfirmed: 4"
    enter("Tom Reed", elm)
    expect run_command(withdrawing("Tom Reed", elm)).stdout
      == "Took back Tom Reed's entry for Ben Reed and Cleo Reed.\n"
  })
}

test "only that guardian's entry in that household is taken back, and never a reply" {
  with_services(() => {
    mistype([("Priya Shah", "Maria Lopez")])
    answer("text", [maria])
    process = start_command(recorded)
    wait(7s)
    halt(process, :ctrl_c)
    expect_refusal(withdrawing("Maria Lopez", elm), "no entry")

    for (guardian, id) in [("Maria Lopez", elm), ("Tom Reed", elm), ("Maria Lopez", oak)] {
      enter(guardian, id)
    }

    take_back("Maria Lopez", elm)
    expect status_lines()[2..] == [
      "Ana Lopez (14 Elm St): Maria Lopez, by text",
      "Ben Reed (14 Elm St): Tom Reed, by office",
      "Cleo Reed (14 Elm St): Maria Lopez, by text",
      "Dev Shah (9 Oak Ave): Maria Lopez, by office",
    ]
  })
}

test "the record still shows the entry, and when it was taken back" {
  without_services(() => {
    make_record()
    enter("Priya Shah", oak)
    before = read_file("today") else ""
    wait(1m)
    asked = Clock.now()
    take_back("Priya Shah", oak)
    added = (read_file("today") else "").strip_prefix(before) else panic("it's only added to")
    (at, rest) = added.trim_prefix(`{"kind":"withdrawn","at":"`).cut('"')
    expect time.parse(at) is some(moment) and asked <= moment <= Clock.now()
    expect rest == `,"household":"9 Oak Ave","guardian":"Priya Shah"}` + "\n"
  })
}

test "a withdrawal is refused if there's no such entry, or for its files, or if it can't be saved" {
  without_services(() => {
    make_record()
    enter("Tom Reed", elm)
    for (guardian, id) in [
      ("Maria Lopez", elm),
      ("Tom Reed", oak),
      ("Nobody", "1 Ash Rd"),
      ("", ""),
    ] {
      expect_refusal(
        withdrawing(guardian, id),
        "{guardian} has no entry to take back in household {id}",
      )
    }

    command = withdrawing("Tom Reed", elm)
    expect_refusal(command.replace("notice", "roster"), "looks like JSON")
    expect_refusal(command.replace("roster", "notice"), "roster: ")
    set_disk_fault(each(:full, :error))
    expect_refusal(command, "can't be saved")
  })
}

test "a withdrawal and another clerk's command act as if one came first" {
  without_services(() => {
    make_record()
    enter("Tom Reed", elm)
    mistype([(`["Maria Lopez"]`, `["Tom Reed"]`)])  // So a second entry has another child.
    command = withdrawing("Tom Reed", elm)
    other = each(command, entering("Tom Reed", elm), asking)
    scenarios.check_concurrent(command, other, reads: [asking], busy: ["busy"])
  })
}

test "a withdrawal is saved whole or not at all, and outlives a power cut once it's reported" {
  without_services(() => {
    make_record()
    enter("Priya Shah", oak)
    enter("Tom Reed", elm)
    scenarios.check_all_or_nothing(withdrawing("Tom Reed", elm), reads: [asking])
  })
}

// ## Trying the family again

test "a live run heeds a withdrawal within 2 s, logs it, and tries the family again" {
  with_services(() => {
    is_entered_first = each(false, true)
    make_record()
    if is_entered_first { enter("Priya Shah", oak) }
    process = start_command("{resuming} --retry-wait 10s")
    wait(2s)
    if not is_entered_first { enter("Priya Shah", oak) }
    wait(15s)
    before = tries_of(priya).size
    take_back("Priya Shah", oak)
    wait(2s)
    expect process.stderr()
      .ends_with("9 Oak Ave: Priya Shah's entry was taken back, which leaves 1 child there\n")
    expect tries_of(priya)[before..].map(sent => sent.channel)
      == [if is_entered_first { "text" } else { "voice" }]
    expect stop(process).has("Dev Shah")
  })
}

test "a family whose entry is taken back still has its time to answer, in this run or the next" {
  with_services(() => {
    var process = start_command("{recorded} --retry-wait 60s")
    wait(2s)
    enter("Priya Shah", oak)
    wait(2s)
    how: Halt? = each(none, :ctrl_c, :kill)
    take_back("Priya Shah", oak)
    if how is some(ending) {
      halt(process, ending)
      process = start_command(resuming)
    }

    wait(60s)
    expect stop(process).has("Dev Shah")
    [first, second] = tries_of(priya) else panic("she's tried twice")
    expect 60s <= second.at - first.at < 61100ms
  })
}

test "a family whose entry is taken back goes to the front of a long line, once" {
  with_services(() => {
    phone = enroll(300)[0]
    options = "--text-rate 1 --voice-rate 1 --retry-wait 1s"
    var process = start_command("{recorded} {options}")
    wait(1500ms)
    enter("g", phone)
    wait(40s)
    is_live = each(true, false)
    if not is_live { halt(process, :ctrl_c) }
    expect tries_of(phone).size == 1

    take_back("g", phone)
    if not is_live {
      Peers.page_size = 100
      process = start_command("{resuming} {options}")
    }

    wait(2500ms)  // A poll may be the first request.
    expect tries_of(phone).size == 2

    halt(process, :ctrl_c)
    process = start_command("{resuming} {options}")
    wait(8s)
    expect tries_of(phone).size == 2
    _ = stop(process)
  })
}

test "a family that replied after a mistaken entry is left alone when it's taken back" {
  with_services(() => {
    process = start_command("{recorded} --retry-wait 10s")
    wait(2s)
    enter("Priya Shah", oak)
    wait(1s)
    Peers.report(tries_of(priya)[0], "confirmed", priya)
    wait(5s)
    take_back("Priya Shah", oak)
    wait(30s)
    expect process.stderr().contains("taken back, which leaves 0 children there")
    expect not stop(process).has("Dev Shah") and tries_of(priya).size == 1
  })
}

test "a run that a mistaken entry ended is resumed for that family alone" {
  with_services(() => {
    first = start_command("{recorded} --retry-wait 10s")
    wait(2s)
    for guardian in ["Maria Lopez", "Tom Reed"] { enter(guardian, elm) }
    enter("Priya Shah", oak)
    expect first.wait_for_exit(2s) == 0
    wait(1m)
    take_back("Priya Shah", oak)
    answer("voice", [priya])
    second = start_command(resuming)
    wait(2200ms)
    expect tries()[2..] == ["voice {priya}"] and second.wait_for_exit(10s) == 0
  })
}

// ## The log

test "a live run follows entries and withdrawals that come close together, in their order" {
  with_services(() => {
    process = start_command(recorded)
    wait(2s)
    if each(false, true) {
      enter("Priya Shah", oak)
      wait(2s)
    }

    enter("Priya Shah", oak)
    take_back("Priya Shah", oak)
    is_entered_again = each(false, true)
    if is_entered_again { enter("Priya Shah", oak) }
    wait(2s)
    expect stop(process).has("Dev Shah") != is_entered_again
    expect process.stderr().count("taken back") == 1
  })
}

test "a withdrawal is logged with what it left, counting an entry that was saved just before it" {
  with_services(() => {
    mistype([(`["Maria Lopez"]`, `["Maria Lopez", "Tom Reed"]`)])
    process = start_command(recorded)
    wait(2s)
    enter("Maria Lopez", elm)
    wait(2s)
    enter("Tom Reed", elm)
    take_back("Maria Lopez", elm)
    wait(2s)
    expect process.stderr().lines()[1..] == [
      "14 Elm St: Maria Lopez confirmed at the office, which leaves 1 child there",
      "14 Elm St: Tom Reed confirmed at the office, which leaves 0 children there",
      "14 Elm St: Maria Lopez's entry was taken back, which leaves 0 children there",
    ]
    expect stop(process) == ["Dev Shah"]
  })
}

test "a live run logs a withdrawal for a household that its roster lacks" {
  with_services(() => {
    process = start_command(recorded)
    wait(2s)
    mistype([(oak, "1 Ash Rd")])
    enter("Priya Shah", "1 Ash Rd")
    take_back("Priya Shah", "1 Ash Rd")
    wait(2s)
    expect process.stderr().contains("1 Ash Rd: Priya Shah's entry was taken back, but this run's")
    expect stop(process).size == 4
  })
}

// ## As a run ends

test "an entry that has been taken back by the time it's read doesn't end the run" {
  with_services(() => {
    phone = enroll(1)[0]
    process = start_command(recorded)
    wait(2200ms)
    enter("g", phone)
    take_back("g", phone)
    expect process.wait_for_exit(5s) is none and stop(process) == ["c"]
  })
}

test "a stop that comes straight after a withdrawal lists its children" {
  with_services(() => {
    process = start_command(recorded)
    wait(2s)
    enter("Priya Shah", oak)
    wait(1s + 100ms * each(0..5))
    take_back("Priya Shah", oak)
    expect stop(process).has("Dev Shah")
  })
}

test "the last reply doesn't end a run whose clerk has just been told of a withdrawal" {
  with_services(() => {
    make_record()
    enter("Priya Shah", oak)
    enter("Tom Reed", elm)
    answer("text", [maria])
    process = start_command(resuming)
    wait(each(5s, 5100ms, 5200ms))  // The first poll, at 5.25 s, brings Maria's reply.
    take_back("Priya Shah", oak)
    expect not process.stderr().contains("Maria Lopez confirmed")
    wait(3s)
    expect tries() == ["text {maria}", "text {priya}"] and stop(process) == ["Dev Shah"]
  })
}

test "a record that hangs holds up the list for a second, and the log says that it may be stale" {
  with_services(() => {
    process = start_command(recorded)
    wait(2s)
    set_disk_fault(:stalled("today"))
    process.signal(:int)
    wait(1010ms)
    expect process.stdout().starts_with("Stopped with 4") and process.stderr().contains("--status")
    expect process.wait_for_exit(3s) == 1
    set_disk_fault(:ok)
  })
}
