// Carrying on from a record.
import time
import server/scenarios {
  CommandResult, FakeResponse, Peers, checkpoint, read_file, run_command, set_disk_fault, set_peer,
  start_command, wait, write_file,
}
import ../fakes { FakeServices }
import ../main { with_services, without_services }
import ../samples { elm, maria, maria_at_work, oak, priya, tom }
import ./helpers/records { asking, enter, expect_refusal, make_record, recorded, resuming }
import ./helpers/rosters { enroll, mistype }
import ./helpers/runs { Halt, answer, halt, stop, tries }

with scenarios, Peers = FakeServices {}

test "a resumed run leaves the confirmed alone, and keeps each household's wait and turn" {
  with_services(() => {
    answer("text", [priya])
    first = start_command("{recorded} --retry-wait 60s")
    wait(130s)
    halt(first, each(Halt.all))
    second = start_command("{resuming} --retry-wait 20s")
    wait(85s)
    expect stop(second) == ["Ana Lopez", "Ben Reed", "Cleo Reed"]
    expect tries()[2..] == ["voice {maria}", "text {tom}", "voice {tom}", "text {maria_at_work}"]
    expect 60s <= Peers.sent[4].at - Peers.sent[3].at < 61100ms
    expect 20s <= Peers.sent[5].at - Peers.sent[4].at < 21100ms
  })
}

test "a prepared record is resumed at once, without those who confirmed at the office" {
  with_services(() => {
    make_record()
    enter("Priya Shah", oak)
    process = start_command(resuming)
    wait(1100ms)
    expect tries() == ["text {maria}"] and stop(process).size == 3
  })
}

test "with nobody left to contact, a resumed run only reports" {
  without_services(() => {
    mistype([(priya, "555-0104")])
    make_record()
    for guardian in ["Maria Lopez", "Tom Reed"] { enter(guardian, elm) }
    result = run_command(resuming)
    expect result.exit_code == 1
      and result.stdout
        == "Stopped with 1 child still unconfirmed:\nDev Shah (9 Oak Ave): no number to call\n"

    enter("Priya Shah", oak)
    result_after = run_command(resuming)
    expect result_after.exit_code == 0 and result_after.stdout == "Every child is confirmed.\n"
    expect run_command("notice roster --check").stdout.contains("Dev Shah")
  })
}

test "a record has one sender at a time, until that one has exited" {
  with_services(() => {
    is_prepared = each(false, true)
    if is_prepared { make_record() }
    set_peer("text", :stall)
    first = start_command(if is_prepared { resuming } else { recorded })
    wait(2s)
    expect_refusal(resuming, "in use")
    first.signal(:int)
    wait(5s)
    expect_refusal(resuming, "in use")
    expect first.wait_for_exit(7s) == 1
  })
}

test "a resumed run that can't save its start sends nothing" {
  with_services(() => {
    make_record()
    set_disk_fault(:full)
    expect_refusal(resuming, "can't be saved")
  })
}

// ## An earlier day's record

test "an old record can't be resumed, though its status can be shown" {
  without_services(() => {
    _ = enroll(1)
    write_file(
      "today",
      """
        \{"closure_notice_record":"2026-02-03T16:43:47.130652Z","run":"ad8c2f3a","notice":"School closes at noon."}
        \{"kind":"confirmed","at":"2026-02-03T16:43:47.133790Z","household":"+15555550000","guardian":"g","children":["c"],"by":"office"}

        """,
    )
    scenarios.move_clock(
      (time.parse("2026-02-04T11:00:00Z") else panic("it's a date")) - Clock.now()
    )
    expect_refusal(resuming, "2026-02-03 at 16:43 UTC, over 18 hours ago: name a new file")
    expect run_command(asking)
      == CommandResult { stdout: "Unconfirmed: 0\nConfirmed: 1\nc (+15555550000): g, by office\n" }
  })
}

test "a run that's under way has no such limit" {
  with_services(() => {
    process = start_command("{recorded} --retry-wait 10s")
    wait(2s)
    scenarios.move_clock(19h)
    enter("Priya Shah", oak)
    wait(12s)
    expect tries()[2..] == ["voice {maria}"] and stop(process).size == 3
  })
}

// ## Replies that were made while nothing ran

test "they're all read before anybody is retried, however many runs ago they were asked for" {
  with_services(() => {
    phones = enroll(30)
    how = each(Halt.all)
    for command in ["{recorded} --retry-wait 10m", resuming] {
      process = start_command(command)
      wait(2500ms)
      halt(process, how)
    }

    texted = Peers.sent.size
    for sent in copy Peers.sent { Peers.report(sent, "confirmed", sent.to) }
    answer("text", phones)
    wait(20m)
    expect start_command(resuming).wait_for_exit(30s) == 0
    expect texted >= 20 and Peers.sent.map(sent => sent.to).sorted() == phones
  })
}

test "a service that can't be read holds retries for 15 s at most, and first notices not at all" {
  with_services(() => {
    _ = enroll(1)
    first = start_command("{recorded} --retry-wait 1s")
    wait(1500ms)
    halt(first, :ctrl_c)
    phones = enroll(2)
    Peers.poll_failure = FakeResponse { status: 401 }
    second = start_command(resuming)
    wait(14s)
    expect tries() == ["text {phones[0]}", "text {phones[1]}"]
    wait(1s)
    expect tries()[2..] == ["voice {phones[0]}"]
    _ = stop(second)
  })
}

test "reading goes on from where it left off, unless a line is lost, and then retries follow" {
  with_services(() => {
    answer("text", [priya])
    first = start_command("{recorded} --retry-wait 10s")
    wait(7s)
    halt(first, :ctrl_c)
    wait(10s)
    is_damaged = each(false, true)
    if is_damaged {
      write_file("today", (read_file("today") else "").replace("confirmed", ""))
    }

    since = checkpoint()
    second = start_command(resuming)
    wait(2200ms)
    expect stop(second) == ["Ana Lopez", "Ben Reed", "Cleo Reed"]
    expect since.outgoing_calls("")[0].text
      .contains(if is_damaged { "after=0 " } else { "after=3 " })
    expect tries()[2..] == ["voice {maria}"]
  })
}
