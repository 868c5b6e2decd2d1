// A guardian's confirmation at the office.
import tasks
import server/scenarios {
  CommandResult, Peers, run_command, set_disk_fault, set_peer, start_command, wait,
}
import ../fakes { FakeServices }
import ../main { with_services, without_services }
import ../samples { elm, oak, priya }
import ./helpers/records { asking, enter, entering, expect_refusal, make_record, recorded, saved }
import ./helpers/rosters { enroll, mistype }
import ./helpers/runs { stop }

with scenarios, Peers = FakeServices {}

// ## Making an entry

test "the office can enter a guardian's confirmation, and repeat it" {
  without_services(() => {
    make_record()
    for _ in 0..2 {
      expect run_command(entering("Maria Lopez", elm))
        == CommandResult { stdout: "Confirmed for Ana Lopez and Cleo Reed.\n" }
    }
  })
}

test "an entry that would confirm nobody is refused, by name" {
  without_services(() => {
    make_record()
    mistype([(`["Priya Shah"]`, `["Pria Shah"]`)])
    expect_refusal(entering("Tom Reed", "1 Ash Rd"), "no household 1 Ash Rd")
    expect_refusal(entering("Tom Reed", oak), "no guardian Tom Reed")
    expect_refusal(entering("Pria Shah", oak), "no guardian Pria Shah")
    expect_refusal(entering("Priya Shah", oak), "Priya Shah is authorized for no child")
  })
}

test "an entry that can't be saved is refused" {
  without_services(() => {
    make_record()
    set_disk_fault(each(:full, :error))
    expect_refusal(entering("Tom Reed", elm), "can't be saved")
  })
}

test "two clerks at once lose nothing, and a status sees all of an entry or none" {
  without_services(() => {
    make_record()
    other = each(entering("Tom Reed", elm), asking)
    scenarios.check_concurrent(entering("Maria Lopez", elm), other, reads: [asking], busy: ["busy"])
  })
}

test "an entry is saved whole or not at all, whatever fails" {
  without_services(() => {
    make_record()
    enter("Priya Shah", oak)
    scenarios.check_all_or_nothing(entering("Tom Reed", elm), reads: [asking])
  })
}

// ## During a run

test "a live run heeds several clerks at once within 2 s, even while its requests hang" {
  with_services(() => {
    mistype([(priya, "555-0104")])
    if each(false, true) { set_peer("text", :stall) }
    process = start_command(recorded)
    wait(2s)
    clerks = [("Maria Lopez", elm), ("Tom Reed", elm), ("Priya Shah", oak)]
    tasks.each_index(clerks.size, at => enter(clerks[at].0, clerks[at].1))
    wait(2s)
    expect process.stdout() == "Every child is confirmed.\n" and process.wait_for_exit(12s) == 0
    expect process.stderr().count("confirmed at the office") == 3
    expect saved().confirmations.size == 3 and saved().unreadable_lines == 0
  })
}

test "a busy run on a slow disk still lets a clerk in, and heeds the entry" {
  with_services(() => {
    phones = enroll(300)
    set_peer("text", :slow(130ms))
    process = start_command("{recorded} --text-rate 20")
    wait(500ms)
    set_disk_fault(:slow(300ms))
    wait(4s)
    expect start_command(entering("g", phones[0])).wait_for_exit(3s) == 0
    wait(2s)
    expect process.stderr().contains("confirmed at the office")
    process.signal(:kill)
  })
}

test "a household that has confirmed at the office is left alone" {
  with_services(() => {
    process = start_command("{recorded} --retry-wait 10s")
    wait(9s)
    enter("Priya Shah", oak)
    wait(30s)
    expect stop(process) == ["Ana Lopez", "Ben Reed", "Cleo Reed"]
    expect Peers.sent.count(sent => sent.to == priya) == 1
  })
}
