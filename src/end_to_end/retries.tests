// Retries go round both channels and every number, for as long as it takes.
import server/scenarios { Peers, start_command, wait }
import ../fakes { FakeServices }
import ../main { with_services }
import ../samples { elm, maria, maria_at_work, priya, tom }
import ./helpers/records { enter, make_record, recorded, resuming, take_back }
import ./helpers/rosters { mistype }
import ./helpers/runs { answer, halt, stop, tries, tries_of }

with scenarios, Peers = FakeServices {}

test "receipts don't end the retries, which go through both channels and every number" {
  with_services(() => {
    answer("text", [priya])
    process = start_command("notice roster --retry-wait 20s")
    wait(140s)
    expect stop(process) == ["Ana Lopez", "Ben Reed", "Cleo Reed"]
    expect tries() == [
      "text {maria}",
      "text {priya}",
      "voice {maria}",
      "text {tom}",
      "voice {tom}",
      "text {maria_at_work}",
      "voice {maria_at_work}",
      "text {maria}",
    ]
  })
}

test "a family that takes hours to answer is still being tried" {
  with_services(() => {
    answer("text", [maria, priya])
    process = start_command("notice roster --text-rate 1 --voice-rate 1 --retry-wait 10m")
    wait(4h, jumps: 20_000)  // With fewer, the lanes would fall behind.
    expect Peers.sent.count(sent => sent.to == tom) == 23  // That's one every 10 minutes or so.

    answer("voice", [tom])
    expect process.wait_for_exit(21m) == 0
  })
}

// The numbers that this channel has tried at 14 Elm St, after so many messages in all.
fn numbers_after(count: Size, channel: Str) -> List<Text> {
  Peers.sent[count..]
    .filter(sent => sent.channel == channel and sent.to != priya)
    .map(sent => sent.to)
}

test "after a withdrawal, both guardians are tried in rotation" {
  with_services(() => {
    make_record()
    enter("Maria Lopez", elm)
    process = start_command("{resuming} --retry-wait 2s")
    scenarios.wait_for(1m, () => tries_of(tom).size == 10)
    take_back("Maria Lopez", elm)
    count = Peers.sent.size
    wait(1m)
    _ = stop(process)
    for channel in ["text", "voice"] {
      expect numbers_after(count, channel)[..6]
        == [maria, maria_at_work, tom, maria, maria_at_work, tom]
    }
  })
}

test "a corrected number is tried first, and then goes round with the others" {
  with_services(() => {
    answer("text", [priya])
    first = start_command("{recorded} --retry-wait 2s")
    scenarios.wait_for(2m, () => Peers.sent.count(sent => sent.to != priya) == 25)
    halt(first, :ctrl_c)
    count = Peers.sent.size

    mended = "+15555550109"
    mistype([(maria_at_work, mended)])
    second = start_command("{resuming} --retry-wait 2s")
    wait(1m)
    _ = stop(second)
    expect numbers_after(count, "text")[..6] == [mended, tom, maria, mended, tom, maria]
    expect numbers_after(count, "voice")[..6] == [mended, maria, tom, mended, maria, tom]
  })
}
