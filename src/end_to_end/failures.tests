// Services that stall, fail or refuse.
import server/scenarios {
  FakeResponse, Peers, checkpoint, run_command, set_peer, start_command, wait,
}
import ../fakes { FakeServices }
import ../main { with_services }
import ../samples { maria, maria_at_work, priya, tom }
import ./helpers/rosters { enroll }
import ./helpers/runs { Seconds, answer, peak_rate, stop, tries }

with scenarios, Peers = FakeServices {}

// ## Messages

test "either service gets the notice to everyone while the other is out" {
  with_services(() => {
    (broken, working) = each(("text", "voice"), ("voice", "text"))
    set_peer(broken, each(:down, :stall, :drop, :status(500), :status(401)))
    answer(working, [maria_at_work, tom, priya])
    process = start_command("notice roster --retry-wait 20s")
    expect process.wait_for_exit(5m) == 0
    expect process.stderr().contains("{broken} service: ")
  })
}

test "a stalled text service doesn't hold up a long line of first notices" {
  with_services(() => {
    answer("voice", enroll(60))
    set_peer("text", :stall)
    process = start_command("notice roster --text-rate 1 --voice-rate 5")
    wait(50s)
    expect Peers.sent.size >= 57  // Text has tried the other three, which may have gone out.
    expect process.wait_for_exit(3m) == 0
  })
}

test "a family that can't get texts is called ahead of those who have had one" {
  with_services(() => {
    landline = enroll(100)[99]
    Peers.landlines.add(landline)
    process = start_command("notice roster --voice-rate 1 --retry-wait 10s")
    wait(25s)  // Its text is refused after 12 s, and its call is due 10 s later.
    expect tries().has("voice {landline}")
    _ = stop(process)
  })
}

test "a message that goes out despite an error isn't followed early, and can still be confirmed" {
  with_services(() => {
    answer("text", [priya])
    set_peer("text", :late(5s))
    process = start_command("notice roster")
    wait(3s)
    set_peer("text", :ok)
    wait(110s)
    expect stop(process) == ["Ana Lopez", "Ben Reed", "Cleo Reed"]
    expect Peers.sent.size == 2
  })
}

test "a 408 or a 499, unlike a 400, counts as a message that may have gone out" {
  with_services(() => {
    (status, least): (u16, Duration) = each((400, 10s), (408, 2m), (499, 2m))
    answer("voice", enroll(1))
    set_peer("text", :status(status))
    began = Clock.monotonic()
    expect run_command("notice roster").exit_code == 0
    expect least < Peers.sent[0].at - began < least + 3s
  })
}

// ## Polls

test "polls that keep failing don't stop the sending, and lose no confirmation" {
  with_services(() => {
    answer("text", enroll(12))
    Peers.poll_failure = FakeResponse { status: 500 }
    set_peer("voice", :down)
    process = start_command("notice roster --text-rate 1")
    wait(50s)
    expect Peers.sent.size == 12 and process.exit_code() is none

    Peers.poll_failure = none
    expect process.wait_for_exit(30s) == 0
  })
}

test "polls that keep asking for a wait don't stop the sending" {
  with_services(() => {
    _ = enroll(12)
    Peers.poll_failure = FakeResponse { status: 503, headers: [("retry-after", "10")] }
    set_peer("voice", :down)
    process = start_command("notice roster --text-rate 1")
    wait(60s)
    expect Peers.sent.size == 12
    _ = stop(process)
  })
}

type FewLanes = Int where 1 <= it <= 3

table FailingStatus | code: u16 {
  unreadable        | 200
  unauthorized      | 401
  too_many          | 429
  broken            | 500
  unavailable       | 503
}

test "however polls fail, a message goes between one and the next" (
  status: FailingStatus,
  retry_after: Seconds?,
  rate: FewLanes,
) {
  with_services(() => {
    _ = enroll(100)
    headers: List<(Text, Text)> = if retry_after is some(seconds) {
      [("retry-after", "{seconds}")]
    } else {
      []
    }

    Peers.poll_failure = FakeResponse { status: status.code, headers }
    set_peer("voice", :down)
    since = checkpoint()
    process = start_command("notice roster --text-rate {rate} --retry-wait 1s")
    wait(55s)
    _ = stop(
      process,
      is_in_doubt: status is :broken or status is :unavailable and headers.is_empty(),
    )

    calls = since.outgoing_calls("").filter(call => call.peer == "text")
    is_poll = calls.map(call => call.text.starts_with("GET"))
    expect is_poll.count(each => each) >= 2
    for at in 1..calls.size { expect not (is_poll[at - 1] and is_poll[at]) }
  })
}

test "a poll that fails is made again 5 s after its lane has rested" {
  with_services(() => {
    (failure, least) = each(
      (FakeResponse { status: 401 }, 6s),
      (FakeResponse { body: "<html>" }, 6s),
      (FakeResponse { status: 500 }, 16s),
    )
    Peers.poll_failure = failure
    process = start_command("notice roster")
    wait(25s)
    _ = stop(process, is_in_doubt: failure.status == 500)

    polls = Peers.request_times["voice"]  // It has no messages to send yet.
    expect least < polls[1] - polls[0] < least + 1200ms
  })
}

// ## Any fault

test "whatever the network does, only the right parent confirms and nobody is rushed" {
  with_services(() => {
    for channel in ["text", "voice"] { answer(channel, [maria, maria_at_work, priya]) }
    since = checkpoint()
    process = start_command("notice roster --text-rate 1 --voice-rate 1 --retry-wait 30s")
    wait(500ms)  // The faults begin once it has set up its signals, before its first request.
    simulate(except: [:crash, :process_crash, :power_loss, :torn_power_loss], () => wait(45s))
    wait(100s)
    expect stop(process) == ["Ben Reed"]
    expect peak_rate("text", since) == 1 and peak_rate("voice", since) == 1

    // A message that goes out late can be up to 10 s closer to the next.
    times = Peers.sent.filter(sent => sent.to != priya).map(sent => sent.at)
    for at in 1..times.size { expect times[at] - times[at - 1] >= 20s }
  })
}
