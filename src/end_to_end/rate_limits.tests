// Neither service gets more requests than it allows.
import server/scenarios {
  Behavior, FakeResponse, Peers, checkpoint, run_command, set_peer, set_peer_behavior,
  start_command, wait,
}
import ../fakes { FakeServices }
import ../main { with_services }
import ../samples { maria, priya }
import ./helpers/records { recorded, resuming }
import ./helpers/rosters { enroll }
import ./helpers/runs { Halt, answer, halt, peak_rate, stop }

with scenarios, Peers = FakeServices {}

// ## In one run

test "many households are contacted at once, at the limit and not above it" {
  with_services(() => {
    answer("voice", enroll(50))
    since = checkpoint()
    expect run_command("notice roster --voice-rate 5 --retry-wait 10s").exit_code == 0
    expect Peers.sent.size == 100 and Peers.sent[49].at - Peers.sent[0].at < 6s
    expect peak_rate("text", since) == 10 and peak_rate("voice", since) == 5
  })
}

test "the limits hold while the services fail, stall and act late" {
  with_services(() => {
    _ = enroll(20)
    trouble: scenarios.PeerResponse = each(:flaky(30), :drop, :stall, :late(9s), :status(400))
    since = checkpoint()
    process = start_command("notice roster --text-rate 3 --retry-wait 1s")
    wait(8s)
    for service in ["text", "voice"] { set_peer(service, trouble) }
    wait(40s)
    for service in ["text", "voice"] { set_peer(service, :ok) }
    wait(30s)
    expect stop(process).size == 20
    expect peak_rate("text", since) == 3 and peak_rate("voice", since) == 2
  })
}

test "a poll whose connection is dropped isn't resent behind the limit's back" {
  with_services(() => {
    since = checkpoint()
    process = start_command("notice roster --text-rate 1")
    wait(8s)
    set_peer("text", :drop)
    wait(10s)
    _ = stop(process, is_in_doubt: true)
    expect peak_rate("text", since) == 1
  })
}

// ## From one run to the next

test "the limit holds when a run is stopped and started again at once" {
  with_services(() => {
    _ = enroll(30)
    since = checkpoint()
    for _ in 0..3 {
      process = start_command("notice roster")
      wait(1200ms)
      process.signal(:kill)
    }

    expect peak_rate("text", since) == 10
  })
}

test "the limit holds when a run is stopped beside a slow service, and started again as it exits" {
  with_services(() => {
    _ = enroll(200)
    set_peer("text", :slow(3s))
    since = checkpoint()
    first = start_command("notice roster")
    wait(2s)
    expect stop(first, is_in_doubt: true).size == 200

    set_peer("text", :ok)
    second = start_command("notice roster")
    wait(5s)
    _ = stop(second)
    expect peak_rate("text", since) == 10
  })
}

type Tenths = Int where 0 <= it <= 99
type Ending = signal(after: Tenths) | by_itself

// A service that takes up to 10 s to act may answer then, or may answer at once with an error.
test "however a run ends and however late a service acts, the next run keeps both limits" (
  ending: Ending,
  is_voice_late: Bool,
  answers_first: Bool,
  lateness: Tenths,
) {
  with_services(() => {
    phones = enroll(3)
    (late, quick) = if is_voice_late { ("voice", "text") } else { ("text", "voice") }
    set_peer(late, if answers_first { :late(100ms * lateness) } else { :slow(100ms * lateness) })
    if ending is :by_itself { answer(quick, phones) }
    command = "notice roster --text-rate 3 --voice-rate 3 --retry-wait 1ms"
    since = checkpoint()
    first = start_command(command)
    match ending {
      :signal(after) => {
        wait(500ms + 100ms * after)
        _ = stop(first, is_in_doubt: true)
      }
      :by_itself => expect first.wait_for_exit(1m) == 0
    }

    // The next run makes every request that it may, so one more request would break a limit.
    for service in [late, quick] { set_peer(service, :ok) }
    Peers.answering.clear()
    _ = enroll(12)
    second = start_command(command)
    wait(11s)
    _ = stop(second)
    expect peak_rate("text", since) == 3 and peak_rate("voice", since) == 3
  })
}

test "however runs end and however late a service acts, resuming keeps both limits" (
  how: Halt,
  between: Halt?,
  after: Tenths,
  lateness: Tenths,
) {
  with_services(() => {
    _ = enroll(40)
    for service in ["text", "voice"] { set_peer(service, :slow(100ms * lateness), optional: true) }
    options = "--text-rate 2 --retry-wait 1ms"
    since = checkpoint()
    first = start_command("{recorded} {options}")
    wait(1100ms + 100ms * after)
    halt(first, how)

    for service in ["text", "voice"] { set_peer(service, :ok) }
    if between is some(again) {
      brief = start_command("{resuming} {options}")
      wait(500ms)
      halt(brief, again)
    }

    requests = since.outgoing_calls("").size
    last = start_command("{resuming} {options}")
    wait(if (between else how) is :kill { 11500ms } else { 1500ms })
    expect since.outgoing_calls("").size > requests
    wait(9s)
    _ = stop(last)
    expect peak_rate("text", since) == 2 and peak_rate("voice", since) <= 2
  })
}

// ## Rests and pauses

test "a service that asks for a wait gets no requests until it's over" {
  with_services(() => {
    _ = enroll(30)
    set_peer_behavior("text", Behavior { response: :status(429), headers: [("retry-after", "60")] })
    process = start_command("notice roster")
    wait(2s)
    set_peer("text", :ok)
    wait(58s)
    expect not Peers.request_times.has("text")

    wait(5s)
    expect Peers.request_times.has("text")
    _ = stop(process)
  })
}

type RequestKind = message | poll

// Has the text service answer one request in this way, and returns how long it then goes without
// another. A message is always due by then, so only a rest or a pause holds it back.
fn quiet_after(kind: RequestKind, behavior: Behavior) -> Duration {
  _ = enroll(100)  // That's more than the voice service can take over meanwhile.
  process = start_command("notice roster --text-rate 1")
  wait(if kind is :poll { 5s } else { 500ms })
  since = checkpoint()
  set_peer_behavior("text", behavior)
  wait(1s)
  set_peer("text", :ok)
  wait(62s)
  _ = stop(process)

  calls = since.outgoing_calls("").filter(call => call.peer == "text")
  expect calls[0].text.starts_with(if kind is :poll { "GET" } else { "POST" })
  1ms * (calls[1].at - calls[0].at)
}

test "a failed poll is followed by the same rest or pause as a failed message" {
  with_services(() => {
    (behavior, least) = each(
      (Behavior { response: :status(400) }, 1s),
      (Behavior { response: :status(429) }, 5s),
      (Behavior { response: :status(500) }, 11s),
      (Behavior { response: :drop }, 11s),
      (Behavior { response: :stall }, 21s),  // That's the 10 s timeout, and then the long rest.
      (Behavior { response: :status(429), headers: [("retry-after", "60")] }, 60s),
      (Behavior { response: :status(503), headers: [("retry-after", "60")] }, 60s),
    )
    expect least < quiet_after(each(RequestKind.all), behavior) < least + 1200ms
  })
}

test "a 429 is obeyed even if its body never arrives in full" {
  with_services(() => {
    trickle = Behavior {
      response: :status(429),
      headers: [("retry-after", "40")],
      body: "Slow down. ".repeat(100),
      send_duration: 30s,
    }

    // The wait runs from when the request gives up on the body.
    expect 50s < quiet_after(each(RequestKind.all), trickle) < 51200ms
  })
}

test "a wait that a poll is asked for holds back every lane" {
  with_services(() => {
    _ = enroll(100)
    Peers.poll_failure = FakeResponse { status: 429, headers: [("retry-after", "60")] }
    process = start_command("notice roster")
    wait(6s)
    requests = Peers.request_times["text"].size
    wait(59s)
    expect Peers.request_times["text"].size == requests

    wait(2s)
    expect Peers.request_times["text"].size > requests
    _ = stop(process)
  })
}

test "a request may take up to 10 s" {
  with_services(() => {
    answer("text", [maria, priya])
    set_peer("text", :slow(9900ms))
    process = start_command("notice roster")
    wait(30s)
    expect stop(process) == ["Ben Reed"]
    expect not process.stderr().contains("failed")
  })
}

test "what's left of a Retry-After is kept, even if the date is set back" {
  with_services(() => {
    _ = enroll(100)
    set_peer_behavior("text", Behavior { response: :status(429), headers: [("retry-after", "60")] })
    first = start_command(recorded)
    wait(21s)
    halt(first, each(Halt.all))
    set_peer("text", :ok)
    (change, left) = each((0s, 40s), (0s - 24h, 60s))
    scenarios.move_clock(change)
    second = start_command(resuming)
    wait(left - 100ms)
    expect not Peers.request_times.has("text") and not Peers.sent.is_empty()

    wait(1500ms)
    expect Peers.request_times.has("text")
    _ = stop(second)
  })
}
