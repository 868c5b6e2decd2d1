// Texts leave the voice service enough of its line to keep it busy, while it works.
import server/scenarios {
  Behavior, Checkpoint, Peers, checkpoint, set_peer, set_peer_behavior, start_command, wait,
}
import ../fakes { FakeServices }
import ../main { with_services }
import ../samples { oak, priya }
import ./helpers/records { enter, recorded, take_back }
import ./helpers/rosters { enroll }
import ./helpers/runs { Seconds, answer, messages_by, tries_of }

with scenarios, Peers = FakeServices {}

test "families who don't answer texts are all called within 6 minutes" {
  set_time_limit(120s)
  with_services(() => {
    (count, rate, texts): (Int, Int, scenarios.PeerResponse) =
      each((300, 10, :ok), (300, 100, :ok), (200, 100, :stall), (200, 100, :status(500)))
    phones = enroll(count)
    answer("voice", phones)
    set_peer("text", texts)
    process = start_command("notice roster --text-rate {rate}")
    expect process.wait_for_exit(6m) == 0
    expect messages_by("voice").map(sent => sent.to).sorted() == phones
  })
}

test "texts take over a line for calls within 30 s of the voice service's breaking down" {
  with_services(() => {
    phones = enroll(100)
    process = start_command("notice roster --text-rate 100 --voice-rate 1")
    wait(each(110s, 150s))  // The calls begin at 121 s.
    set_peer_behavior(
      "voice",
      each(
        Behavior { response: :stall },
        Behavior { response: :down },
        Behavior { response: :status(500) },
        Behavior { response: :status(401) },
        Behavior { response: :status(429), headers: [("retry-after", "600")] },
      ),
    )
    began = Peers.sent.size
    wait(if began == phones.size { 45s } else { 33s })
    expect Peers.sent.size >= 2 * phones.size - 10

    // A refused call is followed by a text in 10 s. Up to three are in doubt, and have the whole
    // wait.
    wait(10s)
    expect 2 * phones.size - 3 <= Peers.sent.size <= 2 * phones.size
    process.signal(:kill)
  })
}

test "a voice service that falters for a moment keeps its line" {
  with_services(() => {
    phones = enroll(200)
    answer("voice", phones)
    process = start_command("notice roster --text-rate 100")
    wait(160s)
    set_peer("voice", each(:status(500), :status(422), :status(429)))
    wait(1100ms)
    set_peer("voice", :ok)
    wait(100s)
    expect messages_by("text").size <= phones.size + 2  // A refused call is followed by a text.
    process.signal(:kill)
  })
}

test "texts still reach the families far down a long line for calls, who keep their whole wait" {
  set_time_limit(120s)
  with_services(() => {
    phones = enroll(2000)
    answer("voice", phones)
    process = start_command("notice roster --text-rate 100")
    wait(330s)
    process.signal(:kill)

    var times = Map<Text, List<MonotonicTime>>()
    for sent in Peers.sent { times.get_or_insert(sent.to, []).push(sent.at) }
    expect phones.all(phone => times[phone].size >= 2)
    for _, each in times {
      for n in 1..each.size { expect each[n] - each[n - 1] >= 2m }
    }

    calls = messages_by("voice")
    for n in 1..calls.size { expect calls[n].at - calls[n - 1].at < 2s }
  })
}

test "a family whose entry is taken back long after its text is left to an idle voice service" {
  with_services(() => {
    set_peer("voice", :slow(400ms))  // So that the two services' lanes don't keep in step.
    process = start_command("{recorded} --text-rate 50 --voice-rate 1")
    wait(2s)
    enter("Priya Shah", oak)
    wait(200s + 250ms * each(0..4))
    take_back("Priya Shah", oak)
    wait(4s)
    expect tries_of(priya).map(sent => sent.channel) == ["text", "voice"]
    process.signal(:kill)
  })
}

// A request to send a message, whatever came of it. `at` is in ms.
data Post { channel: Text, at: Int, to: Text }

fn posts(since: Checkpoint) -> List<Post> {
  since.outgoing_calls("").filter(call => call.text.starts_with("POST")).map(call => Post {
    channel: call.peer,
    at: call.at,
    to: (call.body.cut_text(`"to":"`).1 else "").cut('"').0,
  })
}

table TextService | response: scenarios.PeerResponse {
  healthy         | :ok
  stalling        | :stall
  broken          | :status(500)
}

table Enrollment | count: Int {
  small          | 20
  medium         | 45
  large          | 80
}

type Latency = Int where 0 <= it <= 3

// The voice service works, however slowly, though it may begin by refusing every call.
test "repeat texts never leave a working voice service idle while a family awaits its first call" (
  enrollment: Enrollment,
  texts: TextService,
  are_texts_fast: Bool,
  retry_wait: Seconds,
  latency: Latency,
  are_calls_answered: Bool,
  begins_refusing: Bool,
) {
  set_time_limit(120s)
  with_services(() => {
    phones = enroll(enrollment.count)
    if are_calls_answered { answer("voice", phones) }
    set_peer("text", texts.response)
    if begins_refusing { set_peer("voice", :status(401)) }
    rates = "--text-rate {if are_texts_fast { 40 } else { 5 }} --voice-rate 1"
    process = start_command("notice roster {rates} --retry-wait {retry_wait + 1}s")
    if begins_refusing { wait(2m) }
    var last_channels = Map.of(posts(Checkpoint {}), post => (post.to, post.channel))
    set_peer("voice", :slow(1s * latency))
    since = checkpoint()
    for _ in 0..150 {
      if Set.of(messages_by("voice").map(sent => sent.to)).size < phones.size { wait(10s) }
    }

    process.signal(:kill)
    calls = posts(since).filter(post => post.channel == "voice")
    first_calls = Map.of(calls.reversed(), call => (call.to, call.at))
    expect first_calls.size == phones.size

    // The one lane may make a poll between two calls.
    pauses = List
      .filled_by(calls.size - 1, n => (calls[n].at, calls[n + 1].at))
      .filter(((from, to)) => to - from > 2 * (1000 * latency + 1100))
    works_from = if begins_refusing { calls[0].at + 1000 * latency + 100 } else { 0 }
    for post in posts(since) {
      // A text that follows a call, even a refused one, is only taking its own turn.
      is_repeat = post.channel == "text" and last_channels.get(post.to) == "text"
      last_channels[post.to] = post.channel
      if is_repeat and post.at >= works_from {
        expect not pauses.any(((from, to)) => post.at < from and to <= first_calls[post.to])
      }
    }
  })
}
