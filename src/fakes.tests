// Both services as SERVICES.md describes them, and the families behind them.
import json { Json }
import server/scenarios { FakeResponse, PeerRequest, Peers }

// A message that went out. `channel` is "text" or "voice".
pub data Sent { channel: Text, run: Text, id: Text, to: Text, text: Text, at: MonotonicTime }

data Event is Json { kind: Text, message: Text, from: Text }
data Page is Json { events: List<json.RawJson>, cursor: Text, more: Bool }

pub shared data FakeServices {
  // Those who confirm at once, each a channel and a phone. Other messages only get a receipt.
  answering: Set<(Text, Text)> = Set(),
  // The numbers that the text service refuses.
  landlines: Set<Text> = Set(),
  // If this is set, it's the answer to every poll.
  poll_failure: FakeResponse? = none,
  page_size: Size = 20,
  sent: List<Sent> = [],
  // When each channel acted on each request.
  request_times: Map<Text, List<MonotonicTime>> = Map(),
  // The events of each channel and run.
  feeds: Map<(Text, Text), List<json.RawJson>> = Map(),
}

pub FakeServices is Peers {
  fn respond(edit self, request: PeerRequest) -> FakeResponse {
    @request_times.get_or_insert(request.peer, []).push(Clock.monotonic())
    if request.header("authorization") != "Bearer {request.peer}-token" {
      return FakeResponse { status: 401 }
    }

    match request.route {
      ["POST", "runs", run, "messages"] => @accept(request, run)
      ["GET", "runs", run, "events"] => @poll_failure else @page(request, run)
      else => FakeResponse { status: 404 }
    }
  }
}

fn FakeServices.accept(edit self, request: PeerRequest, run: Str) -> FakeResponse {
  id = request.text_at("id")
  expect not @sent.any(earlier => earlier.id == id)  // No message is sent twice.

  to = request.text_at("to")
  if request.peer == "text" and @landlines.has(to) { return FakeResponse { status: 422 } }

  sent = Sent {
    channel: request.peer,
    run,
    id,
    to,
    text: request.text_at("text"),
    at: Clock.monotonic(),
  }

  @sent.push(sent)
  @report(sent, "delivered", to)
  if @answering.has((sent.channel, sent.to)) { @report(sent, "confirmed", to) }
  FakeResponse { status: 202 }
}

pub fn FakeServices.report(edit self, sent: Sent, kind: Str, from: Str) {
  @publish(sent, json.encode(Event { kind, message: sent.id, from }))
}

// Adds any JSON at all to the events of this message's channel and run.
pub fn FakeServices.publish(edit self, sent: Sent, event: Str) {
  raw = json.RawJson.read_json(event) else panic("an event is JSON")
  @feeds.get_or_insert((sent.channel, sent.run), []).push(raw)
}

fn FakeServices.page(edit self, request: PeerRequest, run: Str) -> FakeResponse {
  after = request.query.get("after")?.to_int() else return FakeResponse { status: 400 }
  feed = @feeds.get_or_insert((request.peer, run), [])
  end = min(after + @page_size, feed.size)
  page = Page { events: feed[after..end], cursor: "{end}", more: end < feed.size }
  FakeResponse { body: json.encode(page) }
}
