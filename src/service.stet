// The client for the text service and for the voice service, which have the same API (SERVICES.md).
// Each call here makes at most one request, so that its caller can count them.
import json { Json }
import web
import ./campaign { Event, Message }
import ./outreach { Channel }

const timeout = 10s

// How long to leave a service alone after a 429 that has no Retry-After.
const default_pause = 5s

// Requests a second. Each is a task and a connection, so there has to be some bound.
pub type Rate = Int where 1 <= it <= 1000

// `run_id` names this run's messages and events at the service.
pub type Service { pub readonly channel: Channel, api: web.Client, run_id: Text }
  claim @api.retry is none and @api.network?.reuse == :never and @api.timeout == timeout

// A request that didn't succeed. If it's `in_doubt`, the service may have acted on it, or may yet.
// `pause` is how long the service asked to be left alone.
pub data Trouble { reason: Text, in_doubt: Bool, pause: Duration = 0s }

// Pass `cursor` to the next poll, to get the events that follow these.
pub data Page { events: List<Event>, cursor: Text, has_more: Bool }

data MessageBody is Json { id: Text, to: Text, text: Text }

// Each event is read by itself. One that failed its page would fail it at every later poll too.
data PageBody is Json { events: List<json.RawJson>, cursor: Text, more: Bool = false }
data EventBody is Json { kind: Text, message: Text?, from: Text? }

pub fn Service.new(channel: Channel, api: web.Client, run_id: Str) -> Service {
  // The client resends a request that's lost on a reused connection, and nobody would count that.
  network = web.Network { reuse: :never }
  Service { channel, api: web.Client { ..api, timeout, network, retry: none }, run_id }
}

pub fn Service.send(self, message: Message) {
  // What's posted is this message's own id, number and text.
  claim before web.Client.send(_, _, request) {
    request.body is :json(posted)
      and json.spells(posted, MessageBody { id: message.id, to: message.to, text: message.text })
  }

  body = json.encode(MessageBody { id: message.id, to: message.to, text: message.text })
  request = web.Request { method: "POST", body: :json(body), truncate_body: true }
  result = @api.send("/runs/{@run_id}/messages", request)
  if result.status() is not some(200..=299) { fail Trouble.from_answer(result) }
}

pub fn Service.poll(self, cursor: Str) -> Page {
  // The page has every event of the reply, in order.
  claim if succeeds {
    last json.decode<PageBody>(_, _) returned body
      and result.cursor == body.cursor
      and result.events.size == body.events.size
      and every at, event in body.events { result.events[at] == read_event(event) }
  }

  result = @api.send("/runs/{@run_id}/events?after={cursor}", web.Request { truncate_body: true })
  :response(response) = result else fail Trouble.from_answer(result)
  if not response.ok() { fail Trouble.from_answer(result) }

  // One event may quote a reply that isn't UTF-8, which mustn't spoil the rest.
  page = json.decode<PageBody>(response.lossy_text()) catch e {
    fail Trouble { reason: "its events can't be read: {e.text()}", in_doubt: false }
  }

  Page { events: page.events.map(read_event), cursor: page.cursor, has_more: page.more }
}

fn read_event(source: json.RawJson) -> Event {
  meaning_of(source.decode<EventBody>() catch _ { return :unreadable })
}

fn meaning_of(event: EventBody) -> Event {
  claim if result is :confirmation(id, phone) {
    event.kind == "confirmed" and event.message == id and event.from == phone
  } else {
    event.kind != "confirmed" or event.message is none or event.from is none
  }

  // Nothing that a service calls a confirmation is passed over in silence.
  claim (result is :receipt) == (event.kind != "confirmed")

  if event.kind != "confirmed" { return :receipt }
  (some(id), some(phone)) = (event.message, event.from) else return :unreadable
  :confirmation(id, phone)
}

// Requests set `truncate_body`, so that an error whose body breaks off still has its Retry-After.
fn Trouble.from_answer(answer: web.SendResult) -> Trouble {
  claim if answer is :response(response) {
    last web.Response.retry_after(refusal, _, _) returned asked
      and identical(refusal, response)
      and (asked is none or asked == result.pause)
  }

  in_doubt = not answer.shows_not_done()
  usual_pause = if answer.status() == 429 { default_pause } else { 0s }
  :response(response) = answer
    else return Trouble { reason: answer.describe(), in_doubt, pause: usual_pause }

  pause = response.retry_after(Clock.now()) else usual_pause
  Trouble { reason: "it answered with status {response.status}", in_doubt, pause }
}
