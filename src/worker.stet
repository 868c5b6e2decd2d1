// Carries out a campaign, within each service's rate limit.
//
// A service that allows n requests a second gets n lanes. A lane makes one request at a time, and
// rests for a second after each has ended. So no second has two arrivals from one lane, however
// unevenly the network delays them. A limiter that counts requests as they leave can't promise
// that.
import format { Flat }
import tasks
import web
import ./campaign { Campaign, Heard, Message }
import ./history { Bookmark, Outcome, Pause, Posting }
import ./journal
import ./logbook { Logbook }
import ./lookout
import ./outreach { Fate }
import ./pace { Pace }
import ./report { Outstanding }
import ./schedule { Schedule }
import ./service { Rate, Service, Trouble }
import ./shutdown { Shutdown }

// The services' one second, and a margin for a clock that runs at another speed.
const usual_rest = 1050ms

// How long after it was sent a request can still reach a service (SERVICES.md).
pub const max_lateness = 10s

// How long a shutdown lets the requests that are under way finish. Cutting one off leaves it in
// doubt, so the exit can be this and `max_lateness` after a stop, which has to be within 12 s.
const answer_grace = 1s

// A service, its limit, and where an earlier run left off with it.
pub data Route { service: Service, rate: Rate, schedule: Schedule }

pub shared port Notices = Campaign {
  next_message,
  ask,
  finish,
  reply_in,
  hear,
  accept,
  withdraw,
  mark_read,
  is_complete,
  outstanding,
}

shared port Timing = Schedule { pause, is_paused, begin_poll, end_poll, fail_poll }

// Runs until the shutdown has begun and every request has ended. The last confirmation begins it.
pub fn run(routes: [Route]) {
  // Printing blocks every lane until someone reads it. Main tells the client to log nothing.
  claim never uses Log except [web.Client.send]
  claim never uses Console
  claim never uses Stdout
  claim never uses Stderr

  shutdown.wait_out_earlier_run()
  tasks.cancel_when(
    () => tasks.each_index(routes.size, at => run_lanes(routes[at])),
    () => {
      shutdown.wait(forever)
      _ = tasks.sleep(answer_grace)
    },
  )
}

// Waits for the shutdown to begin, and returns the children who are unconfirmed then.
pub fn outstanding_at_stop() -> List<Outstanding> {
  claim last Notices.outstanding returned left and result == left

  // An entry that was taken back just before the stop mustn't keep a child off the list.
  claim before Notices.outstanding() { lookout.catch_up returned _ }
  claim before lookout.catch_up() { shutdown.wait returned _ }

  shutdown.wait(forever)
  lookout.catch_up()
  Notices.outstanding()
}

fn run_lanes(route: Route) {
  claim run_lane.calls.size <= route.rate

  with Timing = copy route.schedule { tasks.each_index(route.rate, _ => run_lane(route.service)) }
}

// A lane begins with a rest, since an earlier run may have only just exited.
fn run_lane(service: Service) {
  claim before rest_and_work(_, rest) {
    rest_and_work never called or last rest_and_work returned some(asked) and rest == asked
  }

  // It never gives up by itself.
  claim last rest_and_work returned none

  var rest = usual_rest
  loop { rest = rest_and_work(service, rest) else return }
}

// Returns how long the next rest has to be, or none if the run is ending.
fn rest_and_work(service: Service, rest: Duration) -> Duration? {
  proved require rest > 1s
  claim if result is some(next) { next > 1s } else { has_rested(rest) returned false }

  // Every request has a whole rest of its own before it.
  claim before web.Client.send(_, _, _) { has_rested(rest) returned true }
  claim web.Client.send.calls.size <= 1
  claim never uses network except [web.Client.send]

  // The client doesn't add requests of its own, and gives up on one after 10 s.
  claim before web.Client.send(api, _, request) {
    api.retry is none
      and api.network?.reuse == :never
      and request.max_redirects == 0
      and api.timeout == 10s
      and request.timeout is none
  }

  // A request that may yet reach the service has its 10 s to do so, and then a second of its own.
  claim every web.Client.send(_, _, _) returned answer {
    answer.status() is some(200..=299)
      or answer.shows_not_done()
      or result is some(next) and next > 11s
  }

  // The exit allows it those 10 s too, and no request begins once the shutdown has.
  claim after web.Client.send(_, _, _) returned answer {
    answer.status() is some(200..=299)
      or answer.shows_not_done()
      or any Clock.monotonic() returned ended { Shutdown.allow_for_arrival(ended + 10s) called }
  }

  claim before web.Client.send(_, _, _) { last Shutdown.has_begun returned false }

  // The wait that a failure asks for becomes a pause, and no lane begins a request during one.
  claim after web.Client.send(_, _, _) returned answer {
    answer.status() is some(200..=299)
      or any Trouble.from_answer(failure) returned _ { identical(failure, answer) }
  }

  claim after Trouble.from_answer(_) returned trouble { Timing.pause(wait: trouble.pause) called }
  claim before web.Client.send(_, _, _) { last Timing.is_paused returned false }

  if not has_rested(rest) { return none }
  make_request(service) catch trouble {
    now = Clock.monotonic()
    Timing.pause(trouble.pause, now)
    if trouble.pause > 0s {
      journal.add(:paused(Pause { channel: service.channel, until: Clock.now() + trouble.pause }))
    }

    if trouble.in_doubt { Shutdown.allow_for_arrival(now + max_lateness) }
    return rest_after(trouble)
  }

  usual_rest
}

fn has_rested(rest: Duration) -> Bool {
  shutdown.wait(rest)
  not Shutdown.has_begun() and not tasks.is_canceled()
}

fn rest_after(trouble: Trouble) -> Duration {
  if trouble.in_doubt { max_lateness + usual_rest } else { usual_rest }
}

// Makes at most one request. Polls go first, so that a long line of messages can't hold them up.
fn make_request(service: Service) {
  // A message that's handed out is posted, unless a stop or a pause has come since. Either way it's
  // finished, or its household would wait for ever.
  claim after Notices.next_message(_, _, _) returned some(message) {
    Notices.finish(message.id, _, _) called
      and (Service.send(_, message) called
        or Shutdown.has_begun returned true
        or Timing.is_paused returned true)
  }

  // It's only taken to be unsent if it wasn't posted, or the answer shows that.
  claim before Notices.finish(_, fate, _) {
    if web.Client.send never called {
      fate is :unsent
    } else {
      last web.Client.send(_, _, _) returned answer and (fate is :sent or answer.shows_not_done())
    }
  }

  now = Clock.monotonic()
  if Timing.is_paused(now) { return }
  if Timing.begin_poll(now) is some(cursor) { return poll(service, cursor) }

  message = Notices.next_message(service.channel, now, Pace.reserve(now))
    else return Pace.note(service.channel, :found_nobody, now)
  Pace.note(service.channel, :began_message, now)
  send(service, message)
}

fn send(service: Service, message: Message) {
  // It's saved first, so that a reply counts even if a kill comes before the service's answer.
  claim before Service.send(_, _) { journal.wait_for_save returned _ }
  claim before journal.wait_for_save() {
    last journal.Journal.add(entry, _) returned _
      and entry is :message(posting)
      and posting.id == message.id
  }

  ask = Notices.ask(message.id) else panic("the message came from next_message")
  journal.add(:message(Posting { id: message.id, ask: Flat(ask) }))
  journal.wait_for_save()
  if Shutdown.has_begun() or Timing.is_paused(Clock.monotonic()) { return finish(message, :unsent) }

  service.send(message) catch trouble {
    finish(message, if trouble.in_doubt { :sent } else { :unsent })
    warn(service, "the message to {message.to} ({message.household})", trouble)
    fail trouble
  }

  finish(message, :sent)
  Pace.note(service.channel, :had_message_taken, Clock.monotonic())
}

fn finish(message: Message, fate: Fate) {
  Notices.finish(message.id, fate, Clock.monotonic())
  journal.add(:outcome(Outcome { id: message.id, fate }))
}

fn poll(service: Service, cursor: Str) {
  // The campaign hears exactly the page's events, and only then does the cursor move past them.
  claim before Timing.end_poll(next, _, _) {
    last Service.poll(_, from) returned page
      and from == cursor
      and next == page.cursor
      and Notices.hear.calls.map(call => call.args.event) == page.events
  }

  // Whatever the campaign has heard may be shown, so each of the page's replies is saved first.
  claim before Notices.hear(_) { journal.wait_for_save returned _ }
  claim before journal.wait_for_save() {
    last Service.poll(_, _) returned page
      and Notices.reply_in.calls.map(call => call.args.event) == page.events
      and every Notices.reply_in(_) returned found {
        found is none or any journal.Journal.add(entry, _) returned _ {
          entry is :confirmed(given) and found == given
        }
      }
  }

  claim if succeeds { Timing.end_poll called } else { Timing.fail_poll called }

  page = service.poll(cursor) catch trouble {
    Timing.fail_poll(Clock.monotonic() + max(rest_after(trouble), trouble.pause))
    warn(service, "a poll", trouble)
    fail trouble
  }

  for at, event in page.events {
    invariant Notices.reply_in.calls.map(call => call.args.event) == page.events[..at]

    if Notices.reply_in(event) is some(reply) { journal.add(:confirmed(reply)) }
  }

  if page.cursor != cursor {
    journal.add(:polled(Bookmark { channel: service.channel, cursor: page.cursor }))
  }

  journal.wait_for_save()
  for at, event in page.events {
    invariant Notices.hear.calls.map(call => call.args.event) == page.events[..at]

    if Notices.hear(event) is some(heard) { Logbook.add(describe(heard)) }
  }

  unreadable = page.events.count(event => event is :unreadable)
  if unreadable > 0 {
    Logbook.add(
      "{service.channel.name} service: skipped {unreadable.with_noun("unreadable event")}"
    )
  }

  Timing.end_poll(page.cursor, page.has_more, Clock.monotonic())
  if not page.has_more { Notices.mark_read(service.channel) }
  if Notices.is_complete() {
    lookout.catch_up()  // An entry may have just been taken back.
    if Notices.is_complete() { Shutdown.begin() }
  }
}

fn describe(heard: Heard) -> Text {
  match heard {
    :progress(progress) => {
      effect = report.which_leaves(progress.children_left)
      "{progress.household}: {progress.guardian} confirmed, {effect}"
    }
    :wrong_number(household, sent_to, from) =>
      "{household}: ignored a confirmation from {from}, since its message went to {sent_to}"
    :outdated(household, guardian, from) =>
      "{household}: ignored {guardian}'s confirmation from {from}, since the roster has changed"
  }
}

// A request that was cut off because the run is ending isn't the service's fault.
fn warn(service: Service, request: Str, trouble: Trouble) {
  if not tasks.is_canceled() {
    Logbook.add("{service.channel.name} service: {request} failed: {trouble.reason}")
  }
}
