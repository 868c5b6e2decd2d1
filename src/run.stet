// Wires a campaign to the services, the record and the log, and sees it through to the exit.
import client
import sockets
import tasks
import uuid
import web
import ./campaign { Campaign }
import ./history { History }
import ./journal { Journal }
import ./logbook { Logbook }
import ./lookout { Lookout }
import ./office
import ./output
import ./pace { Pace }
import ./record { Record }
import ./resume { Now }
import ./service { Service }
import ./setup { CannotStart, Setup }
import ./shutdown { Shutdown }
import ./worker { Notices, Route }

// A run that's ready to be given its campaign. Until `last_arrival`, an earlier run's requests may
// reach a service.
pub type Run { routes: List<Route>, voice_pace: pace.State, last_arrival: MonotonicTime }

// Names a run's messages and events at the services. A run that resumes a record has that one's id.
pub fn new_id() -> Text { "{uuid.v4(Random.bytes(16))}" }

// `saved` is what the earlier runs did, if there were any. This fails if a service isn't set up.
pub fn Run.new(setup: Setup, run_id: Str, saved: History, now: Now) -> Run {
  Run {
    routes: connect(setup, run_id, saved, now),
    voice_pace: pace.State.new(setup.voice_rate, setup.retry_wait),
    last_arrival: resume.last_arrival(saved, now),
  }
}

fn connect(setup: Setup, run_id: Str, saved: History, now: Now) -> List<Route> {
  (texts, calls) = (
    web.from_env(url: "TEXT_URL", bearer: "TEXT_TOKEN"),
    web.from_env(url: "VOICE_URL", bearer: "VOICE_TOKEN"),
  ) catch e {
    fail CannotStart { problems: ["{e}"] }
  }

  [
    Route {
      service: Service.new(:text, texts, run_id),
      rate: setup.text_rate,
      schedule: resume.schedule_for(:text, saved, now),
    },
    Route {
      service: Service.new(:voice, calls, run_id),
      rate: setup.voice_rate,
      schedule: resume.schedule_for(:voice, saved, now),
    },
  ]
}

// Returns the exit code. `opening` goes through the logbook, since printing it could hold up the
// notice.
pub fn launch(take ready: Run, take campaign: Campaign, kept: Record?, opening: [Text]) -> u8 {
  claim before carry_out(_, given, _) { identical(given, old campaign) }
  claim last carry_out returned code and result == code

  // The worker logs failed requests itself, and says whose message each was.
  with Http = client.new_pool(quiet: true), Logbook = logbook.Backlog.new() {
    for line in opening { Logbook.add(line) }

    // There's no limit on the grace, since the list's reader may be as slow as a pager.
    (exit_code, _) =
      sockets.until_signal([:int, :term, :hup], forever, () => carry_out(ready, campaign, kept))
    exit_code
  }
}

// Reports as soon as the run ends, but returns only once a restart would keep the rate limits.
fn carry_out(take ready: Run, take campaign: Campaign, kept: Record?) -> u8 {
  claim before output.conclude(outstanding) {
    last worker.outstanding_at_stop returned left and outstanding == left
  }

  claim last output.conclude(_) returned code and result == code
  claim before shutdown.wait_out_doubt() { worker.run returned _ }
  claim shutdown.wait_out_doubt called

  // The record only says that the run has ended after that wait.
  claim before journal.close() { shutdown.wait_out_doubt returned _ }

  Run { routes, voice_pace, last_arrival } = take ready
  with Notices = take campaign,
      Pace = take voice_pace,
      Shutdown = shutdown.State.new(last_arrival),
      Journal = journal.State.new(kept is not none),
      Lookout = lookout.State.new(kept is not none) {
    shutdown.begin_at_cancel(() => journal.keep_during(kept, () => run_to_exit(routes, kept)))
  }
}

// A run shuts down in this order, whether it's stopped or has nobody left to contact:
// 1. The list is printed, while the requests under way are answered or cut off.
// 2. The office is no longer heeded.
// 3. The run waits until none of its requests can still reach a service.
// 4. The record is closed.
fn run_to_exit(routes: [Route], kept: Record?) -> u8 {
  exit_code = office.heed_during(kept, () => send_and_report(routes))
  logbook.write_during(() => {
    shutdown.wait_out_doubt()
    journal.close()
  })

  exit_code
}

fn send_and_report(routes: [Route]) -> u8 {
  (exit_code, _) = tasks.all(() => report_at_stop(), () => worker.run(routes))
  exit_code
}

// The log isn't written during the report, so that no line of it lands in the list. Nor can it then
// come between the record's last reading and the list.
fn report_at_stop() -> u8 {
  logbook.write_during(() => shutdown.wait(forever))
  output.conclude(worker.outstanding_at_stop())
}
