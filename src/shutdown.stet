// How a run ends, so that another can start as soon as it has exited.
//
// A new run rests for a second before its first request. That keeps the rate limits only if none of
// the old run's requests can still arrive, so the old run stays until then.
import tasks
import ./logbook { Logbook }

const begun = tasks.Notify.new()

pub type State {
  is_stopping: Bool = false,
  // No request that has ended, nor any of an earlier run's, can reach a service after this.
  last_arrival: MonotonicTime,
}
  // Nothing undoes a stop, or forgets a request that's in doubt.
  claim every method {
    (@is_stopping or not old @is_stopping) and @last_arrival >= old @last_arrival
  }

pub shared port Shutdown = State { begin, has_begun, allow_for_arrival, doubt_left }

pub fn State.new(last_arrival: MonotonicTime) -> State { State { last_arrival } }

pub fn State.begin(edit self) {
  @is_stopping = true
  begun.wake_all()
}

pub fn State.has_begun(self) -> Bool { @is_stopping }

// Records that a request may still reach a service, as late as `latest`.
pub fn State.allow_for_arrival(edit self, latest: MonotonicTime) {
  claim @last_arrival == max(old @last_arrival, latest)

  @last_arrival = max(@last_arrival, latest)
}

fn State.doubt_left(self, now: MonotonicTime) -> Duration { @last_arrival - now }

// Runs `work` to its end. A cancel, as by a signal, only begins the shutdown.
pub fn begin_at_cancel<R>(work: fn() -> R) -> R {
  tasks.cancel_when(
    () => tasks.uncanceled(forever, work),
    () => {
      _ = tasks.sleep(forever)
      Shutdown.begin()
    },
  )
}

// Waits until the shutdown has begun, or for `timeout` if that's sooner.
pub fn wait(timeout: Duration) { _ = begun.wait_until(timeout, () => Shutdown.has_begun()) }

// Call this before the first request. It only waits if the run that this resumes was killed.
pub fn wait_out_earlier_run() {
  left = Shutdown.doubt_left(Clock.monotonic())
  if left <= 0s { return }

  Logbook.add(
    "Waiting {left.ms().ceil_div(1000)} s to begin, since the last run was cut short, and its "
      + "requests may still reach a service."
  )
  wait(left)
}

// Call this once every request has ended.
pub fn wait_out_doubt() {
  left = Shutdown.doubt_left(Clock.monotonic())
  if left <= 0s { return }

  Logbook.add(
    "Waiting {left.ms().ceil_div(1000)} s to exit, since a request may still reach a service, and "
      + "a restart before then could exceed its rate limit."
  )
  _ = tasks.sleep(left)
}
