// How fast the voice service is getting through its line, and so how much of the line texts have to
// leave to it. A text begins a new wait, during which its household can't be called.
import ./outreach { RetryWait, takeover_delay }
import ./service { Rate }

// A household that has been due for this long has been in the line throughout, so this is how long
// the service has had to show that it works.
const window = takeover_delay

// How long a text may take to be saved and answered, before its household's wait begins.
const text_allowance = 15s

pub type Pace {
  rate: Rate,
  retry_wait: RetryWait,
  // When a lane was free to make a call, oldest first.
  turns: Deque<MonotonicTime> = Deque(),
  // When the service last took a call, or there was nobody to call.
  worked_at: MonotonicTime? = none,
}

pub shared port Dialing = Pace { count_turn, mark_working, reserve }

pub fn Pace.new(rate: Rate, retry_wait: RetryWait) -> Pace { Pace { rate, retry_wait } }

pub fn Pace.count_turn(edit self, now: MonotonicTime) {
  @forget_old_turns(now)
  @turns.push_back(now)
}

pub fn Pace.mark_working(edit self, now: MonotonicTime) { @worked_at = now }

// How many households would keep the service busy until one that's texted now is due again. It
// allows for twice the recent pace, so that a hiccup doesn't give the line away.
pub fn Pace.reserve(edit self, now: MonotonicTime) -> Size {
  @forget_old_turns(now)
  worked_at = @worked_at else return 0
  if now - worked_at >= window { return 0 }

  calls_per_window = min(2 * @turns.size, @rate * window.seconds())
  (calls_per_window * (@retry_wait + text_allowance).seconds()).ceil_div(window.seconds())
}

fn Pace.forget_old_turns(edit self, now: MonotonicTime) {
  while @turns.first() is some(turn) and now - turn >= window { @turns.pop_front() }
}

test "the reserve follows the recent pace, up to the rate, while the service works" {
  start = MonotonicTime.distant_past()
  var pace = Pace.new(2, 2m)
  for second in 0..30 { pace.count_turn(start + 1s * second) }
  expect pace.reserve(start + 29s) == 0  // Every call has failed.

  pace.mark_working(start + 29s)
  for _ in 0..20 { pace.count_turn(start + 29s) }
  expect pace.reserve(start + 29s) == 270 and pace.reserve(start + 49s) == 270
  expect pace.reserve(start + 58s) == 189 and pace.reserve(start + 59s) == 0
}
