// How fast the voice service is getting through its line, and so how much of the line texts have to
// leave to it. A text begins a new wait, during which its household can't be called.
import ./outreach { Channel, RetryWait, takeover_delay }
import ./service { Rate }

// A household that has been due for this long has been in the line throughout, so this is how long
// the service has had to show that it works.
const window = takeover_delay

// How long a text may take to be saved and answered, before its household's wait begins.
const text_allowance = 15s

// What a lane has just done.
pub type Activity = found_nobody | began_message | had_message_taken

pub type State {
  voice_rate: Rate,
  retry_wait: RetryWait,
  // When a lane was free to make a call, oldest first.
  chances: Deque<MonotonicTime> = Deque(),
  // When the service last took a call, or there was nobody to call.
  worked_at: MonotonicTime? = none,
}

pub shared port Pace = State { note, reserve }

pub fn State.new(voice_rate: Rate, retry_wait: RetryWait) -> State {
  State { voice_rate, retry_wait }
}

// Every lane calls this, but only the voice service's pace matters.
pub fn State.note(edit self, channel: Channel, activity: Activity, now: MonotonicTime) {
  if channel is not :voice { return }
  if activity is :found_nobody | :had_message_taken { @worked_at = now }
  if activity is :found_nobody | :began_message {
    @forget_old_chances(now)
    @chances.push_back(now)
  }
}

// How many households would keep the service busy until one that's texted now is due again. It
// allows for twice the recent pace, so that a hiccup doesn't give the line away.
pub fn State.reserve(edit self, now: MonotonicTime) -> Size {
  @forget_old_chances(now)
  worked_at = @worked_at else return 0
  if now - worked_at >= window { return 0 }

  calls_per_window = min(2 * @chances.size, @voice_rate * window.seconds())
  (calls_per_window * (@retry_wait + text_allowance).seconds()).ceil_div(window.seconds())
}

fn State.forget_old_chances(edit self, now: MonotonicTime) {
  while @chances.first() is some(chance) and now - chance >= window { @chances.pop_front() }
}

test "the reserve follows the recent pace, up to the rate, while the service works" {
  start = MonotonicTime.distant_past()
  var pace = State.new(2, 2m)
  for second in 0..30 { pace.note(:voice, :began_message, start + 1s * second) }
  expect pace.reserve(start + 29s) == 0  // Every call has failed.

  for activity in Activity.all { pace.note(:text, activity, start + 29s) }
  expect pace.reserve(start + 29s) == 0  // Texts say nothing of the voice service.

  pace.note(:voice, :had_message_taken, start + 29s)
  for _ in 0..20 { pace.note(:voice, :began_message, start + 29s) }
  expect pace.reserve(start + 29s) == 270 and pace.reserve(start + 49s) == 270
  expect pace.reserve(start + 58s) == 189 and pace.reserve(start + 59s) == 0
}
