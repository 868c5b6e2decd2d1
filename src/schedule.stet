// When one service is to be polled, and when it has asked to be left alone.

const poll_interval = 5s

pub type Schedule {
  cursor: Text = "0",
  poll_due: MonotonicTime?,  // none while a poll is under way
  paused_until: MonotonicTime,
}
  // Nothing cuts a pause short.
  claim every method { @paused_until >= old @paused_until }

pub fn Schedule.new(now: MonotonicTime) -> Schedule {
  Schedule { poll_due: now + poll_interval, paused_until: now }
}

// Makes a poll due at once, from where an earlier run left off.
pub fn Schedule.catch_up(edit self, cursor: Text?, now: MonotonicTime) {
  @poll_due = now
  if cursor is some(saved) { @cursor = saved }
}

pub fn Schedule.pause(edit self, wait: Duration, now: MonotonicTime) {
  claim every time: MonotonicTime {
    @is_paused(time) == ((old self).is_paused(time) or time < now + wait)
  }

  @paused_until = max(@paused_until, now + wait)
}

pub fn Schedule.is_paused(self, now: MonotonicTime) -> Bool { now < @paused_until }

// Returns the cursor to poll from, if a poll is due. No other begins until this one has ended.
pub fn Schedule.begin_poll(edit self, now: MonotonicTime) -> Text? {
  if now < try @poll_due { return none }
  @poll_due = none
  @cursor
}

pub fn Schedule.end_poll(edit self, cursor: Str, has_more: Bool, now: MonotonicTime) {
  @poll_due = if has_more and cursor != @cursor { now } else { now + poll_interval }
  @cursor = cursor
}

// The interval runs from when the poll's lane is free again, after its rest and any pause.
// Otherwise polls that keep failing could be every request, and nothing would be sent.
pub fn Schedule.fail_poll(edit self, lane_free: MonotonicTime) {
  @poll_due = lane_free + poll_interval
}

test "polls go one at a time, and follow on at once while there's more to read" {
  start = MonotonicTime.distant_past()
  var schedule = Schedule.new(start)
  expect schedule.begin_poll(start + 4s) is none
  expect schedule.begin_poll(start + 5s) == "0"
  expect schedule.begin_poll(start + 6s) is none

  schedule.end_poll("a", true, start + 6s)
  expect schedule.begin_poll(start + 6s) == "a"

  // A service that says there's more, but doesn't move on, isn't believed.
  schedule.end_poll("a", true, start + 7s)
  expect schedule.begin_poll(start + 11s) is none
  expect schedule.begin_poll(start + 12s) == "a"
}
