// Rebuilds a campaign from its record, under the roster as it is now.
import ./campaign { Campaign }
import ./confirmation { Confirmation, counts_for }
import ./history { Attempt, History }
import ./outreach { Channel, PastTry, is_confirmed }
import ./schedule { Schedule }
import ./worker { max_lateness }

// How long retries wait for the replies to be read. A lane may be a second into its rest when this
// ends, and the limit is 15 s.
const longest_hold = 13900ms

// The record has dates, and a run has the monotonic clock. This is one reading of both.
pub data Now { date: Moment, time: MonotonicTime }

pub fn read_clocks() -> Now { Now { date: Clock.now(), time: Clock.monotonic() } }

// A date that's still to come was saved before the clock was set back, so it counts as now.
fn Now.time_at(self, past: Moment) -> MonotonicTime { @time - max(@date - past, 0s) }

// When the record's earlier runs can no longer reach a service. None of them is running `now`.
pub fn last_arrival(saved: History, now: Now) -> MonotonicTime {
  claim result >= now.time and (not saved.is_unfinished or result == now.time + 10s)

  if saved.is_unfinished { now.time + max_lateness } else { now.time }
}

// Replays the messages and the withdrawals in the order saved. A withdrawal hurries its household,
// and only the tries that follow it make up for that. `retry_wait` is for a message whose own run's
// is lost.
pub fn restore_tries(edit campaign: Campaign, saved: History, retry_wait: Duration, now: Now) {
  start = last_arrival(saved, now)
  for step in saved.messages_and_withdrawals() {
    match step {
      :message(id, attempt) => campaign.recall(id, past_try(attempt, retry_wait, now), start)
      :withdrawal(household) => campaign.hurry(household)
    }
  }

  unread = Channel.all.filter(channel => saved.may_have_replies(channel))
  campaign.hold_retries(unread, start + longest_hold)
}

fn past_try(attempt: Attempt, retry_wait: Duration, now: Now) -> PastTry {
  PastTry {
    ask: attempt.ask,
    fate: attempt.fate(),
    // A request that a kill interrupted ended by its time limit at the latest.
    ended: now.time_at(attempt.ending?.1 else (attempt.began + max_lateness)),
    retry_wait: attempt.retry_wait else retry_wait,
  }
}

pub fn schedule_for(channel: Channel, saved: History, now: Now) -> Schedule {
  // What's left of every wait that this service asked for is kept.
  claim every (pause, began) in saved.pauses {
    every time: MonotonicTime {
      pause.channel != channel
        or time >= now.time_at(began) + (pause.until - began)
        or result.is_paused(time)
    }
  }

  var restored = Schedule.new(now.time)
  if saved.may_have_replies(channel) { restored.catch_up(saved.cursors.get(channel), now.time) }
  for (pause, began) in saved.pauses {
    if pause.channel == channel { restored.pause(pause.until - began, now.time_at(began)) }
  }

  restored
}

// A child is confirmed if, and only if, one of these counts for that child.
pub spec fn has_just(campaign: Campaign, confirmations: [Confirmation]) -> Bool {
  every each in campaign.outreaches {
    every child in each.household.children {
      is_confirmed(child, each.confirmations)
        == any given in confirmations { counts_for(given, each.household, child) }
    }
  }
}

pub fn restore_confirmations(edit campaign: Campaign, saved: History) {
  // No saved confirmation is lost, and none confirms a child for whom it doesn't count.
  claim campaign.outreaches.size == old campaign.outreaches.size
  claim every at, before in old campaign.outreaches {
    campaign.outreaches[at].household == before.household
      and every child in before.household.children {
        is_confirmed(child, campaign.outreaches[at].confirmations)
          == (is_confirmed(child, before.confirmations)
            or any given in saved.confirmations { counts_for(given, before.household, child) })
      }
  }

  for given in saved.confirmations { _ = campaign.accept(given) }
}
