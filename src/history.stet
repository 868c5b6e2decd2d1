// What a record says, and how that's spelled. It's a line of JSON for each thing that happened.
// Beginning with a brace also keeps a record from being sent as the notice.
//
// No part of a line is valid JSON, so one that a kill cut short can't be taken for another.
import format { Flat }
import json { Json }
import time
import ./confirmation { Ask, Confirmation, Withdrawal, is_entry_of }
import ./outreach { Channel, Fate }

// The first line. `run_id` names all of the record's messages and events at the services.
pub data Header { made: Moment, run_id: Text, notice: Text }

Header is Json {
  is_saved = true
  made as "closure_notice_record"
  run_id as "run"
}

pub type Entry =
  | started(Start)    // saved before a run's first request
  | message(Posting)  // saved before the message is posted
  | outcome(Outcome)
  | confirmed(Confirmation)
  | withdrawn(Withdrawal)
  | polled(Bookmark)  // saved after the confirmations that come before it
  | paused(Pause)
  | ended  // saved once none of that run's requests can still reach a service

pub data Start { retry_wait_seconds: time.Seconds }
pub data Bookmark { channel: Channel, cursor: Text }
pub data Pause { channel: Channel, until: Moment }
pub data Posting { id: Text, ask: Flat<Ask> }
pub data Outcome { id: Text, fate: Fate }

Entry is Json { tag = :member("kind") }

data Line { at: Moment, entry: Flat<Entry> }

Line is Json { is_saved = true }

pub fn Header.line(self) -> Text { "{json.encode(self)}\n" }

pub fn Entry.line(self, at: Moment) -> Text { "{json.encode(Line { at, entry: Flat(self) })}\n" }

// A message, and how its request ended, unless a kill came first.
pub data Attempt { ask: Ask, began: Moment, retry_wait: Duration?, ending: (Fate, Moment)? = none }

// One that a kill interrupted may have gone out.
pub fn Attempt.fate(self) -> Fate { @ending?.0 else :sent }

pub type OfficeChange = entered(Confirmation) | withdrawn(Withdrawal, attempts_before: Size)

// All that a record says. It doesn't depend on the roster.
pub data History {
  attempts: Map<Text, Attempt> = Map(),     // by id, in the order that they began
  confirmations: List<Confirmation> = [],   // those not taken back, in the order saved
  office_changes: List<OfficeChange> = [],  // all of them, in the order saved
  // When the first message or confirmation was saved, whatever has become of it.
  first_used: Moment? = none,
  cursors: Map<Channel, Text> = Map(),
  pauses: List<(Pause, Moment)> = [],  // each with when it began
  retry_wait: Duration? = none,        // the latest run's
  // The latest run isn't known to have ended, so its requests may be on their way.
  is_unfinished: Bool = false,
  unreadable_lines: Int = 0,
}

pub fn read_header(line: [u8]) -> Header? {
  json.decode_saved<Header>(line) catch _ { return none }
}

// Reads lines that follow the header.
pub fn read(lines: [u8]) -> History {
  var history = History {}
  history.read_on(lines)
  history
}

// Reads lines that follow those that it has read.
pub fn History.read_on(edit self, lines: [u8]) {
  for source in lines.split('\n') {
    if source.trim().is_empty() { continue }
    line = json.decode_saved<Line>(source) catch _ {
      @unreadable_lines += 1
      @is_unfinished = true  // It may have been a start.
      continue
    }

    @add(line.entry.value, line.at)
  }

  // A line that's lost may have been a reply, which the service still has.
  if @unreadable_lines > 0 { @cursors.clear() }
}

// Whether a message may have gone out on this channel.
pub fn History.may_have_replies(self, channel: Channel) -> Bool {
  @attempts.any((_, attempt) => attempt.ask.channel == channel and attempt.fate() is :sent)
}

pub type Step = message(id: Str, read Attempt) | withdrawal(household: Str)

// In the order saved.
pub fn History.messages_and_withdrawals(self) -> List<Step> {
  // Each has the number of messages before it. The sort is stable, so a withdrawal stays ahead of
  // the message that followed it.
  var steps = List<(Int, Step)>()
  for change in @office_changes {
    if change is :withdrawn(taken, before) { steps.push((before, :withdrawal(taken.household))) }
  }

  for before in 0..@attempts.size {
    steps.push((before, :message(@attempts.key_at(before), @attempts.value_at(before))))
  }

  steps.sort_by_int(((before, _)) => before)
  steps.map(((_, step)) => step)
}

fn History.add(edit self, entry: Entry, at: Moment) {
  // A withdrawal removes every repeat of its entry, and nothing else. No other line removes a
  // confirmation, and none brings one back, unless it's that confirmation made again.
  claim every given: Confirmation {
    @confirmations.has(given) == match entry {
      :confirmed(made) => given == made or (old @confirmations).has(given)
      :withdrawn(taken) =>
        (old @confirmations).has(given) and not is_entry_of(given, taken.household, taken.guardian)
      else => (old @confirmations).has(given)
    }
  }

  claim @first_used
    == if old @first_used is none and entry is :message(_) | :confirmed(_) {
      some(at)
    } else {
      old @first_used
    }

  if entry is :message(_) | :confirmed(_) { @first_used = @first_used else at }
  match entry {
    :started(start) => (@retry_wait, @is_unfinished) = (start.retry_wait_seconds, true)
    :ended => @is_unfinished = false
    :polled(bookmark) => @cursors[bookmark.channel] = bookmark.cursor
    :paused(pause) => @pauses.push((pause, at))
    :message(posting) => @attempts[posting.id] = Attempt {
      ask: posting.ask.value,
      began: at,
      retry_wait: @retry_wait,
    }
    :outcome(outcome) => if edit @attempts.get(outcome.id) is some(attempt) {
      attempt.ending = (outcome.fate, at)
    }
    :confirmed(confirmation) => {
      @confirmations.push(confirmation)
      if confirmation.by is :office { @office_changes.push(:entered(confirmation)) }
    }
    :withdrawn(withdrawal) => {
      @confirmations.retain(given => not withdrawal.takes_back(given))
      @office_changes.push(:withdrawn(withdrawal, @attempts.size))
    }
  }
}

test "a line that's cut short says nothing" (confirmation: Confirmation, length: u8) {
  line = Entry.confirmed(confirmation).line(Moment.epoch())
  expect read(line).confirmations == [confirmation]
  expect read(line.bytes.first_items(min(Int(length), line.size - 2))).confirmations == []
}

test "messages and withdrawals are replayed in the order saved" (
  are_messages: List<Bool>,
  ask: Ask,
) {
  var history = History {}
  for n, is_message in are_messages {
    entry: Entry = if is_message {
      :message(Posting { id: "{n}", ask: Flat(copy ask) })
    } else {
      :withdrawn(Withdrawal { household: "{n}", guardian: "Maria" })
    }

    history.add(entry, Moment.epoch())
  }

  labels = history.messages_and_withdrawals().map(step => match step {
    :message(label, _) | :withdrawal(label) => label.to_int()
  })

  expect labels == List.filled_by(are_messages.size, n => some(n))
}
