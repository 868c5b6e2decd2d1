// The effort to reach one household: who has confirmed, whom to try next, and when.
import ./confirmation { Ask, Confirmation, Withdrawal, counts_for }
import ./roster { Child, Contact, Household, Name, can_be_confirmed }

// How long a household that's due waits for one channel before the other may take its turn. This is
// what gets the notice past a service that's stalled, or that has a long line.
pub const takeover_delay = 30s

// The wait after a message that certainly didn't go out. It's short, since nobody is answering it.
const unsent_wait = 10s

// How long a household has to answer a message that may have gone out.
pub type RetryWait = Duration where it > 0s, "must be more than 0s"

pub type Channel = text | voice

table Channel.other(self) -> Channel {
  :text  => :voice
  :voice => :text
}

// `sent` includes a message that may have gone out, such as one whose request timed out.
pub type Fate = sent | unsent

// The two channels take turns with each household, and `turn` is the one whose turn it is.
pub type Phase = waiting(due: MonotonicTime, turn: Channel) | sending(turn: Channel)

data PerChannel<T> { text: T, voice: T }

fn PerChannel.both<T: Copy>(value: T) -> PerChannel<T> { PerChannel { text: value, voice: value } }

fn PerChannel.on<T: Copy>(self, channel: Channel) -> T {
  if channel is :text { @text } else { @voice }
}

fn PerChannel.set(edit self, channel: Channel, take value: T) {
  if channel is :text { @text = value } else { @voice = value }
}

// Which of a channel's tries at a household this was, counting from 1.
type TryNumber = Int

const never_tried: TryNumber = 0

pub type Outreach {
  pub readonly household: Household,
  // In the order that they came. One that covers nobody new is needed if another is taken back.
  pub readonly confirmations: List<Confirmation> = [],
  pub readonly retry_wait: RetryWait,
  // Each contact's latest try, which is its place in that channel's round of the numbers.
  latest_tries: Map<Contact, PerChannel<TryNumber>> = Map(),

  // The search for each message reads the rest in every household, so they're kept side by side.
  // The phase goes on while the household is done, so that taking back an entry rushes nobody.
  pub readonly phase: Phase,
  // The tries, on either channel, that may have gone out.
  sent_count: Int = 0,
  try_counts: PerChannel<Size> = PerChannel.both(0),
  // Whether it goes first in that channel's line, since an entry was taken back.
  is_hurried: PerChannel<Bool> = PerChannel.both(false),
  pub readonly is_done: Bool,
  may_have_had_call: Bool = false,
}
  // Retries end when, and only when, every child is confirmed or unreachable.
  claim @is_done == is_settled(@household, @confirmations)

  claim every each in @confirmations { each.stands_in(@household) }

  claim every _, latest in @latest_tries {
    latest.text <= @try_counts.text and latest.voice <= @try_counts.voice
  }

// No child is left for whom a guardian with a number could confirm.
pub spec fn is_settled(household: Household, confirmations: [Confirmation]) -> Bool {
  every child in household.children {
    is_confirmed(child, confirmations) or is_unreachable(child, household)
  }
}

pub spec fn is_unreachable(child: Child, household: Household) -> Bool {
  every contact in household.contacts { not child.guardians.has(contact.guardian) }
}

// Someone who is authorized for this child has confirmed for this child.
pub spec fn is_confirmed(child: Child, confirmations: [Confirmation]) -> Bool {
  any each in confirmations {
    child.guardians.has(each.guardian) and each.children.has(child.name)
  }
}

// This contact's guardian is authorized for a child who isn't confirmed yet.
pub spec fn Outreach.could_help(self, contact: Contact) -> Bool {
  any child in @household.children {
    child.guardians.has(contact.guardian) and not is_confirmed(child, @confirmations)
  }
}

pub fn Outreach.new(household: Household, retry_wait: RetryWait, now: MonotonicTime) -> Outreach {
  claim result.household == household and result.confirmations.is_empty()
  claim result.retry_wait == retry_wait
  claim result.phase == :waiting(now, :text)

  is_done = awaits_nobody(household, [])
  Outreach { household, is_done, phase: :waiting(now, :text), retry_wait }
}

fn awaits_nobody(household: Household, confirmations: [Confirmation]) -> Bool {
  claim result == is_settled(household, confirmations)

  household.children.all(
    child => is_covered(child, confirmations) or not can_be_confirmed(child, household.contacts)
  )
}

fn is_covered(child: Child, confirmations: [Confirmation]) -> Bool {
  claim result == is_confirmed(child, confirmations)

  confirmations.any(each => each.covers(child))
}

pub fn Outreach.unconfirmed(self) -> List<Child> {
  @household.children.filter(child => not is_covered(child, @confirmations))
}

// Whether a confirmation from this guardian would cover a child who isn't covered yet.
fn Outreach.needs(self, guardian: Name) -> Bool {
  @household.children.any(
    child => child.guardians.has(guardian) and not is_covered(child, @confirmations)
  )
}

// Returns whether it covered a child who wasn't covered yet.
pub fn Outreach.confirm(edit self, confirmation: Confirmation) -> Bool {
  // It confirms the children for whom it counts, and no others.
  claim @household == old @household
  claim every child in @household.children {
    is_confirmed(child, @confirmations)
      == (is_confirmed(child, old @confirmations) or counts_for(confirmation, @household, child))
  }

  if not confirmation.stands_in(@household) { return false }

  is_news = @unconfirmed().any(child => confirmation.covers(child))
  @confirmations.push_unique(confirmation)
  @is_done = awaits_nobody(@household, @confirmations)
  is_news
}

pub fn Outreach.withdraw(edit self, withdrawal: Withdrawal) {
  @confirmations.retain(given => not withdrawal.takes_back(given))
  @is_done = awaits_nobody(@household, @confirmations)
  @hurry()
}

// Puts it first in line until a message may have gone out, and for one try on each channel at most.
pub fn Outreach.hurry(edit self) { @is_hurried = PerChannel.both(true) }

// A place in a channel's line, where the lowest goes first: the household's rank on that channel,
// the messages that it may have got, and when it fell due. Counting messages puts first notices
// ahead of repeats.
pub type Place = (Int, Int, MonotonicTime)

// Ranking by tries gives every household its share of a slow channel. A hurried one goes ahead even
// of those that have had none.
fn Outreach.rank(self, channel: Channel) -> Int {
  if @is_hurried.on(channel) { -1 } else { @try_counts.on(channel) }
}

// Returns none if the household isn't to be contacted on this channel now.
pub fn Outreach.place_in_line(self, channel: Channel, now: MonotonicTime) -> Place? {
  // A household is left alone during a try, during its wait and once it's done.
  claim if result is not none { not @is_done and @phase is :waiting(due, _) and due <= now }

  // Either channel can reach a household that has been due for 30 s.
  claim if not @is_done and @phase is :waiting(due, _) and now >= due + 30s { result is not none }

  if @is_done { return none }
  :waiting(due, turn) = @phase else return none
  if now < (if channel == turn { due } else { due + takeover_delay }) { return none }
  (@rank(channel), @sent_count, due)
}

pub fn Outreach.may_have_had_message(self) -> Bool { @sent_count > 0 }

pub fn Outreach.awaits_first_call(self) -> Bool { not @is_done and not @may_have_had_call }

pub fn Outreach.calls_tried(self) -> Int { @try_counts.voice }

// It's due, and it's the voice service's turn, after a message that may have gone out.
pub fn Outreach.is_due_a_call(self, now: MonotonicTime) -> Bool {
  not @is_done and @may_have_had_message() and @phase is :waiting(due, :voice) and due <= now
}

// Which call it's due, counting from 1, or 0 if it isn't due one.
pub fn Outreach.call_due(self, now: MonotonicTime) -> Int {
  if @is_due_a_call(now) { @calls_tried() + 1 } else { 0 }
}

// It's due a call, and voice has tried it no more than so many times.
pub fn Outreach.is_due_a_call_within(self, calls_tried: Int, now: MonotonicTime) -> Bool {
  @is_due_a_call(now) and @try_counts.voice <= calls_tried
}

fn Outreach.latest_try(self, contact: Contact, channel: Channel) -> TryNumber {
  @latest_tries.get(contact)?.on(channel) else never_tried
}

// This contact has gone to the back of this channel's round, and nobody else has moved.
spec fn Outreach.has_just_tried(
  self,
  before: Outreach,
  contact: Contact,
  channel: Channel,
) -> Bool {
  every other: Contact {
    every line: Channel {
      if other == contact and line == channel {
        every rival: Contact {
          @latest_try(contact, channel) > before.latest_try(rival, channel)
        }
      } else {
        @latest_try(other, line) == before.latest_try(other, line)
      }
    }
  }
}

// Starts a message to whichever needed contact has gone longest without a try on this channel.
pub fn Outreach.begin_try(edit self, channel: Channel) -> Contact {
  claim @household.contacts.has(result) and (old self).could_help(result)

  // Nobody who could help is passed over for someone who has been tried since.
  claim every other in @household.contacts {
    if (old self).could_help(other) {
      (old self).latest_try(result, channel) <= (old self).latest_try(other, channel)
    }
  }

  claim @has_just_tried(old self, result, channel)
  claim @phase is :sending(_)

  :waiting(_, turn) = @phase else panic("only a household that's in line is tried")
  needed = @household.contacts.filter(contact => @needs(contact.guardian))
  contact = needed.min_by(contact => @latest_try(contact, channel))
    else panic("a household that isn't done has someone to try")
  @count_try(contact, channel)
  @phase = :sending(turn)
  contact
}

fn Outreach.count_try(edit self, contact: Contact, channel: Channel) {
  if channel is :text { @try_counts.text += 1 } else { @try_counts.voice += 1 }
  number = @try_counts.on(channel)
  @latest_tries.get_or_insert(contact, PerChannel.both(never_tried)).set(channel, number)
  @is_hurried.set(channel, false)
}

// Gives the next turn to the other channel.
pub fn Outreach.end_try(edit self, channel: Channel, fate: Fate, now: MonotonicTime) {
  // A household that may have got a message has the whole wait in which to answer it.
  claim if old @phase is :sending(_) {
    @phase is :waiting(due, next)
      and next != channel
      and (fate is :unsent or due == now + @retry_wait)
  }

  :sending(turn) = @phase else return
  @begin_wait(turn, Ending { channel, fate, at: now, retry_wait: @retry_wait }, earliest: now)
}

// How a try ended, and the retry wait of the run that made it.
data Ending { channel: Channel, fate: Fate, at: MonotonicTime, retry_wait: Duration }

// `turn` is the channel whose turn that try was. The household isn't due before `earliest`.
fn Outreach.begin_wait(edit self, turn: Channel, ending: Ending, earliest: MonotonicTime) {
  if ending.fate is :sent {
    @sent_count += 1
    @is_hurried = PerChannel.both(false)
    if ending.channel is :voice { @may_have_had_call = true }
  }

  due = ending.at + wait_after(ending.fate, ending.channel == turn, ending.retry_wait)
  @phase = :waiting(max(due, earliest), ending.channel.other())
}

fn wait_after(fate: Fate, had_turn: Bool, retry_wait: Duration) -> Duration {
  match fate {
    :sent => retry_wait
    // A broken service that takes over mustn't delay the one whose turn it was.
    :unsent => if had_turn { unsent_wait } else { 0s }
  }
}

// A try of an earlier run, with that run's retry wait.
pub data PastTry { ask: Ask, fate: Fate, ended: MonotonicTime, retry_wait: Duration }

// Takes up where that try left off. The household isn't due before this run can `start`, or after a
// long break either channel could take its turn.
pub fn Outreach.recall(edit self, past: PastTry, start: MonotonicTime) {
  // It keeps the rest of its wait, and the other channel has the next turn.
  claim if old @phase is :waiting(_, _) {
    @phase is :waiting(due, next)
      and next != past.ask.channel
      and (past.fate is :unsent or due == max(past.ended + past.retry_wait, start))
  }

  claim @has_just_tried(old self, past.ask.contact, past.ask.channel)

  PastTry { ask, fate, ended, retry_wait } = past
  @count_try(ask.contact, ask.channel)
  :waiting(_, turn) = @phase else return
  @begin_wait(turn, Ending { channel: ask.channel, fate, at: ended, retry_wait }, earliest: start)
}
