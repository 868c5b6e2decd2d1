// The effort to reach one household: who has confirmed, whom to try next, and when.
import ./roster { Child, Contact, Household, Name }

// How long a household that's due waits for one channel before the other may take its turn. This is
// what gets the notice past a service that's stalled, or that has a long line.
const takeover_delay = 30s

// The wait after a message that certainly didn't go out. It's short, since nobody is answering it.
const unsent_wait = 10s

pub type Channel = text | voice

table Channel.other(self) -> Channel {
  :text  => :voice
  :voice => :text
}

// `sent` includes a message that may have gone out, such as one whose request timed out.
pub type Fate = sent | unsent

pub type Phase = waiting(due: MonotonicTime, turn: Channel) | sending(turn: Channel) | done

// How many messages have been tried on each channel.
data Tries { text: Int = 0, voice: Int = 0 }

fn Tries.on(self, channel: Channel) -> Int {
  if channel is :text { @text } else { @voice }
}

fn Tries.add(edit self, channel: Channel) {
  if channel is :text { @text += 1 } else { @voice += 1 }
}

pub type Outreach {
  pub readonly household: Household,
  pub readonly confirmers: Set<Text> = Set(),
  pub readonly phase: Phase,
  retry_wait: Duration,
  tries: Tries = Tries {},
  tries_by_contact: Map<Contact, Tries> = Map(),
}

pub fn Outreach.new(household: Household, retry_wait: Duration, now: MonotonicTime) -> Outreach {
  Outreach { household, phase: :waiting(now, :text), retry_wait }
}

fn is_covered(child: Child, confirmers: Set<Text>) -> Bool {
  child.guardians.any(guardian => confirmers.has(guardian))
}

pub fn Outreach.unconfirmed(self) -> List<Child> {
  @household.children.filter(child => not is_covered(child, @confirmers))
}

// Whether a confirmation from this guardian would cover a child who isn't covered yet.
pub fn Outreach.needs(self, guardian: Name) -> Bool {
  @household.children.any(
    child => child.guardians.has(guardian) and not is_covered(child, @confirmers)
  )
}

pub fn Outreach.confirm(edit self, guardian: Name) {
  @confirmers.add(guardian)
  if @household.children.all(child => is_covered(child, @confirmers)) { @phase = :done }
}

// A place in a channel's line, where the lowest goes first: the tries on that channel, those on the
// other, and when the household fell due. Counting tries puts first notices ahead of retries, and
// gives every household its share of a slow channel.
pub type Place = (Int, Int, MonotonicTime)

// Returns none if the household isn't to be contacted on this channel now.
pub fn Outreach.place_in_line(self, channel: Channel, now: MonotonicTime) -> Place? {
  :waiting(due, turn) = @phase else return none
  if now < (if channel == turn { due } else { due + takeover_delay }) { return none }
  (@tries.on(channel), @tries.on(channel.other()), due)
}

fn Outreach.tries_of(self, contact: Contact, channel: Channel) -> Int {
  @tries_by_contact.get(contact)?.on(channel) else 0
}

// Starts a message to whichever needed contact this channel has tried least.
pub fn Outreach.begin_try(edit self, channel: Channel) -> Contact {
  :waiting(_, turn) = @phase else panic("only a household that's in line is tried")
  needed = @household.contacts.filter(contact => @needs(contact.guardian))
  contact = needed.min_by(contact => @tries_of(contact, channel))
    else panic("every child has a guardian with a phone")
  @tries.add(channel)
  @tries_by_contact.get_or_insert(contact, Tries {}).add(channel)
  @phase = :sending(turn)
  contact
}

// Gives the next turn to the other channel, unless the household confirmed during the try.
pub fn Outreach.end_try(edit self, channel: Channel, fate: Fate, now: MonotonicTime) {
  :sending(turn) = @phase else return
  wait = match fate {
    :sent => @retry_wait
    // A broken service that takes over mustn't delay the one whose turn it was.
    :unsent => if channel == turn { unsent_wait } else { 0s }
  }

  @phase = :waiting(now + wait, channel.other())
}
