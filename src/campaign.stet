// One notice on its way to every household: what to send next, and what the answers mean.
import ./confirmation { Ask, Confirmation, Withdrawal, counts_for, is_entry_of }
import ./outreach {
  Channel, Fate, Outreach, PastTry, Place, RetryWait, is_confirmed, is_settled, is_unreachable,
}
import ./report { Outstanding }
import ./roster { Child, Contact, Household, Name, Phone }
import ./wording

pub data Message { id: Text, household: Name, to: Phone, text: Text }

// What a service reports. A receipt is any other event that can be read, such as "delivered".
pub type Event = confirmation(message_id: Text, from: Text) | receipt | unreadable

// A confirmation that counted, and how many children in its household are still unconfirmed.
pub data Progress { household: Name, guardian: Name, children_left: Size }

// What an event meant, if the office should know of it. `wrong_number` is a confirmation from
// another number than its message went to, and `outdated` is one that a corrected roster doesn't
// bear out.
pub type Heard =
  | progress(Progress)
  | wrong_number(household: Name, sent_to: Phone, from: Text)
  | outdated(household: Name, guardian: Name, from: Phone)

// Where a message went. `household` is a position in `outreaches`.
data Addressee { household: Size, contact: Contact, channel: Channel }

pub type Campaign {
  // No other run has this id, so a reply to an earlier notice can't confirm this one.
  id: Text,
  notice: Text,
  pub readonly outreaches: List<Outreach>,
  // Where each household is in `outreaches`, by its id.
  positions: Map<Text, Size>,
  addressees: Map<Text, Addressee> = Map(),
  // The messages of the earlier runs that this one resumes.
  earlier: Map<Text, Ask> = Map(),
  // Retries wait until the replies to those have been read on these channels, or until `hold_end`.
  unread: List<Channel> = [],
  hold_end: MonotonicTime = MonotonicTime.distant_past(),
}
  claim every _, at in @positions { at < @outreaches.size }
  claim every id, at in @positions { @outreaches[at].household.id == id }
  claim every at, each in @outreaches { @positions.get(each.household.id) == at }

  // A message only ever goes to a number that the roster gives for its guardian and household.
  claim every _, addressee in @addressees {
    addressee.household < @outreaches.size
      and @outreaches[addressee.household].household.contacts.has(addressee.contact)
  }

  // A child is only confirmed by a confirmation that counts for that child under this roster.
  claim every each in @outreaches {
    every child in each.household.children {
      not is_confirmed(child, each.confirmations)
        or any given in each.confirmations { counts_for(given, each.household, child) }
    }
  }

  // Messages are numbered from 1, so the next one's id is always new.
  claim every at, entry in @addressees.entry_list() { entry.key.bytes == numbered_id(@id, at + 1) }

  // Once a message has an addressee, it keeps it.
  claim every method {
    every id, addressee in old @addressees { @addressees.get(id) == addressee }
  }

  // No household or child ever leaves the campaign, and only a confirmation can confirm one.
  claim every method {
    @outreaches.map(each => each.household) == (old @outreaches).map(each => each.household)
  }

  claim every method {
    every at, before in old @outreaches { @outreaches[at].retry_wait == before.retry_wait }
  }

  claim every method except [hear, accept, withdraw] {
    has_same_confirmations(old @outreaches, @outreaches)
  }

spec fn numbered_id(run_id: [u8], number: Int) -> [u8] { run_id + "-" + signed_decimal(number) }

// The event confirms a message of this run, which went to a guardian who is authorized for this
// child of this household, and it came from the phone that the message went to.
spec fn Campaign.speaks_for(self, event: Event, household: Int, child: Child) -> Bool {
  event is :confirmation(message_id, from)
    and @addressees.get(message_id) is some(addressee)
    and addressee.household == household
    and addressee.contact.phone == from
    and child.guardians.has(addressee.contact.guardian)
}

// The event confirms a message of an earlier run, which asked for this child. It came from the
// phone that the message went to, and the roster still has that guardian, number and authority.
spec fn Campaign.speaks_late_for(self, event: Event, household: Household, child: Child) -> Bool {
  event is :confirmation(message_id, from)
    and not @addressees.has(message_id)
    and @earlier.get(message_id) is some(ask)
    and ask.household == household.id
    and ask.contact.phone == from
    and ask.children.has(child.name)
    and household.contacts.has(ask.contact)
    and child.guardians.has(ask.contact.guardian)
}

pub spec fn Campaign.is_for(self, households: [Household]) -> Bool {
  @outreaches.map(each => each.household) == households
}

spec fn has_same_confirmations(before: [Outreach], after: [Outreach]) -> Bool {
  after.size == before.size and every at in 0..before.size {
    after[at].household == before[at].household
      and after[at].confirmations == before[at].confirmations
  }
}

spec fn only_changes(household: Int, before: [Outreach], after: [Outreach]) -> Bool {
  after.size == before.size
    and every at in 0..before.size { at == household or identical(after[at], before[at]) }
}

pub fn Campaign.new(
  id: Str,
  notice: Str,
  households: [Household],
  retry_wait: RetryWait,
  now: MonotonicTime,
) -> Campaign {
  proved require roster.has_unique_ids(households)
  claim result.outreaches.size == households.size
  claim every at, each in result.outreaches {
    each.household == households[at] and each.confirmations.is_empty()
  }

  claim every each in result.outreaches { each.retry_wait == retry_wait }

  outreaches = households.map(household => Outreach.new(household, retry_wait, now))
  var positions = Map<Text, Size>()
  for at, household in households { positions[household.id] = at }
  Campaign { id, notice, outreaches, positions }
}

// Whether there's nobody left to contact. Unreachable children are outstanding even then.
pub fn Campaign.is_complete(self) -> Bool {
  claim result == every each in @outreaches { is_settled(each.household, each.confirmations) }

  @outreaches.all(outreach => outreach.is_done)
}

pub fn Campaign.outstanding(self) -> List<Outstanding> {
  claim report.omits_nobody(result, @outreaches)
  claim report.has_only_unconfirmed(result, @outreaches)

  // An unreachable child is always on the list, unless confirmed at the office.
  claim every each in @outreaches {
    every child in each.household.children {
      not is_unreachable(child, each.household)
        or (any given in each.confirmations {
          given.by is :office and counts_for(given, each.household, child)
        })
        or any listed in result {
          listed.household == each.household.id and listed.child == child
        }
    }
  }

  report.outstanding(@outreaches)
}

pub fn Campaign.hold_retries(edit self, unread: [Channel], until: MonotonicTime) {
  (@unread, @hold_end) = (unread, until)
}

// Call this when a poll has found no more to read.
pub fn Campaign.mark_read(edit self, channel: Channel) { @unread.retain(each => each != channel) }

fn Campaign.place_of(self, outreach: Outreach, channel: Channel, now: MonotonicTime) -> Place? {
  // A hold only takes retries out of line, and only until it ends.
  claim result is none or result == outreach.place_in_line(channel, now)
  claim if now >= @hold_end or @unread.is_empty() or not outreach.may_have_had_message() {
    result == outreach.place_in_line(channel, now)
  }

  is_held = not @unread.is_empty() and now < @hold_end and outreach.may_have_had_message()
  if is_held { none } else { outreach.place_in_line(channel, now) }
}

// Whether a text would leave the voice service short of work while a family awaits its first call.
// Only the households that voice has tried no more than this one count as work, so that repeat
// calls don't stand in for first ones. One that has been called is only needed if voice has tried
// an uncalled family as often, as after an outage.
fn Campaign.is_left_to_voice(self, outreach: Outreach, reserve: Size, now: MonotonicTime) -> Bool {
  claim result
    == (outreach.is_due_a_call(now)
      and @outreaches.count(each => each.is_due_a_call_within(outreach.calls_tried(), now))
        <= reserve
      and any each in @outreaches {
        each.awaits_first_call() and each.calls_tried() >= outreach.calls_tried()
      })

  if not outreach.is_due_a_call(now) { return false }

  calls = outreach.calls_tried()
  var in_line = 0
  for at, each in @outreaches {
    invariant in_line == @outreaches[..at].count(other => other.is_due_a_call_within(calls, now))

    if each.is_due_a_call_within(calls, now) { in_line += 1 }
    if in_line > reserve { return false }
  }

  @outreaches.any(each => each.awaits_first_call() and each.calls_tried() >= calls)
}

spec fn Campaign.may_take(
  self,
  outreach: Outreach,
  channel: Channel,
  now: MonotonicTime,
  reserve: Size,
) -> Bool {
  @place_of(outreach, channel, now) is not none
    and (channel is :voice or not @is_left_to_voice(outreach, reserve, now))
}

// Returns the first household in this channel's line that isn't left to the voice service.
fn Campaign.choose(self, channel: Channel, now: MonotonicTime, reserve: Size) -> Size? {
  claim if result is some(at) {
    at < @outreaches.size and @may_take(@outreaches[at], channel, now, reserve)
  } else {
    every each in @outreaches { not @may_take(each, channel, now, reserve) }
  }

  leaders = @group_leaders(channel, now)
  for (_, at) in leaders {
    if channel is :voice or not @is_left_to_voice(@outreaches[at], reserve, now) { return at }
  }

  // Every leader is left to voice, and the rest of its group with it.
  prove every each in @outreaches {
    every (_, at) in leaders {
      @outreaches[at].call_due(now) != each.call_due(now) or @is_left_to_voice(each, reserve, now)
    }
  }

  prove channel is :text or leaders.is_empty()

  none
}

// Groups this channel's line by which call a household is due, and returns the place and position
// of each group's first household, in the line's order. A group is left to the voice service as a
// whole or not at all, so that slow question need only be asked of these few.
fn Campaign.group_leaders(self, channel: Channel, now: MonotonicTime) -> List<(Place, Size)> {
  claim every (_, at) in result {
    at < @outreaches.size and @place_of(@outreaches[at], channel, now) is not none
  }

  // Everyone in line has a leader.
  claim every each in @outreaches {
    @place_of(each, channel, now) is none
      or any (_, at) in result { @outreaches[at].call_due(now) == each.call_due(now) }
  }

  var leaders = List<(Place, Size)?>()
  for at, each in @outreaches {
    invariant every group, leader in leaders {
      if leader is some((_, first)) {
        first < at
          and @place_of(@outreaches[first], channel, now) is not none
          and @outreaches[first].call_due(now) == group
      }
    }

    invariant every seen in @outreaches[..at] {
      @place_of(seen, channel, now) is none or leaders.get(seen.call_due(now)) is some(some(_))
    }

    place = @place_of(each, channel, now) else continue
    group = each.call_due(now)
    if leaders.get(group) is some(some((best, _))) and best <= place { continue }
    leaders.grow_to(group + 1, none)
    leaders[group] = (place, at)
  }

  leaders.filter_map(leader => leader).sorted()
}

// Returns the message to send on this channel now. Its household gets no other until `finish`.
// `reserve` is how many households in the line for calls texts have to leave to the voice service.
pub fn Campaign.next_message(
  edit self,
  channel: Channel,
  now: MonotonicTime,
  reserve: Size,
) -> Message? {
  // There's a message whenever this channel may take a household, and it goes to such a one.
  claim (result is none)
    == every each in old @outreaches { not (old self).may_take(each, channel, now, reserve) }
  claim if result is some(message) {
    @addressees.get(message.id) is some(addressee)
      and addressee.contact.phone == message.to
      and (old self).may_take((old @outreaches)[addressee.household], channel, now, reserve)
      and (old @outreaches)[addressee.household].could_help(addressee.contact)
  }

  // A repeat text never puts off a family's first call unless voice has its reserve of others to
  // call.
  claim if channel is :text
      and result is some(message)
      and @addressees.get(message.id) is some(addressee)
      and (old @outreaches)[addressee.household].is_due_a_call(now)
      and (old @outreaches)[addressee.household].awaits_first_call() {
    (old @outreaches).count(each => each.place_in_line(:voice, now) is not none) > reserve
  }

  // The guardian who is recorded is the one whom the message names, and nobody else is recorded.
  claim if result is some(message) {
    not (old @addressees).has(message.id)
      and @addressees.size == old @addressees.size + 1
      and @addressees.get(message.id) is some(addressee)
      and message.household == @outreaches[addressee.household].household.id
      and wording.asks(message.text, addressee.contact.guardian)
      and wording.names_all(message.text, @outreaches[addressee.household].household.children)
  } else {
    identical(self, old self)
  }

  // That household is now out of both channels' lines, and no other has lost its place.
  claim if result is some(message) and @addressees.get(message.id) is some(addressee) {
    @outreaches[addressee.household].phase is :sending(_)
      and addressee.channel == channel
      and only_changes(addressee.household, old @outreaches, @outreaches)
  }

  at = try @choose(channel, now, reserve)
  contact = @outreaches[at].begin_try(channel)

  // The addressee is recorded first, since a message can be confirmed though its request fails.
  id = "{@id}-{@addressees.size + 1}"
  @addressees[id] = Addressee { household: at, contact, channel }

  text = wording.message(@notice, @outreaches[at], contact.guardian)
  Message { id, household: @outreaches[at].household.id, to: contact.phone, text }
}

// Starts the wait that follows a message from `next_message`.
pub fn Campaign.finish(edit self, message_id: Str, fate: Fate, now: MonotonicTime) {
  claim @addressees.get(message_id) is some(addressee)
    and only_changes(addressee.household, old @outreaches, @outreaches)

  // Its household falls due again: after the whole wait, or within 10 s if nothing went out.
  claim every at, before in old @outreaches {
    if @addressees.get(message_id)?.household == at and before.phase is :sending(_) {
      @outreaches[at].phase is :waiting(due, _)
        and if fate is :sent { due == now + before.retry_wait } else { due <= now + 10s }
    }
  }

  addressee = @addressees.get(message_id) else panic("the message came from next_message")
  @outreaches[addressee.household].end_try(addressee.channel, fate, now)
}

// Call this for each message of the earlier runs, in order, before this one sends anything.
pub fn Campaign.recall(edit self, message_id: Str, past: PastTry, start: MonotonicTime) {
  claim @earlier.get(message_id) == past.ask

  @earlier[message_id] = past.ask
  if @positions.get(past.ask.household) is some(at) { @outreaches[at].recall(past, start) }
}

// For a household whose entry was taken back before this run began.
pub fn Campaign.hurry(edit self, household: Str) {
  if @positions.get(household) is some(at) { @outreaches[at].hurry() }
}

// Returns none if no such message was sent.
pub fn Campaign.ask(self, message_id: Str) -> Ask? {
  Addressee { household, contact, channel } =
    @addressees.get(message_id) else return @earlier.get(message_id)
  home = @outreaches[household].household
  Ask { household: home.id, contact, channel, children: home.children_of(contact.guardian) }
}

// Who confirmed a message of this run or of an earlier one, and what that message asked.
type Confirmer = addressee(Ask) | other_number(Ask, from: Text)

// Returns none if the event confirms no such message.
fn Campaign.confirmer_of(self, event: Event) -> Confirmer? {
  :confirmation(message_id, from) = event else return none
  ask = try @ask(message_id)
  if from == ask.contact.phone { :addressee(ask) } else { :other_number(ask, from) }
}

// The confirmation that `hear` would judge for this event. It's worth saving even if it covers
// nobody new, since a corrected roster may need it.
pub fn Campaign.reply_in(self, event: Event) -> Confirmation? {
  // What's saved counts for exactly the children whom the event confirms.
  claim every at, each in @outreaches {
    every child in each.household.children {
      (result is some(given) and counts_for(given, each.household, child))
        == (@speaks_for(event, at, child) or @speaks_late_for(event, each.household, child))
    }
  }

  if @confirmer_of(event) is some(:addressee(ask)) { ask.reply() } else { none }
}

// A confirmation counts only if it's of one of the campaign's messages, and comes from the phone
// that the message went to. It's then the word of the guardian to whom the message was addressed.
pub fn Campaign.hear(edit self, event: Event) -> Heard? {
  // An event confirms exactly the children for whom it speaks.
  claim @outreaches.size == old @outreaches.size
  claim every at, before in old @outreaches {
    @outreaches[at].household == before.household and every child in before.household.children {
      is_confirmed(child, @outreaches[at].confirmations)
        == (is_confirmed(child, before.confirmations)
          or (old self).speaks_for(event, at, child)
          or (old self).speaks_late_for(event, before.household, child))
    }
  }

  // It doesn't hasten or put off any household's next message.
  claim every at, before in old @outreaches { @outreaches[at].phase == before.phase }

  // Every confirmation from another number is reported, even once its household is done.
  claim if event is :confirmation(id, from)
      and @addressees.get(id) is some(addressee)
      and addressee.contact.phone != from {
    result is some(:wrong_number(household, sent_to, sender))
      and household == @outreaches[addressee.household].household.id
      and sent_to == addressee.contact.phone
      and sender == from
  } else if event is :confirmation(id, from)
      and not @addressees.has(id)
      and @earlier.get(id) is some(ask)
      and ask.contact.phone != from {
    result == :wrong_number(ask.household, ask.contact.phone, from)
  } else {
    result is not some(:wrong_number(_, _, _))
  }

  ask = match try @confirmer_of(event) {
    :addressee(asked) => asked
    :other_number(asked, from) => return :wrong_number(asked.household, asked.contact.phone, from)
  }

  reply = ask.reply()
  if @accept(reply) is some(progress) { return :progress(progress) }
  if @bears_out(reply) { none } else { :outdated(ask.household, reply.guardian, ask.contact.phone) }
}

fn Campaign.bears_out(self, given: Confirmation) -> Bool {
  at = @positions.get(given.household) else return false
  home = @outreaches[at].household
  given.stands_in(home) and home.children.any(child => given.covers(child))
}

// Returns none if it covers no child who wasn't covered yet.
pub fn Campaign.accept(edit self, given: Confirmation) -> Progress? {
  // It confirms exactly the children for whom it counts.
  claim @outreaches.size == old @outreaches.size
  claim every at, before in old @outreaches {
    @outreaches[at].household == before.household and every child in before.household.children {
      is_confirmed(child, @outreaches[at].confirmations)
        == (is_confirmed(child, before.confirmations) or counts_for(given, before.household, child))
    }
  }

  // It's kept even if it covers nobody new, and so is every other, in case one is taken back.
  claim every at, before in old @outreaches {
    (every kept in before.confirmations { @outreaches[at].confirmations.has(kept) })
      and every child in before.household.children {
        not counts_for(given, before.household, child) or @outreaches[at].confirmations.has(given)
      }
  }

  claim every at, before in old @outreaches { @outreaches[at].phase == before.phase }

  at = try @positions.get(given.household)
  edit reached = @outreaches[at]
  if not reached.confirm(given) { return none }

  children_left = reached.unconfirmed().size
  Progress { household: given.household, guardian: given.guardian, children_left }
}

// Returns how many children are now unconfirmed there, or none if there's no such household.
pub fn Campaign.withdraw(edit self, withdrawal: Withdrawal) -> Size? {
  // That entry is gone, and no other confirmation is.
  claim @outreaches.size == old @outreaches.size
  claim every at, before in old @outreaches {
    every given: Confirmation {
      @outreaches[at].confirmations.has(given)
        == (before.confirmations.has(given)
          and not is_entry_of(given, withdrawal.household, withdrawal.guardian))
    }
  }

  // No family is rushed: each keeps its wait, or the message that's under way.
  claim every at, before in old @outreaches { @outreaches[at].phase == before.phase }

  at = try @positions.get(withdrawal.household)
  @outreaches[at].withdraw(withdrawal)
  @outreaches[at].unconfirmed().size
}
