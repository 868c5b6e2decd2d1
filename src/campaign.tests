import ./samples { maria, maria_at_work, priya, tom }

const start = MonotonicTime.distant_past()

// Texts leave nobody to the voice service, as when it isn't working.
const no_reserve = 0

fn sample() -> Campaign {
  Campaign.new("run", "School is closed.", samples.households(), 2m, start)
}

// Sends the channel's next message at this time after the start, and returns where it went.
fn Campaign.send(edit self, channel: Channel, at: Duration, fate: Fate = :sent) -> Text? {
  message = try @next_message(channel, start + at, no_reserve)
  @finish(message.id, fate, start + at)
  message.to
}

fn Campaign.names_left(self) -> List<Text> { @outstanding().map(each => each.child.name) }

test "each household gets one message, which names all its children" {
  var campaign = sample()
  expect campaign.next_message(:text, start, no_reserve) == Message {
    id: "run-1",
    household: "14 Elm St",
    to: maria,
    text: "School is closed.\nThis notice is for Ana Lopez, Ben Reed and Cleo Reed. Maria Lopez, "
      + "please confirm for Ana Lopez and Cleo Reed. Nobody else should confirm this message.",
  }

  expect campaign.next_message(:text, start, no_reserve)?.to == priya
  expect campaign.next_message(each(Channel.all), start + 1h, no_reserve) is none
}

test "a confirmation covers its guardian's children, once" {
  var campaign = sample()
  expect campaign.send(:text, 0s) == maria
  expect campaign.hear(:confirmation("run-1", maria))
    == :progress(Progress { household: "14 Elm St", guardian: "Maria Lopez", children_left: 1 })
  expect campaign.hear(:confirmation("run-1", maria)) is none
  expect campaign.names_left() == ["Ben Reed", "Dev Shah"]
}

test "receipts, other phones and other runs confirm nobody" {
  var campaign = sample()
  expect campaign.send(:text, 0s) == maria
  (event, heard): (Event, Heard?) = each(
    (:receipt, none),
    (:unreadable, none),
    (:confirmation("run-1", tom), :wrong_number("14 Elm St", maria, tom)),
    (:confirmation("run-1", "+15555550199"), :wrong_number("14 Elm St", maria, "+15555550199")),
    (:confirmation("run-2", priya), none),
    (:confirmation("yesterday-1", maria), none),
  )
  expect campaign.hear(event) == heard
  expect campaign.names_left().size == 4
}

test "on a shared phone, a confirmation is only the addressed guardian's" {
  households = roster.parse(samples.roster_json.replace(tom, maria)).households
  var campaign = Campaign.new("run", "School is closed.", households, 2m, start)
  expect campaign.send(:text, 0s) == maria
  _ = campaign.hear(:confirmation("run-1", maria))
  expect campaign.names_left() == ["Ben Reed", "Dev Shah"]
}

test "a late answer to an earlier message counts, and the last child completes the campaign" {
  var campaign = sample()
  expect campaign.send(:text, 0s) == maria and campaign.send(:text, 0s) == priya
  expect campaign.send(:text, 5m) == tom
  _ = campaign.hear(:confirmation("run-3", tom))
  _ = campaign.hear(:confirmation("run-2", priya))
  expect not campaign.is_complete()

  _ = campaign.hear(:confirmation("run-1", maria))
  expect campaign.is_complete() and campaign.send(each(Channel.all), 1h) is none
}

test "a message that didn't go out is followed sooner than one that did" {
  var campaign = sample()
  expect campaign.send(:text, 0s, :sent) == maria and campaign.send(:text, 0s, :unsent) == priya
  expect campaign.send(:voice, 9s) is none
  expect campaign.send(:voice, 10s) == priya
  expect campaign.send(:voice, 119s) is none
  expect campaign.send(:voice, 120s) == maria
}

test "a first notice goes ahead of a retry" {
  var campaign = sample()
  expect campaign.send(:text, 0s) == maria
  expect campaign.send(each(Channel.all), 1h) == priya
}

test "a channel's line goes by its own tries, then the messages that went out, then who fell due first" {
  var campaign = sample()
  expect campaign.next_message(:text, start, no_reserve)?.id == "run-1"
    and campaign.send(:text, 0s) == priya
  campaign.finish("run-1", :sent, start + 5s)
  expect campaign.send(:voice, 1h) == priya  // Each has had one text, and she fell due first.

  campaign = sample()
  expect campaign.send(:text, 0s) == maria and campaign.send(:text, 0s) == priya
  expect campaign.send(:text, 5m) == tom and campaign.send(:text, 10m, :unsent) == priya
  expect campaign.send(:voice, 1h) == priya  // Elm St fell due first, but has had more texts.

  campaign = sample()
  expect campaign.send(:text, 0s, :sent) == maria and campaign.send(:text, 0s, :unsent) == priya
  expect campaign.send(:voice, 1h) == priya  // She has had nothing yet.

  campaign = sample()
  expect campaign.send(:text, 0s, :unsent) == maria and campaign.send(:text, 0s, :sent) == priya
  expect campaign.send(:text, 40s, :unsent) == tom
  expect campaign.send(:voice, 1h) == maria  // Elm St has had more tries, but none went out.

  campaign = sample()
  expect campaign.send(:text, 0s, :unsent) == maria and campaign.send(:text, 0s, :sent) == priya
  expect campaign.send(:text, 40s, :unsent) == tom and campaign.send(:text, 70s) == maria_at_work
  expect campaign.send(:voice, 120s) == priya
  expect campaign.send(:voice, 1h) == maria  // Elm St has had more tries in all, but no call.
}

test "one channel reaches every number when the other sends nothing" {
  var campaign = sample()
  channel = each(Channel.all)
  expect campaign.send(channel, 5m) == maria and campaign.send(channel, 5m) == priya
  expect campaign.send(channel, 10m) == tom and campaign.send(channel, 10m) == priya
  expect campaign.send(channel, 15m) == maria_at_work
}

// ## Leaving households to the voice service

// The sample, when each household has had a text and is overdue for its first call.
fn texted() -> Campaign {
  var campaign = sample()
  expect campaign.send(:text, 0s) == maria and campaign.send(:text, 0s) == priya
  campaign
}

test "texts take over only what's beyond the reserve, but a first notice is never held back" {
  reserve = each(0..4)
  var campaign = texted(), taken = 0
  while campaign.next_message(:text, start + 1h, reserve) is not none { taken += 1 }
  expect taken == max(2 - reserve, 0)

  campaign = sample()
  expect campaign.send(:text, 0s) == maria and campaign.send(:text, 0s, :unsent) == priya
  expect campaign.next_message(:text, start + 1h, reserve)?.to == priya
}

test "a family that has been called is left to voice only beside one whose call was refused" {
  var campaign = texted()
  fate = each(Fate.all)
  expect campaign.send(:voice, 2m) == maria and campaign.send(:voice, 2m, fate) == priya
  expect campaign.send(:text, 5m) is not none and campaign.send(:text, 5m) is not none
  expect (campaign.next_message(:text, start + 1h, reserve: 2) is none) == (fate is :unsent)
}

test "a repeat call isn't the work that lets a text put off a first call" {
  var campaign = texted()
  expect campaign.send(:voice, 2m) == maria and campaign.send(:text, 4m) == priya
  expect campaign.send(:text, 4m) == tom
  expect campaign.next_message(:text, start + 1h, reserve: 1)?.to == maria_at_work
  expect campaign.next_message(:text, start + 1h, reserve: 1) is none
}

// The sample's second household, many times over.
fn street(count: Size) -> Campaign {
  homes = List.filled_by(count, n => Household { ..samples.households()[1], id: "home {n}" })
  Campaign.new("run", "Closed.", homes, 2m, start)
}

type SmallReserve = Int where 0 <= it <= 5

test "a channel's message goes to the first in its line who isn't left to the voice service" (
  sends: List<(Channel, Fate, SmallReserve, Pause)>,
) {
  var campaign = street(5), now = start
  for (channel, fate, reserve, pause) in sends {
    now += pause.length
    line = campaign.outreaches.filter(
      each => each.place_in_line(channel, now) is not none
        and (channel is :voice or not campaign.is_left_to_voice(each, reserve, now))
    )
    first = line.min_by(each => each.place_in_line(channel, now) else panic("it's in line"))
    message = campaign.next_message(channel, now, reserve)
    expect message?.household == first?.household.id
    if message is some(sent) { campaign.finish(sent.id, fate, now) }
  }
}

// ## Unreachable children

// The sample, with these numbers gone.
fn without(phones: [Str]) -> Campaign {
  households = samples.households().map(home => Household {
    ..home,
    contacts: home.contacts.filter(contact => not phones.any(phone => phone == contact.phone)),
  })

  Campaign.new("run", "Closed.", households, 2m, start)
}

test "an unreachable child is named, isn't waited for, and stays on the list" {
  var campaign = without([tom])
  expect campaign.next_message(:text, start, no_reserve)?.text
    == "Closed.\nThis notice is for Ana Lopez, Ben Reed and Cleo Reed. Maria Lopez, "
      + "please confirm for Ana Lopez and Cleo Reed. Nobody else should confirm this message."
  campaign.finish("run-1", :sent, start)
  _ = campaign.hear(:confirmation("run-1", maria))
  expect campaign.send(:text, 1h) == priya and campaign.send(each(Channel.all), 1h) is none

  _ = campaign.hear(:confirmation("run-2", priya))
  expect campaign.is_complete()
  expect report.text(campaign.outstanding())
    == "Stopped with 1 child still unconfirmed:\nBen Reed (14 Elm St): no number to call\n"
}

test "a household with only unreachable children holds nobody up" {
  var campaign = without([maria, maria_at_work, tom])
  expect campaign.send(:text, 0s) == priya and campaign.send(each(Channel.all), 1h) == priya
  expect campaign.names_left() == ["Ana Lopez", "Ben Reed", "Cleo Reed", "Dev Shah"]
}

// ## Confirmations that were given under another roster

const toms = Confirmation {
  household: "14 Elm St",
  guardian: "Tom Reed",
  children: ["Ben Reed"],
  by: :reply(:text, tom),
}

test "a confirmation covers only the children that it was given for" {
  var campaign = sample()
  expect campaign.accept(toms)?.children_left == 2
  expect campaign.names_left() == ["Ana Lopez", "Cleo Reed", "Dev Shah"]
}

test "one that the roster doesn't bear out covers nobody" {
  var campaign = sample()
  given = each(
    Confirmation { ..toms, household: "9 Oak Ave" },
    Confirmation { ..toms, household: "gone" },
    Confirmation { ..toms, children: ["Ana Lopez", "Dev Shah"] },
    Confirmation { ..toms, by: :reply(:text, maria) },
  )
  expect campaign.accept(given) is none and campaign.names_left().size == 4
}

test "the office needs no number for a guardian, but only one of the household's counts" {
  var campaign = without([tom])
  expect campaign.accept(toms) is none
  expect campaign.accept(Confirmation { ..toms, by: :office }) is not none

  source = samples.roster_json.replace(`"name": "Tom Reed"`, `"name": "Thomas Reed"`)
  campaign = Campaign.new("run", "Closed.", roster.parse(source).households, 2m, start)
  expect campaign.accept(Confirmation { ..toms, by: :office }) is none
}

// ## Taking back an entry

const priyas = Confirmation {
  household: "9 Oak Ave",
  guardian: "Priya Shah",
  children: ["Dev Shah"],
  by: :office,
}

fn Campaign.take_back(edit self, given: Confirmation) -> Size? {
  @withdraw(Withdrawal { household: given.household, guardian: given.guardian })
}

test "a household whose entry is taken back has just the wait and the turn that it would have had" {
  var campaign = without([maria, maria_at_work, tom])
  expect campaign.send(:text, 0s) == priya
  _ = campaign.accept(priyas)
  expect campaign.is_complete()
  expect campaign.take_back(priyas) == 1 and not campaign.is_complete()
  expect campaign.send(each(Channel.all), 119s) is none and campaign.send(:text, 149s) is none
  expect (if each(false, true) { campaign.send(:voice, 120s) } else { campaign.send(:text, 150s) })
    == priya
}

test "a message that's under way is waited for, whether the entry is taken back before it ends or after" {
  var campaign = without([maria, maria_at_work, tom])
  expect campaign.next_message(:text, start, no_reserve)?.id == "run-1"
  _ = campaign.accept(priyas)
  is_before = each(false, true)
  if is_before { _ = campaign.take_back(priyas) }
  expect campaign.send(each(Channel.all), 9s) is none

  campaign.finish("run-1", :sent, start + 10s)
  if not is_before { _ = campaign.take_back(priyas) }
  expect campaign.send(:voice, 129s) is none and campaign.send(:voice, 130s) == priya
}

test "a household whose entry is taken back goes ahead even of a first notice, but only once" {
  var campaign = sample()
  _ = campaign.accept(priyas)
  _ = campaign.take_back(priyas)
  expect campaign.send(:text, 0s) == priya
  expect campaign.send(each(Channel.all), 1h) == maria
}

test "if nothing goes out to it, it goes first just once on each channel" {
  var campaign = sample()
  _ = campaign.accept(priyas)
  _ = campaign.take_back(priyas)
  expect campaign.send(:text, 0s, :unsent) == priya and campaign.send(:voice, 1h, :unsent) == priya
  expect campaign.send(each(Channel.all), 2h) == maria
}

test "a confirmation that came after an entry still counts when that's taken back" {
  var campaign = sample()
  entry = Confirmation { ..toms, children: ["Ben Reed", "Cleo Reed"], by: :office }
  _ = campaign.accept(entry)
  other = each(
    Confirmation { ..toms, children: ["Cleo Reed"] },
    Confirmation { ..entry, guardian: "Maria Lopez", children: ["Cleo Reed"] },
  )
  expect campaign.accept(other) is none
  expect campaign.take_back(entry) == 2
  expect campaign.names_left() == ["Ana Lopez", "Ben Reed", "Dev Shah"]
}

test "an unreachable child whose entry is taken back is listed again, and isn't waited for" {
  var campaign = without([maria, maria_at_work, tom, priya])
  _ = campaign.accept(priyas)
  expect campaign.take_back(priyas) == 1
  expect campaign.is_complete() and campaign.names_left().has("Dev Shah")
}

// ## Resuming

// Recalls a text to this guardian of 14 Elm St, which ended at the start.
fn Campaign.recall_text(
  edit self,
  guardian: Name,
  phone: Phone,
  child: Name,
  resumed: Duration = 0s,
) {
  contact = Contact { guardian, phone }
  ask = Ask { household: "14 Elm St", contact, channel: :text, children: [child] }
  @recall("old-1", PastTry { ask, fate: :sent, ended: start, retry_wait: 1m }, start + resumed)
}

test "a recalled household keeps the rest of its wait, and its place in the round of numbers" {
  var campaign = without([priya])
  campaign.recall_text("Maria Lopez", maria, "Ana Lopez")
  expect campaign.send(each(Channel.all), 59s) is none
  expect campaign.send(:voice, 60s) == maria and campaign.send(:text, 180s) == tom
}

test "however long the break, the channel whose turn it was goes first" {
  var campaign = without([priya])
  campaign.recall_text("Maria Lopez", maria, "Ana Lopez", resumed: 1h)
  expect campaign.send(:text, 1h + 29s) is none and campaign.send(:voice, 1h + 29s) == maria
}

test "a reply to an earlier message covers only the children that it asked for" {
  var campaign = sample()
  campaign.recall_text("Tom Reed", tom, "Ben Reed")
  expect campaign.hear(:confirmation("old-1", maria)) == :wrong_number("14 Elm St", tom, maria)
  expect campaign.hear(:confirmation("old-1", tom)) is some(:progress(_))
  expect campaign.hear(:confirmation("old-1", tom)) is none
  expect campaign.names_left() == ["Ana Lopez", "Cleo Reed", "Dev Shah"]
}

test "one that the roster no longer bears out is reported, and is still worth saving" {
  var campaign = sample()
  (phone, child): (Phone, Name) = each(("+15555550199", "Ben Reed"), (tom, "Ana Lopez"))
  campaign.recall_text("Tom Reed", phone, child)
  expect campaign.hear(:confirmation("old-1", phone)) == :outdated("14 Elm St", "Tom Reed", phone)
  expect campaign.reply_in(:confirmation("old-1", phone)) is not none
  expect campaign.names_left().size == 4
}

// ## Any order of events

// Two homes that are easy to mix up. Ana lives in both, each has a Maria and a Tom with different
// children, and one phone serves three of those guardians.
const tangled_roster = """
  \{"households": [
    \{"id": "north",
     "guardians": [\{"name": "Maria", "phones": ["+15555550101", "+15555550102"]},
                   \{"name": "Tom", "phones": ["+15555550101"]}],
     "children": [\{"name": "Ana", "guardians": ["Maria"]}, \{"name": "Ben", "guardians": ["Tom"]}]},
    \{"id": "south",
     "guardians": [\{"name": "Maria", "phones": ["+15555550101"]},
                   \{"name": "Tom", "phones": ["+15555550103"]}],
     "children": [\{"name": "Ana", "guardians": ["Tom"]}, \{"name": "Dev", "guardians": ["Maria"]}]}
  ]}
  """

table Pause | length: Duration {
  short     | 10s
  takeover  | 30s
  retry     | 2m
}

type Step =
  | send(Channel)
  | finish(which: u8, Fate)
  | confirm(which: u8, from_its_phone: Bool)
  | enter(in_north: Bool, is_maria: Bool)
  | take_back(in_north: Bool, is_maria: Bool)
  | wait(Pause)

// What the families know, which is only what their messages say.
data Families {
  received: List<Message> = [],
  under_way: List<Message> = [],
  quiet_until: Map<Text, MonotonicTime> = Map(),
  unanswered: List<Text> = ["north Ana", "north Ben", "south Ana", "south Dev"],
  entered: Set<Text> = Set(),
}

fn Families.unconfirmed(self) -> List<Text> { @unanswered.filter(child => not @entered.has(child)) }

// Each guardian has one child in each home.
fn entry_for(in_north: Bool, is_maria: Bool) -> Confirmation {
  child: Name = if in_north == is_maria { "Ana" } else if in_north { "Ben" } else { "Dev" }
  Confirmation {
    household: if in_north { "north" } else { "south" },
    guardian: if is_maria { "Maria" } else { "Tom" },
    children: [child],
    by: :office,
  }
}

// The child for whom this message asks its reader to confirm.
fn asked_for(message: Message) -> Text {
  is_to_maria = message.text.contains(". Maria, please")
  if message.household == "north" {
    return if is_to_maria { "north Ana" } else { "north Ben" }
  }

  if is_to_maria { "south Dev" } else { "south Ana" }
}

fn Families.receive(edit self, message: Message, now: MonotonicTime) {
  expect @unconfirmed().has(asked_for(message))
  expect not @under_way.any(other => other.household == message.household)
  expect now >= (@quiet_until.get(message.household) else start)
  @received.push(message)
  @under_way.push(message)
}

fn Families.confirm(edit self, message: Message) {
  @unanswered.retain(child => child != asked_for(message))
}

test "a household with no notice yet gets its first try on a channel before anyone's repeat" (
  fates: List<Fate>,
  line: Channel,
) {
  // The other channel goes first, and `fates` says which of its tries go out.
  other: Channel = if line is :text { :voice } else { :text }
  var campaign = sample(), now = start, told = Set<Text>()
  for fate in fates {
    now += 1h
    message = campaign.next_message(other, now, no_reserve) else panic("both households are due")
    campaign.finish(message.id, fate, now)
    if fate is :sent { told.add(message.household) }
  }

  message = campaign.next_message(line, now + 1h, no_reserve) else panic("both households are due")
  expect told.size == 2 or not told.has(message.household)
}

test "in any order of events, the right children are confirmed and nobody is rushed or forgotten" (
  steps: List<Step>,
  working: Channel,
) {
  var campaign = Campaign.new("run", "Closed.", roster.parse(tangled_roster).households, 2m, start)
  var families = Families {}, now = start
  for step in steps {
    match step {
      :send(channel) => if campaign.next_message(channel, now, no_reserve) is some(message) {
        families.receive(message, now)
      }
      :finish(which, fate) => if not families.under_way.is_empty() {
        message = families.under_way.remove(Int(which) % families.under_way.size)
        campaign.finish(message.id, fate, now)
        if fate is :sent { families.quiet_until[message.household] = now + 2m }
      }
      :confirm(which, from_its_phone) => if not families.received.is_empty() {
        message = families.received[Int(which) % families.received.size]
        other_phone = if message.to == maria { tom } else { maria }
        _ = campaign.hear(
          :confirmation(message.id, if from_its_phone { message.to } else { other_phone })
        )
        if from_its_phone { families.confirm(message) }
      }
      :enter(in_north, is_maria) => {
        entry = entry_for(in_north, is_maria)
        _ = campaign.accept(entry)
        families.entered.add("{entry.household} {entry.children[0]}")
      }
      :take_back(in_north, is_maria) => {
        entry = entry_for(in_north, is_maria)
        _ = campaign.take_back(entry)
        families.entered.retain(child => child != "{entry.household} {entry.children[0]}")
      }
      :wait(pause) => now += pause.length
    }

    expect campaign.outstanding().map(each => "{each.household} {each.child.name}")
      == families.unconfirmed()
    expect campaign.is_complete() == families.unconfirmed().is_empty()
  }

  // From here on everyone answers, and one channel is enough to reach each child in two rounds.
  for message in families.under_way { campaign.finish(message.id, :sent, now) }
  for _ in 0..2 {
    now += 150s
    while campaign.next_message(working, now, no_reserve) is some(message) {
      campaign.finish(message.id, :sent, now)
      _ = campaign.hear(:confirmation(message.id, message.to))
    }
  }

  expect campaign.is_complete()
}
