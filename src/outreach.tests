import ./samples { maria, maria_at_work, tom }

const start = MonotonicTime.distant_past()

fn elm_street() -> Outreach { Outreach.new(samples.households()[0], 2m, start) }

fn Outreach.names_left(self) -> List<Text> { @unconfirmed().map(child => child.name) }

// This guardian says at the office that they confirm for everyone.
fn Outreach.confirm_all(edit self, guardian: Name) {
  children = @household.children.map(child => child.name)
  _ = @confirm(Confirmation { household: @household.id, guardian, children, by: :office })
}

// Makes a try on whichever channel has the turn, and says where it went.
fn Outreach.retry(edit self) -> Text {
  :waiting(due, channel) = @phase else panic("it's waiting")
  contact = @begin_try(channel)
  @end_try(channel, :sent, due)
  "{channel.name} {contact.phone}"
}

test "retries go through both channels and every number, and then start over" {
  var outreach = elm_street()
  for phone in [maria, tom, maria_at_work, maria] {
    expect outreach.retry() == "text {phone}"
    expect outreach.retry() == "voice {phone}"
  }
}

test "a parent who answers for one stepsibling leaves the other outstanding" {
  var outreach = elm_street()
  outreach.confirm_all("Maria Lopez")
  expect outreach.names_left() == ["Ben Reed"]
  for channel in ["text", "voice", "text", "voice"] { expect outreach.retry() == "{channel} {tom}" }

  outreach.confirm_all("Tom Reed")
  expect outreach.names_left() == [] and outreach.is_done
}

test "someone who is authorized for nobody confirms nothing" {
  var outreach = elm_street()
  outreach.confirm_all("Priya Shah")
  expect outreach.names_left() == ["Ana Lopez", "Ben Reed", "Cleo Reed"]
}

test "a household is in no line during a try or its wait, and the other channel comes later" {
  var outreach = elm_street()
  _ = outreach.begin_try(:text)
  expect outreach.place_in_line(each(Channel.all), start + 1h) is none

  outreach.end_try(:text, :sent, start)
  expect outreach.place_in_line(:voice, start + 119s) is none
  expect outreach.place_in_line(:voice, start + 120s) is not none
  expect outreach.place_in_line(:text, start + 149s) is none
  expect outreach.place_in_line(:text, start + 150s) is not none
}

test "confirming during a try ends the retries" {
  var outreach = elm_street()
  _ = outreach.begin_try(:text)
  outreach.confirm_all("Maria Lopez")
  outreach.confirm_all("Tom Reed")
  outreach.end_try(:text, :sent, start)
  expect outreach.place_in_line(each(Channel.all), start + 1h) is none
}

test "a takeover that sends nothing hands the turn straight back" {
  var outreach = elm_street()
  _ = outreach.begin_try(:voice)
  outreach.end_try(:voice, :unsent, start + 30s)
  expect outreach.place_in_line(:text, start + 30s) is not none
  expect outreach.place_in_line(:voice, start + 59s) is none
}

// ## Going round the numbers, whatever happens

type Happening =
  | attempt(Channel, Fate, times: Times)
  | enter(is_maria: Bool)
  | take_back(is_maria: Bool)
  | resume(Correction)

type Times = Int where 1 <= it <= 5

table Correction | right: Str    | wrong: Str {
  nothing        | "#"           | "#"
  new_number     | maria_at_work | "+15555550109"
  lost_number    | maria         | "555-0101"
  shared_number  | tom           | maria
}

// Says whether this contact is next, given whom its channel has tried so far.
fn is_next(contact: Contact, helpers: [Contact], tried: [Contact]) -> Bool {
  if helpers.first_where(each => not tried.has(each)) is some(untried) { return contact == untried }
  last = tried.find_last_where(each => each == contact) else return false
  helpers.has(contact) and helpers.all(other => tried[last..].has(other))
}

test "whatever is withdrawn or corrected, each channel tries everyone who could help in rotation" (
  happenings: List<Happening>,
) {
  var outreach = elm_street(), asks = List<Ask>(), entered = List<Name>()
  for happening in happenings {
    match happening {
      :attempt(channel, fate, times) => for _ in 0..times {
        if outreach.is_done { break }
        helpers = outreach.household.contacts.filter(each => not entered.has(each.guardian))
        contact = outreach.begin_try(channel)
        outreach.end_try(channel, fate, start)
        tried = asks.filter(ask => ask.channel == channel).map(ask => ask.contact)
        expect is_next(contact, helpers, tried)
        asks.push(Ask { household: outreach.household.id, contact, channel, children: [] })
      }
      :enter(is_maria) => {
        entered.push(parent(is_maria))
        outreach.confirm_all(parent(is_maria))
      }
      :take_back(is_maria) => {
        entered.retain(name => name != parent(is_maria))
        outreach.withdraw(Withdrawal {
          household: outreach.household.id,
          guardian: parent(is_maria),
        })
      }
      :resume(correction) => {
        source = samples.roster_json.replace(correction.right, correction.wrong)
        outreach = Outreach.new(roster.parse(source).households[0], 2m, start)
        for ask in asks {
          outreach.recall(PastTry { ask, fate: :sent, ended: start, retry_wait: 2m }, start)
        }

        for guardian in entered { outreach.confirm_all(guardian) }
      }
    }
  }
}

fn parent(is_maria: Bool) -> Name {
  if is_maria { "Maria Lopez" } else { "Tom Reed" }
}
