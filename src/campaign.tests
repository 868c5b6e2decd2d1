import ./samples { maria, maria_at_work, priya, tom }

const start = MonotonicTime.distant_past()

fn sample() -> Campaign {
  Campaign.new("run", "School is closed.", samples.households(), 2m, start)
}

// Sends the channel's next message at this time after the start, and returns where it went.
fn Campaign.send(edit self, channel: Channel, at: Duration, fate: Fate = :sent) -> Text? {
  message = try @next_message(channel, start + at)
  @finish(message.id, fate, start + at)
  message.to
}

fn Campaign.names_left(self) -> List<Text> { @outstanding().map(each => each.child.name) }

test "each household gets one message, which names all its children" {
  var campaign = sample()
  expect campaign.next_message(:text, start) == Message {
    id: "run-1",
    household: "14 Elm St",
    to: maria,
    text: "School is closed.\nThis notice is for Ana Lopez, Ben Reed and Cleo Reed. Maria Lopez, "
      + "please confirm for Ana Lopez and Cleo Reed. Nobody else should confirm this message.",
  }

  expect campaign.next_message(:text, start)?.to == priya
  expect campaign.next_message(each(Channel.all), start + 1h) is none
}

test "a confirmation covers its guardian's children, once" {
  var campaign = sample()
  expect campaign.send(:text, 0s) == maria
  expect campaign.hear(:confirmation("run-1", maria))
    == Progress { household: "14 Elm St", guardian: "Maria Lopez", children_left: 1 }
  expect campaign.hear(:confirmation("run-1", maria)) is none
  expect campaign.names_left() == ["Ben Reed", "Dev Shah"]
}

test "receipts, other phones and other runs confirm nobody" {
  var campaign = sample()
  expect campaign.send(:text, 0s) == maria
  event: Event = each(
    :receipt,
    :unreadable,
    :confirmation("run-1", tom),
    :confirmation("run-1", "+15555550199"),
    :confirmation("run-2", priya),
    :confirmation("yesterday-1", maria),
  )
  expect campaign.hear(event) is none
  expect campaign.names_left().size == 4
}

test "on a shared phone, a confirmation is only the addressed guardian's" {
  households = roster.parse(samples.roster_json.replace(tom, maria))
  var campaign = Campaign.new("run", "School is closed.", households, 2m, start)
  expect campaign.send(:text, 0s) == maria
  _ = campaign.hear(:confirmation("run-1", maria))
  expect campaign.names_left() == ["Ben Reed", "Dev Shah"]
}

test "a late answer to an earlier message counts, and the last child completes the campaign" {
  var campaign = sample()
  expect campaign.send(:text, 0s) == maria and campaign.send(:text, 0s) == priya
  expect campaign.send(:text, 5m) == tom
  _ = campaign.hear(:confirmation("run-3", tom))
  _ = campaign.hear(:confirmation("run-2", priya))
  expect not campaign.is_complete()

  _ = campaign.hear(:confirmation("run-1", maria))
  expect campaign.is_complete() and campaign.send(each(Channel.all), 1h) is none
}

test "a message that didn't go out is followed sooner than one that did" {
  var campaign = sample()
  expect campaign.send(:text, 0s, :sent) == maria and campaign.send(:text, 0s, :unsent) == priya
  expect campaign.send(:voice, 9s) is none
  expect campaign.send(:voice, 10s) == priya
  expect campaign.send(:voice, 119s) is none
  expect campaign.send(:voice, 120s) == maria
}

test "a first notice goes ahead of a retry" {
  var campaign = sample()
  expect campaign.send(:text, 0s) == maria
  expect campaign.send(each(Channel.all), 1h) == priya
}

test "one channel reaches every number when the other sends nothing" {
  var campaign = sample()
  channel = each(Channel.all)
  expect campaign.send(channel, 5m) == maria and campaign.send(channel, 5m) == priya
  expect campaign.send(channel, 10m) == tom and campaign.send(channel, 10m) == priya
  expect campaign.send(channel, 15m) == maria_at_work
}
