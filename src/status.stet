// What `--status` shows.
import printf { replace_control_chars }
import ./campaign { Campaign }
import ./confirmation { Confirmation }
import ./history { History }
import ./report
import ./roster { Child, Name }

pub fn text(campaign: Campaign, saved: History) -> Text {
  counts = sent_counts(saved)
  unconfirmed = campaign.outstanding().map(each => {
    count = counts.get((each.household, each.child.name)) else 0
    "{report.describe(each)} ({count} sent)\n"
  })

  var confirmed = List<Text>()
  for outreach in campaign.outreaches {
    for child in outreach.household.children {
      first = outreach.confirmations.first_where(each => each.covers(child)) else continue
      confirmed.push(confirmed_line(child, first))
    }
  }

  "Unconfirmed: {unconfirmed.size}\n{unconfirmed.join("")}"
    + "Confirmed: {confirmed.size}\n{confirmed.join("")}"
}

// How many messages asking for each child may have gone out, by household and name.
fn sent_counts(saved: History) -> Map<(Name, Name), Int> {
  var counts = Map<(Name, Name), Int>()
  for _, attempt in saved.attempts {
    if attempt.fate() is :unsent { continue }
    for child in attempt.ask.children { counts.increment((attempt.ask.household, child)) }
  }

  counts
}

fn confirmed_line(child: Child, given: Confirmation) -> Text {
  means = if given.by is :reply(channel, _) { channel.name } else { "office" }
  replace_control_chars("{child.name} ({given.household}): {given.guardian}, by {means}") + "\n"
}
