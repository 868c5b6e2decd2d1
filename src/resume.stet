// Rebuilds a campaign from its record, under the roster as it is now.
import ./campaign { Campaign }
import ./confirmation { counts_for }
import ./history { History }
import ./outreach { is_confirmed }

pub fn restore_confirmations(edit campaign: Campaign, saved: History) {
  // No saved confirmation is lost, and none confirms a child for whom it doesn't count.
  claim campaign.outreaches.size == old campaign.outreaches.size
  claim every at, before in old campaign.outreaches {
    campaign.outreaches[at].household == before.household
      and every child in before.household.children {
        is_confirmed(child, campaign.outreaches[at].confirmations)
          == (is_confirmed(child, before.confirmations)
            or any given in saved.confirmations { counts_for(given, before.household, child) })
      }
  }

  for given in saved.confirmations { _ = campaign.accept(given) }
}
