// A guardian's word for some children. It holds names, so that it can be judged by any roster.
import ./outreach { Channel }
import ./roster { Child, Contact, Household, Name, Phone }

pub type Means = reply(channel: Channel, phone: Phone) | office

// `children` are those that it was asked or entered for.
pub data Confirmation { household: Name, guardian: Name, children: List<Name>, by: Means }

// Takes back all that the office has entered so far for this guardian in this household.
pub data Withdrawal { household: Name, guardian: Name }

// The office entered it for this guardian in this household. No reply is such an entry.
pub spec fn is_entry_of(given: Confirmation, household: [u8], guardian: [u8]) -> Bool {
  given.household.bytes == household and given.guardian.bytes == guardian and given.by == :office
}

pub fn Withdrawal.takes_back(self, given: Confirmation) -> Bool {
  claim result == is_entry_of(given, @household, @guardian)

  given.by is :office and given.household == @household and given.guardian == @guardian
}

// What a message asks, and of whom.
pub data Ask { household: Name, contact: Contact, channel: Channel, children: List<Name> }

// What a reply from the number that the message went to amounts to.
pub fn Ask.reply(self) -> Confirmation {
  Confirmation {
    household: @household,
    guardian: @contact.guardian,
    children: @children,
    by: :reply(@channel, @contact.phone),
  }
}

// It was given for this child of this household, by someone whom the roster authorizes for the
// child, and either at the office or from a number that the roster gives for them.
pub spec fn counts_for(given: Confirmation, household: Household, child: Child) -> Bool {
  given.household == household.id
    and given.children.has(child.name)
    and child.guardians.has(given.guardian)
    and if given.by is :reply(_, phone) {
      any contact in household.contacts {
        contact.guardian == given.guardian and contact.phone == phone
      }
    } else {
      household.guardians.has(given.guardian)
    }
}

// Whether it's from one of this household's guardians, as the roster now has them.
pub fn Confirmation.stands_in(self, household: Household) -> Bool {
  @household == household.id and match @by {
    :reply(_, phone) => household.contacts.has(Contact { guardian: @guardian, phone })
    :office => household.guardians.has(@guardian)
  }
}

pub fn Confirmation.covers(self, child: Child) -> Bool {
  @children.has(child.name) and child.guardians.has(@guardian)
}
