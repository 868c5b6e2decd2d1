// A guardian who confirms in person.
import printf { replace_control_chars }
import ./confirmation { Confirmation, counts_for }
import ./roster { Household }
import ./wording

pub data Refused { reason: Text }

// This guardian's confirmation for all the children there for whom they're authorized.
pub fn entry(households: [Household], id: Str, guardian: Str) -> Confirmation {
  proved require roster.has_unique_ids(households)

  // It's refused only if it would confirm nobody.
  claim succeeds == any home in households {
    home.id == id
      and (any name in home.guardians { name == guardian })
      and any child in home.children {
        any name in child.guardians { name == guardian }
      }
  }

  claim if succeeds {
    result.household == id and result.guardian == guardian and result.by is :office
  }

  claim if succeeds {
    every home in households {
      every child in home.children {
        counts_for(result, home, child) == (home.id == id and child.guardians.has(result.guardian))
      }
    }
  }

  home = households.first_where(each => each.id == id)
    else fail Refused { reason: "the roster has no household {id}" }
  name = home.guardians.first_where(each => each == guardian)
    else fail Refused { reason: "household {id} has no guardian {guardian}" }
  children = home.children_of(name)
  if children.is_empty() {
    fail Refused { reason: "{guardian} is authorized for no child in household {id}" }
  }

  Confirmation { household: home.id, guardian: name, children, by: :office }
}

pub fn receipt(entered: Confirmation) -> Text {
  "Confirmed for {replace_control_chars(wording.join_names(entered.children))}.\n"
}
