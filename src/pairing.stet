// Who partners whom in a round.
import random

pub data Entrant { name: Text, wanted_partner: Text? = none, last_round_alone: Int = 0 }

// Puts partners next to each other, and any odd one out last. Two players who want each other are
// partners. Of the rest, the one who was alone longest ago is left out, and the others are drawn.
pub fn arrange(edit entrants: List<Entrant>, edit rng: random.Rng) {
  claim is_permutation(entrants, old entrants)
  claim if have_own_names(old entrants) { are_with_their_partners(entrants) }
  claim if entrants.size % 2 == 1 and entrants.last() is some(odd_one) {
    every other in old entrants {
      if not has_chosen_partner(other, old entrants) {
        not has_chosen_partner(odd_one, old entrants)
          and odd_one.last_round_alone <= other.last_round_alone
      }
    }
  }

  everyone = copy entrants
  rng.shuffle(edit entrants)
  entrants.sort_by(entrant => seating_key(entrant, everyone))
  proof sorting_seats_partners(entrants, everyone)
  if entrants.size % 2 == 1 {
    alone = entrants.find_min_by(
      entrant => (is_matched(entrant, everyone), entrant.last_round_alone)
    ) else panic("an odd number of entrants is at least one")
    entrants.swap(alone, entrants.size - 1)
  }
}

pub spec fn has_chosen_partner(entrant: Entrant, everyone: [Entrant]) -> Bool {
  entrant.wanted_partner is some(wanted) and wanted != entrant.name and any other in everyone {
    other.name == wanted and other.wanted_partner == entrant.name
  }
}

// A chosen pair shares a key. Everyone else ties, after those, and so stays shuffled.
fn seating_key(entrant: Entrant, everyone: [Entrant]) -> (Bool, Text) {
  if entrant.wanted_partner is some(partner) and is_matched(entrant, everyone) {
    (false, if entrant.name < partner { entrant.name } else { partner })
  } else {
    (true, "")
  }
}

pub fn is_matched(entrant: Entrant, everyone: [Entrant]) -> Bool {
  everyone.any(
    other => other.name != entrant.name
      and entrant.wanted_partner == other.name
      and other.wanted_partner == entrant.name
  )
}

pub spec fn have_own_names(entrants: [Entrant]) -> Bool {
  every later in 0..entrants.size {
    every earlier in 0..later { entrants[earlier].name != entrants[later].name }
  }
}

pub spec fn want_each_other(one: Entrant, other: Entrant) -> Bool {
  one.wanted_partner == other.name and other.wanted_partner == one.name
}

pub spec fn are_with_their_partners(entrants: [Entrant]) -> Bool {
  every seat, one in entrants {
    every other_seat, other in entrants {
      if want_each_other(one, other) { seat / 2 == other_seat / 2 }
    }
  }
}

proof fn sorting_seats_partners(seated: [Entrant], everyone: [Entrant]) {
  require is_permutation(seated, everyone)
  require every later in 0..seated.size {
    every earlier in 0..later {
      seating_key(seated[earlier], everyone) <= seating_key(seated[later], everyone)
    }
  }

  claim if have_own_names(everyone) {
    are_with_their_partners(seated)
      and if seated.size % 2 == 1 { not is_matched(seated[seated.size - 1], everyone) }
  }

  if not have_own_names(everyone) { return }

  prove every later in 0..seated.size, earlier in 0..later {
    if want_each_other(seated[earlier], seated[later]) { later == earlier + 1 }
  } by {
    prove seating_key(seated[earlier + 1], everyone) == seating_key(seated[later], everyone)
  }

  groups_fill_pairs_of_seats(seated, seated.size)
}

// Whether partners are neighbors, and everyone before them has a partner too.
spec fn are_grouped(entrants: [Entrant]) -> Bool {
  every later in 0..entrants.size {
    every earlier in 0..later {
      if want_each_other(entrants[earlier], entrants[later]) {
        later == earlier + 1
          and (earlier == 0 or has_chosen_partner(entrants[earlier - 1], entrants))
      }
    }
  }
}

proof fn groups_fill_pairs_of_seats(entrants: [Entrant], count: Int) {
  require 0 <= count <= entrants.size, have_own_names(entrants), are_grouped(entrants)
  claim every seat in 1..count {
    if want_each_other(entrants[seat - 1], entrants[seat]) { seat % 2 == 1 }
  }

  if count > 0 { groups_fill_pairs_of_seats(entrants, count - 1) }
}
