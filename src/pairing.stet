// Who partners whom in a round.
import random
import ./player_name { NameKey, key_of }

// `partner` is whom they're to sit with, if that player is an entrant and names them too. It's
// their own choice or, in a match, the schedule's.
pub type Entrant {
  pub readonly name: Text,
  pub readonly key: NameKey,
  pub partner: NameKey?,
  pub last_round_alone: Int,
}
  claim @key == key_of(@name)

pub fn Entrant.new(name: Str, take partner: NameKey? = none, last_round_alone: Int = 0) -> Entrant {
  Entrant { name, key: key_of(name), partner, last_round_alone }
}

// Puts partners next to each other, and any odd one out last. Two players who name each other are
// partners. Of the rest, the one who was alone longest ago is left out, and the others are drawn.
pub fn arrange(edit entrants: List<Entrant>, edit rng: random.Rng) {
  claim is_permutation(entrants, old entrants)
  claim if have_own_keys(old entrants) { are_with_their_partners(entrants) }
  claim if entrants.size % 2 == 1 and entrants.last() is some(odd_one) {
    every other in old entrants {
      if not is_paired(other, old entrants) {
        not is_paired(odd_one, old entrants) and odd_one.last_round_alone <= other.last_round_alone
      }
    }
  }

  everyone = copy entrants
  rng.shuffle(edit entrants)
  entrants.sort_by(entrant => seating_rank(entrant, everyone))
  proof sorting_seats_partners(entrants, everyone)
  if entrants.size % 2 == 1 {
    alone = entrants.find_min_by(
      entrant => (find_partner(entrant, everyone) is not none, entrant.last_round_alone)
    ) else panic("an odd number of entrants is at least one")
    entrants.swap(alone, entrants.size - 1)
  }
}

pub spec fn is_paired(entrant: Entrant, everyone: [Entrant]) -> Bool {
  entrant.partner is some(key)
    and key != entrant.key
    and any other in everyone { other.key == key and other.partner == entrant.key }
}

// A pair ranks by the first of its two names. Everyone else ties, after those, and so stays
// shuffled.
fn seating_rank(entrant: Entrant, everyone: [Entrant]) -> (Bool, Text) {
  partner = find_partner(entrant, everyone) else return (true, "")
  (false, if entrant.name < partner.name { entrant.name } else { partner.name })
}

pub fn find_partner(entrant: Entrant, everyone: [Entrant]) -> read Entrant? {
  key = try entrant.partner
  if key == entrant.key { return none }
  everyone.first_where(other => other.key == key and other.partner == entrant.key)
}

pub spec fn have_own_keys(entrants: [Entrant]) -> Bool {
  every later in 0..entrants.size {
    every earlier in 0..later { entrants[earlier].key != entrants[later].key }
  }
}

pub spec fn name_each_other(one: Entrant, other: Entrant) -> Bool {
  one.partner == other.key and other.partner == one.key
}

pub spec fn are_with_their_partners(entrants: [Entrant]) -> Bool {
  every seat, one in entrants {
    every other_seat, other in entrants {
      if name_each_other(one, other) { seat / 2 == other_seat / 2 }
    }
  }
}

proof fn sorting_seats_partners(seated: [Entrant], everyone: [Entrant]) {
  require is_permutation(seated, everyone)
  require every later in 0..seated.size {
    every earlier in 0..later {
      seating_rank(seated[earlier], everyone) <= seating_rank(seated[later], everyone)
    }
  }

  claim if have_own_keys(everyone) {
    are_with_their_partners(seated)
      and if seated.size % 2 == 1 { not is_paired(seated[seated.size - 1], everyone) }
  }

  if not have_own_keys(everyone) { return }

  prove every later in 0..seated.size, earlier in 0..later {
    if name_each_other(seated[earlier], seated[later]) { later == earlier + 1 }
  } by {
    prove seating_rank(seated[earlier + 1], everyone) == seating_rank(seated[later], everyone)
  }

  groups_fill_pairs_of_seats(seated, seated.size)
}

// Whether partners are neighbors, and everyone before them has a partner too.
spec fn are_grouped(entrants: [Entrant]) -> Bool {
  every later in 0..entrants.size {
    every earlier in 0..later {
      if name_each_other(entrants[earlier], entrants[later]) {
        later == earlier + 1 and (earlier == 0 or is_paired(entrants[earlier - 1], entrants))
      }
    }
  }
}

proof fn groups_fill_pairs_of_seats(entrants: [Entrant], count: Int) {
  require 0 <= count <= entrants.size, have_own_keys(entrants), are_grouped(entrants)
  claim every seat in 1..count {
    if name_each_other(entrants[seat - 1], entrants[seat]) { seat % 2 == 1 }
  }

  if count > 0 { groups_fill_pairs_of_seats(entrants, count - 1) }
}
