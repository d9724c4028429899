// Who partners whom in a round.
import random

pub data Entrant { name: Text, wanted_partner: Text? = none, last_round_alone: Int = 0 }

// Puts partners next to each other, and any odd one out last. Two players who want each other are
// partners. Of the rest, the one who was alone longest ago is left out, and the others are drawn.
pub fn arrange(edit entrants: List<Entrant>, edit rng: random.Rng) {
  claim is_permutation(entrants, old entrants)
  claim if entrants.size % 2 == 1 and entrants.last() is some(odd_one) {
    every other in old entrants {
      if not has_chosen_partner(other, old entrants) {
        not has_chosen_partner(odd_one, old entrants)
          and odd_one.last_round_alone <= other.last_round_alone
      }
    }
  }

  everyone = copy entrants
  rng.shuffle(edit entrants)
  entrants.sort_by(entrant => seating_key(entrant, everyone))
  if entrants.size % 2 == 1 {
    alone = entrants.find_min_by(
      entrant => (is_matched(entrant, everyone), entrant.last_round_alone)
    ) else panic("an odd number of entrants is at least one")
    entrants.swap(alone, entrants.size - 1)
  }
}

pub spec fn has_chosen_partner(entrant: Entrant, everyone: [Entrant]) -> Bool {
  entrant.wanted_partner is some(wanted) and wanted != entrant.name and any other in everyone {
    other.name == wanted and other.wanted_partner == entrant.name
  }
}

// A chosen pair shares a key. Everyone else ties, after those, and so stays shuffled.
fn seating_key(entrant: Entrant, everyone: [Entrant]) -> (Bool, Text) {
  if entrant.wanted_partner is some(partner) and is_matched(entrant, everyone) {
    (false, if entrant.name < partner { entrant.name } else { partner })
  } else {
    (true, "")
  }
}

pub fn is_matched(entrant: Entrant, everyone: [Entrant]) -> Bool {
  everyone.any(
    other => other.name != entrant.name
      and entrant.wanted_partner == other.name
      and other.wanted_partner == entrant.name
  )
}
