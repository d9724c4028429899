// A match: a set number of rounds among the same players.
import random
import unicode
import ./by_name { are_distinct }
import ./pairing { Entrant, has_chosen_partner }
import ./rotation

const min_default_rounds = 5

// How many rounds a player may ask for.
pub type Length = Int where 1 <= it <= 99

// A place belongs to a name's key, as a score does. `chosen` is the key of a partner who stays for
// the whole match.
data Member { name: Text, key: Text, chosen: Text? }

pub type Match {
  members: List<Member>,  // Those who rotate take their places in the schedule in this order.
  pub readonly rounds: Int,
  pub readonly played: Size = 0,
}
  claim are_distinct(@members.map(member => member.name))
  claim every member in @members { member.key == unicode.name_key(member.name) }
  claim every member in @members {
    if member.chosen is some(key) {
      key != member.key
        and any other in @members { other.key == key and other.chosen == member.key }
    }
  }

// With no length, it has the fewest whole turns that make at least five rounds.
pub fn Match.new(entrants: [Entrant], length: Length?, edit rng: random.Rng) -> Match {
  proved require are_distinct(entrants.map(entrant => entrant.name))
  claim result.played == 0
  claim if length is some(rounds) {
    result.rounds == rounds
  } else {
    turn = rotation.turn_length(result.rotating().size)
    result.rounds % turn == 0 and result.rounds - turn < 5 <= result.rounds
  }

  // Its players are the entrants, and those who have chosen each other stay together.
  claim every name: Text {
    result.has(name)
      == entrants.any(entrant => unicode.name_key(entrant.name) == unicode.name_key(name))
  }

  claim every entrant in entrants {
    if has_chosen_partner(entrant, entrants) {
      result.chosen_by(entrant.name) == entrant.wanted_partner.map(name => unicode.name_key(name))
    } else {
      result.rotating().has(unicode.name_key(entrant.name))
    }
  }

  var members = entrants.map(entrant => member_for(entrant, entrants))
  rng.shuffle(edit members)
  turn = rotation.turn_length(members.count(member => member.chosen is none))
  Match { members, rounds: length else min_default_rounds.round_up(turn) }
}

fn member_for(entrant: Entrant, everyone: [Entrant]) -> Member {
  partner = if pairing.is_matched(entrant, everyone) { entrant.wanted_partner } else { none }
  Member {
    name: entrant.name,
    key: unicode.name_key(entrant.name),
    chosen: partner.map(name => unicode.name_key(name)),
  }
}

fn Match.member(self, name: Str) -> read Member? {
  key = unicode.name_key(name)
  @members.first_where(member => member.key == key)
}

pub fn Match.has(self, name: Str) -> Bool { @member(name) is not none }

pub fn Match.chosen_by(self, name: Str) -> Text? { (try @member(name)).chosen }

// The keys of those who rotate, each at its place in the schedule.
pub fn Match.rotating(self) -> List<Text> {
  @members.filter(member => member.chosen is none).map(member => member.key)
}

// Returns the key of a player's partner in the round that's on or next, or none if they're due to
// be alone.
pub fn Match.partner(self, name: Str) -> Text? {
  if @chosen_by(name) is some(key) { return key }
  rotating = @rotating()
  place = try rotating.find(unicode.name_key(name))
  rotating[try rotation.partner(rotating.size, @played, place)]
}

// Replaces each entrant's wish with their partner for this round, or with none if that partner is
// missing.
pub fn Match.assign_partners(self, edit entrants: List<Entrant>) {
  names = Map.of(entrants, entrant => (unicode.name_key(entrant.name), entrant.name))
  for edit entrant in entrants {
    entrant.wanted_partner = if @partner(entrant.name) is some(key) { names.get(key) } else { none }
  }
}

pub fn Match.finish_round(edit self) { @played += 1 }

pub fn Match.is_complete(self) -> Bool { @played >= @rounds }
