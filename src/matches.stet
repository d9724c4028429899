// A match: a set number of rounds among the same players.
part full_rounds

import random
import ./by_name { ByName, award_points, earned, number_for }
import ./pairing { Entrant, is_paired }
import ./player_name { NameKey, are_distinct, is_same_name, key_of }
import ./rotation
import ./round { Entry }
import ./scoring { partner_of }

const min_default_rounds = 5
const patience = 2m  // How long after a reveal a match waits for enough players to be ready.
pub const notice_period = 30s

// How many rounds a player may ask for.
pub type Length = Int where 1 <= it <= 99

// `name` is spelled as it was when the match began. `chosen` is a partner for the whole match.
data Member { name: Text, key: NameKey, chosen: NameKey? }

pub type Match {
  members: List<Member>,  // Those who rotate take their places in the schedule in this order.
  pub readonly rounds: Int,
  pub readonly played: Size = 0,
  pub readonly points: ByName = Map(),

  // These matter only between rounds, and each reveal sets them.
  pub readonly last_reveal: MonotonicTime = MonotonicTime.distant_past(),
  pub readonly is_warning_pending: Bool = false,
}
  claim have_own_keys(@members)
  claim every member in @members { member.key == key_of(member.name) }
  claim are_mutual(@members)

spec fn have_own_keys(members: [Member]) -> Bool {
  opaque
  every later in 0..members.size, earlier in 0..later { members[earlier].key != members[later].key }
}

spec fn are_mutual(members: [Member]) -> Bool {
  opaque
  every member in members {
    if member.chosen is some(key) {
      key != member.key and any other in members { other.key == key and other.chosen == member.key }
    }
  }
}

// With no length, it has the fewest whole turns that make at least five rounds.
pub fn Match.new(entrants: [Entrant], length: Length?, edit rng: random.Rng) -> Match {
  proved require are_distinct(entrants.map(entrant => entrant.name))
  claim result.played == 0 and result.points.is_empty()
  claim if length is some(rounds) {
    result.rounds == rounds
  } else {
    turn = rotation.turn_length(result.rotating().size)
    result.rounds % turn == 0 and result.rounds - turn < 5 <= result.rounds
  }

  // Its players are the entrants, and those who have chosen each other stay together.
  claim every name: Text {
    result.has(name) == entrants.any(entrant => is_same_name(entrant.name, name))
  }

  claim every entrant in entrants {
    if is_paired(entrant, entrants) {
      result.chosen_by(entrant.name) == entrant.partner
    } else {
      result.rotating().has(entrant.key)
    }
  }

  var members = entrants.map(entrant => member_for(entrant, entrants))
  prove have_own_keys(members)
  prove are_mutual(members)
  rng.shuffle(edit members)
  prove have_own_keys(members)
  turn = rotation.turn_length(members.count(member => member.chosen is none))
  Match { members, rounds: length else min_default_rounds.round_up(turn) }
}

fn member_for(entrant: Entrant, everyone: [Entrant]) -> Member {
  is_chosen = pairing.find_partner(entrant, everyone) is not none
  Member {
    name: entrant.name,
    key: entrant.key,
    chosen: if is_chosen { entrant.partner } else { none },
  }
}

fn Match.member(self, name: Str) -> read Member? {
  key = key_of(name)
  @members.first_where(member => member.key == key)
}

pub fn Match.has(self, name: Str) -> Bool { @member(name) is not none }

pub fn Match.chosen_by(self, name: Str) -> NameKey? {
  claim every member in @members {
    if member.key == key_of(name) { result == member.chosen }
  }

  (try @member(name)).chosen
}

// The keys of those who rotate, each at its place in the schedule.
pub spec fn Match.rotating(self) -> [NameKey] {
  @members.filter(member => member.chosen is none).map(member => member.key)
}

// Whether the players with these keys are to be partners in the round that's on or next. Two who
// rotate are so in just one round of each turn.
pub spec fn Match.are_due(self, one: NameKey, other: NameKey) -> Bool {
  opaque
  count = @rotating().size
  @members.any(member => member.key == one and member.chosen is some(key) and key == other)
    or any place in 0..count, other_place in 0..count {
      @rotating()[place] == one
        and @rotating()[other_place] == other
        and place != other_place
        and @played % rotation.turn_length(count) == rotation.meeting(count, place, other_place)
    }
}

// Whether each pair that's due, and is in the lineup, sits together.
pub spec fn Match.is_followed_by(self, lineup: [Text]) -> Bool {
  every seat in 0..lineup.size, other in 0..lineup.size {
    if key_of(lineup[seat]) returns key
        and key_of(lineup[other]) returns other_key
        and @are_due(key, other_key) {
      seat / 2 == other / 2
    }
  }
}

// Returns the key of a player's partner in the round that's on or next, or none if they're due to
// be alone.
fn Match.partner(self, name: Str) -> NameKey? {
  claim every other: NameKey { (result == other) == @are_due(key_of(name), other) }

  if @chosen_by(name) is some(key) { return key }
  rotating = @members.filter(member => member.chosen is none).map(member => member.key)
  place = try rotating.find(key_of(name))
  prove every other in 0..rotating.size {
    if other != place {
      (rotation.partner(rotating.size, @played, place) == other)
        == (@played % rotation.turn_length(rotating.size)
          == rotation.meeting(rotating.size, place, other))
    }
  } by {
    rotation.each_meets_once_a_turn(rotating.size, @played, place, other)
  }

  other_place = try rotation.partner(rotating.size, @played, place)

  // Naming the two places shortens the search.
  prove @are_due(rotating[place], rotating[other_place])
  rotating[other_place]
}

proof fn partners_agree(contest: Match) {
  claim every one: NameKey, other: NameKey {
    contest.are_due(one, other) == contest.are_due(other, one)
  }
}

// Seats each pair that's due in this round and is there. The rest are drawn, whoever they've
// chosen.
pub fn Match.arrange(self, edit entrants: List<Entrant>, edit rng: random.Rng) {
  proved require are_distinct(entrants.map(entrant => entrant.name))
  claim is_permutation(
    entrants.map(entrant => entrant.name),
    (old entrants).map(entrant => entrant.name),
  )
  claim @is_followed_by(entrants.map(entrant => entrant.name))

  @assign_partners(edit entrants)
  prove pairing.have_own_keys(entrants)
  prove every one in entrants, other in entrants {
    if @are_due(one.key, other.key) { pairing.name_each_other(one, other) }
  } by {
    partners_agree(self)
  }

  pairing.arrange(edit entrants, edit rng)
}

// Replaces each entrant's own choice with the partner that they're due in this round.
fn Match.assign_partners(self, edit entrants: List<Entrant>) {
  claim entrants.size == old entrants.size
  claim every index, was in old entrants {
    entrants[index].name == was.name and entrants[index].last_round_alone == was.last_round_alone
  }

  claim every one in entrants, other in entrants {
    (one.partner == other.key) == @are_due(one.key, other.key)
  }

  for edit entrant in entrants { entrant.partner = @partner(entrant.name) }
}

// `points` has what each entry's seat earned.
pub fn Match.after_round(self, entries: [Entry], points: [Size], now: MonotonicTime) -> Match {
  proved require are_distinct(entries.map(entry => entry.name))
  claim result.has_schedule_of(self) and result.played == @played + 1 and result.last_reveal == now
  claim every name: Text {
    number_for(result.points, name) == number_for(@points, name) + earned(entries, points, name)
  }

  var next = Match { ..self, played: @played + 1, last_reveal: now, is_warning_pending: true }
  award_points(edit next.points, entries, points)
  next
}

pub spec fn Match.has_schedule_of(self, other: Match) -> Bool {
  @members == other.members and @rounds == other.rounds
}

// Whether two matches are the same, apart from whether a warning has been given.
pub spec fn Match.stands_as(self, other: Match) -> Bool {
  @has_schedule_of(other)
    and @played == other.played
    and identical(@points, other.points)
    and @last_reveal == other.last_reveal
}

// From this time on, the match ends early if too few players are ready.
pub fn Match.deadline(self) -> MonotonicTime { @last_reveal + patience }

// When the match next has something to do, if too few players are ready.
pub fn Match.alarm(self) -> MonotonicTime {
  if @is_warning_pending { @deadline() - notice_period } else { @deadline() }
}

// Returns true once after each reveal, when the time for a warning has come.
pub fn Match.take_warning(edit self, now: MonotonicTime) -> Bool {
  is_due = @is_warning_pending and now >= @alarm()
  if is_due { @is_warning_pending = false }
  is_due
}

pub fn Match.is_complete(self) -> Bool { @played >= @rounds }

pub data Standing { name: Text, points: Int, is_away: Bool }

// Whoever is connected is listed under the name that they're connected with.
pub fn Match.standings(self, connected: [Text]) -> List<Standing> {
  // Each of the match's players is listed once, with their own points, and nobody else is.
  claim are_distinct(result.map(standing => standing.name))
  claim every name: Text {
    @has(name) == result.any(standing => is_same_name(standing.name, name))
  }

  claim every standing in result {
    standing.points == number_for(@points, standing.name)
      and standing.is_away == connected.all(name => not is_same_name(name, standing.name))
  }

  claim every later in 1..result.size { result[later - 1].points >= result[later].points }

  names = Map.of(connected, name => (key_of(name), name))
  var standings = @members.map(member => Standing {
    name: names.get(member.key) else member.name,
    points: @points.get(member.key) else 0,
    is_away: not names.has(member.key),
  })

  standings.sort_by(standing => (-standing.points, key_of(standing.name)))
  standings
}

pub fn winners(standings: [Standing]) -> List<Standing> {
  claim result == standings.filter(
    standing => standing.points > 0 and standings.all(other => other.points <= standing.points)
  )

  most = standings.map(standing => standing.points).max()
  standings.filter(standing => standing.points > 0 and standing.points == most)
}
