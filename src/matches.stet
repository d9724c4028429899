// A match: a set number of rounds among the same players.
import random
import unicode
import ./by_name { ByName, are_distinct, award_points, earned, number_for }
import ./pairing { Entrant, has_chosen_partner }
import ./rotation
import ./round { Entry }

const min_default_rounds = 5
const patience = 2m  // How long after a reveal a match waits for enough players to be ready.
pub const notice_period = 30s

// How many rounds a player may ask for.
pub type Length = Int where 1 <= it <= 99

// A place belongs to a name's key, as a score does. `chosen` is the key of a partner who stays for
// the whole match.
data Member { name: Text, key: Text, chosen: Text? }

pub type Match {
  members: List<Member>,  // Those who rotate take their places in the schedule in this order.
  pub readonly rounds: Int,
  pub readonly played: Size = 0,
  pub readonly points: ByName = Map(),

  // These matter only between rounds, and each reveal sets them.
  pub readonly last_reveal: MonotonicTime = MonotonicTime.distant_past(),
  pub readonly is_warning_pending: Bool = false,
}
  claim are_distinct(@members.map(member => member.name))
  claim every member in @members { member.key == unicode.name_key(member.name) }
  claim every member in @members {
    if member.chosen is some(key) {
      key != member.key
        and any other in @members { other.key == key and other.chosen == member.key }
    }
  }

// With no length, it has the fewest whole turns that make at least five rounds.
pub fn Match.new(entrants: [Entrant], length: Length?, edit rng: random.Rng) -> Match {
  proved require are_distinct(entrants.map(entrant => entrant.name))
  claim result.played == 0 and result.points.is_empty()
  claim if length is some(rounds) {
    result.rounds == rounds
  } else {
    turn = rotation.turn_length(result.rotating().size)
    result.rounds % turn == 0 and result.rounds - turn < 5 <= result.rounds
  }

  // Its players are the entrants, and those who have chosen each other stay together.
  claim every name: Text {
    result.has(name)
      == entrants.any(entrant => unicode.name_key(entrant.name) == unicode.name_key(name))
  }

  claim every entrant in entrants {
    if has_chosen_partner(entrant, entrants) {
      result.chosen_by(entrant.name) == entrant.wanted_partner.map(name => unicode.name_key(name))
    } else {
      result.rotating().has(unicode.name_key(entrant.name))
    }
  }

  var members = entrants.map(entrant => member_for(entrant, entrants))
  rng.shuffle(edit members)
  turn = rotation.turn_length(members.count(member => member.chosen is none))
  Match { members, rounds: length else min_default_rounds.round_up(turn) }
}

fn member_for(entrant: Entrant, everyone: [Entrant]) -> Member {
  partner = if pairing.is_matched(entrant, everyone) { entrant.wanted_partner } else { none }
  Member {
    name: entrant.name,
    key: unicode.name_key(entrant.name),
    chosen: partner.map(name => unicode.name_key(name)),
  }
}

fn Match.member(self, name: Str) -> read Member? {
  key = unicode.name_key(name)
  @members.first_where(member => member.key == key)
}

pub fn Match.has(self, name: Str) -> Bool { @member(name) is not none }

pub fn Match.chosen_by(self, name: Str) -> Text? { (try @member(name)).chosen }

// The keys of those who rotate, each at its place in the schedule.
pub fn Match.rotating(self) -> List<Text> {
  @members.filter(member => member.chosen is none).map(member => member.key)
}

// Returns the key of a player's partner in the round that's on or next, or none if they're due to
// be alone.
pub fn Match.partner(self, name: Str) -> Text? {
  if @chosen_by(name) is some(key) { return key }
  rotating = @rotating()
  place = try rotating.find(unicode.name_key(name))
  rotating[try rotation.partner(rotating.size, @played, place)]
}

// Replaces each entrant's wish with their partner for this round, or with none if that partner is
// missing.
pub fn Match.assign_partners(self, edit entrants: List<Entrant>) {
  names = Map.of(entrants, entrant => (unicode.name_key(entrant.name), entrant.name))
  for edit entrant in entrants {
    entrant.wanted_partner = if @partner(entrant.name) is some(key) { names.get(key) } else { none }
  }
}

// `points` has what each entry's seat earned.
pub fn Match.finish_round(edit self, entries: [Entry], points: [Size], now: MonotonicTime) {
  proved require are_distinct(entries.map(entry => entry.name))
  claim identical(self, Match {
    ..old self,
    played: old @played + 1,
    points: @points,
    last_reveal: now,
    is_warning_pending: true,
  })

  claim every name: Text {
    number_for(@points, name) == number_for(old @points, name) + earned(entries, points, name)
  }

  award_points(edit @points, entries, points)
  @played += 1
  @last_reveal = now
  @is_warning_pending = true
}

// From this time on, the match ends early if too few players are ready.
pub fn Match.deadline(self) -> MonotonicTime { @last_reveal + patience }

// When the match next has something to do, if too few players are ready.
pub fn Match.alarm(self) -> MonotonicTime {
  if @is_warning_pending { @deadline() - notice_period } else { @deadline() }
}

// Returns true once after each reveal, when the time for a warning has come.
pub fn Match.take_warning(edit self, now: MonotonicTime) -> Bool {
  is_due = @is_warning_pending and now >= @alarm()
  if is_due { @is_warning_pending = false }
  is_due
}

pub fn Match.is_complete(self) -> Bool { @played >= @rounds }

pub data Standing { name: Text, points: Int, is_away: Bool }

// Whoever is connected is listed under the name that they're connected with.
pub fn Match.standings(self, connected: [Text]) -> List<Standing> {
  // Each of the match's players is listed once, with their own points, and nobody else is.
  claim are_distinct(result.map(standing => standing.name))
  claim every name: Text {
    @has(name) == result.any(standing => unicode.name_key(standing.name) == unicode.name_key(name))
  }

  claim every standing in result {
    standing.points == number_for(@points, standing.name)
      and standing.is_away
        == connected.all(name => unicode.name_key(name) != unicode.name_key(standing.name))
  }

  claim every later in 1..result.size { result[later - 1].points >= result[later].points }

  names = Map.of(connected, name => (unicode.name_key(name), name))
  var standings = @members.map(member => Standing {
    name: names.get(member.key) else member.name,
    points: @points.get(member.key) else 0,
    is_away: not names.has(member.key),
  })

  standings.sort_by(standing => (-standing.points, unicode.name_key(standing.name)))
  standings
}

pub fn winners(standings: [Standing]) -> List<Standing> {
  claim result == standings.filter(
    standing => standing.points > 0 and standings.all(other => other.points <= standing.points)
  )

  most = standings.map(standing => standing.points).max()
  standings.filter(standing => standing.points > 0 and standing.points == most)
}
