// Starting a round: who sits with whom, and what they're asked for.
part of game

fn Game.start_round(edit self, now: MonotonicTime) -> List<Notice> {
  proved require @phase is not :playing(_)
  claim @phase is :playing(round)
    and round.time_up == now + @round_time
    and @last_branch == round.challenge.branch
    and every player in old @players { round.names().has(player.name) == (player.status is :ready) }

  // A match that was proposed begins, with this round's players.
  claim if old @mode is :proposed(_, length) {
    @mode is :in_match(contest)
      and contest.played == 0
      and contest.points.is_empty()
      and (length is none or length == contest.rounds)
      and every player in old @players { contest.has(player.name) == (player.status is :ready) }
  } else {
    identical(@mode, old @mode)
  }

  claim if @mode is :in_match(contest) {
    @phase is :playing(round) and contest.is_followed_by(round.names())
  }

  claim if @mode is not :in_match(_) {
    @phase is :playing(round) and @choices.are_followed_by(round.names())
  }

  @round_number += 1
  if @mode is :proposed(_, length) {
    @mode =
      :in_match(Match.new(ready_entrants(@players, @choices, @last_round_alone), length, edit @rng))
  }

  names = draw_lineup(@players, @mode, @choices, @last_round_alone, edit @rng)
  seat_players(edit @players, names)
  record_odd_one_out(edit @last_round_alone, names, @round_number)
  forget_after_seating(edit @last_round_alone, @players)
  challenge = @deck.draw(names.size, @last_branch, edit @rng)
  @phase = :playing(Round.new(@tree, challenge, names, now + @round_time))
  @reminders = reminders_for(@round_time, now)
  @last_branch = challenge.branch

  texts = wording.announcement(@round(), @round_number, @mode.contest(), now)
  var notices = texts.map(text => tell_all(text))
  for seat, name in names { notices.push(tell(name, wording.role(names, seat))) }
  notices
}

// Returns the names of the players who are ready, in the order of their seats.
fn draw_lineup(
  players: [Player],
  mode: Mode,
  choices: Choices,
  last_round_alone: ByName,
  edit rng: random.Rng,
) -> List<Text> {
  proved require are_distinct(players.map(player => player.name))
  claim are_distinct(result)
  claim every player in players { result.has(player.name) == (player.status is :ready) }
  claim every name in result { players.any(player => player.name == name) }
  claim if mode is :in_match(contest) { contest.is_followed_by(result) }
  claim if mode is not :in_match(_) { choices.are_followed_by(result) }

  var entrants = ready_entrants(players, choices, last_round_alone)
  if mode is :in_match(contest) {
    contest.arrange(edit entrants, edit rng)
  } else {
    pairing.arrange(edit entrants, edit rng)
  }

  entrants.map(entrant => entrant.name)
}

fn ready_entrants(players: [Player], choices: Choices, last_round_alone: ByName) -> List<Entrant> {
  proved require are_distinct(players.map(player => player.name))
  claim are_distinct(result.map(entrant => entrant.name))
  claim every player in players {
    result.any(entrant => entrant.name == player.name) == (player.status is :ready)
  }

  claim every player in players {
    result.any(entrant => is_same_name(entrant.name, player.name)) == (player.status is :ready)
  }

  claim every one in result, other in result {
    (one.partner == other.key) == choices.has(one.name, other.name)
  }

  players
    .filter(player => player.status is :ready)
    .map(
      player => Entrant(
        player.name,
        choices.made_by(player.name),
        last_round_alone.get(key_of(player.name)) else 0,
      )
    )
}

fn seat_players(edit players: List<Player>, lineup: [Text]) {
  claim players.size == old players.size
  claim every index, was in old players {
    if lineup.find(was.name) is some(seat) {
      players[index] == Player { ..was, status: :playing(seat) }
    } else {
      players[index] == was
    }
  }

  for edit player in players {
    seat = lineup.find(player.name) else continue
    player.status = :playing(seat)
  }
}

fn record_odd_one_out(edit last_round_alone: ByName, lineup: [Text], round_number: Int) {
  claim every name: Text {
    is_alone = lineup.size % 2 == 1 and is_same_name(lineup[lineup.size - 1], name)
    number_for(last_round_alone, name)
      == if is_alone { round_number } else { number_for(old last_round_alone, name) }
  }

  if lineup.size % 2 == 1 {
    last_round_alone[key_of(lineup[lineup.size - 1])] = round_number
  }
}
