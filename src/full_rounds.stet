// Proves that if nobody misses a round, its seats give those who rotate just what the schedule
// does. So in each whole turn, any two of them sit together once, and each is alone once if their
// number is odd, and otherwise never. Nothing calls this code.
part of matches

// `keys` has the key of each seat's name.
spec fn is_full_round(contest: Match, keys: [NameKey]) -> Bool {
  every later in 0..keys.size, earlier in 0..later { keys[earlier] != keys[later] }
    and every key in keys {
      any member in contest.members { member.key == key }
    }
    and every member in contest.members { keys.has(member.key) }
    and every seat in 0..keys.size, other in 0..keys.size {
      if contest.are_due(keys[seat], keys[other]) { seat / 2 == other / 2 }
    }
}

pub proof fn full_rounds_keep_the_schedule(
  contest: Match,
  keys: [NameKey],
  seat: Size,
  place: Size,
) {
  spec rotating = contest.rotating()

  require is_full_round(contest, keys)
  require seat < keys.size, place < rotating.size, rotating[place] == keys[seat]

  spec in_turn = contest.played % rotation.turn_length(rotating.size)
  claim every other_seat in 0..keys.size, other_place in 0..rotating.size {
    if other_seat != seat and rotating[other_place] == keys[other_seat] {
      (seat / 2 == other_seat / 2)
        == (in_turn == rotation.meeting(rotating.size, place, other_place))
    }
  }

  claim (seat == keys.size - 1 and seat % 2 == 0)
    == (rotating.size % 2 == 1 and in_turn == rotation.meeting(rotating.size, place, place))

  places_are_distinct(contest)
  sits_as_due(contest, keys, seat, place)
  prove every other in 0..rotating.size {
    if other != place {
      (rotation.partner(rotating.size, contest.played, place) == other)
        == (in_turn == rotation.meeting(rotating.size, place, other))
    }
  }

  mate = partner_of(seat)
  if rotation.partner(rotating.size, contest.played, place) is none and mate < keys.size {
    rotating_sit_with_rotating(contest, keys, seat, place)
    if rotating.find(keys[mate]) is some(other) { sits_as_due(contest, keys, mate, other) }
  }
}

proof fn places_are_distinct(contest: Match) {
  spec rotating = contest.rotating()
  claim every later in 0..rotating.size, earlier in 0..later {
    rotating[earlier] != rotating[later]
  }
}

proof fn sits_as_due(contest: Match, keys: [NameKey], seat: Size, place: Size) {
  spec rotating = contest.rotating()

  require is_full_round(contest, keys)
  require seat < keys.size, place < rotating.size, rotating[place] == keys[seat]

  claim if rotation.partner(rotating.size, contest.played, place) is some(other) {
    partner_of(seat) < keys.size and keys[partner_of(seat)] == rotating[other]
  }

  if rotation.partner(rotating.size, contest.played, place) is some(other) {
    rotation.each_meets_once_a_turn(rotating.size, contest.played, place, other)
  }
}

proof fn rotating_sit_with_rotating(contest: Match, keys: [NameKey], seat: Size, place: Size) {
  spec rotating = contest.rotating()

  require is_full_round(contest, keys)
  require seat < keys.size,
    place < rotating.size,
    rotating[place] == keys[seat],
    partner_of(seat) < keys.size

  claim rotating.has(keys[partner_of(seat)])

  mate = partner_of(seat)
  if contest.members.first_where(member => member.key == keys[mate]) is some(member)
      and member.chosen is some(key) {
    prove key != keys[mate]
      and any other in contest.members { other.key == key and other.chosen is not none }
    if keys.find(key) is some(other_seat) { prove other_seat == seat }
  }
}
