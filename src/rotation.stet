// A schedule in which everyone partners everyone else once in each turn. It numbers both its places
// and its rounds from 0.
//
// An odd number of places stand in a circle. Each round folds the circle at the next place, and
// those that meet are partners. The place at the fold is alone, unless there's an even number of
// players: then it partners the last of them, who stands outside the circle.

// The rounds in a turn, which is also the number of places in the circle.
pub fn turn_length(players: Size) -> Int {
  claim result == if players < 3 { 1 } else if players % 2 == 1 { players } else { players - 1 }

  if players % 2 == 1 { players } else { max(players - 1, 1) }
}

// Returns none for a place that's alone in this round.
pub fn partner(players: Size, round: Size, place: Size) -> Int? {
  require place < players
  claim if result is some(other) { 0 <= other < players and other != place }

  circle = turn_length(players)
  fold = round % circle
  if place == circle { return fold }
  if place == fold {
    return if circle < players { circle } else { none }
  }

  opposite = 2 * fold - place
  if opposite < 0 {
    opposite + circle
  } else if opposite >= circle {
    opposite - circle
  } else {
    opposite
  }
}

pub proof fn partners_agree(players: Size, round: Size, place: Size, other: Size) {
  require place < players, other < players
  claim (partner(players, round, place) == other) == (partner(players, round, other) == place)
}

// The round of a turn in which two places are partners. For a place and itself, it's the round in
// which the fold is there.
pub spec fn meeting(players: Size, place: Int, other: Int) -> Int {
  claim if 0 <= place < players and 0 <= other < players and (place != other or players % 2 == 1) {
    0 <= result < turn_length(players)
  }

  circle = turn_length(players)
  if max(place, other) == circle { return min(place, other) }
  sum = place + other
  if sum % 2 == 0 {
    sum / 2
  } else if sum >= circle {
    (sum - circle) / 2
  } else {
    (sum + circle) / 2
  }
}

// So in each whole turn, any two places are partners exactly once. Each is alone exactly once if
// their number is odd, and otherwise never.
pub proof fn each_meets_once_a_turn(players: Size, round: Size, place: Size, other: Size) {
  require place < players, other < players, place != other

  spec in_turn = round % turn_length(players)
  claim (partner(players, round, place) == other) == (in_turn == meeting(players, place, other))
  claim (partner(players, round, place) is none)
    == (players % 2 == 1 and in_turn == meeting(players, place, place))
}
