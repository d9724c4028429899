expect [0, 1, 2, 3, 4, 5, 6, 99, 100].map(players => turn_length(players))
  == [1, 1, 1, 3, 3, 5, 5, 99, 99]

test "in each turn, a place partners every other once, and is alone once if their number is odd" {
  players = each(1..=100)
  length = turn_length(players)
  for turn in 0..2 {
    for place in 0..players {
      partners = List.filled_by(length, round => partner(players, turn * length + round, place))
      others = List.filled_by(players, other => other).filter(other => other != place)
      expect partners.filter_map(other => other).sorted() == others
      expect partners.count(other => other is none) == players % 2
    }
  }
}

test "partners have each other" {
  players = each(1..=100)
  for round in 0..99 {
    for place in 0..players {
      other = partner(players, round, place) else continue
      expect partner(players, round, other) == place
    }
  }
}
