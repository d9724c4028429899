fn chosen_pairs_sit_together(entrants: [Entrant]) -> Bool {
  every seat, one in entrants {
    every other_seat, other in entrants {
      if one.partner == other.key and other.partner == one.key {
        seat / 2 == other_seat / 2
      } else {
        true
      }
    }
  }
}

type Wish = u8 where it < 6

test "players who want each other are partners" (wishes: List<Wish?>, seed: u8) {
  var entrants =
    List.filled_by(wishes.size, i => Entrant("p{i}", wishes[i].map(wish => key_of("p{wish}"))))
  var rng = random.new(seed)
  arrange(edit entrants, edit rng)
  expect chosen_pairs_sit_together(entrants)
}

test "players take turns at being the odd one out" (seed: u8) {
  var entrants = List.filled_by(5, i => Entrant("p{i}")), rng = random.new(seed)
  var left_out = List<Text>()
  for round in 1..=17 {
    if round == 11 { entrants.extend([Entrant("new"), Entrant("newer")]) }

    arrange(edit entrants, edit rng)
    edit alone = entrants[entrants.size - 1]
    alone.last_round_alone = round
    left_out.push(alone.name)
  }

  expect Set.of(left_out[..5]).size == 5 and Set.of(left_out[5..10]).size == 5
  expect Set.of(left_out[10..]).size == 7
}

test "a chosen pair sits together, whatever five players wish and whoever was alone last" {
  var rng = random.new(1)

  // Each digit in base 6 is a player's wish, and p5 isn't playing.
  for wishes in 0..6.pow(5) {
    var entrants =
      List.filled_by(5, i => Entrant("p{i}", key_of("p{wishes / 6.pow(i) % 6}"), rng.below(3)))
    arrange(edit entrants, edit rng)
    expect chosen_pairs_sit_together(entrants)
  }
}

test "a wish that isn't returned leaves the draw open" {
  var rng = random.new(1), partners = Set<Text>()
  for _ in 0..50 {
    var entrants = List.filled_by(4, i => Entrant("p{i}", key_of("p{(i + 1) % 4}")))
    arrange(edit entrants, edit rng)
    seat = entrants.find_where(entrant => entrant.name == "p0") else panic("p0 has no seat")
    partners.add(entrants[seat ^ 1].name)
  }

  expect partners.size == 3
}
