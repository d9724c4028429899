type Wish = u8 where it < 6

test "players who want each other are partners" (wishes: List<Wish?>, seed: u8) {
  var entrants = List.filled_by(wishes.size, i => Entrant {
    name: "p{i}",
    wanted_partner: wishes[i].map(wish => "p{wish}"),
  })

  var rng = random.new(seed)
  arrange(edit entrants, edit rng)
  for seat, one in entrants {
    for other_seat, other in entrants {
      if one.wanted_partner == other.name and other.wanted_partner == one.name {
        expect seat / 2 == other_seat / 2
      }
    }
  }
}

test "players take turns at being the odd one out" (seed: u8) {
  var entrants = List.filled_by(5, i => Entrant { name: "p{i}" }), rng = random.new(seed)
  var left_out = List<Text>()
  for round in 1..=17 {
    if round == 11 {
      entrants.extend([Entrant { name: "new" }, Entrant { name: "newer" }])
    }

    arrange(edit entrants, edit rng)
    edit alone = entrants[entrants.size - 1]
    alone.last_round_alone = round
    left_out.push(alone.name)
  }

  expect Set.of(left_out[..5]).size == 5 and Set.of(left_out[5..10]).size == 5
  expect Set.of(left_out[10..]).size == 7
}
