type Wish = u8 where it < 6

test "players who want each other are partners" (wishes: List<Wish?>, seed: u8) {
  var entrants = List.filled_by(wishes.size, i => Entrant {
    name: "p{i}",
    wanted_partner: wishes[i].map(wish => "p{wish}"),
  })

  var rng = random.new(seed)
  arrange(edit entrants, edit rng)
  for seat, one in entrants {
    for other_seat, other in entrants {
      if one.wanted_partner == other.name and other.wanted_partner == one.name {
        expect seat / 2 == other_seat / 2
      }
    }
  }
}

test "players take turns at being the odd one out" (seed: u8) {
  var entrants = List.filled_by(5, i => Entrant { name: "p{i}" }), rng = random.new(seed)
  for _ in 0..10 {
    arrange(edit entrants, edit rng)
    entrants[4].rounds_alone += 1
  }

  expect entrants.all(entrant => entrant.rounds_alone == 2)
}
