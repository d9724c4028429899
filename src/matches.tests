import ./samples { at }

// The players are P0, P1 and so on. The first few pairs of them have chosen each other, and the
// rest want P0 in vain.
fn match_of(players: Size, chosen_pairs: Size = 0, seed: u64 = 1) -> Match {
  entrants = List.filled_by(
    players,
    i => Entrant("P{i}", key_of(if i / 2 < chosen_pairs { "P{i ^ 1}" } else { "P0" })),
  )
  var rng = random.new(seed)
  Match.new(entrants, none, edit rng)
}

expect [3, 4, 5, 6, 8, 99, 100].map(players => match_of(players).rounds) == [6, 6, 5, 5, 7, 99, 99]

// Only those who rotate count, and with fewer than three of them, a turn is one round.
expect [4, 5, 6, 7].map(players => match_of(players, chosen_pairs: 2).rounds) == [5, 5, 5, 6]

expect match_of(3).has("p2") and not match_of(3).has("p3")

test "a chosen pair stays together, and the rest take turns" (seed: u8) {
  var contest = match_of(5, chosen_pairs: 1, seed: seed), partners = List<NameKey>()
  while not contest.is_complete() {
    expect contest.partner("P0") == "p1" and contest.partner("p1") == "p0"
    partners.push(contest.partner("P2") else "nobody")
    contest = contest.after_round([], [], at(0s))
  }

  expect partners[..3].sorted() == ["nobody", "p3", "p4"] and partners[..3] == partners[3..]
}

test "the schedule is drawn" {
  expect Set.of(List.filled_by(50, seed => match_of(4, seed: u64(seed)).partner("P0"))).size == 3
}

test "standings go by points, and then by name apart from case" {
  var contest = match_of(4)
  contest = contest.after_round(
    [Entry { name: "p3", answer: none }, Entry { name: "P2", answer: none }],
    [2, 0],
    at(0s),
  )
  expect contest.standings(["P2", "p1", "watcher"]) == [
    Standing { name: "P3", points: 2, is_away: true },
    Standing { name: "P0", points: 0, is_away: true },
    Standing { name: "p1", points: 0, is_away: false },
    Standing { name: "P2", points: 0, is_away: false },
  ]
}
