// What's forgotten about those who have left, and when. Scores, rounds alone and choices of partner
// all outlast a connection, so without these limits passers-by could fill the memory. Each function
// here follows the one event that can add to what it trims.
part of game

// The scores, and the record of who was alone, may each have this many names.
const max_remembered = 500

// A name that never scores doesn't count toward `max_remembered`, so choices have a limit of their
// own.
const max_strangers_choices = 500

// Past the limit, the scores of those who have left are forgotten. So are all their choices, unless
// their partner is here.
fn forget_after_scoring(edit scores: ByName, edit choices: Choices, players: [Player]) {
  claim if old scores.size <= 500 { identical(scores, old scores) }
  claim every player in players {
    number_for(scores, player.name) == number_for(old scores, player.name)
  }

  if scores.size <= max_remembered { return }
  present = keys_of(players)
  scores.retain((key, _) => present.has(key))
  choices.forget_strangers(present, oldest_to_keep: 0)
}

// Past the limit, it's forgotten when those who have left were last alone.
fn forget_after_seating(edit last_round_alone: ByName, players: [Player]) {
  claim if old last_round_alone.size <= 500 { identical(last_round_alone, old last_round_alone) }
  claim every player in players {
    number_for(last_round_alone, player.name) == number_for(old last_round_alone, player.name)
  }

  if last_round_alone.size <= max_remembered { return }
  present = keys_of(players)
  last_round_alone.retain((key, _) => present.has(key))
}

// Here a name that has a score is no stranger, even if it's away. The newest of strangers' choices
// are the ones to go, so that passers-by can't push out an earlier choice.
fn forget_after_choosing(edit choices: Choices, scores: ByName, players: [Player]) {
  if choices.count() <= max_strangers_choices { return }
  var known = keys_of(players)
  for key, _ in scores { known.add(key) }
  choices.forget_strangers(known, oldest_to_keep: max_strangers_choices)
}

fn keys_of(players: [Player]) -> Set<NameKey> { Set.of(players.map(player => key_of(player.name))) }
