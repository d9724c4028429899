import ../samples { at, pantry }
import ../steps { Who, some_names }

test "a partner has to agree, and hears when it's over" {
  var game = game_of(["ann", "bo"], pantry())
  expect game.say("ann", "/partner ann") == [tell("ann", "You can't be your own partner.")]
  expect game.say("ann", "/partner zed") == [tell("ann", "Nobody here has that name.")]
  expect game.say("ann", "/partner bo").has(tell("ann", "You've asked bo."))
  expect game.say("bo", "/partner ann")
    == [tell_all("bo and ann are partners from the next round on.").as_news()]
  expect game.say("bo", "/partner")
    .has(tell("ann", "bo no longer chooses you as a partner.").as_news())
}

test "choosing a new partner tells just the old one, the new one and the chooser" {
  var game = table_of(4)
  game.pair_up("ann", "bo")
  expect game.say("ann", "/partner cy") == [
    tell("bo", "ann no longer chooses you as a partner.").as_news(),
    tell("ann", "You've asked cy."),
    tell("cy", "ann wants to be your partner. To agree, type /partner ann").as_news(),
  ]
}

test "changing partners during a round doesn't change its pairs" {
  var game = round_among(4)
  game.pair_up("ann", "cy")
  for index, name in ["ann", "bo", "cy", "di"] { game.say(name, "ab{index + 1}") }
  expect game.players.all(player => game.score(player.name) == 3)
}

test "a chosen partnership outlasts a connection, during a round or between rounds" {
  var game = table_of(4)
  game.pair_up("ann", "bo")
  game.all_say("/ready")
  _ = game.leave("ann", at(0s))
  _ = game.join("Ann", at(0s))
  game.all_say("/pass")
  expect game.say("bo", "/partner ann") == [tell("bo", "You've chosen Ann already.")]
  expect game.teams_over(1).has("Ann + bo")
  _ = game.leave("Ann", at(0s))
  _ = game.join("ann", at(0s))
  expect game.teams_over(28).count(team => team == "ann + bo") == 28
}

test "a choice that isn't returned yet waits for its chooser to come back" {
  var game = table_of(3)
  game.say("ann", "/partner bo")
  _ = game.leave("ann", at(0s))
  expect game.say("bo", "/partner ann") == [tell("bo", "Nobody here has that name.")]
  _ = game.join("ANN", at(0s))
  expect game.say("bo", "/partner ann")
    == [tell_all("bo and ANN are partners from the next round on.").as_news()]
}

test "a player is drawn with the rest until their partner is back" (seed: u8) {
  var game = table_of(4, seed)
  game.pair_up("ann", "bo")
  _ = game.leave("ann", at(0s))
  expect game.teams_over(3).filter(team => not team.contains("+")) == ["bo", "cy", "di"]
  _ = game.join("ann", at(0s))
  expect game.teams_over(1) == ["ann + bo", "cy + di"]
}

test "a partnership can be ended while a partner is away, and agreed to again" {
  var game = table_of(4)
  game.pair_up("ann", "bo")
  _ = game.leave("ann", at(0s))
  expect game.say("bo", "/partner") == [tell("bo", "Your partner will be drawn for each round.")]
  _ = game.join("ann", at(0s))
  expect Set.of(game.teams_over(30)).size == 6
  expect game.say("bo", "/partner ann")
    == [tell_all("bo and ann are partners from the next round on.").as_news()]
}

type Change =
  | come_or_go(in_capitals: Bool)
  | reconnect(in_capitals: Bool)
  | choose(Who)
  | go_it_alone

// Ann and bo begin as partners, as do cy and di. A change is made during a round, or after it.
test "whoever comes and goes, two players who last chose each other are partners" (
  changes: List<(Who, Change, Bool)>,
) {
  var game = round_among(4), chosen: List<Who?> = [1, 0, 3, 2, none]
  _ = game.join("ed", at(0s))
  for (who, change, is_during_round) in changes {
    if not is_during_round { game.all_say("/pass") }
    connected = game.connected_as(some_names[who])
    match (connected, change) {
      (_, :come_or_go(in_capitals) | :reconnect(in_capitals)) => {
        if connected is some(name) { _ = game.leave(name, at(0s)) }
        if connected is none or change is :reconnect(_) or game.players.size < 3 {
          name = some_names[who]
          _ = game.join(if in_capitals { name.upper_ascii() } else { name }, at(0s))
        }
      }
      (some(name), :choose(other)) => {
        game.say(name, "/partner {some_names[other]}")
        if other != who and game.find_player(some_names[other]) is not none { chosen[who] = other }
      }
      (some(name), :go_it_alone) => {
        game.say(name, "/partner")
        chosen[who] = none
      }
      (none, _) => {}
    }

    game.all_say("/pass")
    teams = teams_in(game.all_say("/ready")).map(team => team.lower_ascii())
    for one, wish in chosen {
      other = wish else continue
      are_here = [one, other].all(each => game.find_player(some_names[each]) is not none)
      if are_here and chosen[other] == one {
        expect partner_in(teams, some_names[one]) == some_names[other]
      }
    }
  }
}
