import ./samples { at, pantry, syllables_outline }
import ./tree_file

fn game_of(names: [Str], take tree: Tree, seed: u64 = 1) -> Game {
  var game = Game.new(tree, 60s, seed) else panic("the tree can't be won")
  for name in names { _ = game.join(name) }
  game
}

// Returns the notices that a line causes.
fn Game.say(edit self, name: Str, line: Str) -> ignorable List<Notice> {
  :command(order) = command.parse(line) else panic("not a command")
  @obey(name, order, at(0s))
}

// Starts a round in which ann and bo play cy and di.
fn two_pairs() -> Game {
  var game = game_of(["ann", "bo", "cy", "di"], tree_file.parse(syllables_outline))
  for (name, partner) in [("ann", "bo"), ("bo", "ANN"), ("cy", "di"), ("di", "cy")] {
    game.say(name, "/partner {partner}")
    game.say(name, "/ready")
  }

  game
}

test "points go to the pair that is alone, and add up over rounds" {
  var game = two_pairs()
  for _ in 0..2 {
    for (name, thing) in [("ann", "ab1"), ("bo", "ab2"), ("cy", "ab3"), ("di", "ab3")] {
      game.say(name, thing)
    }

    for name in ["ann", "bo", "cy", "di"] { game.say(name, "/ready") }
  }

  expect game.players.map(player => player.points) == [6, 6, 0, 0]
}

test "a partner has to agree, and hears when it's over" {
  var game = game_of(["ann", "bo"], pantry())
  expect game.say("ann", "/partner ann") == [:to("ann", "You can't be your own partner.")]
  expect game.say("ann", "/partner zed") == [:to("ann", "Nobody here has that name.")]
  expect game.say("ann", "/partner bo").has(:to("ann", "You've asked bo."))
  expect game.say("bo", "/partner ann")
    == [:to_all("bo and ann are partners from the next round on.")]
  expect game.say("bo", "/partner").has(:to("ann", "bo no longer chooses you as a partner."))
}

test "changing partners during a round doesn't change its pairs" {
  var game = two_pairs()
  game.say("ann", "/partner cy")
  game.say("cy", "/partner ann")
  for index, name in ["ann", "bo", "cy", "di"] { game.say(name, "ab{index + 1}") }
  expect game.players.all(player => player.points == 3)
}

// All that bo hears or can find out while ann types these lines.
fn overheard(lines: [Str]) -> List<Notice> {
  var game = two_pairs(), heard = List<Notice>()
  for line in lines { heard.append(game.say("ann", line)) }
  for line in ["/who", "/tree", "ab1", "aaab", "1"] { heard.append(game.say("bo", line)) }
  heard.filter(notice => notice is not :to("ann", _))
}

test "the others hear the same whatever a player tries and settles on" (tries: List<u8>, last: u8) {
  settled: List<Str> = ["ab1", "ab01", "ab3", "/pass"]
  anything = settled + ["aaab", "ab5", "1", "2", "abb", "nonsense"]
  var lines = tries.map(pick => anything[Int(pick) % anything.size])
  lines.push(settled[Int(last) % settled.size])
  expect overheard(lines) == overheard(["ab4"])
}
