import ../samples { pantry }
import ../tree_file

test "/help and /who answer just the player who asked" {
  var game = game_of(["ann", "bo"], pantry())
  game.say("bo", "/ready")
  expect game.say("ann", "/help") == [tell("ann", command.help)]
  expect game.say("ann", "/who") == [tell("ann", "ann  0\nbo   0  ready")]
}

test "a round announces its branch, which /tree then shows" (seed: u8) {
  var game = game_of(["ann", "bo", "cy"], pantry(), seed)
  for name in ["ann", "bo"] { game.say(name, "/ready") }
  announcement = game.say("cy", "/ready")
  branch: Text = game.tree.name(game.round().challenge.branch)
  expect announcement.any(
    notice => notice.is_announcement() and notice.text.starts_with("The branch is {branch}:")
  )
  expect game.reply_to("ann", "/tree").starts_with(branch)
}

test "/tree shows each category that has the name" {
  outline = """
    foods
      fruits
        red
          cherry
          plum
        lime
      vegetables
        red
          beet
          radish
        leek
    """
  var game = game_of(["ann"], tree_file.parse(outline))
  expect game.say("ann", "/tree RED") == [tell("ann", "red: cherry, plum\nred: beet, radish")]
}
