import ../samples { at }
import ../steps { SlowStep, Who, picked, some_names }
import ../tree_file

// A short round has no warning.
expect reminders_for(15s, at(1h)).map(reminder => reminder.due) == [at(1h + 15s)]

const hebrew_outline = """
  אוכל
    פירות
      לימון
      תפוח
      אגס
      בננה
    ירקות
      גזר
      כרוב
      נענע
      בצל
  """

test "a Hebrew letter counts for a restriction at the end of a word too" {
  var game = round_of(hebrew_outline, :lacks('נ'), "אוכל")
  for name in ["בננה", "לימון"] {
    expect game.say("ann", name)
      == [tell("ann", "You can't use \"{name}\": the name must not have the letter נ.")]
  }

  expect game.say("ann", "תפוח") == [tell("ann", "Your answer is תפוח, in אוכל > פירות.")]
}

test "a slip in a plural is put back to its author, beside a name that is as near" {
  var game = round_of(tree_file.built_in, :has('r'))
  question = """
    Did you mean:
      1. watercress ("cress"), in foods > vegetables > greens > leaves
      2. crab, in foods > animal foods > seafood > shellfish
    Type its number, or another answer. Only you can see this.
    """
  expect game.say("ann", "crebs") == [tell("ann", question)]
  expect game.reply_to("ann", "2").starts_with("Your answer is crab,")
}

test "a slip in a plural is no answer until it's picked" {
  (typed, meant) =
    each(("strawberies", "strawberry"), ("strawbaries", "strawberry"), ("fries", "brie"))
  is_picked = each(false, true)
  var game = round_of(tree_file.built_in, :has('r'))
  game.say("ann", typed)
  if is_picked { game.say("ann", "1") }
  results = announced(game.advance(at(80s))[0])
  expect results.count("<-") == if is_picked { 1 } else { 0 }
  expect results.contains("{meant}  <- ann") == is_picked
}

// The others are done. Ann has given this line, and is then asked about another word.
fn with_ann_asked(earlier: Str) -> Game {
  var game = round_of(tree_file.built_in, :has('r'))
  for (name, line) in [("ann", earlier), ("ann", "strwbery"), ("bo", "pear"), ("cy", "rice")] {
    game.say(name, line)
  }

  game
}

test "once the time is up, a pass drops only the question" {
  var game = with_ann_asked("crab")
  [reply, results, ..] = game.say("ann", "/pass", at(each(60s, 79s))) else panic("no reveal")
  expect announced(results).contains("crab  <- ann")
  expect reply == tell(
    "ann",
    "Your earlier answer stands: crab, in foods > animal foods > seafood > shellfish.",
  )
}

test "a pass leaves no answer if it's in time, or if there was none" {
  (earlier, elapsed) = each(("crab", 59999ms), ("/who", 60s), ("/pass", 60s))
  var game = with_ann_asked(earlier)
  [reply, results, ..] = game.say("ann", "/pass", at(elapsed)) else panic("no reveal")
  expect reply == tell("ann", "You passed.") and announced(results).contains("no answer from ann.")
}

test "a player who came back and has no question can't pass once the time is up" {
  var game = round_of(tree_file.built_in, :has('r'))
  game.say("ann", each("crab", "/who"))
  game.say("cy", "crebs")
  game.reconnect("ann", at(1s))
  expect game.say("ann", "/pass", at(60s)).first() == tell("ann", "Time is up.")
}

test "an answer that stands when the time is up is revealed, unless its author picks an option" (
  steps: List<SlowStep>,
  unasked: Who,
) {
  var game = round_among(4), expected = Map<Text, Text>(), asked = Set<Text>()
  for who, name in some_names[..4] {
    game.say(name, "ab4")
    expected[name] = "ab4"
    if who == unasked { continue }
    game.say(name, "aaab")
    asked.add(name)
  }

  var now = at(60s), heard = List<Notice>()
  for step in steps {
    if game.phase is not :playing(_) { break }
    if step is :come_or_go(who) { asked.swap_remove(some_names[who]) }
    if step is :type_line(who, pick) and asked.has(some_names[who]) {
      (name, line) = (some_names[who], picked(some_lines, pick))
      if line == "1" { expected[name] = "ab2" }
      if line == "ab3" { expected[name] = "ab3" }
      if ["1", "ab3", "/pass"].has(line) { asked.swap_remove(name) }
    }

    heard.append(game.take_step(step, edit now))
    expect (game.phase is :playing(_)) == (now < at(80s) and not asked.is_empty())
  }

  heard.append(game.advance(at(80s)))
  lines = heard.flat_map(notice => if notice.is_announcement() { notice.text.lines() } else { [] })
  for name, thing in expected {
    expect lines.any(
      line => line.cut_text("{thing}  <- ").1 is some(names) and names.contains(name)
    )
  }
}
