import ../samples { at }
import ../steps { SlowStep, Step, picked }
import ../tree_file

fn for_the_others(notices: [Notice]) -> List<Notice> {
  notices.filter(notice => not notice.is_message_to("ann"))
}

// All that bo hears or can find out while ann types these lines.
fn overheard(lines: [Str]) -> List<Notice> {
  var game = round_among(4), heard = List<Notice>()
  for line in lines { heard.append(game.say("ann", line)) }
  for line in ["/who", "/tree", "ab1", "aaab", "1"] { heard.append(game.say("bo", line)) }
  for_the_others(heard)
}

test "the others hear the same whatever a player tries and settles on" (tries: List<u8>, last: u8) {
  settled: List<Text> = ["ab1", "ab01", "ab3", "/pass"]
  anything = settled + ["aaab", "ab5", "1", "2", "abb", "nonsense"]
  var lines = tries.map(pick => picked(anything, pick))
  lines.push(picked(settled, last))
  expect overheard(lines) == overheard(["ab4"])
}

fn Game.is_a_try_by_ann(self, step: Step) -> Bool {
  step is :type_line(0, pick)
    and @find_player("ann") is not none
    and command.parse(picked(some_lines, pick)) is :command(:answer(_) | :pass)
}

// Two games take the same steps. In one, ann adds tries of her own, and in the other she makes
// none.
test "until the reveal or the time is up, the others hear what they would of a silent player" (
  steps: List<(List<u8>, SlowStep)>,
  is_match: Bool,
) {
  anything: List<Text> = ["ab1", "ab01", "ab3", "/pass", "aaab", "ab5", "1", "abb", "nonsense"]
  var game = round_among(4, is_match)
  var now = at(0s)
  var silent = round_among(4, is_match)
  var silent_now = at(0s)
  for (tries, step) in steps {
    var heard = List<Notice>()
    if game.find_player("ann") is not none {
      for pick in tries { heard.append(game.say("ann", picked(anything, pick), now)) }
    }

    if game.phase is not :playing(_) { return }
    heard.append(game.take_step(step, edit now))
    if game.phase is not :playing(_) or now >= at(60s) { return }
    expected: List<Notice> = if silent.is_a_try_by_ann(step) {
      []
    } else {
      silent.take_step(step, edit silent_now)
    }

    expect for_the_others(heard) == for_the_others(expected)
  }
}

// Ann types this line and drops. Cy takes her seat on a second connection, and passes there after
// the time is up. Returns all that's said until he picks watercress in his own seat.
fn Game.borrow_anns_seat(edit self, earlier: Str) -> List<Notice> {
  @say("ann", earlier)
  var heard = @leave("ann", at(1s))
  heard.append(@say("bo", "lobster", at(2s)))
  heard.append(@say("cy", "crebs", at(3s)))
  heard.append(@join("ann", at(4s)))
  heard.append(@say("ann", "fries", at(5s)))
  heard.append(@advance(at(45s)))
  heard.append(@advance(at(60s)))
  heard + @say("ann", "/pass", at(61s))
}

const reply_in_a_hidden_seat =
  "Your question is dropped. Any answer from before you came back stands."

test "a late pass doesn't tell whoever took a seat back what its answer is" {
  var game = round_of(tree_file.built_in, :has('r'))
  var other = round_of(tree_file.built_in, :has('r'))
  heard = game.borrow_anns_seat("crab")
  expect heard.last() == tell("ann", reply_in_a_hidden_seat)
  expect heard == other.borrow_anns_seat(each("/who", "/pass"))
  expect reveal_in(game.say("cy", "1", at(62s))) is some(text) and text.contains("crab  <- ann")
  expect ["ann", "bo", "cy"].map(name => game.score(name)) == [3, 3, 0]
}

test "a player who has answered or passed since coming back gets the usual reply to a late pass" {
  (line, reply) = each(
    (
      "shrimp",
      "Your earlier answer stands: shrimp, in foods > animal foods > seafood > shellfish.",
    ),
    ("/pass", "You passed."),
  )
  var game = round_of(tree_file.built_in, :has('r'))
  game.say("ann", "crab")
  game.reconnect("ann", at(1s))
  for typed in [line, "fries"] { game.say("ann", typed, at(2s)) }
  expect game.say("ann", "/pass", at(60s)).first() == tell("ann", reply)
}

test "an answer that was given after coming back is hidden again by the next drop, and stands" {
  var game = round_of(tree_file.built_in, :has('r'))
  game.say("ann", "crab")
  game.say("bo", "lobster")
  game.reconnect("ann", at(1s))
  game.say("ann", "shrimp", at(2s))
  game.reconnect("ann", at(3s))
  game.say("ann", "fries", at(4s))
  notices = game.say("ann", "/pass", at(61s))
  expect notices.first() == tell("ann", reply_in_a_hidden_seat)
  expect reveal_in(notices) is some(text) and text.contains("shrimp  <- ann")
  expect ["ann", "bo", "cy"].map(name => game.score(name)) == [3, 3, 0]
}

const tries_at_a_seat: List<Text> = [
  "ab1", "aaab", "1", "/pass", "/who", "(reconnect)", "(time up)",
]

// All that anyone is told, under any name, from when ann drops until the reveal. Each digit of
// `tries` in base 7 is something that whoever takes her seat does.
fn heard_after_ann_drops(take game: Game, tries: Size) -> List<Notice> {
  var now = at(0s), heard = game.leave("ann", at(0s)) + game.join("ann", at(0s))
  for place in 0..4 {
    match tries_at_a_seat[tries / 7.pow(place) % 7][..] {
      "(reconnect)" => heard.append(game.reconnect("ann", now))
      "(time up)" => now = at(60s)
      line => heard.append(game.say("ann", line, now))
    }
  }

  heard
}

test "whatever they try, someone who takes a seat is told what they would be had it been silent" {
  var silent = round_among(4, each(false, true))
  silent.say("bo", "aaab")  // This puts off the reveal.
  var game = copy silent
  for line in each("ab4", "/pass", "aaab", "ab4 aaab", "aaab 2").words() { game.say("ann", line) }
  for tries in 0..7.pow(4) {
    expect heard_after_ann_drops(game, tries) == heard_after_ann_drops(silent, tries)
  }
}
