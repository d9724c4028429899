import ./samples { at, pantry }
import ./tree_file

fn new_round() -> Round {
  challenge = Challenge { branch: 0, restriction: :has('e') }
  Round.new(Frozen.of(pantry()), challenge, ["ann", "bo", "cy"], at(60s))
}

// A round that waits only for ann, in seat 0.
fn nearly_over() -> Round {
  var round = new_round()
  _ = round.submit(1, "lime", at(1s))
  _ = round.pass(2, at(1s))
  round
}

fn Round.answers(self, elapsed: Duration) -> Text? {
  (try @disclose(at(elapsed))).map(entry => entry.answer?.name else "-").join(" ")
}

test "a round ends with the last answer, or when the time is up" {
  var round = nearly_over()
  expect round.answers(59s) is none
  expect round.answers(60s) == "- lime -"
  expect round.submit(0, "lemon", at(60s)) == :too_late
  _ = round.submit(0, "lemon", at(2s))
  expect round.answers(2s) == "lemon lime -"
}

test "an answer stands until another is clear" {
  var round = new_round()
  for typed in ["lemon", "bagel", "pita", "bicycle", "pepper"] {
    _ = round.submit(0, typed, at(1s))
  }

  expect round.answers(80s) == "bagel - -"
  _ = round.pass(0, at(2s))
  expect round.answers(60s) == "- - -"
}

test "a question that is asked at the last moment holds up the reveal" {
  var round = nearly_over()
  expect round.submit(0, "pepper", at(59999ms)) is :read(:unclear(_))
  expect not round.seats[0].is_done
  expect round.answers(79999ms) is none
  expect round.answers(80s) == "- lime -"

  expect round.submit(0, "lemon", at(70s)) == :choose_now
  expect round.submit(0, "lelon", at(70s)) == :choose_now
  expect round.pass(1, at(70s)) == :too_late
  expect round.submit(1, "lemon", at(70s)) == :too_late
  expect round.submit(0, each("1", "bell pepper"), at(70s)) is :read(:clear(term))
    and pantry().name(term.node) == "bell pepper"
  expect round.answers(70s) is not none
}

test "any of a question's options can be picked by its number or its name, even in overtime" {
  tree = Frozen.of(tree_file.parse("foods\n batter\n bitter\n butter"))
  var round = Round.new(tree, Challenge { branch: 0, restriction: :has('e') }, ["ann"], at(60s))
  (number, name) = each(("1", "batter"), ("2", "bitter"), ("3", "butter"))
  elapsed = each(2s, 79s)
  _ = round.submit(0, "botter", at(1s))
  _ = round.submit(0, each(number, name), at(elapsed))
  expect round.answers(elapsed) == name
}

test "a number that wasn't offered leaves the question open" {
  var round = nearly_over()
  _ = round.submit(0, "lelon", at(1s))
  expect round.submit(0, each("0", "3", "-1"), at(2s)) == :no_such_option
  _ = round.submit(0, "2", at(3s))
  expect round.answers(3s) == "melon lime -"
}

test "a player who leaves isn't waited for, and their answer stands" {
  var round = new_round()
  for typed in ["lemon", "pepper"] { _ = round.submit(0, typed, at(1s)) }
  for seat in 0..3 { round.abandon(seat) }
  expect round.answers(2s) == "lemon - -"
}

test "a seat can be reclaimed by its own name in any case, until the time is up" {
  var round = new_round()
  round.abandon(1)
  expect round.reclaim("di", at(1s)) is none
  expect round.reclaim("bo", at(60s)) is none
  expect round.reclaim(each("bo", "BO"), at(59999ms)) == 1
}

test "a reclaimed seat is waited for unless it has an answer or a pass, and has no question" {
  (earlier, answers) = each(("lemon", some("lemon lime -")), ("", some("- lime -")), ("zzz", none))
  var round = nearly_over()
  _ = if earlier == "" { round.pass(0, at(1s)) } else { round.submit(0, earlier, at(1s)) }
  expect round.submit(0, "pepper", at(2s)) is :read(:unclear(_))
  round.abandon(0)
  expect round.reclaim("ann", at(3s)) == 0
  expect round.submit(0, "1", at(4s)) == :no_such_option
  expect round.answers(59s) == answers
  expect round.answers(60s) is not none
}
