// The wording of a round and of a match: announcements, reminders, replies to answers, the reveal
// and the scores. A one-line reply to any other command stays beside the rule that gives it.
import unicode
import ./challenge { Challenge, Restriction }
import ./drawing
import ./lookup { Refusal }
import ./matches { Length, Match, Standing }
import ./round { Entry, Receipt, Round, overtime, things_named }
import ./scoring { partner_of }
import ./tree { Node, Term, Tree }

const max_parts_announced = 12

// What everyone is told when a round starts, and a player is told again on coming back to it.
pub fn announcement(
  round: Round,
  round_number: Int,
  contest: read Match?,
  now: MonotonicTime,
) -> List<Text> {
  var texts: List<Text> = ["\n=== Round {round_number}: {lineup(round.lineup())} ==="]
  if contest is some(current) {
    texts.push("Match round {current.played + 1} of {current.rounds}.")
  }

  // `with_noun` would put commas in a long round's length.
  seconds = (round.time_up - now).round_up(1s).seconds()
  unit = if seconds == 1 { "second" } else { "seconds" }
  texts.push("{task(round.tree, round.challenge)} You have {seconds} {unit}.")
  texts
}

// What an answer's name has to do, to follow the word "must".
fn requirement(restriction: Restriction) -> Text {
  match restriction {
    :starts_with(letter) => "start with {unicode.upper_char(letter)}"
    :has(letter) => "have the letter {unicode.upper_char(letter)}"
    :lacks(letter) => "not have the letter {unicode.upper_char(letter)}"
  }
}

pub fn task(tree: Tree, challenge: Challenge) -> Text {
  parts = tree.children_of(challenge.branch).filter(child => not tree.is_thing(child))
  names = parts.first_items(max_parts_announced).map(part => tree.name(part)).join(", ")
  more = if parts.size > max_parts_announced { " and more" } else { "" }
  """
    The branch is {tree.name(challenge.branch)}: {names}{more}.
    Name one thing in it. The name must {requirement(challenge.restriction)}.
    /tree shows what's there.
    """
}

// `names` is in the order of the seats, as it is for `role`.
pub fn lineup(names: [Text]) -> Text {
  names.chunks(2).map(team => team.join(" + ")).join("  vs  ")
}

pub fn role(names: [Text], seat: Size) -> Text {
  partner = names.get(partner_of(seat))
    else return "You're on your own this round. Try to land between a pair!"
  "Your partner is {partner}. Get close, but don't name the same thing."
}

pub fn time_warning(time_left: Duration) -> Text { "{time_left.seconds()} seconds left." }

pub fn overtime_warning() -> Text {
  "Time is up. Anyone who was asked what they meant has {overtime.seconds()} seconds to say."
}

pub fn receipt(tree: Tree, challenge: Challenge, given: Receipt) -> Text {
  match given {
    :read(:clear(term)) => "Your answer is {with_lineage(tree, term)}."
    :read(:unclear(options)) => question(tree, options)
    :read(:refused(reason)) => refusal(tree, challenge, reason)
    :passed | :passed_late(:no_answer) => "You passed."
    :passed_late(:answer(term)) => "Your earlier answer stands: {with_lineage(tree, term)}."
    :passed_late(:hidden) =>
      "Your question is dropped. Any answer from before you came back stands."
    :no_such_option => "That number isn't one of your choices."
    :choose_now => "Time is up. You can only type one of the numbers, or /pass."
    :too_late => "Time is up."
  }
}

fn with_lineage(tree: Tree, term: Term) -> Text {
  lineage = tree.ancestors(term.node).map(node => tree.name(node)).join(" > ")
  "{tree.name(term.node)}{synonym_note(tree, term)}, in {lineage}"
}

fn synonym_note(tree: Tree, term: Term) -> Text {
  if term.name == tree.name(term.node) { "" } else { " (\"{term.name}\")" }
}

fn question(tree: Tree, options: [Term]) -> Text {
  var text = "Did you mean:\n"
  for index, option in options { text.add("  {index + 1}. {with_lineage(tree, option)}\n") }
  text + "Type its number, or another answer. Only you can see this."
}

fn refusal(tree: Tree, challenge: Challenge, reason: Refusal) -> Text {
  branch = tree.name(challenge.branch)
  match reason {
    :unknown => "That isn't in the tree. To see what is, type /tree"
    :category(name) => "That's a category. To see the things in it, type /tree {name}"
    :outside_branch(name) => "You can't use \"{name}\": it isn't in {branch}."
    :wrong_letters(name) =>
      "You can't use \"{name}\": the name must {requirement(challenge.restriction)}."
  }
}

pub fn results_with_heading(tree: Tree, branch: Node, entries: [Entry]) -> Text {
  "\n=== The family tree ===\n{results(tree, branch, entries)}\n"
}

// The family tree of the answers, and how each pair did.
pub fn results(tree: Tree, branch: Node, entries: [Entry]) -> Text {
  claim result.ends_with(verdicts(tree, entries).join("\n"))

  "{family_tree(tree, branch, entries)}\n\n{verdicts(tree, entries).join("\n")}"
}

fn family_tree(tree: Tree, branch: Node, entries: [Entry]) -> Text {
  var notes = Map<Node, List<Text>>()
  for entry in entries {
    term = entry.answer else continue
    notes.get_or_insert(term.node, []).push(entry.name + synonym_note(tree, term))
  }

  answers = things_named(entries)
  for seat in 0..entries.size by 2 {
    if scoring.judge(tree, answers, seat) is :blocked(category) | :scored(category, _) {
      notes.get_or_insert(category, []).push(team(entries, seat))
    }
  }

  drawing.family_tree(tree, branch, notes)
}

fn team(entries: [Entry], first_seat: Size) -> Text {
  "{entries[first_seat].name} + {entries[first_seat + 1].name}"
}

fn verdicts(tree: Tree, entries: [Entry]) -> List<Text> {
  // Each pair has a line, which starts with their names and ends with the points that they earned.
  claim result.size == entries.size / 2
  claim every pair, line in result {
    line.starts_with("{entries[2 * pair].name} + {entries[2 * pair + 1].name}: ")
      and line.ends_with(award(scoring.points(tree, things_named(entries), 2 * pair)))
  }

  List.filled_by(
    entries.size / 2,
    pair => "{team(entries, 2 * pair)}: {outcome(tree, entries, 2 * pair)}",
  )
}

spec fn award(points: Int) -> [u8] {
  match points {
    0 => " No points."
    1 => " 1 point each!"
    else => " {points} points each!"
  }
}

fn outcome(tree: Tree, entries: [Entry], seat: Size) -> Text {
  require seat < entries.size
  claim result.ends_with(award(scoring.points(tree, things_named(entries), seat)))

  answers = things_named(entries)
  match scoring.judge(tree, answers, seat) {
    :no_partner => panic("only a pair has an outcome")
    :missing_answer => {
      silent =
        entries[seat..seat + 2].filter(member => member.answer is none).map(member => member.name)
      "no answer from {silent.join(" or ")}. No points."
    }
    :same_thing => "the very same thing! No points."
    :blocked(category) => {
      rivals = scoring.intruders(tree, answers, seat, category).map(other => entries[other].name)
      "met in {tree.name(category)}, but {rivals.join(", ")} got in too. No points."
    }
    :scored(category, kinship) => "{kinship.title}, alone in {tree.name(category)}. {kinship.points.with_noun("point", "points")} each!"
  }
}

pub data ScoreLine { name: Text, points: Int, note: Text? }

// Lays out the running scores, or a match's standings.
pub fn score_table(take lines: List<ScoreLine>) -> Text {
  var rows = List<List<Text>>()
  for line in take lines {
    ScoreLine { name, points, note } = take line
    var row: List<Text> = [name, "{points}"]
    if take note is some(word) { row.push(word) }
    rows.push(row)
  }

  unicode.format_table(rows, [:left, :right]).trim_end()
}

pub fn running_scores(take lines: List<ScoreLine>) -> Text {
  "=== Scores ===\n{score_table(lines)}"
}

pub fn with_call_to_play(text: Str) -> Text { "{text}\nType /ready for the next round." }

pub fn proposal(author: Str, length: Length?) -> Text {
  of_rounds = if length is some(rounds) { " of {rounds.with_noun("round", "rounds")}" } else { "" }
  "{author} proposes a match{of_rounds}, for whoever plays in the next round."
}

pub fn standings(contest: Match, connected: [Text]) -> Text {
  lines = contest.standings(connected).map(standing => ScoreLine {
    name: standing.name,
    points: standing.points,
    note: if standing.is_away { "away" } else { none },
  })

  "=== Match: after round {contest.played} of {contest.rounds} ===\n{score_table(lines)}"
}

pub fn match_warning() -> Text {
  seconds = matches.notice_period.seconds()
  "The match ends early in {seconds} seconds, unless three of its players are ready."
}

// The last standings and the result, after a word on an early end.
pub fn conclusion(contest: Match, connected: [Text]) -> Text {
  winners = matches.winners(contest.standings(connected))
  text = "{standings(contest, connected)}\n{match_result(winners)}"
  if contest.is_complete() { return text }
  "The match ended early, after {contest.played} of {contest.rounds} rounds.\n{text}"
}

fn match_result(winners: [Standing]) -> Text {
  [first, ..] = winners else return "Nobody scored, so nobody wins the match."
  points = first.points.with_noun("point", "points")
  if winners.size == 1 { return "{first.name} wins the match with {points}!" }
  "{winners.map(winner => winner.name).join(", ")} share the match with {points} each!"
}
