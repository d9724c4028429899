// Who scores. `answers` has the thing that each seat named, if any. Seats 0 and 1 are partners, as
// are 2 and 3, and so on. An odd seat at the end has no partner.
import ./tree { Node, Tree, within_is_transitive }

pub table Kinship | points: Size | title: Str {
  siblings        | 3            | "siblings"
  cousins         | 2            | "close cousins"
  distant         | 1            | "distant cousins"
}

pub type Verdict =
  | no_partner
  | missing_answer
  | same_thing
  | blocked(category: Node)
  | scored(category: Node, kinship: Kinship)

pub fn partner_of(seat: Size) -> Int {
  if seat % 2 == 0 { seat + 1 } else { seat - 1 }
}

// Returns the seats of the rivals whose answers are in a category.
pub fn intruders(tree: Tree, answers: [Node?], seat: Size, category: Node) -> List<Int> {
  claim result.is_empty() == is_free_of_rivals(tree, answers, seat, category)
  claim every other, answer in answers {
    result.has(other)
      == (other / 2 != seat / 2 and answer is some(thing) and tree.is_within(thing, category))
  }

  var found = List<Int>()
  for other, answer in answers {
    is_rival = other != seat and other != partner_of(seat)
    if is_rival and answer is some(thing) and tree.holds(category, thing) { found.push(other) }
  }

  found
}

pub fn judge(tree: Tree, answers: [Node?], seat: Size) -> Verdict {
  require seat < answers.size

  if partner_of(seat) >= answers.size { return :no_partner }
  mine = answers[seat] else return :missing_answer
  theirs = answers[partner_of(seat)] else return :missing_answer
  if tree.is_same_thing(mine, theirs) { return :same_thing }
  category = tree.smallest_shared(mine, theirs)
  if not intruders(tree, answers, seat, category).is_empty() { return :blocked(category) }
  :scored(category, kinship(tree, category, mine, theirs))
}

// Goes by the thing that is further below the category.
fn kinship(tree: Tree, category: Node, first: Node, second: Node) -> Kinship {
  depth = max(tree.ancestors(first).size, tree.ancestors(second).size)
  match depth - tree.ancestors(category).size {
    1 => :siblings
    2 => :cousins
    else => :distant
  }
}

pub fn points(tree: Tree, answers: [Node?], seat: Size) -> Size {
  require seat < answers.size
  claim result <= 3

  // This is worded without "smallest", so that it doesn't share the code's way of finding that.
  claim (result > 0) == any partner in 0..answers.size {
    partner / 2 == seat / 2
      and answers[seat] is some(mine)
      and answers[partner] is some(theirs)
      and mine != theirs
      and not tree.share_first_name(mine, theirs)
      and any category: Int {
        tree.is_within(mine, category)
          and tree.is_within(theirs, category)
          and is_free_of_rivals(tree, answers, seat, category)
      }
  }

  // It's 3 if both things are directly in their category, 2 if they're at most two levels down, and
  // otherwise 1.
  claim if result > 0
      and answers[seat] is some(mine)
      and answers[partner_of(seat)] is some(theirs) {
    result == points_at(
      max(tree.depth(mine), tree.depth(theirs)) - tree.depth(tree.smallest_shared(mine, theirs))
    )
  }

  // A rival in the smallest shared category is in every larger one too.
  prove every thing: Int, inner: Int, outer: Int {
    if tree.is_within(thing, inner) and tree.is_within(inner, outer) {
      tree.is_within(thing, outer)
    }
  } by {
    within_is_transitive(tree, thing, inner, outer)
  }

  if judge(tree, answers, seat) is :scored(_, closeness) { closeness.points } else { 0 }
}

pub proof fn partners_get_the_same(tree: Tree, answers: [Node?], first: Size, second: Size) {
  require first < second < answers.size, first / 2 == second / 2
  claim if points(tree, answers, first) returns mine
      and points(tree, answers, second) returns theirs {
    mine == theirs
  }
}

spec fn points_at(levels_down: Int) -> Int {
  if levels_down == 1 { 3 } else if levels_down == 2 { 2 } else { 1 }
}

spec fn is_free_of_rivals(tree: Tree, answers: [Node?], seat: Int, category: Int) -> Bool {
  every other, answer in answers {
    if other / 2 != seat / 2 and answer is some(thing) { not tree.is_within(thing, category) }
  }
}
