// What a round asks for, and how one is chosen.
import random
import unicode
import ./spelling
import ./tree { Node, Term, Tree }

const max_letters = 30       // Restrictions use only this many of the tree's commonest letters.
const things_per_player = 3  // With fewer to choose from, hardly any pair is left alone.

pub type Restriction = starts_with(Char) | has(Char) | lacks(Char)
pub data Challenge { branch: Node, restriction: Restriction }

// Hebrew writes five letters differently at the end of a word. A key keeps those final forms.
table ordinary_form(c: Char) -> Char {
  'ך'  => 'כ'
  'ם'  => 'מ'
  'ן'  => 'נ'
  'ף'  => 'פ'
  'ץ'  => 'צ'
  else => c
}

spec fn Restriction.is_met_by(self, letters: [Char]) -> Bool {
  match self {
    :starts_with(letter) => letters.size > 0 and ordinary_form(letters[0]) == letter
    :has(letter) => any c in letters { ordinary_form(c) == letter }
    :lacks(letter) => every c in letters { ordinary_form(c) != letter }
  }
}

fn Restriction.allows_key(self, key: Str) -> Bool {
  claim result == @is_met_by(key.char_list())

  match self {
    :starts_with(letter) => key.chars.first() is some(c) and ordinary_form(c) == letter
    :has(letter) => key.chars.any(c => ordinary_form(c) == letter)
    :lacks(letter) => key.chars.all(c => ordinary_form(c) != letter)
  }
}

// The restriction applies to the name that was used, and not to the thing's other names.
pub fn Challenge.allows(self, tree: Tree, term: Term) -> Bool {
  claim if result { tree.is_within(term.node, @branch) }
  claim result
    == (tree.is_thing(term.node)
      and tree.is_within(term.node, @branch)
      and @restriction.is_met_by(spelling.key(term.name).char_list()))

  tree.is_thing(term.node)
    and tree.holds(@branch, term.node)
    and @restriction.allows_key(spelling.key(term.name))
}

// In a lively challenge, two pairs can both score, and the restriction rules out at least a quarter
// of the branch. In a winnable one, a pair can at least score while a rival answers.
type Quality = unwinnable | winnable | lively

data Card { challenge: Challenge, allowed_things: Int, quality: Quality }

// The best challenges that a tree has.
pub type Deck { cards: List<Card> }
  claim @cards.size > 0

// Returns none if the tree has no challenge that could be won.
pub fn Deck.of(tree: Tree) -> Deck? {
  totals = count_things(tree, _ => true)
  var cards = List<Card>()
  for restriction in restrictions(tree) {
    allowed = count_things(tree, key => restriction.allows_key(key))
    for branch in 0..tree.size() {
      quality = rate(tree, branch, allowed, totals)
      if quality is :unwinnable { continue }
      challenge = Challenge { branch, restriction }
      cards.push(Card { challenge, allowed_things: allowed[branch], quality })
    }
  }

  prefer(edit cards, card => card.quality is :lively)
  if cards.is_empty() { none } else { Deck { cards } }
}

pub fn Deck.draw(self, players: Size, last_branch: Node?, edit rng: random.Rng) -> Challenge {
  largest = @cards.max_by(card => card.allowed_things) else panic("a deck is never empty")

  // Halving the largest leaves some variety, even if the tree is too small for this many players.
  wanted = min(things_per_player * players, largest.allowed_things / 2)
  var cards = @cards.filter(card => card.allowed_things >= wanted)
  prefer(edit cards, card => card.challenge.branch != last_branch)
  cards[rng.below(cards.size)].challenge
}

// Keeps just the preferred cards, unless there are none.
fn prefer(edit cards: List<Card>, is_preferred: fn(Card) -> Bool) {
  if cards.any(card => is_preferred(card)) { cards.retain(card => is_preferred(card)) }
}

fn rate(tree: Tree, branch: Node, allowed: [Int], totals: [Int]) -> Quality {
  hideouts = tree.children_of(branch).count(child => 2 <= allowed[child] < allowed[branch])
  if hideouts == 0 { return :unwinnable }
  if hideouts >= 2 and 4 * allowed[branch] <= 3 * totals[branch] { :lively } else { :winnable }
}

// Returns, for each node, how many things within it have a name whose key is counted.
fn count_things(tree: Tree, is_counted: fn(Str) -> Bool) -> List<Int> {
  var counts = List.filled(tree.size(), 0)
  for key, terms in tree.terms_by_key {
    if not is_counted(key) { continue }
    for term in terms {
      if tree.is_thing(term.node) { counts[term.node] = 1 }
    }
  }

  for node in reverse 0..tree.size() {
    for child in tree.children_of(node) { counts[node] += counts[child] }
  }

  counts
}

// The letters come from the tree, so that it can be written in any alphabet.
fn restrictions(tree: Tree) -> List<Restriction> {
  var counts = Map<Char, Int>()
  for key, _ in tree.terms_by_key {
    for c in key.chars {
      if unicode.is_letter(c) { counts.increment(ordinary_form(c)) }
    }
  }

  commonest = counts.entry_list().sorted_by(entry => -entry.value).map(entry => entry.key)
  var found = List<Restriction>()
  for letter in commonest.first_items(max_letters) {
    found.extend([:starts_with(letter), :has(letter), :lacks(letter)])
  }

  found
}
