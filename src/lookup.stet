// Works out which thing a player means.
import ./challenge { Challenge }
import ./spelling
import ./tree { Term, Tree }

pub type Refusal =
  | unknown
  | category(name: Text)
  | outside_branch(name: Text)
  | wrong_letters(name: Text)

// `unclear` has several things to choose from, or one that is only a guess.
pub type Reading = clear(Term) | unclear(options: List<Term>) | refused(Refusal)

// The names that are closest to what was typed. Only those in `sure` may be used without asking.
pub type Matches { pub readonly terms: List<Term>, pub readonly sure: List<Term> = [] }
  claim every term in @sure { @terms.has(term) }

// Short words are too often one slip from another word.
const min_length_to_correct = 5

table max_typos(length: Size) -> Size {
  0..=2 => 0
  3..=5 => 1
  else  => 2
}

// How like a known key a typed one is, from the best to the worst.
pub type Likeness = exact | plural_or_singular | one_slip | two_slips | unlike

pub spec fn likeness(typed: Str, known: Str) -> Likeness {
  letters = typed.char_list()
  if typed == known { return :exact }
  if spelling.is_other_number(typed, known) { return :plural_or_singular }
  if letters.size >= 3 and is_near_a_form(letters, known, 1) { return :one_slip }
  if letters.size >= 6 and is_near_a_form(letters, known, 2) { return :two_slips }
  :unlike
}

// A name is as near as its nearest form: itself, its plural or its singular.
spec fn is_near_a_form(typed: [Char], known: Str, slips: Int) -> Bool {
  spelling.is_within_slips(typed, known.char_list(), slips)
    or spelling.is_within_slips_of_other_number(typed, known, slips)
}

// Whether a key is like the typed one, and no other in the tree is more so.
pub spec fn is_closest(tree: Tree, typed: Str, known: Str) -> Bool {
  likeness(typed, known) is not :unlike and every other, _ in tree.terms_by_key {
    Int(likeness(typed, known)) <= Int(likeness(typed, other))
  }
}

// A misspelling is sure only if it has five or more letters, and is one slip from the name as the
// tree spells it. One slip from a plural isn't enough, or "fries" would quietly become brie.
pub spec fn is_sure(typed: Str, known: Str) -> Bool {
  letters = typed.char_list()
  likeness(typed, known) is :exact | :plural_or_singular
    or (letters.size >= 5 and spelling.is_within_slips(letters, known.char_list(), 1))
}

// This searches the whole tree, so that a word which the round rules out is refused, and isn't
// taken as a slip for one that it allows.
pub fn closest(tree: Tree, typed: Str) -> Matches {
  spec word = spelling.key(typed)

  // Every name that ties for closest is found, and no other.
  claim every known, terms in tree.terms_by_key {
    if is_closest(tree, word, known) {
      every term in terms { result.terms.has(term) }
    }
  }

  claim every term in result.terms {
    any known, terms in tree.terms_by_key { terms.has(term) and is_closest(tree, word, known) }
  }

  // The sure ones are just those that need no question.
  claim every known, terms in tree.terms_by_key {
    if is_closest(tree, word, known) and is_sure(word, known) {
      every term in terms { result.sure.has(term) }
    }
  }

  claim every term in result.sure { is_sure(word, spelling.key(term.name)) }

  key = spelling.key(typed)
  if tree.terms_by_key.get(key) is some(terms) { return Matches { terms, sure: terms } }

  inflected = terms_with_keys(tree, spelling.other_numbers(key))
  if not inflected.is_empty() { return Matches { terms: inflected, sure: inflected } }

  letters = key.char_list()
  for typos in 1..=max_typos(letters.size) {
    near = matches_near(tree, letters, typos)
    is_doubtful = typos > 1 or letters.size < min_length_to_correct
    if not near.terms.is_empty() {
      return if is_doubtful { Matches { terms: near.terms } } else { near }
    }
  }

  Matches { terms: [] }
}

// A name that's spelled correctly is always found, whatever else is in the tree.
pub proof fn a_correct_name_is_found(tree: Tree, meant: Term, typed: Str) {
  require meant.node < tree.size() and tree.names_of(meant.node).has(meant.name)
  claim if spelling.key(typed) == spelling.key(meant.name) { closest(tree, typed).terms.has(meant) }
}

fn terms_with_keys(tree: Tree, keys: [Text]) -> List<Term> {
  claim every key, terms in tree.terms_by_key {
    if keys.has(key) {
      not result.is_empty() and every term in terms { result.has(term) }
    }
  }

  claim every term in result {
    any key, terms in tree.terms_by_key { terms.has(term) and keys.has(key) }
  }

  var found = List<Term>()
  for key in keys { found.extend(tree.terms_by_key.get(key) else []) }
  found
}

// Those that are near as the tree spells them come first, and only they can be sure.
fn matches_near(tree: Tree, letters: [Char], typos: Size) -> Matches {
  claim every key, terms in tree.terms_by_key {
    if is_near_a_form(letters, key, typos) {
      not result.terms.is_empty() and every term in terms { result.terms.has(term) }
    }
  }

  claim every term in result.terms {
    any key, terms in tree.terms_by_key { terms.has(term) and is_near_a_form(letters, key, typos) }
  }

  claim every key, terms in tree.terms_by_key {
    if spelling.is_within_slips(letters, key.char_list(), typos) {
      every term in terms { result.sure.has(term) }
    }
  }

  claim every term in result.sure {
    any key, terms in tree.terms_by_key {
      terms.has(term) and spelling.is_within_slips(letters, key.char_list(), typos)
    }
  }

  var by_name = List<Term>(), by_other_number = List<Term>()
  for key, terms in tree.terms_by_key {
    if spelling.is_near(letters, key.char_list(), typos) {
      by_name.extend(terms)
    } else if spelling.is_near_other_number(letters, key, typos) {
      by_other_number.extend(terms)
    }
  }

  Matches { terms: by_name + by_other_number, sure: by_name }
}

pub fn interpret(tree: Tree, challenge: Challenge, matches: Matches) -> Reading {
  // A thing is picked only if it's allowed, and no match is another thing that's allowed.
  claim if result is :clear(picked) {
    challenge.allows(tree, picked) and every term in matches.terms {
      if challenge.allows(tree, term) { term.node == picked.node }
    }
  }

  claim if result is :unclear(options) {
    every term in options { challenge.allows(tree, term) }
  }

  // It's picked just when the match is sure, and there's no other thing in the branch that it could
  // be.
  claim (result is :clear(_)) == (any term in matches.sure {
    challenge.allows(tree, term) and every other in matches.terms {
      if tree.is_thing(other.node) and tree.is_within(other.node, challenge.branch) {
        other.node == term.node
      }
    }
  })

  claim if result is :clear(picked) { matches.sure.has(picked) }

  // A question offers each allowed thing that matched, once, and nothing else.
  claim if result is :unclear(options) {
    is_one_for_each_thing(options, matches.terms.filter(term => challenge.allows(tree, term)))
  }

  // Whichever allowed match the player meant, they either get it or are offered it.
  claim every meant in matches.terms {
    if challenge.allows(tree, meant) {
      match result {
        :clear(picked) => picked.node == meant.node
        :unclear(options) => options.any(option => option.node == meant.node)
        :refused(_) => false
      }
    }
  }

  claim (result is :refused(_)) == not matches.terms.any(term => challenge.allows(tree, term))

  [nearest, ..] = matches.terms else return :refused(:unknown)
  things = matches.terms.filter(term => tree.is_thing(term.node))
  if things.is_empty() { return :refused(:category(nearest.name)) }
  in_branch = things.filter(term => tree.holds(challenge.branch, term.node))
  if in_branch.is_empty() { return :refused(:outside_branch(things[0].name)) }
  allowed = in_branch.filter(term => challenge.allows(tree, term))
  [first, ..] = allowed else return :refused(:wrong_letters(in_branch[0].name))

  is_one_thing = in_branch.all(term => term.node == first.node)
  if is_one_thing and matches.sure.first_where(term => challenge.allows(tree, term)) is some(term) {
    return :clear(term)
  }

  :unclear(one_for_each_thing(allowed))
}

// The server never picks for a player if another thing in the branch is as like what they typed.
pub proof fn a_tie_is_never_picked(tree: Tree, challenge: Challenge, typed: Str, other: Term) {
  require other.node < tree.size() and tree.names_of(other.node).has(other.name)

  spec word = spelling.key(typed)
  claim if closest(tree, typed) returns matches
      and interpret(tree, challenge, matches) returns :clear(picked)
      and other.node != picked.node
      and tree.is_thing(other.node)
      and tree.is_within(other.node, challenge.branch) {
    Int(likeness(word, spelling.key(picked.name))) < Int(likeness(word, spelling.key(other.name)))
  }

  prove tree.terms_by_key.get(spelling.key(other.name)) is some(terms) and terms.has(other)

  prove if closest(tree, typed) returns matches
      and is_closest(tree, word, spelling.key(other.name)) {
    matches.terms.has(other)
  }
}

// Nor does it pick a name that's near only by its plural or singular, or by two slips.
pub proof fn a_guess_is_never_picked(tree: Tree, challenge: Challenge, typed: Str) {
  claim if closest(tree, typed) returns matches
      and interpret(tree, challenge, matches) returns :clear(picked) {
    is_sure(spelling.key(typed), spelling.key(picked.name))
  }
}

spec fn is_one_for_each_thing(kept: [Term], terms: [Term]) -> Bool {
  every term in kept { terms.has(term) }
    and every term in terms { kept.any(other => other.node == term.node) }
    and every later in 0..kept.size {
      every earlier in 0..later { kept[earlier].node != kept[later].node }
    }
}

fn one_for_each_thing(terms: [Term]) -> List<Term> {
  claim is_one_for_each_thing(result, terms)

  var kept = List<Term>(), seen = Set<Int>()
  for term in terms {
    if seen.add(term.node) { kept.push(term) }
  }

  kept
}
