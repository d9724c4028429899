import ./challenge { Restriction }
import ./samples { distance, node, pantry }
import ./tree_file

fn read_in(branch: Str, restriction: Restriction, typed: Str) -> Reading {
  tree = pantry()
  interpret(tree, Challenge { branch: node(tree, branch), restriction }, closest(tree, typed))
}

fn read_freely(typed: Str) -> Reading { read_in("foods", :lacks('x'), typed) }
fn term(thing: Str, name: Str) -> Term { Term { node: node(pantry(), thing), name } }

test "synonyms, plurals and a slip in a long word are resolved" {
  typed = each("aubergine", "AUBERGINES", "auber-gine", "aubregine", "aubergin", "aubergyne")
  expect read_freely(typed) == :clear(term("eggplant", "aubergine"))
}

expect read_freely("cherries") == :clear(term("cherry", "cherry"))
expect read_freely("jalapeno") == :clear(term("chili", "jalapeño"))

test "a name that two things share is unclear, even when misspelled" {
  options = [term("bell pepper", "pepper"), term("chili", "pepper")]
  expect read_freely(each("pepper", "peppers", "peper")) is :unclear(found) and found == options
}

expect read_freely("lelon") == :unclear([term("lemon", "lemon"), term("melon", "melon")])
expect read_in("citrus", :lacks('x'), "lelon") == :clear(term("lemon", "lemon"))

test "a doubtful correction is only offered" {
  expect read_freely("pear") == :unclear([term("pea", "pea")])
  expect read_freely("obergine") == :unclear([term("eggplant", "aubergine")])
  expect read_in("fruits", :starts_with('m'), "lelon") == :unclear([term("melon", "melon")])
}

test "a slip or a plural doesn't get around the restriction" {
  expect read_in("fruits", :lacks('o'), "lemun") == :refused(:wrong_letters("lemon"))
  expect read_in("fruits", :has('s'), "lemons") == :refused(:wrong_letters("lemon"))
}

expect read_in("fruits", :lacks('x'), "pita") == :refused(:outside_branch("pita"))
expect read_freely("berry") == :refused(:category("berries"))
expect read_freely("bicycle") == :refused(:unknown)
expect read_freely("...") == :refused(:unknown)

test "a line of punctuation isn't taken for a thing that's named like a plural's ending" {
  tree = tree_file.parse("elements\n {each("sulfur, S", "einsteinium, Es")}")
  expect closest(tree, "...").terms.is_empty()
}

test "a name is found whether its letters are typed whole or in parts" {
  (whole, in_parts) = each(
    ("\u{306d}\u{304e}", "\u{306d}\u{304d}\u{3099}"),           // Japanese for a leek
    ("\u{bc30}", "\u{1107}\u{1162}"),                           // Korean for a pear
    ("\u{92e}\u{947}\u{95b}", "\u{92e}\u{947}\u{91c}\u{93c}"),  // Hindi for a table
  )
  name = each(whole, in_parts)
  found = closest(tree_file.parse("things\n {name}"), each(whole, in_parts))
  terms: List<Term> = [Term { node: 1, name }]
  expect found == Matches { terms, sure: terms }
}

test "every name of a built-in thing leads to it" {
  tree = tree_file.parse(tree_file.built_in)
  anything = Challenge { branch: 0, restriction: :lacks('ж') }
  for thing in 0..tree.size() {
    if not tree.is_thing(thing) { continue }
    for name in tree.names_of(thing) {
      expect match interpret(tree, anything, closest(tree, name)) {
        :clear(found) => found.node == thing
        :unclear(options) => options.size > 1 and options.any(option => option.node == thing)
        :refused(_) => false
      }
    }
  }
}

// Reads a word in a round of the built-in tree where the name must have the letter R.
fn read_built_in(branch: Str, typed: Str) -> Text {
  tree = tree_file.parse(tree_file.built_in)
  challenge = Challenge { branch: node(tree, branch), restriction: :has('r') }
  match interpret(tree, challenge, closest(tree, typed)) {
    :clear(found) => "takes {found.name}"
    :unclear(options) => "asks {options.map(option => option.name).join(", ")}"
    :refused(_) => "refuses"
  }
}

test read_built_in {
  "foods", "crebs"       => "asks cress, crab"
  "foods", "strawberies" => "asks strawberry"
  "foods", "strawbaries" => "asks strawberry"
  "foods", "fries"       => "asks brie"
  "foods", "crabs"       => "takes crab"
  "foods", "strawbery"   => "takes strawberry"
  "seafood", "crebs"     => "asks crab"
  "greens", "crebs"      => "takes cress"
}

// Every word that's accepted for a name when it's spelled right, apart from the name.
fn plurals_and_singulars(name: Str) -> List<Text> {
  var forms = List<Text>()
  for (one, many) in [("", "s"), ("", "es"), ("y", "ies"), ("f", "ves"), ("fe", "ves")] {
    if name.ends_with(one) { forms.push(name.trim_suffix(one) + many) }
    if name.ends_with(many) { forms.push(name.trim_suffix(many) + one) }
  }

  forms
}

fn slips(typed: Str, form: Str) -> Int { distance(typed.char_list(), form.char_list()) }

// 0 is for the name itself, 1 for its plural or singular, and then each slip adds one.
fn rank(typed: Str, name: Str) -> Int? {
  if typed == name { return 0 }
  fewest = (
    plurals_and_singulars(name).map(form => slips(typed, form)) + [slips(typed, name)]
  ).min() else panic("a name is a form")
  length = typed.char_count()
  allowed = if length < 3 { 0 } else if length < 6 { 1 } else { 2 }
  if fewest <= allowed { 1 + fewest } else { none }
}

// With so few parts, words are often near each other, and near each other's plurals.
const stems: List<Text> = ["br", "bri", "crab", "creb", "cres", "carb", "kni", "berr", "ры"]
const tails: List<Text> = ["", "s", "es", "e", "y", "ies", "f", "fe", "ves", "se", "eis", "x"]

data Word { stem: u8, tail: u8 }
data Listing { name: Word, synonym: Word, is_in_branch: Bool }

fn Word.text(self) -> Text {
  stems[Int(@stem) % stems.size] + tails[Int(@tail) % tails.size]
}

test "any word is read as a plain search of every form would read it" (
  listings: List<Listing>,
  stem: u8,
) {
  var tree = Tree.new(["1"]), terms = List<Term>()
  challenge = Challenge { branch: tree.add(0, ["2"]), restriction: :lacks('y') }
  for listing in listings.first_items(8) {
    names: List<Text> = [listing.name.text(), listing.synonym.text()]
    thing = tree.add(if listing.is_in_branch { challenge.branch } else { 0 }, names)
    for name in names { terms.push(Term { node: thing, name }) }
  }

  for tail in 0..tails.size {
    typed = Word { stem, tail: u8(tail) }.text()
    best = terms.filter_map(known => rank(typed, known.name)).min()
    nearest = terms.filter(known => best is not none and rank(typed, known.name) == best)
    in_branch = nearest.filter(known => tree.holds(challenge.branch, known.node))
    allowed = in_branch.filter(known => not known.name.contains("y"))
    safe = allowed.filter(
      known => in_branch.all(other => other.node == known.node)
        and (best is some(0 | 1) or (typed.char_count() >= 5 and slips(typed, known.name) == 1))
    )

    match interpret(tree, challenge, closest(tree, typed)) {
      :clear(picked) => expect safe.has(picked)
      :unclear(options) => {
        expect safe.is_empty() and options.all(option => allowed.has(option))
        expect options.map(option => option.node).sorted()
          == Set.of(allowed.map(known => known.node)).keys()
      }
      :refused(_) => expect allowed.is_empty()
    }
  }
}
