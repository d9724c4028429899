// A player's name, and its key. A name is Text, spelled as its player typed it, and it's what
// players are shown. Whatever has to outlast a connection goes by its key.
//
// The program has three kinds of key, since each would go wrong in a different way:
// - `key_of` tells players apart. It ignores case but not accents, so that Ann can come back as
//   ANN, while Zoe can't take Zoë's seat.
// - `spelling.key` finds what a player typed in the tree. It's the most forgiving, and ignores
//   accents, spaces and some punctuation too, since a player is asked whenever two things share it.
// - `spelling.thing_key` decides whether partners named the same thing. That costs them their
//   points and nobody is asked, so it ignores only what doesn't change how a name reads, such as
//   case, invisible characters and the shape of an apostrophe. So pâte isn't pâté.
import unicode

pub type NameKey = distinct Text

pub fn key_of(name: Str) -> NameKey {
  claim Str(result) == unicode.name_key(name)

  NameKey(unicode.name_key(name))
}

pub spec fn is_same_name(one: Str, other: Str) -> Bool { key_of(one) == key_of(other) }

pub spec fn are_distinct(names: [Text]) -> Bool {
  every later in 0..names.size {
    every earlier in 0..later { not is_same_name(names[earlier], names[later]) }
  }
}
