// Who has chosen whom as a partner. A choice goes by name, apart from case, so it outlasts a
// connection.
import ./player_name { NameKey, key_of }

// Whom each chooser chose, roughly oldest first. It's frozen
// because every change to the game would copy it.
pub type Choices { by_key: Frozen<Map<NameKey, NameKey>> = Frozen.of(Map()) }

pub fn Choices.new() -> Choices { Choices {} }

pub fn Choices.count(self) -> Size { @by_key.size }

pub fn Choices.made_by(self, chooser: Str) -> NameKey? { @by_key.get(key_of(chooser)) }

pub fn Choices.has(self, chooser: Str, chosen: Str) -> Bool { @made_by(chooser) == key_of(chosen) }

// Whether each two in the lineup who have chosen each other sit together.
pub spec fn Choices.are_followed_by(self, lineup: [Text]) -> Bool {
  every seat, one in lineup {
    every other_seat, other in lineup {
      if @has(one, other) and @has(other, one) { seat / 2 == other_seat / 2 }
    }
  }
}

pub fn Choices.set(edit self, chooser: Str, chosen: Str?) {
  key = key_of(chooser)
  @by_key.edit_value(by_key => match chosen {
    some(name) => by_key[key] = key_of(name)
    none => _ = by_key.swap_remove(key)
  })
}

// Keeps the choices of the known names, and of their partners. Anyone else is a stranger.
pub fn Choices.forget_strangers(edit self, known: Set<NameKey>, oldest_to_keep: Size) {
  claim every key, chosen in old @by_key.value {
    if known.has(key) or (known.has(chosen) and (old @by_key).get(chosen) == key) {
      @by_key.get(key) == chosen
    }
  }

  var kept = Map<NameKey, NameKey>(), strangers = 0
  for chooser, chosen in @by_key {
    is_known = known.has(chooser) or (known.has(chosen) and @by_key.get(chosen) == chooser)
    if not is_known { strangers += 1 }
    if is_known or strangers <= oldest_to_keep { kept[chooser] = chosen }
  }

  @by_key = Frozen.of(kept)
}
