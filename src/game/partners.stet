// `/partner`, and who is told of it. A choice counts when the next round or match is seated.
part of game

fn Game.choose_partner(edit self, name: Str, typed: Str) -> List<Notice> {
  index = @find_player(typed) else return [tell(name, "Nobody here has that name.")]
  other = @players[index]
  if other.name == name { return [tell(name, "You can't be your own partner.")] }
  if @choices.has(name, other.name) {
    return [tell(name, "You've chosen {other.name} already.{@delay_note()}")]
  }

  var notices = @set_partner(name, other.name)
  if @choices.has(other.name, name) {
    news = if @mode is :in_match(_) {
      "have chosen each other"
    } else {
      "are partners from the next round on"
    }

    notices.push(tell_all("{name} and {other.name} {news}.{@delay_note()}").as_news())
  } else {
    notices.push(tell(name, "You've asked {other.name}.{@delay_note()}"))
    notices.push(
      tell(other.name, "{name} wants to be your partner. To agree, type /partner {name}").as_news()
    )
  }

  notices
}

fn Game.choose_nobody(edit self, name: Str) -> List<Notice> {
  @set_partner(name, none)
    + [tell(name, "Your partner will be drawn for each round.{@delay_note()}")]
}

// Tells the player's partner, if this ends a partnership.
fn Game.set_partner(edit self, name: Str, wanted: Str?) -> List<Notice> {
  claim identical(self, Game { ..old self, choices: @choices })

  former = @choices.made_by(name)
  @choices.set(name, wanted)
  forget_after_choosing(edit @choices, @scores, @players)
  @players
    .filter(other => former == key_of(other.name) and @choices.has(other.name, name))
    .map(
      other => tell(other.name, "{name} no longer chooses you as a partner.{@delay_note()}")
        .as_news()
    )
}

// What to add to the news of a choice of partner.
fn Game.delay_note(self) -> Text {
  if @mode is :in_match(_) { " That takes effect after the match." } else { "" }
}
