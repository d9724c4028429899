// `/partner`, and who is told of it. A choice counts when the next round or match is seated.
part of game

fn Game.choose_partner(edit self, name: Str, typed: Str) -> List<Notice> {
  index = @find_player(typed) else return [:to(name, "Nobody here has that name.")]
  other = @players[index]
  if other.name == name { return [:to(name, "You can't be your own partner.")] }
  if @choices.has(name, other.name) {
    return [:to(name, "You've chosen {other.name} already.{@delay_note()}")]
  }

  var notices = @set_partner(name, other.name)
  if @choices.has(other.name, name) {
    news = if @mode is :in_match(_) {
      "have chosen each other"
    } else {
      "are partners from the next round on"
    }

    notices.push(:news_to_all("{name} and {other.name} {news}.{@delay_note()}"))
  } else {
    notices.push(:to(name, "You've asked {other.name}.{@delay_note()}"))
    notices.push(
      :news_to(other.name, "{name} wants to be your partner. To agree, type /partner {name}")
    )
  }

  notices
}

fn Game.choose_nobody(edit self, name: Str) -> List<Notice> {
  @set_partner(name, none)
    + [Notice.to(name, "Your partner will be drawn for each round.{@delay_note()}")]
}

// Tells the player's partner, if this ends a partnership.
fn Game.set_partner(edit self, name: Str, wanted: Str?) -> List<Notice> {
  claim identical(self, Game { ..old self, choices: @choices })

  former = @choices.made_by(name)
  @choices.set(name, wanted)
  forget_after_choosing(edit @choices, @scores, names_of(@players))
  @players
    .filter(other => former == key_of(other.name) and @choices.has(other.name, name))
    .map(
      other => Notice.news_to(
        other.name,
        "{name} no longer chooses you as a partner.{@delay_note()}",
      )
    )
}

// What to add to the news of a choice of partner.
fn Game.delay_note(self) -> Text {
  if @mode is :in_match(_) { " That takes effect after the match." } else { "" }
}
