// Something to tell the players: who gets it, and whether it may be left out.

pub type Audience = everyone | player(name: Text)

// News is of arrivals, departures and choices of partner. Anyone can make any amount of it, even
// during a round, so a player who is far behind goes without.
pub data Notice { audience: Audience, text: Text, is_news: Bool = false }

pub fn tell(name: Str, take text: Text) -> Notice {
  claim result.is_message_to(name) and result.text == old text

  Notice { audience: :player(name), text }
}

pub fn tell_all(take text: Text) -> Notice {
  claim result.is_announcement() and result.text == old text

  Notice { audience: :everyone, text }
}

pub fn Notice.as_news(take self) -> Notice {
  @is_news = true
  self
}

pub fn Notice.is_for(self, name: Str) -> Bool {
  match @audience {
    :everyone => true
    :player(receiver) => receiver == name
  }
}

// Claims and tests call a notice that isn't news an announcement if it's for everyone, and a
// message if it's for one player.
pub fn Notice.is_announcement(self) -> Bool { @audience is :everyone and not @is_news }

pub fn Notice.is_message_to(self, name: Str) -> Bool {
  @audience is :player(receiver) and receiver == name and not @is_news
}
