// Joining, leaving, and coming back to a seat.
part of game

const max_players = 100
const max_name_length = 20

pub table JoinRefusal | message: Str {
  bad_name            | "A name is one word of up to 20 letters or digits."
  name_taken          | "That name is taken."
  table_full          | "The table is full."
}

pub fn Game.join(edit self, name: Str, now: MonotonicTime) -> List<Notice> fails JoinRefusal {
  claim succeeds
    == (is_valid_name(name)
      and (old @players).size < 100
      and every player in old @players { not is_same_name(player.name, name) })
  claim if fails { identical(self, old self) }
  claim identical(self, Game { ..old self, players: @players, phase: @phase })

  // Whoever is back in time has the seat with their name, just as they left it, and only they are
  // told more than that they're back. Anyone else watches.
  claim if succeeds {
    if old @phase is :playing(before)
        and now < before.time_up
        and before.seat_named(name) is some(own) {
      @seat_of(name) == own
        and @phase is :playing(after)
        and after.has_reclaimed(own, before)
        and result.last() is some(last)
        and last == tell(name, wording.role(before.lineup(), own))
        and every notice in result {
          notice.is_message_to(name)
            or (notice.audience is :everyone
              and notice.is_news
              and notice.text == "{name} is back in the round.")
        }
    } else {
      @seat_of(name) is none and identical(@phase, old @phase)
    }
  }

  if not is_valid_name(name) { fail JoinRefusal.bad_name }
  if @find_player(name) is not none { fail JoinRefusal.name_taken }
  if @players.size >= max_players { fail JoinRefusal.table_full }

  if @phase is :playing(_) and @round().reclaim(name, now) is some(seat) {
    @players.push(Player { name, status: :playing(seat) })
    return @welcome_back(name, seat, now)
  }

  @players.push(Player { name })
  next_step = if @mode.leaves_out(name) {
    "A match is under way, and you can watch."
  } else if @phase is :playing(_) {
    "A round is under way."
  } else {
    "Type /ready to play."
  }

  [tell_all("{name} joined.").as_news(), tell(name, "Type /help for the rules. {next_step}")]
}

fn Game.welcome_back(self, name: Str, seat: Size, now: MonotonicTime) -> List<Notice> {
  lineup = @round().lineup()
  texts = wording.announcement(@round(), @round_number, @mode.contest(), now)
  [tell_all("{name} is back in the round.").as_news()]
    + texts.map(text => tell(name, text))
    + [tell(name, wording.role(lineup, seat))]
}

pub fn Game.leave(edit self, name: Str, now: MonotonicTime) -> List<Notice> {
  claim if old @phase is :playing(before) and @phase is :playing(after) {
    identical(self, Game { ..old self, players: @players, phase: @phase, reminders: @reminders })
      and @players == (old @players).filter(player => player.name != name)
      and result.first() is some(first)
      and first.audience is :everyone
      and first.is_news
      and first.text == "{name} left."
      and only_reminds(old @reminders, now, result[1..], @reminders)
      and if (old self).seat_of(name) is some(own) {
        after.has_abandoned(own, before)
      } else {
        identical(after, before)
      }
  }

  claim if old @phase is :playing(_) and @phase is :playing(round) { round.is_waiting(now) }

  // Every choice of partner stands, unless this ends a round and so lets old names be forgotten.
  claim identical(@choices, old @choices) or (old @phase is :playing(_) and @phase is :gathering)

  if @player(name).status is :playing(seat) { @round().abandon(seat) }
  @players.retain(player => player.name != name)
  var notices: List<Notice> = [tell_all("{name} left.").as_news()]
  if @mode is :proposed(author, _) and author == name {
    @mode = :ordinary
    notices.push(tell_all("{name}'s proposal of a match has lapsed."))
  }

  notices + @advance(now)
}

// Everyone sees a name, so it mustn't be able to pass for a message or move a cursor.
fn is_valid_name(name: Str) -> Bool {
  chars = name.char_list()
  1 <= chars.size <= max_name_length and not is_mark(chars[0]) and chars.all(c => is_name_char(c))
}

fn is_name_char(c: Char) -> Bool {
  (unicode.is_letter(c) or c.is_digit() or is_mark(c)) and not unicode.is_default_ignorable(c)
}

// Many scripts write their vowels as marks.
fn is_mark(c: Char) -> Bool { unicode.category(c) is :nonspacing_mark | :spacing_mark }
