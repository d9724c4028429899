// While a round goes on: taking answers and passes, and reminding the players of the time.
part of game

const warning_time = 15s

// Takes a player's answer, or with none, their pass, and returns the reply. The others aren't told
// who is done: if a round went on after they all were, they'd know that it was waiting on a
// question.
fn Game.play(edit self, name: Str, typed: Str?, now: MonotonicTime) -> Text {
  claim identical(self, Game { ..old self, phase: @phase })
  claim if old @phase is :playing(before) and (old self).seat_of(name) is some(own) {
    @phase is :playing(after) and after.differs_only_at(own, before)
  } else {
    identical(@phase, old @phase)
  }

  // A word that's typed in time becomes its author's answer if it's clear. If it's unclear, any
  // earlier answer stands, and the round waits.
  claim if old @phase is :playing(before)
      and (old self).seat_of(name) is some(own)
      and typed is some(word)
      and unicode.trim(word).to_int() is none
      and now < before.time_up {
    @phase is :playing(after)
      and match lookup.interpret(before.tree, before.challenge, lookup.closest(before.tree, word)) {
        :clear(term) => after.answer_at(own) == term
        :unclear(_) => after.answer_at(own) == before.answer_at(own) and not after.is_settled(own)
        :refused(_) => after.answer_at(own) == before.answer_at(own)
      }
  }

  // Once the time is up, an answer stands unless its author picks a thing that they were offered.
  claim if old @phase is :playing(before)
      and (old self).seat_of(name) is some(own)
      and before.answer_at(own) is some(earlier)
      and now >= before.time_up {
    @phase is :playing(after)
      and after.answer_at(own) is some(term)
      and (term == earlier or (typed is not none and before.offers(own, term.node)))
  }

  :playing(seat) = @player(name).status else return "You aren't in a round. /help says how to play."
  receipt = match typed {
    some(text) => @round().submit(seat, text, now)
    none => @round().pass(seat, now)
  }

  wording.receipt(@tree, @round().challenge, receipt)
}

// Something to announce if the round is still going at that time.
data Reminder { due: MonotonicTime, text: Text }

fn reminders_for(round_time: Duration, start: MonotonicTime) -> List<Reminder> {
  time_up = start + round_time
  [
    Reminder { due: time_up - warning_time, text: wording.time_warning(warning_time) },
    Reminder { due: time_up, text: wording.overtime_warning() },
  ].filter(reminder => reminder.due > start)
}

fn Game.take_reminder(edit self, now: MonotonicTime) -> List<Notice> {
  is_due = @reminders.first() is some(reminder) and reminder.due <= now
  if is_due { [tell_all(@reminders.remove(0).text)] } else { [] }
}

// Whether the notices are just the next reminder, if that's due, and `left` has the rest.
spec fn only_reminds(
  reminders: [Reminder],
  now: MonotonicTime,
  notices: [Notice],
  left: [Reminder],
) -> Bool {
  if reminders.first() is some(next) and next.due <= now {
    notices == [tell_all(next.text)] and left == reminders[1..]
  } else {
    notices.is_empty() and left == reminders
  }
}
