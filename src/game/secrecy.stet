// Proves that no notice during a round gives away what a player has typed. Nothing calls this code.
// It takes two games that are alike but for one seat, and makes two arguments about them:
//
// 1. The others learn nothing. Each kind of event keeps the games that way, and tells the others
//    the same in both, unless it ends a round.
// 2. Whoever takes the seat learns nothing either. Leaving hides the seat, so that it looks alike
//    in both games. Its next player's answers and passes get the same replies in both and keep it
//    looking alike, and no other event changes how it looks.
//
// A new public method of Game needs a function in the first argument, and a case of Event in the
// second.
part of game

spec fn are_alike_but_for(seat: Int, game: Game, other: Game) -> Bool {
  game.phase is :playing(round)
    and other.phase is :playing(other_round)
    and round.differs_only_at(seat, other_round)
    and identical(other, Game { ..game, phase: other.phase })
}

spec fn both_go_on(game: Game, other: Game) -> Bool {
  game.phase is :playing(_) and other.phase is :playing(_)
}

// 1. The others learn nothing.

pub fn time_tells_nothing(
  edit game: Game,
  edit other: Game,
  seat: Size,
  now: MonotonicTime,
) -> ProofOnly<Bool> fails nothing {
  proved require are_alike_but_for(seat, game, other)
  claim result

  is_same = game.advance(now) == other.advance(now)
  proof_only(if both_go_on(game, other) { is_same and are_alike_but_for(seat, game, other) })
}

// Apart from the reply to its author, an answer or a pass is no different from typing nothing.
pub fn playing_looks_like_silence(
  edit game: Game,
  edit silent: Game,
  seat: Size,
  name: Str,
  order: Command,
  now: MonotonicTime,
) -> ProofOnly<Bool> fails nothing {
  proved require are_alike_but_for(seat, game, silent)
  proved require order is :answer(_) | :pass and game.seat_of(name) == seat
  claim result

  notices = game.obey(name, order, now)
  in_silence = silent.advance(now)
  is_same =
    notices.first() is some(reply) and reply.is_message_to(name) and notices[1..] == in_silence
  proof_only(if both_go_on(game, silent) { is_same and are_alike_but_for(seat, game, silent) })
}

pub fn another_answer_tells_nothing(
  edit game: Game,
  edit other: Game,
  seat: Size,
  name: Str,
  order: Command,
  now: MonotonicTime,
) -> ProofOnly<Bool> fails nothing {
  proved require are_alike_but_for(seat, game, other)
  proved require order is :answer(_) | :pass and game.seat_of(name) != seat
  claim result

  is_same = game.obey(name, order, now) == other.obey(name, order, now)

  // Proving one half first shortens the search.
  prove if both_go_on(game, other) { is_same }
  proof_only(if both_go_on(game, other) { is_same and are_alike_but_for(seat, game, other) })
}

pub fn commands_tell_nothing(
  edit game: Game,
  edit other: Game,
  seat: Size,
  name: Str,
  order: Command,
  now: MonotonicTime,
) -> ProofOnly<Bool> fails nothing {
  proved require are_alike_but_for(seat, game, other)
  proved require order is not :answer(_) | :pass
  claim result

  is_same = game.obey(name, order, now) == other.obey(name, order, now)

  // Proving one half first, a command at a time, shortens the search.
  prove if both_go_on(game, other)
      and order is :help | :who | :show_tree(_) | :bad_length | :unknown {
    is_same
  }

  prove if both_go_on(game, other) and order is :no_partner { is_same }
  prove if both_go_on(game, other) and order is :partner(_) { is_same }
  prove if both_go_on(game, other) { is_same }
  proof_only(if both_go_on(game, other) { is_same and are_alike_but_for(seat, game, other) })
}

pub fn leaving_tells_nothing(
  edit game: Game,
  edit other: Game,
  seat: Size,
  name: Str,
  now: MonotonicTime,
) -> ProofOnly<Bool> fails nothing {
  proved require are_alike_but_for(seat, game, other)
  claim result

  is_same = game.leave(name, now) == other.leave(name, now)

  // Proving one half first shortens the search.
  prove if both_go_on(game, other) { is_same }
  proof_only(if both_go_on(game, other) { is_same and are_alike_but_for(seat, game, other) })
}

pub fn joining_tells_nothing(
  edit game: Game,
  edit other: Game,
  seat: Size,
  name: Str,
  now: MonotonicTime,
) -> ProofOnly<Bool> fails nothing {
  proved require are_alike_but_for(seat, game, other)
  claim result

  // Which seat a name gets back depends only on the seats' names, which both games share.
  prove game.round().names() == other.round().names()
  prove game.round().seat_named(name) == other.round().seat_named(name)
  is_same = game.try_joining(name, now) == other.try_joining(name, now)

  // Proving each half by itself shortens the search.
  prove are_alike_but_for(seat, game, other)
  prove is_same
  proof_only(is_same and are_alike_but_for(seat, game, other))
}

pub proof fn a_status_tells_nothing(game: Game, other: Game, seat: Size, name: Str) {
  require are_alike_but_for(seat, game, other), names_of(game.players).has(name)
  claim game.status(name) == other.status(name)
}

type Admission = joined(List<Notice>) | refused(JoinRefusal)

fn Game.try_joining(edit self, name: Str, now: MonotonicTime) -> Admission {
  :joined(@join(name, now) catch refusal { return :refused(refusal) })
}

// 2. Whoever takes the seat learns nothing. The first argument covers all that they're told, but
//    for
// the replies to their own answers and passes.

spec fn look_alike_from(seat: Int, game: Game, other: Game) -> Bool {
  game.phase is :playing(round)
    and other.phase is :playing(other_round)
    and round.looks_alike_from(seat, other_round)
}

pub fn leaving_hides_a_seat(
  edit game: Game,
  edit other: Game,
  seat: Size,
  name: Str,
  now: MonotonicTime,
) -> ProofOnly<Bool> fails nothing {
  proved require are_alike_but_for(seat, game, other) and game.seat_of(name) == seat
  claim result

  _ = game.leave(name, now)
  _ = other.leave(name, now)
  proof_only(if both_go_on(game, other) { look_alike_from(seat, game, other) })
}

pub fn playing_in_a_hidden_seat_tells_nothing(
  edit game: Game,
  edit other: Game,
  seat: Size,
  name: Str,
  order: Command,
  now: MonotonicTime,
) -> ProofOnly<Bool> fails nothing {
  proved require are_alike_but_for(seat, game, other) and look_alike_from(seat, game, other)
  proved require order is :answer(_) | :pass and game.seat_of(name) == seat
  claim result

  notices = game.obey(name, order, now)
  other_notices = other.obey(name, order, now)

  // The reply is the same even if one of the rounds ends with it.
  prove if order is :pass { notices.first() == other_notices.first() }
  prove if order is :answer(_) { notices.first() == other_notices.first() }
  prove if both_go_on(game, other) { notices[1..] == other_notices[1..] }
  prove if both_go_on(game, other) { notices == other_notices }
  prove if both_go_on(game, other) { look_alike_from(seat, game, other) } by { cases order }
  proof_only(
    notices.first() == other_notices.first()
      and if both_go_on(game, other) {
        notices == other_notices and look_alike_from(seat, game, other)
      }
  )
}

pub type Event = time | arrival(name: Text) | departure(name: Text) | order(name: Text, Command)

// Nothing else changes how a seat looks, so it stays hidden.
pub fn other_events_leave_a_seat_alone(
  edit game: Game,
  seat: Size,
  event: Event,
  now: MonotonicTime,
) -> ProofOnly<Bool> fails nothing {
  proved require game.phase is :playing(round) and seat < round.names().size
  proved require if event is :departure(name) | :order(name, :answer(_) | :pass) {
    game.seat_of(name) != seat
  }

  claim result

  spec before = game
  match event {
    :time => _ = game.advance(now)
    :arrival(name) => _ = game.try_joining(name, now)
    :departure(name) => _ = game.leave(name, now)
    :order(name, order) => _ = game.obey(name, order, now)
  }

  proof_only(if game.phase is :playing(_) { look_alike_from(seat, game, before) })
}
