// Proves that what the others are told during a round doesn't depend on what one player has typed.
// Nothing calls this code.
//
// Take two games that are alike but for one seat. Each function here shows that a kind of event
// keeps them that way, and tells the others the same in both, unless it ends a round. Add one for
// each new public method of Game.
part of game

spec fn are_alike_but_for(seat: Int, game: Game, other: Game) -> Bool {
  game.phase is :playing(round)
    and other.phase is :playing(other_round)
    and round.differs_only_at(seat, other_round)
    and identical(other, Game { ..game, phase: other.phase })
}

spec fn both_go_on(game: Game, other: Game) -> Bool {
  game.phase is :playing(_) and other.phase is :playing(_)
}

pub fn time_tells_nothing(
  edit game: Game,
  edit other: Game,
  seat: Size,
  now: MonotonicTime,
) -> ProofOnly<Bool> fails nothing {
  proved require are_alike_but_for(seat, game, other)
  claim result

  is_same = game.advance(now) == other.advance(now)
  proof_only(if both_go_on(game, other) { is_same and are_alike_but_for(seat, game, other) })
}

// Apart from the reply to its author, an answer or a pass is no different from typing nothing.
pub fn playing_looks_like_silence(
  edit game: Game,
  edit silent: Game,
  seat: Size,
  name: Str,
  order: Command,
  now: MonotonicTime,
) -> ProofOnly<Bool> fails nothing {
  proved require are_alike_but_for(seat, game, silent)
  proved require order is :answer(_) | :pass and game.seat_of(name) == seat
  claim result

  notices = game.obey(name, order, now)
  in_silence = silent.advance(now)
  is_same =
    notices.first() is some(:to(receiver, _)) and receiver == name and notices[1..] == in_silence
  proof_only(if both_go_on(game, silent) { is_same and are_alike_but_for(seat, game, silent) })
}

pub fn another_answer_tells_nothing(
  edit game: Game,
  edit other: Game,
  seat: Size,
  name: Str,
  order: Command,
  now: MonotonicTime,
) -> ProofOnly<Bool> fails nothing {
  proved require are_alike_but_for(seat, game, other)
  proved require order is :answer(_) | :pass and game.seat_of(name) != seat
  claim result

  is_same = game.obey(name, order, now) == other.obey(name, order, now)

  // Proving one half first shortens the search.
  prove if both_go_on(game, other) { is_same }
  proof_only(if both_go_on(game, other) { is_same and are_alike_but_for(seat, game, other) })
}

pub fn commands_tell_nothing(
  edit game: Game,
  edit other: Game,
  seat: Size,
  name: Str,
  order: Command,
  now: MonotonicTime,
) -> ProofOnly<Bool> fails nothing {
  proved require are_alike_but_for(seat, game, other)
  proved require order is not :answer(_) | :pass
  claim result

  is_same = game.obey(name, order, now) == other.obey(name, order, now)

  prove if both_go_on(game, other)
      and order is :help | :who | :show_tree(_) | :bad_length | :unknown {
    is_same
  }

  prove if both_go_on(game, other) and order is :ready | :play_match(_) { is_same }
  prove if both_go_on(game, other) and order is :no_partner { is_same }
  prove if both_go_on(game, other) and order is :partner(_) { is_same }

  // Proving one half first, a command at a time, shortens the search.
  prove if both_go_on(game, other) { is_same } by { cases order }
  proof_only(if both_go_on(game, other) { is_same and are_alike_but_for(seat, game, other) })
}

pub fn leaving_tells_nothing(
  edit game: Game,
  edit other: Game,
  seat: Size,
  name: Str,
  now: MonotonicTime,
) -> ProofOnly<Bool> fails nothing {
  proved require are_alike_but_for(seat, game, other)
  claim result

  prove game.seat_of(name) == other.seat_of(name)
  is_same = game.leave(name, now) == other.leave(name, now)

  // Proving each half by itself shortens the search.
  prove if both_go_on(game, other) { is_same }
  prove if both_go_on(game, other) { are_alike_but_for(seat, game, other) }
  proof_only(if both_go_on(game, other) { is_same and are_alike_but_for(seat, game, other) })
}

pub fn joining_tells_nothing(
  edit game: Game,
  edit other: Game,
  seat: Size,
  name: Str,
  now: MonotonicTime,
) -> ProofOnly<Bool> fails nothing {
  proved require are_alike_but_for(seat, game, other)
  claim result

  // Which seat a name gets back depends only on the seats' names, which both games share.
  prove game.round().names() == other.round().names()
  prove game.round().seat_named(name) == other.round().seat_named(name)
  is_same = game.try_joining(name, now) == other.try_joining(name, now)

  // Proving each half by itself shortens the search.
  prove are_alike_but_for(seat, game, other)
  prove is_same
  proof_only(is_same and are_alike_but_for(seat, game, other))
}

pub proof fn a_status_tells_nothing(game: Game, other: Game, seat: Size, name: Str) {
  require are_alike_but_for(seat, game, other), names_of(game.players).has(name)
  claim game.status(name) == other.status(name)
}

type Admission = joined(List<Notice>) | refused(JoinRefusal)

fn Game.try_joining(edit self, name: Str, now: MonotonicTime) -> Admission {
  :joined(@join(name, now) catch refusal { return :refused(refusal) })
}
