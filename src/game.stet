// The table that everyone plays at. Each method takes an event and returns what to tell whom.
//
// This file has the state, the rules that always hold of it, and the way in for commands and
// alarms. Each part in game/ has one job.
part game/joining, game/partners, game/lobby, game/match_play, game/seating
part game/answering, game/revealing, game/forgetting, game/queries, game/secrecy

import random
import unicode
import ./by_name { ByName, award_points, earned, number_for }
import ./challenge { Deck }
import ./choices { Choices }
import ./command { Command }
import ./drawing
import ./lookup
import ./matches { Length, Match }
import ./notice { Notice, tell, tell_all }
import ./pairing { Entrant }
import ./player_name { NameKey, are_distinct, is_same_name, key_of }
import ./round { Entry, Round, things_named }
import ./scoring
import ./spelling
import ./tree { Node, Tree, root }
import ./wording { ScoreLine }

pub type Status = watching | ready | playing(seat: Size)

data Player { name: Text, status: Status = :watching }

type Phase = gathering | starting(at: MonotonicTime) | playing(Round)

pub type Game {
  tree: Frozen<Tree>,
  deck: Frozen<Deck>,
  round_time: Duration,
  rng: random.Rng,
  players: List<Player> = [],
  scores: ByName = Map(),
  last_round_alone: ByName = Map(),
  choices: Choices = Choices.new(),
  phase: Phase = :gathering,
  mode: Mode = :ordinary,
  reminders: List<Reminder> = [],  // Soonest first.
  round_number: Int = 0,
  last_branch: Node? = none,
}
  claim are_distinct(@players.map(player => player.name))
  claim has_proper_seats(@players, @phase)
  claim if @mode is :in_match(contest) {
    every player in @players { player.status is :watching or contest.has(player.name) }
  }
  claim if @mode is :in_match(contest) and @phase is :playing(round) {
    every name in round.names() { contest.has(name) }
  }
  claim if @mode is :proposed(_, _) { @phase is not :playing(_) }
  claim if @phase is :playing(round) {
    identical(round.tree, @tree) and every reminder in @reminders { reminder.due <= round.time_up }
  }
  // Whoever comes or goes, a round keeps its seats, and so its partners, and its time.
  claim every pub method {
    if old @phase is :playing(before) and @phase is :playing(after) {
      after.names() == before.names() and after.time_up == before.time_up
    }
  }
  // Scores change only when a round ends.
  claim every pub method {
    identical(@scores, old @scores) or (old @phase is :playing(_) and @phase is :gathering)
  }
  // Who was alone when changes only when a round starts.
  claim every pub method {
    identical(@last_round_alone, old @last_round_alone)
      or (old @phase is not :playing(_) and @phase is :playing(_))
  }
  // A match keeps its players, its schedule and its length. Only a reveal changes its points or
  // puts off its end, and each reveal uses up one of its rounds.
  claim every pub method {
    if old @mode is :in_match(before) and @mode is :in_match(after) {
      if old @phase is :playing(_) and @phase is :gathering {
        after.has_schedule_of(before)
          and after.played == before.played + 1
          and after.played < after.rounds
      } else {
        after.stands_as(before)
      }
    }
  }
  // A match begins with a round, and with no points.
  claim every pub method {
    if old @mode is not :in_match(_) and @mode is :in_match(contest) {
      @phase is :playing(_) and contest.played == 0 and contest.points.is_empty()
    }
  }

spec fn has_proper_seats(players: [Player], phase: Phase) -> Bool {
  if phase is :playing(round) {
    are_distinct(round.names()) and is_seated(players, round)
  } else {
    every player in players { player.status is not :playing(_) }
  }
}

// A player's seat has their own name on it, apart from case, and isn't marked as away. The round
// waits only for players who are here.
spec fn is_seated(players: [Player], round: Round) -> Bool {
  every player in players {
    if player.status is :playing(seat) {
      round.names().get(seat) is some(name)
        and is_same_name(name, player.name)
        and not round.is_away(seat)
    }
  }
    and every seat in 0..round.names().size {
      round.is_settled(seat)
        or any player in players { player.status is :playing(held) and held == seat }
    }
}

// Returns none if no round could be won with this tree.
pub fn Game.new(take tree: Tree, round_time: Duration, seed: u64) -> Game? {
  deck = Frozen.of(try Deck.of(tree))
  Game { tree: Frozen.of(tree), deck, round_time, rng: random.new(seed) }
}

fn names_of(players: [Player]) -> List<Text> { players.map(player => player.name) }

fn Game.find_player(self, name: Str) -> Int? {
  key = key_of(name)
  @players.find_where(player => key_of(player.name) == key)
}

fn Game.player(self, name: Str) -> edit Player {
  @players.first_where(player => player.name == name) else panic("only players who have joined act")
}

pub fn Game.status(self, name: Str) -> Status { @player(name).status }

spec fn Game.seat_of(self, name: Str) -> Size? {
  player = try @players.first_where(player => player.name == name)
  if player.status is :playing(seat) { seat } else { none }
}

fn Game.round(self) -> edit Round {
  :playing(round) = edit @phase else panic("players have seats only during a round")
  round
}

pub fn Game.obey(edit self, name: Str, order: Command, now: MonotonicTime) -> List<Notice> {
  // While a round goes on, an answer or a pass tells the others nothing, but for a reminder that's
  // due.
  claim if order is :answer(_) | :pass and old @phase is :playing(_) and @phase is :playing(_) {
    every notice in result {
      notice.is_message_to(name)
        or ((old @reminders).first() is some(next)
          and next.due <= now
          and notice == tell_all(next.text))
    }
  }

  // It changes only its author's seat, and no other command changes any.
  claim if old @phase is :playing(before) and @phase is :playing(after) {
    if order is :answer(_) | :pass and (old self).seat_of(name) is some(own) {
      after.differs_only_at(own, before)
    } else {
      identical(after, before)
    }
  }

  claim if old @phase is :playing(_) and @phase is :playing(round) { round.is_waiting(now) }

  notices: List<Notice> = match order {
    :help => [tell(name, command.help)]
    :who => [tell(name, @scoreboard())]
    :show_tree(category) => [tell(name, @catalog(category))]
    :partner(typed) => @choose_partner(name, typed)
    :no_partner => @choose_nobody(name)
    :ready => @get_ready(name)
    :play_match(length) => @ask_for_match(name, length)
    :bad_length => [tell(name, "A match has 1 to 99 rounds, as in /match 4")]
    :answer(typed) => [tell(name, @play(name, typed, now))]
    :pass => [tell(name, @play(name, none, now))]
    :unknown => [tell(name, "That isn't a command. /help lists them.")]
  }

  notices + @advance(now)
}

// When `advance` next has something to do, if no player acts first.
pub fn Game.alarm(self) -> MonotonicTime? {
  claim if @phase is :playing(round) { result is some(due) and due <= round.time_up + 20s }
  claim if @phase is :starting(start) { result == start }
  claim if @phase is :gathering and @mode is :in_match(contest) {
    result is some(due) and due <= contest.last_reveal + 2m
  }

  match @phase {
    :gathering => if @mode is :in_match(contest) { contest.alarm() } else { none }
    :starting(start) => start
    :playing(round) => @reminders.first()?.due else round.deadline()
  }
}

// Starts a round, ends it or a match, or reminds the players of the time, if that's due.
pub fn Game.advance(edit self, now: MonotonicTime) -> List<Notice> {
  claim if old @phase is :playing(_) and @phase is :playing(_) {
    identical(self, Game { ..old self, reminders: @reminders })
      and only_reminds(old @reminders, now, result, @reminders)
  }

  claim if old @phase is :playing(_) and @phase is :playing(round) { round.is_waiting(now) }

  if @phase is :playing(_) { @advance_round(now) } else { @advance_lobby(now) }
}
