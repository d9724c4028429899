// The table that everyone plays at. Each method takes an event and returns what to tell whom.
part game/joining, game/partners, game/lobby, game/match_play, game/seating
part game/queries, game/secrecy

import random
import unicode
import ./by_name { ByName, are_distinct, award_points, earned, number_for }
import ./challenge { Deck }
import ./choices { Choices }
import ./command { Command }
import ./drawing
import ./forgetting
import ./lookup
import ./matches { Length, Match }
import ./pairing { Entrant }
import ./round { Entry, Round, things_named }
import ./scoring
import ./spelling
import ./tree { Node, Tree, root }
import ./wording { ScoreLine }

const warning_time = 15s

// News is of arrivals, departures and choices of partner. Anyone can make any amount of it, even
// during a round, so a player who is far behind goes without.
pub type Notice =
  | to(name: Text, text: Text)
  | to_all(text: Text)
  | news_to(name: Text, text: Text)
  | news_to_all(text: Text)

pub type Status = watching | ready | playing(seat: Size)

data Player { name: Text, status: Status = :watching }

type Phase = gathering | starting(at: MonotonicTime) | playing(Round)

// Something to announce if the round is still going at that time.
data Reminder { due: MonotonicTime, text: Text }

pub type Game {
  tree: Frozen<Tree>,
  deck: Frozen<Deck>,
  round_time: Duration,
  rng: random.Rng,
  players: List<Player> = [],
  scores: ByName = Map(),
  last_round_alone: ByName = Map(),
  choices: Choices = Choices.new(),
  phase: Phase = :gathering,
  mode: Mode = :ordinary,
  reminders: List<Reminder> = [],  // Soonest first.
  round_number: Int = 0,
  last_branch: Node? = none,
}
  claim are_distinct(@players.map(player => player.name))
  claim has_proper_seats(@players, @phase)
  claim if @mode is :in_match(contest) {
    every player in @players { player.status is :watching or contest.has(player.name) }
  }
  claim if @mode is :in_match(contest) and @phase is :playing(round) {
    every name in round.names() { contest.has(name) }
  }
  claim if @mode is :proposed(_, _) { @phase is not :playing(_) }
  claim if @phase is :playing(round) {
    identical(round.tree, @tree) and every reminder in @reminders { reminder.due <= round.time_up }
  }
  // Whoever comes or goes, a round keeps its seats, and so its partners, and its time.
  claim every pub method {
    if old @phase is :playing(before) and @phase is :playing(after) {
      after.names() == before.names() and after.time_up == before.time_up
    }
  }
  // Scores change only when a round ends.
  claim every pub method {
    identical(@scores, old @scores) or (old @phase is :playing(_) and @phase is :gathering)
  }
  // Who was alone when changes only when a round starts.
  claim every pub method {
    identical(@last_round_alone, old @last_round_alone)
      or (old @phase is not :playing(_) and @phase is :playing(_))
  }
  // A match keeps its players, its schedule and its length. Only a reveal changes its points or
  // puts off its end, and each reveal uses up one of its rounds.
  claim every pub method {
    if old @mode is :in_match(before) and @mode is :in_match(after) {
      if old @phase is :playing(_) and @phase is :gathering {
        after.has_schedule_of(before)
          and after.played == before.played + 1
          and after.played < after.rounds
      } else {
        after.stands_as(before)
      }
    }
  }
  // A match begins with a round, and with no points.
  claim every pub method {
    if old @mode is not :in_match(_) and @mode is :in_match(contest) {
      @phase is :playing(_) and contest.played == 0 and contest.points.is_empty()
    }
  }

spec fn has_proper_seats(players: [Player], phase: Phase) -> Bool {
  if phase is :playing(round) {
    are_distinct(round.names()) and is_seated(players, round)
  } else {
    every player in players { player.status is not :playing(_) }
  }
}

// A player's seat has their own name on it, apart from case, and isn't marked as away. The round
// waits only for players who are here.
spec fn is_seated(players: [Player], round: Round) -> Bool {
  every player in players {
    if player.status is :playing(seat) {
      round.names().get(seat) is some(name)
        and unicode.name_key(name) == unicode.name_key(player.name)
        and not round.is_away(seat)
    }
  }
    and every seat in 0..round.names().size {
      round.is_settled(seat)
        or any player in players { player.status is :playing(held) and held == seat }
    }
}

// Returns none if no round could be won with this tree.
pub fn Game.new(take tree: Tree, round_time: Duration, seed: u64) -> Game? {
  deck = Frozen.of(try Deck.of(tree))
  Game { tree: Frozen.of(tree), deck, round_time, rng: random.new(seed) }
}

fn Game.find_player(self, name: Str) -> Int? {
  key = unicode.name_key(name)
  @players.find_where(player => unicode.name_key(player.name) == key)
}

fn Game.player(self, name: Str) -> edit Player {
  @players.first_where(player => player.name == name) else panic("only players who have joined act")
}

pub fn Game.status(self, name: Str) -> Status { @player(name).status }

spec fn Game.seat_of(self, name: Str) -> Size? {
  player = try @players.first_where(player => player.name == name)
  if player.status is :playing(seat) { seat } else { none }
}

fn Game.round(self) -> edit Round {
  :playing(round) = edit @phase else panic("players have seats only during a round")
  round
}

pub fn Game.obey(edit self, name: Str, order: Command, now: MonotonicTime) -> List<Notice> {
  // While a round goes on, an answer or a pass tells the others nothing, but for a reminder that's
  // due.
  claim if order is :answer(_) | :pass and old @phase is :playing(_) and @phase is :playing(_) {
    every notice in result {
      match notice {
        :to(receiver, _) => receiver == name
        :to_all(text) =>
          (old @reminders).first() is some(next) and next.due <= now and text == next.text
        else => false
      }
    }
  }

  // It changes only its author's seat, and no other command changes any.
  claim if old @phase is :playing(before) and @phase is :playing(after) {
    if order is :answer(_) | :pass and (old self).seat_of(name) is some(own) {
      after.differs_only_at(own, before)
    } else {
      identical(after, before)
    }
  }

  claim if old @phase is :playing(_) and @phase is :playing(round) { round.is_waiting(now) }

  notices: List<Notice> = match order {
    :help => [:to(name, command.help)]
    :who => [:to(name, @scoreboard())]
    :show_tree(category) => [:to(name, @catalog(category))]
    :partner(typed) => @choose_partner(name, typed)
    :no_partner => @choose_nobody(name)
    :ready => @get_ready(name)
    :play_match(length) => @ask_for_match(name, length)
    :bad_length => [:to(name, "A match has 1 to 99 rounds, as in /match 4")]
    :answer(typed) => [:to(name, @play(name, typed, now))]
    :pass => [:to(name, @play(name, none, now))]
    :unknown => [:to(name, "That isn't a command. /help lists them.")]
  }

  notices + @advance(now)
}

// When `advance` next has something to do, if no player acts first.
pub fn Game.alarm(self) -> MonotonicTime? {
  claim if @phase is :playing(round) { result is some(due) and due <= round.time_up + 20s }
  claim if @phase is :starting(start) { result == start }
  claim if @phase is :gathering and @mode is :in_match(contest) {
    result is some(due) and due <= contest.last_reveal + 2m
  }

  match @phase {
    :gathering => if @mode is :in_match(contest) { contest.alarm() } else { none }
    :starting(start) => start
    :playing(round) => @reminders.first()?.due else round.deadline()
  }
}

// Starts a round, ends it or a match, or reminds the players of the time, if that's due.
pub fn Game.advance(edit self, now: MonotonicTime) -> List<Notice> {
  claim if old @phase is :playing(_) and @phase is :playing(_) {
    identical(self, Game { ..old self, reminders: @reminders })
      and only_reminds(old @reminders, now, result, @reminders)
  }

  claim if old @phase is :playing(_) and @phase is :playing(round) { round.is_waiting(now) }

  if @phase is :playing(_) { @advance_round(now) } else { @advance_lobby(now) }
}

// Whether the notices are just the next reminder, if that's due, and `left` has the rest.
spec fn only_reminds(
  reminders: [Reminder],
  now: MonotonicTime,
  notices: [Notice],
  left: [Reminder],
) -> Bool {
  if reminders.first() is some(next) and next.due <= now {
    notices == [:to_all(next.text)] and left == reminders[1..]
  } else {
    notices.is_empty() and left == reminders
  }
}

// Takes a player's answer, or with none, their pass, and returns the reply. The others aren't told
// who is done: if a round went on after they all were, they'd know that it was waiting on a
// question.
fn Game.play(edit self, name: Str, typed: Str?, now: MonotonicTime) -> Text {
  claim identical(self, Game { ..old self, phase: @phase })
  claim if old @phase is :playing(before) and (old self).seat_of(name) is some(own) {
    @phase is :playing(after) and after.differs_only_at(own, before)
  } else {
    identical(@phase, old @phase)
  }

  // A word that's typed in time becomes its author's answer if it's clear. If it's unclear, any
  // earlier answer stands, and the round waits.
  claim if old @phase is :playing(before)
      and (old self).seat_of(name) is some(own)
      and typed is some(word)
      and unicode.trim(word).to_int() is none
      and now < before.time_up {
    @phase is :playing(after)
      and match lookup.interpret(before.tree, before.challenge, lookup.closest(before.tree, word)) {
        :clear(term) => after.answer_at(own) == term
        :unclear(_) => after.answer_at(own) == before.answer_at(own) and not after.is_settled(own)
        :refused(_) => after.answer_at(own) == before.answer_at(own)
      }
  }

  // Once the time is up, an answer stands unless its author picks a thing that they were offered.
  claim if old @phase is :playing(before)
      and (old self).seat_of(name) is some(own)
      and before.answer_at(own) is some(earlier)
      and now >= before.time_up {
    @phase is :playing(after)
      and after.answer_at(own) is some(term)
      and (term == earlier or (typed is not none and before.offers(own, term.node)))
  }

  :playing(seat) = @player(name).status else return "You aren't in a round. /help says how to play."
  receipt = match typed {
    some(text) => @round().submit(seat, text, now)
    none => @round().pass(seat, now)
  }

  wording.receipt(@tree, @round().challenge, receipt)
}

fn reminders_for(round_time: Duration, start: MonotonicTime) -> List<Reminder> {
  time_up = start + round_time
  [
    Reminder { due: time_up - warning_time, text: wording.time_warning(warning_time) },
    Reminder { due: time_up, text: wording.overtime_warning() },
  ].filter(reminder => reminder.due > start)
}

fn Game.advance_round(edit self, now: MonotonicTime) -> List<Notice> {
  // At the reveal, everyone is sent the verdicts on the round's own answers, and each score goes up
  // by just what those earned.
  claim if old @phase is :playing(round) and round.disclose(now) is some(entries) {
    @phase is :gathering
      and result.first() is some(:to_all(text))
      and text.ends_with("{wording.results(@tree, round.challenge.branch, entries)}\n")
  }

  claim if old @phase is :playing(round) and round.disclose(now) is some(entries) {
    if points_by_seat(@tree, entries) returns by_seat {
      every player in @players {
        number_for(@scores, player.name)
          == number_for(old @scores, player.name) + earned(entries, by_seat, player.name)
      }
    }
  }

  claim if old @mode is not :in_match(_) { identical(@mode, old @mode) }
  claim if old @mode is :in_match(before) and @mode is :in_match(after) and @phase is :gathering {
    after.has_schedule_of(before)
      and after.played == before.played + 1
      and after.played < after.rounds
  }

  // In a match, they're then sent its standings, and after its last round, its result.
  claim if old @phase is :playing(round)
      and round.disclose(now) is some(entries)
      and old @mode is :in_match(before) {
    after = before.after_round(entries, points_by_seat(@tree, entries), now)
    result.last() is some(:to_all(text))
      and if after.played < after.rounds {
        @mode is :in_match(contest)
          and identical(contest, after)
          and text.starts_with(wording.standings(after, names_of(@players)))
      } else {
        @mode is :ordinary and text.starts_with(wording.conclusion(after, names_of(@players)))
      }
  }

  claim if old @phase is :playing(round) and round.disclose(now) is none {
    identical(self, Game { ..old self, reminders: @reminders })
  }

  if @round().disclose(now) is some(entries) { return @finish_round(entries, now) }

  is_due = @reminders.first() is some(reminder) and reminder.due <= now
  if is_due { [:to_all(@reminders.remove(0).text)] } else { [] }
}

fn Game.finish_round(edit self, entries: [Entry], now: MonotonicTime) -> List<Notice> {
  proved require are_distinct(entries.map(entry => entry.name))
  claim if points_by_seat(@tree, entries) returns by_seat {
    every player in @players {
      number_for(@scores, player.name)
        == number_for(old @scores, player.name) + earned(entries, by_seat, player.name)
    }
  }

  results = wording.results_with_heading(@tree, @round().challenge.branch, entries)
  for edit player in @players { player.status = :watching }
  @phase = :gathering
  points = points_by_seat(@tree, entries)
  award_points(edit @scores, entries, points)
  connected = names_of(@players)
  forgetting.after_scoring(edit @scores, edit @choices, connected)

  scores =
    @mode.count_round(entries, points, connected, now) else wording.running_scores(@score_lines())
  [:to_all(results), :to_all(wording.with_call_to_play(scores))]
}

fn names_of(players: [Player]) -> List<Text> { players.map(player => player.name) }

fn points_by_seat(tree: Tree, entries: [Entry]) -> List<Size> {
  claim result.size == entries.size
  claim every seat, points in result { points == scoring.points(tree, things_named(entries), seat) }

  answers = things_named(entries)
  List.filled_by(entries.size, seat => scoring.points(tree, answers, seat))
}
