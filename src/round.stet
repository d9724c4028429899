// One round's secret answers. They leave this module only in a Receipt for the connection that gave
// them, and through `disclose` once the round is over.
import unicode
import ./challenge { Challenge }
import ./lookup { Reading }
import ./player_name { is_same_name, key_of }
import ./tree { Node, Term, Tree }

// How long after the time is up the reveal waits for a player to say what they meant.
pub const overtime = 20s

data Seat {
  name: Text,
  answer: Term? = none,
  is_done: Bool = false,  // Whether they've answered or passed.
  is_away: Bool = false,

  // Whether the answer, and whether there is one, is kept even from the seat's own player. Leaving
  // hides it, since anyone can then take the seat by giving its name. It's hidden until that player
  // replaces it.
  is_hidden: Bool = false,

  // What the player has been asked to choose from, if anything. It's frozen because it can be long,
  // and every change to the game copies the seats.
  options: Frozen<List<Term>> = Frozen.of([]),
}

// Gives the seat its player's own answer, or with none their pass, in place of all that it held.
fn Seat.replace_answer(edit self, take answer: Term?) {
  self = Seat { name: @name, answer, is_done: true }
}

fn Seat.drop_question(edit self) { @options = Frozen.of([]) }

fn Seat.known_answer(self) -> KnownAnswer {
  if @is_hidden { return :hidden }
  if @answer is some(term) { :answer(term) } else { :no_answer }
}

pub type Round {
  pub readonly tree: Frozen<Tree>,
  pub readonly challenge: Challenge,
  pub readonly time_up: MonotonicTime,
  seats: List<Seat>,
}
  claim every seat in @seats {
    if seat.answer is some(term) { @challenge.allows(@tree, term) }
  }
  claim every seat in @seats {
    every term in seat.options { @challenge.allows(@tree, term) }
  }

// What a seat's player may be told of its answer.
pub type KnownAnswer = hidden | no_answer | answer(Term)

pub type Receipt =
  | read(Reading)
  | passed
  | passed_late(KnownAnswer)
  | no_such_option
  | choose_now
  | too_late

pub data Entry { name: Text, answer: Term? }

pub fn things_named(entries: [Entry]) -> List<Node?> {
  claim result.size == entries.size
  claim every seat, entry in entries { result[seat] == entry.answer?.node }

  entries.map(entry => entry.answer?.node)
}

pub fn Round.new(
  take tree: Frozen<Tree>,
  challenge: Challenge,
  names: [Text],
  time_up: MonotonicTime,
) -> Round {
  claim identical(result.tree, tree) and result.challenge == challenge and result.time_up == time_up
  claim result.seats.size == names.size
  claim every index, seat in result.seats {
    seat.name == names[index]
      and seat.answer is none
      and not seat.is_done
      and not seat.is_away
      and seat.options.is_empty()
  }

  Round { tree, challenge, time_up, seats: names.map(name => Seat { name }) }
}

// Whether two rounds are the same, apart from what one seat's player has done.
pub spec fn Round.differs_only_at(self, seat: Int, other: Round) -> Bool {
  identical(@tree, other.tree)
    and @challenge == other.challenge
    and @time_up == other.time_up
    and @seats.size == other.seats.size
    and every index, mine in @seats {
      if index == seat { mine.name == other.seats[index].name } else { mine == other.seats[index] }
    }
}

// Whether a seat is the same in two rounds, in all that its player can find out. That leaves out
// whether it's done, and an answer that's hidden.
pub spec fn Round.looks_alike_from(self, seat: Int, other: Round) -> Bool {
  @seats.get(seat) is some(mine)
    and other.seats.get(seat) is some(theirs)
    and mine.options.value == theirs.options.value
    and mine.is_hidden == theirs.is_hidden
    and (mine.is_hidden or mine.answer == theirs.answer)
}

pub spec fn Round.names(self) -> [Text] { @seats.map(seat => seat.name) }

// The names on the seats, as they were spelled when the round began.
pub fn Round.lineup(self) -> List<Text> {
  claim result == @names()

  @seats.map(seat => seat.name)
}

pub spec fn Round.seat_named(self, name: Str) -> Int? {
  @names().find_where(other => is_same_name(other, name))
}

pub spec fn Round.is_away(self, seat: Int) -> Bool {
  @seats.get(seat) is some(found) and found.is_away
}

pub spec fn Round.answer_at(self, seat: Int) -> Term? { (try @seats.get(seat)).answer }

pub spec fn Round.offers(self, seat: Int, thing: Int) -> Bool {
  @seats.get(seat) is some(found) and any option in found.options { option.node == thing }
}

// Whether the round has a seat, and isn't waiting for it.
pub spec fn Round.is_settled(self, seat: Int) -> Bool {
  @seats.get(seat) is some(found) and (found.is_done or found.is_away) and found.options.is_empty()
}

// Takes a thing's name, or the number of an option. Any earlier answer stands until a new one is
// clear.
pub fn Round.submit(edit self, seat: Size, typed: Str, now: MonotonicTime) -> Receipt {
  require seat < @seats.size
  claim @differs_only_at(seat, old self)
  claim result == (old self).consider((old @seats)[seat].options, typed, now)
  claim match result {
    :read(:clear(term)) =>
      @seats[seat].answer == term and @is_settled(seat) and not @seats[seat].is_hidden
    :read(:unclear(options)) => now < @time_up
      and @seats[seat].options.value == options
      and @seats[seat] == Seat { ..(old @seats)[seat], options: @seats[seat].options }
    else => @seats[seat] == (old @seats)[seat]
  }

  receipt = @consider(@seats[seat].options, typed, now)
  if receipt is :read(:clear(term)) {
    @seats[seat].replace_answer(term)
  } else if receipt is :read(:unclear(options)) {
    @seats[seat].options = Frozen.of(options)
  }

  receipt
}

fn Round.consider(self, options: [Term], typed: Str, now: MonotonicTime) -> Receipt {
  spec choice = unicode.trim(typed).to_int()
  spec meant = lookup.interpret(@tree, @challenge, lookup.closest(@tree, typed))

  // An option's number picks it. Anything else is looked up, and taken or put back if there's time.
  claim if choice is some(n) and 1 <= n <= options.size {
    result == :read(:clear(options[n - 1]))
  } else if result is :read(found) {
    found == meant
  } else {
    now >= @time_up or meant is :refused(_)
  }

  // After the time is up, a player can only take one of the things that they were offered.
  claim if now >= @time_up and result is :read(found) {
    found is :clear(term) and options.any(option => option.node == term.node)
  }

  is_late = now >= @time_up
  if is_late and options.is_empty() { return :too_late }
  number = unicode.trim(typed).to_int()
  if number is some(n) and 1 <= n <= options.size { return :read(:clear(options[n - 1])) }

  reading = lookup.interpret(@tree, @challenge, lookup.closest(@tree, typed))
  if is_late {
    is_an_option = reading is :clear(term) and options.any(option => option.node == term.node)
    if not is_an_option { return :choose_now }
  }

  // A number may also be the name of a thing.
  if number is not none and reading is :refused(:unknown) {
    :no_such_option
  } else {
    :read(reading)
  }
}

// Before the time is up, a pass withdraws any answer. After that, it only drops a question.
pub fn Round.pass(edit self, seat: Size, now: MonotonicTime) -> Receipt {
  require seat < @seats.size
  spec before = (old @seats)[seat]
  claim @differs_only_at(seat, old self)
  claim if now < @time_up {
    result is :passed
      and @seats[seat].answer is none
      and @is_settled(seat)
      and not @seats[seat].is_hidden
  } else if before.options.is_empty() {
    result is :too_late and @seats[seat] == before
  } else {
    @seats[seat].answer == before.answer
      and @is_settled(seat)
      and @seats[seat].is_hidden == before.is_hidden
      and result is :passed_late(known)
      and match known {
        :hidden => before.is_hidden
        :no_answer => not before.is_hidden and before.answer is none
        :answer(term) => not before.is_hidden and before.answer == term
      }
  }

  edit own = @seats[seat]
  if now < @time_up {
    own.replace_answer(none)
    return :passed
  }

  if own.options.is_empty() { return :too_late }
  own.drop_question()
  own.is_done = true
  :passed_late(own.known_answer())
}

// Stops waiting for a player who has left. Any answer stands, since their partner relies on it.
pub fn Round.abandon(edit self, seat: Size) {
  require seat < @seats.size
  claim @has_abandoned(seat, old self)

  @seats[seat].drop_question()
  @seats[seat].is_away = true
  @seats[seat].is_hidden = true
}

pub spec fn Round.has_abandoned(self, seat: Int, before: Round) -> Bool {
  @differs_only_at(seat, before)
    and @is_settled(seat)
    and @is_away(seat)
    and @seats[seat].answer == before.seats[seat].answer
    and @seats[seat].is_done == before.seats[seat].is_done
    and @seats[seat].is_hidden
}

// Gives a player who is back in time the seat with their name, and returns it. Unless they had
// answered or passed, the round waits for them again.
pub fn Round.reclaim(edit self, name: Str, now: MonotonicTime) -> Size? {
  claim result == if now < @time_up { (old self).seat_named(name) } else { none }
  claim if result is some(own) { @has_reclaimed(own, old self) } else { identical(self, old self) }

  if now >= @time_up { return none }
  key = key_of(name)
  own = try @seats.find_where(seat => key_of(seat.name) == key)
  @seats[own].is_away = false
  own
}

pub spec fn Round.has_reclaimed(self, seat: Int, before: Round) -> Bool {
  @differs_only_at(seat, before)
    and before.seats.get(seat) is some(was)
    and @seats[seat] == Seat { ..was, is_away: false }
}

// When the round ends, unless everyone is done before that.
pub fn Round.deadline(self) -> MonotonicTime {
  if @seats.all(seat => seat.options.is_empty()) { @time_up } else { @time_up + overtime }
}

// Whether someone still has time to answer, or to say what they meant.
pub spec fn Round.is_waiting(self, now: MonotonicTime) -> Bool {
  any seat in @seats {
    (not seat.is_done and not seat.is_away and now < @time_up)
      or (not seat.options.is_empty() and now < @time_up + 20s)
  }
}

// Returns every seat's answer, or none if the round isn't over.
pub fn Round.disclose(self, now: MonotonicTime) -> List<Entry>? {
  // Nothing is revealed while someone still has time to answer, or to say what they meant.
  claim if result is not none {
    every seat in @seats {
      (seat.is_done or seat.is_away or now >= @time_up)
        and (seat.options.is_empty() or now >= @time_up + 20s)
    }
  }

  // Nobody can put the reveal off for longer.
  claim if now >= @time_up + 20s { result is not none }

  // Only an open question puts it off at all, once everyone is done or away, or the time is up.
  claim if @seats.all(
    seat => seat.options.is_empty() and (seat.is_done or seat.is_away or now >= @time_up)
  ) {
    result is not none
  }

  // Each seat gets its own name and its own answer.
  claim if result is some(entries) {
    entries.size == @seats.size and every index, entry in entries {
      entry.name == @seats[index].name and entry.answer == @seats[index].answer
    }
  }

  is_settled = @seats.all(seat => (seat.is_done or seat.is_away) and seat.options.is_empty())
  if not is_settled and now < @deadline() { return none }
  @seats.map(seat => Entry { name: seat.name, answer: seat.answer })
}
