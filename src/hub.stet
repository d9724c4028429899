// What the connections share: the game, and an outbox for each player. Only a player's own task
// writes to their socket, so a slow reader delays nobody else.
import shared_state { SharedState, Table, Tx, Visitor }
import tasks
import ./command { Command }
import ./game { Game, JoinRefusal }
import ./notice { Notice }

// A watcher with more bytes than this unread is disconnected. The largest family tree fits in it.
const max_backlog = 1 << 20

// News is left out for a player with more bytes than this of it waiting, or of anything on the way.
// That takes under three seconds to read at 100 KB a second.
const max_lag = 256 << 10

const output_added = tasks.Notify.new()
const game_changed = tasks.Notify.new()

// What a player has yet to be sent: `text`, and then any news that has come since. If `is_last` is
// set, their connection ends after that.
pub data Outbox { text: Text = "", news: Text = "", is_last: Bool = false }

// A socket can hold megabytes. Filled with news, it would make a slow reader's round come too late.
pub fn Outbox.to_send(take self, bytes_on_the_way: Int) -> Text {
  if bytes_on_the_way > max_lag { take @text } else { take @text + @news }
}

pub shared port SharedHub = SharedState<Hub>
pub type Hub { game: Game, outboxes: Table<Text, Outbox> = Table() }

fn Hub.visit_tables(edit self, edit visitor: Visitor) { @outboxes.visit(edit visitor) }

pub fn new(take game: Game) -> SharedState<Hub> { shared_state.new(Hub { game }, Hub.visit_tables) }

// The notices of one event go in together, so a long one doesn't count as a backlog for the next.
// Its author gets all of theirs, since they can't cause another until they've taken their outbox.
fn Hub.deliver(edit self, edit tx: Tx, notices: [Notice], author: Str? = none) {
  tx.wake_all(game_changed)
  for name in @outboxes.keys() {
    text = text_for(name, notices)
    if text.is_empty() or @outboxes.at(name).is_last { continue }
    if name == author {
      @outboxes.at_to_edit(name).add(text)
    } else if is_only_news(name, notices) {
      if @outboxes.at(name).news.size > max_lag { continue }
      @outboxes.at_to_edit(name).news.add(text)
    } else if @outboxes.at(name).text.size <= max_backlog {
      @outboxes.at_to_edit(name).add(text)
    } else {
      match @game.status(name) {
        // A round has only so much to say, apart from news.
        :playing(_) => @outboxes.at_to_edit(name).add(text)

        // If they were cut off now, their connection could end after their round had begun.
        :ready => continue

        // The text may be the reveal of a round that they've just played in.
        :watching => {
          edit outbox = @outboxes.at_to_edit(name)
          outbox.add("{text}You fell too far behind.\n")
          outbox.is_last = true
        }
      }
    }

    tx.wake_all(output_added.derive_from_text(name))
  }
}

fn Outbox.add(edit self, text: Str) {
  @text.add(replace(edit @news, ""))
  @text.add(text)
}

fn is_only_news(name: Str, notices: [Notice]) -> Bool {
  notices.all(notice => notice.is_news or not notice.is_for(name))
}

spec fn lines_for(name: Str, notices: [Notice]) -> [u8] {
  notices.flat_map(notice => match notice.audience {
    :player(receiver) if receiver != name => []
    else => "{notice.text}\n".bytes
  })
}

fn text_for(name: Str, notices: [Notice]) -> Text {
  // It has each notice that's for this player or for everyone, in order, and no other.
  claim result == lines_for(name, notices)

  var lines = ""
  for notice in notices {
    if notice.is_for(name) { lines.add("{notice.text}\n") }
  }

  lines
}

// Moves the game on at each of its deadlines, until the task is canceled.
pub fn keep_time() {
  while not tasks.is_canceled() {
    due = alarm()
    timeout = if due is some(time) { time - Clock.monotonic() } else { forever }
    if game_changed.wait_until(timeout, () => alarm() != due) { continue }
    shared_state.change(SharedHub, (hub, tx) => {
      notices = hub.game.advance(Clock.monotonic())
      hub.deliver(edit tx, notices)
    })
  }
}

fn alarm() -> MonotonicTime? { shared_state.read(SharedHub, hub => hub.game.alarm()) }

// However a connection ends, its Member is dropped, and the player leaves the game.
pub unique type Member { name: Text } cleanup leave(name)

pub fn join(name: Str) -> Member fails JoinRefusal {
  shared_state.change(SharedHub, (hub, tx) => {
    notices = hub.game.join(name, Clock.monotonic())
    hub.outboxes.put(name, Outbox {})
    hub.deliver(edit tx, notices, name)
  })

  Member { name }
}

fn leave(name: Str) {
  shared_state.change(SharedHub, (hub, tx) => {
    hub.outboxes.remove(name)
    notices = hub.game.leave(name, Clock.monotonic())
    hub.deliver(edit tx, notices)
  })
}

pub fn Member.submit(self, order: Command) {
  shared_state.change(SharedHub, (hub, tx) => {
    // A watcher who has been cut off mustn't get ready for a round.
    if hub.outboxes.at(@name).is_last { return }
    notices = hub.game.obey(@name, order, Clock.monotonic())
    hub.deliver(edit tx, notices, @name)
  })
}

pub fn Member.take_outbox(self) -> Outbox {
  shared_state.change(
    SharedHub,
    (hub, _) => replace(edit hub.outboxes.at_to_edit(@name), Outbox {}),
  )
}

pub fn Member.has_output(self) -> Bool {
  shared_state.read(SharedHub, hub => hub.outboxes.at(@name) != Outbox {})
}

pub fn Member.output_signal(self) -> tasks.Notify { output_added.derive_from_text(@name) }
