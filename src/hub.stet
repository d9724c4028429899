// What the connections share: the game, and an outbox for each player. Only a player's own task
// writes to their socket, so a slow reader delays nobody else.
import shared_state { SharedState, Table, Tx, Visitor }
import tasks
import ./command { Command }
import ./game { Game, JoinRefusal }
import ./notice { Notice }
import ./outbox { Mail, Outbox }

const output_added = tasks.Notify.new()
const game_changed = tasks.Notify.new()

pub shared port SharedHub = SharedState<Hub>
pub type Hub { game: Game, outboxes: Table<Text, Outbox> = Table() }

fn Hub.visit_tables(edit self, edit visitor: Visitor) { @outboxes.visit(edit visitor) }

pub fn new(take game: Game) -> SharedState<Hub> { shared_state.new(Hub { game }, Hub.visit_tables) }

// The notices of one event go in together, so a long one doesn't count as a backlog for the next.
fn Hub.deliver(edit self, edit tx: Tx, notices: [Notice], author: Str? = none) {
  tx.wake_all(game_changed)
  for name in @outboxes.keys() {
    text = text_for(name, notices)
    if text.is_empty() { continue }
    mail = mail_for(name, notices, author)
    handling = @outboxes.at(name).handling(mail, () => @game.status(name)) else continue
    @outboxes.at_to_edit(name).accept(text, handling)
    tx.wake_all(output_added.derive_from_text(name))
  }
}

fn mail_for(name: Str, notices: [Notice], author: Str?) -> Mail {
  if name == author { return :own }
  if notices.all(notice => notice.is_news or not notice.is_for(name)) { :news } else { :other }
}

spec fn lines_for(name: Str, notices: [Notice]) -> [u8] {
  notices.flat_map(notice => match notice.audience {
    :player(receiver) if receiver != name => []
    else => "{notice.text}\n".bytes
  })
}

fn text_for(name: Str, notices: [Notice]) -> Text {
  // It has each notice that's for this player or for everyone, in order, and no other.
  claim result == lines_for(name, notices)

  var lines = ""
  for notice in notices {
    if notice.is_for(name) { lines.add("{notice.text}\n") }
  }

  lines
}

// Moves the game on at each of its deadlines, until the task is canceled.
pub fn keep_time() {
  while not tasks.is_canceled() {
    due = alarm()
    timeout = if due is some(time) { time - Clock.monotonic() } else { forever }
    if game_changed.wait_until(timeout, () => alarm() != due) { continue }
    shared_state.change(SharedHub, (hub, tx) => {
      notices = hub.game.advance(Clock.monotonic())
      hub.deliver(edit tx, notices)
    })
  }
}

fn alarm() -> MonotonicTime? { shared_state.read(SharedHub, hub => hub.game.alarm()) }

// However a connection ends, its Member is dropped, and the player leaves the game.
pub unique type Member { name: Text } cleanup leave(name)

pub fn join(name: Str) -> Member fails JoinRefusal {
  shared_state.change(SharedHub, (hub, tx) => {
    notices = hub.game.join(name, Clock.monotonic())
    hub.outboxes.put(name, Outbox {})
    hub.deliver(edit tx, notices, name)
  })

  Member { name }
}

fn leave(name: Str) {
  shared_state.change(SharedHub, (hub, tx) => {
    hub.outboxes.remove(name)
    notices = hub.game.leave(name, Clock.monotonic())
    hub.deliver(edit tx, notices)
  })
}

pub fn Member.submit(self, order: Command) {
  shared_state.change(SharedHub, (hub, tx) => {
    // A watcher who has been cut off mustn't get ready for a round.
    if hub.outboxes.at(@name).is_last { return }
    notices = hub.game.obey(@name, order, Clock.monotonic())
    hub.deliver(edit tx, notices, @name)
  })
}

pub fn Member.take_outbox(self) -> Outbox {
  shared_state.change(
    SharedHub,
    (hub, _) => replace(edit hub.outboxes.at_to_edit(@name), Outbox {}),
  )
}

pub fn Member.has_output(self) -> Bool {
  shared_state.read(SharedHub, hub => hub.outboxes.at(@name) != Outbox {})
}

pub fn Member.output_signal(self) -> tasks.Notify { output_added.derive_from_text(@name) }
