import ./notice { tell, tell_all }
import ./samples { pantry }
import ./steps { Step, picked, some_names }

fn new_game() -> Game { Game.new(pantry(), 60s, 1) else panic("no game") }

test "one long notice doesn't disconnect a player who has kept up" {
  var hub = Hub { game: new_game() }, tx = Tx.for_test()
  hub.outboxes.put("ann", Outbox {})
  hub.deliver(edit tx, [tell("ann", "x".repeat(2 << 20)), tell("bo", "secret"), tell_all("next")])
  expect hub.outboxes.at("ann").text.ends_with("x\nnext\n")
}

test "a watcher may fall 1 MiB behind, and past that gets one last event" {
  var hub = Hub { game: new_game() }, tx = Tx.for_test()
  _ = hub.game.join("ann", Clock.monotonic())
  hub.outboxes.put("ann", Outbox { text: "x".repeat(1 << 20) })
  for text in ["one", "two", "three"] { hub.deliver(edit tx, [tell_all(text)]) }
  outbox = hub.outboxes.at("ann")
  expect outbox.is_last and outbox.text.ends_with("xone\ntwo\nYou fell too far behind.\n")
}

test "a watcher who has been cut off can't get ready" {
  with SharedHub = new(new_game()) {
    ann = join("ann")
    shared_state.change(SharedHub, (hub, _) => hub.outboxes.put("ann", Outbox { is_last: true }))
    ann.submit(:ready)
    expect shared_state.read(SharedHub, hub => hub.game.status("ann")) is :watching
  }
}

test "news keeps its place, unless 256 KiB of it is waiting or that much is on the way" {
  var hub = Hub { game: new_game() }, tx = Tx.for_test()
  waiting = "x".repeat(256 << 10)
  hub.outboxes.put("ann", Outbox { news: waiting })
  for notice in [
    tell_all("1").as_news(),
    tell("ann", "2").as_news(),
    tell_all("3"),
    tell_all("4").as_news(),
  ] {
    hub.deliver(edit tx, [notice])
  }

  var outbox = copy hub.outboxes.at("ann")
  outbox.drop_news_if_lagging(256 << 10)
  expect outbox.into_text() == "{waiting}1\n3\n4\n"
  outbox.drop_news_if_lagging((256 << 10) + 1)
  expect outbox.into_text() == "{waiting}1\n3\n"
}

const some_lines: List<Text> = [
  "/ready", "/match 2", "/partner", "/partner ann", "/partner bo", "/who", "lime", "/pass",
]

// The members are in the order of `some_names`. Ann never leaves.
fn take_step(edit members: List<Member?>, step: Step) {
  match step {
    :come_or_go(0) => {}
    :come_or_go(who) => members[who] = if members[who] is none {
      join(some_names[who])
    } else {
      none
    }
    :type_line(who, pick) => {
      :command(order) = command.parse(picked(some_lines, pick)) else panic("not a command")
      if members[who] is some(member) { member.submit(order) }
    }
    :all_ready | :all_pass => for member in members[1..] {
      if member is some(other) {
        other.submit(if step is :all_ready { :ready } else { :pass })
      }
    }
    :wait(seconds) => _ = tasks.within(Duration.from_seconds(seconds % 64), keep_time)
  }
}

// Ann gets ready, and stays this far behind. Returns what each step adds to her outbox, as far as
// the reveal, and fails if she's disconnected before that.
fn sent_to_ann(steps: [Step], backlog: Size) -> List<Text> {
  with SharedHub = new(new_game()) {
    var members: List<Member?> = some_names.map(name => some(join(name))), sent = List<Text>()
    take_step(edit members, :type_line(0, 0))
    for step in steps {
      behind = Outbox { text: " ".repeat(backlog), news: " ".repeat(backlog) }
      shared_state.change(SharedHub, (hub, _) => hub.outboxes.put("ann", behind))
      take_step(edit members, step)
      outbox = shared_state.read(SharedHub, hub => copy hub.outboxes.at("ann"))
      added: Text = outbox.into_text()[2 * backlog..]
      sent.push(added)
      if added.contains("=== The family tree ===") { break }
      expect not outbox.is_last
    }

    sent
  }
}

fn is_of_comings_or_partners(line: Str) -> Bool {
  [
    " joined.", " left.", " is back in", " wants to be", " no longer", " are partners",
    " have chosen",
  ].any(words => line.contains(words) and not line.contains("seconds left"))
}

test "however far behind she is, a player keeps her place, and gets her replies and her round" (
  before: List<Step>,
  during: List<Step>,
) {
  steps = before + [Step.all_ready] + during + [Step.wait(63), Step.wait(63)]
  in_full = sent_to_ann(steps, 0)
  when_behind = sent_to_ann(steps, (1 << 20) + 1)
  expect when_behind.size == in_full.size

  var is_in_round = false
  for index, text in in_full {
    if steps[index] is :type_line(0, _) {
      expect when_behind[index] == text
    } else if text.lines().all(line => is_of_comings_or_partners(line)) {
      expect when_behind[index].is_empty()
    }

    for line in text.lines() {
      if line.starts_with("=== Round") { is_in_round = true }
      if is_in_round and not is_of_comings_or_partners(line) {
        expect when_behind[index].lines().has(line)
      }
    }
  }
}
