import ./samples { pantry }

test "one long notice doesn't disconnect a player who has kept up" {
  var hub = Hub { game: Game.new(pantry(), 60s, 1) else panic("no game") }, tx = Tx.for_test()
  hub.outboxes.put("ann", Outbox {})
  hub.deliver(edit tx, [:to("ann", "x".repeat(2 << 20)), :to("bo", "secret"), :to_all("next")])
  expect hub.outboxes.at("ann").text.ends_with("x\nnext\n")
}

test "a player may fall 1 MiB behind, and past that gets one last line" {
  var hub = Hub { game: Game.new(pantry(), 60s, 1) else panic("no game") }, tx = Tx.for_test()
  hub.outboxes.put("ann", Outbox { text: "x".repeat(1 << 20) })
  for text in ["one", "two", "three"] { hub.deliver(edit tx, [:to_all(text)]) }
  outbox = hub.outboxes.at("ann")
  expect outbox.is_last and outbox.text.ends_with("xone\nYou fell too far behind.\n")
}
