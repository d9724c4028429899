import ./samples { pantry }

test "one long notice doesn't disconnect a player who has kept up" {
  var hub = Hub { game: Game.new(pantry(), 60s, 1) else panic("no game") }, tx = Tx.for_test()
  hub.outboxes.put("ann", Outbox {})
  hub.deliver(edit tx, [:to("ann", "x".repeat(2 << 20)), :to("bo", "secret"), :to_all("next")])
  expect hub.outboxes.at("ann").text.ends_with("x\nnext\n")
}
