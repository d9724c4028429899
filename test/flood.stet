// Runs the built server on real sockets, where strangers flood a player who reads slowly.
import exec
import net
import settings
import tasks
import ./support { join, read_until, start_server }

// Every name has the letters A and B and starts with A, so any round allows every thing.
const outline = "abab\n abb\n  ab1\n  ab2\n aab\n  ab3\n  ab4"

pub type Flood = partner_requests | visitors

// slow/flood.stet keeps the visitors coming for a minute.
fn main() {
  withstand(:partner_requests, 8s, bytes_a_second: 1_000_000)
  withstand(:visitors, 15s, bytes_a_second: 100_000)
}

pub fn withstand(flood: Flood, length: Duration, bytes_a_second: Int) {
  port = settings.port("PORT") else panic("PORT isn't set")
  server = start_server(port, outline)
  (ann, bo, cy) = (join(port, "ann"), join(port, "bo"), join(port, "cy"))
  ann.add("/partner bo\n/ready\n".bytes)
  bo.add("/partner ann\n/ready\n".bytes)
  cy.add("/ready\n".bytes)
  for (client, thing) in [(ann.id(), "ab1"), (bo.id(), "ab2")] {
    _ = read_until(client, "Your partner is")
    client.add("{thing}\n".bytes)
    _ = read_until(client, "Your answer is")
  }

  (heard_by_ann, heard_by_bo, _, _) = tasks.all(
    () => read_until(ann, "for the next round", bytes_a_second),
    () => read_until(bo, "for the next round"),
    () => read_until(cy, "for the next round"),
    () => {
      _ = tasks.within(length, () => pester(port, flood) catch e {
        if not tasks.is_canceled() { panic("a stranger was cut off: {e}") }
      })

      thief = net.connect("127.0.0.1", port)
      thief.add("ann\n".bytes)
      _ = read_until(thief, "That name is taken.")
      ann.add("/dance\n".bytes)
      _ = tasks.sleep(1s)
      cy.add("ab3\n".bytes)
    },
  )

  if heard_by_bo.contains("ann left.") { panic("ann was disconnected") }
  for wanted in ["That isn't a command.", "ab1  <- ann", "alone in abb. 3 points each!"] {
    if not heard_by_ann.contains(wanted) { panic("ann wasn't sent {wanted}") }
  }

  _ = exec.stop(server, :term, 10s)
}

// Goes on until it's canceled.
fn pester(port: net.Port, flood: Flood) {
  match flood {
    :partner_requests => {
      pest = join(port, "w".repeat(20))
      lines = "/partner ann\n/partner\n".repeat(500) + "/dance\n"
      loop {
        pest.add(lines.bytes)
        _ = read_until(pest, "That isn't a command.")
      }
    }
    :visitors => _ = tasks.map_index(8, number => {
      loop {
        visitor = net.connect("127.0.0.1", port)
        visitor.add("{"w".repeat(19)}{number}\n/quit\n".bytes)
        while visitor.next() is not none {}
        net.reset(visitor)  // Otherwise the machine could run out of ports.
      }
    })
  }
}
