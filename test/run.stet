// Runs the built server on real sockets, with a full table and a tree that's as large and as deep
// as the limits allow.
import exec
import net
import settings
import tasks
import unix
import ./support { join, launch_server, read_until, start_server }

const max_file_size = 1 << 20

fn main() {
  port = settings.port("PORT") else panic("PORT isn't set")
  for outline in ["foods\nstones", "foods\n lemon\n lime"] {
    if Exec.wait(launch_server(port, outline)) is not :exited(2) {
      panic("a bad tree was accepted")
    }
  }

  server = start_server(port, largest_outline())
  clients = play_at_a_full_table(port)
  play_longest_match(clients)

  // On Windows, :term is a kill.
  stopped = exec.stop(server, :term, 10s)
  if stopped is not :exited(0) and Process.system() is not :windows {
    panic("the server didn't stop cleanly")
  }
}

// The only letter is A, so any round allows every thing in its branch. The categories are nested,
// and the first hundred things are in the innermost, so they're in every branch.
fn largest_outline() -> Text {
  var outline = ""
  for level in 0..31 { outline.add("{" ".repeat(level)}aaaaaaaaaa{level}\n") }
  var number = 0
  while outline.size < max_file_size - 20 {
    outline.add("{" ".repeat(if number < 100 { 31 } else { 1 })}a{number}\n")
    number += 1
  }

  outline.pad_end(max_file_size)
}

fn play_at_a_full_table(port: net.Port) -> List<net.Conn> {
  var clients = List<net.Conn>()
  for number in 0..100 { clients.push(join(port, "p{number}")) }
  latecomer = net.connect("127.0.0.1", port)
  latecomer.add("late\n".bytes)
  _ = read_until(latecomer, "The table is full.")

  for client in clients { client.add("/ready\n".bytes) }
  for client in clients { _ = read_until(client, "Your partner is") }

  // The first stays, so that the round goes on while the rest leave and come back.
  for number in 1..100 {
    clients[number].add("/quit\n".bytes)
    _ = read_until(clients[0], "p{number} left.")
    clients[number] = net.connect("127.0.0.1", port)
    clients[number].add("P{number}\n".bytes)
    _ = read_until(clients[number], "Your partner is")
  }

  // A word that's like no other takes the longest search.
  for number, client in clients { client.add("/tree\nzzzzzzz\na{number}\n".bytes) }

  // They have to read together, since a client's next line waits until it has read its last reply.
  heard = tasks.map_index(clients.size, i => read_until(clients[i], "for the next round"))
  if heard.any(text => text.count("<- p") != 100) { panic("an answer was lost") }
  clients
}

fn play_longest_match(clients: [net.Conn]) {
  clients[0].add("/match\n".bytes)
  _ = read_until(clients[0], "proposes a match")
  partners = tasks.map_index(clients.size, i => play_match_rounds(clients[i]))
  if partners.any(names => names.size != 99) { panic("someone had a partner twice") }
}

// Passes in all 99 rounds, and returns the partners that the player had.
fn play_match_rounds(client: net.Conn) -> Set<Text> {
  var partners = Set<Text>()
  for round in 1..=99 {
    client.add("/ready\n".bytes)
    announcement = read_until(client, "Get close")
    role = announcement.cut_text("Your partner is ").1 else panic("no partner")
    partners.add(role.cut('.').0)
    client.add("/pass\n".bytes)
    _ = read_until(client, if round < 99 { "for the next round" } else { "nobody wins" })
  }

  partners
}
