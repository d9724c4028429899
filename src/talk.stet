// Handles one connection: it asks for a name, and then relays lines to and from the game.
import net
import tasks
import unicode
import server/listener
import ./command
import ./hub { Member }

const max_line_size = 512
const max_name_tries = 5

pub const options: listener.Options = listener.Options {
  shutdown_timeout: 4s,
  limits: tasks.Limits { cpu: :per_slice(10s), memory: 256 << 20 },
  files_per_connection: 0,
  memory_per_connection: 2 << 20,
}

pub fn handle_connection(edit connection: listener.Connection) {
  connection.send("Welcome to Close Cousins.\n")
  member = admit(edit connection) else return connection.send("Goodbye.\n")
  connection.idle_timeout = forever  // A player may only watch. TCP keepalive drops a dead one.
  loop {
    var outbox = member.take_outbox()
    outbox.drop_news_if_lagging(Net.unacked_bytes(connection.socket))
    is_last = outbox.is_last
    connection.send(outbox.into_text())
    if is_last { return }

    connection.mark_idle()
    line = connection.read_line_or(
      max_line_size,
      member.output_signal(),
      () => member.has_output(),
    ) catch :too_long {
      connection.send("That line is too long.\n")
      connection.skip_line()
      continue
    }

    match command.parse(line else continue) {
      :blank => {}
      :unreadable => connection.send("That line isn't UTF-8 text.\n")
      :quit => return connection.send("Goodbye.\n")
      :command(order) => member.submit(order)
    }
  }
}

// Asks for a name until the game accepts one. Returns none if the client runs out of tries.
fn admit(edit connection: listener.Connection) -> Member? {
  for _ in 0..max_name_tries {
    connection.send("What's your name?\n")
    connection.mark_idle()
    line = connection.read_line(max_line_size).utf8_lossy()
    return hub.join(unicode.nfc(unicode.trim(line))) catch refusal {
      connection.send("{refusal.message}\n")
      continue
    }
  }

  none
}

// The listener calls this whenever a connection ends, unless handle_connection returned normally.
pub fn send_goodbye(socket: net.Conn, reason: listener.EndReason) {
  match reason {
    :full => _ = Net.write(socket, "The server is full.\n")
    :draining => _ = Net.write(socket, "The server is shutting down.\n")
    :idle => _ = Net.write(socket, "You took too long. Goodbye.\n")
    :too_long => _ = Net.write(socket, "That line is too long. Goodbye.\n")
    :stopped(_) | :closed | :aborted => {}
  }
}
