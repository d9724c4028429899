// Starts the built server and talks to it, for the scripts in this folder and in slow/.
import exec
import io
import net
import tasks

// Returns as soon as the process has started, since it may refuse the tree.
pub fn launch_server(port: net.Port, outline: Str) -> exec.Child {
  io.save("tree.txt", outline)
  program = Env.get("PROGRAM") else panic("PROGRAM isn't set")
  command = exec.any_program(program, ["--listen", "127.0.0.1:{port}", "--tree", "tree.txt"])
  :started(server) = exec.start(command, exec.Start { output: :pipe, error: :inherit })
    else panic("the server didn't start")
  server
}

// Returns once the server is listening.
pub fn start_server(port: net.Port, outline: Str) -> exec.Child {
  server = launch_server(port, outline)
  if Exec.stream(server, :output)?.next() is none { panic("the server didn't start") }
  server
}

pub fn join(port: net.Port, name: Str) -> net.Conn {
  client = net.connect("127.0.0.1", port)
  client.add("{name}\n".bytes)
  _ = read_until(client, "{name} joined.")
  client
}

// Returns all that was read, which may go on past `wanted`.
pub fn read_until(client: net.Conn, wanted: Str, bytes_a_second: Int? = none) -> Text {
  var received = List<u8>()
  loop {
    piece = client.next() else panic("the server never sent {wanted}")
    received.extend(piece)
    if received.last_items(piece.size + wanted.size).contains(wanted) {
      return received.utf8_lossy()
    }

    if bytes_a_second is some(speed) { _ = tasks.sleep(1s * piece.size / speed) }
  }
}
