// Runs the built server on real sockets, with a full table.
import exec
import net
import settings
import unix

fn main() {
  program = Env.get("PROGRAM") else panic("PROGRAM isn't set")
  port = settings.port("PORT") else panic("PORT isn't set")
  command = exec.any_program(program, ["--listen", "127.0.0.1:{port}"])
  :started(server) = exec.start(command, exec.Start { output: :pipe, error: :inherit })
    else panic("the server didn't start")
  if Exec.stream(server, :output)?.next() is none { panic("the server didn't start") }

  var clients = List<net.Conn>()
  for number in 0..100 {
    client = net.connect("127.0.0.1", port)
    client.add("p{number}\n".bytes)
    _ = read_until(client, "p{number} joined.")
    clients.push(client)
  }

  latecomer = net.connect("127.0.0.1", port)
  latecomer.add("late\n".bytes)
  _ = read_until(latecomer, "The table is full.")

  // On Windows, :term is a kill.
  stopped = exec.stop(server, :term, 10s)
  if stopped is not :exited(0) and Process.system() is not :windows {
    panic("the server didn't stop cleanly")
  }
}

fn read_until(client: net.Conn, wanted: Str) -> Text {
  var received = List<u8>()
  while not received.contains(wanted) {
    received.extend(client.next() else panic("the server never sent {wanted}"))
  }

  received.utf8_lossy()
}
