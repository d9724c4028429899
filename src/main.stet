import cli
import io
import net
import tasks
import server/config
import server/listener
import ./game { Game }
import ./hub { SharedHub }
import ./talk
import ./tree { Tree }
import ./tree_file

// Hosts a game of Close Cousins for players with a line-by-line client, such as nc.
data Options is cli.Cli {
  listen: net.Address,         // where players connect
  tree: cli.File?,             // an outline of categories, in place of the built-in foods
  seconds: RoundSeconds = 90,  // how long the players have to answer
}

type RoundSeconds = Int where 1 <= it <= 86_400

// The exit code is 2 for a bad option or outline, and 1 for any other failure, such as a tree file
// that's missing, too large or not UTF-8.
fn main() {
  Options { listen: address, tree: file, seconds } = cli.read<Options>("close-cousins")
  seed = Random.bytes(8).load_le64(0)
  game = Game.new(read_tree(file?.path()), Duration.from_seconds(seconds), seed)
    else fail config.invalid(
      "--tree",
      "it needs a category with two things in it and a third outside it",
    )
  with SharedHub = hub.new(game) {
    has_listened = listener.serve(
      address.host,
      address.port,
      talk.options,
      port => Console.line("listening on {address.line_with_port(port)}"),
      talk.handle_connection,
      talk.send_goodbye,
      background: hub.keep_time,
    )
    if not has_listened { tasks.quit(1) }
  }
}

fn read_tree(file: Path?) -> Tree {
  outline: Text = match file {
    some(path) => io.read_text(path, tree_file.max_file_size)
    none => tree_file.built_in
  }

  tree_file.parse(outline) catch e {
    fail config.invalid("--tree", "line {e.line_number}: {e.problem.message}")
  }
}
