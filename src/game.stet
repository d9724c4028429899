// The table that everyone plays at. Each method takes an event and returns what to tell whom.
import unicode
import ./command { Command }
import ./drawing
import ./spelling
import ./tree { Tree, root }

pub const max_players = 100
const max_name_length = 20

pub type Notice = to(name: Text, text: Text) | to_all(text: Text)

pub table JoinRefusal | message: Str {
  bad_name            | "A name is one word of up to 20 letters or digits."
  name_taken          | "That name is taken."
  table_full          | "The table is full."
}

data Player { name: Text }

pub type Game { tree: Frozen<Tree>, players: List<Player> = [] }

pub fn Game.new(take tree: Tree) -> Game { Game { tree: Frozen.of(tree) } }

// Everyone sees a name, so it mustn't be able to pass for a message or move a cursor.
fn is_valid_name(name: Str) -> Bool {
  1 <= name.char_count() <= max_name_length
    and name.char_list().all(c => unicode.is_letter(c) or c.is_digit())
}

fn Game.find_player(self, name: Str) -> Int? {
  key = unicode.name_key(name)
  @players.find_where(player => unicode.name_key(player.name) == key)
}

pub fn Game.join(edit self, name: Str) -> List<Notice> fails JoinRefusal {
  if not is_valid_name(name) { fail JoinRefusal.bad_name }
  if @find_player(name) is not none { fail JoinRefusal.name_taken }
  if @players.size >= max_players { fail JoinRefusal.table_full }

  @players.push(Player { name })
  [:to_all("{name} joined."), :to(name, "Type /help for the rules.")]
}

pub fn Game.leave(edit self, name: Str) -> List<Notice> {
  @players.retain(player => player.name != name)
  [:to_all("{name} left.")]
}

pub fn Game.obey(edit self, name: Str, order: Command) -> List<Notice> {
  match order {
    :help => [:to(name, command.help)]
    :who => [:to(name, @players.map(player => player.name).join("\n"))]
    :show_tree(category) => [:to(name, @catalog(category))]
    :unknown => [:to(name, "That isn't a command. /help lists them.")]
  }
}

fn Game.catalog(self, category: Str) -> Text {
  if category.is_empty() { return drawing.catalog(@tree, root) }
  terms = @tree.terms_by_key.get(spelling.key(category)) else []
  categories = Set.of(terms.map(term => term.node).filter(node => not @tree.is_thing(node)))
  if categories.is_empty() { return "There's no such category." }
  categories.map(node => drawing.catalog(@tree, node)).join("\n")
}
