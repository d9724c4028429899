// What a player can type.
import unicode

pub type Command = help | who | show_tree(category: Text) | unknown
pub type Input = blank | unreadable | quit | command(Command)

pub const help = """
  /tree [CATEGORY]  show the categories and what's in them
  /who              list the players
  /quit             leave
  """

pub fn parse(line: [u8]) -> Input {
  text = line.utf8() else return :unreadable
  words = unicode.words(text)
  [first, ..] = words else return :blank
  rest = words[1..].join(" ")
  match (first.lower_ascii()[..], rest[..]) {
    ("/quit", "") => :quit
    ("/help", "") => :command(:help)
    ("/who", "") => :command(:who)
    ("/tree", category) => :command(:show_tree(category))
    else => :command(:unknown)
  }
}

expect parse(" /WHO ") == :command(:who)
expect parse("/who else") == :command(:unknown)
expect parse("/tree stone  fruits") == :command(:show_tree("stone fruits"))
expect parse(" \t") == :blank
expect parse([0xff]) == :unreadable
