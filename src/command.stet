// What a player can type.
import unicode
import ./matches { Length }

pub type Command =
  | help
  | who
  | show_tree(category: Text)
  | partner(name: Text)
  | no_partner
  | ready
  | play_match(Length?)
  | bad_length
  | answer(Text)
  | pass
  | unknown

pub type Input = blank | unreadable | quit | command(Command)

pub const help = """
  Each round has a branch of the tree and a letter restriction. Everyone names
  one thing in secret. You and your partner score if the smallest category that
  holds both your things has no rival's thing in it: 3 points each if both are
  directly in it, 2 if they're at most two levels down, and otherwise 1.
  If you both name the same thing, you get nothing.

  In a match, the players of its first round play a set number of rounds, and
  the most points win. Chosen partners stay together, and the rest take turns.
  From two minutes after a reveal, it ends early if fewer than three are ready.

    /ready            play in the next round
    /match [ROUNDS]   propose a match, or during one, /match shows the standings
    THING             give your answer, or change it
    /pass             give no answer
    /partner NAME     choose a partner, who has to choose you too
    /partner          have your partner drawn for each round
    /tree [CATEGORY]  show the categories and what's in them
    /who              show the players and their scores
    /quit             leave
  """

pub fn parse(line: [u8]) -> Input {
  text = line.utf8() else return :unreadable
  words = unicode.words(text)
  [first, ..] = words else return :blank
  if not first.starts_with("/") { return :command(:answer(words.join(" "))) }
  rest = words[1..].join(" ")
  match (first.lower_ascii()[..], rest[..]) {
    ("/quit", "") => :quit
    ("/help", "") => :command(:help)
    ("/who", "") => :command(:who)
    ("/ready", "") => :command(:ready)
    ("/match", "") => :command(:play_match(none))
    ("/match", rounds) =>
      :command(if parse_length(rounds) is some(length) { :play_match(length) } else { :bad_length })
    ("/pass", "") => :command(:pass)
    ("/partner", "") => :command(:no_partner)
    ("/partner", name) => :command(:partner(name))
    ("/tree", category) => :command(:show_tree(category))
    else => :command(:unknown)
  }
}

fn parse_length(text: Str) -> Length? { Length.of(try text.parse_digits(10)) }

expect parse(" /WHO ") == :command(:who)
expect parse("/who else") == :command(:unknown)
expect parse("/tree stone  fruits") == :command(:show_tree("stone fruits"))
expect parse("/match") == :command(:play_match(none))
expect parse("/Match  99") == :command(:play_match(99))
expect parse(" bell  pepper") == :command(:answer("bell pepper"))
expect parse(" \t") == :blank
expect parse([0xff]) == :unreadable
