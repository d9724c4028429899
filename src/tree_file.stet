// Reads a tree from an outline. Each line has a name and any synonyms, separated by commas, and is
// indented under its category. A line that starts with # is a comment.
import unicode
import ./spelling
import ./tree { Node, Tree, root }

pub const built_in: Str = embed "foods.txt"

pub const max_file_size = 1 << 20
const max_levels = 32
const max_name_size = 100

pub table Problem   | message: Literal {
  empty             | "there's no tree here"
  second_root       | "everything has to be indented under the first line"
  bad_indentation   | "the indentation doesn't line up with the lines above"
  too_deep          | "a tree can't have more than 32 levels"
  blank_name        | "a name is blank"
  long_name         | "a name is longer than 100 bytes"
  control_character | "a name has a control character"
  like_a_command    | "a name can't start with a slash"
  repeated_name     | "this category already has something of that name"
}

pub data BadTree { line_number: Int, problem: Problem }

// A line that later ones may still be indented under.
data OpenLine { indentation: Str, node: Node }

pub fn parse(text: Str) -> Tree fails BadTree {
  lines = significant_lines(text)
  [first, ..] = lines else fail BadTree { line_number: 1, problem: :empty }
  var tree = Tree.new(first.names())
  var open: List<OpenLine> = [OpenLine { indentation: first.indentation, node: root }]
  var seen = Set<(Node, Text)>()
  for line in lines[1..] {
    level = line.level(open)
    open.truncate(level)
    parent = open[level - 1].node
    names = line.names()
    if not seen.add((parent, spelling.key(names[0]))) { fail line.error(:repeated_name) }
    open.push(OpenLine { indentation: line.indentation, node: tree.add(parent, names) })
  }

  tree
}

data Line { number: Int, indentation: Text, content: Str }

fn significant_lines(text: Str) -> List<Line> {
  var lines = List<Line>()
  for index, line in text.lines() {
    (margin, content) =
      unicode.split_prefix_where(line, c => c.is_space() or unicode.is_default_ignorable(c))
    if content.is_empty() or content.starts_with("#") { continue }
    lines.push(Line { number: index + 1, indentation: as_shown(margin), content })
  }

  lines
}

// On the host's screen, a no-break space looks like any other, and a byte-order mark like nothing.
fn as_shown(margin: Str) -> Text {
  var shown = ""
  for c in margin.chars {
    if c.is_space() {
      shown.push_char(if c == '\u{a0}' { ' ' } else { c })
    }
  }

  shown
}

fn Line.error(self, problem: Problem) -> BadTree { BadTree { line_number: @number, problem } }

// Returns how many of the open lines this one is under.
fn Line.level(self, open: [OpenLine]) -> Size fails BadTree {
  if open.find_where(above => above.indentation == @indentation) is some(level) {
    if level == 0 { fail @error(:second_root) }
    return level
  }

  if not @indentation.starts_with(open[open.size - 1].indentation) { fail @error(:bad_indentation) }
  if open.size >= max_levels { fail @error(:too_deep) }
  open.size
}

fn Line.names(self) -> List<Text> fails BadTree {
  names = @content.split(',').map(name => unicode.words(name).join(" "))
  for name in names {
    if name.size > max_name_size { fail @error(:long_name) }
    if name.char_list().any(c => c.is_unsafe_to_print()) { fail @error(:control_character) }
    if spelling.key(name).is_empty() { fail @error(:blank_name) }
    if name.starts_with("/") { fail @error(:like_a_command) }
  }

  names
}
