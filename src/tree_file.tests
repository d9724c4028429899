import ./samples { node }

test "an outline may have comments, tabs, a byte-order mark and CR LF" {
  tree = parse("\u{feff}# pets\r\npets\r\n\r\n\tdogs\r\n\t\tgreat  dane , dane\r\n # aside\n\tcat")
  expect tree.size() == 4
  expect tree.names_of(node(tree, "dane")) == ["great dane", "dane"]
  expect tree.ancestors(node(tree, "dane")) == [root, node(tree, "dogs")]
  expect tree.ancestors(node(tree, "cat")) == [root]
  expect tree.is_thing(node(tree, "cat")) and not tree.is_thing(node(tree, "dogs"))
}

test "a no-break space indents a line as a space does" {
  tree = parse("pets\n  birds\n    crow\n  \u{a0}\u{a0}budgie\n  \u{a0}# aside\n  cat")
  expect tree.ancestors(node(tree, "budgie")) == [root, node(tree, "birds")]
  expect tree.size() == 5
}

expect parse("# nothing\n") fails BadTree { line_number: 1, problem: :empty }
expect parse("a\n b\n\nc") fails BadTree { line_number: 4, problem: :second_root }
expect parse("a\n    b\n  c") fails BadTree { line_number: 3, problem: :bad_indentation }
expect parse("a\n  b\n\t\t\tc") fails BadTree { line_number: 3, problem: :bad_indentation }
expect parse("a\n b,,c") fails BadTree { line_number: 2, problem: :blank_name }
expect parse("a\n ---") fails BadTree { line_number: 2, problem: :blank_name }
expect parse("a\n b\u{1b}") fails BadTree { line_number: 2, problem: :control_character }
expect parse("a\n /b") fails BadTree { line_number: 2, problem: :like_a_command }
expect parse("a\n b c\n B-C") fails BadTree { line_number: 3, problem: :repeated_name }
expect parse("a\n b\n  c\n d\n  c").size() == 5
expect parse("x".repeat(100)).size() == 1
expect parse("x".repeat(101)) fails BadTree { line_number: 1, problem: :long_name }

fn chain(levels: Size) -> Text { List.filled_by(levels, i => "{" ".repeat(i)}a").join("\n") }

expect parse(chain(32)).size() == 32
expect parse(chain(33)) fails BadTree { line_number: 33, problem: :too_deep }

test "any text is read or refused, without a panic" (lines: List<(u8, Text)>) {
  text = lines.map(((indent, content)) => " ".repeat(indent % 4) + content).join("\n")
  _ = parse(text) catch e { expect 1 <= e.line_number <= max(text.lines().size, 1) }
}

const blanks: List<Char> = List
  .filled_by(0x3001, code => code)
  .filter_map(code => Char.of(u32(code)))
  .filter(c => c.is_space() and c != '\n')

const invisibles: List<Text> = ["", "\u{ad}", "\u{200b}", "\u{2060}", "\u{feff}"]

// A line of an outline: how far it's indented, by which blank, and what's hidden among the blanks.
data Row { depth: u8, blank: u8, invisible: u8 }

test "an outline gives the tree that it shows, whatever it's indented with" (
  rows: List<Row>,
  usual_blank: u8,
  is_mixed: Bool,
) {
  var outline = "n0", path: List<Node> = [root], expected: List<List<Node>> = [[]]
  for row in rows {
    depth = 1 + Int(row.depth) % min(path.size, 5)
    blank = blanks[Int(if is_mixed { row.blank } else { usual_blank }) % blanks.size]
    indentation = "{invisibles[Int(row.invisible) % invisibles.size]}{blank}".repeat(depth)
    outline.add("\n{indentation}n{expected.size}\n{indentation}\n{indentation}# aside")
    path.truncate(depth)
    expected.push(path)
    path.push(expected.size - 1)
  }

  // Blanks of different kinds needn't line up, but then the host has to be told.
  tree = parse(outline) catch e {
    expect is_mixed and e.problem is :bad_indentation
    return
  }

  expect List.filled_by(tree.size(), at => tree.ancestors(at)) == expected
}
