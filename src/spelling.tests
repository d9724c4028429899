expect key(" Crème-Brûlée ") == "cremebrulee"
expect key("St. John’s wort") == key("st johns wort")
expect key("e\u{301}clair") == key("éclair")
expect key("le\u{ad}mon\u{200b}") == "lemon"
expect key("C++") != key("C")

expect other_numbers("cherries").has("cherry") and other_numbers("cherry").has("cherries")
expect other_numbers("tomatoes").has("tomato") and other_numbers("loaf").has("loaves")
expect other_numbers("knives").has("knife") and other_numbers("knife").has("knives")

// The textbook table of edit distances, with swaps.
fn distance(a: [Char], b: [Char]) -> Int {
  var cost = List.filled_by(a.size + 1, i => List.filled_by(b.size + 1, j => i + j))
  for i in 1..=a.size {
    for j in 1..=b.size {
      change = if a[i - 1] == b[j - 1] { 0 } else { 1 }
      cost[i][j] = min(cost[i - 1][j - 1] + change, min(cost[i - 1][j], cost[i][j - 1]) + 1)
      if i > 1 and j > 1 and a[i - 1] == b[j - 2] and a[i - 2] == b[j - 1] {
        cost[i][j] = min(cost[i][j], cost[i - 2][j - 2] + 1)
      }
    }
  }

  cost[a.size][b.size]
}

type Letter = u8 where 'a' <= it <= 'c'
type Word = List<Letter> where it.size <= 7

test "is_near agrees with the edit distance" (first: Word, second: Word) {
  a = first.map(letter => Char(letter))
  b = second.map(letter => Char(letter))
  for typos in 0..=2 { expect is_near(a, b, typos) == (distance(a, b) <= typos) }
}

test "is_near agrees with the edit distance on all words of up to four letters out of three" {
  var words: List<List<Char>> = [[]]
  for index in 0..1 + 3 + 9 + 27 {
    for letter in "abc".chars { words.push(words[index] + [letter]) }
  }

  for a in words {
    for b in words {
      slips = distance(a, b)
      for typos in 0..=2 { expect is_near(a, b, typos) == (slips <= typos) }
    }
  }
}
