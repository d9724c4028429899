import ./samples { distance }

expect key(" Crème-Brûlée ") == "cremebrulee"
expect key("St. John’s wort") == key("st johns wort")
expect key("e\u{301}clair") == key("éclair")
expect key("le\u{ad}mon\u{200b}") == "lemon"
expect key("C++") != key("C")

expect other_numbers("cherries").has("cherry") and other_numbers("cherry").has("cherries")
expect other_numbers("tomatoes").has("tomato") and other_numbers("loaf").has("loaves")
expect other_numbers("knives").has("knife") and other_numbers("knife").has("knives")

type Letter = u8 where 'a' <= it <= 'c'
type Word = List<Letter> where it.size <= 7

test "is_near agrees with the edit distance" (first: Word, second: Word) {
  a = first.map(letter => Char(letter))
  b = second.map(letter => Char(letter))
  for typos in 0..=2 { expect is_near(a, b, typos) == (distance(a, b) <= typos) }
}

test "is_near agrees with the edit distance on all words of up to four letters out of three" {
  var words: List<List<Char>> = [[]]
  for index in 0..1 + 3 + 9 + 27 {
    for letter in "abc".chars { words.push(words[index] + [letter]) }
  }

  for a in words {
    for b in words {
      slips = distance(a, b)
      for typos in 0..=2 { expect is_near(a, b, typos) == (slips <= typos) }
    }
  }
}
