import random

// Each row has the ways to type one thing. No two rows are the same, even side by side with others.
const spellings: List<List<Text>> = [
  ["i", "I", "İ", "ı", "I\u{307}", "i\u{307}"],
  ["í", "Í", "i\u{301}", "ı\u{301}", "İ\u{301}"],
  ["ị", "Ị", "ı\u{323}", "İ\u{323}", "I\u{307}\u{323}"],
  ["ï", "Ï", "ı\u{308}"],
  ["'", "’"],
  ["‘"],
  ["z", "Z"],
  ["ż", "Ż", "z\u{307}"],
  ["e", "E"],
  ["é", "É", "E\u{301}"],
  ["ss", "SS", "ß"],
  ["ş", "Ş"],
  ["ο", "Ο"],
  ["ό", "Ό"],
]

const spaces: List<Text> = [" ", "\t", "\n", "\u{a0}", "\u{2007}", "\u{202f}", "\u{3000}"]

fn draw_spaces(edit rng: random.Rng, least: Int) -> Text {
  List.filled_by(least + rng.below(3), _ => spaces[rng.below(spaces.size)]).join("")
}

// Each word is a list of rows of `spellings`.
fn draw_spelling(edit rng: random.Rng, words: [List<Int>]) -> Text {
  var typed = ""
  for i, word in words {
    typed.add(draw_spaces(edit rng, min(i, 1)))
    for row in word { typed.add(spellings[row][rng.below(spellings[row].size)]) }
  }

  typed + draw_spaces(edit rng, 0)
}

test "each account has one key however it's typed, and shares it with no other" {
  var rng = random.new(1), accounts = Map<Text, List<List<Int>>>()
  for _ in 0..10_000 {
    words = List.filled_by(1 + rng.below(3), _ => {
      List.filled_by(1 + rng.below(2), _ => rng.below(spellings.size))
    })

    key = account_key(draw_spelling(edit rng, words))
    expect account_key(draw_spelling(edit rng, words)) == key
    expect accounts.get_or_insert(key, words) == words
  }
}
