// Decides which of a Word's characters are set side by side, as rows.

import ./meaning { has_just_its_rows }
import ./script { Word, characters_of }
import ./style { JoinLimit }

pub const longest_row = 4

// A character, and its place in a row of `row_count`. Both numbers are 0 if it's in no row.
pub data Character { text: Text, row_index: Size = 0, row_count: Size = 0 }

type Kind = digit | mark | point | other

// Returns the characters of a Word's text, each with its place in any row.
pub fn with_rows(word: Word, limit: JoinLimit) -> List<Character> {
  claim has_just_its_rows(result, word, limit)

  var characters = stacked(word.text)
  if word.is_row {
    join(edit characters, 0, characters.size)
  } else if limit >= 2 {
    kinds = characters.map(character => kind_of(character.text))
    var from = 0
    for at in 0..kinds.size {
      to = at + 1
      if to < kinds.size and kinds[to] == kinds[from] { continue }
      if 2 <= to - from <= limit and may_join(kinds, from, to) { join(edit characters, from, to) }
      from = to
    }
  }

  characters
}

// A character is known by its first code point, as it is in the style's lists.
fn kind_of(character: Str) -> Kind {
  match character.chars.first() {
    some('0'..='9' | '０'..='９') => :digit
    some('!' | '?' | '！' | '？') => :mark
    some('.' | ',' | '．' | '，') => :point
    else => :other
  }
}

// Whether a whole stretch of one kind may be a row, if it's short enough.
fn may_join(kinds: [Kind], from: Int, to: Int) -> Bool {
  match kinds[from] {
    :digit => not is_link(kinds, from - 1) and not is_link(kinds, to)
    :mark => true
    :point | :other => false
  }
}

fn is_link(kinds: [Kind], at: Int) -> Bool {
  kinds.get(at) == :point and kinds.get(at - 1) == :digit and kinds.get(at + 1) == :digit
}

// Returns a text's characters, with none of them in a row.
pub fn stacked(text: Str) -> List<Character> {
  claim result.size == characters_of(text).size
  claim every at, character in result { character == Character { text: characters_of(text)[at] } }

  var characters = List<Character>()
  for character in take characters_of(text) { characters.push(Character { text: character }) }
  characters
}

fn join(edit characters: [Character], from: Size, to: Size) {
  for at in from..to {
    characters[at].row_index = at - from
    characters[at].row_count = to - from
  }
}
