// Decides which of a Word's characters are set side by side, as rows.

import ./script { Word, characters_of }

pub const longest_row = 4

// A character, and its place in a row of `row_count`. Both numbers are 0 if it's in no row.
pub data Character { text: Text, row_index: Size = 0, row_count: Size = 0 }

// Returns the characters of a Word's text, each with its place in any row.
pub fn with_rows(word: Word) -> List<Character> {
  var characters = stacked(word.text)
  if word.is_row { join(edit characters, 0, characters.size) }
  characters
}

// Returns a text's characters, with none of them in a row.
pub fn stacked(text: Str) -> List<Character> {
  claim result.size == characters_of(text).size
  claim every at, character in result { character == Character { text: characters_of(text)[at] } }

  var characters = List<Character>()
  for character in take characters_of(text) { characters.push(Character { text: character }) }
  characters
}

fn join(edit characters: [Character], from: Size, to: Size) {
  for at in from..to {
    characters[at].row_index = at - from
    characters[at].row_count = to - from
  }
}
