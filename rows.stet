// Decides which of a Word's characters are set side by side, as rows.

part proofs/rows

import ./meaning { forms_row, has_its_place, has_just_its_rows, is_digit, is_exclamation, is_point }
import ./script { Word, characters_of }
import ./style { JoinLimit }

pub const longest_row = 4

// A character, and its place in a row of `row_count`. Both numbers are 0 if it's in no row.
pub data Character { text: Text, row_index: Size = 0, row_count: Size = 0 }

// An `exclamation` is a "!" or a "?", and a `point` is a "." or a ",", of either width.
pub type Kind = digit | exclamation | point | other

// Returns the characters of a Word's text, each with its place in any row.
pub fn with_rows(word: Word, limit: JoinLimit) -> List<Character> {
  claim has_just_its_rows(result, word, limit)
  claim result.is_empty() == word.text.is_empty()
  claim (word.is_row and result.size > 4) or are_in_whole_rows(result)

  spec text = characters_of(word.text)
  var characters = stacked(word.text)
  if word.is_row {
    join(edit characters, 0, characters.size)
  } else if limit >= 2 {
    kinds = characters.map(character => kind_of(character.text))
    prove are_kinds_of(kinds, text)
    var from = 0
    for at in 0..kinds.size {
      // The stretches before `from` are settled, and the rest are as they were.
      invariant 0 <= from <= at and characters.size == text.size
      invariant from == 0 or from == kinds.size or kinds[from - 1] != kinds[from]
      invariant at < kinds.size or from == at
      invariant every k in from..min(at + 1, kinds.size) { kinds[k] == kinds[from] }
      invariant every k in 0..from { has_its_place(characters[k], text, k, false, limit) }
      invariant every k in from..characters.size {
        characters[k].row_index == 0 and characters[k].row_count == 0
      }

      to = at + 1
      if to < kinds.size and kinds[to] == kinds[from] { continue }
      if 2 <= to - from <= limit and may_join(kinds, from, to) { join(edit characters, from, to) }
      prove every k in from..to { has_its_place(characters[k], text, k, false, limit) } by {
        stretch_decides(kinds, text, from, to, limit, characters[k], k)
      }

      from = to
    }
  }

  characters
}

// A character is known by its first code point, as it is in the style's lists.
pub fn kind_of(character: Str) -> Kind {
  match character.chars.first() {
    some('0'..='9' | '０'..='９') => :digit
    some('!' | '?' | '！' | '？') => :exclamation
    some('.' | ',' | '．' | '，') => :point
    else => :other
  }
}

// Whether a whole stretch of one kind may be a row, if it's short enough.
fn may_join(kinds: [Kind], from: Int, to: Int) -> Bool {
  match kinds[from] {
    :digit => not is_link(kinds, from - 1) and not is_link(kinds, to)
    :exclamation => true
    :point | :other => false
  }
}

// Whether the character at `at` is a point or a comma between two digits.
pub fn is_link(kinds: [Kind], at: Int) -> Bool {
  kinds.get(at) == :point and kinds.get(at - 1) == :digit and kinds.get(at + 1) == :digit
}

// Returns a text's characters, with none of them in a row.
pub fn stacked(text: Str) -> List<Character> {
  claim result.size == characters_of(text).size and result.is_empty() == text.is_empty()
  claim every at, character in result { character == Character { text: characters_of(text)[at] } }

  var characters = List<Character>()
  for character in take characters_of(text) { characters.push(Character { text: character }) }
  characters
}

fn join(edit characters: [Character], from: Size, to: Size) {
  claim every at, character in characters {
    before = (old characters)[at]
    character
      == if from <= at < to {
        Character { ..before, row_index: at - from, row_count: to - from }
      } else {
        before
      }
  }

  for at in from..to {
    characters[at].row_index = at - from
    characters[at].row_count = to - from
  }
}

// The rest is only for claims.

// All of each character's row is among these, and none is longer than four.
pub spec fn are_in_whole_rows(characters: [Character]) -> Bool {
  every at, character in characters {
    from = at - character.row_index
    to = from + character.row_count
    (character.row_count == 0 and character.row_index == 0)
      or (0 <= from <= at < to <= min(from + 4, characters.size)
        and is_numbered(characters, from, to))
  }
}

spec fn is_numbered(characters: [Character], from: Int, to: Int) -> Bool {
  every at in max(from, 0)..min(to, characters.size) {
    characters[at].row_index == at - from and characters[at].row_count == to - from
  }
}
