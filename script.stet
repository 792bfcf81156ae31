// The dialogue, cut into the pieces that have to stay together in a column.

import unicode
import ./refusal { Refusal }
import ./style { Style }

// A stretch of dialogue, in UTF-8. Only text that has a guide needs a Word to itself, so the rest
// of a phrase can be one Word.
pub data Word {
  text: Text,

  // The pronunciation to set beside the text, or "" if there's none.
  guide: Text = "",

  // Marks a phrase break after the text.
  ends_phrase: Bool = false,
}

// What it would mean to end a column at some place.
pub type Break = forbidden | inside_phrase | between_phrases

// A word with its guide, or else a single character. A character is what a reader would call one,
// so it includes any voicing mark or variation selector.
pub data Piece { word: Size, characters: List<Text>, guide: List<Text>, break_after: Break }
  where not characters.is_empty()

// Returns the dialogue's pieces, in order. There's at least one, and a column may end after the
// last.
pub fn cut_into_pieces(words: [Word], style: Style) -> List<Piece> fails Refusal {
  var pieces = List<Piece>()
  for index, word in words {
    if word.guide.is_empty() {
      for character in characters_of(word.text) {
        pieces.push(Piece {
          word: index,
          characters: [character],
          guide: [],
          break_after: :inside_phrase,
        })
      }
    } else {
      characters = characters_of(word.text)
      if characters.is_empty() { fail :guide_without_text(index) }
      guide = characters_of(word.guide)
      pieces.push(Piece { word: index, characters, guide, break_after: :inside_phrase })
    }

    if word.ends_phrase and edit pieces.last() is some(last) { last.break_after = :between_phrases }
  }

  if pieces.is_empty() { fail :no_text }
  if not pieces[0].may_begin_column(style) { fail :forbidden_opening }
  if not pieces[pieces.size - 1].may_end_column(style) { fail :forbidden_closing }

  pieces[pieces.size - 1].break_after = :between_phrases
  for i in 1..pieces.size {
    if not may_break(pieces[i - 1], pieces[i], style) { pieces[i - 1].break_after = :forbidden }
  }

  pieces
}

pub fn characters_of(text: Str) -> List<Text> {
  // Nothing is lost or added. It's Unicode's rules that say where each character ends.
  claim result.join("") == text
  claim result.is_empty() == text.is_empty()

  var characters = List<Text>(), rest = text
  while not rest.is_empty() {
    invariant characters.join("") + rest == text

    size = unicode.first_graphemes(rest, 1).size
    characters.push(rest[..size])
    rest = rest[size..]
  }

  characters
}

// The publisher's rules come before the letterer's marks.
fn may_break(before: Piece, after: Piece, style: Style) -> Bool {
  (before.break_after is :between_phrases or style.may_split_phrases)
    and before.may_end_column(style)
    and after.may_begin_column(style)
}

fn Piece.may_begin_column(self, style: Style) -> Bool { style.may_begin_with(@characters[0]) }

fn Piece.may_end_column(self, style: Style) -> Bool {
  style.may_end_with(@characters[@characters.size - 1])
}
