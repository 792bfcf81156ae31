// Lemmas for script.stet.

part of script

spec fn differ_only_in_breaks(these: [Piece], those: [Piece]) -> Bool {
  these.size == those.size and every i, this in these {
    this.word == those[i].word
      and this.characters == those[i].characters
      and this.guide == those[i].guide
  }
}

proof fn breaks_spell_nothing(these: [Piece], those: [Piece]) {
  require differ_only_in_breaks(these, those)
  claim text_of_pieces(these) == text_of_pieces(those)
  claim guides_of_pieces(these) == guides_of_pieces(those)
  claim every i in 0..=these.size { text_of_pieces(these[..i]) == text_of_pieces(those[..i]) }
}

proof fn breaks_forbid_nothing(these: [Piece], those: [Piece], style: Style) {
  require differ_only_in_breaks(these, those)
  claim every i in 1..these.size {
    goes_against_a_rule(these, i, style) == goes_against_a_rule(those, i, style)
  }

  breaks_spell_nothing(these, those)
}

// Each piece has a forced break after it just if one of the first `count` words forces one there,
// and otherwise a phrase break just if one marks it.
spec fn break_as_asked(pieces: [Piece], words: [Word], count: Int) -> Bool {
  every i, piece in pieces {
    next = if i + 1 < pieces.size { Int(pieces[i + 1].word) } else { count }
    piece.break_after
      == if forces_break(words, piece.word, next) {
        :forced
      } else if has_phrase_break(words, piece.word, next) {
        :between_phrases
      } else {
        :inside_phrase
      }
  }
}

// The place before piece `i` is one that the dialogue's text has, between the same two characters.
proof fn place_in_the_text(pieces: [Piece], i: Int) {
  require 0 < i < pieces.size

  spec text = text_of_pieces(pieces)
  spec at = text_of_pieces(pieces[..i]).size
  spec (before, after) = (pieces[i - 1], pieces[i])
  claim 0 < at < text.size
  claim text[at - 1].word == before.word
    and text[at - 1].character == before.characters[before.characters.size - 1]
  claim text[at].word == after.word and text[at].character == after.characters[0]

  ends_of_the_text(pieces[..i])
  ends_of_the_text(pieces[i..])
  prove pieces == pieces[..i] + pieces[i..]
}

proof fn ends_of_the_text(pieces: [Piece]) {
  spec text = text_of_pieces(pieces)
  claim text.is_empty() == pieces.is_empty()
  claim if pieces.first() is some(piece) { text[0].character == piece.characters[0] }
  claim if pieces.last() is some(piece) {
    text[text.size - 1].character == piece.characters[piece.characters.size - 1]
  }

  if not pieces.is_empty() {
    prove pieces == [pieces[0]] + pieces[1..]
    prove pieces == pieces[..pieces.size - 1] + [pieces[pieces.size - 1]]
  }
}

pub proof fn pieces_are_of_the_text(pieces: [Piece]) {
  spec text = text_of_pieces(pieces)
  claim every piece in pieces {
    every character in piece.characters {
      any used in text { used.character == character }
    }
  }
}
