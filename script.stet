// The dialogue, cut into the pieces that have to stay together in a column.

part proofs/script

import unicode
import ./meaning {
  continues_run, cuts_a_number, cuts_a_pair, forces_break, guides_of, has_phrase_break, is_fault_in,
  is_guide_without_text, is_one_of, is_too_long_for_a_row, tagged, text_of,
}
import ./proofs/numbers { neighbors_decide }
import ./proofs/pairs { beginning_decides, begins_run }
import ./refusal { Refusal }
import ./rows { Character, are_in_whole_rows, is_link, kind_of, longest_row, stacked, with_rows }
import ./style { JoinLimit, Style }

// A stretch of dialogue, in UTF-8. Only text that has a guide, or is marked as a row, needs a Word
// to itself, so the rest of a phrase can be one Word.
pub data Word {
  text: Text,

  // The pronunciation to set beside the text, or "" if there's none.
  guide: Text = "",

  // Marks a phrase break after the text.
  ends_phrase: Bool = false,

  // Sets the text as a row: side by side in one cell. It can have up to four characters.
  is_row: Bool = false,

  // Forces a break after the text, so that what follows begins the next column. It counts as a
  // phrase break, and does nothing before the dialogue's first character or after its last.
  ends_column: Bool = false,
}

// A character of the dialogue, and the index of the Word that it's in.
pub data TaggedCharacter { word: Int, character: Character }

// What it would mean to end a column at some place. One has to end where the break is `forced`.
pub type Break = forbidden | inside_phrase | between_phrases | forced

// A word with its guide, or else a row or a single character. A character is what a reader would
// call one, so it includes any voicing mark or variation selector.
pub type Piece {
  pub readonly word: Size,
  pub readonly characters: List<Character>,
  pub readonly guide: List<Character>,
  pub readonly break_after: Break,
} where not characters.is_empty()
  claim are_in_whole_rows(@characters)
  claim every character in @guide { character.row_index == 0 and character.row_count == 0 }

// Returns the dialogue's pieces, in order. There's at least one, and a column may end after the
// last.
pub fn cut_into_pieces(words: [Word], style: Style) -> List<Piece> fails Refusal {
  claim if succeeds { spell(result, words, words.size, style.join_limit) }
  claim if succeeds { has_guided_words_whole(result) }
  claim if succeeds { has_safe_breaks(result, style) }
  claim if succeeds { force_just_where_asked(result, words) }
  claim if succeeds { end_phrases_where_marked(result, words, style) }
  claim terminates
  claim if succeeds {
    are_no_longer_than_needed(result) and forbid_just_for_cause(result, words, style)
  }

  claim if fails refusal { is_fault_in(refusal, words, style) }

  var pieces = pieces_of(words, style.join_limit)
  proof ends_of_the_text(pieces)
  if pieces.is_empty() { fail :no_text }
  if not style.exempts_dialogue_ends {
    if not pieces[0].may_begin_column(style) { fail :forbidden_opening }
    if not pieces[pieces.size - 1].may_end_column(style) { fail :forbidden_closing }
  }

  spec asked = pieces
  is_forbidden = forbidden_breaks(pieces, style)
  pieces[pieces.size - 1].break_after = :between_phrases
  for i in 1..pieces.size {
    // Only breaks change, and each one so far is forbidden just if it has to be.
    invariant differ_only_in_breaks(pieces, asked)
    invariant every k in 1..pieces.size {
      pieces[k - 1].break_after
        == if k < i and is_forbidden[k] { :forbidden } else { asked[k - 1].break_after }
    }

    if is_forbidden[i] {
      proof place_in_the_text(asked, i)
      prove if begins_inside_number(asked, i) { asked[i - 1].word == asked[i].word }

      // A phrase break here is ignored, but a forced one can be neither ignored nor obeyed.
      if pieces[i - 1].break_after is :forced { fail :forbidden_break(pieces[i - 1].word) }
      pieces[i - 1].break_after = :forbidden
    }
  }

  proof breaks_spell_nothing(pieces, asked)
  proof breaks_forbid_nothing(pieces, asked, style)
  pieces
}

// Returns the pieces with the breaks that the letterer asked for, and none forbidden yet.
fn pieces_of(words: [Word], limit: JoinLimit) -> List<Piece> fails Refusal {
  claim if succeeds { spell(result, words, words.size, limit) }
  claim if succeeds { has_guided_words_whole(result) }
  claim if succeeds {
    are_no_longer_than_needed(result) and break_as_asked(result, words, words.size)
  }

  claim if fails refusal {
    (refusal is :guide_without_text(index) and is_guide_without_text(words, index))
      or (refusal is :row_too_long(index) and is_too_long_for_a_row(words, index))
  }

  var pieces = List<Piece>()
  for index, word in words {
    invariant spell(pieces, words, index, limit)
    invariant every piece in pieces { piece.word < index }

    pieces.extend(pieces_of_word(word, index, limit))
    if edit pieces.last() is some(last) and last.break_after is not :forced {
      if word.ends_phrase { last.break_after = :between_phrases }
      if word.ends_column { last.break_after = :forced }
    }
  }

  pieces
}

fn pieces_of_word(word: Word, index: Size, limit: JoinLimit) -> List<Piece> fails Refusal {
  claim if succeeds {
    text_of_pieces(result) == tagged(index, with_rows(word, limit))
  }

  claim if succeeds {
    guides_of_pieces(result) == tagged(index, stacked(word.guide))
  }

  claim if succeeds {
    every piece in result {
      piece.word == index and (result.size == 1 or piece.guide.is_empty())
    }
  }

  claim if succeeds {
    are_no_longer_than_needed(result)
      and every piece in result { piece.break_after is :inside_phrase }
  }

  claim if fails refusal {
    (refusal == :guide_without_text(index) and word.text.is_empty() and not word.guide.is_empty())
      or (refusal == :row_too_long(index) and word.is_row and characters_of(word.text).size > 4)
  }

  characters = with_rows(word, limit)
  if word.is_row and characters.size > longest_row { fail :row_too_long(index) }
  if not word.guide.is_empty() {
    if characters.is_empty() { fail :guide_without_text(index) }
    return [
      Piece { word: index, characters, guide: stacked(word.guide), break_after: :inside_phrase },
    ]
  }

  var pieces = List<Piece>(), from = 0
  while from < characters.size {
    invariant from == characters.size or characters[from].row_index == 0
    decreases characters.size - from

    to = from + max(characters[from].row_count, 1)
    pieces.push(Piece {
      word: index,
      characters: characters[from..to],
      guide: [],
      break_after: :inside_phrase,
    })

    from = to
  }

  pieces
}

pub fn characters_of(text: Str) -> List<Text> {
  // Nothing is lost or added. It's Unicode's rules that say where each character ends.
  claim result.join("") == text
  claim result.is_empty() == text.is_empty()

  var characters = List<Text>(), rest = text
  while not rest.is_empty() {
    size = unicode.first_graphemes(rest, 1).size
    characters.push(rest[..size])
    rest = rest[size..]
  }

  characters
}

// Returns whether a break is forbidden between each piece and the one before it, for any reason.
fn forbidden_breaks(pieces: [Piece], style: Style) -> List<Bool> {
  claim result.size == pieces.size
  claim every i in 1..pieces.size {
    result[i]
      == (goes_against_a_rule(pieces, i, style)
        or (pieces[i - 1].break_after is :inside_phrase and not style.may_split_phrases))
  }

  text = flattened(pieces)
  is_in_pair = places_in_pairs(text, style)
  is_in_number = places_in_numbers(text)
  var is_forbidden = List.filled(pieces.size, false), at = 0
  for i in 1..pieces.size {
    invariant at == text_of_pieces(pieces[..i - 1]).size

    before = pieces[i - 1]
    at += before.characters.size
    is_forbidden[i] = is_in_pair[at]
      or is_in_number[at]
      or (before.break_after is :inside_phrase and not style.may_split_phrases)
      or not before.may_end_column(style)
      or not pieces[i].may_begin_column(style)
  }

  is_forbidden
}

fn flattened(pieces: [Piece]) -> List<TaggedCharacter> {
  claim result == text_of_pieces(pieces)

  pieces.flat_map(piece => {
    piece.characters.map(character => TaggedCharacter { word: piece.word, character })
  })
}

// Returns whether the place before each character is inside a pair. A run is counted in pairs from
// its start, and a character that's left over belongs to the last of them.
fn places_in_pairs(text: [TaggedCharacter], style: Style) -> List<Bool> {
  claim result.size == text.size
  claim every at in 0..text.size { result[at] == cuts_a_pair(text, at, style.paired) }

  // A run is never cut so as to leave one character alone on either side.
  claim every at in 0..text.size {
    if continues_run(text, at, style.paired) and not result[at] {
      continues_run(text, at - 1, style.paired) and continues_run(text, at + 1, style.paired)
    }
  }

  var is_in_pair = List.filled(text.size, false), from = 0
  for at in 1..text.size {
    invariant begins_run(text, from, at - 1, style.paired)

    if is_inside_run(text, at, style) {
      is_last = at + 1 == text.size or not is_inside_run(text, at + 1, style)
      is_in_pair[at] = (at - from) % 2 == 1 or is_last
    } else {
      from = at
    }

    proof beginning_decides(text, from, at, style.paired)
  }

  is_in_pair
}

fn is_inside_run(text: [TaggedCharacter], at: Int, style: Style) -> Bool {
  style.pairs_up(text[at - 1].character.text, text[at].character.text)
}

// Returns whether the place before each character is inside a number.
fn places_in_numbers(text: [TaggedCharacter]) -> List<Bool> {
  claim result.size == text.size
  claim every at in 0..text.size { result[at] == cuts_a_number(text, at) }

  kinds = text.map(it => kind_of(it.character.text))
  var is_in_number = List.filled(text.size, false)
  for at in 1..text.size {
    proof neighbors_decide(text, at)
    if text[at - 1].word != text[at].word { continue }
    is_in_number[at] = (kinds[at - 1] is :digit and kinds[at] is :digit)
      or (is_link(kinds, at - 1) and text[at - 2].word == text[at].word)
      or (is_link(kinds, at) and text[at + 1].word == text[at].word)
  }

  is_in_number
}

fn Piece.may_begin_column(self, style: Style) -> Bool { style.may_begin_with(@characters[0].text) }

fn Piece.may_end_column(self, style: Style) -> Bool {
  style.may_end_with(@characters[@characters.size - 1].text)
}

// The rest is only for claims.

pub spec fn text_of_pieces(pieces: [Piece]) -> [TaggedCharacter] {
  pieces.flat_map(piece => tagged(piece.word, piece.characters))
}

pub spec fn guides_of_pieces(pieces: [Piece]) -> [TaggedCharacter] {
  pieces.flat_map(piece => tagged(piece.word, piece.guide))
}

// The pieces have the words' characters and guides, in order.
pub spec fn spell(pieces: [Piece], words: [Word], count: Int, limit: JoinLimit) -> Bool {
  require 0 <= count <= words.size

  text_of_pieces(pieces) == text_of(words, count, limit)
    and guides_of_pieces(pieces) == guides_of(words, count)
}

// No other piece has any of a word that has a guide.
pub spec fn has_guided_words_whole(pieces: [Piece]) -> Bool {
  every i in 0..pieces.size {
    every j in 0..pieces.size {
      i == j or pieces[i].guide.is_empty() or pieces[i].word != pieces[j].word
    }
  }
}

// A column may begin with the first piece and end with the last, and no break that's allowed puts a
// forbidden character at the end of one, or cuts a pair or a number.
pub spec fn has_safe_breaks(pieces: [Piece], style: Style) -> Bool {
  not pieces.is_empty()
    and pieces[pieces.size - 1].break_after is not :forbidden
    and every i, piece in pieces {
      (if i == 0 or pieces[i - 1].break_after is not :forbidden {
        ((i == 0 and style.exempts_dialogue_ends)
            or not is_one_of(piece.characters[0].text, style.never_first))
          and not begins_inside_pair(pieces, i, style)
          and not begins_inside_number(pieces, i)
      })
        and if piece.break_after is not :forbidden {
          (i == pieces.size - 1 and style.exempts_dialogue_ends)
            or not is_one_of(piece.characters[piece.characters.size - 1].text, style.never_last)
        }
    }
}

// Only a guide or a row holds several characters together.
spec fn are_no_longer_than_needed(pieces: [Piece]) -> Bool {
  every piece in pieces {
    piece.characters.size == max(piece.characters[0].row_count, 1) or not piece.guide.is_empty()
  }
}

pub spec fn force_just_where_asked(pieces: [Piece], words: [Word]) -> Bool {
  every i in 1..pieces.size {
    (pieces[i - 1].break_after is :forced)
      == forces_break(words, pieces[i - 1].word, pieces[i].word)
  }
}

// A column may end only where a phrase does, or else where it's known to split one.
pub spec fn end_phrases_where_marked(pieces: [Piece], words: [Word], style: Style) -> Bool {
  every i in 1..pieces.size {
    match pieces[i - 1].break_after {
      :forbidden => true
      :inside_phrase => style.may_split_phrases
      :between_phrases | :forced => has_phrase_break(words, pieces[i - 1].word, pieces[i].word)
    }
  }
}

spec fn forbid_just_for_cause(pieces: [Piece], words: [Word], style: Style) -> Bool {
  every i in 1..pieces.size {
    (pieces[i - 1].break_after is :forbidden)
      == (goes_against_a_rule(pieces, i, style)
        or not (style.may_split_phrases
          or has_phrase_break(words, pieces[i - 1].word, pieces[i].word)))
  }
}

// A break before piece `i` would go against rule 3, 7 or 10.
spec fn goes_against_a_rule(pieces: [Piece], i: Int, style: Style) -> Bool {
  require 0 < i < pieces.size

  (before, after) = (pieces[i - 1], pieces[i])
  is_one_of(before.characters[before.characters.size - 1].text, style.never_last)
    or is_one_of(after.characters[0].text, style.never_first)
    or begins_inside_pair(pieces, i, style)
    or begins_inside_number(pieces, i)
}

pub spec fn begins_inside_pair(pieces: [Piece], i: Int, style: Style) -> Bool {
  require 0 <= i <= pieces.size

  cuts_a_pair(text_of_pieces(pieces), text_of_pieces(pieces[..i]).size, style.paired)
}

pub spec fn begins_inside_number(pieces: [Piece], i: Int) -> Bool {
  require 0 <= i <= pieces.size

  cuts_a_number(text_of_pieces(pieces), text_of_pieces(pieces[..i]).size)
}
