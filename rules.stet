// Checks that a layout keeps the rules. Each part is proved to answer as meaning.stet does. It
// looks only at what the caller gave and what it gets back, and never at a piece or a galley.
//
// It does read the Words as the search does, with `with_rows`, `stacked` and `kind_of`, so it can't
// catch a mistake in those. The claims in rows.stet are what check them.

import ./balloon { Balloon }
import ./glyph { Glyph }
import ./layout { Column, Layout }
import ./meaning
import ./proofs/numbers { neighbors_decide }
import ./proofs/pairs { beginning_decides }
import ./rows { Character, kind_of, stacked, with_rows }
import ./script { TaggedCharacter, Word }
import ./style { JoinLimit, Style }

pub fn is_sound(layout: Layout, words: [Word], balloon: Balloon, style: Style) -> Bool {
  claim result == meaning.keeps_rules(layout, words, balloon, style)

  text = spelling(layout.columns.flat_map(column => column.glyphs))
  style.min_size <= layout.size <= style.max_size
    and has_every_character(layout, text, words, style.join_limit)
    and layout.columns.all(column => has_whole_rows(column.glyphs, layout.size))
    and layout.columns.all(column => has_no_forced_break(column.glyphs, words))
    and is_in_reading_order(layout)
    and keeps_margin(layout, balloon, style.margin)
    and avoids_forbidden_ends(layout, style)
    and keeps_guides_beside_words(layout)
    and keeps_pairs_whole(layout.columns, text, style.paired)
    and keeps_numbers_whole(layout.columns, text)
}

// The glyphs spell out the words, and the guides their guides, a whole character to each, and
// are in rows just where they should be.
fn has_every_character(
  layout: Layout,
  text: [TaggedCharacter],
  words: [Word],
  limit: JoinLimit,
) -> Bool {
  proved require text == meaning.spelling(meaning.glyphs_in(layout.columns))
  claim result == meaning.has_every_character(layout.columns, words, limit)

  var dialogue = List<TaggedCharacter>(), guides = List<TaggedCharacter>()
  for index, word in words {
    invariant dialogue == meaning.text_of(words, index, limit),
      guides == meaning.guides_of(words, index)

    dialogue.extend(with_rows(word, limit)
      .map(character => TaggedCharacter { word: index, character }))
    guides.extend(stacked(word.guide).map(character => TaggedCharacter { word: index, character }))
  }

  text == dialogue and spelling(layout.columns.flat_map(column => column.guides)) == guides
}

fn spelling(glyphs: [Glyph]) -> List<TaggedCharacter> {
  claim result == meaning.spelling(glyphs)

  glyphs.map(glyph => {
    (row_index, row_count) = (glyph.in_row?.index else 0, glyph.in_row?.count else 0)
    character = Character { text: glyph.text, row_index, row_count }
    TaggedCharacter { word: glyph.word, character }
  })
}

fn has_whole_rows(glyphs: [Glyph], size: Int) -> Bool {
  claim result == meaning.has_whole_rows(glyphs, size)

  every i, glyph in glyphs {
    place = glyph.in_row
    from = i - (place?.index else 0)
    to = from + (place?.count else 0)
    place is none or (0 <= from and to <= glyphs.size and is_set_as_row(glyphs[from..to], size))
  }
}

fn is_set_as_row(row: [Glyph], size: Int) -> Bool {
  claim result == meaning.is_set_as_row(row, size)

  width = row.sum(glyph => glyph.width)
  row.size <= 4
    and width <= size
    and row.any(glyph => glyph.height == cell_of(glyph).height)
    and every i, glyph in row {
      glyph.in_row is some(place)
        and place.index == i
        and place.count == row.size
        and place.row_width == width
        and row[..i + 1].sum(it => it.width) == squeezed_end(row, i + 1, size)
    }
}

fn squeezed_end(row: [Glyph], count: Int, size: Int) -> Int {
  require 0 <= count <= row.size
  claim result == meaning.squeezed_end(row, count, size)

  total = row.sum(glyph => glyph.in_row?.measured_width else glyph.width)
  end = row[..count].sum(glyph => glyph.in_row?.measured_width else glyph.width)
  if total > max(size, 0) { Int(i128(size) * end / total) } else { end }
}

fn has_no_forced_break(glyphs: [Glyph], words: [Word]) -> Bool {
  claim result == meaning.has_no_forced_break(glyphs, words)

  every i in 1..glyphs.size {
    every word in glyphs[i - 1].word..glyphs[i].word { not words[word].ends_column }
  }
}

fn is_in_reading_order(layout: Layout) -> Bool {
  claim result == meaning.is_in_reading_order(layout.columns)

  columns = layout.columns
  columns.all(column => is_in_order(column)) and every i in 1..columns.size {
    is_left_of(columns[i].glyphs, columns[i - 1].glyphs)
      and is_left_of(columns[i].guides, columns[i - 1].glyphs)
  }
}

fn is_in_order(column: Column) -> Bool {
  claim result == meaning.is_in_order(column)

  not column.glyphs.is_empty()
    and runs_down(column.glyphs)
    and runs_down(column.guides)
    and is_left_of(column.glyphs, column.guides)
}

fn runs_down(glyphs: [Glyph]) -> Bool {
  claim result == meaning.runs_down(glyphs)

  glyphs.all(glyph => glyph.height <= cell_of(glyph).height)
    and every i in 1..glyphs.size { comes_next(glyphs[i], glyphs[i - 1]) }
}

fn comes_next(glyph: Glyph, before: Glyph) -> Bool {
  claim result == meaning.comes_next(glyph, before)

  (cell, last) = (cell_of(glyph), cell_of(before))
  if glyph.in_row is some(place) and place.index > 0 {
    glyph.left == before.right() and cell == last
  } else {
    last.bottom() <= cell.top
  }
}

data Cell { top: Int, width: Int, height: Int }

fn Cell.bottom(self) -> Int { @top + @height }

fn cell_of(glyph: Glyph) -> Cell {
  place = glyph.in_row else return Cell { top: glyph.top, width: glyph.width, height: glyph.height }
  top = glyph.top - (place.row_height - glyph.height) / 2
  Cell { top, width: place.row_width, height: place.row_height }
}

fn is_left_of(these: [Glyph], those: [Glyph]) -> Bool {
  claim result == meaning.is_left_of(these, those)

  these.all(this => those.all(that => this.right() <= that.left))
}

fn keeps_margin(layout: Layout, balloon: Balloon, margin: Int) -> Bool {
  claim result == meaning.keeps_margin(layout.columns, balloon, margin)

  layout.columns.all(column => {
    column.glyphs.all(glyph => is_inside(glyph, balloon, margin))
      and column.guides.all(guide => is_inside(guide, balloon, margin))
  })
}

// The glyph's box, grown by the margin on every side, is inside each slice that it crosses.
fn is_inside(glyph: Glyph, balloon: Balloon, margin: Int) -> Bool {
  balloon.left <= glyph.left - margin
    and glyph.right() + margin <= balloon.right
    and every x in glyph.left - margin..glyph.right() + margin {
      balloon.slice(x).top <= glyph.top - margin
        and glyph.bottom() + margin <= balloon.slice(x).bottom
    }
}

fn avoids_forbidden_ends(layout: Layout, style: Style) -> Bool {
  claim result == meaning.avoids_forbidden_ends(layout.columns, style)

  columns = layout.columns
  is_exempt = style.exempts_dialogue_ends
  every i, column in columns {
    column.glyphs.first() is some(first)
      and ((is_exempt and i == 0) or not is_one_of(first.text, style.never_first))
      and column.glyphs.last() is some(last)
      and ((is_exempt and i == columns.size - 1) or not is_one_of(last.text, style.never_last))
  }
}

fn is_one_of(character: Str, list: Str) -> Bool {
  claim result == meaning.is_one_of(character, list)

  list.chars.any(listed => character.starts_with("{listed}"))
}

fn keeps_guides_beside_words(layout: Layout) -> Bool {
  claim result == meaning.keeps_guides_beside_words(layout.columns)

  glyphs = layout.columns.flat_map(column => column.glyphs)
  guides = layout.columns.flat_map(column => column.guides)
  reach = max(widest(glyphs), 1) + widest(guides)
  layout.columns.all(column => has_guides_beside_words(column, reach))
    and keeps_guided_words_whole(layout.columns)
}

fn widest(glyphs: [Glyph]) -> Int {
  claim result == meaning.widest(glyphs)

  glyphs.map(glyph => cell_of(glyph).width).max() else 0
}

// `reach` is the most that a character and a guide may span together.
fn has_guides_beside_words(column: Column, reach: Int) -> Bool {
  claim result == meaning.are_beside(column.guides, column.glyphs, reach)

  column.guides.all(guide => is_beside_its_word(guide, column, reach))
}

fn is_beside_its_word(guide: Glyph, column: Column, reach: Int) -> Bool {
  column.glyphs.all(glyph => {
    if glyph.word == guide.word {
      guide.right() - glyph.left <= reach
    } else {
      not is_level(glyph, guide)
    }
  })
    and twice_middle(column.glyphs, guide.word) is some(of_word)
    and twice_middle(column.guides, guide.word) is some(of_guide)
    and (of_word - of_guide).abs() <= 1
}

fn is_level(a: Glyph, b: Glyph) -> Bool { a.top < b.bottom() and b.top < a.bottom() }

// Returns none if the word isn't among these glyphs.
fn twice_middle(glyphs: [Glyph], word: Int) -> Int? {
  claim result == meaning.twice_middle(glyphs, word)

  first = try glyphs.first_where(glyph => glyph.word == word)
  last = try glyphs.last_where(glyph => glyph.word == word)
  cell_of(first).top + cell_of(last).bottom()
}

fn keeps_guided_words_whole(columns: [Column]) -> Bool {
  claim result == meaning.keeps_guided_words_whole(columns)

  every i in 0..columns.size {
    every j in 0..columns.size {
      i == j
        or columns[i].guides.all(guide => columns[j].glyphs.all(glyph => glyph.word != guide.word))
    }
  }
}

fn keeps_pairs_whole(columns: [Column], text: [TaggedCharacter], paired: Str) -> Bool {
  proved require text == meaning.spelling(meaning.glyphs_in(columns))
  claim result == meaning.keeps_pairs_whole(columns, paired)

  var at = 0
  for done, column in columns {
    invariant at == meaning.glyphs_in(columns[..done]).size
    invariant every i in 0..done {
      not meaning.cuts_a_pair(text, meaning.glyphs_in(columns[..i]).size, paired)
    }

    if cuts_a_pair(text, at, paired) { return false }
    at += column.glyphs.size
  }

  true
}

fn cuts_a_pair(text: [TaggedCharacter], at: Int, paired: Str) -> Bool {
  claim result == meaning.cuts_a_pair(text, at, paired)

  if not continues_run(text, at, paired) { return false }
  var from = at
  while continues_run(text, from, paired) { from -= 1 }
  proof beginning_decides(text, from, at, paired)
  (at - from) % 2 == 1 or not continues_run(text, at + 1, paired)
}

fn continues_run(text: [TaggedCharacter], at: Int, paired: Str) -> Bool {
  claim result == meaning.continues_run(text, at, paired)

  0 < at < text.size
    and text[at].character.text.chars.first() == text[at - 1].character.text.chars.first()
    and is_one_of(text[at].character.text, paired)
}

fn keeps_numbers_whole(columns: [Column], text: [TaggedCharacter]) -> Bool {
  proved require text == meaning.spelling(meaning.glyphs_in(columns))
  claim result == meaning.keeps_numbers_whole(columns)

  var at = 0
  for done, column in columns {
    invariant at == meaning.glyphs_in(columns[..done]).size
    invariant every i in 0..done {
      not meaning.cuts_a_number(text, meaning.glyphs_in(columns[..i]).size)
    }

    if cuts_a_number(text, at) { return false }
    at += column.glyphs.size
  }

  true
}

fn cuts_a_number(text: [TaggedCharacter], at: Int) -> Bool {
  claim result == meaning.cuts_a_number(text, at)

  if not 0 < at < text.size { return false }
  proof neighbors_decide(text, at)
  is_in_number(text, at - 1, text[at].word) and is_in_number(text, at, text[at - 1].word)
}

// Whether the character at `at` is part of a number in this word.
fn is_in_number(text: [TaggedCharacter], at: Int, word: Int) -> Bool {
  is_digit(text, at, word)
    or (text[at].word == word
      and kind_of(text[at].character.text) is :point
      and is_digit(text, at - 1, word)
      and is_digit(text, at + 1, word))
}

fn is_digit(text: [TaggedCharacter], at: Int, word: Int) -> Bool {
  0 <= at < text.size and text[at].word == word and kind_of(text[at].character.text) is :digit
}
