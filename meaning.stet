// What the rules of NOTES.md mean, in terms of what the caller gave and what it gets back. This
// is only for claims, and never runs.

import ./balloon { Balloon, Coordinate }
import ./galley { Galley }
import ./glyph { Glyph, GlyphSize, Role }
import ./layout { Column, Layout }
import ./refusal { Refusal }
import ./rows { Character, stacked, with_rows }
import ./script { TaggedCharacter, Word, characters_of }
import ./style { JoinLimit, Style }

pub spec fn keeps_rules(layout: Layout, words: [Word], balloon: Balloon, style: Style) -> Bool {
  style.min_size <= layout.size <= style.max_size
    and has_every_character(layout.columns, words, style.join_limit)
    and (every column in layout.columns { has_whole_rows(column.glyphs, layout.size) })
    and (every column in layout.columns { has_no_forced_break(column.glyphs, words) })
    and is_well_placed(layout.columns, balloon, style)
}

pub spec fn is_well_placed(columns: [Column], balloon: Balloon, style: Style) -> Bool {
  is_in_reading_order(columns)
    and keeps_margin(columns, balloon, style.margin)
    and avoids_forbidden_ends(columns, style)
    and keeps_guides_beside_words(columns)
    and keeps_pairs_whole(columns, style.paired)
    and keeps_numbers_whole(columns)
}

pub spec fn glyphs_in(columns: [Column]) -> [Glyph] { columns.flat_map(column => column.glyphs) }

pub spec fn guides_in(columns: [Column]) -> [Glyph] { columns.flat_map(column => column.guides) }

// Rules 1 and 8. The glyphs are the words' characters, one each and in order, and so are the
// guides. Each has the place in a row that `with_rows` gives it, and no guide has one.
pub spec fn has_every_character(columns: [Column], words: [Word], limit: JoinLimit) -> Bool {
  spelling(glyphs_in(columns)) == text_of(words, words.size, limit)
    and spelling(guides_in(columns)) == guides_of(words, words.size)
}

// These list characters, each with the index of its word. `count` is how many words to list.
pub spec fn spelling(glyphs: [Glyph]) -> [TaggedCharacter] {
  glyphs.map(glyph => TaggedCharacter { word: glyph.word, character: character_in(glyph) })
}

pub spec fn character_in(glyph: Glyph) -> Character {
  place = glyph.in_row else return Character { text: glyph.text }
  Character { text: glyph.text, row_index: place.index, row_count: place.count }
}

pub spec fn text_of(words: [Word], count: Int, limit: JoinLimit) -> [TaggedCharacter] {
  require 0 <= count <= words.size

  range_list(0, count).flat_map(i => tagged(i, with_rows(words[i], limit)))
}

pub spec fn guides_of(words: [Word], count: Int) -> [TaggedCharacter] {
  require 0 <= count <= words.size

  range_list(0, count).flat_map(i => tagged(i, stacked(words[i].guide)))
}

pub spec fn tagged(word: Int, characters: [Character]) -> [TaggedCharacter] {
  characters.map(character => TaggedCharacter { word, character })
}

// Rule 1. Each column runs down, with its guides on its right, and is wholly to the left of every
// column before it.
pub spec fn is_in_reading_order(columns: [Column]) -> Bool {
  (every column in columns { is_in_order(column) }) and every j in 0..columns.size {
    every i in 0..j { follows(columns[j], columns[i]) }
  }
}

pub spec fn is_in_order(column: Column) -> Bool {
  not column.glyphs.is_empty()
    and runs_down(column.glyphs)
    and runs_down(column.guides)
    and is_left_of(column.glyphs, column.guides)
}

pub spec fn follows(later: Column, earlier: Column) -> Bool {
  is_left_of(later.glyphs, earlier.glyphs) and is_left_of(later.guides, earlier.glyphs)
}

pub spec fn runs_down(glyphs: [Glyph]) -> Bool {
  (every glyph in glyphs { glyph.height <= cell_height(glyph) })
    and every i in 1..glyphs.size { comes_next(glyphs[i], glyphs[i - 1]) }
}

// A glyph is in a lower cell than the one before it, or else goes on with its row, and touches it.
pub spec fn comes_next(glyph: Glyph, before: Glyph) -> Bool {
  if row_index(glyph) == 0 { return cell_bottom(before) <= cell_top(glyph) }
  glyph.left == before.left + before.width
    and cell_top(glyph) == cell_top(before)
    and cell_width(glyph) == cell_width(before)
    and cell_height(glyph) == cell_height(before)
}

// A glyph's cell is its row's box, or its own if it's in no row.
pub spec fn cell_width(glyph: Glyph) -> Int { glyph.in_row?.row_width else glyph.width }

pub spec fn cell_height(glyph: Glyph) -> Int { glyph.in_row?.row_height else glyph.height }

// A glyph is centered down its cell, rounding toward the top.
pub spec fn cell_top(glyph: Glyph) -> Int { glyph.top - (cell_height(glyph) - glyph.height) / 2 }

pub spec fn cell_bottom(glyph: Glyph) -> Int { cell_top(glyph) + cell_height(glyph) }

pub spec fn row_index(glyph: Glyph) -> Int { glyph.in_row?.index else 0 }

pub spec fn is_left_of(these: [Glyph], those: [Glyph]) -> Bool {
  every this in these {
    every that in those { this.left + this.width <= that.left }
  }
}

// Rule 1. No two boxes overlap. This looks only at the boxes, and not at what they say of their
// rows.
pub spec fn has_no_overlap(columns: [Column]) -> Bool {
  every j, column in columns {
    are_apart(column.glyphs)
      and are_apart(column.guides)
      and is_left_of(column.glyphs, column.guides)
      and every i in 0..j {
        is_left_of(column.glyphs + column.guides, columns[i].glyphs + columns[i].guides)
      }
  }
}

// Each glyph is above or to the left of every later one.
pub spec fn are_apart(glyphs: [Glyph]) -> Bool {
  every j, later in glyphs {
    every glyph in glyphs[..j] {
      glyph.top + glyph.height <= later.top or glyph.left + glyph.width <= later.left
    }
  }
}

// Rule 2. Each box, grown by the margin on every side, is inside the outline.
pub spec fn keeps_margin(columns: [Column], balloon: Balloon, margin: Int) -> Bool {
  every column in columns {
    are_inside(column.glyphs, balloon, margin) and are_inside(column.guides, balloon, margin)
  }
}

pub spec fn are_inside(glyphs: [Glyph], balloon: Balloon, margin: Int) -> Bool {
  every glyph in glyphs {
    balloon.contains(
      glyph.left - margin,
      glyph.left + glyph.width + margin,
      glyph.top - margin,
      glyph.top + glyph.height + margin,
    )
  }
}

// Rule 3. Only the top of the first column and the bottom of the last can be exempt.
pub spec fn avoids_forbidden_ends(columns: [Column], style: Style) -> Bool {
  is_exempt = style.exempts_dialogue_ends
  every i, column in columns {
    column.glyphs.first() is some(first)
      and ((is_exempt and i == 0) or not is_one_of(first.text, style.never_first))
      and column.glyphs.last() is some(last)
      and ((is_exempt and i == columns.size - 1) or not is_one_of(last.text, style.never_last))
  }
}

pub spec fn is_one_of(character: Str, list: Str) -> Bool {
  any listed in list.chars { character.chars.first() == listed }
}

// Rule 4. A guide and a character of its word span no more than the widest of each would. A row
// counts as one character.
pub spec fn keeps_guides_beside_words(columns: [Column]) -> Bool {
  reach = max(widest(glyphs_in(columns)), 1) + widest(guides_in(columns))
  (every column in columns { are_beside(column.guides, column.glyphs, reach) })
    and keeps_guided_words_whole(columns)
}

pub spec fn widest(glyphs: [Glyph]) -> Int {
  claim result >= 0 and every glyph in glyphs { cell_width(glyph) <= result }
  claim result == 0 or any glyph in glyphs { cell_width(glyph) == result }

  last = glyphs.last() else return 0
  max(widest(glyphs[..glyphs.size - 1]), cell_width(last))
}

pub spec fn are_beside(guides: [Glyph], glyphs: [Glyph], reach: Int) -> Bool {
  every guide in guides {
    is_centered(guides, glyphs, guide.word) and every glyph in glyphs {
      if glyph.word == guide.word {
        guide.left + guide.width - glyph.left <= reach
      } else {
        guide.top + guide.height <= glyph.top or glyph.top + glyph.height <= guide.top
      }
    }
  }
}

// The word is among these glyphs, and its guide is centered on it to within half a unit.
pub spec fn is_centered(guides: [Glyph], glyphs: [Glyph], word: Int) -> Bool {
  twice_middle(glyphs, word) is some(of_word)
    and twice_middle(guides, word) is some(of_guide)
    and -1 <= of_word - of_guide <= 1
}

pub spec fn twice_middle(glyphs: [Glyph], word: Int) -> Int? {
  first = try glyphs.find_where(glyph => glyph.word == word)
  last = try glyphs.find_last_where(glyph => glyph.word == word)
  cell_top(glyphs[first]) + cell_bottom(glyphs[last])
}

// No part of a word is in another column than any part of its guide.
pub spec fn keeps_guided_words_whole(columns: [Column]) -> Bool {
  every i in 0..columns.size {
    every j in 0..columns.size {
      i == j or share_no_word(columns[i].guides, columns[j].glyphs)
    }
  }
}

pub spec fn share_no_word(these: [Glyph], those: [Glyph]) -> Bool {
  every this in these {
    every that in those { this.word != that.word }
  }
}

// Each glyph has the box that the font gives for its character, apart from the squeezing of a row.
// The rules above go by those boxes.
pub spec fn has_measured_boxes(layout: Layout, measure: fn(Str, Int, Role) -> GlyphSize?) -> Bool {
  are_measured(glyphs_in(layout.columns), layout.size, :text, measure)
    and are_measured(guides_in(layout.columns), layout.guide_size, :guide, measure)
}

pub spec fn are_measured(
  glyphs: [Glyph],
  size: Int,
  role: Role,
  measure: fn(Str, Int, Role) -> GlyphSize?,
) -> Bool {
  every glyph in glyphs {
    measure(glyph.text, size, role_of(character_in(glyph), role)) is some(box)
      and measured_width(glyph) == box.width
      and glyph.height == box.height
  }
}

pub spec fn measured_width(glyph: Glyph) -> Int { glyph.in_row?.measured_width else glyph.width }

// Rule 6. The galley can be cut into some number of evenly spaced columns that keep the margin.
pub spec fn fits(galley: Galley, balloon: Balloon, margin: Int) -> Bool {
  any count in 1..=galley.blocks.size {
    any left in balloon.left..balloon.right { fits_from(galley, 0, count, left, balloon, margin) }
  }
}

// The blocks from `from` on make `count` columns, of which the last begins at `left`.
pub spec fn fits_from(
  galley: Galley,
  from: Int,
  count: Int,
  left: Int,
  balloon: Balloon,
  margin: Int,
) -> Bool {
  decreases count

  if count <= 0 { return from == galley.blocks.size }
  any to in from + 1..=galley.blocks.size {
    column_fits(galley, from, to, left + (count - 1) * galley.pitch, balloon, margin)
      and fits_from(galley, to, count - 1, left, balloon, margin)
  }
}

// A column may end after these blocks, no break is forced among them, and there's some height at
// which they keep the margin.
pub spec fn column_fits(
  galley: Galley,
  from: Int,
  to: Int,
  left: Int,
  balloon: Balloon,
  margin: Int,
) -> Bool {
  0 <= from < to <= galley.blocks.size
    and not galley.is_forced_apart(from, to)
    and galley.blocks[to - 1].break_after is not :forbidden
    and any top: Coordinate { column_fits_at(galley, from, to, left, top, balloon, margin) }
}

// With its corner at `left` and `top`, the column keeps the margin. It's wider just where it has a
// word with a guide. Even a column or a guide of no height needs a unit of room.
pub spec fn column_fits_at(
  galley: Galley,
  from: Int,
  to: Int,
  left: Int,
  top: Int,
  balloon: Balloon,
  margin: Int,
) -> Bool {
  require 0 <= from < to <= galley.blocks.size

  down = top - galley.blocks[from].top
  bottom = max(galley.blocks[to - 1].bottom + down, top + 1)
  width = galley.text_width + galley.guide_width
  balloon.contains(left - margin, left + galley.text_width + margin, top - margin, bottom + margin)
    and every i in from..to {
      block = galley.blocks[i]
      if not block.guide.is_empty() {
        has_room(left, width, balloon, margin)
          and balloon.contains(
            left - margin,
            left + width + margin,
            block.top + down - margin,
            block.bottom + down + margin,
          )
      }
    }
}

pub spec fn has_room(left: Int, width: Int, balloon: Balloon, margin: Int) -> Bool {
  any top: Coordinate {
    balloon.contains(left - margin, left + width + margin, top - margin, top + 1 + margin)
  }
}

// Rule 7. Guides aren't part of the text, and it makes no difference where a Word ends.
pub spec fn keeps_pairs_whole(columns: [Column], paired: Str) -> Bool {
  text = spelling(glyphs_in(columns))
  every i in 0..columns.size { not cuts_a_pair(text, glyphs_in(columns[..i]).size, paired) }
}

// The place before `text[at]` is inside a run, and isn't between two of its whole pairs.
pub spec fn cuts_a_pair(text: [TaggedCharacter], at: Int, paired: Str) -> Bool {
  any from in 0..at {
    any to in at + 1..=text.size {
      is_run(text, from, to, paired) and not ((at - from) % 2 == 0 and to - at >= 2)
    }
  }
}

// The characters from `from` to `to` are the whole of a run.
pub spec fn is_run(text: [TaggedCharacter], from: Int, to: Int, paired: Str) -> Bool {
  not continues_run(text, from, paired)
    and (every at in from + 1..to { continues_run(text, at, paired) })
    and not continues_run(text, to, paired)
}

// The character at `at` goes in pairs, and is the same as the one before it.
pub spec fn continues_run(text: [TaggedCharacter], at: Int, paired: Str) -> Bool {
  0 < at < text.size
    and is_one_of(text[at].character.text, paired)
    and text[at].character.text.chars.first() == text[at - 1].character.text.chars.first()
}

// Rule 8. These are the Word's characters, each in its place. `with_rows` is proved to keep this.
pub spec fn has_just_its_rows(characters: [Character], word: Word, limit: Int) -> Bool {
  text = characters_of(word.text)
  characters.size == text.size and every at, character in characters {
    character.text == text[at] and has_its_place(character, text, at, word.is_row, limit)
  }
}

// The character at `at` is in a row just if one should form around it, and then it's in that row.
pub spec fn has_its_place(
  character: Character,
  text: [Text],
  at: Int,
  is_row: Bool,
  limit: Int,
) -> Bool {
  start = at - character.row_index
  end = start + character.row_count
  (start == end == at or (at < end and forms_row(text, start, end, is_row, limit)))
    and every from in 0..=at {
      every to in at + 1..=text.size {
        if forms_row(text, from, to, is_row, limit) { from == start and to == end }
      }
    }
}

// The characters of a Word's text from `from` to `to` should be a row.
pub spec fn forms_row(text: [Text], from: Int, to: Int, is_row: Bool, limit: Int) -> Bool {
  if is_row { return from == 0 and to == text.size }
  are_digits = (every at in from..to { is_digit(text, at) })
    and not is_digit(text, from - 1)
    and not is_digit(text, to)
  are_exclamations = (every at in from..to { is_exclamation(text, at) })
    and not is_exclamation(text, from - 1)
    and not is_exclamation(text, to)
  is_linked = (is_point(text, from - 1) and is_digit(text, from - 2))
    or (is_point(text, to) and is_digit(text, to + 1))
  2 <= to - from <= limit and (are_exclamations or (are_digits and not is_linked))
}

// These are false beyond either end of the text.
pub spec fn is_digit(text: [Text], at: Int) -> Bool {
  0 <= at < text.size and text[at].chars.first() is some('0'..='9' | '０'..='９')
}

// A "?" counts too.
pub spec fn is_exclamation(text: [Text], at: Int) -> Bool {
  0 <= at < text.size and text[at].chars.first() is some('!' | '?' | '！' | '？')
}

pub spec fn is_point(text: [Text], at: Int) -> Bool {
  0 <= at < text.size and text[at].chars.first() is some('.' | ',' | '．' | '，')
}

// Rule 8. All of each glyph's row is among these glyphs. `runs_down` says that its boxes touch,
// from left to right, in one cell.
pub spec fn has_whole_rows(glyphs: [Glyph], size: Int) -> Bool {
  every i, glyph in glyphs {
    if glyph.in_row is some(place) {
      from = i - place.index
      0 <= from
        and from + place.count <= glyphs.size
        and is_set_as_row(glyphs[from..from + place.count], size)
    }
  }
}

// The glyphs are one row, which is no wider than `size`, and each tells the truth about it.
pub spec fn is_set_as_row(row: [Glyph], size: Int) -> Bool {
  opaque
  width = row.sum(glyph => glyph.width)
  row.size <= 4
    and width <= size
    and (any glyph in row { glyph.height == cell_height(glyph) })
    and every i, glyph in row {
      glyph.in_row is some(place)
        and place.index == i
        and place.count == row.size
        and place.row_width == width
        and row[..i + 1].sum(it => it.width) == squeezed_end(row, i + 1, size)
    }
}

// Where the first `count` boxes of a row should end, from its left.
pub spec fn squeezed_end(row: [Glyph], count: Int, size: Int) -> Int {
  require 0 <= count <= row.size

  total = row.sum(glyph => measured_width(glyph))
  end = row[..count].sum(glyph => measured_width(glyph))
  if total > max(size, 0) { size * end / total } else { end }
}

// Rule 9. No break is forced between two neighbors in this column. With rule 1, that leaves each
// forced break between two columns, or else at an end of the dialogue.
pub spec fn has_no_forced_break(glyphs: [Glyph], words: [Word]) -> Bool {
  every i in 1..glyphs.size { not forces_break(words, glyphs[i - 1].word, glyphs[i].word) }
}

// A break is forced after one of the words from `from` to `to`.
pub spec fn forces_break(words: [Word], from: Int, to: Int) -> Bool {
  any i in max(from, 0)..min(to, words.size) { words[i].ends_column }
}

// Rule 10.
pub spec fn keeps_numbers_whole(columns: [Column]) -> Bool {
  text = spelling(glyphs_in(columns))
  every i in 0..columns.size { not cuts_a_number(text, glyphs_in(columns[..i]).size) }
}

// Some number has characters on both sides of the place before `text[at]`.
pub spec fn cuts_a_number(text: [TaggedCharacter], at: Int) -> Bool {
  any from in 0..at {
    any to in at + 1..=text.size { is_number(text, from, to) }
  }
}

// The characters from `from` to `to` are in one Word, and each is a digit or links two of the
// others that are.
pub spec fn is_number(text: [TaggedCharacter], from: Int, to: Int) -> Bool {
  characters = text.map(it => it.character.text)
  0 <= from < to <= text.size and every at in from..to {
    text[at].word == text[from].word
      and (is_digit(characters, at) or (from < at < to - 1 and links_digits(characters, at)))
  }
}

pub spec fn links_digits(text: [Text], at: Int) -> Bool {
  is_digit(text, at - 1) and is_point(text, at) and is_digit(text, at + 1)
}

// Rule 11. A phrase ends between each column and the next.
pub spec fn keeps_phrases_whole(columns: [Column], words: [Word]) -> Bool {
  every i in 1..columns.size {
    columns[i - 1].glyphs.last() is some(last)
      and columns[i].glyphs.first() is some(first)
      and has_phrase_break(words, last.word, first.word)
  }
}

// One of the words from `from` to `to` ends a phrase, as one with a forced break does.
pub spec fn has_phrase_break(words: [Word], from: Int, to: Int) -> Bool {
  any i in max(from, 0)..min(to, words.size) { words[i].ends_phrase or words[i].ends_column }
}

// What the refusal says is wrong with the words is so.
pub spec fn is_fault_in(refusal: Refusal, words: [Word], style: Style) -> Bool {
  text = text_of(words, words.size, style.join_limit)
  match refusal {
    :no_text => text.is_empty()
    :guide_without_text(index) => is_guide_without_text(words, index)
    :row_too_long(index) => is_too_long_for_a_row(words, index)
    :forbidden_opening => not style.exempts_dialogue_ends
      and text.first() is some(first)
      and is_one_of(first.character.text, style.never_first)
    :forbidden_closing => not style.exempts_dialogue_ends
      and text.last() is some(last)
      and is_one_of(last.character.text, style.never_last)
    :forbidden_break(index) => any at in 1..text.size {
      text[at - 1].word == index
        and forces_break(words, index, text[at].word)
        and forbids_break(text, at, style)
    }
    :missing_glyph(_) | :does_not_fit => false
  }
}

// A break before `text[at]` would go against rule 3 or rule 7.
pub spec fn forbids_break(text: [TaggedCharacter], at: Int, style: Style) -> Bool {
  0 < at < text.size
    and (is_one_of(text[at - 1].character.text, style.never_last)
      or is_one_of(text[at].character.text, style.never_first)
      or cuts_a_pair(text, at, style.paired))
}

pub spec fn is_guide_without_text(words: [Word], index: Int) -> Bool {
  words.get(index) is some(word) and word.text.is_empty() and not word.guide.is_empty()
}

pub spec fn is_too_long_for_a_row(words: [Word], index: Int) -> Bool {
  words.get(index) is some(word) and word.is_row and characters_of(word.text).size > 4
}

// The font has no box for this character at the minimum size, in a form that the dialogue's text
// has it in, or else as a guide.
pub spec fn is_lacking(
  character: Str,
  words: [Word],
  style: Style,
  measure: fn(Str, Int, Role) -> GlyphSize?,
) -> Bool {
  (any used in text_of(words, words.size, style.join_limit) {
    used.character.text == character
      and measure(character, style.min_size, role_of(used.character, :text)) is none
  }) or measure(character, guide_size_for(style.min_size, style), :guide) is none
}

pub spec fn role_of(character: Character, stacked_role: Role) -> Role {
  if character.row_count == 0 { stacked_role } else { :row }
}

pub spec fn guide_size_for(size: Int, style: Style) -> Int {
  max(size * style.guide_percent / 100, 1)
}
