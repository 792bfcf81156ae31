// Asks the font for each character's box, and sets the characters of a row side by side.

import ./glyph { Glyph, GlyphSize, InRow, Role }
import ./meaning {
  are_measured, cell_height, cell_width, character_in, has_whole_rows, measured_width, role_of,
  row_index,
}
import ./proofs/cells { row_is_whole }
import ./refusal { Refusal }
import ./rows { Character, are_in_whole_rows }

// Returns a glyph for each character. Each cell's left is at 0, and none has been stacked yet.
pub fn glyphs_of(
  characters: [Character],
  word: Size,
  size: Int,
  role: Role,
  measure: fn(Str, Int, Role) -> GlyphSize?,
) -> List<Glyph> fails Refusal {
  proved require are_in_whole_rows(characters)
  claim if succeeds { are_in_cells(result) and has_whole_rows(result, size) }
  claim if succeeds {
    have_characters(result, characters) and every glyph in result { glyph.word == word }
  }

  claim if succeeds { are_measured(result, size, role, measure) }
  claim if fails refusal { refusal is :missing_glyph(_) }
  claim if fails :missing_glyph(text) {
    characters.any(it => it.text == text and measure(text, size, role_of(it, role)) is none)
  }

  var glyphs = List<Glyph>()
  glyphs.reserve_exact(characters.size)  // Most pieces have one, and spare room would slow us down.
  while glyphs.size < characters.size {
    from = glyphs.size
    count = characters[from].row_count
    if count == 0 {
      glyphs.push(glyph_of(characters[from].text, word, size, role, measure))
    } else {
      glyphs.extend(row_of(characters[from..from + count], word, size, measure))
    }
  }

  glyphs
}

fn row_of(
  characters: [Character],
  word: Size,
  size: Int,
  measure: fn(Str, Int, Role) -> GlyphSize?,
) -> List<Glyph> fails Refusal {
  proved require 1 <= characters.size <= 4
  proved require every i, it in characters { it.row_index == i and it.row_count == characters.size }
  claim if succeeds { are_in_cells(result) and has_whole_rows(result, size) }
  claim if succeeds {
    have_characters(result, characters) and every glyph in result { glyph.word == word }
  }

  claim if succeeds { are_measured(result, size, :row, measure) }
  claim if fails refusal { refusal is :missing_glyph(_) }
  claim if fails :missing_glyph(text) {
    characters.any(it => it.text == text) and measure(text, size, :row) is none
  }

  var glyphs = List<Glyph>()
  for character in characters {
    glyphs.push(glyph_of(character.text, word, size, :row, measure))
  }

  set_row(glyphs, size)
}

fn glyph_of(
  text: Str,
  word: Size,
  size: Int,
  role: Role,
  measure: fn(Str, Int, Role) -> GlyphSize?,
) -> Glyph fails Refusal {
  box = measure(text, size, role) else fail :missing_glyph(text)
  Glyph { text, word, left: 0, top: 0, width: box.width, height: box.height }
}

// Puts glyphs side by side, from a left of 0, and squeezes them if they're wider than `size`.
fn set_row(glyphs: [Glyph], size: Int) -> List<Glyph> {
  proved require 1 <= glyphs.size <= 4
  claim are_in_cells(result) and has_whole_rows(result, size)
  claim result.size == glyphs.size and every i, glyph in result { is_joined_from(glyph, glyphs, i) }

  total = glyphs.sum(glyph => glyph.width)
  row_width = min(total, size)
  row_height = glyphs.map(glyph => glyph.height).max() else 0
  var row = List<Glyph>(), measured = 0, left = 0
  for index, glyph in glyphs {
    invariant row.size == index and every i, done in row { is_joined_from(done, glyphs, i) }
    invariant measured == glyphs[..index].sum(it => it.width), left == row.sum(it => it.width)
    invariant left == squeezed(measured, total, size), are_in_cells(row)
    invariant index == 0 or row[index - 1].left + row[index - 1].width == left
    invariant every done in row {
      cell_width(done) == row_width and cell_height(done) == row_height
    }

    invariant every i in 0..index {
      row[..i + 1].sum(it => it.width) == squeezed(glyphs[..i + 1].sum(it => it.width), total, size)
    }

    measured += glyph.width
    right = if total > size { Int(i128(size) * measured / total) } else { measured }
    in_row = InRow { index, count: glyphs.size, measured_width: glyph.width, row_width, row_height }
    row.push(Glyph { ..glyph, left, width: right - left, in_row })
    left = right
  }

  prove every i in 0..=row.size {
    row[..i].sum(it => measured_width(it)) == glyphs[..i].sum(it => it.width)
  }

  proof row_is_whole(row, size)
  row
}

// The rest is only for claims.

pub spec fn have_characters(glyphs: [Glyph], characters: [Character]) -> Bool {
  glyphs.size == characters.size
    and every i, glyph in glyphs { character_in(glyph) == characters[i] }
}

// Each glyph fits in its cell, whose left is at 0, and each row's glyphs touch.
pub spec fn are_in_cells(glyphs: [Glyph]) -> Bool {
  every i, glyph in glyphs {
    0 <= glyph.left
      and glyph.left + glyph.width <= cell_width(glyph)
      and glyph.height <= cell_height(glyph)
      and (row_index(glyph) == 0 or (i > 0 and is_joined(glyph, glyphs[i - 1])))
  }
}

pub spec fn is_joined(glyph: Glyph, before: Glyph) -> Bool {
  glyph.left == before.left + before.width
    and cell_width(glyph) == cell_width(before)
    and cell_height(glyph) == cell_height(before)
}

// This is the glyph at `index`, once they've been made into a row.
spec fn is_joined_from(glyph: Glyph, glyphs: [Glyph], index: Int) -> Bool {
  glyphs.get(index) is some(measured)
    and glyph.text == measured.text
    and glyph.word == measured.word
    and glyph.height == measured.height
    and glyph.in_row is some(place)
    and place.index == index
    and place.count == glyphs.size
    and place.measured_width == measured.width
}

spec fn squeezed(end: Int, total: Int, size: Int) -> Int {
  if total > max(size, 0) { size * end / total } else { end }
}
