// What every layout has to satisfy (NOTES.md). These look only at what the caller gave and what it
// gets back, and use none of the search's code, so that one slip can't be in both.

import ./balloon { Balloon }
import ./galley { Glyph }
import ./layout { Column, Layout }
import ./script { Word }
import ./style { Style }

pub fn is_sound(layout: Layout, words: [Word], balloon: Balloon, style: Style) -> Bool {
  style.min_size <= layout.size <= style.max_size
    and has_every_character(layout, words)
    and is_in_reading_order(layout)
    and keeps_margin(layout, balloon, style.margin)
    and avoids_forbidden_ends(layout, style)
    and keeps_guides_beside_words(layout)
}

// The glyphs spell out the words, and the guides their guides.
fn has_every_character(layout: Layout, words: [Word]) -> Bool {
  var text = List<(Int, u8)>(), guides = List<(Int, u8)>()
  for index, word in words {
    for byte in word.text.bytes { text.push((index, byte)) }
    for byte in word.guide.bytes { guides.push((index, byte)) }
  }

  bytes_by_word(layout.columns.flat_map(column => column.glyphs)) == text
    and bytes_by_word(layout.columns.flat_map(column => column.guides)) == guides
}

fn bytes_by_word(glyphs: [Glyph]) -> List<(Int, u8)> {
  var bytes = List<(Int, u8)>()
  for glyph in glyphs {
    for byte in glyph.text.bytes { bytes.push((glyph.word, byte)) }
  }

  bytes
}

fn is_in_reading_order(layout: Layout) -> Bool {
  columns = layout.columns
  columns.all(column => runs_down(column.glyphs) and runs_down(column.guides))
    and every i in 1..columns.size {
      is_left_of(columns[i].glyphs, columns[i - 1].glyphs)
        and is_left_of(columns[i].guides, columns[i - 1].glyphs)
    }
}

fn runs_down(glyphs: [Glyph]) -> Bool {
  every i in 1..glyphs.size { glyphs[i - 1].bottom() <= glyphs[i].top }
}

fn is_left_of(these: [Glyph], those: [Glyph]) -> Bool {
  these.all(this => those.all(that => this.right() <= that.left))
}

fn keeps_margin(layout: Layout, balloon: Balloon, margin: Int) -> Bool {
  layout.columns.all(column => {
    column.glyphs.all(glyph => is_inside(glyph, balloon, margin))
      and column.guides.all(guide => is_inside(guide, balloon, margin))
  })
}

// The glyph's box, grown by the margin on every side, is inside each slice that it crosses.
fn is_inside(glyph: Glyph, balloon: Balloon, margin: Int) -> Bool {
  balloon.left <= glyph.left - margin
    and glyph.right() + margin <= balloon.right
    and every x in glyph.left - margin..glyph.right() + margin {
      balloon.slice(x).top <= glyph.top - margin
        and glyph.bottom() + margin <= balloon.slice(x).bottom
    }
}

fn avoids_forbidden_ends(layout: Layout, style: Style) -> Bool {
  layout.columns.all(column => {
    column.glyphs.first() is some(first)
      and not is_one_of(first, style.never_first)
      and column.glyphs.last() is some(last)
      and not is_one_of(last, style.never_last)
  })
}

fn is_one_of(glyph: Glyph, list: Str) -> Bool {
  list.chars.any(listed => glyph.text.starts_with("{listed}"))
}

fn keeps_guides_beside_words(layout: Layout) -> Bool {
  glyphs = layout.columns.flat_map(column => column.glyphs)
  guides = layout.columns.flat_map(column => column.guides)
  reach = max(widest(glyphs), 1) + widest(guides)
  layout.columns.all(column => {
    is_left_of(column.glyphs, column.guides)
      and column.guides.all(guide => is_beside_its_word(guide, column, reach))
  })
    and every i in 1..layout.columns.size {
      not splits_guided_word(layout.columns[i - 1], layout.columns[i])
    }
}

fn widest(glyphs: [Glyph]) -> Int { glyphs.map(glyph => glyph.width).max() else 0 }

// `reach` is the most that a character and a guide may span together.
fn is_beside_its_word(guide: Glyph, column: Column, reach: Int) -> Bool {
  column.glyphs.all(glyph => {
    if glyph.word == guide.word {
      guide.right() - glyph.left <= reach
    } else {
      not is_level(glyph, guide)
    }
  })
    and twice_middle(column.glyphs, guide.word) is some(of_word)
    and twice_middle(column.guides, guide.word) is some(of_guide)
    and (of_word - of_guide).abs() <= 1
}

fn is_level(a: Glyph, b: Glyph) -> Bool { a.top < b.bottom() and b.top < a.bottom() }

// Returns none if the word isn't among these glyphs.
fn twice_middle(glyphs: [Glyph], word: Int) -> Int? {
  first = try glyphs.first_where(glyph => glyph.word == word)
  last = try glyphs.last_where(glyph => glyph.word == word)
  first.top + last.bottom()
}

fn splits_guided_word(before: Column, after: Column) -> Bool {
  before.glyphs.last() is some(last)
    and after.glyphs.first() is some(first)
    and last.word == first.word
    and (before.guides + after.guides).any(guide => guide.word == last.word)
}
