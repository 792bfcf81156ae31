// Lemmas for rule 8: rows stay whole as their glyphs are moved.

import /glyph { Glyph, are_alike }
import /meaning { has_whole_rows, is_set_as_row, measured_width, squeezed_end }

pub proof fn row_is_whole(row: [Glyph], size: Int) {
  require is_set_as_row(row, size)
  claim has_whole_rows(row, size)
}

pub proof fn alike_keep_rows(these: [Glyph], those: [Glyph], size: Int) {
  require are_alike(these, those), has_whole_rows(those, size)
  claim has_whole_rows(these, size)

  prove every from in 0..=these.size {
    every to in from..=these.size {
      if is_set_as_row(those[from..to], size) { is_set_as_row(these[from..to], size) }
    }
  } by {
    alike_make_a_row(these[from..to], those[from..to], size)
  }
}

proof fn alike_make_a_row(these: [Glyph], those: [Glyph], size: Int) {
  require are_alike(these, those), is_set_as_row(those, size)
  claim is_set_as_row(these, size)

  prove every count in 0..=these.size {
    these[..count].sum(glyph => glyph.width) == those[..count].sum(glyph => glyph.width)
      and squeezed_end(these, count, size) == squeezed_end(those, count, size)
  } by {
    alike_are_as_wide(these, those)
    alike_are_as_wide(these[..count], those[..count])
  }
}

proof fn alike_are_as_wide(these: [Glyph], those: [Glyph]) {
  require are_alike(these, those)
  claim these.sum(glyph => glyph.width) == those.sum(glyph => glyph.width)
  claim these.sum(glyph => measured_width(glyph)) == those.sum(glyph => measured_width(glyph))
}
