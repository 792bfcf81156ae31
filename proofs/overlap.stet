// The proof that glyphs which are in reading order never cover one another.

import /glyph { Glyph }
import /layout { Column }
import /meaning { are_apart, cell_bottom, cell_top, has_no_overlap, is_in_reading_order, runs_down }

pub proof fn reading_order_has_no_overlap(columns: [Column]) {
  require is_in_reading_order(columns)
  claim has_no_overlap(columns)

  prove every column in columns { are_apart(column.glyphs) and are_apart(column.guides) } by {
    // The same reason covers the glyphs and the guides.
    running_down_keeps_apart(column.glyphs)
    running_down_keeps_apart(column.guides)
  }
}

proof fn running_down_keeps_apart(glyphs: [Glyph]) {
  require runs_down(glyphs)
  claim are_apart(glyphs)

  prove every j in 0..glyphs.size {
    every i in 0..j { is_before(glyphs[i], glyphs[j]) }
  }
}

spec fn is_before(this: Glyph, that: Glyph) -> Bool {
  cell_bottom(this) <= cell_top(that)
    or (this.left + this.width <= that.left
      and cell_top(this) == cell_top(that)
      and cell_bottom(this) == cell_bottom(that))
}
