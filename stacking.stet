// Stacks cells down a column, and centers them across it.

part proofs/stacking

import ./glyph { Glyph, are_alike }
import ./meaning { cell_bottom, cell_height, cell_top, cell_width, row_index, runs_down }
import ./measuring { are_in_cells, is_joined }

pub fn total_height(glyphs: [Glyph]) -> Int {
  claim result == height_of_cells(glyphs)

  glyphs.sum(glyph => if glyph.begins_cell() { glyph.cell_height() } else { 0 })
}

// Stacks cells so that they fill `height`. Each gets an equal share of the spare room, with half of
// it above and half below. A glyph is centered down its cell.
pub fn spread(edit glyphs: [Glyph], top: Int, height: Int) {
  proved require are_in_cells(glyphs) and height_of_cells(glyphs) <= height
  claim are_in_cells(glyphs)
  claim are_alike(glyphs, old glyphs) and are_stacked(glyphs, top, top + height)
  claim if not glyphs.is_empty() { 0 <= 2 * top + height - twice_middle_of(glyphs) <= 1 }

  spare = height - total_height(glyphs)
  count = glyphs.count(glyph => glyph.begins_cell())
  var used = 0, cells = 0, line = top
  for i in 0..glyphs.size {
    invariant are_alike(glyphs, old glyphs),
      every k, glyph in glyphs { glyph.left == (old glyphs)[k].left }
    invariant used == height_of_cells((old glyphs)[..i])
    invariant cells == (old glyphs)[..i].count(glyph => row_index(glyph) == 0)
    invariant if i > 0 {
      1 <= cells <= count and cell_top(glyphs[0]) == top + share(spare, 0, count)
    }

    invariant if i > 0 {
      cell_top(glyphs[i - 1]) == line
        and cell_bottom(glyphs[i - 1]) == top + used + share(spare, cells - 1, count)
    }

    invariant if i > 0 {
      are_stacked(glyphs[..i], top, top + used + share(spare, cells - 1, count))
    }

    if glyphs[i].begins_cell() {
      line = top + used + Int(i128(spare) * (2 * cells + 1) / (2 * count))
      used += glyphs[i].cell_height()
      cells += 1
    }

    glyphs[i].top = line + (glyphs[i].cell_height() - glyphs[i].height) / 2
  }

  proof if count > 0 { outer_shares_match(spare, count) }
}

// Returns the width of a band once it has these glyphs too.
pub fn widened(width: Int, glyphs: [Glyph]) -> Int {
  claim result >= width and are_no_wider(glyphs, result)
  claim result == width or has_width(glyphs, result)

  var widest = width
  for glyph in glyphs { widest = max(widest, glyph.cell_width()) }
  widest
}

// Centers each cell in a band. A glyph keeps its place in its row.
pub fn center(edit glyphs: [Glyph], left: Int, width: Int) {
  proved require are_in_cells(glyphs) and are_no_wider(glyphs, width)
  claim are_slid_from(glyphs, old glyphs) and are_between(glyphs, left, left + width)

  for edit glyph in glyphs { glyph.left += left + (width - glyph.cell_width()) / 2 }
}

// The rest is only for claims.

// A row's height counts once.
pub spec fn height_of_cells(glyphs: [Glyph]) -> Int {
  glyphs.sum(glyph => if row_index(glyph) == 0 { cell_height(glyph) } else { 0 })
}

pub spec fn are_stacked(glyphs: [Glyph], top: Int, bottom: Int) -> Bool {
  runs_down(glyphs)
    and (glyphs.is_empty() or row_index(glyphs[0]) == 0)
    and every glyph in glyphs { top <= cell_top(glyph) and cell_bottom(glyph) <= bottom }
}

pub spec fn twice_middle_of(glyphs: [Glyph]) -> Int {
  require not glyphs.is_empty()

  cell_top(glyphs[0]) + cell_bottom(glyphs[glyphs.size - 1])
}

pub spec fn are_no_wider(glyphs: [Glyph], width: Int) -> Bool {
  every glyph in glyphs { cell_width(glyph) <= width }
}

pub spec fn has_width(glyphs: [Glyph], width: Int) -> Bool {
  any glyph in glyphs { cell_width(glyph) == width }
}

pub spec fn are_between(glyphs: [Glyph], left: Int, right: Int) -> Bool {
  every glyph in glyphs { left <= glyph.left and glyph.left + glyph.width <= right }
}

pub spec fn are_slid_from(these: [Glyph], those: [Glyph]) -> Bool {
  are_alike(these, those) and every i, this in these {
    this.top == those[i].top and (row_index(this) == 0 or (i > 0 and is_joined(this, these[i - 1])))
  }
}
