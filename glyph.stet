// A character's box, as the caller's font measures it and as a layout places it.

import ./balloon { Length }

// Whether a character belongs to the dialogue or to a guide, which may have a font of its own. One
// in a row belongs to the dialogue too, and is wanted in its horizontal form.
pub type Role = text | guide | row

// The box that holds a character's vertical form, whose height is the advance down the column. For
// a row it holds the horizontal form, whose width is the advance across.
pub data GlyphSize { width: Length, height: Length }

// A character and its box. `word` is the index of the Word that it came from.
pub data Glyph {
  text: Text,
  word: Size,
  left: Int,
  top: Int,
  width: Length,
  height: Length,

  // This is none unless the character is in a row, where it's drawn in its horizontal form.
  in_row: InRow? = none,
}

// A glyph's part in a row of `count`, in which it's at `index` from the left.
pub data InRow {
  index: Size,
  count: Size,

  // The width that the font gave. To draw the glyph, squeeze it from this to its own width.
  measured_width: Length,

  // The whole row's box, after any squeezing.
  row_width: Length,
  row_height: Length,
} where index < count

pub fn Glyph.right(self) -> Int { @left + @width }

pub fn Glyph.bottom(self) -> Int { @top + @height }

// A cell is a whole row, or else one glyph.
pub fn Glyph.begins_cell(self) -> Bool { (@in_row?.index else 0) == 0 }

pub fn Glyph.cell_width(self) -> Length { @in_row?.row_width else @width }

pub fn Glyph.cell_height(self) -> Length { @in_row?.row_height else @height }

pub fn Glyph.cell_top(self) -> Int { @top - (@cell_height() - @height) / 2 }

// The rest is only for claims.

// These are the same glyphs as those, wherever they've been put.
pub spec fn are_alike(these: [Glyph], those: [Glyph]) -> Bool {
  these.size == those.size and every i, this in these {
    this.text == those[i].text
      and this.word == those[i].word
      and this.width == those[i].width
      and this.height == those[i].height
      and this.in_row == those[i].in_row
  }
}
