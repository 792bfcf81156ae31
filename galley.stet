// The dialogue set at one size, as a single strip that hasn't been cut into columns.

import ./balloon { Length }
import ./refusal { Refusal }
import ./script { Break, Piece }
import ./style { Style }

// Whether a character belongs to the dialogue or to a guide, which may have a font of its own.
pub type Role = text | guide

// The box that holds a character's vertical form. Its height is the advance down the column.
pub data GlyphSize { width: Length, height: Length }

// A character and its box. `word` is the index of the Word that it came from.
pub data Glyph { text: Text, word: Size, left: Int, top: Int, width: Length, height: Length }

pub fn Glyph.right(self) -> Int { @left + @width }

pub fn Glyph.bottom(self) -> Int { @top + @height }

// A piece that has been set. Its glyphs are placed from the column's left and the strip's top.
pub data Block {
  glyphs: List<Glyph>,
  guide: List<Glyph>,
  top: Int,
  bottom: Int,
  break_after: Break,

  // How many of the blocks up to and including this one have a guide.
  guides_so_far: Int,
}

pub data Galley {
  size: Int,
  guide_size: Int,

  // Each column has a band for its text, and one to the right of that for its guides.
  text_width: Int,
  guide_width: Int,

  // The distance from one column to the next. It leaves room for guides beside every column if any
  // has them, since uneven columns would look like a mistake.
  pitch: Int,
  blocks: List<Block>,
} where text_width >= 1 and guide_width >= 0 and pitch >= text_width + guide_width

// Returns the height of a column that holds the blocks from `from` to `to`.
pub fn Galley.height_of(self, from: Int, to: Int) -> Int {
  @blocks[to - 1].bottom - @blocks[from].top
}

pub fn Galley.has_guide(self, from: Int, to: Int) -> Bool {
  not @blocks[from].guide.is_empty() or @blocks[to - 1].guides_so_far > @blocks[from].guides_so_far
}

pub fn Galley.height(self) -> Int { @height_of(0, @blocks.size) }

// Returns how wide `count` columns are, without the first one's guides.
pub fn Galley.width_of(self, count: Int) -> Int { (count - 1) * @pitch + @text_width }

pub fn Galley.most_columns_in(self, width: Int) -> Int {
  if width < @text_width { 0 } else { min((width - @text_width) / @pitch + 1, @blocks.size) }
}

pub fn set_galley(
  pieces: [Piece],
  size: Int,
  style: Style,
  measure: fn(Str, Int, Role) -> GlyphSize?,
) -> Galley fails Refusal {
  guide_size = max(size * style.guide_percent / 100, 1)

  // Text of no width still needs a place in the balloon, so its band is never empty.
  var blocks = List<Block>(), text_width = 1, guide_width = 0, top = 0, guides_so_far = 0
  for piece in pieces {
    var glyphs = glyphs_of(piece.characters, piece.word, text => measure(text, size, :text))
    var guide = glyphs_of(piece.guide, piece.word, text => measure(text, guide_size, :guide))
    for glyph in glyphs { text_width = max(text_width, glyph.width) }
    for glyph in guide { guide_width = max(guide_width, glyph.width) }

    // The shorter of a word and its guide is spread to match the longer, so neither overhangs.
    height = max(total_height(glyphs), total_height(guide))
    spread(edit glyphs, top, height)
    spread(edit guide, top, height)
    if not guide.is_empty() { guides_so_far += 1 }
    bottom = top + height
    blocks.push(Block { glyphs, guide, top, bottom, break_after: piece.break_after, guides_so_far })
    top = bottom
  }

  for edit block in blocks {
    center(edit block.glyphs, 0, text_width)
    center(edit block.guide, text_width, guide_width)
  }

  pitch = text_width + guide_width + size * style.gap_percent / 100
  Galley { size, guide_size, text_width, guide_width, pitch, blocks }
}

fn glyphs_of(characters: [Text], word: Size, measure: fn(Str) -> GlyphSize?) -> List<Glyph>
    fails Refusal {
  var glyphs = List<Glyph>()
  for text in characters {
    box = measure(text) else fail :missing_glyph(text)
    glyphs.push(Glyph { text, word, left: 0, top: 0, width: box.width, height: box.height })
  }

  glyphs
}

fn total_height(glyphs: [Glyph]) -> Int { glyphs.sum(glyph => glyph.height) }

// Stacks glyphs so that they fill `height`. Each gets an equal share of the spare room, with half
// of it above and half below.
fn spread(edit glyphs: [Glyph], top: Int, height: Int) {
  spare = height - total_height(glyphs)
  count = glyphs.size
  var used = 0
  for i in 0..count {
    glyphs[i].top = top + used + Int(i128(spare) * (2 * i + 1) / (2 * count))
    used += glyphs[i].height
  }
}

fn center(edit glyphs: [Glyph], left: Int, width: Int) {
  for edit glyph in glyphs { glyph.left = left + (width - glyph.width) / 2 }
}
