import ./glyph { Glyph, InRow }
import ./samples { galley_of, words_of }
import ./script { cut_into_pieces }

fn corners(glyphs: [Glyph]) -> List<(Int, Int)> { glyphs.map(glyph => (glyph.left, glyph.top)) }

test "characters are stacked, and narrow ones are centered" {
  galley = galley_of("あAい")
  expect corners(galley.blocks.flat_map(block => block.glyphs)) == [(0, 0), (5, 20), (0, 40)]
  expect galley.height() == 60 and galley.height_of(1, 3) == 40
}

test "a short guide is spread along its word" {
  block = galley_of("あ 時計=とけい").blocks[1]
  expect corners(block.glyphs) == [(0, 20), (0, 40)]
  expect corners(block.guide) == [(20, 21), (20, 35), (20, 48)]
}

test "a long guide makes room for itself" {
  blocks = galley_of("志=こころざし を").blocks
  expect corners(blocks[0].glyphs) == [(0, 15)]
  expect corners(blocks[0].guide) == [(20, 0), (20, 10), (20, 20), (20, 30), (20, 40)]
  expect corners(blocks[1].glyphs) == [(0, 50)]
}

test "a guide is measured in its own role and at its own size" {
  style = Style { ..Style.usual(1, 100, 1, 0), guide_percent: 40 }
  var asked = List<Text>()
  _ = set_galley(cut_into_pieces(words_of("木=き"), style), 30, style, (text, size, role) => {
    asked.push("{text} {size} {role.name}")
    GlyphSize { width: 1, height: 1 }
  })

  expect asked == ["木 30 text", "き 12 guide"]
}

test "a character that the font lacks is named" {
  expect galley_of("あ☃") fails :missing_glyph("☃")
  expect galley_of("雪=☃") fails :missing_glyph("☃")
}

fn boxes(glyphs: [Glyph]) -> List<(Int, Int, Int)> {
  glyphs.map(glyph => (glyph.left, glyph.top, Int(glyph.width)))
}

test "a row takes one cell, and is squeezed only if it's wider than the type" {
  expect boxes(galley_of("[AB]").blocks[0].glyphs) == [(0, 0, 10), (10, 0, 10)]
  expect boxes(galley_of("[ABC]").blocks[0].glyphs) == [(0, 0, 6), (6, 0, 7), (13, 0, 7)]
  expect boxes(galley_of("[あAい]").blocks[0].glyphs) == [(0, 0, 8), (8, 0, 4), (12, 0, 8)]
  expect boxes(galley_of("あ [A]").blocks[1].glyphs) == [(5, 20, 10)]
  expect galley_of("あ [ABCD] い").height() == 60
}

test "columns are spaced by a row's final width" {
  expect galley_of("[A] B").text_width == 10
  expect galley_of(each("[AB] C", "[あいうえ] A")).text_width == 20
}

test "a glyph says where it is in its row, and how wide it was" {
  glyphs = galley_of("あ [Aい]").blocks.flat_map(block => block.glyphs)
  expect glyphs.map(glyph => glyph.in_row) == [
    none,
    InRow { index: 0, count: 2, measured_width: 10, row_width: 20, row_height: 20 },
    InRow { index: 1, count: 2, measured_width: 20, row_width: 20, row_height: 20 },
  ]
}

test "a row is spread against its guide as one glyph" {
  block = galley_of("[OK]=おうけい").blocks[0]
  expect corners(block.glyphs) == [(0, 10), (10, 10)]
  expect corners(block.guide) == [(20, 0), (20, 10), (20, 20), (20, 30)]
}

// Sets a row of three, in a font whose boxes are these in turn.
fn row_of_boxes(size: Int, sizes: [(Int, Int)]) -> List<(Int, Int, Int)> {
  style = Style.usual(1, 100, 1, 0)
  galley = set_galley(cut_into_pieces(words_of("[012]"), style), size, style, (text, _, role) => {
    (width, height) = sizes[text.to_int() else panic("the row has digits")]
    if role is :row { GlyphSize { width, height } } else { none }
  })

  boxes(galley.blocks[0].glyphs)
}

test "a row's horizontal forms are centered down the tallest, rounding toward the top" {
  expect row_of_boxes(20, [(6, 15), (4, 20), (5, 19)]) == [(0, 2, 6), (6, 0, 4), (10, 0, 5)]
}

test "a row may have boxes of no size, or of the largest" {
  most = 2_147_483_647
  expect row_of_boxes(20, [(0, 0), (0, 0), (0, 0)]) == [(0, 0, 0), (0, 0, 0), (0, 0, 0)]
  expect row_of_boxes(most, [(most, most), (most, most), (most, most)])
    == [(0, 0, 715_827_882), (715_827_882, 0, 715_827_882), (1_431_655_764, 0, 715_827_883)]
}
