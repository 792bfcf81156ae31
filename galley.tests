import ./samples { galley_of, words_of }
import ./script { cut_into_pieces }

fn corners(glyphs: [Glyph]) -> List<(Int, Int)> { glyphs.map(glyph => (glyph.left, glyph.top)) }

test "characters are stacked, and narrow ones are centered" {
  galley = galley_of("あAい")
  expect corners(galley.blocks.flat_map(block => block.glyphs)) == [(0, 0), (5, 20), (0, 40)]
  expect galley.height() == 60 and galley.height_of(1, 3) == 40
}

test "columns are only spaced for guides if there are some" {
  expect galley_of("空").width_of(3) == 20 + 2 * 24
  expect galley_of("空=そら").width_of(3) == 20 + 2 * 34
}

test "a short guide is spread along its word" {
  block = galley_of("あ 時計=とけい").blocks[1]
  expect corners(block.glyphs) == [(0, 20), (0, 40)]
  expect corners(block.guide) == [(20, 21), (20, 35), (20, 48)]
}

test "a long guide makes room for itself" {
  blocks = galley_of("志=こころざし を").blocks
  expect corners(blocks[0].glyphs) == [(0, 15)]
  expect corners(blocks[0].guide) == [(20, 0), (20, 10), (20, 20), (20, 30), (20, 40)]
  expect corners(blocks[1].glyphs) == [(0, 50)]
}

test "a guide is measured in its own role and at its own size" {
  style = Style { ..Style.usual(1, 100, 1, 0), guide_percent: 40 }
  var asked = List<Text>()
  _ = set_galley(cut_into_pieces(words_of("木=き"), style), 30, style, (text, size, role) => {
    asked.push("{text} {size} {role.name}")
    GlyphSize { width: 1, height: 1 }
  })

  expect asked == ["木 30 text", "き 12 guide"]
}

test "a character that the font lacks is named" {
  expect galley_of("あ☃") fails :missing_glyph("☃")
  expect galley_of("雪=☃") fails :missing_glyph("☃")
}
