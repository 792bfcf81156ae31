// Lemmas for galley.stet.

part of galley

spec fn are_slid_from(these: [Glyph], those: [Glyph]) -> Bool {
  are_alike(these, those) and every i, this in these { this.top == those[i].top }
}

spec fn Block.is_slid_from(self, other: Block) -> Bool {
  self == Block { ..other, glyphs: @glyphs, guide: @guide }
    and are_slid_from(@glyphs, other.glyphs)
    and are_slid_from(@guide, other.guide)
}

proof fn sliding_keeps_the_strip(these: [Block], those: [Block]) {
  require these.size == those.size, every i, this in these { this.is_slid_from(those[i]) }
  require form_a_strip(those)
  claim form_a_strip(these)
}

proof fn sliding_keeps_the_bands(
  these: [Block],
  those: [Block],
  text_width: Int,
  guide_width: Int,
) {
  require these.size == those.size, every i, this in these { this.is_slid_from(those[i]) }
  require fill_bands(those, text_width, guide_width)
  claim fill_bands(these, text_width, guide_width)
}

// The spare room that's above glyph i.
spec fn share(spare: Int, i: Int, count: Int) -> Int {
  require count > 0

  spare * (2 * i + 1) / (2 * count)
}

proof fn outer_shares_match(spare: Int, count: Int) {
  require spare >= 0, count > 0
  claim 0 <= share(spare, 0, count)
  claim spare - 1 <= share(spare, 0, count) + share(spare, count - 1, count) <= spare
}

proof fn guides_add_up(galley: Galley, from: Int, to: Int) {
  require 0 <= from < to <= galley.blocks.size
  decreases to
  claim galley.blocks[to - 1].guides_so_far >= galley.blocks[from].guides_so_far
  claim (galley.blocks[to - 1].guides_so_far > galley.blocks[from].guides_so_far)
    == galley.is_guided(from + 1, to)

  if from + 1 < to { guides_add_up(galley, from, to - 1) }
}

pub proof fn tops_go_down(galley: Galley, from: Int, to: Int) {
  require 0 <= from <= to < galley.blocks.size
  decreases to
  claim galley.blocks[from].top <= galley.blocks[to].top

  if from < to { tops_go_down(galley, from, to - 1) }
}

proof fn alike_are_as_tall(these: [Glyph], those: [Glyph]) {
  require are_alike(these, those)
  claim these.sum(glyph => glyph.height) == those.sum(glyph => glyph.height)
}
