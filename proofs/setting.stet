// Lemmas for setting.stet.

part of setting

spec fn is_slid_from(block: Block, other: Block) -> Bool {
  block == Block { ..other, glyphs: block.glyphs, guide: block.guide }
    and are_slid_from(block.glyphs, other.glyphs)
    and are_slid_from(block.guide, other.guide)
}

spec fn are_all_slid_from(these: [Block], those: [Block]) -> Bool {
  these.size == those.size and every i, this in these { is_slid_from(this, those[i]) }
}

proof fn sliding_keeps_blocks_tight(these: [Block], those: [Block]) {
  require are_all_slid_from(these, those)
  require every block in those { is_tight(block) }
  claim every i, block in these { is_tight(block) } by {
    // Neither the word nor its guide has changed its height.
    alike_are_as_tall(block.glyphs, those[i].glyphs)
    alike_are_as_tall(block.guide, those[i].guide)
  }
}

proof fn sliding_keeps_rows_whole(these: [Block], those: [Block], size: Int) {
  require are_all_slid_from(these, those)
  require every block in those { has_whole_rows(block.glyphs, size) }
  claim every i, block in these { has_whole_rows(block.glyphs, size) } by {
    alike_keep_rows(block.glyphs, those[i].glyphs, size)
  }
}

proof fn sliding_keeps_the_boxes(
  these: [Block],
  those: [Block],
  size: Int,
  guide_size: Int,
  measure: fn(Str, Int, Role) -> GlyphSize?,
) {
  require are_all_slid_from(these, those)
  claim if have_measured_boxes(those, size, guide_size, measure) {
    have_measured_boxes(these, size, guide_size, measure)
  }
}

proof fn sliding_keeps_the_strip(these: [Block], those: [Block]) {
  require are_all_slid_from(these, those)
  require form_a_strip(those)
  claim form_a_strip(these)
}

proof fn sliding_keeps_the_bands(
  these: [Block],
  those: [Block],
  text_width: Int,
  guide_width: Int,
) {
  require are_all_slid_from(these, those)
  require fill_bands(those, text_width, guide_width)
  claim fill_bands(these, text_width, guide_width)
}
