// Lemmas for stacking.stet.

part of stacking

// The spare room that's above cell i.
spec fn share(spare: Int, i: Int, count: Int) -> Int {
  require count > 0

  spare * (2 * i + 1) / (2 * count)
}

proof fn outer_shares_match(spare: Int, count: Int) {
  require spare >= 0, count > 0
  claim 0 <= share(spare, 0, count)
  claim spare - 1 <= share(spare, 0, count) + share(spare, count - 1, count) <= spare
}

pub proof fn alike_are_as_tall(these: [Glyph], those: [Glyph]) {
  require are_alike(these, those)
  claim height_of_cells(these) == height_of_cells(those)
}
