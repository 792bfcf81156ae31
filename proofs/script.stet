// Lemmas for script.stet.

part of script

spec fn differ_only_in_breaks(these: [Piece], those: [Piece]) -> Bool {
  these.size == those.size and every i, this in these {
    this.word == those[i].word
      and this.characters == those[i].characters
      and this.guide == those[i].guide
  }
}

proof fn breaks_spell_nothing(these: [Piece], those: [Piece]) {
  require differ_only_in_breaks(these, those)
  claim these.flat_map(piece => tagged(piece.word, piece.characters))
    == those.flat_map(piece => tagged(piece.word, piece.characters))
  claim these.flat_map(piece => tagged(piece.word, piece.guide))
    == those.flat_map(piece => tagged(piece.word, piece.guide))
}
