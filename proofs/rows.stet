// Lemmas for rows.stet.

part of rows

spec fn are_kinds_of(kinds: [Kind], text: [Text]) -> Bool {
  kinds.size == text.size and every at, kind in kinds {
    (kind is :digit) == is_digit(text, at)
      and (kind is :exclamation) == is_exclamation(text, at)
      and (kind is :point) == is_point(text, at)
  }
}

// The only row that can form around a character is the whole stretch of its kind.
proof fn stretch_decides(
  kinds: [Kind],
  text: [Text],
  from: Int,
  to: Int,
  limit: Int,
  character: Character,
  at: Int,
) {
  require are_kinds_of(kinds, text), 0 <= from <= at < to <= kinds.size
  require every k in from..to { kinds[k] == kinds[from] }
  require from == 0 or kinds[from - 1] != kinds[from], to == kinds.size or kinds[to] != kinds[from]
  require if forms_row(text, from, to, false, limit) {
    character.row_index == at - from and character.row_count == to - from
  } else {
    character.row_index == 0 and character.row_count == 0
  }

  claim has_its_place(character, text, at, false, limit)
}
