// Why a dialogue can't be lettered.
pub type Refusal =
  // The words have no characters.
  | no_text
  // The word at this index has a guide and no text.
  | guide_without_text(Size)
  // The dialogue opens with a character that may not begin a column, and the style doesn't exempt
  // it.
  | forbidden_opening
  // The dialogue closes with a character that may not end a column, and the style doesn't exempt
  // it.
  | forbidden_closing
  // The caller had no box for this character at the minimum size, and no layout was found at a
  // larger one. A tight fit there may have been missed.
  | missing_glyph(Text)
  // There's no room for the dialogue, even at the minimum size.
  | does_not_fit
  // The word at this index is marked as a row, and has more than four characters.
  | row_too_long(Size)
  // A break is forced after the text of the word at this index, by that word or an empty one after
  // it. It would cut a pair, or leave a forbidden character at one end of a column.
  | forbidden_break(Size)
