// Fits Japanese dialogue into a speech balloon, in columns that run from right to left.

import ./balloon { Balloon }
import ./galley { GlyphSize, Role }
import ./layout { Layout }
import ./meaning { keeps_rules }
import ./refusal { Refusal }
import ./rules { is_sound }
import ./script { Word, cut_into_pieces }
import ./search { best_layouts }
import ./style { Style }

// Returns the best few ways to letter a balloon, best first. Each breaks the text differently.
//
// `measure(character, size, role)` gives the box of one character at a type size, or none if the
// font lacks it. A character may be several code points, such as a kanji and its variation
// selector.
export fn fit(
  words: [Word],
  balloon: Balloon,
  style: Style,
  measure: fn(Str, Int, Role) -> GlyphSize?,
) -> List<Layout> fails Refusal {
  claim if succeeds {
    not result.is_empty() and every layout in result { keeps_rules(layout, words, balloon, style) }
  }

  layouts = best_layouts(cut_into_pieces(words, style), balloon, style, measure)
  if layouts.is_empty() { fail :does_not_fit }
  if not layouts.all(layout => is_sound(layout, words, balloon, style)) {
    panic("the search made a layout that breaks a rule")
  }

  layouts
}
