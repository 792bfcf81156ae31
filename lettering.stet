// Fits Japanese dialogue into a speech balloon, in columns that run from right to left.

import ./balloon { Balloon }
import ./glyph { GlyphSize, Role }
import ./layout { Layout }
import ./meaning {
  fits, guide_size_for, has_measured_boxes, has_no_overlap, is_fault_in, is_lacking,
  keeps_phrases_whole, keeps_rules,
}
import ./proofs/overlap { reading_order_has_no_overlap }
import ./refusal { Refusal }
import ./rules { is_sound }
import ./script { Word, cut_into_pieces }
import ./search { best_layouts }
import ./setting { set_galley }
import ./style { Style }

// Returns the best few ways to letter a balloon, best first. Each breaks the text differently. The
// first splits a phrase only if the dialogue doesn't fit at its size with the phrases whole.
//
// `measure(character, size, role)` gives the box of one character at a type size, or none if the
// font lacks it. A character may be several code points, such as a kanji and its variation
// selector. The role `row` asks for its horizontal form.
export fn fit(
  words: [Word],
  balloon: Balloon,
  style: Style,
  measure: fn(Str, Int, Role) -> GlyphSize?,
) -> List<Layout> fails Refusal {
  // Every layout keeps rules 1 to 5 and 7 to 10.
  claim if succeeds {
    not result.is_empty() and every layout in result { keeps_rules(layout, words, balloon, style) }
  }

  // No glyph covers another, in a row or out of one.
  claim if succeeds {
    every layout in result { has_no_overlap(layout.columns) }
  }

  // A claim that calls `measure` is only about a font whose answers never change.
  claim if succeeds {
    every layout in result { has_measured_boxes(layout, measure) }
  }

  // So a guide's box is the one for the size that the style asks for.
  claim if succeeds {
    every layout in result { layout.guide_size == guide_size_for(layout.size, style) }
  }

  // The check below never finds a fault.
  claim is_sound never returned false

  // Dialogue that fits at the minimum size isn't refused, and only that is lettered at that size.
  claim if cut_into_pieces(words, style) returns pieces
      and set_galley(pieces, style.min_size, style, measure) returns galley {
    if fits(galley, balloon, style.margin) {
      succeeds
    } else {
      if succeeds {
        every layout in result { layout.size > style.min_size }
      }
    }
  }

  // Rule 11. The first choice splits a phrase only if whole phrases don't fit at its size.
  claim if succeeds and not keeps_phrases_whole(result[0].columns, words) {
    size = result[0].size
    whole = Style {
      ..style,
      min_size: size,
      max_size: size,
      may_split_phrases: false,
      max_choices: 1,
    }

    if cut_into_pieces(words, whole) returns pieces
        and set_galley(pieces, size, whole, measure) returns galley {
      not fits(galley, balloon, style.margin)
    }
  }

  // Each other reason for a refusal is true.
  claim if fails refusal {
    refusal is :does_not_fit | :missing_glyph(_) or is_fault_in(refusal, words, style)
  }

  claim if fails :missing_glyph(character) { is_lacking(character, words, style, measure) }

  layouts = best_layouts(words, balloon, style, measure)
  if layouts.is_empty() { fail :does_not_fit }
  if not layouts.all(layout => is_sound(layout, words, balloon, style)) {
    panic("the search made a layout that breaks a rule")
  }

  prove every layout in layouts { has_no_overlap(layout.columns) } by {
    reading_order_has_no_overlap(layout.columns)
  }

  layouts
}
