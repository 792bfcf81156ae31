// Lemmas for search.stet.

part of search

proof fn new_choices_keep_rules(search: Search, galley: Galley, pieces: [Piece], words: [Word]) {
  spec (balloon, style) = (search.balloon, search.style)

  require spell(pieces, words, words.size, style.join_limit),
    has_guided_words_whole(pieces),
    has_safe_breaks(pieces, style),
    force_just_where_asked(pieces, words),
    end_phrases_where_marked(pieces, words, style)
  require are_set_from(galley.blocks, pieces), style.min_size <= galley.size <= style.max_size

  claim every choice in search.shortlist.choices {
    if is_cut_from(choice.layout, galley, balloon, style.margin) {
      keeps_rules(choice.layout, words, balloon, style)
        and fits(galley, balloon, style.margin)
        and owns_up_to_splits(choice.layout, words, style)
    }
  } by {
    cut_owns_up_to_splits(choice.layout, galley, pieces, words, balloon, style)
    cut_keeps_rules(choice.layout, galley, pieces, words, balloon, style)
    cut_fits(choice.layout, galley, balloon, style.margin)
  }
}

proof fn new_choices_keep_boxes(
  search: Search,
  galley: Galley,
  measure: fn(Str, Int, Role) -> GlyphSize?,
) {
  claim every choice in search.shortlist.choices {
    if is_cut_from(choice.layout, galley, search.balloon, search.style.margin)
        and have_measured_boxes(galley.blocks, galley.size, galley.guide_size, measure) {
      has_measured_boxes(choice.layout, measure)
    }
  } by {
    cut_keeps_boxes(choice.layout, galley, search.balloon, search.style.margin, measure)
  }
}

// A number of columns that has a place is among those that `try_galley` tries.
proof fn counts_have_limits(search: Search, galley: Galley) {
  spec width = search.balloon.right - search.balloon.left - 2 * search.style.margin
  spec tallest = search.body.tallest - 2 * search.style.margin
  claim every count in 1..=galley.blocks.size {
    if search.has_place_for(galley, count) {
      galley.text_width + (count - 1) * galley.pitch <= width
        and tallest > 0
        and height_from(galley, 0) <= count * tallest
    }
  } by {
    places_have_limits(search, galley, count)
  }
}

// Nor is it fewer than the forced breaks call for.
proof fn counts_are_enough(search: Search, galley: Galley, fewest: Int) {
  spec (balloon, margin, tallest) = (search.balloon, search.style.margin, search.body.tallest)

  require any firsts: List<Int> {
    firsts.size == fewest and galley.parts(firsts, tallest - 2 * margin)
  }

  claim every count in 1..=galley.blocks.size {
    if search.has_place_for(galley, count) { count >= fewest }
  }

  prove every firsts: List<Int>, count: Int, left: Int {
    if galley.parts(firsts, tallest - 2 * margin)
        and 1 <= count <= galley.blocks.size
        and fits_from(galley, 0, count, left, balloon, margin) {
      count >= firsts.size
    }
  } by {
    fit_has_enough_columns(galley, firsts, 0, 0, count, left, balloon, margin, tallest)
  }
}

// A place where the columns fit is among those that `try_count` tries.
proof fn places_have_limits(search: Search, galley: Galley, count: Int) {
  require count >= 1

  spec (balloon, margin, tallest) = (search.balloon, search.style.margin, search.body.tallest)
  claim every left in balloon.left..balloon.right {
    if fits_from(galley, 0, count, left, balloon, margin) {
      is_within_limits(galley, 0, count, left, balloon, margin, tallest)
    }
  } by {
    fit_has_limits(galley, 0, count, left, balloon, margin, tallest)
  }
}
