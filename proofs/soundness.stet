// The proof that a layout which is cut from the dialogue's galley keeps rules 1 to 5 and 7 to 10.

import /balloon { Balloon }
import /breaking { Slot }
import /galley { Block, Galley, strip_glyphs, strip_guides }
import /glyph { Glyph, GlyphSize, Role, are_alike }
import /layout { Column, Layout, are_placed, is_inside_phrase }
import /meaning {
  are_beside, are_inside, avoids_forbidden_ends, cuts_a_number, cuts_a_pair, glyphs_in, guides_in,
  has_phrase_break, has_measured_boxes, has_no_forced_break, has_whole_rows, is_in_order,
  is_in_reading_order, is_one_of, keeps_guided_words_whole, keeps_guides_beside_words, keeps_margin,
  keeps_numbers_whole, keeps_pairs_whole, keeps_rules, spelling, widest,
}
import /script {
  Piece, Word, begins_inside_pair, end_phrases_where_marked, force_just_where_asked,
  guides_of_pieces, has_guided_words_whole, has_safe_breaks, spell, text_of_pieces,
}
import /search { follows_plan, is_cut_from, owns_up_to_splits }
import /setting { are_set_from, have_measured_boxes }
import /stacking { are_between, has_width }
import /style { Style }
import ./columns {
  column_has_guides_beside, column_has_guides_level, column_has_its_blocks,
  column_has_no_forced_break, column_has_whole_rows, column_is_in_its_box, has_own_words,
  has_words_of,
}

pub proof fn cut_keeps_rules(
  layout: Layout,
  galley: Galley,
  pieces: [Piece],
  words: [Word],
  balloon: Balloon,
  style: Style,
) {
  require spell(pieces, words, words.size, style.join_limit),
    has_guided_words_whole(pieces),
    has_safe_breaks(pieces, style),
    force_just_where_asked(pieces, words)
  require are_set_from(galley.blocks, pieces), style.min_size <= galley.size <= style.max_size
  require is_cut_from(layout, galley, balloon, style.margin)
  claim keeps_rules(layout, words, balloon, style)

  // The layout spells what the galley does, and so what the pieces and the words do.
  cut_has_the_glyphs(layout, galley, balloon, style.margin)
  blocks_spell_the_pieces(galley.blocks, pieces)
  alike_spell_the_same(glyphs_in(layout.columns), strip_glyphs(galley.blocks))

  // The other rules hold whatever slots, cuts and tops it was made from.
  bands_are_no_wider(layout.columns, galley)
  prove every slots: List<Slot>, cuts: List<Int>, tops: List<Int> {
    if follows_plan(layout, galley, slots, cuts, tops, balloon, style.margin) {
      keeps_rules(layout, words, balloon, style)
    }
  } by {
    plan_is_in_reading_order(layout, galley, slots, cuts, tops, balloon, style.margin)
    plan_keeps_margin(layout, galley, slots, cuts, tops, balloon, style.margin)
    plan_avoids_forbidden_ends(layout, galley, slots, cuts, tops, balloon, pieces, style)
    plan_keeps_guides_beside_words(layout, galley, slots, cuts, tops, balloon, style.margin)
    plan_keeps_pairs_whole(layout, galley, slots, cuts, tops, balloon, pieces, style)
    plan_keeps_numbers_whole(layout, galley, slots, cuts, tops, balloon, pieces, style)
    plan_keeps_rows_whole(layout, galley, slots, cuts, tops, balloon, style.margin)
    plan_keeps_forced_breaks(
      layout, galley, slots, cuts, tops, balloon, style.margin, pieces, words,
    )
  }
}

pub proof fn cut_owns_up_to_splits(
  layout: Layout,
  galley: Galley,
  pieces: [Piece],
  words: [Word],
  balloon: Balloon,
  style: Style,
) {
  require end_phrases_where_marked(pieces, words, style), are_set_from(galley.blocks, pieces)
  require is_cut_from(layout, galley, balloon, style.margin)
  claim owns_up_to_splits(layout, words, style)

  prove every slots: List<Slot>, cuts: List<Int>, tops: List<Int> {
    if follows_plan(layout, galley, slots, cuts, tops, balloon, style.margin) {
      owns_up_to_splits(layout, words, style)
    }
  } by {
    plan_owns_up_to_splits(layout, galley, slots, cuts, tops, balloon, pieces, words, style)
  }
}

pub proof fn cut_keeps_boxes(
  layout: Layout,
  galley: Galley,
  balloon: Balloon,
  margin: Int,
  measure: fn(Str, Int, Role) -> GlyphSize?,
) {
  require is_cut_from(layout, galley, balloon, margin)
  claim if have_measured_boxes(galley.blocks, galley.size, galley.guide_size, measure) {
    has_measured_boxes(layout, measure)
  }

  cut_has_the_glyphs(layout, galley, balloon, margin)
}

proof fn cut_has_the_glyphs(layout: Layout, galley: Galley, balloon: Balloon, margin: Int) {
  require is_cut_from(layout, galley, balloon, margin)

  spec has_them = are_alike(glyphs_in(layout.columns), strip_glyphs(galley.blocks))
    and are_alike(guides_in(layout.columns), strip_guides(galley.blocks))
  claim layout.size == galley.size and layout.guide_size == galley.guide_size
  claim has_them

  prove every slots: List<Slot>, cuts: List<Int>, tops: List<Int> {
    if follows_plan(layout, galley, slots, cuts, tops, balloon, margin) { has_them }
  } by {
    columns_have_the_glyphs(layout.columns, galley, slots, cuts, tops, slots.size)
  }
}

// The first `count` columns have the glyphs of the blocks before their last cut.
proof fn columns_have_the_glyphs(
  columns: [Column],
  galley: Galley,
  slots: [Slot],
  cuts: [Int],
  tops: [Int],
  count: Int,
) {
  require are_placed(columns, galley, slots, cuts, tops), cuts[0] == 0, 0 <= count <= columns.size
  decreases count
  claim 0 <= cuts[count] <= galley.blocks.size
  claim are_alike(glyphs_in(columns[..count]), strip_glyphs(galley.blocks[..cuts[count]]))
  claim are_alike(guides_in(columns[..count]), strip_guides(galley.blocks[..cuts[count]]))

  if count > 0 {
    columns_have_the_glyphs(columns, galley, slots, cuts, tops, count - 1)
  }
}

proof fn alike_spell_the_same(these: [Glyph], those: [Glyph]) {
  require are_alike(these, those)
  claim spelling(these) == spelling(those)
}

proof fn blocks_spell_the_pieces(blocks: [Block], pieces: [Piece]) {
  require are_set_from(blocks, pieces), every block in blocks { block.is_stacked() }
  decreases blocks.size
  claim spelling(strip_glyphs(blocks)) == text_of_pieces(pieces)
  claim spelling(strip_guides(blocks)) == guides_of_pieces(pieces)

  if not blocks.is_empty() {
    last = blocks.size - 1
    blocks_spell_the_pieces(blocks[..last], pieces[..last])
  }
}

// The bands are no wider than the layout's widest glyph and guide.
proof fn bands_are_no_wider(columns: [Column], galley: Galley) {
  require are_alike(glyphs_in(columns), strip_glyphs(galley.blocks))
  require are_alike(guides_in(columns), strip_guides(galley.blocks))
  claim galley.text_width <= max(widest(glyphs_in(columns)), 1)
  claim galley.guide_width <= widest(guides_in(columns))

  strip_has_width(galley.blocks, galley.guide_width)
}

proof fn strip_has_width(blocks: [Block], width: Int) {
  decreases blocks.size
  claim if any block in blocks { has_width(block.glyphs, width) } {
    has_width(strip_glyphs(blocks), width)
  }

  claim if any block in blocks { has_width(block.guide, width) } {
    has_width(strip_guides(blocks), width)
  }

  if not blocks.is_empty() {
    last = blocks.size - 1
    strip_has_width(blocks[..last], width)
  }
}

proof fn plan_is_in_reading_order(
  layout: Layout,
  galley: Galley,
  slots: [Slot],
  cuts: [Int],
  tops: [Int],
  balloon: Balloon,
  margin: Int,
) {
  require follows_plan(layout, galley, slots, cuts, tops, balloon, margin)
  claim is_in_reading_order(layout.columns)

  prove every i, column in layout.columns {
    right = slots[i].left + galley.text_width
    is_in_order(column)
      and are_between(column.glyphs, slots[i].left, right)
      and are_between(column.guides, right, right + galley.guide_width)
  } by {
    column_is_in_its_box(column, galley, cuts[i], cuts[i + 1], slots[i].left, tops[i])
    column_has_its_blocks(column, galley, cuts[i], cuts[i + 1], slots[i].left, tops[i])
  }
}

proof fn plan_keeps_margin(
  layout: Layout,
  galley: Galley,
  slots: [Slot],
  cuts: [Int],
  tops: [Int],
  balloon: Balloon,
  margin: Int,
) {
  require follows_plan(layout, galley, slots, cuts, tops, balloon, margin)
  claim keeps_margin(layout.columns, balloon, margin)

  prove every i, column in layout.columns {
    are_inside(column.glyphs, balloon, margin) and are_inside(column.guides, balloon, margin)
  } by {
    column_is_in_its_box(column, galley, cuts[i], cuts[i + 1], slots[i].left, tops[i])
    column_has_guides_level(column, galley, cuts[i], cuts[i + 1], slots[i].left, tops[i])
  }
}

proof fn plan_avoids_forbidden_ends(
  layout: Layout,
  galley: Galley,
  slots: [Slot],
  cuts: [Int],
  tops: [Int],
  balloon: Balloon,
  pieces: [Piece],
  style: Style,
) {
  require follows_plan(layout, galley, slots, cuts, tops, balloon, style.margin)
  require are_set_from(galley.blocks, pieces), has_safe_breaks(pieces, style)
  claim avoids_forbidden_ends(layout.columns, style)

  is_exempt = style.exempts_dialogue_ends
  prove every i, column in layout.columns {
    column.glyphs.first() is some(first)
      and ((is_exempt and i == 0) or not is_one_of(first.text, style.never_first))
      and column.glyphs.last() is some(last)
      and ((is_exempt and i == slots.size - 1) or not is_one_of(last.text, style.never_last))
  } by {
    column_has_its_blocks(column, galley, cuts[i], cuts[i + 1], slots[i].left, tops[i])
    prove i == 0 or slots[i - 1].takes(galley, cuts[i - 1], cuts[i])
  }
}

proof fn plan_keeps_guides_beside_words(
  layout: Layout,
  galley: Galley,
  slots: [Slot],
  cuts: [Int],
  tops: [Int],
  balloon: Balloon,
  margin: Int,
) {
  require follows_plan(layout, galley, slots, cuts, tops, balloon, margin),
    has_own_words(galley.blocks)

  spec reach = max(widest(glyphs_in(layout.columns)), 1) + widest(guides_in(layout.columns))

  require galley.text_width + galley.guide_width <= reach

  claim keeps_guides_beside_words(layout.columns)

  prove every i, column in layout.columns { are_beside(column.guides, column.glyphs, reach) } by {
    column_has_guides_beside(column, galley, cuts[i], cuts[i + 1], slots[i].left, tops[i])
  }

  prove every i, column in layout.columns {
    has_words_of(column.glyphs, column.guides, galley.blocks, cuts[i], cuts[i + 1])
  } by {
    column_has_its_blocks(column, galley, cuts[i], cuts[i + 1], slots[i].left, tops[i])
  }

  cuts_rise(cuts)
  prove keeps_guided_words_whole(layout.columns)
}

proof fn plan_keeps_pairs_whole(
  layout: Layout,
  galley: Galley,
  slots: [Slot],
  cuts: [Int],
  tops: [Int],
  balloon: Balloon,
  pieces: [Piece],
  style: Style,
) {
  require follows_plan(layout, galley, slots, cuts, tops, balloon, style.margin)
  require are_set_from(galley.blocks, pieces), has_safe_breaks(pieces, style)
  claim keeps_pairs_whole(layout.columns, style.paired)

  columns_have_the_characters(layout.columns, galley, slots, cuts, tops, pieces, slots.size)
  prove every i in 0..layout.columns.size {
    not cuts_a_pair(text_of_pieces(pieces), glyphs_in(layout.columns[..i]).size, style.paired)
  } by {
    columns_have_the_characters(layout.columns, galley, slots, cuts, tops, pieces, i)
    prove i == 0 or slots[i - 1].takes(galley, cuts[i - 1], cuts[i])
  }
}

proof fn plan_keeps_numbers_whole(
  layout: Layout,
  galley: Galley,
  slots: [Slot],
  cuts: [Int],
  tops: [Int],
  balloon: Balloon,
  pieces: [Piece],
  style: Style,
) {
  spec text = text_of_pieces(pieces)

  require follows_plan(layout, galley, slots, cuts, tops, balloon, style.margin)
  require are_set_from(galley.blocks, pieces), has_safe_breaks(pieces, style)
  require spelling(glyphs_in(layout.columns)) == text

  claim keeps_numbers_whole(layout.columns)

  prove every i in 0..layout.columns.size {
    not cuts_a_number(text, glyphs_in(layout.columns[..i]).size)
  } by {
    columns_have_the_characters(layout.columns, galley, slots, cuts, tops, pieces, i)
    prove i == 0 or slots[i - 1].takes(galley, cuts[i - 1], cuts[i])
  }
}

proof fn plan_keeps_rows_whole(
  layout: Layout,
  galley: Galley,
  slots: [Slot],
  cuts: [Int],
  tops: [Int],
  balloon: Balloon,
  margin: Int,
) {
  require follows_plan(layout, galley, slots, cuts, tops, balloon, margin)
  claim every i, column in layout.columns { has_whole_rows(column.glyphs, galley.size) } by {
    column_has_whole_rows(column, galley, cuts[i], cuts[i + 1], slots[i].left, tops[i])
  }
}

proof fn plan_keeps_forced_breaks(
  layout: Layout,
  galley: Galley,
  slots: [Slot],
  cuts: [Int],
  tops: [Int],
  balloon: Balloon,
  margin: Int,
  pieces: [Piece],
  words: [Word],
) {
  require follows_plan(layout, galley, slots, cuts, tops, balloon, margin)
  require are_set_from(galley.blocks, pieces), force_just_where_asked(pieces, words)
  claim every i, column in layout.columns { has_no_forced_break(column.glyphs, words) } by {
    column_has_no_forced_break(column, galley, cuts[i], cuts[i + 1], slots[i].left, tops[i], words)
  }
}

proof fn plan_owns_up_to_splits(
  layout: Layout,
  galley: Galley,
  slots: [Slot],
  cuts: [Int],
  tops: [Int],
  balloon: Balloon,
  pieces: [Piece],
  words: [Word],
  style: Style,
) {
  require follows_plan(layout, galley, slots, cuts, tops, balloon, style.margin)
  require are_set_from(galley.blocks, pieces), end_phrases_where_marked(pieces, words, style)
  claim owns_up_to_splits(layout, words, style)

  columns = layout.columns
  prove every i in 1..columns.size {
    columns[i - 1].glyphs.last() is some(last)
      and columns[i].glyphs.first() is some(first)
      and (has_phrase_break(words, last.word, first.word)
        or (style.may_split_phrases and is_inside_phrase(cuts[i], galley)))
  } by {
    column_has_its_blocks(
      columns[i - 1],
      galley,
      cuts[i - 1],
      cuts[i],
      slots[i - 1].left,
      tops[i - 1],
    )
    column_has_its_blocks(columns[i], galley, cuts[i], cuts[i + 1], slots[i].left, tops[i])
    prove slots[i - 1].takes(galley, cuts[i - 1], cuts[i])
  }
}

// The first `count` columns have the characters of the pieces before their last cut.
proof fn columns_have_the_characters(
  columns: [Column],
  galley: Galley,
  slots: [Slot],
  cuts: [Int],
  tops: [Int],
  pieces: [Piece],
  count: Int,
) {
  require are_placed(columns, galley, slots, cuts, tops), cuts[0] == 0, 0 <= count <= columns.size
  require are_set_from(galley.blocks, pieces)
  claim 0 <= cuts[count] <= pieces.size
  claim spelling(glyphs_in(columns[..count])) == text_of_pieces(pieces[..cuts[count]])

  columns_have_the_glyphs(columns, galley, slots, cuts, tops, count)
  blocks_spell_the_pieces(galley.blocks[..cuts[count]], pieces[..cuts[count]])
}

proof fn cuts_rise(cuts: [Int]) {
  require every i in 0..cuts.size - 1 { cuts[i] < cuts[i + 1] }
  claim every j in 0..cuts.size {
    every i in 0..=j { cuts[i] <= cuts[j] }
  }
}
