// Lemmas about a column: what's true of a stretch of a galley's blocks, wherever it's moved to.

import /galley { Block, Galley, strip_glyphs, strip_guides }
import /glyph { Glyph }
import /layout { Column, are_moved }
import /meaning {
  are_beside, forces_break, has_no_forced_break, has_whole_rows, is_centered, share_no_word,
}
import /script { Word }
import /stacking { are_between, are_stacked }
import ./cells { alike_keep_rows }

// No other block has any of a word that has a guide.
pub spec fn has_own_words(blocks: [Block]) -> Bool {
  every i in 0..blocks.size {
    every j in 0..blocks.size {
      i == j or blocks[i].guide.is_empty() or blocks[i].word != blocks[j].word
    }
  }
}

// The glyphs and guides are all from the blocks from `from` to `to`, to judge by their words.
pub spec fn has_words_of(
  glyphs: [Glyph],
  guides: [Glyph],
  blocks: [Block],
  from: Int,
  to: Int,
) -> Bool {
  0 <= from <= to <= blocks.size
    and (every glyph in glyphs {
      any i in from..to { glyph.word == blocks[i].word }
    })
    and every guide in guides {
      any i in from..to {
        guide.word == blocks[i].word and not blocks[i].guide.is_empty()
      }
    }
}

pub proof fn column_is_in_its_box(
  column: Column,
  galley: Galley,
  from: Int,
  to: Int,
  left: Int,
  top: Int,
) {
  require column.holds(galley, from, to, left, top)

  spec bottom = top + galley.blocks[to - 1].bottom - galley.blocks[from].top
  spec right = left + galley.text_width
  claim are_stacked(column.glyphs, top, bottom) and are_stacked(column.guides, top, bottom)
  claim are_between(column.glyphs, left, right)
  claim are_between(column.guides, right, right + galley.guide_width)

  stretch_is_stacked(galley, from, to)
  stretch_is_in_its_bands(galley, from, to)
}

// Each guide is level with one of the column's blocks that has a guide.
pub proof fn column_has_guides_level(
  column: Column,
  galley: Galley,
  from: Int,
  to: Int,
  left: Int,
  top: Int,
) {
  require column.holds(galley, from, to, left, top)
  claim are_level(column.guides, galley.blocks, from, to, top - galley.blocks[from].top)

  stretch_has_guides_level(galley, from, to)
}

pub spec fn are_level(guides: [Glyph], blocks: [Block], from: Int, to: Int, down: Int) -> Bool {
  0 <= from <= to <= blocks.size and every guide in guides {
    any i in from..to {
      not blocks[i].guide.is_empty()
        and blocks[i].top + down <= guide.top
        and guide.top + guide.height <= blocks[i].bottom + down
    }
  }
}

pub proof fn column_has_its_blocks(
  column: Column,
  galley: Galley,
  from: Int,
  to: Int,
  left: Int,
  top: Int,
) {
  require column.holds(galley, from, to, left, top)
  claim has_words_of(column.glyphs, column.guides, galley.blocks, from, to)
  claim column.glyphs.first() is some(first)
    and galley.blocks[from].glyphs.first() is some(set)
    and first.text == set.text
    and first.word == set.word
  claim column.glyphs.last() is some(last)
    and galley.blocks[to - 1].glyphs.last() is some(set)
    and last.text == set.text
    and last.word == set.word

  stretch_has_its_words(galley, from, to)
  stretch_has_its_ends(galley, from, to)
}

pub proof fn column_has_guides_beside(
  column: Column,
  galley: Galley,
  from: Int,
  to: Int,
  left: Int,
  top: Int,
) {
  require column.holds(galley, from, to, left, top), has_own_words(galley.blocks)
  claim are_beside(column.guides, column.glyphs, galley.text_width + galley.guide_width)

  glyphs = strip_glyphs(galley.blocks[from..to])
  guides = strip_guides(galley.blocks[from..to])
  stretch_has_guides_beside(galley, from, to)
  moving_keeps_guides_beside(
    column,
    glyphs,
    guides,
    left,
    top - galley.blocks[from].top,
    galley.text_width + galley.guide_width,
  )
}

pub proof fn column_has_whole_rows(
  column: Column,
  galley: Galley,
  from: Int,
  to: Int,
  left: Int,
  top: Int,
) {
  require column.holds(galley, from, to, left, top)
  claim has_whole_rows(column.glyphs, galley.size)

  stretch_has_whole_rows(galley, from, to)
  alike_keep_rows(column.glyphs, strip_glyphs(galley.blocks[from..to]), galley.size)
}

pub proof fn column_has_no_forced_break(
  column: Column,
  galley: Galley,
  from: Int,
  to: Int,
  left: Int,
  top: Int,
  words: [Word],
) {
  require column.holds(galley, from, to, left, top)
  require every i in from + 1..to {
    not forces_break(words, galley.blocks[i - 1].word, galley.blocks[i].word)
  }

  claim has_no_forced_break(column.glyphs, words)

  stretch_has_no_forced_break(galley, from, to, words)
}

proof fn stretch_has_no_forced_break(galley: Galley, from: Int, to: Int, words: [Word]) {
  require 0 <= from < to <= galley.blocks.size
  require every i in from + 1..to {
    not forces_break(words, galley.blocks[i - 1].word, galley.blocks[i].word)
  }

  decreases to

  spec glyphs = strip_glyphs(galley.blocks[from..to])
  claim has_no_forced_break(glyphs, words)
  claim glyphs.last() is some(last) and last.word == galley.blocks[to - 1].word

  if from < to - 1 { stretch_has_no_forced_break(galley, from, to - 1, words) }
}

proof fn stretch_has_whole_rows(galley: Galley, from: Int, to: Int) {
  require 0 <= from <= to <= galley.blocks.size
  decreases to
  claim has_whole_rows(strip_glyphs(galley.blocks[from..to]), galley.size)

  if from < to { stretch_has_whole_rows(galley, from, to - 1) }
}

proof fn stretch_is_stacked(galley: Galley, from: Int, to: Int) {
  require 0 <= from < to <= galley.blocks.size
  decreases to

  spec top = galley.blocks[from].top
  spec bottom = galley.blocks[to - 1].bottom
  claim top <= bottom
  claim are_stacked(strip_glyphs(galley.blocks[from..to]), top, bottom)
  claim are_stacked(strip_guides(galley.blocks[from..to]), top, bottom)

  if from < to - 1 { stretch_is_stacked(galley, from, to - 1) }
}

proof fn stretch_is_in_its_bands(galley: Galley, from: Int, to: Int) {
  require 0 <= from <= to <= galley.blocks.size
  decreases to
  claim are_between(strip_glyphs(galley.blocks[from..to]), 0, galley.text_width)
  claim are_between(
    strip_guides(galley.blocks[from..to]),
    galley.text_width,
    galley.text_width + galley.guide_width,
  )

  if from < to { stretch_is_in_its_bands(galley, from, to - 1) }
}

proof fn stretch_has_guides_level(galley: Galley, from: Int, to: Int) {
  require 0 <= from <= to <= galley.blocks.size
  decreases to
  claim are_level(strip_guides(galley.blocks[from..to]), galley.blocks, from, to, 0)

  if from < to { stretch_has_guides_level(galley, from, to - 1) }
}

proof fn stretch_has_its_words(galley: Galley, from: Int, to: Int) {
  require 0 <= from <= to <= galley.blocks.size
  decreases to

  spec stretch = galley.blocks[from..to]
  claim has_words_of(strip_glyphs(stretch), strip_guides(stretch), galley.blocks, from, to)

  if from < to { stretch_has_its_words(galley, from, to - 1) }
}

proof fn stretch_has_its_ends(galley: Galley, from: Int, to: Int) {
  require 0 <= from < to <= galley.blocks.size

  spec glyphs = strip_glyphs(galley.blocks[from..to])
  claim not glyphs.is_empty()
  claim glyphs.first() == galley.blocks[from].glyphs.first()
  claim glyphs.last() == galley.blocks[to - 1].glyphs.last()
}

proof fn stretch_has_guides_beside(galley: Galley, from: Int, to: Int) {
  require 0 <= from < to <= galley.blocks.size, has_own_words(galley.blocks)
  decreases to

  spec reach = galley.text_width + galley.guide_width
  claim are_beside(
    strip_guides(galley.blocks[from..to]),
    strip_glyphs(galley.blocks[from..to]),
    reach,
  )

  last = galley.blocks[to - 1]
  block_has_guide_beside(last, galley.text_width, galley.guide_width)
  if from < to - 1 {
    glyphs = strip_glyphs(galley.blocks[from..to - 1])
    guides = strip_guides(galley.blocks[from..to - 1])
    stretch_has_guides_beside(galley, from, to - 1)
    stretch_is_stacked(galley, from, to - 1)
    stretch_has_its_words(galley, from, to - 1)
    joining_keeps_guides_beside(glyphs, guides, last, galley.blocks[from].top, reach)
  }
}

proof fn block_has_guide_beside(block: Block, text_width: Int, guide_width: Int) {
  require block.is_stacked(), are_between(block.glyphs, 0, text_width)
  require are_between(block.guide, text_width, text_width + guide_width)
  claim are_beside(block.guide, block.glyphs, text_width + guide_width)
}

proof fn joining_keeps_guides_beside(
  glyphs: [Glyph],
  guides: [Glyph],
  last: Block,
  top: Int,
  reach: Int,
) {
  require are_beside(guides, glyphs, reach), are_beside(last.guide, last.glyphs, reach)
  require are_stacked(glyphs, top, last.top), are_stacked(guides, top, last.top)
  require are_stacked(last.glyphs, last.top, last.bottom),
    are_stacked(last.guide, last.top, last.bottom)
  require share_no_word(guides, last.glyphs),
    share_no_word(guides, last.guide),
    share_no_word(last.guide, glyphs)
  claim are_beside(guides + last.guide, glyphs + last.glyphs, reach)

  prove every guide in guides + last.guide {
    is_centered(guides + last.guide, glyphs + last.glyphs, guide.word)
  }
}

proof fn moving_keeps_guides_beside(
  column: Column,
  glyphs: [Glyph],
  guides: [Glyph],
  across: Int,
  down: Int,
  reach: Int,
) {
  require are_moved(column.glyphs, glyphs, across, down),
    are_moved(column.guides, guides, across, down)
  require are_beside(guides, glyphs, reach)
  claim are_beside(column.guides, column.glyphs, reach)
}
