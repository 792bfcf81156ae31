// Sets the dialogue's pieces at one size, to make a galley.

part proofs/setting

import ./galley { Block, Galley, are_in_bands, fill_bands, form_a_strip }
import ./glyph { GlyphSize, Role }
import ./meaning { are_measured, guide_size_for, has_whole_rows, role_of }
import ./measuring { are_in_cells, glyphs_of, have_characters }
import ./proofs/cells { alike_keep_rows }
import ./refusal { Refusal }
import ./script { Piece }
import ./stacking {
  alike_are_as_tall, are_slid_from, center, height_of_cells, spread, total_height, widened,
}
import ./style { Style }

pub fn set_galley(
  pieces: [Piece],
  size: Int,
  style: Style,
  measure: fn(Str, Int, Role) -> GlyphSize?,
) -> Galley fails Refusal {
  claim if succeeds { result.size == size and are_set_from(result.blocks, pieces) }
  claim if succeeds {
    have_measured_boxes(result.blocks, size, result.guide_size, measure)
  }

  // Nothing takes more room than it has to, so what fits isn't judged by a padded galley.
  claim if succeeds {
    every block in result.blocks { is_tight(block) }
  }

  claim if succeeds { result.guide_size == guide_size_for(size, style) }
  claim if succeeds {
    result.pitch == result.text_width + result.guide_width + size * style.gap_percent / 100
  }

  claim if fails refusal { refusal is :missing_glyph(_) }
  claim if fails :missing_glyph(character) {
    any piece in pieces {
      (piece.characters.any(
        it => it.text == character and measure(character, size, role_of(it, :text)) is none
      ))
        or (piece.guide.any(it => it.text == character)
          and measure(character, guide_size_for(size, style), :guide) is none)
    }
  }

  guide_size = max(size * style.guide_percent / 100, 1)

  // Text of no width still needs a place in the balloon, so its band is never empty.
  var blocks = List<Block>(), text_width = 1, guide_width = 0, top = 0
  for done, piece in pieces {
    invariant are_set_from(blocks, pieces[..done]), form_a_strip(blocks)
    invariant top == if done == 0 { 0 } else { blocks[done - 1].bottom }

    // The bands are just wide enough for the blocks so far.
    invariant fill_bands(blocks, text_width, guide_width), text_width >= 1, guide_width >= 0

    block = set_block(piece, top, size, guide_size, measure)
    text_width = widened(text_width, block.glyphs)
    guide_width = widened(guide_width, block.guide)
    top = block.bottom
    blocks.push(block)
  }

  spec uncentered = blocks
  center_in_bands(edit blocks, text_width, guide_width)
  proof sliding_keeps_blocks_tight(blocks, uncentered)
  proof sliding_keeps_rows_whole(blocks, uncentered, size)
  proof sliding_keeps_the_boxes(blocks, uncentered, size, guide_size, measure)
  proof sliding_keeps_the_strip(blocks, uncentered)
  proof sliding_keeps_the_bands(blocks, uncentered, text_width, guide_width)
  pitch = text_width + guide_width + size * style.gap_percent / 100
  Galley(size, guide_size, text_width, guide_width, pitch, blocks)
}

// Stacks a piece and its guide from `top` down. Each cell's left is at 0 until it's centered.
fn set_block(
  piece: Piece,
  top: Int,
  size: Int,
  guide_size: Int,
  measure: fn(Str, Int, Role) -> GlyphSize?,
) -> Block fails Refusal {
  claim if succeeds {
    are_measured(result.glyphs, size, :text, measure)
      and are_measured(result.guide, guide_size, :guide, measure)
  }

  var glyphs = glyphs_of(piece.characters, piece.word, size, :text, measure)
  var guide = glyphs_of(piece.guide, piece.word, guide_size, :guide, measure)

  // The shorter of a word and its guide is spread to match the longer, so neither overhangs.
  height = max(total_height(glyphs), total_height(guide))
  spec unspread = glyphs
  spread(edit glyphs, top, height)
  spread(edit guide, top, height)
  proof alike_keep_rows(glyphs, unspread, size)
  Block {
    word: piece.word,
    glyphs,
    guide,
    top,
    bottom: top + height,
    break_after: piece.break_after,
  }
}

fn center_in_bands(edit blocks: [Block], text_width: Int, guide_width: Int) {
  proved require fill_bands(blocks, text_width, guide_width)
  proved require every block in blocks { are_in_cells(block.glyphs) and are_in_cells(block.guide) }

  // Centering only slides glyphs across, into their bands.
  claim are_all_slid_from(blocks, old blocks)
  claim are_in_bands(blocks, text_width, guide_width)

  for i in 0..blocks.size {
    center(edit blocks[i].glyphs, 0, text_width)
    center(edit blocks[i].guide, text_width, guide_width)
  }
}

// The rest is only for claims.

// There's a block for each piece, with its characters and its break.
pub spec fn are_set_from(blocks: [Block], pieces: [Piece]) -> Bool {
  blocks.size == pieces.size and every i, block in blocks {
    block.word == pieces[i].word
      and block.break_after == pieces[i].break_after
      and have_characters(block.glyphs, pieces[i].characters)
      and have_characters(block.guide, pieces[i].guide)
  }
}

// The block is as tall as the longer of its word and its guide.
spec fn is_tight(block: Block) -> Bool {
  block.bottom - block.top == max(height_of_cells(block.glyphs), height_of_cells(block.guide))
}

pub spec fn have_measured_boxes(
  blocks: [Block],
  size: Int,
  guide_size: Int,
  measure: fn(Str, Int, Role) -> GlyphSize?,
) -> Bool {
  every block in blocks {
    are_measured(block.glyphs, size, :text, measure)
      and are_measured(block.guide, guide_size, :guide, measure)
  }
}
