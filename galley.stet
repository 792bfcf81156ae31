// The dialogue set at one size, as a single strip that hasn't been cut into columns, and the
// questions that the search asks of it. setting.stet makes one.

part proofs/galley

import ./balloon { middle }
import ./glyph { Glyph }
import ./meaning { has_whole_rows }
import ./script { Break }
import ./stacking { are_between, are_no_wider, are_stacked, has_width, twice_middle_of }

// A piece that has been set. Its glyphs are placed from the column's left and the strip's top.
pub data Block {
  word: Size,
  glyphs: List<Glyph>,
  guide: List<Glyph>,
  top: Int,
  bottom: Int,
  break_after: Break,
}

// The indexes of the nearest blocks that have a guide, or end in a forced break, so that a question
// about a column needn't look through it. A block may be its own nearest. If there's no such block,
// the index is just beyond that end of the galley.
data Nearest { guided_before: Int, guided_after: Int, forced_after: Int }

pub type Galley {
  pub readonly size: Int,
  pub readonly guide_size: Int,

  // Each column has a band for its text, and one to the right of that for its guides.
  pub readonly text_width: Int,
  pub readonly guide_width: Int,

  // The distance from one column to the next. It leaves room for guides beside every column if any
  // has them, since uneven columns would look like a mistake.
  pub readonly pitch: Int,
  pub readonly blocks: List<Block>,

  // This has an entry for each block.
  nearest: List<Nearest>,
} where text_width >= 1 and guide_width >= 0 and pitch >= text_width + guide_width
  claim form_a_strip(@blocks)
  claim are_nearest(@nearest, @blocks)
  claim every block in @blocks { has_whole_rows(block.glyphs, @size) }
  claim fill_bands(@blocks, @text_width, @guide_width)
  claim are_in_bands(@blocks, @text_width, @guide_width)

pub fn Galley.new(
  size: Int,
  guide_size: Int,
  text_width: Int,
  guide_width: Int,
  pitch: Int,
  take blocks: List<Block>,
) -> Galley {
  proved require form_a_strip(blocks), every block in blocks { has_whole_rows(block.glyphs, size) }
  proved require fill_bands(blocks, text_width, guide_width)
  proved require are_in_bands(blocks, text_width, guide_width)

  nearest = find_nearest(blocks)
  Galley { size, guide_size, text_width, guide_width, pitch, blocks, nearest }
}

fn find_nearest(blocks: [Block]) -> List<Nearest> {
  claim are_nearest(result, blocks)

  var nearest = List<Nearest>()
  nearest.reserve_exact(blocks.size)
  var guided_before = -1, guided_after = blocks.size, forced_after = blocks.size
  for i, block in blocks {
    invariant nearest.size == i and is_last_guided(guided_before, i - 1, blocks)
    invariant every k, it in nearest { is_last_guided(it.guided_before, k, blocks) }

    if not block.guide.is_empty() { guided_before = i }
    nearest.push(Nearest { guided_before, guided_after, forced_after })
  }

  for i in reverse 0..blocks.size {
    invariant is_next_guided(guided_after, i, blocks), is_next_forced(forced_after, i, blocks)

    if not blocks[i].guide.is_empty() { guided_after = i }
    if blocks[i].break_after is :forced { forced_after = i }
    nearest[i].guided_after = guided_after
    nearest[i].forced_after = forced_after
  }

  nearest
}

// Returns the height of a column that holds the blocks from `from` to `to`.
pub fn Galley.height_of(self, from: Int, to: Int) -> Int {
  @blocks[to - 1].bottom - @blocks[from].top
}

// Where a column's characters are, down from its top. That leaves out the room that a long guide
// adds around its word. `amount` is their total height, and `center` is where they'd balance.
pub data Ink { top: Int, bottom: Int, amount: Int, center: F64 }

pub fn Galley.ink_of(self, from: Int, to: Int) -> Ink {
  var top = Int.max_value(), bottom = 0, amount = 0, moment = 0.0
  for block in @blocks[from..to] {
    for glyph in block.glyphs {
      if not glyph.begins_cell() { continue }
      line = glyph.cell_top() - @blocks[from].top
      top = min(top, line)
      bottom = line + glyph.cell_height()
      amount += glyph.cell_height()
      moment += F64(glyph.cell_height()) * middle(line, bottom)
    }
  }

  Ink { top, bottom, amount, center: moment / F64(max(amount, 1)) }
}

// Returns the first and the last of the blocks from `from` to `to` that have a guide, if any does.
pub fn Galley.outer_guided(self, from: Int, to: Int) -> (Int, Int)? {
  claim if from < to { (result is not none) == @is_guided(from, to) }
  claim if result is some((first, last)) {
    from <= first <= last < to
      and @is_guided(first, first + 1)
      and @is_guided(last, last + 1)
      and not @is_guided(from, first)
      and not @is_guided(last + 1, to)
  }

  first = @nearest[from].guided_after
  if first < to { (first, @nearest[to - 1].guided_before) } else { none }
}

// Whether a column that held the blocks from `from` to `to` would run past a forced break.
pub fn Galley.has_forced_break(self, from: Int, to: Int) -> Bool {
  require to <= @blocks.size
  claim if 0 <= from < to { result == @is_forced_apart(from, to) }

  @nearest[from].forced_after < to - 1
}

pub fn Galley.height(self) -> Int { @height_of(0, @blocks.size) }

// Returns how wide `count` columns are, without the first one's guides.
pub fn Galley.width_of(self, count: Int) -> Int { (count - 1) * @pitch + @text_width }

// Returns how many columns it takes to keep the forced breaks, if each is filled up to `height`.
pub fn Galley.fewest_columns_of(self, height: Int) -> Int {
  claim result >= 1 and any firsts: List<Int> { firsts.size == result and @parts(firsts, height) }

  var count = 1, from = 0
  spec var firsts: [Int] = [0]
  for at in 1..@blocks.size {
    invariant firsts.size == count and count >= 1 and firsts[count - 1] == from and 0 <= from < at
    invariant @parts(firsts, height)

    if @has_forced_break(from, at + 1) or @height_of(from, at + 1) > height {
      count += 1
      from = at
      spec firsts = firsts + [at]
    }
  }

  count
}

pub fn Galley.most_columns_in(self, width: Int) -> Int {
  if width < @text_width { 0 } else { min((width - @text_width) / @pitch + 1, @blocks.size) }
}

// The rest is only for claims.

pub spec fn strip_glyphs(blocks: [Block]) -> [Glyph] { blocks.flat_map(block => block.glyphs) }

pub spec fn strip_guides(blocks: [Block]) -> [Glyph] { blocks.flat_map(block => block.guide) }

// The height of the blocks from `from` on.
pub spec fn height_from(galley: Galley, from: Int) -> Int {
  if 0 <= from < galley.blocks.size {
    galley.blocks[galley.blocks.size - 1].bottom - galley.blocks[from].top
  } else {
    0
  }
}

pub spec fn Galley.is_guided(self, from: Int, to: Int) -> Bool {
  any i in max(from, 0)..min(to, @blocks.size) { not @blocks[i].guide.is_empty() }
}

spec fn are_nearest(nearest: [Nearest], blocks: [Block]) -> Bool {
  nearest.size == blocks.size and every i, it in nearest {
    is_last_guided(it.guided_before, i, blocks)
      and is_next_guided(it.guided_after, i, blocks)
      and is_next_forced(it.forced_after, i, blocks)
  }
}

spec fn is_last_guided(found: Int, at: Int, blocks: [Block]) -> Bool {
  -1 <= found <= at < blocks.size
    and (found == -1 or not blocks[found].guide.is_empty())
    and every i in found + 1..=at { blocks[i].guide.is_empty() }
}

spec fn is_next_guided(found: Int, at: Int, blocks: [Block]) -> Bool {
  0 <= at <= found <= blocks.size
    and (found == blocks.size or not blocks[found].guide.is_empty())
    and every i in at..found { blocks[i].guide.is_empty() }
}

spec fn is_next_forced(found: Int, at: Int, blocks: [Block]) -> Bool {
  0 <= at <= found <= blocks.size
    and (found == blocks.size or blocks[found].break_after is :forced)
    and every i in at..found { blocks[i].break_after is not :forced }
}

// A break is forced between two of the blocks from `from` to `to`.
pub spec fn Galley.is_forced_apart(self, from: Int, to: Int) -> Bool {
  any i in max(from, 0)..min(to, @blocks.size) - 1 { @blocks[i].break_after is :forced }
}

// No column of this height can hold one of these blocks and the next of them too.
pub spec fn Galley.parts(self, firsts: [Int], height: Int) -> Bool {
  firsts.first() == 0 and every k in 1..firsts.size {
    0 <= firsts[k - 1] < firsts[k] < @blocks.size
      and (@is_forced_apart(firsts[k - 1], firsts[k] + 1)
        or @blocks[firsts[k]].bottom - @blocks[firsts[k - 1]].top > height)
  }
}

// Each block is stacked, and starts where the one before it ends.
pub spec fn form_a_strip(blocks: [Block]) -> Bool {
  every i, block in blocks {
    block.is_stacked()
      and block.top <= block.bottom
      and block.top == (if i == 0 { 0 } else { blocks[i - 1].bottom })
  }
}

// The block's glyphs and guide are each stacked between its top and its bottom, and centered on one
// another.
pub spec fn Block.is_stacked(self) -> Bool {
  not @glyphs.is_empty()
    and are_stacked(@glyphs, @top, @bottom)
    and are_stacked(@guide, @top, @bottom)
    and (every glyph in @glyphs { glyph.word == @word })
    and (every guide in @guide { guide.word == @word })
    and if not @guide.is_empty() {
      -1 <= twice_middle_of(@glyphs) - twice_middle_of(@guide) <= 1
    }
}

// Each band is just wide enough for its widest cell.
pub spec fn fill_bands(blocks: [Block], text_width: Int, guide_width: Int) -> Bool {
  (every block in blocks {
    are_no_wider(block.glyphs, text_width) and are_no_wider(block.guide, guide_width)
  })
    and (text_width == 1 or any block in blocks { has_width(block.glyphs, text_width) })
    and (guide_width == 0 or any block in blocks { has_width(block.guide, guide_width) })
}

pub spec fn are_in_bands(blocks: [Block], text_width: Int, guide_width: Int) -> Bool {
  every block in blocks {
    are_between(block.glyphs, 0, text_width)
      and are_between(block.guide, text_width, text_width + guide_width)
  }
}
