// Gives each glyph its position, once the columns' places and ends are known.

import ./balloon { Body, Room, middle }
import ./breaking { Slot, fills }
import ./cost
import ./galley { Galley, Ink, strip_glyphs, strip_guides }
import ./glyph { Glyph, are_alike }

// A column's characters and their guides, each from top to bottom, and from left to right in a
// row.
pub data Column { glyphs: List<Glyph>, guides: List<Glyph> }

// One way to letter a balloon.
pub data Layout {
  size: Int,
  guide_size: Int,

  // These are in reading order, from right to left.
  columns: List<Column>,

  // How many columns end where no phrase break was marked.
  split_phrases: Size,
}

// The top of each column, and what it costs that they're uneven or off center.
pub data Hanging { tops: List<Int>, cost: F64 }

// A column's characters, and the lines that its top has to be between.
data Travel { ink: Ink, highest: Int, lowest: Int } where highest <= lowest

// Hangs the columns from one line. If the line that would center them isn't open to them all,
// either the line moves or some columns leave it, whichever looks better.
pub fn hang(galley: Galley, slots: [Slot], cuts: [Int], body: Body) -> Hanging {
  proved require fills(cuts, galley, slots)
  claim hang_inside(result.tops, galley, slots, cuts)

  var travels = List<Travel>()
  var highest = Int.min_value(), lowest = Int.max_value()
  for i, slot in slots {
    // Each column so far fits anywhere along its travel.
    invariant travels.size == i and every k, travel in travels {
      every top in travel.highest..=travel.lowest {
        slots[k].holds_at(galley, cuts[k], cuts[k + 1], top)
      }
    }

    room =
      slot.room_for(galley, cuts[i], cuts[i + 1]) else panic("a column was chosen that doesn't fit")
    height = galley.height_of(cuts[i], cuts[i + 1])
    ink = galley.ink_of(cuts[i], cuts[i + 1])
    travels.push(Travel { ink, highest: room.top, lowest: room.bottom - height })
    highest = max(highest, room.top)
    lowest = min(lowest, room.bottom - height)
  }

  line = nearest(body.y - apparent_middle(travels.map(_ => 0), travels))
  centered = hang_from(line, travels, galley.size, body)
  if highest > lowest { return centered }

  even = hang_from(line.clamp(highest, lowest), travels, galley.size, body)
  if even.cost <= centered.cost { even } else { centered }
}

fn hang_from(line: Int, travels: [Travel], size: Int, body: Body) -> Hanging {
  claim result.tops.size == travels.size
  claim every i, travel in travels { travel.highest <= result.tops[i] <= travel.lowest }

  tops = travels.map(travel => line.clamp(travel.highest, travel.lowest))
  drop = (tops.max() else line) - (tops.min() else line)
  offset = apparent_middle(tops, travels) - body.y
  Hanging { tops, cost: cost.of_uneven_tops(drop, size) + cost.of_offset(offset, body.height) }
}

// Columns with ragged bottoms look top-heavy if their bounding box is centered, and low if their
// ink is. This is halfway between the two. Guides don't count in either.
fn apparent_middle(tops: [Int], travels: [Travel]) -> F64 {
  var top = Int.max_value(), bottom = Int.min_value(), ink = 0.0, moment = 0.0
  for i, travel in travels {
    top = min(top, tops[i] + travel.ink.top)
    bottom = max(bottom, tops[i] + travel.ink.bottom)
    ink += F64(travel.ink.amount)
    moment += F64(travel.ink.amount) * (F64(tops[i]) + travel.ink.center)
  }

  if ink == 0.0 { middle(top, bottom) } else { (middle(top, bottom) + moment / ink) / 2.0 }
}

pub fn nearest(position: F64) -> Int {
  position.round().to_int() else panic("a position near a balloon is finite")
}

pub fn place(galley: Galley, slots: [Slot], cuts: [Int], tops: [Int]) -> Layout {
  proved require fills(cuts, galley, slots) and tops.size == slots.size
  claim result.size == galley.size and result.guide_size == galley.guide_size
  claim are_placed(result.columns, galley, slots, cuts, tops)
  claim (result.split_phrases > 0) == splits_a_phrase(cuts, galley)

  var columns = List<Column>(), split_phrases = 0
  for i, slot in slots {
    invariant columns.size == i
    invariant every k, column in columns {
      column.holds(galley, cuts[k], cuts[k + 1], slots[k].left, tops[k])
    }

    blocks = galley.blocks[cuts[i]..cuts[i + 1]]
    down = tops[i] - blocks[0].top
    columns.push(Column {
      glyphs: moved(blocks.flat_map(block => block.glyphs), slot.left, down),
      guides: moved(blocks.flat_map(block => block.guide), slot.left, down),
    })

    if blocks[blocks.size - 1].break_after is :inside_phrase { split_phrases += 1 }
  }

  Layout { size: galley.size, guide_size: galley.guide_size, columns, split_phrases }
}

fn moved(take glyphs: List<Glyph>, across: Int, down: Int) -> List<Glyph> {
  claim are_moved(result, old glyphs, across, down)

  for edit glyph in glyphs {
    glyph.left += across
    glyph.top += down
  }

  glyphs
}

// The rest is only for claims.

// Each column, hung from its top, is inside the room that its slot has for it.
pub spec fn hang_inside(tops: [Int], galley: Galley, slots: [Slot], cuts: [Int]) -> Bool {
  tops.size == slots.size
    and cuts.size == slots.size + 1
    and every i, slot in slots { slot.holds_at(galley, cuts[i], cuts[i + 1], tops[i]) }
}

pub spec fn are_placed(
  columns: [Column],
  galley: Galley,
  slots: [Slot],
  cuts: [Int],
  tops: [Int],
) -> Bool {
  columns.size == slots.size == tops.size
    and cuts.size == slots.size + 1
    and every i, column in columns {
      column.holds(galley, cuts[i], cuts[i + 1], slots[i].left, tops[i])
    }
}

pub spec fn splits_a_phrase(cuts: [Int], galley: Galley) -> Bool {
  any i in 1..cuts.size { is_inside_phrase(cuts[i], galley) }
}

pub spec fn is_inside_phrase(cut: Int, galley: Galley) -> Bool {
  0 < cut <= galley.blocks.size and galley.blocks[cut - 1].break_after is :inside_phrase
}

// The column is the blocks from `from` to `to`, with its corner at `left` and `top`.
pub spec fn Column.holds(self, galley: Galley, from: Int, to: Int, left: Int, top: Int) -> Bool {
  0 <= from < to <= galley.blocks.size
    and are_moved(
      @glyphs,
      strip_glyphs(galley.blocks[from..to]),
      left,
      top - galley.blocks[from].top,
    )
    and are_moved(
      @guides,
      strip_guides(galley.blocks[from..to]),
      left,
      top - galley.blocks[from].top,
    )
}

pub spec fn are_moved(these: [Glyph], those: [Glyph], across: Int, down: Int) -> Bool {
  are_alike(these, those) and every i, this in these {
    this.left == those[i].left + across and this.top == those[i].top + down
  }
}
