// Gives each glyph its position, once the columns' places and ends are known.

import ./balloon { Body, Room, middle }
import ./breaking { Slot }
import ./cost
import ./galley { Galley, Glyph }

// A column's characters and their guides, each from top to bottom.
pub data Column { glyphs: List<Glyph>, guides: List<Glyph> }

// One way to letter a balloon.
pub data Layout {
  size: Int,
  guide_size: Int,

  // These are in reading order, from right to left.
  columns: List<Column>,

  // How many columns end where no phrase break was marked.
  split_phrases: Size,
}

// The top of each column, and what it costs that they're uneven or off center.
pub data Hanging { tops: List<Int>, cost: F64 }

// A column's height, and the lines that its top has to be between.
data Travel { height: Int, highest: Int, lowest: Int } where highest <= lowest

// Hangs the columns from one line. If the line that would center them isn't open to them all,
// either the line moves or some columns leave it, whichever looks better.
pub fn hang(galley: Galley, slots: [Slot], cuts: [Int], body: Body) -> Hanging {
  var travels = List<Travel>()
  var longest = 0, highest = Int.min_value(), lowest = Int.max_value()
  for i, slot in slots {
    room =
      slot.room_for(galley, cuts[i], cuts[i + 1]) else panic("a column was chosen that doesn't fit")
    height = galley.height_of(cuts[i], cuts[i + 1])
    travels.push(Travel { height, highest: room.top, lowest: room.bottom - height })
    longest = max(longest, height)
    highest = max(highest, room.top)
    lowest = min(lowest, room.bottom - height)
  }

  line = start_to_center(longest, body.y)
  centered = hang_from(line, travels, galley.size, body)
  if highest > lowest { return centered }

  even = hang_from(line.clamp(highest, lowest), travels, galley.size, body)
  if even.cost <= centered.cost { even } else { centered }
}

fn hang_from(line: Int, travels: [Travel], size: Int, body: Body) -> Hanging {
  var tops = List<Int>()
  var first_top = Int.max_value(), last_top = Int.min_value(), bottom = Int.min_value()
  for travel in travels {
    top = line.clamp(travel.highest, travel.lowest)
    tops.push(top)
    first_top = min(first_top, top)
    last_top = max(last_top, top)
    bottom = max(bottom, top + travel.height)
  }

  offset = middle(first_top, bottom) - body.y
  Hanging {
    tops,
    cost: cost.of_uneven_tops(last_top - first_top, size) + cost.of_offset(offset, body.height),
  }
}

// Returns where something of this length starts if it's centered on `center`.
pub fn start_to_center(length: Int, center: F64) -> Int {
  (center - F64(length) / 2.0).round().to_int()
    else panic("a balloon's center is within its outline")
}

pub fn place(galley: Galley, slots: [Slot], cuts: [Int], tops: [Int]) -> Layout {
  var columns = List<Column>(), split_phrases = 0
  for i, slot in slots {
    blocks = galley.blocks[cuts[i]..cuts[i + 1]]
    down = tops[i] - blocks[0].top
    columns.push(Column {
      glyphs: blocks.flat_map(block => moved(block.glyphs, slot.left, down)),
      guides: blocks.flat_map(block => moved(block.guide, slot.left, down)),
    })

    if blocks[blocks.size - 1].break_after is :inside_phrase { split_phrases += 1 }
  }

  Layout { size: galley.size, guide_size: galley.guide_size, columns, split_phrases }
}

fn moved(glyphs: [Glyph], across: Int, down: Int) -> List<Glyph> {
  glyphs.map(glyph => Glyph { ..glyph, left: glyph.left + across, top: glyph.top + down })
}
