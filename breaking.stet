// Decides where each column ends, once the columns have their places.

import ./balloon { Room }
import ./cost
import ./galley { Galley }

// A place for a column. One that has guides is wider, so it may have less room, or none.
pub data Slot { left: Int, plain: Room, with_guides: Room? }

// Returns the room that this slot has for the blocks from `from` to `to`, or none if they don't
// fit.
pub fn Slot.room_for(self, galley: Galley, from: Int, to: Int) -> Room? {
  room = if galley.has_guide(from, to) { try @with_guides } else { @plain }
  if galley.height_of(from, to) <= room.height() { room } else { none }
}

// A way to fill every slot. Column i holds the blocks from `cuts[i]` to `cuts[i + 1]`.
pub data Breaking { cuts: List<Int>, cost: F64 }

// A way to fill the first few slots with the blocks before `end`. It extends the path at index
// `previous` among those that fill one slot fewer.
data Path { end: Int, cost: F64, previous: Int }

// The runners-up become other choices, and one may win once the columns' tops are known.
const paths_per_end = 3

// Returns the cheapest few ways to put something in each slot, of those that cost less than
// `budget`. It finds one whenever there is one.
pub fn best_breakings(galley: Galley, slots: [Slot], budget: F64) -> List<Breaking> {
  total_room = slots.sum(slot => slot.plain.height())
  if total_room < galley.height() { return [] }

  var layers: List<List<Path>> = [[Path { end: 0, cost: 0.0, previous: 0 }]], room_left = total_room
  for slot in slots {
    room_left -= slot.plain.height()
    room_share = F64(slot.plain.height()) / F64(total_room)
    stage = Stage { slot, room_left, room_share, count: slots.size, budget }
    paths = stage.extend(galley, layers[layers.size - 1])
    if paths.is_empty() { return [] }
    layers.push(paths)
  }

  var breakings = List<Breaking>()
  for index, path in layers[slots.size] {
    if path.end == galley.blocks.size {
      breakings.push(Breaking { cuts: cuts_of(layers, index), cost: path.cost })
    }
  }

  breakings
}

// The filling of one slot out of `count`. `room_left` is what the slots after it have.
data Stage { slot: Slot, room_left: Int, room_share: F64, count: Int, budget: F64 }

// Adds a column to each path in every way that fits, and keeps the best few for each end. Both
// lists are in order of their ends, and then of their costs.
fn Stage.extend(self, galley: Galley, paths: [Path]) -> List<Path> {
  var extended = List<Path>(), best = List<Path>()
  for end in paths[0].end + 1..=galley.blocks.size {
    last = galley.blocks[end - 1]
    if last.break_after is :forbidden or galley.height() - last.bottom > @room_left { continue }

    best.clear()
    for previous in reverse 0..paths.partition_point(path => path.end < end) {
      path = paths[previous]

      // A column that starts any earlier is no shorter, and has no more room.
      if @slot.room_for(galley, path.end, end) is none { break }

      text_share = F64(galley.height_of(path.end, end)) / F64(max(galley.height(), 1))
      total = path.cost
        + cost.of_break(last.break_after)
        + cost.of_column_shape(text_share, @room_share, @count)
      if total < @budget {
        keep_if_cheap(edit best, Path { end, cost: total, previous })
      }
    }

    extended.extend(best)
  }

  extended
}

fn keep_if_cheap(edit best: List<Path>, path: Path) {
  rank = best.count(other => other.cost <= path.cost)
  if rank < paths_per_end {
    best.insert(rank, path)
    best.truncate(paths_per_end)
  }
}

// Follows the path at `index` in the last layer back to the start.
fn cuts_of(layers: [List<Path>], index: Int) -> List<Int> {
  var cuts = List<Int>(), at = index
  for _, paths in reverse layers {
    cuts.push(paths[at].end)
    at = paths[at].previous
  }

  cuts.reversed()
}
