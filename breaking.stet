// Decides where each column ends, once the columns have their places.

part proofs/breaking

import ./balloon { Coordinate, Room }
import ./cost { Budget }
import ./galley { Galley, blocks_go_down, height_from }

// A place for a column. It's wider where it has a guide, so there it may have less room, or none.
pub data Slot { left: Int, plain: Room, with_guides: Room? }

// Returns the room in which a column of the blocks from `from` to `to` can slide up and down, or
// none if they don't fit, or a forced break parts them.
pub fn Slot.room_for(self, galley: Galley, from: Int, to: Int) -> Room? {
  require 0 <= from < to <= galley.blocks.size
  spec height = galley.blocks[to - 1].bottom - galley.blocks[from].top
  claim if result is some(room) { @holds_at(galley, from, to, room.top) }
  claim every top: Int {
    @holds_at(galley, from, to, top)
      == (result is some(room) and room.top <= top and top + height <= room.bottom)
  }

  // Most columns that don't fit are simply too tall, which is quicker to see than the rest.
  if galley.height_of(from, to) > @plain.bottom - @plain.top { return none }
  if galley.has_forced_break(from, to) { return none }

  var room = @plain
  if galley.outer_guided(from, to) is some((first, last)) {
    // What's above the first guide, or below the last, can reach beyond the room for guides.
    for_guides = try @with_guides
    above = galley.blocks[first].top - galley.blocks[from].top
    below = galley.blocks[to - 1].bottom - galley.blocks[last].bottom
    proof blocks_go_down(galley)
    room.top = max(room.top, for_guides.top - above)
    room.bottom = min(room.bottom, for_guides.bottom + below)
  }

  if galley.height_of(from, to) <= room.bottom - room.top { room } else { none }
}

// A way to fill every slot. Column i holds the blocks from `cuts[i]` to `cuts[i + 1]`.
pub data Breaking { cuts: List<Int>, cost: F64 }

// A way to fill the first few slots with the blocks before `end`. It extends the path at index
// `previous` among those that fill one slot fewer.
data Path { end: Int, cost: F64, previous: Int }

// The runners-up become other choices, and one may win once the columns' tops are known.
const paths_per_end = 3

// Returns the cheapest few ways to put something in each slot, of those that cost less than
// `budget`. It finds one whenever there is one.
pub fn best_breakings(galley: Galley, slots: [Slot], budget: Budget) -> List<Breaking> {
  claim every breaking in result { fills(breaking.cuts, galley, slots) }
  spec must_find = budget is none and can_finish(galley, slots, 0, 0)
  claim if must_find { not result.is_empty() }

  proof if must_find { finishing_needs_room(galley, slots, 0, 0) }
  total_room = slots.sum(slot => slot.plain.height())
  if total_room < galley.height() { return [] }

  var layers: List<List<Path>> = [[Path { end: 0, cost: 0.0, previous: 0 }]], room_left = total_room
  for done, slot in slots {
    invariant layers.size == done + 1 and are_linked(layers, galley, slots)
    invariant room_left == room_in(slots[done..])

    room_left -= slot.plain.height()
    room_share = F64(slot.plain.height()) / F64(total_room)
    stage = Stage { slot, room_left, room_share, count: slots.size, budget }
    paths = stage.extend(galley, layers[layers.size - 1])
    proof if must_find {
      some_path_goes_on(stage, galley, slots, done, layers[done], paths)
    }

    if paths.is_empty() { return [] }
    layers.push(paths)
  }

  var breakings = List<Breaking>()
  for index, path in layers[slots.size] {
    invariant not breakings.is_empty()
      or not has_end(layers[slots.size][..index], galley.blocks.size)

    if path.end == galley.blocks.size {
      breakings.push(Breaking { cuts: cuts_of(layers, index), cost: path.cost })
    }
  }

  breakings
}

// The filling of one slot out of `count`. `room_left` is what the slots after it have.
data Stage { slot: Slot, room_left: Int, room_share: F64, count: Int, budget: Budget }

// Adds a column to each path in every way that fits, and keeps the best few for each end. Both
// lists are in order of their ends, and then of their costs.
fn Stage.extend(self, galley: Galley, paths: [Path]) -> List<Path> {
  proved require are_in_order(paths)
  claim are_in_order(result) and all_extend(result, paths, galley, @slot)
  claim every end in 1..=galley.blocks.size {
    if @must_reach(end, galley, paths) { has_end(result, end) }
  }

  var extended = List<Path>(), best = List<Path>()
  for end in paths[0].end + 1..=galley.blocks.size {
    invariant are_in_order(extended) and every path in extended { path.end < end }
    invariant every before in 1..end {
      if @must_reach(before, galley, paths) { has_end(extended, before) }
    }

    last = galley.blocks[end - 1]
    if last.break_after is :forbidden or galley.height() - last.bottom > @room_left { continue }

    best.clear()
    for previous in reverse 0..paths.partition_point(path => path.end < end) {
      invariant all_extend(best, paths, galley, @slot) and every path in best { path.end == end }
      invariant if best.is_empty() and @budget is none {
        every k in previous..paths.size { paths[k].end >= end }
      }

      path = paths[previous]
      prove every k in 0..=previous {
        if @slot.takes(galley, paths[k].end, end) { @slot.takes(galley, path.end, end) }
      } by {
        shorter_column_fits(@slot, galley, paths[k].end, path.end, end)
      }

      // A column that starts any earlier is no shorter, and has no more room.
      if @slot.room_for(galley, path.end, end) is none { break }

      text_share = F64(galley.height_of(path.end, end)) / F64(max(galley.height(), 1))
      total = path.cost
        + cost.of_break(last.break_after)
        + cost.of_column_shape(text_share, @room_share, @count)
      if cost.is_within(total, @budget) {
        keep_if_cheap(edit best, Path { end, cost: total, previous })
      }
    }

    prove if @must_reach(end, galley, paths) { not best.is_empty() and best[0].end == end }
    extended.extend(best)
  }

  extended
}

fn keep_if_cheap(edit best: List<Path>, path: Path) {
  claim not best.is_empty()
  claim every kept in best {
    identical(kept, path) or any other in old best { identical(kept, other) }
  }

  if best.size == paths_per_end and best[paths_per_end - 1].cost <= path.cost { return }
  best.insert(best.count(other => other.cost <= path.cost), path)
  best.truncate(paths_per_end)
}

// Follows the path at `index` in the last layer back to the start.
fn cuts_of(layers: [List<Path>], index: Int) -> List<Int> {
  claim result.size == layers.size
  claim if layers.last() is some(paths) {
    paths.get(index) is some(path) and path.end == result[layers.size - 1]
  }

  claim every i in 0..layers.size { has_step(layers, result, i) }

  var cuts = List.filled(layers.size, 0), at = index
  for i in reverse 0..layers.size {
    invariant if i == layers.size {
      at == index
    } else {
      layers[layers.size - 1].get(index) is some(path) and path.end == cuts[layers.size - 1]
    }

    invariant if i < layers.size {
      any path in layers[i] { path.end == cuts[i] and path.previous == at }
    }

    cuts[i] = layers[i][at].end
    at = layers[i][at].previous
  }

  cuts
}

// The rest is only for claims.

// The cuts share out all of the blocks, and each slot takes its share.
pub spec fn fills(cuts: [Int], galley: Galley, slots: [Slot]) -> Bool {
  cuts.size == slots.size + 1
    and cuts[0] == 0
    and cuts[slots.size] == galley.blocks.size
    and every i, slot in slots { slot.takes(galley, cuts[i], cuts[i + 1]) }
}

// The blocks from `from` on can fill the slots from `first` on.
pub spec fn can_finish(galley: Galley, slots: [Slot], first: Int, from: Int) -> Bool {
  require 0 <= first <= slots.size
  decreases slots.size - first

  if first == slots.size { return from == galley.blocks.size }
  any to in from + 1..=galley.blocks.size {
    slots[first].takes(galley, from, to) and can_finish(galley, slots, first + 1, to)
  }
}

// There are some blocks from `from` to `to`, they fit, and a column may end after them.
pub spec fn Slot.takes(self, galley: Galley, from: Int, to: Int) -> Bool {
  0 <= from < to <= galley.blocks.size
    and galley.blocks[to - 1].break_after is not :forbidden
    and any top: Coordinate { @holds_at(galley, from, to, top) }
}

// Hung from `top`, the blocks are in the plain room, and each that has a guide is in the room for
// guides too.
pub spec fn Slot.holds_at(self, galley: Galley, from: Int, to: Int, top: Int) -> Bool {
  if not 0 <= from < to <= galley.blocks.size or galley.is_forced_apart(from, to) { return false }
  down = top - galley.blocks[from].top
  @plain.top <= top
    and galley.blocks[to - 1].bottom + down <= @plain.bottom
    and every i in from..to {
      block = galley.blocks[i]
      if not block.guide.is_empty() {
        @with_guides is some(room)
          and room.top <= block.top + down
          and block.bottom + down <= room.bottom
      }
    }
}
