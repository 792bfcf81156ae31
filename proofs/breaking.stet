// Lemmas for breaking.stet.

part of breaking

spec fn has_end(paths: [Path], end: Int) -> Bool {
  any path in paths { path.end == end }
}

// Some path can go on to `end` in this slot, and the later slots have room for what's left.
spec fn Stage.must_reach(self, end: Int, galley: Galley, paths: [Path]) -> Bool {
  @budget is none
    and height_from(galley, end) <= @room_left
    and any path in paths { @slot.takes(galley, path.end, end) }
}

spec fn room_in(slots: [Slot]) -> Int {
  slots.sum(slot => max(slot.plain.bottom - slot.plain.top, 0))
}

proof fn finishing_needs_room(galley: Galley, slots: [Slot], first: Int, from: Int) {
  require 0 <= first <= slots.size, can_finish(galley, slots, first, from)
  decreases slots.size - first
  claim 0 <= from <= galley.blocks.size and height_from(galley, from) <= room_in(slots[first..])

  if first < slots.size {
    prove every to in from + 1..=galley.blocks.size {
      if can_finish(galley, slots, first + 1, to) {
        0 <= to and height_from(galley, to) <= room_in(slots[first + 1..])
      }
    } by {
      finishing_needs_room(galley, slots, first + 1, to)
    }
  }
}

proof fn some_path_goes_on(
  stage: Stage,
  galley: Galley,
  slots: [Slot],
  done: Int,
  paths: [Path],
  extended: [Path],
) {
  require 0 <= done < slots.size, stage.slot == slots[done], stage.budget is none
  require stage.room_left == room_in(slots[done + 1..])
  require any path in paths { can_finish(galley, slots, done, path.end) }
  require every end in 1..=galley.blocks.size {
    if stage.must_reach(end, galley, paths) { has_end(extended, end) }
  }

  claim any path in extended { can_finish(galley, slots, done + 1, path.end) }

  prove every to in 1..=galley.blocks.size {
    if can_finish(galley, slots, done + 1, to) { height_from(galley, to) <= stage.room_left }
  } by {
    finishing_needs_room(galley, slots, done + 1, to)
  }
}

pub proof fn shorter_column_fits(slot: Slot, galley: Galley, from: Int, later: Int, to: Int) {
  require slot.takes(galley, from, to), from <= later < to
  claim slot.takes(galley, later, to)

  blocks_go_down(galley)
  prove every top: Coordinate {
    if slot.holds_at(galley, from, to, top) { slot.takes(galley, later, to) }
  } by {
    prove slot.holds_at(galley, later, to, top + galley.blocks[later].top - galley.blocks[from].top)
  }
}

spec fn are_in_order(paths: [Path]) -> Bool {
  every j in 0..paths.size {
    every i in 0..j { paths[i].end <= paths[j].end }
  }
}

// Each of `extended` is one of `paths` with a column added in this slot.
spec fn all_extend(extended: [Path], paths: [Path], galley: Galley, slot: Slot) -> Bool {
  every path in extended {
    0 <= path.previous < paths.size and slot.takes(galley, paths[path.previous].end, path.end)
  }
}

spec fn are_linked(layers: [List<Path>], galley: Galley, slots: [Slot]) -> Bool {
  1 <= layers.size <= slots.size + 1
    and (every path in layers[0] { path.end == 0 })
    and every i in 1..layers.size { all_extend(layers[i], layers[i - 1], galley, slots[i - 1]) }
}

// Layer i has a path that ends at `cuts[i]`, and extends one that ends at the cut before.
spec fn has_step(layers: [List<Path>], cuts: [Int], i: Int) -> Bool {
  require 0 <= i < layers.size == cuts.size

  any path in layers[i] {
    path.end == cuts[i]
      and (i == 0
        or (0 <= path.previous < layers[i - 1].size
          and layers[i - 1][path.previous].end == cuts[i - 1]))
  }
}
