// Lemmas for rule 6: if a galley fits, then it does so among the places that the search tries.
// And if the search has cut a layout from a galley, then that galley fits.

import /balloon { Balloon, Coordinate, Length }
import /breaking { Slot, can_finish }
import /galley { Galley, blocks_go_down, height_from, tops_go_down }
import /meaning { column_fits, column_fits_at, fits, fits_from, has_room }
import /layout { Layout }
import /search { are_slots_in, follows_plan, is_cut_from }

// The columns are between the margins, and none is taller than the tallest slice allows.
pub spec fn is_within_limits(
  galley: Galley,
  from: Int,
  count: Int,
  left: Int,
  balloon: Balloon,
  margin: Int,
  tallest: Int,
) -> Bool {
  balloon.left + margin <= left
    and left + (count - 1) * galley.pitch + galley.text_width + margin <= balloon.right
    and tallest > 2 * margin
    and height_from(galley, from) <= count * (tallest - 2 * margin)
}

pub proof fn fit_has_limits(
  galley: Galley,
  from: Int,
  count: Int,
  left: Int,
  balloon: Balloon,
  margin: Length,
  tallest: Int,
) {
  require count >= 1,
    fits_from(galley, from, count, left, balloon, margin),
    balloon.is_no_taller_than(tallest)
  decreases count
  claim is_within_limits(galley, from, count, left, balloon, margin, tallest)

  first_left = left + (count - 1) * galley.pitch
  prove every to in from + 1..=galley.blocks.size {
    if column_fits(galley, from, to, first_left, balloon, margin)
        and fits_from(galley, to, count - 1, left, balloon, margin) {
      is_within_limits(galley, from, count, left, balloon, margin, tallest)
    }
  } by {
    if count > 1 {
      fit_has_limits(galley, to, count - 1, left, balloon, margin, tallest)
    }
  }
}

// The blocks from `from` on need a column for each of `firsts` from `k` on.
pub proof fn fit_has_enough_columns(
  galley: Galley,
  firsts: [Int],
  k: Int,
  from: Int,
  count: Int,
  left: Int,
  balloon: Balloon,
  margin: Length,
  tallest: Int,
) {
  require galley.parts(firsts, tallest - 2 * margin), balloon.is_no_taller_than(tallest)
  require 0 <= k < firsts.size, from <= firsts[k] < galley.blocks.size
  require fits_from(galley, from, count, left, balloon, margin)
  decreases firsts.size - k
  claim count >= firsts.size - k

  if k + 1 < firsts.size {
    first_left = left + (count - 1) * galley.pitch
    prove every to in from + 1..=galley.blocks.size {
      if column_fits(galley, from, to, first_left, balloon, margin)
          and fits_from(galley, to, count - 1, left, balloon, margin) {
        count >= firsts.size - k
      }
    } by {
      column_has_limits(galley, from, to, first_left, balloon, margin, tallest)
      tops_go_down(galley, from, firsts[k])
      if firsts[k + 1] + 1 < to { tops_go_down(galley, firsts[k + 1] + 1, to - 1) }
      fit_has_enough_columns(galley, firsts, k + 1, to, count - 1, left, balloon, margin, tallest)
    }
  }
}

pub proof fn nothing_fits_without_room(balloon: Balloon, margin: Length) {
  require balloon.is_no_taller_than(0)
  claim every galley: Galley { not fits(galley, balloon, margin) }

  prove every galley: Galley, count: Int, left: Int {
    count < 1 or not fits_from(galley, 0, count, left, balloon, margin)
  } by {
    fit_has_limits(galley, 0, count, left, balloon, margin, 0)
  }
}

proof fn column_has_limits(
  galley: Galley,
  from: Int,
  to: Int,
  left: Int,
  balloon: Balloon,
  margin: Length,
  tallest: Int,
) {
  require column_fits(galley, from, to, left, balloon, margin), balloon.is_no_taller_than(tallest)
  claim balloon.left + margin <= left and left + galley.text_width + margin <= balloon.right
  claim max(height_from(galley, from) - height_from(galley, to), 1) + 2 * margin <= tallest

  prove balloon.slice(left).bottom - balloon.slice(left).top <= tallest
}

// The column that's `i` from the last has some room.
pub proof fn fit_has_slots(
  galley: Galley,
  from: Int,
  count: Int,
  left: Int,
  balloon: Balloon,
  margin: Length,
  i: Int,
) {
  require 0 <= i < count, fits_from(galley, from, count, left, balloon, margin)
  decreases count
  claim has_room(left + i * galley.pitch, galley.text_width, balloon, margin)

  prove every to in from + 1..=galley.blocks.size {
    if column_fits(galley, from, to, left + (count - 1) * galley.pitch, balloon, margin)
        and fits_from(galley, to, count - 1, left, balloon, margin) {
      has_room(left + i * galley.pitch, galley.text_width, balloon, margin)
    }
  } by {
    if i < count - 1 {
      fit_has_slots(galley, to, count - 1, left, balloon, margin, i)
    }
  }
}

// These are the first of `count` slots, of which the last begins at `left`.
pub spec fn have_all_the_room(
  slots: [Slot],
  galley: Galley,
  count: Int,
  left: Int,
  balloon: Balloon,
  margin: Int,
) -> Bool {
  every i, slot in slots {
    slot.left == left + (count - 1 - i) * galley.pitch
      and has_all_the_room(slot, galley.text_width, galley.guide_width, balloon, margin)
  }
}

pub spec fn has_all_the_room(
  slot: Slot,
  text_width: Int,
  guide_width: Int,
  balloon: Balloon,
  margin: Int,
) -> Bool {
  right = slot.left + text_width
  slot.plain.top < slot.plain.bottom
    and balloon.leaves(slot.plain, slot.left, right, margin)
    and balloon.leaves(slot.with_guides, slot.left, right + guide_width, margin)
}

pub proof fn slots_can_be_filled(
  galley: Galley,
  slots: [Slot],
  first: Int,
  from: Int,
  left: Int,
  balloon: Balloon,
  margin: Length,
) {
  require 0 <= first <= slots.size,
    have_all_the_room(slots, galley, slots.size, left, balloon, margin)
  require fits_from(galley, from, slots.size - first, left, balloon, margin)
  decreases slots.size - first
  claim can_finish(galley, slots, first, from)

  if first < slots.size {
    prove every to in from + 1..=galley.blocks.size {
      if column_fits(galley, from, to, slots[first].left, balloon, margin)
          and fits_from(galley, to, slots.size - first - 1, left, balloon, margin) {
        slots[first].takes(galley, from, to) and can_finish(galley, slots, first + 1, to)
      }
    } by {
      slot_takes_what_fits(slots[first], galley, from, to, slots[first].left, 0, balloon, margin)
      slots_can_be_filled(galley, slots, first + 1, to, left, balloon, margin)
    }
  }
}

// The slot takes what fits at `left`, even if it's for only a part of that column, `slack`
// narrower.
pub proof fn slot_takes_what_fits(
  slot: Slot,
  galley: Galley,
  from: Int,
  to: Int,
  left: Int,
  slack: Int,
  balloon: Balloon,
  margin: Length,
) {
  require has_all_the_room(slot, galley.text_width - slack, galley.guide_width, balloon, margin)
  require left <= slot.left <= left + slack
  require column_fits(galley, from, to, left, balloon, margin)
  claim slot.takes(galley, from, to)

  prove every top: Coordinate {
    if column_fits_at(galley, from, to, left, top, balloon, margin) {
      slot.holds_at(galley, from, to, top)
    }
  } by {
    down = top - galley.blocks[from].top
    prove every i in from..to {
      block = galley.blocks[i]
      if not block.guide.is_empty() {
        slot.with_guides is some(room)
          and room.top <= block.top + down
          and block.bottom + down <= room.bottom
      }
    } by {
      width = galley.text_width - slack + galley.guide_width
      prove has_room(slot.left, width, balloon, margin)
      prove slot.with_guides is not none
      prove balloon.contains(
        slot.left - margin,
        slot.left + width + margin,
        galley.blocks[i].top + down - margin,
        galley.blocks[i].bottom + down + margin,
      )
    }
  }
}

pub proof fn cut_fits(layout: Layout, galley: Galley, balloon: Balloon, margin: Length) {
  require is_cut_from(layout, galley, balloon, margin), not galley.blocks.is_empty()
  claim fits(galley, balloon, margin)

  prove every slots: List<Slot>, cuts: List<Int>, tops: List<Int> {
    if follows_plan(layout, galley, slots, cuts, tops, balloon, margin) {
      fits(galley, balloon, margin)
    }
  } by {
    plan_fits(layout, galley, slots, cuts, tops, balloon, margin, 0)
  }
}

proof fn plan_fits(
  layout: Layout,
  galley: Galley,
  slots: [Slot],
  cuts: [Int],
  tops: [Int],
  balloon: Balloon,
  margin: Length,
  first: Int,
) {
  require follows_plan(layout, galley, slots, cuts, tops, balloon, margin), 0 <= first < slots.size
  decreases slots.size - first

  spec count = slots.size - first
  spec left = slots[slots.size - 1].left
  claim slots[first].left == left + (count - 1) * galley.pitch
  claim cuts[first] + count <= galley.blocks.size
  claim fits_from(galley, cuts[first], count, left, balloon, margin)

  if count > 1 {
    plan_fits(layout, galley, slots, cuts, tops, balloon, margin, first + 1)
  }

  taken_column_fits(slots[first], galley, cuts[first], cuts[first + 1], balloon, margin)
}

proof fn taken_column_fits(
  slot: Slot,
  galley: Galley,
  from: Int,
  to: Int,
  balloon: Balloon,
  margin: Length,
) {
  require are_slots_in([slot], galley, balloon, margin), slot.takes(galley, from, to)
  claim column_fits(galley, from, to, slot.left, balloon, margin)

  blocks_go_down(galley)
  if galley.blocks[from].top < galley.blocks[to - 1].bottom {
    prove every top: Coordinate {
      if slot.holds_at(galley, from, to, top) {
        column_fits_at(galley, from, to, slot.left, top, balloon, margin)
      }
    }
  } else if slot.with_guides is some(room) {
    // A column of no height may hang from the very bottom, but it has its unit of room at the top.
    prove column_fits_at(galley, from, to, slot.left, room.top, balloon, margin)
  } else {
    prove column_fits_at(galley, from, to, slot.left, slot.plain.top, balloon, margin)
  }
}
