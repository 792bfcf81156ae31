// Finds the places at which a galley fits at all, whatever it would cost. That's far quicker than
// looking for its best breakings, which the search then needn't do anywhere else.

part proofs/places

import ./balloon { Balloon, Length }
import ./breaking { Slot, shorter_column_fits }
import ./galley { Galley }
import ./meaning { column_fits, fits, fits_from, has_room }
import ./proofs/fitting { has_all_the_room, slot_takes_what_fits }

// What has been found out about one galley, in one balloon. For each position so far, it says
// whether the last column can begin there.
pub type Places { known: Map<Int, Bool> }

pub fn Places.new() -> Places { Places { known: Map() } }

// Whether the galley fits in some number of columns, of which the last begins at `left`.
pub fn Places.has(edit self, galley: Galley, left: Int, balloon: Balloon, margin: Length) -> Bool {
  require balloon.left <= left < balloon.right
  proved require @miss_none(galley, balloon, margin)
  claim @miss_none(galley, balloon, margin)
  claim result or every count: Int {
    count < 1 or not fits_from(galley, 0, count, left, balloon, margin)
  }

  prove every count: Int {
    if count >= 1 and fits_from(galley, 0, count, left, balloon, margin) {
      ends_at(galley, galley.blocks.size, left, balloon, margin)
    }
  } by {
    fit_ends_at(galley, 0, count, left, balloon, margin)
  }

  if not @known.has(left) { @sweep(galley, left, balloon, margin) }
  @known.get(left) else panic("a sweep settles the position that it goes through")
}

// Crosses the balloon from right to left, a column at a time, in step with `through`. That settles
// each position on the way, for every number of columns at once.
fn Places.sweep(edit self, galley: Galley, through: Int, balloon: Balloon, margin: Length) {
  proved require @miss_none(galley, balloon, margin)
  claim @miss_none(galley, balloon, margin)

  var left = balloon.right - (balloon.right - through).floor_mod(galley.pitch)
  var starts = List.filled(galley.blocks.size + 1, false)
  while left >= balloon.left {
    // A column here can start wherever the one on its right can end.
    invariant has_every_end(starts, galley, left + galley.pitch, 0, balloon, margin)

    starts[0] = true  // Any column may be the first.
    starts = ends_of_column(galley, starts, left, 0, balloon, margin)
    @known[left] = starts[galley.blocks.size]
    left -= galley.pitch
  }
}

// Whether the galley fits at any position. It rules out many at a time, and narrows down only where
// it can't, so it takes little longer in a fine unit than in a coarse one.
pub fn fits_anywhere(galley: Galley, balloon: Balloon, margin: Length) -> Bool {
  claim result or not fits(galley, balloon, margin)

  // Every position is in step with one of those from `first` on.
  first = max(balloon.right - galley.pitch, balloon.left)
  var through = first, slack = galley.text_width / 4
  while through < balloon.right {
    // The positions so far are ruled out, with all that are in step with them.
    invariant every done in first..through { not fits_in_step(galley, done, balloon, margin) }
    decreases (balloon.right - through) * galley.text_width + slack

    if not may_fit_in_step(galley, through, slack, balloon, margin) {
      through += slack + 1
      slack = min(2 * slack + 1, galley.text_width / 4)
    } else if slack > 0 {
      slack /= 2
    } else {
      return true
    }
  }

  proof fit_is_in_step(galley, balloon, margin)
  false
}

// Sweeps as `Places.sweep` does, for all the positions from `through` to `through + slack` at once.
// If there's any slack, it may find a fit that none of them has.
fn may_fit_in_step(
  galley: Galley,
  through: Int,
  slack: Int,
  balloon: Balloon,
  margin: Length,
) -> Bool {
  proved require 0 <= slack < galley.text_width and through + galley.pitch >= balloon.right
  claim result
    or every at in through..=through + slack { not fits_in_step(galley, at, balloon, margin) }

  var left = through, starts = List.filled(galley.blocks.size + 1, false)
  while left + slack >= balloon.left {
    invariant every shift in 0..=slack {
      fits_in_step(galley, through + shift, balloon, margin)
        == fits_in_step(galley, left + shift, balloon, margin)
    }

    starts[0] = true
    starts = ends_of_column(galley, starts, left, slack, balloon, margin)
    if starts[galley.blocks.size] { return true }
    left -= galley.pitch
  }

  false
}

// Returns the cuts at which a column at `left`, or up to `slack` right of it, may end, given those
// at which it can start.
fn ends_of_column(
  galley: Galley,
  starts: [Bool],
  left: Int,
  slack: Int,
  balloon: Balloon,
  margin: Length,
) -> List<Bool> {
  proved require 0 <= slack < galley.text_width
  proved require has_every_end(starts, galley, left + galley.pitch, slack, balloon, margin)
    and starts[0]
  claim has_every_end(result, galley, left, slack, balloon, margin)

  var ends = List.filled(starts.size, false), latest = 0
  proof no_slot_no_end(galley, left, slack, balloon, margin)

  // This is the part that the column covers at all of those positions.
  slot = slot_at(left + slack, galley.text_width - slack, galley.guide_width, balloon, margin)
    else return ends
  for i, block in galley.blocks {
    invariant 0 <= latest <= i and every later in latest + 1..i { not starts[later] }
    invariant every to in 0..=i {
      ends[to] or not ends_near(galley, to, left, slack, balloon, margin)
    }

    // A column that starts any earlier is no shorter, and has no more room.
    if starts[i] { latest = i }
    proof latest_start_fits(slot, galley, starts, latest, i + 1, slack, balloon, margin)
    ends[i + 1] =
      block.break_after is not :forbidden and slot.room_for(galley, latest, i + 1) is not none
  }

  ends
}

// Returns the slot for a column whose bands have these widths, or none if it has no room at `left`.
pub fn slot_at(
  left: Int,
  text_width: Int,
  guide_width: Int,
  balloon: Balloon,
  margin: Length,
) -> Slot? {
  right = left + text_width
  Slot {
    left,
    plain: try balloon.room_for_column(left, right, margin),
    with_guides: balloon.room_for_column(left, right + guide_width, margin),
  }
}

// The rest is only for claims.

// No position has been ruled out at which the galley fits.
pub spec fn Places.miss_none(self, galley: Galley, balloon: Balloon, margin: Int) -> Bool {
  every left, is_place in @known {
    is_place or not ends_at(galley, galley.blocks.size, left, balloon, margin)
  }
}

// The blocks before `to` make some number of columns, of which the last begins at `left`.
spec fn ends_at(galley: Galley, to: Int, left: Int, balloon: Balloon, margin: Int) -> Bool {
  decreases to

  any from in 0..to {
    column_fits(galley, from, to, left, balloon, margin)
      and (from == 0 or ends_at(galley, from, left + galley.pitch, balloon, margin))
  }
}

// The galley fits with its last column at `left`, or a whole number of columns to the left of that.
spec fn fits_in_step(galley: Galley, left: Int, balloon: Balloon, margin: Int) -> Bool {
  decreases left - balloon.left + 1

  left >= balloon.left
    and (ends_at(galley, galley.blocks.size, left, balloon, margin)
      or fits_in_step(galley, left - galley.pitch, balloon, margin))
}
