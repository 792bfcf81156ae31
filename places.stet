// Finds the places at which a galley fits at all, whatever it would cost. That's far quicker than
// looking for its best breakings, which the search then needn't do anywhere else.
//
// A grid is the positions that are a whole number of pitches apart, so all of a layout's columns
// are on one grid.

part proofs/places

import ./balloon { Balloon, Length }
import ./breaking { Slot, shorter_column_fits }
import ./galley { Galley }
import ./meaning { column_fits, fits, fits_from, has_room }
import ./proofs/fitting { has_all_the_room, slot_takes_what_fits }

// What has been found out about one galley, in one balloon. For each position so far, it says
// whether the last column can begin there.
pub type Places { known: Map<Int, Bool> }

pub fn Places.new() -> Places { Places { known: Map() } }

// Whether the galley fits in some number of columns, of which the last begins at `left`.
pub fn Places.has(edit self, galley: Galley, left: Int, balloon: Balloon, margin: Length) -> Bool {
  require balloon.left <= left < balloon.right
  proved require @miss_none(galley, balloon, margin)
  claim @miss_none(galley, balloon, margin)
  claim result or every count: Int {
    count < 1 or not fits_from(galley, 0, count, left, balloon, margin)
  }

  prove every count: Int {
    if count >= 1 and fits_from(galley, 0, count, left, balloon, margin) {
      ends_at(galley, galley.blocks.size, left, balloon, margin)
    }
  } by {
    fit_ends_at(galley, 0, count, left, balloon, margin)
  }

  if not @known.has(left) { @settle_grid(galley, left, balloon, margin) }
  @known.get(left) else panic("a position is on its own grid")
}

// Settles every position on the grid that has `left`.
fn Places.settle_grid(edit self, galley: Galley, left: Int, balloon: Balloon, margin: Length) {
  proved require @miss_none(galley, balloon, margin)
  claim @miss_none(galley, balloon, margin)

  start = balloon.right - (balloon.right - left).floor_mod(galley.pitch)
  var sweep = Sweep(galley, start, 0, balloon, margin)
  while sweep.advance() { @known[sweep.left] = sweep.may_be_last() }
}

// Whether the galley fits at any position. It rules out many grids at a time, and narrows down only
// where it can't, so it takes little longer in a fine unit than in a coarse one.
pub fn fits_anywhere(galley: Galley, balloon: Balloon, margin: Length) -> Bool {
  claim result or not fits(galley, balloon, margin)

  // Slack comes off a column's width, so it has to leave some. And the narrower the column is, the
  // more often it fits where a real one doesn't, which wastes a sweep. A quarter is a compromise,
  // and affects only the speed.
  most_slack = galley.text_width / 4

  // Every grid starts at one of the positions from `first` on.
  first = max(balloon.right - galley.pitch, balloon.left)
  var start = first, slack = most_slack
  while start < balloon.right {
    // The grids so far are ruled out.
    invariant every done in first..start { not fits_on_grid(galley, done, balloon, margin) }
    decreases (balloon.right - start) * galley.text_width + slack

    if not may_fit_on_grids(galley, start, slack, balloon, margin) {
      start += slack + 1
      slack = min(2 * slack + 1, most_slack)
    } else if slack > 0 {
      slack /= 2
    } else {
      return true
    }
  }

  proof fit_is_on_a_grid(galley, balloon, margin)
  false
}

// Returns false only if the galley fits on none of the grids from `start` to `start + slack`.
fn may_fit_on_grids(
  galley: Galley,
  start: Int,
  slack: Int,
  balloon: Balloon,
  margin: Length,
) -> Bool {
  proved require 0 <= slack < galley.text_width and start + galley.pitch >= balloon.right
  claim result
    or every at in start..=start + slack { not fits_on_grid(galley, at, balloon, margin) }

  var sweep = Sweep(galley, start, slack, balloon, margin)
  while sweep.advance() {
    // Any fit is on the part of its grid that's still to come.
    invariant every shift in 0..=slack {
      fits_on_grid(galley, start + shift, balloon, margin)
        == fits_on_grid(galley, sweep.left - galley.pitch + shift, balloon, margin)
    }

    if sweep.may_be_last() { return true }
  }

  false
}

// A column that crosses the balloon on a grid, from right to left. `ends` has the cuts at which it
// may end, after any number of columns on its right.
//
// With some `slack`, it stands for every position from `left` to `left + slack` at once. It then
// misses no fit that one of them has, but may find one that none has.
type Sweep {
  galley: read Galley,
  balloon: read Balloon,
  margin: Length,
  slack: Int,
  left: Int,
  ends: List<Bool>,
}
  claim 0 <= @slack < @galley.text_width
  claim has_every_end(@ends, @galley, @left, @slack, @balloon, @margin)

// The column begins outside the balloon, and its first advance takes it to `start`.
fn Sweep.new(galley: Galley, start: Int, slack: Int, balloon: Balloon, margin: Length) -> Sweep {
  proved require 0 <= slack < galley.text_width and start + galley.pitch >= balloon.right

  ends = List.filled(galley.blocks.size + 1, false)
  Sweep { galley, balloon, margin, slack, left: start + galley.pitch, ends }
}

// Moves one column to the left, or returns false if that would leave the balloon.
fn Sweep.advance(edit self) -> Bool {
  left = @left - @galley.pitch
  if left + @slack < @balloon.left { return false }

  // A column can start wherever the one on its right can end, or else be the first.
  @ends[0] = true
  @ends = ends_of_column(@galley, @ends, left, @slack, @balloon, @margin)
  @left = left
  true
}

fn Sweep.may_be_last(self) -> Bool { @ends[@galley.blocks.size] }

// Returns the cuts at which a column at `left`, or up to `slack` right of it, may end, given those
// at which it can start.
fn ends_of_column(
  galley: Galley,
  starts: [Bool],
  left: Int,
  slack: Int,
  balloon: Balloon,
  margin: Length,
) -> List<Bool> {
  proved require 0 <= slack < galley.text_width
  proved require has_every_end(starts, galley, left + galley.pitch, slack, balloon, margin)
    and starts[0]
  claim has_every_end(result, galley, left, slack, balloon, margin)

  var ends = List.filled(starts.size, false), latest = 0
  proof no_slot_no_end(galley, left, slack, balloon, margin)

  // This is the part that the column covers at all of those positions.
  slot = slot_at(left + slack, galley.text_width - slack, galley.guide_width, balloon, margin)
    else return ends
  for i, block in galley.blocks {
    invariant 0 <= latest <= i and every later in latest + 1..i { not starts[later] }
    invariant every to in 0..=i {
      ends[to] or not ends_near(galley, to, left, slack, balloon, margin)
    }

    // A column that starts any earlier is no shorter, and has no more room.
    if starts[i] { latest = i }
    proof latest_start_fits(slot, galley, starts, latest, i + 1, slack, balloon, margin)
    ends[i + 1] =
      block.break_after is not :forbidden and slot.room_for(galley, latest, i + 1) is not none
  }

  ends
}

// Returns the slot for a column whose bands have these widths, or none if it has no room at `left`.
pub fn slot_at(
  left: Int,
  text_width: Int,
  guide_width: Int,
  balloon: Balloon,
  margin: Length,
) -> Slot? {
  right = left + text_width
  Slot {
    left,
    plain: try balloon.room_for_column(left, right, margin),
    with_guides: balloon.room_for_column(left, right + guide_width, margin),
  }
}

// The rest is only for claims.

// No position has been ruled out at which the galley fits.
pub spec fn Places.miss_none(self, galley: Galley, balloon: Balloon, margin: Int) -> Bool {
  every left, is_place in @known {
    is_place or not ends_at(galley, galley.blocks.size, left, balloon, margin)
  }
}

// The blocks before `to` make some number of columns, of which the last begins at `left`.
spec fn ends_at(galley: Galley, to: Int, left: Int, balloon: Balloon, margin: Int) -> Bool {
  decreases to

  any from in 0..to {
    column_fits(galley, from, to, left, balloon, margin)
      and (from == 0 or ends_at(galley, from, left + galley.pitch, balloon, margin))
  }
}

// The galley fits with its last column at `left`, or further left on the same grid.
spec fn fits_on_grid(galley: Galley, left: Int, balloon: Balloon, margin: Int) -> Bool {
  decreases left - balloon.left + 1

  left >= balloon.left
    and (ends_at(galley, galley.blocks.size, left, balloon, margin)
      or fits_on_grid(galley, left - galley.pitch, balloon, margin))
}
