// Finds the places at which a galley fits at all, whatever it would cost. That's far quicker than
// looking for its best breakings, which the search then needn't do anywhere else.

part proofs/places

import ./balloon { Balloon, Length }
import ./breaking { Slot, shorter_column_fits }
import ./galley { Galley }
import ./meaning { column_fits, fits_from }
import ./proofs/fitting { has_all_the_room, slot_takes_what_fits }

// What has been found out about one galley, in one balloon. For each position so far, it says
// whether the last column can begin there.
pub type Places { known: Map<Int, Bool> }

pub fn Places.new() -> Places { Places { known: Map() } }

// Whether the galley fits in some number of columns, of which the last begins at `left`.
pub fn Places.has(edit self, galley: Galley, left: Int, balloon: Balloon, margin: Length) -> Bool {
  require balloon.left <= left < balloon.right
  proved require @miss_none(galley, balloon, margin)
  claim @miss_none(galley, balloon, margin)
  claim result or every count: Int {
    count < 1 or not fits_from(galley, 0, count, left, balloon, margin)
  }

  prove every count: Int {
    if count >= 1 and fits_from(galley, 0, count, left, balloon, margin) {
      ends_at(galley, galley.blocks.size, left, balloon, margin)
    }
  } by {
    fit_ends_at(galley, 0, count, left, balloon, margin)
  }

  if not @known.has(left) { @sweep(galley, left, balloon, margin) }
  @known.get(left) else panic("a sweep settles the position that it goes through")
}

// Crosses the balloon from right to left, a column at a time, in step with `through`. That settles
// each position on the way, for every number of columns at once.
fn Places.sweep(edit self, galley: Galley, through: Int, balloon: Balloon, margin: Length) {
  proved require @miss_none(galley, balloon, margin)
  claim @miss_none(galley, balloon, margin)

  var left = balloon.right - (balloon.right - through).floor_mod(galley.pitch)
  var starts = List.filled(galley.blocks.size + 1, false)
  while left >= balloon.left {
    // A column here can start wherever the one on its right can end.
    invariant has_every_end(starts, galley, left + galley.pitch, balloon, margin)

    starts[0] = true  // Any column may be the first.
    starts = ends_of_column(galley, starts, left, balloon, margin)
    @known[left] = starts[galley.blocks.size]
    left -= galley.pitch
  }
}

// Returns the cuts at which a column at `left` can end, given those at which it can start.
fn ends_of_column(
  galley: Galley,
  starts: [Bool],
  left: Int,
  balloon: Balloon,
  margin: Length,
) -> List<Bool> {
  proved require has_every_end(starts, galley, left + galley.pitch, balloon, margin) and starts[0]
  claim has_every_end(result, galley, left, balloon, margin)

  var ends = List.filled(starts.size, false), latest = 0
  slot = slot_at(galley, left, balloon, margin) else return ends
  for i, block in galley.blocks {
    invariant 0 <= latest <= i and every later in latest + 1..i { not starts[later] }
    invariant every to in 0..=i { ends[to] or not ends_at(galley, to, left, balloon, margin) }

    // A column that starts any earlier is no shorter, and has no more room.
    if starts[i] { latest = i }
    proof latest_start_fits(slot, galley, starts, latest, i + 1, balloon, margin)
    ends[i + 1] =
      block.break_after is not :forbidden and slot.room_for(galley, latest, i + 1) is not none
  }

  ends
}

// Returns none if there's no room for a column that begins at `left`.
pub fn slot_at(galley: Galley, left: Int, balloon: Balloon, margin: Length) -> Slot? {
  right = left + galley.text_width
  Slot {
    left,
    plain: try balloon.room_for_column(left, right, margin),
    with_guides: balloon.room_for_column(left, right + galley.guide_width, margin),
  }
}

// The rest is only for claims.

// No position has been ruled out at which the galley fits.
pub spec fn Places.miss_none(self, galley: Galley, balloon: Balloon, margin: Int) -> Bool {
  every left, is_place in @known {
    is_place or not ends_at(galley, galley.blocks.size, left, balloon, margin)
  }
}

// The blocks before `to` make some number of columns, of which the last begins at `left`.
spec fn ends_at(galley: Galley, to: Int, left: Int, balloon: Balloon, margin: Int) -> Bool {
  decreases to

  any from in 0..to {
    column_fits(galley, from, to, left, balloon, margin)
      and (from == 0 or ends_at(galley, from, left + galley.pitch, balloon, margin))
  }
}
