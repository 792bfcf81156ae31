// Lemmas for places.stet.

part of places

// `ends` marks each cut at which a column at `left` can end.
spec fn has_every_end(
  ends: [Bool],
  galley: Galley,
  left: Int,
  balloon: Balloon,
  margin: Int,
) -> Bool {
  ends.size == galley.blocks.size + 1
    and every to in 0..ends.size { ends[to] or not ends_at(galley, to, left, balloon, margin) }
}

proof fn fit_ends_at(
  galley: Galley,
  from: Int,
  count: Int,
  left: Int,
  balloon: Balloon,
  margin: Int,
) {
  require count >= 1, fits_from(galley, from, count, left, balloon, margin)
  require from == 0 or ends_at(galley, from, left + count * galley.pitch, balloon, margin)
  decreases count
  claim ends_at(galley, galley.blocks.size, left, balloon, margin)

  first_left = left + (count - 1) * galley.pitch
  prove every to in from + 1..=galley.blocks.size {
    if column_fits(galley, from, to, first_left, balloon, margin)
        and fits_from(galley, to, count - 1, left, balloon, margin) {
      ends_at(galley, galley.blocks.size, left, balloon, margin)
    }
  } by {
    prove ends_at(galley, to, first_left, balloon, margin)
    if count > 1 { fit_ends_at(galley, to, count - 1, left, balloon, margin) }
  }
}

proof fn latest_start_fits(
  slot: Slot,
  galley: Galley,
  starts: [Bool],
  latest: Int,
  to: Int,
  balloon: Balloon,
  margin: Length,
) {
  require has_all_the_room(slot, galley, balloon, margin)
  require has_every_end(starts, galley, slot.left + galley.pitch, balloon, margin), starts[0]
  require 0 <= latest < to < starts.size, every later in latest + 1..to { not starts[later] }
  claim if ends_at(galley, to, slot.left, balloon, margin) { slot.takes(galley, latest, to) }

  prove every from in 0..=latest {
    if column_fits(galley, from, to, slot.left, balloon, margin) { slot.takes(galley, latest, to) }
  } by {
    slot_takes_what_fits(slot, galley, from, to, balloon, margin)
    shorter_column_fits(slot, galley, from, latest, to)
  }
}
