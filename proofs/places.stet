// Lemmas for places.stet.

part of places

// `ends` has each cut at which a column at `left`, or up to `slack` right of it, can end.
spec fn has_every_end(
  ends: [Bool],
  galley: Galley,
  left: Int,
  slack: Int,
  balloon: Balloon,
  margin: Int,
) -> Bool {
  ends.size == galley.blocks.size + 1 and every to in 0..ends.size {
    ends[to] or not ends_near(galley, to, left, slack, balloon, margin)
  }
}

spec fn ends_near(
  galley: Galley,
  to: Int,
  left: Int,
  slack: Int,
  balloon: Balloon,
  margin: Int,
) -> Bool {
  any at in left..=left + slack { ends_at(galley, to, at, balloon, margin) }
}

proof fn no_slot_no_end(galley: Galley, left: Int, slack: Int, balloon: Balloon, margin: Length) {
  claim every to in 0..=galley.blocks.size {
    if ends_near(galley, to, left, slack, balloon, margin) {
      has_room(left + slack, galley.text_width - slack, balloon, margin)
    }
  }
}

proof fn fit_is_on_a_grid(galley: Galley, balloon: Balloon, margin: Int) {
  spec is_on_a_grid = any through in max(
    balloon.right - galley.pitch,
    balloon.left,
  )..balloon.right {
    fits_on_grid(galley, through, balloon, margin)
  }

  claim if fits(galley, balloon, margin) { is_on_a_grid }

  prove every count: Int, left: Int {
    if count >= 1
        and balloon.left <= left < balloon.right
        and fits_from(galley, 0, count, left, balloon, margin) {
      is_on_a_grid
    }
  } by {
    fit_ends_at(galley, 0, count, left, balloon, margin)
    grid_reaches_the_right(galley, left, balloon, margin)
  }
}

proof fn grid_reaches_the_right(galley: Galley, left: Int, balloon: Balloon, margin: Int) {
  require fits_on_grid(galley, left, balloon, margin), left < balloon.right
  decreases balloon.right - left
  claim any through in max(balloon.right - galley.pitch, balloon.left)..balloon.right {
    fits_on_grid(galley, through, balloon, margin)
  }

  if left + galley.pitch < balloon.right {
    grid_reaches_the_right(galley, left + galley.pitch, balloon, margin)
  }
}

proof fn fit_ends_at(
  galley: Galley,
  from: Int,
  count: Int,
  left: Int,
  balloon: Balloon,
  margin: Int,
) {
  require count >= 1, fits_from(galley, from, count, left, balloon, margin)
  require from == 0 or ends_at(galley, from, left + count * galley.pitch, balloon, margin)
  decreases count
  claim ends_at(galley, galley.blocks.size, left, balloon, margin)

  first_left = left + (count - 1) * galley.pitch
  prove every to in from + 1..=galley.blocks.size {
    if column_fits(galley, from, to, first_left, balloon, margin)
        and fits_from(galley, to, count - 1, left, balloon, margin) {
      ends_at(galley, galley.blocks.size, left, balloon, margin)
    }
  } by {
    if count > 1 { fit_ends_at(galley, to, count - 1, left, balloon, margin) }
  }
}

proof fn latest_start_fits(
  slot: Slot,
  galley: Galley,
  starts: [Bool],
  latest: Int,
  to: Int,
  slack: Int,
  balloon: Balloon,
  margin: Length,
) {
  spec left = slot.left - slack

  require has_all_the_room(slot, galley.text_width - slack, galley.guide_width, balloon, margin)
  require 0 <= slack < galley.text_width
  require has_every_end(starts, galley, left + galley.pitch, slack, balloon, margin), starts[0]
  require 0 <= latest < to < starts.size, every later in latest + 1..to { not starts[later] }

  claim if ends_near(galley, to, left, slack, balloon, margin) { slot.takes(galley, latest, to) }

  prove every from: Int, at: Int {
    if from <= latest
        and left <= at <= left + slack
        and column_fits(galley, from, to, at, balloon, margin) {
      slot.takes(galley, latest, to)
    }
  } by {
    slot_takes_what_fits(slot, galley, from, to, at, slack, balloon, margin)
    shorter_column_fits(slot, galley, from, latest, to)
  }
}
