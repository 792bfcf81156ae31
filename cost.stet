// The matters of taste. Each flaw has a cost, and the layouts that cost least are offered.

import ./balloon { Body, square }
import ./script { Break }

// A layout that costs this much more than the best isn't worth offering.
pub const tolerance = 1.5

const split_phrase_cost = 2.0
const size_weight = 4.0
const too_tall_weight = 0.3
const too_wide_weight = 0.8
const shape_weight = 2.0
const offset_weight = 10.0
const uneven_tops_cost = 0.4
const drop_weight = 0.4

// What a layout has to cost less than, or none until there's a layout to beat. So no weight here,
// however large, can get a dialogue refused.
pub type Budget = F64?

pub fn is_within(cost: F64, budget: Budget) -> Bool {
  limit = budget else return true
  cost < limit
}

pub fn of_break(kind: Break) -> F64 {
  if kind is :inside_phrase { split_phrase_cost } else { 0.0 }
}

// The text follows the balloon's shape when each column has the same share of the text as it has
// of the room.
pub fn of_column_shape(text_share: F64, room_share: F64, count: Int) -> F64 {
  shape_weight * F64(count) * square(text_share - room_share)
}

// For columns whose tops differ by `drop`. Even a small step looks like a slip, so it isn't free.
pub fn of_uneven_tops(drop: Int, size: Int) -> F64 {
  if drop == 0 { 0.0 } else { uneven_tops_cost + drop_weight * F64(drop) / F64(size) }
}

// For text whose center is `offset` from that of a balloon that's `extent` across in that
// direction.
pub fn of_offset(offset: F64, extent: F64) -> F64 { offset_weight * offset.abs() / extent }

// Each 10% that the type shrinks costs about the same.
pub fn of_size(size: Int, max_size: Int) -> F64 { size_weight * (F64(max_size) / F64(size)).ln() }

// For a block of text whose proportions aren't the balloon's. Vertical writing reads better in a
// block that's too tall than in one that's too wide.
pub fn of_proportions(width: F64, height: F64, body: Body) -> F64 {
  tallness = (height / width * body.width / body.height).ln()
  square(tallness) * if tallness > 0.0 { too_tall_weight } else { too_wide_weight }
}
