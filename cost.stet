// The matters of taste. Each flaw has a cost, and the layouts that cost least are offered.

import ./balloon { square }
import ./script { Break }

const split_phrase_cost = 2.0
const shape_weight = 2.0

pub fn of_break(kind: Break) -> F64 {
  if kind is :inside_phrase { split_phrase_cost } else { 0.0 }
}

// The text follows the balloon's shape when each column has the same share of the text as it has
// of the room.
pub fn of_column_shape(text_share: F64, room_share: F64, count: Int) -> F64 {
  shape_weight * F64(count) * square(text_share - room_share)
}
