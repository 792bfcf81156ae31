// A balloon's outline, and the room that it leaves for a column.

// Lengths are whole numbers of a unit that the caller chooses. x grows to the right, and y grows
// downward. A range includes its start and not its end.
pub type Coordinate = Int where -2_147_483_648 <= it <= 2_147_483_647
pub type Length = Int where 0 <= it <= 2_147_483_647

// A vertical stretch that's inside the balloon. There's no room if `bottom` isn't below `top`.
pub data Room { top: Coordinate, bottom: Coordinate }

pub fn Room.height(self) -> Int { max(@bottom - @top, 0) }

const unlimited = Room { top: -2_147_483_648, bottom: 2_147_483_647 }

fn shared_room(a: Room, b: Room) -> Room {
  Room { top: max(a.top, b.top), bottom: min(a.bottom, b.bottom) }
}

// An outline that has been traced. Any number of dialogues can be fitted into it.
pub type Balloon {
  pub readonly left: Coordinate,
  pub readonly right: Coordinate,

  // A segment tree. Its second half has the room in each slice, from left to right, and each entry
  // i before that has the room that 2i and 2i + 1 share. Entry 0 isn't used.
  rooms: List<Room>,
} where left <= right and rooms.size == 2 * (right - left)
  claim every i in 1..@right - @left { @rooms[i] == shared_room(@rooms[2 * i], @rooms[2 * i + 1]) }

// Traces the outline that lies from `left` to `right`. `room_at(x)` gives the room in the slice
// from x to x + 1, and is called once for each slice, so that even a thin dent is seen.
export fn Balloon.trace(
  left: Coordinate,
  right: Coordinate,
  room_at: fn(Coordinate) -> Room,
) -> Balloon {
  require left <= right, "the balloon's left edge is to the right of its right edge"

  // The balloon holds just what was reported. This is for a `room_at` that keeps no state.
  claim result.left == left and result.right == right
  claim every x in left..right { result.slice(x) == room_at(x) }

  width = right - left
  var rooms = List.filled(2 * width, unlimited)
  for i in 0..width { rooms[width + i] = room_at(left + i) }
  for i in reverse 1..width { rooms[i] = shared_room(rooms[2 * i], rooms[2 * i + 1]) }

  Balloon { left, right, rooms }
}

// Returns what the caller reported for the slice from x to x + 1.
pub fn Balloon.slice(self, x: Int) -> Room {
  require @left <= x < @right

  @rooms[@right - @left + x - @left]
}

// Whether the entries of the tree from `low` to `high` all have room from `top` to `bottom`.
spec fn all_hold(rooms: [Room], low: Int, high: Int, top: Int, bottom: Int) -> Bool {
  every i in max(low, 0)..min(high, rooms.size) { holds(rooms[i], top, bottom) }
}

spec fn holds(room: Room, top: Int, bottom: Int) -> Bool {
  room.top <= top and bottom <= room.bottom
}

// Returns the room that all the slices from `left` to `right` share.
fn Balloon.room_across(self, left: Int, right: Int) -> Room {
  require @left <= left < right <= @right
  spec first = @right - @left + left - @left
  spec end = first + right - left
  claim every top: Coordinate, bottom: Coordinate {
    holds(result, top, bottom) == all_hold(@rooms, first, end, top, bottom)
  }

  width = @right - @left
  var room = unlimited, low = width + left - @left, high = width + right - @left
  while low < high {
    invariant 1 <= low and high <= 2 * width
    invariant every top: Coordinate, bottom: Coordinate {
      (holds(room, top, bottom) and all_hold(@rooms, low, high, top, bottom))
        == all_hold(@rooms, first, end, top, bottom)
    }

    if low % 2 == 1 { room = shared_room(room, @rooms[low]) }
    if high % 2 == 1 { room = shared_room(room, @rooms[high - 1]) }
    (low, high) = ((low + 1) / 2, high / 2)
  }

  room
}

// Whether this box is inside every slice that it crosses.
pub spec fn Balloon.contains(self, left: Int, right: Int, top: Int, bottom: Int) -> Bool {
  @left <= left and right <= @right and every x in left..right { holds(@slice(x), top, bottom) }
}

// Any box in the room is clear of the margin, and any box that's clear of it is in the room. If
// there's no room, that leaves out a box of no height.
pub spec fn Balloon.leaves(self, found: Room?, left: Int, right: Int, margin: Int) -> Bool {
  every top: Int, bottom: Int {
    if top < bottom or (top == bottom and found is not none) {
      (found is some(room) and holds(room, top, bottom))
        == @contains(left - margin, right + margin, top - margin, bottom + margin)
    }
  }
}

// Returns the room for a column from `left` to `right` that keeps `margin` clear on every side,
// or none if there isn't any.
pub fn Balloon.room_for_column(self, left: Int, right: Int, margin: Length) -> Room? {
  require left < right

  claim if result is some(room) {
    room.top < room.bottom
      and @contains(left - margin, right + margin, room.top - margin, room.bottom + margin)
  }

  claim @leaves(result, left, right, margin)

  if left < @left + margin or right > @right - margin { return none }
  room = @room_across(left - margin, right + margin)
  if room.height() <= 2 * margin { return none }
  Room { top: room.top + margin, bottom: room.bottom - margin }
}

// Where a balloon's area is centered, and the size of the rectangle that's spread as widely.
// `tallest` is the most room in any slice.
pub data Body { x: F64, y: F64, width: F64, height: F64, tallest: Int }

pub spec fn Balloon.is_no_taller_than(self, height: Int) -> Bool {
  every x in @left..@right { @slice(x).bottom - @slice(x).top <= height }
}

// Returns none if the balloon has no area. A tail or a spike has little, so it hardly moves the
// center, as it would move that of a bounding box.
pub fn Balloon.body(self) -> Body? {
  claim @is_no_taller_than(result?.tallest else 0)

  var area = 0.0, x_sum = 0.0, y_sum = 0.0, tallest = 0
  for x in @left..@right {
    room = @slice(x)
    height = F64(room.height())
    tallest = max(tallest, room.height())
    area += height
    x_sum += height * middle(x, x + 1)
    y_sum += height * middle(room.top, room.bottom)
  }

  if tallest == 0 { return none }
  center_x = x_sum / area
  center_y = y_sum / area

  // A rectangle's variance along a side is a twelfth of that side's square.
  var width_sum = 0.0, height_sum = 0.0
  for x in @left..@right {
    room = @slice(x)
    height = F64(room.height())
    width_sum += height * (12.0 * square(middle(x, x + 1) - center_x) + 1.0)
    height_sum += height
      * (12.0 * square(middle(room.top, room.bottom) - center_y) + square(height))
  }

  Body {
    x: center_x,
    y: center_y,
    width: (width_sum / area).sqrt(),
    height: (height_sum / area).sqrt(),
    tallest,
  }
}

pub fn middle(from: Int, to: Int) -> F64 { (F64(from) + F64(to)) / 2.0 }

pub fn square(x: F64) -> F64 { x * x }
