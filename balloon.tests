type Small = Int where -4 <= it <= 20
type Thin = Int where 0 <= it <= 2

test "each slice is asked for once" {
  var asked = List<Int>()
  _ = Balloon.trace(-2, 2, x => {
    asked.push(x)
    Room { top: 0, bottom: 9 }
  })

  expect asked == [-2, -1, 0, 1]
}

test "a column keeps the margin clear on every side" {
  balloon = Balloon.trace(0, 100, _ => Room { top: 0, bottom: 50 })
  expect balloon.room_for_column(5, 95, 5) == Room { top: 5, bottom: 45 }
  expect balloon.room_for_column(4, 95, 5) is none
  expect balloon.room_for_column(5, 96, 5) is none
  expect balloon.room_for_column(40, 60, 25) is none
}

test "a dent one unit wide shortens the columns that come within the margin of it" {
  balloon = Balloon.trace(0, 100, x => Room { top: if x == 37 { 30 } else { 0 }, bottom: 50 })
  expect balloon.room_for_column(25, 35, 2) == Room { top: 2, bottom: 48 }
  expect balloon.room_for_column(26, 36, 2) == Room { top: 32, bottom: 48 }
  expect balloon.room_for_column(39, 49, 2) == Room { top: 32, bottom: 48 }
  expect balloon.room_for_column(40, 50, 2) == Room { top: 2, bottom: 48 }
}

test "a column's room agrees with a scan of the slices" (
  slices: List<(Small, Small)>,
  margin: Thin,
) {
  balloon = Balloon.trace(-3, slices.size - 3, x => {
    Room { top: slices[x + 3].0, bottom: 15 + slices[x + 3].1 }
  })

  for from in 0..slices.size {
    for to in from + 2 * margin + 1..=slices.size {
      top = (slices[from..to].map(slice => slice.0).max() else panic("no slices")) + margin
      bottom = (slices[from..to].map(slice => slice.1).min() else panic("no slices")) + 15 - margin
      room = balloon.room_for_column(from - 3 + margin, to - 3 - margin, margin)
      expect room == if top < bottom { Room { top, bottom } } else { none }
    }
  }
}

test "a rectangle's body is the rectangle" {
  balloon = Balloon.trace(10, 50, _ => Room { top: -30, bottom: 70 })
  expect balloon.body() == Body { x: 30.0, y: 20.0, width: 40.0, height: 100.0, tallest: 100 }
}

test "a long, thin tail hardly moves the center" {
  balloon = Balloon.trace(0, 200, x => {
    if x < 100 { Room { top: 0, bottom: 200 } } else { Room { top: 99, bottom: 101 } }
  })

  expect balloon.body() is some(body) and 50.0 < body.x < 51.0 and body.y == 100.0
}

test "a balloon with no area has no body" {
  expect Balloon.trace(0, 0, _ => Room { top: 0, bottom: 9 }).body() is none
  expect Balloon.trace(0, 9, _ => Room { top: 5, bottom: 2 }).body() is none
}
