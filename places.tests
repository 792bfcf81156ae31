// It's proved that no place is missed. These test that the others are ruled out.

import ./balloon { Room }
import ./samples { galley_of }

// Each glyph is 20 across and down, and columns without guides are 24 apart.
fn places_for(dialogue: Str, balloon: Balloon) -> List<Int> {
  galley = galley_of(dialogue)
  var places = Places(), found = List<Int>()
  for left in balloon.left..balloon.right {
    if places.has(galley, left, balloon, 0) { found.push(left) }
  }

  found
}

// Has room for one glyph, except from 30 to 52, where it has room for three.
fn steeple() -> Balloon {
  Balloon.trace(0, 100, x => Room { top: 0, bottom: if 30 <= x < 52 { 60 } else { 20 } })
}

test "a stretch that can't be broken has to be where the balloon is tall enough" {
  expect places_for("あーー", steeple()) == [30, 31, 32]
  expect places_for("えあーーい", steeple()) == [6, 7, 8]
  expect places_for("あーーー", steeple()).is_empty()
}

test "there has to be room on each side of that stretch for the rest" {
  expect places_for("ええあーー", steeple()) == [30, 31, 32]
  expect places_for("えええあーー", steeple()).is_empty()
  expect places_for("あーーいい", steeple()).is_empty()
}

test "a place can't be reached by leaving a column empty" {
  waist = Balloon.trace(0, 68, x => Room { top: 0, bottom: if 20 <= x < 48 { 10 } else { 20 } })
  expect places_for("あ", waist) == [0, 48]
  expect places_for("あい", waist).is_empty()
}

test "a forced break takes a column, even where there's room to go on" {
  expect places_for("あ// いーー", steeple()) == [30, 31, 32]
  expect places_for("あーー// い", steeple()) == [6, 7, 8]
  expect places_for("あー// いー", steeple()).is_empty()
}

test "a galley fits anywhere just if it has a place, however narrow that is" {
  galley = galley_of(each("あーー", "えあーーい", "あ 空=そら ー"), 80)
  from = each(0..9) * 37
  to = from + each(79, 80, 119, 120)
  balloon =
    Balloon.trace(-50, 500, x => Room { top: 0, bottom: if from <= x < to { 240 } else { 80 } })
  var places = Places(), has_place = false
  for left in balloon.left..balloon.right {
    if places.has(galley, left, balloon, 0) { has_place = true }
  }

  expect fits_anywhere(galley, balloon, 0) == has_place
}
