import ./samples { galley_of }

const body = Body { x: 0.0, y: 100.0, width: 200.0, height: 200.0, tallest: 200 }

fn slot_at(left: Int, top: Int, bottom: Int) -> Slot {
  Slot { left, plain: Room { top, bottom }, with_guides: Room { top, bottom } }
}

// Hangs a column of two characters and one of five.
fn tops_in(first: Slot, second: Slot) -> List<Int> {
  hang(galley_of("あいうえおかき"), [first, second], [0, 2, 7], body).tops
}

test "ragged columns hang a little below the line that would center the longest" {
  expect tops_in(slot_at(0, 0, 200), slot_at(0, 0, 200)) == [54, 54]
}

test "the line moves a little to keep the tops even" {
  expect tops_in(slot_at(0, 58, 200), slot_at(0, 0, 200)) == [58, 58]
}

test "a column drops if moving the line would push the text far off center" {
  expect tops_in(slot_at(0, 90, 200), slot_at(0, 0, 200)) == [90, 54]
}

test "columns that share no line each come as near as they can" {
  expect tops_in(slot_at(0, 0, 60), slot_at(0, 70, 200)) == [20, 70]
}

test "glyphs and guides move with their column" {
  slots = [slot_at(134, 0, 200), slot_at(100, 0, 200)]
  layout = place(galley_of("あ 空=そら い"), slots, [0, 1, 3], [7, 50])
  shown = layout.columns.map(column => {
    (column.glyphs + column.guides).map(
      glyph => "{glyph.text} {glyph.word} {glyph.left},{glyph.top}"
    )
  })

  expect shown == [["あ 0 134,7"], ["空 1 100,50", "い 2 100,70", "そ 1 120,50", "ら 1 120,60"]]
  expect layout.size == 20 and layout.guide_size == 10 and layout.split_phrases == 1
}
