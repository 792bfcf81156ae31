import ./samples { galley_of }

fn slot_of(plain: Int, with_guides: Int) -> Slot {
  Slot {
    left: 0,
    plain: Room { top: 0, bottom: plain },
    with_guides: Room { top: 0, bottom: with_guides },
  }
}

// The slots' heights are in characters.
fn cuts_for(dialogue: Str, heights: [Int], budget: F64 = 100.0) -> List<List<Int>> {
  slots = heights.map(height => slot_of(20 * height, 20 * height))
  best_breakings(galley_of(dialogue), slots, budget).map(breaking => breaking.cuts)
}

test "columns follow the shape of the room" {
  expect cuts_for("あいうえおかきく", [4, 8, 4])[0] == [0, 2, 6, 8]
}

test "a phrase break beats a better shape" {
  expect cuts_for("あい/ うえおかきく", [8, 8])[0] == [0, 2, 8]
}

test "a phrase is split if nothing else fits" {
  expect cuts_for("あい/ うえおかきく", [4, 4]) == [[0, 4, 8]]
}

test "a forbidden break isn't used even if nothing else fits" {
  expect cuts_for("あいうえっかきく", [4, 4]).is_empty()
}

test "the runners-up come in order, as far as the budget goes" {
  expect cuts_for("あ/ いう/ えおかきく", [8, 8]) == [[0, 3, 8], [0, 1, 8], [0, 4, 8]]
  expect cuts_for("あ/ いう/ えおかきく", [8, 8], 1.5) == [[0, 3, 8], [0, 1, 8]]
}

test "no column is left empty" { expect cuts_for("あい", [4, 4, 4]).is_empty() }

test "a guided word goes where there's room for its guide" {
  galley = galley_of("あ/ 空=そら/ い")
  expect best_breakings(galley, [slot_of(60, 0), slot_of(60, 60)], 100.0).map(way => way.cuts)
    == [[0, 1, 3]]
  expect best_breakings(galley, [slot_of(60, 60), slot_of(60, 0)], 100.0).map(way => way.cuts)
    == [[0, 2, 3]]
}

test "a column can slide as far as its outer guides allow" {
  galley = galley_of("あ 空=そら い 海=うみ うえ")
  slot = Slot { ..slot_of(300, 0), with_guides: Room { top: 100, bottom: 170 } }
  expect slot.room_for(galley, 0, 6) == Room { top: 80, bottom: 210 }
  expect slot.room_for(galley, 2, 4) == Room { top: 80, bottom: 170 }
  expect slot.room_for(galley, 4, 6) == slot.plain
  expect Slot { ..slot, with_guides: Room { top: 100, bottom: 159 } }.room_for(galley, 0, 6) is none
}

test "a column stops short if filling it would strand the next word" {
  expect cuts_for("あい 東京都=とうきょうと", [2, 1, 3]) == [[0, 1, 2, 3]]
}

test "with no budget, a way is found whatever it costs" {
  stage = Stage { slot: slot_of(60, 60), room_left: 0, room_share: 1.0, count: 1, budget: none }
  start = Path { end: 0, cost: each(F64.infinity(), 0.0 / 0.0), previous: 0 }
  expect stage.extend(galley_of("あいう"), [start]).map(path => path.end) == [3]
}

test "every way breaks where it's forced to, whatever the shape of the room" {
  expect cuts_for("あ// いうえおかき/ く", [8, 8]) == [[0, 1, 8]]
  expect cuts_for("あ// いうえおかき// く", [8, 8]).is_empty()
}
