// Each test spoils a sound layout in one way.

import ./balloon { Room }
import ./glyph { InRow }
import ./samples { words_of }
import ./script { characters_of }

const house = Style { ..Style.usual(20, 40, 1, 5), never_first: "っ", never_last: "「" }

fn glyph(text: Str, word: Size, left: Int, top: Int) -> Glyph {
  Glyph { text, word, left, top, width: 20, height: 20 }
}

fn guide(text: Str, left: Int, top: Int) -> Glyph {
  Glyph { text, word: 1, left, top, width: 10, height: 10 }
}

fn sample() -> Layout {
  first = Column { glyphs: [glyph("あ", 0, 60, 5), glyph("い", 0, 60, 25)], guides: [] }
  second = Column {
    glyphs: [glyph("今", 1, 5, 5), glyph("日", 1, 5, 25), glyph("は", 2, 5, 45)],
    guides: [guide("き", 25, 6), guide("ょ", 25, 20), guide("う", 25, 33)],
  }

  Layout { size: 20, guide_size: 10, columns: [first, second], split_phrases: 0 }
}

// The balloon is 100 x 100, and has a dent that comes down to 1 at `dent`.
fn passes(
  layout: Layout,
  dialogue: Str = "あい/ 今日=きょう は",
  style: Style = house,
  dent: Int = -1,
) -> Bool {
  balloon = Balloon.trace(0, 100, x => Room { top: if x == dent { 1 } else { 0 }, bottom: 100 })
  is_sound(layout, words_of(dialogue), balloon, style)
}

fn passes_after(spoil: fn(edit List<Column>)) -> Bool {
  var layout = sample()
  spoil(edit layout.columns)
  passes(layout)
}

expect passes(sample())

test "a size out of range is caught" {
  expect not passes(Layout { ..sample(), size: each(19, 41) })
}

test "a lost, repeated or changed character is caught" {
  expect not passes_after(columns => { _ = columns[0].glyphs.pop() })
  expect not passes_after(columns => columns[0].glyphs.push(glyph("い", 0, 60, 45)))
  expect not passes_after(columns => { columns[0].glyphs[0].text = "お" })
  expect not passes_after(columns => { columns[1].glyphs[2].word = 3 })
  expect not passes_after(columns => { columns[1].guides.remove(1) })
}

// Whether one column of these glyphs passes for this word.
fn passes_as(dialogue: Str, glyphs: [Text], guides: [Text] = []) -> Bool {
  column = Column {
    glyphs: List.filled_by(glyphs.size, i => glyph(glyphs[i], 0, 5, 5 + 20 * i)),
    guides: List.filled_by(guides.size, i => {
      Glyph { ..guide(guides[i], 25, 15 - 5 * guides.size + 10 * i), word: 0 }
    }),
  }

  passes(Layout { ..sample(), columns: [column] }, dialogue)
}

test "a character that's cut from its voicing mark or its selector is caught" {
  expect passes_as("か\u{3099}", ["か\u{3099}"]) and not passes_as("か\u{3099}", ["か", "\u{3099}"])
  expect passes_as("葛\u{e0100}", ["葛\u{e0100}"])
    and not passes_as("葛\u{e0100}", ["葛", "\u{e0100}"])
  expect passes_as("蛾=か\u{3099}", ["蛾"], ["か\u{3099}"])
  expect not passes_as("蛾=か\u{3099}", ["蛾"], ["か", "\u{3099}"])
}

test "a glyph that has two characters, or none, is caught" {
  expect passes_as("あい", ["あ", "い"])
  expect not passes_as("あい", ["あい"]) and not passes_as("あい", ["あ", "", "い"])
}

test "glyphs that overlap or are out of order are caught" {
  expect not passes_after(columns => { columns[0].glyphs[1].top = 24 })
  expect not passes_after(columns => { columns[0].glyphs[0].top = 60 })
  expect not passes_after(columns => { columns[1].guides[1].top = 15 })
  expect not passes_after(columns => { columns[1].glyphs[2].left = 70 })
  expect not passes_after(columns => { columns[0].glyphs[0].left = 34 })
  expect not passes_after(columns => columns.push(Column { glyphs: [], guides: [] }))
}

test "a glyph in the margin is caught on each side" {
  expect not passes_after(columns => { columns[0].glyphs[0].top = 4 })
  expect not passes_after(columns => { columns[0].glyphs[1].top = 76 })
  expect not passes_after(columns => { columns[0].glyphs[0].left = 76 })
  expect not passes_after(columns => { columns[1].glyphs[2].left = 4 })
}

test "a dent is caught just when it's within the margin of a glyph" {
  expect passes(sample(), dent: 54) and passes(sample(), dent: 85)
  expect not passes(sample(), dent: 55) and not passes(sample(), dent: 84)
}

test "a guide in the margin is caught" {
  var layout = sample()
  layout.columns[1].guides[0].top = 5
  layout.columns[1].guides[2].top = 35
  expect passes(layout) and not passes(layout, dent: 39)
}

test "a forbidden character at either end of any column is caught" {
  expect not passes(sample(), style: Style { ..house, never_first: each("あ", "っ今") })
  expect not passes(sample(), style: Style { ..house, never_last: each("い", "「は") })
  expect passes(sample(), style: Style { ..house, never_first: "い日は", never_last: "あ今日" })
}

// Whether these columns, each a Word with no guide, pass.
fn passes_in_columns(dialogue: Str, style: Style = house) -> Bool {
  words = words_of(dialogue)
  columns = List.filled_by(words.size, i => {
    text = characters_of(words[i].text)
    glyphs = List.filled_by(text.size, k => glyph(text[k], i, 75 - 25 * i, 5 + 20 * k))
    Column { glyphs, guides: [] }
  })

  passes(Layout { ..sample(), columns }, dialogue, style)
}

test "a column that ends inside a run is caught, unless it's between two whole pairs" {
  expect not passes_in_columns(each("あ… …い", "…… …", "… ……", "……… ……", "…… …… …", "…\u{fe0f} …"))
  expect passes_in_columns(each("あ …… い", "…… ……", "あ…… ………", "―…… ……", "… ―", "あ あ"))
  expect passes_in_columns("… …", Style { ..house, paired: "" })
}

// Whether one Word passes in two columns, of which the first has `count` characters.
fn passes_cut_after(word: Str, count: Int) -> Bool {
  text = characters_of(word)
  glyphs =
    List.filled_by(text.size, k => glyph(text[k], 0, if k < count { 30 } else { 5 }, 5 + 20 * k))
  columns = [glyphs[..count], glyphs[count..]].map(part => Column { glyphs: part, guides: [] })
  passes(Layout { ..sample(), columns }, word)
}

test "a column that ends inside a number is caught" {
  expect not passes_cut_after(each("2027", "３．１４", "1,00"), each(1..4))
  expect passes_cut_after(each("1あ2", "1..2", "1.あ", "あ.1"), each(1, 2))
  expect passes_in_columns(each("12 34", "1. 2", "1 .2"))
}

test "an exemption covers the dialogue's own two ends, and no others" {
  exempt = Style { ..house, exempts_dialogue_ends: true }
  expect passes_in_columns(each("っあ い「", "っ「", "っ", "「"), exempt)
  expect not passes_in_columns(each("あ っ", "あ っい う", "「 あ", "あ い「 う"), exempt)
}

test "a column that runs past a forced break is caught" {
  expect passes(sample(), "あい// 今日=きょう は// //")
  expect not passes(sample(), "あい 今日=きょう// は")

  var spaced = sample()
  spaced.columns[1].glyphs[2].word = 3
  expect passes(spaced, "あい 今日=きょう / は")
  expect not passes(spaced, "あい 今日=きょう // は")
}

test "a guide that strays from its word is caught" {
  expect not passes_after(columns => { columns[1].guides[0].left = 24 })
  expect not passes_after(columns => { columns[1].guides[0].left = 26 })
  expect not passes_after(columns => { columns[1].guides[0].top = 9 })
  expect not passes_after(columns => {
    columns[0].guides = columns[1].guides.map(guide => Glyph { ..guide, left: 80 })
    columns[1].guides.clear()
  })
}

test "a centered guide that reaches the next word is caught" {
  expect not passes_after(columns => {
    for edit glyph in columns[1].glyphs { glyph.top += 10 }
    columns[1].guides = [guide("き", 25, 14), guide("ょ", 25, 30), guide("う", 25, 46)]
  })
}

test "a guided word that's split between columns is caught" {
  expect not passes_after(columns => {
    columns[0].glyphs.push(glyph("今", 1, 60, 45))
    columns[1].glyphs = [glyph("日", 1, 5, 15), glyph("は", 2, 5, 45)]
  })
}

// "ABC" as a row that was 30 wide, in which B is shorter than the others.
fn row_at(left: Int, top: Int) -> List<Glyph> {
  List.filled_by(3, index => {
    Glyph {
      text: ["A", "B", "C"][index],
      word: 0,
      left: left + [0, 6, 13][index],
      top: top + [0, 2, 0][index],
      width: [6, 7, 7][index],
      height: [20, 15, 20][index],
      in_row: InRow { index, count: 3, measured_width: 10, row_width: 20, row_height: 20 },
    }
  })
}

fn row_passes_after(spoil: fn(edit List<Column>), dialogue: Str = "[ABC] だ") -> Bool {
  var columns: List<Column> = [
    Column { glyphs: row_at(60, 10) + [glyph("だ", 1, 60, 30)], guides: [] },
  ]
  spoil(edit columns)
  passes(Layout { ..sample(), columns }, dialogue)
}

expect row_passes_after(_ => {})

test "a row where there should be none, or none where there should be one, is caught" {
  expect not row_passes_after(_ => {}, each("ABC だ", "[ABC] [だ]"))
  expect passes_as("AB", ["A", "B"]) and not passes_as("[AB]", ["A", "B"])
}

test "a row whose boxes don't touch in order, in one cell, is caught" {
  expect not row_passes_after(columns => { columns[0].glyphs[2].left += each(-1, 1, -20) })
  expect not row_passes_after(columns => { columns[0].glyphs[1].top += each(-1, 1) })
  expect not row_passes_after(columns => { columns[0].glyphs[3].top = 29 })
  expect not row_passes_after(columns => {
    columns.push(Column { glyphs: row_at(10, 10)[2..] + [glyph("だ", 1, 10, 30)], guides: [] })
    columns[0].glyphs.truncate(2)
  })
}

test "a row that's too wide, is squeezed wrongly or misreports its box is caught" {
  expect not row_passes_after(columns => { columns[0].glyphs[2].width += each(-1, 1) })
  expect not row_passes_after(columns => {
    columns[0].glyphs[0].width = 7
    columns[0].glyphs[1] = Glyph { ..columns[0].glyphs[1], left: 67, width: 6 }
  })

  expect not row_passes_after(columns => {
    if edit columns[0].glyphs[1].in_row is some(place) { place.row_width = 21 }
  })

  expect not row_passes_after(columns => {
    for edit it in columns[0].glyphs[..3] { it.height = min(it.height, 19) }
  })
}

test "a guide has to be centered on a row, and right of all of it" {
  for (left, top, is_right) in [(80, 15, true), (79, 15, false), (80, 16, false)] {
    beside = Glyph { ..guide("え", left, top), word: 0 }
    expect row_passes_after(columns => columns[0].guides.push(beside), "[ABC]=え だ") == is_right
  }
}
