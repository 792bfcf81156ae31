// Tests that the choices are centered on the balloon's area, in balloons whose area isn't centered
// in their bounding box. The center is found here by adding up unit squares.

import random
import ./balloon { Balloon, Room }
import ./glyph { Glyph }
import ./layout { Column, Layout }
import ./lettering { fit }
import ./samples { square_font, words_of }
import ./style { Style }

const house = Style.usual(8, 12, 2, 2)

const dialogues: List<Text> = [
  "はい",
  "志=こころざし だ",
  "まさか、/ きみが/ やったの？",
  "今日=きょう は/ 本当=ほんとう に/ いい/ 天気=てんき ですね。",
]

const phrases: List<Text> = [
  "はい/",
  "ここは/",
  "ございます/",
  "空=そら/",
  "お 前=まえ は/",
  "あの 人=ひと が/",
  "学校=がっこう だ/",
  "それは 時計=とけい/",

  // These have a guide that's longer than its word.
  "志=こころざし だ/",
  "その 力=ちから/",
  "お 承=うけたまわ り/",
  "京都=きょうのみやこ/",
]

fn random_dialogue(edit rng: random.Rng) -> Text {
  List.filled_by(1 + rng.below(4), _ => phrases[rng.below(phrases.size)]).join(" ")
}

data Outline { left: Int, slices: List<Room> }

data Point { x: F64, y: F64 }

fn Outline.choices(self, dialogue: Str, style: Style = house) -> List<Layout> {
  balloon = Balloon.trace(@left, @left + @slices.size, x => @slices[x - @left])
  fit(words_of(dialogue), balloon, style, square_font)
}

fn Outline.center(self) -> Point {
  var squares = 0, x_sum = 0, y_sum = 0
  for i, slice in @slices {
    for y in slice.top..slice.bottom {
      squares += 1
      x_sum += @left + i
      y_sum += y
    }
  }

  Point { x: F64(x_sum) / F64(squares) + 0.5, y: F64(y_sum) / F64(squares) + 0.5 }
}

// Returns a body of these slices, anywhere on the page, with a long, thin tail to one side. A
// spike goes up or down from the body too.
fn with_tail(edit rng: random.Rng, body: [Room]) -> Outline {
  var slices = copy body
  edit spike = slices[rng.below(slices.size)]
  if rng.below(2) == 0 { spike.top -= 150 } else { spike.bottom += 150 }

  tail_top = rng.below(60) - 30
  slices.grow_by(40 + rng.below(100), Room { top: tail_top, bottom: tail_top + 1 + rng.below(5) })
  if rng.below(2) == 0 { slices.reverse() }

  down = rng.below(2000) - 1000
  Outline {
    left: rng.below(2000) - 1000,
    slices: slices.map(slice => Room { top: slice.top + down, bottom: slice.bottom + down }),
  }
}

// The guides don't count in centering.
fn characters(layout: Layout) -> List<Glyph> { layout.columns.flat_map(column => column.glyphs) }

fn center_of_box(glyphs: [Glyph]) -> Point {
  var left = glyphs[0].left, right = left, top = glyphs[0].top, bottom = top
  for glyph in glyphs {
    left = min(left, glyph.left)
    right = max(right, glyph.left + glyph.width)
    top = min(top, glyph.top)
    bottom = max(bottom, glyph.top + glyph.height)
  }

  Point { x: F64(left + right) / 2.0, y: F64(top + bottom) / 2.0 }
}

fn middle_of_ink(glyphs: [Glyph]) -> F64 {
  F64(glyphs.sum(glyph => 2 * glyph.top + glyph.height)) / F64(2 * glyphs.size)
}

test "where there's room, each choice is centered across the area to the nearest unit" (seed: u64) {
  var rng = random.new(seed)
  body = List.filled(120 + rng.below(80), Room { top: -90, bottom: 90 + rng.below(40) })
  outline = with_tail(edit rng, body)
  center = outline.center()
  for dialogue in dialogues {
    for layout in outline.choices(dialogue) {
      expect (center_of_box(characters(layout)).x - center.x).abs() <= 0.501
    }
  }
}

test "where there's room, the area's center is halfway between the text's box and its ink" (
  seed: u64,
) {
  var rng = random.new(seed)
  body = List.filled(120 + rng.below(80), Room { top: -120, bottom: 120 + rng.below(40) })
  outline = with_tail(edit rng, body)
  center = outline.center()
  plain = outline.choices("ええ、/ それは/ ぜんぶわたしが/ やりました。")
  for layout in plain + outline.choices(random_dialogue(edit rng)) {
    glyphs = characters(layout)
    expect ((center_of_box(glyphs).y + middle_of_ink(glyphs)) / 2.0 - center.y).abs() <= 0.501
  }
}

// An egg is an oval that's fuller at one end, and it may lean.
fn random_egg(edit rng: random.Rng, least_width: Int = 120, least_height: Int = 180) -> List<Room> {
  width = least_width + rng.below(80)
  height = F64(least_height + rng.below(80))
  fullness = 0.4 * rng.float()
  lean = 0.4 * rng.float() - 0.2
  List.filled_by(width, x => {
    across = F64(2 * x + 1) / F64(width) - 1.0
    reach = (1.0 - across * across).sqrt() * (1.0 + fullness * across)
    Room {
      top: ((lean * across - reach) * height / 2.0).to_int() else panic("x is outside the egg"),
      bottom: ((lean * across + reach) * height / 2.0).to_int() else panic("x is outside the egg"),
    }
  })
}

test "in a lopsided balloon, each choice is centered to within half a character" (seed: u64) {
  var rng = random.new(seed)
  egg = random_egg(edit rng)
  outline = with_tail(edit rng, egg)
  center = outline.center()
  for dialogue in dialogues {
    for layout in outline.choices(dialogue) {
      box = center_of_box(characters(layout))
      expect (box.x - center.x).abs() <= F64(layout.size) / 2.0
      expect (box.y - center.y).abs() <= F64(layout.size) / 2.0
    }
  }
}

test "text that a dent keeps from the center goes on the nearer side, close to the dent" {
  dent = each(92..99) + each(0, 9)
  outline = Outline {
    left: 0,
    slices: List.filled_by(200, x => Room { top: 0, bottom: if x == dent { 5 } else { 100 } }),
  }

  layout = outline.choices("はい")[0]
  glyph = layout.columns[0].glyphs[0]
  gap = if dent < 100 { glyph.left - (dent + 1) } else { dent - (glyph.left + glyph.width) }
  expect house.margin <= gap < house.margin + layout.size / 4
}

// A choice in a balloon that has little room to spare. All of its glyphs are square.
data Snug { outline: Outline, layout: Layout }

fn snug_choices(seed: u64) -> List<Snug> {
  var rng = random.new(seed), found = List<Snug>()
  for _ in 0..10 {
    outline = Outline { left: 0, slices: random_egg(edit rng, 20, 30) }
    layouts = outline.choices(random_dialogue(edit rng)) catch :does_not_fit { continue }
    found.extend(layouts.map(layout => Snug { outline, layout }))
  }

  found
}

// The room that a Word takes in a column. It's as tall as the longer of its text and its guide.
data Span { left: Int, right: Int, top: Int, bottom: Int }

fn Snug.spans(self, column: Column) -> List<Span> {
  var spans = List<Span>()
  for glyphs in column.glyphs.chunks_by(glyph => glyph.word) {
    guides = column.guides.count(guide => guide.word == glyphs[0].word)
    spare = max(guides * @layout.guide_size - glyphs.size * @layout.size, 0)
    top = glyphs[0].top - spare / (2 * glyphs.size)
    spans.push(Span {
      left: glyphs[0].left,
      right: glyphs[0].right() + if guides > 0 { @layout.guide_size } else { 0 },
      top,
      bottom: top + glyphs.size * @layout.size + spare,
    })
  }

  spans
}

fn Snug.can_slide(self, column: Column, across: Int, down: Int) -> Bool {
  every span in @spans(column) {
    every x in span.left + across - house.margin..span.right + across + house.margin {
      @outline.slices.get(x - @outline.left) is some(slice)
        and slice.top <= span.top + down - house.margin
        and span.bottom + down + house.margin <= slice.bottom
    }
  }
}

test "in a snug balloon, a column leaves the line only if it wouldn't fit there" (seed: u64) {
  for snug in snug_choices(seed) {
    columns = snug.layout.columns
    tops = columns.map(column => snug.spans(column)[0].top)
    expect any line in tops {
      every i, column in columns {
        tops[i] == line or not snug.can_slide(column, 0, line - tops[i])
      }
    }
  }
}

test "in a snug balloon, a choice is too high or low only if it can't slide nearer" (seed: u64) {
  for snug in snug_choices(seed) {
    glyphs = characters(snug.layout)
    offset = (center_of_box(glyphs).y + middle_of_ink(glyphs)) / 2.0 - snug.outline.center().y
    down = if offset < 0.0 { 1 } else { -1 }
    expect offset.abs() <= 0.501
      or not snug.layout.columns.all(column => snug.can_slide(column, 0, down))
  }
}

fn Snug.is_centered_if_it_can_be(self) -> Bool {
  offset = center_of_box(characters(@layout)).x - @outline.center().x
  across = (-offset).round().to_int() else panic("the offset is finite")
  offset.abs() <= 0.501 or not @layout.columns.all(column => @can_slide(column, across, 0))
}

test "in a snug balloon, a choice is to one side only if it wouldn't fit at the center" (
  seed: u64,
) {
  for snug in snug_choices(seed) { expect snug.is_centered_if_it_can_be() }
}

test "of many ways to split a phrase, each is at the center if it fits there" (seed: u64) {
  var rng = random.new(seed)
  outline = Outline { left: 0, slices: random_egg(edit rng, 50, 60) }
  dialogue = "あ".repeat(10 + rng.below(10)) + " " + phrases[rng.below(phrases.size)]
  layouts = outline.choices(dialogue, Style { ..house, max_choices: 20 }) catch :does_not_fit {
    return
  }

  for layout in layouts { expect Snug { outline, layout }.is_centered_if_it_can_be() }
}
