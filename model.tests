// Compares `fit` with a plain model on small, ragged balloons and uneven fonts. The model is
// written from the rules, tries everything, and calls none of the library's code.

import random
import ./balloon { Balloon, Room }
import ./glyph { Glyph, GlyphSize, Role }
import ./layout { Layout }
import ./lettering { fit }
import ./refusal { Refusal }
import ./script { Word }
import ./style { Style }

// Some have a voicing mark or a selector, and one is outside the basic plane.
const alphabet: List<Text> = [
  "あ",
  "い",
  "空",
  "𠮷",
  "A",
  "か\u{3099}",
  "葛\u{e0100}",
  "っ",
  "‼\u{fe0f}",
  "「",
  "〈\u{fe00}",
  "…",
  "…\u{fe0f}",
  "―",
]

const digits: List<Text> = ["1", "２", "3\u{fe0f}\u{20e3}"]
const exclamations: List<Text> = ["!", "？"]
const points: List<Text> = [".", "，"]

const never_first: List<Text> = ["っ", "‼\u{fe0f}", "!"]
const never_last: List<Text> = ["「", "〈\u{fe00}"]

// Each inner list has the ways to write one character that goes in pairs.
const paired: List<List<Text>> = [["…", "…\u{fe0f}"], ["―"]]

// A Word whose characters are known, so that the model needn't find them.
data Spelling {
  text: List<Text>,
  guide: List<Text>,
  ends_phrase: Bool,
  is_row: Bool,
  ends_column: Bool = false,
}

// `stretch` has how much wider and taller than the type size each character is, in each role. The
// font lacks one that it leaves out.
data World {
  words: List<Spelling>,
  left: Int,
  slices: List<Room>,
  style: Style,
  stretch: Map<(Text, Role), (Int, Int)>,
}

fn random_text(edit rng: random.Rng, size: Int, characters: [Text]) -> List<Text> {
  List.filled_by(size, _ => characters[rng.below(characters.size)])
}

fn random_words(edit rng: random.Rng) -> List<Spelling> {
  // Runs would be rare, so a third of the dialogues have little else.
  run_heavy: List<Text> = ["…", "…", "…", "…", "…\u{fe0f}", "―", "―", "あ"]
  characters = if rng.below(3) == 0 { run_heavy } else { alphabet }
  var words = List<Spelling>()
  for _ in 0..1 + rng.below(4) {
    size = if rng.below(20) == 0 { 0 } else { 1 + rng.below(3) }
    guide_size = if rng.below(3) == 0 { 1 + rng.below(5) } else { 0 }
    words.push(Spelling {
      text: random_text(edit rng, size, characters),
      guide: random_text(edit rng, guide_size, characters),
      ends_phrase: rng.below(2) == 0,
      is_row: rng.below(8) == 0,
    })
  }

  // Half of the dialogues also have a Word of numbers and exclamations, which may be too long for a
  // row.
  if rng.below(2) == 0 {
    row_heavy = digits + digits + digits + exclamations + exclamations + points + ["あ"]
    words.insert(rng.below(words.size + 1), Spelling {
      text: random_text(edit rng, 2 + rng.below(5), row_heavy),
      guide: random_text(edit rng, max(rng.below(12) - 6, 0), row_heavy),
      ends_phrase: rng.below(2) == 0,
      is_row: rng.below(8) == 0,
    })
  }

  // A third of the dialogues have forced breaks, and empty Words that may carry them.
  if rng.below(3) == 0 {
    for _ in 0..rng.below(3) {
      empty = Spelling { text: [], guide: [], ends_phrase: rng.below(2) == 0, is_row: false }
      words.insert(rng.below(words.size + 1), empty)
    }

    for edit word in words { word.ends_column = rng.below(2) == 0 }
  }

  words
}

// Returns a place near the origin, on either side of it, or near a limit of the coordinates.
fn random_origin(edit rng: random.Rng) -> Int {
  [0, rng.below(400) - 300, -2_147_483_648, 2_147_483_000][rng.below(4)]
}

fn random_world(edit rng: random.Rng) -> World {
  var slices = List<Room>()
  top = random_origin(edit rng)
  for _ in 0..1 + rng.below(10) {
    room = Room { top: top + rng.below(12), bottom: top + rng.below(70) }
    slices.grow_by(1 + rng.below(30), room)
  }

  min_size = 1 + rng.below(12)
  style = Style {
    min_size,
    max_size: min_size + rng.below(8),
    size_step: 1 + rng.below(3),
    margin: rng.below(3),
    guide_percent: rng.below(130),
    gap_percent: rng.below(40),
    never_first: "っ‼!",
    never_last: "「〈",
    may_split_phrases: rng.below(3) > 0,
    max_choices: 1 + rng.below(4),
    paired: if rng.below(8) == 0 { "" } else { "…―" },
    exempts_dialogue_ends: rng.below(2) == 0,
    join_limit: rng.below(5),
  }

  var stretch = Map<(Text, Role), (Int, Int)>()
  for character in alphabet + digits + exclamations + points {
    for role in Role.all {
      if rng.below(100) > 0 {
        // Horizontal forms are often narrow, so that not every row is squeezed.
        narrowing = if role is :row { rng.below(min_size) } else { 0 }
        stretch[(character, role)] = (rng.below(4) - 2 - narrowing, rng.below(4) - 2)
      }
    }
  }

  World { words: random_words(edit rng), left: random_origin(edit rng), slices, style, stretch }
}

fn World.measure(self, character: Str, size: Int, role: Role) -> GlyphSize? {
  (wider, taller) = try @stretch.get((Text(character), role))
  GlyphSize { width: max(size + wider, 0), height: max(size + taller, 0) }
}

fn World.guide_size(self, size: Int) -> Int { max(size * @style.guide_percent / 100, 1) }

fn World.layouts(self) -> List<Layout> fails Refusal {
  words = @words.map(word => {
    Word {
      text: word.text.join(""),
      guide: word.guide.join(""),
      ends_phrase: word.ends_phrase,
      is_row: word.is_row,
      ends_column: word.ends_column,
    }
  })

  balloon = Balloon.trace(@left, @left + @slices.size, x => @slices[x - @left])
  fit(words, balloon, @style, (character, size, role) => @measure(character, size, role))
}

fn World.refusal(self) -> Refusal? {
  _ = @layouts() catch refusal { return refusal }
  none
}

// Returns the lengths of the groups of characters that the pairs hold together, in order. A run is
// dealt out two at a time, and one that's left over stays with the last two.
fn World.pair_groups(self) -> List<Int> {
  var runs = List<Int>(), previous: Int? = none
  for character in @words.flat_map(word => word.text) {
    kind = if @style.paired.is_empty() {
      none
    } else {
      paired.find_where(ways => ways.has(character))
    }

    if kind is not none and kind == previous { runs[runs.size - 1] += 1 } else { runs.push(1) }
    previous = kind
  }

  runs.flat_map(run => if run < 4 { [run] } else { List.filled(run / 2 - 1, 2) + [2 + run % 2] })
}

// Whether one of those groups ends after this many of the dialogue's characters.
fn World.keeps_pairs_whole_at(self, count: Int) -> Bool {
  groups = @pair_groups()
  any i in 0..=groups.size { groups[..i].sum() == count }
}

// Returns how many characters come before each forced break that does anything, in order.
fn World.forced_breaks(self) -> List<Int> {
  total = @words.sum(word => word.text.size)
  var breaks = List<Int>(), count = 0
  for word in @words {
    count += word.text.size
    if word.ends_column and 0 < count < total { breaks.push_unique(count) }
  }

  breaks
}

// Draws a Word as a pattern, such as "9.99x!!".
fn classes_of(word: Spelling) -> List<Str> {
  word.text.map(it => {
    if digits.has(it) {
      "9"
    } else if exclamations.has(it) {
      "!"
    } else if points.has(it) {
      "."
    } else {
      "x"
    }
  })
}

// Whether a number goes on after this many of the dialogue's characters.
fn World.is_inside_number(self, count: Int) -> Bool {
  var at = count
  for word in @words {
    if 0 < at < word.text.size {
      pattern = classes_of(word).join("")
      cut = pattern[..at] + "|" + pattern[at..]
      return cut.contains("9|9") or cut.contains("9|.9") or cut.contains("9.|9")
    }

    at -= word.text.size
  }

  false
}

// One character, or the characters of a row.
data Cell { text: List<Text>, is_row: Bool }

fn World.cells(self, word: Spelling) -> List<Cell> {
  if word.is_row and not word.text.is_empty() { return [Cell { text: word.text, is_row: true }] }

  // The pattern has room to look past the Word's ends.
  classes = classes_of(word)
  pattern = "xx" + classes.join("") + "xx"
  var cells = List<Cell>(), from = 0
  for stretch in classes.chunks_by(class => class) {
    to = from + stretch.size
    is_linked = pattern[from..from + 2] == "9." or pattern[to + 2..to + 4] == ".9"
    joins = stretch[0] == "!" or (stretch[0] == "9" and not is_linked)
    if joins and 2 <= stretch.size <= @style.join_limit {
      cells.push(Cell { text: word.text[from..to], is_row: true })
    } else {
      cells.extend(word.text[from..to].map(it => Cell { text: [it], is_row: false }))
    }

    from = to
  }

  cells
}

fn World.parts_of(self, cell: Cell, size: Int) -> List<GlyphSize> fails Refusal {
  @boxes(cell.text, size, if cell.is_row { :row } else { :text })
}

// The box of the one glyph that a cell counts as.
fn World.box_of(self, cell: Cell, size: Int) -> GlyphSize fails Refusal {
  parts = @parts_of(cell, size)
  if not cell.is_row { return parts[0] }
  GlyphSize {
    width: min(parts.sum(part => part.width), size),
    height: parts.map(part => part.height).max() else panic("a row has a character"),
  }
}

// What the model never splits.
data Unit { text: List<Text>, height: Int, is_guided: Bool, ends_phrase: Bool }

data Model { world: World, units: List<Unit>, text_width: Int, guide_width: Int }

fn World.boxes(self, text: [Text], size: Int, role: Role) -> List<GlyphSize> fails Refusal {
  text.map(character => @measure(character, size, role) else fail Refusal.missing_glyph(character))
}

fn model_at_minimum(world: World) -> Model fails Refusal {
  size = world.style.min_size
  var units = List<Unit>(), text_width = 1, guide_width = 0
  for word in world.words {
    cells = world.cells(word)
    boxes = cells.map(cell => world.box_of(cell, size))
    guide_boxes = world.boxes(word.guide, world.guide_size(size), :guide)
    for box in boxes { text_width = max(text_width, box.width) }
    for box in guide_boxes { guide_width = max(guide_width, box.width) }

    if word.guide.is_empty() {
      for i, cell in cells {
        units.push(Unit {
          text: cell.text,
          height: boxes[i].height,
          is_guided: false,
          ends_phrase: false,
        })
      }
    } else {
      height = max(boxes.sum(box => box.height), guide_boxes.sum(box => box.height))
      units.push(Unit { text: word.text, height, is_guided: true, ends_phrase: false })
    }

    if word.ends_phrase and not units.is_empty() { units[units.size - 1].ends_phrase = true }
  }

  Model { world, units, text_width, guide_width }
}

// Whether the units from `first` on can go in a column at `left` and those that follow it. Here
// `left` counts from the balloon's left edge.
fn Model.fits_from(self, first: Int, left: Int) -> Bool {
  if first == @units.size { return true }
  style = @world.style
  pitch = @text_width + @guide_width + style.min_size * style.gap_percent / 100
  for end in first + 1..=@units.size {
    count = @units[..end].sum(unit => unit.text.size)
    must_end = end == @units.size or @world.forced_breaks().has(count)
    if (must_end or @units[end - 1].ends_phrase or style.may_split_phrases)
        and @column_fits(first, end, left)
        and @world.keeps_pairs_whole_at(count)
        and not @world.is_inside_number(count)
        and @fits_from(end, left - pitch) {
      return true
    }

    if must_end { break }
  }

  false
}

// The dialogue's own two ends are judged before it gets here, so this looks only at the others.
fn Model.column_fits(self, first: Int, end: Int, left: Int) -> Bool {
  units = @units[first..end]
  last = units[units.size - 1].text
  if first > 0 and never_first.has(units[0].text[0]) { return false }
  if end < @units.size and never_last.has(last[last.size - 1]) { return false }

  plain = @world.room_for(left, @text_width) else return false
  wide = @world.room_for(left, @text_width + @guide_width)
  any top in plain.top..=plain.bottom - max(units.sum(unit => unit.height), 1) {
    every i, unit in units {
      y = top + units[..i].sum(it => it.height)
      not unit.is_guided
        or (wide is some(room) and room.top <= y and y + unit.height <= room.bottom)
    }
  }
}

// Returns the room for something of this width that keeps the margin, or none if there isn't any.
fn World.room_for(self, left: Int, width: Int) -> Room? {
  margin = @style.margin
  if left - margin < 0 or left + width + margin > @slices.size { return none }

  var top = @slices[left].top, bottom = @slices[left].bottom
  for slice in @slices[left - margin..left + width + margin] {
    top = max(top, slice.top)
    bottom = min(bottom, slice.bottom)
  }

  if bottom - top > 2 * margin { Room { top: top + margin, bottom: bottom - margin } } else { none }
}

// Returns why the dialogue can't be lettered at the minimum size, or none if it can.
fn refusal_at_minimum(world: World) -> Refusal? {
  for index, word in world.words {
    if word.text.is_empty() and not word.guide.is_empty() { return :guide_without_text(index) }
    if word.is_row and word.text.size > 4 { return :row_too_long(index) }
  }

  text = world.words.flat_map(word => word.text)
  if text.is_empty() { return :no_text }
  if not world.style.exempts_dialogue_ends {
    if never_first.has(text[0]) { return :forbidden_opening }
    if never_last.has(text[text.size - 1]) { return :forbidden_closing }
  }

  owners = List.filled_by(world.words.size, i => world.words[i].text.map(_ => i)).flat_map(it => it)
  for count in world.forced_breaks() {
    if never_last.has(text[count - 1])
        or never_first.has(text[count])
        or not world.keeps_pairs_whole_at(count) {
      return :forbidden_break(owners[count - 1])
    }
  }

  if world.slices.all(slice => slice.bottom <= slice.top) { return :does_not_fit }

  model = model_at_minimum(world) catch refusal { return refusal }
  if any left in 0..world.slices.size { model.fits_from(0, left) } { none } else { :does_not_fit }
}

fn world_that_fits(edit rng: random.Rng) -> World {
  loop {
    world = random_world(edit rng)
    if refusal_at_minimum(world) is none { return world }
  }
}

test "at one size, dialogue is refused just when the model refuses it, and for its reason" (
  seed: u64,
) {
  var rng = random.new(seed), fitted = 0
  for _ in 0..120 {
    var world = random_world(edit rng)
    world.style.max_size = world.style.min_size
    refusal = refusal_at_minimum(world)
    expect world.refusal() == refusal
    if refusal is none { fitted += 1 }
  }

  expect 0 < fitted < 120
}

test "allowing larger sizes never gets dialogue refused" (seed: u64) {
  var rng = random.new(seed)
  for _ in 0..20 { expect world_that_fits(edit rng).refusal() is none }
}

test "exempting the ends changes no answer but a refusal for one of them" (seed: u64) {
  var rng = random.new(seed)
  for _ in 0..40 {
    var strict = random_world(edit rng)
    strict.style.exempts_dialogue_ends = false
    exempt = World { ..strict, style: Style { ..strict.style, exempts_dialogue_ends: true } }
    match strict.refusal() {
      none => expect exempt.layouts() == strict.layouts()
      some(:forbidden_opening | :forbidden_closing) => {
        expect exempt.refusal() is not some(:forbidden_opening | :forbidden_closing)
      }
      some(refusal) => expect exempt.refusal() == refusal
    }
  }
}

// Few random balloons are a tight fit, so this takes a unit at a time from one side.
test "in a shrinking balloon, dialogue is refused just when it exclamations fitting" (seed: u64) {
  var rng = random.new(seed), world = world_that_fits(edit rng)
  world.style.max_size = world.style.min_size
  side = rng.below(3)
  while refusal_at_minimum(world) is none {
    expect world.refusal() is none
    match side {
      0 => { _ = world.slices.pop() }
      1 => {
        world.slices.remove(0)
        world.left += 1
      }
      else => for edit slice in world.slices { slice.top += 1 }
    }
  }

  expect world.refusal() == :does_not_fit
}

// Few random balloons have a step in their outline just where a guide is, so this makes one.
fn world_with_alcove(edit rng: random.Rng) -> World {
  loop {
    var world = random_world(edit rng)
    world.style.max_size = world.style.min_size
    model = model_at_minimum(world) catch _ { continue }
    height = model.units.sum(unit => unit.height) + 2 * world.style.margin + rng.below(4)
    room = Room { top: 0, bottom: height }
    world.slices = List.filled(model.text_width + 2 * world.style.margin, room)
    world.slices.grow_by(model.guide_width, room)
    if model.guide_width > 0 and refusal_at_minimum(world) is none { return world }
  }
}

test "as the room for guides shrinks, dialogue is refused just when it exclamations fitting" (
  seed: u64,
) {
  var rng = random.new(seed), world = world_with_alcove(edit rng)
  while refusal_at_minimum(world) is none {
    expect world.refusal() is none
    edit alcove = world.slices[world.slices.size - 1]
    if rng.below(2) == 0 { alcove.top += 1 } else { alcove.bottom -= 1 }
  }

  expect world.refusal() == :does_not_fit
}

fn unmarked_breaks(layout: Layout, words: [Spelling]) -> Int {
  var count = 0
  for i in 1..layout.columns.size {
    before = layout.columns[i - 1].glyphs
    between = words[before[before.size - 1].word..layout.columns[i].glyphs[0].word]
    if not between.any(word => word.ends_phrase or word.ends_column) { count += 1 }
  }

  count
}

// Whole phrases are likeliest to be missed where they only just fit, so this shrinks the balloon.
test "the first choice splits a phrase only if whole phrases don't fit at its size" (seed: u64) {
  var rng = random.new(seed), world = world_that_fits(edit rng)
  world.style.may_split_phrases = true
  while world.refusal() is none {
    first = world.layouts()[0]
    if unmarked_breaks(first, world.words) > 0 {
      style = Style { ..world.style, min_size: first.size, may_split_phrases: false }
      expect refusal_at_minimum(World { ..world, style }) == :does_not_fit
    }

    for edit slice in world.slices { slice.top += 1 }
  }
}

// Reads the outline that was traced, and not the library's copy of it.
fn World.has_inside(self, glyph: Glyph) -> Bool {
  margin = @style.margin
  every x in glyph.left - margin..glyph.left + glyph.width + margin {
    @slices.get(x - @left) is some(slice)
      and slice.top <= glyph.top - margin
      and glyph.top + glyph.height + margin <= slice.bottom
  }
}

test "the choices differ, and have each character whole, in one of the style's sizes" (seed: u64) {
  var rng = random.new(seed)
  for _ in 0..20 {
    world = world_that_fits(edit rng)
    style = world.style
    layouts = world.layouts()
    breaks = layouts.map(layout => layout.columns.map(column => column.glyphs.size))
    expect layouts.size <= style.max_choices and Set.of(breaks).size == layouts.size

    for layout in layouts {
      expect layout.split_phrases == unmarked_breaks(layout, world.words)
      expect style.may_split_phrases or layout.split_phrases == 0
      expect layout.size == style.min_size or (style.max_size - layout.size) % style.size_step == 0
      expect layout.guide_size == world.guide_size(layout.size)
      expect layout.columns.flat_map(column => column.glyphs.map(glyph => glyph.text))
        == world.words.flat_map(word => word.text)
      expect layout.columns.flat_map(column => column.guides.map(guide => guide.text))
        == world.words.flat_map(word => word.guide)
    }
  }
}

test "no break is inside a pair or a number, or beside a character that forbids it" (seed: u64) {
  var rng = random.new(seed)
  for _ in 0..20 {
    world = world_that_fits(edit rng)
    for layout in world.layouts() {
      var count = 0
      for i in 1..layout.columns.size {
        before = layout.columns[i - 1].glyphs
        count += before.size
        expect world.keeps_pairs_whole_at(count) and not world.is_inside_number(count)
        expect not never_last.has(before[before.size - 1].text)
        expect not never_first.has(layout.columns[i].glyphs[0].text)
      }
    }
  }
}

fn world_with_forced_breaks(edit rng: random.Rng) -> World {
  loop {
    world = random_world(edit rng)
    if not world.forced_breaks().is_empty() and refusal_at_minimum(world) is none { return world }
  }
}

test "in every choice a column ends at each forced break, and that splits no phrase" (seed: u64) {
  var rng = random.new(seed)
  for _ in 0..5 {
    world = world_with_forced_breaks(edit rng)
    for layout in world.layouts() {
      sizes = layout.columns.map(column => column.glyphs.size)
      ends = List.filled_by(sizes.size, i => sizes[..i + 1].sum())
      expect world.forced_breaks().all(count => ends.has(count))
      expect layout.split_phrases == unmarked_breaks(layout, world.words)
    }
  }
}

test "forcing a break before and after the whole dialogue changes no answer" (seed: u64) {
  var rng = random.new(seed)
  for _ in 0..10 {
    var plain = world_that_fits(edit rng)
    plain.words.insert(0, Spelling { text: [], guide: [], ends_phrase: false, is_row: false })
    var forced = copy plain
    forced.words[0].ends_column = true
    forced.words[forced.words.size - 1].ends_column = true
    expect forced.layouts() == plain.layouts()
  }
}

test "no glyph covers another, leaves the outline or has the wrong box" (seed: u64) {
  var rng = random.new(seed)
  for _ in 0..20 {
    world = world_that_fits(edit rng)
    for layout in world.layouts() {
      sized = layout.columns.flat_map(column => {
        column.glyphs.map(glyph => (glyph, layout.size, Role.text))
          + column.guides.map(guide => (guide, layout.guide_size, Role.guide))
      })

      for i, (a, size, role) in sized {
        expect world.has_inside(a)
        measured = GlyphSize { width: a.in_row?.measured_width else a.width, height: a.height }
        expect world.measure(a.text, size, if a.in_row is none { role } else { :row }) == measured
        for (b, _, _) in sized[..i] {
          expect a.left + a.width <= b.left
            or b.left + b.width <= a.left
            or a.top + a.height <= b.top
            or b.top + b.height <= a.top
        }
      }
    }
  }
}

// Expects these glyphs to be the cell's, and returns the left of the band that it's centered in.
fn World.expect_cell(self, glyphs: [Glyph], cell: Cell, size: Int, band: Int) -> Int {
  parts = @parts_of(cell, size)
  box = @box_of(cell, size)
  total = parts.sum(part => part.width)
  ends = List.filled_by(
    parts.size + 1,
    i => parts[..i].sum(part => part.width) * box.width / max(total, 1),
  )
  top = glyphs.map(glyph => glyph.top).min() else panic("a cell has a glyph")
  for i, glyph in glyphs {
    expect glyph.text == cell.text[i] and (glyph.in_row is not none) == cell.is_row
    expect glyph.left == glyphs[0].left + ends[i] and glyph.width == ends[i + 1] - ends[i]
    expect glyph.top == top + (box.height - parts[i].height) / 2
  }

  glyphs[0].left - (band - box.width) / 2
}

test "rows form and are set as in the model, and each cell is centered on its column" (seed: u64) {
  var rng = random.new(seed), rows = 0
  for _ in 0..40 {
    world = world_that_fits(edit rng)
    cells = world.words.flat_map(word => world.cells(word))
    rows += cells.count(cell => cell.is_row)
    for layout in world.layouts() {
      band = max(cells.map(cell => world.box_of(cell, layout.size).width).max() else 0, 1)
      var next = 0
      for column in layout.columns {
        expect column.guides.all(guide => guide.in_row is none)
        var from = 0, lefts = Set<Int>()
        while from < column.glyphs.size {
          to = from + cells[next].text.size
          lefts.add(world.expect_cell(column.glyphs[from..to], cells[next], layout.size, band))
          from = to
          next += 1
        }

        expect lefts.size == 1
      }

      expect next == cells.size
    }
  }

  expect rows > 0
}
