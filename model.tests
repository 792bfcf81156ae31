// Compares `fit` with a plain model on small, ragged balloons and uneven fonts. The model is
// written from the rules, tries everything, and calls none of the library's code.

import random
import ./balloon { Balloon, Room }
import ./galley { GlyphSize }
import ./layout { Layout }
import ./lettering { fit }
import ./script { Word }
import ./style { Style }

const alphabet: List<Text> = ["あ", "い", "空", "海", "A", "っ", "「"]

// `stretch` has how much wider and taller than the type size each character is.
data World { words: List<Word>, slices: List<Room>, style: Style, stretch: Map<Text, (Int, Int)> }

fn random_text(edit rng: random.Rng, size: Int) -> Text {
  var text = ""
  for _ in 0..size { text.add(alphabet[rng.below(alphabet.size)]) }
  text
}

fn random_world(edit rng: random.Rng) -> World {
  var words = List<Word>()
  for _ in 0..1 + rng.below(4) {
    text = random_text(edit rng, 1 + rng.below(3))
    guide_size = if rng.below(3) == 0 { 1 + rng.below(5) } else { 0 }
    words.push(Word {
      text,
      guide: random_text(edit rng, guide_size),
      ends_phrase: rng.below(2) == 0,
    })
  }

  var slices = List<Room>()
  for _ in 0..1 + rng.below(10) {
    top = rng.below(12)
    bottom = rng.below(70)
    slices.grow_by(1 + rng.below(30), Room { top, bottom })
  }

  min_size = 1 + rng.below(12)
  style = Style {
    min_size,
    max_size: min_size + rng.below(8),
    size_step: 1 + rng.below(3),
    margin: rng.below(3),
    gap_percent: rng.below(40),
    never_first: "っ",
    never_last: "「",
    may_split_phrases: rng.below(3) > 0,
  }

  var stretch = Map<Text, (Int, Int)>()
  for character in alphabet { stretch[character] = (rng.below(4) - 2, rng.below(4) - 2) }
  World { words, slices, style, stretch }
}

fn World.measure(self, character: Str, size: Int) -> GlyphSize {
  (wider, taller) = @stretch.get(character) else panic("{character} isn't in the alphabet")
  GlyphSize { width: max(size + wider, 0), height: max(size + taller, 0) }
}

// Returns an empty list if the dialogue is refused.
fn World.layouts(self) -> List<Layout> {
  balloon = Balloon.trace(0, @slices.size, x => @slices[x])
  fit(@words, balloon, @style, (character, size, _) => @measure(character, size)) catch _ { [] }
}

// What the model never splits.
data Unit { text: Text, height: Int, is_guided: Bool, ends_phrase: Bool }

data Model { world: World, units: List<Unit>, text_width: Int, guide_width: Int }

fn model_at_minimum(world: World) -> Model {
  size = world.style.min_size
  var units = List<Unit>(), text_width = 1, guide_width = 0
  for word in world.words {
    boxes = word.text.chars.map(c => world.measure("{c}", size))
    guide_boxes = word.guide.chars.map(c => world.measure("{c}", max(size / 2, 1)))
    for box in boxes { text_width = max(text_width, box.width) }
    for box in guide_boxes { guide_width = max(guide_width, box.width) }

    if word.guide.is_empty() {
      for i, c in word.text.char_list() {
        ends_phrase = word.ends_phrase and i == boxes.size - 1
        units.push(Unit { text: "{c}", height: boxes[i].height, is_guided: false, ends_phrase })
      }
    } else {
      height = max(boxes.sum(box => box.height), guide_boxes.sum(box => box.height))
      units.push(Unit { text: word.text, height, is_guided: true, ends_phrase: word.ends_phrase })
    }
  }

  Model { world, units, text_width, guide_width }
}

// Whether the units from `first` on can go in a column at `left` and those that follow it.
fn Model.fits_from(self, first: Int, left: Int) -> Bool {
  if first == @units.size { return true }
  style = @world.style
  pitch = @text_width + @guide_width + style.min_size * style.gap_percent / 100
  for end in first + 1..=@units.size {
    may_end = end == @units.size or @units[end - 1].ends_phrase or style.may_split_phrases
    if may_end and @column_fits(@units[first..end], left) and @fits_from(end, left - pitch) {
      return true
    }
  }

  false
}

fn Model.column_fits(self, units: [Unit], left: Int) -> Bool {
  if units[0].text.starts_with("っ") or units[units.size - 1].text.ends_with("「") { return false }

  margin = @world.style.margin
  right = left + @text_width + if units.any(unit => unit.is_guided) { @guide_width } else { 0 }
  if left - margin < 0 or right + margin > @world.slices.size { return false }

  var top = 0, bottom = 1000
  for slice in @world.slices[left - margin..right + margin] {
    top = max(top, slice.top)
    bottom = min(bottom, slice.bottom)
  }

  max(units.sum(unit => unit.height), 1) + 2 * margin <= bottom - top
}

fn fits_at_minimum(world: World) -> Bool {
  model = model_at_minimum(world)
  any left in 0..world.slices.size { model.fits_from(0, left) }
}

test "at one size, dialogue is refused just when the model can't fit it" (seed: u64) {
  var rng = random.new(seed), fitted = 0
  for _ in 0..60 {
    var world = random_world(edit rng)
    world.style.max_size = world.style.min_size
    fits = fits_at_minimum(world)
    expect world.layouts().is_empty() == not fits
    if fits { fitted += 1 }
  }

  expect 0 < fitted < 60
}

test "allowing larger sizes never gets dialogue refused" (seed: u64) {
  var rng = random.new(seed)
  for _ in 0..40 {
    world = random_world(edit rng)
    if fits_at_minimum(world) { expect not world.layouts().is_empty() }
  }
}

fn unmarked_breaks(layout: Layout, words: [Word]) -> Int {
  var count = 0
  for i in 1..layout.columns.size {
    before = layout.columns[i - 1].glyphs
    word = before[before.size - 1].word
    if word == layout.columns[i].glyphs[0].word or not words[word].ends_phrase { count += 1 }
  }

  count
}

test "the choices differ, and no glyph covers another or has the wrong box" (seed: u64) {
  var rng = random.new(seed)
  for _ in 0..40 {
    world = random_world(edit rng)
    layouts = world.layouts()
    breaks = layouts.map(layout => layout.columns.map(column => column.glyphs.size))
    expect layouts.size <= 3 and Set.of(breaks).size == layouts.size

    for layout in layouts {
      expect layout.split_phrases == unmarked_breaks(layout, world.words)
      expect world.style.may_split_phrases or layout.split_phrases == 0

      sized = layout.columns.flat_map(column => {
        column.glyphs.map(glyph => (glyph, layout.size))
          + column.guides.map(guide => (guide, layout.guide_size))
      })

      for i, (a, size) in sized {
        expect GlyphSize { width: a.width, height: a.height } == world.measure(a.text, size)
        for (b, _) in sized[..i] {
          expect a.left + a.width <= b.left
            or b.left + b.width <= a.left
            or a.top + a.height <= b.top
            or b.top + b.height <= a.top
        }
      }
    }
  }
}
