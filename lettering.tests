import random
import ./balloon { Room }
import ./samples { box, caller_leaning, caller_oval, oval, square_font, words_of }
import ./style { JoinLimit }

const usual = Style.usual(20, 40, 2, 5)
const speech = "今日=きょう は/ 本当=ほんとう に/ いい/ 天気=てんき ですね。"

fn fit_marked(marked: Str, balloon: Balloon, style: Style = usual) -> List<Layout> {
  fit(words_of(marked), balloon, style, square_font)
}

fn Layout.show(self) -> Text {
  "{@size} " + @columns.map(column => column.glyphs.map(glyph => glyph.text).join("")).join("|")
}

test "a short line takes the largest size, at the center" {
  [layout] = fit_marked("はい", oval(200, 300)) else panic("expected one choice")
  expect layout.show() == "40 はい"
  expect layout.columns[0].glyphs.map(glyph => (glyph.left, glyph.top)) == [(-20, -40), (-20, 0)]
}

test "the choices break at different phrases" {
  expect fit_marked(speech, oval(300, 400)).map(layout => layout.show()) == [
    "40 今日は|本当にいい|天気ですね。",
    "40 今日は本当にいい|天気ですね。",
    "40 今日は本当に|いい天気ですね。",
  ]
}

test "each choice is centered, to within half a character" {
  width = each(260, 300, 360, 500)
  for layout in fit_marked(speech, oval(width, each(320, 400, 600))) {
    glyphs = layout.columns.flat_map(column => column.glyphs)
    right = glyphs[0].right()
    left = glyphs[glyphs.size - 1].left
    top = glyphs.map(glyph => glyph.top).min() else panic("no glyphs")
    bottom = glyphs.map(glyph => glyph.bottom()).max() else panic("no glyphs")
    expect (left + right).abs() <= layout.size and (top + bottom).abs() <= layout.size
  }
}

test "asking for fewer choices gives the best of them" {
  one = fit_marked(speech, oval(300, 400), Style { ..usual, max_choices: 1 })
  expect one == fit_marked(speech, oval(300, 400))[..1]
}

test "a wide balloon gets more columns than a tall one" {
  expect fit_marked(speech, oval(500, 300))[0].columns.size == 3
  expect fit_marked(speech, oval(200, 600))[0].columns.size == 2
}

test "type shrinks a little to keep a phrase whole" {
  expect fit_marked("ありがとう", box(130, 180))[0].show() == "34 ありがとう"
}

test "a phrase that can't stay whole is split, unless the style forbids it" {
  layout = fit_marked("ありがとう", box(60, 80))[0]
  expect layout.columns.size == 2 and layout.split_phrases == 1
  expect fit_marked("ありがとう", box(60, 80), Style {
    ..usual,
    may_split_phrases: false,
  }) fails :does_not_fit
}

test "an exact fit at the minimum size is found, and one unit less is refused" {
  expect fit_marked("あいう", box(30, 70))[0].show() == "20 あいう"
  expect fit_marked("あいう", box(29, 70)) fails :does_not_fit
  expect fit_marked("あいう", box(30, 69)) fails :does_not_fit
}

test "a guide needs room too" {
  expect fit_marked("空=そら", box(40, 30))[0].show() == "20 空"
  expect fit_marked("空=そら", box(39, 30)) fails :does_not_fit
}

test "the minimum size is tried even if the steps pass over it" {
  expect fit_marked("あいう", box(30, 70), Style { ..usual, size_step: 15 })[0].size == 20
}

test "the only place that fits is found, wherever it is" {
  left = each(0..12)
  balloon =
    Balloon.trace(0, 300, x => Room { top: 0, bottom: if left <= x < left + 30 { 70 } else { 25 } })
  expect fit_marked("あいう", balloon)[0].columns[0].glyphs[0].left == left + 5
}

test "a balloon with no room is refused" {
  expect fit_marked("あ", each(box(0, 0), box(100, 0), box(100, 10))) fails :does_not_fit
}

const largest = 2_147_483_647

// Has the most room that coordinates allow, at their right-hand limit.
fn tallest_balloon() -> Balloon {
  Balloon.trace(largest - 50, largest, _ => Room { top: -largest - 1, bottom: largest })
}

test "the largest sizes and gaps don't overflow" {
  style = Style {
    ..Style.usual(largest, largest, 1, 0),
    gap_percent: largest,
    guide_percent: largest,
  }

  glyph_size = GlyphSize { width: 10, height: largest }
  expect fit(
    words_of("あ 空=そら"),
    tallest_balloon(),
    style,
    (_, _, _) => glyph_size,
  ) fails :does_not_fit
  expect fit(
    words_of("あ".repeat(600)),
    tallest_balloon(),
    style,
    (_, _, _) => glyph_size,
  ) fails :does_not_fit
  expect fit(words_of("あい"), tallest_balloon(), style, (_, _, _) => glyph_size)[0].columns.size
    == 1
}

test "a huge word with a huge number of guide characters doesn't overflow" {
  words = [Word { text: "a".repeat(50_000), guide: "b".repeat(50_000) }]
  expect fit(words, tallest_balloon(), Style.usual(20, 20, 1, 0), (_, _, role) => {
    GlyphSize { width: 10, height: if role is :text { largest } else { 1 } }
  }) fails :does_not_fit
}

// A bitmap font may have a character in only some sizes.
fn fit_with_sky_in(sizes: [Int], balloon: Balloon) -> List<Layout> {
  fit(words_of("青空"), balloon, usual, (text, size, role) => {
    if text == "空" and not sizes.has(size) { none } else { square_font(text, size, role) }
  })
}

test "a size at which the font lacks a character is passed over" {
  expect fit_with_sky_in([20], box(200, 200))[0].show() == "20 青空"
  expect fit_with_sky_in([38], box(200, 200))[0].show() == "38 青空"
  expect fit_with_sky_in([22], box(32, 54))[0].show() == "22 青空"
}

test "if nothing fits, the refusal is the one for the minimum size" {
  expect fit_with_sky_in([], box(200, 200)) fails :missing_glyph("空")
  expect fit_with_sky_in([40], box(30, 50)) fails :missing_glyph("空")
  expect fit_with_sky_in([20], box(30, 49)) fails :does_not_fit
}

// The proofs don't rule out an overflow or a bad index, which would end the caller's process.
test "no mix of tiny and huge numbers stops a call, even if the font keeps changing" (seed: u64) {
  var rng = random.new(seed)
  lengths = [0, 1, 2, 7, 30, largest / 2, largest]
  edges = [-largest - 1, -40, 0, 1, 40, largest]
  var refused = 0
  for _ in 0..600 {
    left = [-largest - 1, -20, largest - 60][rng.below(3)]
    var room = Room { top: -largest - 1, bottom: largest }
    balloon = Balloon.trace(left, left + rng.below(61), _ => {
      if rng.below(20) == 0 {
        room = Room { top: edges[rng.below(6)], bottom: edges[rng.below(6)] }
      }

      room
    })

    min_size = lengths[1 + rng.below(6)]
    style = Style {
      ..Style.usual(
        min_size,
        max(min_size, lengths[rng.below(7)]),
        largest / 3,
        lengths[rng.below(7)],
      ),
      guide_percent: lengths[rng.below(7)],
      gap_percent: lengths[rng.below(7)],
      join_limit: rng.below(5),
    }

    words = words_of(["あ/ 空=そら い", "[ABCD]/ 12空=そら !?"][rng.below(2)])
    _ = fit(words, balloon, style, (_, _, _) => {
      GlyphSize { width: lengths[rng.below(rng.below(7) + 1)], height: lengths[rng.below(7)] }
    }) catch refusal {
      expect refusal == :does_not_fit
      refused += 1
    }
  }

  expect 0 < refused < 600
}

const house = Style.usual(20, 40, 2, 10)

fn choices(marked: Str, balloon: Balloon, style: Style = house) -> List<Text> {
  fit_marked(marked, balloon, style).map(layout => layout.show())
}

test "no choice cuts an ellipsis or a long dash in half" {
  expect choices("それは――/ 違=ちが う", oval(100, 140)) == ["20 それは|――違う"]

  offered = choices("いや……/ でも", box(90, 80))
  expect offered[0] == "20 いや|……|でも" and not offered.has("20 いや…|…でも")
}

test "dialogue that would fit only by cutting a pair is refused" {
  expect choices("いや……/ でも", box(70, 80)) fails :does_not_fit
  expect choices("いや……/ でも", box(70, 80), Style { ..house, paired: "" })[0] == "20 いや…|…でも"
  expect choices("あ…/ …い", box(70, 60)) fails :does_not_fit
  expect choices("あ…/ ―い", box(70, 60))[0] == "20 あ…|―い"
}

test "a long run is cut between its pairs" {
  expect choices("………", box(200, 80)) == ["20 ………"]
  expect choices("…………", box(200, 80)) == ["30 ……|……"]
  expect choices("……………", box(200, 80)) == ["20 ……|………"]
}

const exempt = Style { ..house, exempts_dialogue_ends: true }

test "dialogue may open or close with a forbidden character only if its ends are exempt" {
  expect choices("！？", box(100, 140)) fails :forbidden_opening
  expect choices("！？", box(100, 140), exempt) == ["40 ！？"]
  expect choices("あ「", box(40, 60)) fails :forbidden_closing
  expect choices("あ「", box(40, 60), exempt) == ["20 あ「"]
}

test "the breaks between columns obey every list, even if the ends are exempt" {
  expect choices("ーーっ！", box(200, 100), exempt) == ["20 ーーっ！"]
  expect choices("ーーっ！", box(200, 99), exempt) fails :does_not_fit
  expect choices("っあいっう", box(70, 80), exempt) == ["20 っあ|いっう"]
  expect choices("あ「いう", box(70, 60), exempt) fails :does_not_fit
  expect choices("っ……", box(70, 60), exempt) == ["20 っ|……"]
}

test "an exempt first character still can't end a column, nor an exempt last one begin one" {
  expect choices(each("「あ", "あ！"), box(200, 40), exempt) fails :does_not_fit
}

// This balloon has its top left corner at the origin.
fn rectangle(width: Int, height: Int) -> Balloon {
  Balloon.trace(0, width, _ => Room { top: 0, bottom: height })
}

// Shows the size of the only choice, and each glyph's corner and width. Guides follow their column.
fn only_choice(layouts: [Layout]) -> Text {
  [layout] = layouts else panic("expected one choice")
  columns = layout.columns.map(column => {
    (column.glyphs + column.guides).map(it => "{it.text}({it.left},{it.top}){it.width}").join(" ")
  })

  "{layout.size}: " + columns.join(" | ")
}

test "a marked Word is a row, unless it's too long" {
  expect only_choice(fit_marked("[ABCD] だ", rectangle(40, 60), house))
    == "20: A(10,10)5 B(15,10)5 C(20,10)5 D(25,10)5 だ(10,30)20"
  expect choices("だ [ABCDE]", rectangle(400, 400)) fails :row_too_long(1)
}

fn joined(marked: Str, width: Int, height: Int, join_limit: JoinLimit) -> Text {
  only_choice(fit_marked(marked, rectangle(width, height), Style { ..house, join_limit }))
}

test "a number within the join limit takes one cell" {
  expect joined("第12話", 40, 80, 2) == "20: 第(10,10)20 1(10,30)10 2(20,30)10 話(10,50)20"
  expect joined("第12話", 40, 80, 0) fails :does_not_fit
  expect joined("あ100", 40, 60, 3) == "20: あ(10,10)20 1(10,30)6 0(16,30)7 0(23,30)7"
  expect joined("あ100", 40, 60, 2) fails :does_not_fit
}

test "a line with three rows takes 13 cells, and not 16" {
  line = "第12話は3月25日に発売だ!?"
  style = Style { ..house, join_limit: 2 }
  expect choices(line, rectangle(40, 20 + 13 * 20), style) == ["20 {line}"]
  expect choices(line, rectangle(40, 19 + 13 * 20), style) fails :does_not_fit
}

test "a longer number stays stacked, and so does one with a point" {
  expect joined("2027年", 40, 120, 3)
    == "20: 2(15,10)10 0(15,30)10 2(15,50)10 7(15,70)10 年(10,90)20"
  expect joined("3.14だ", 40, 120, 3)
    == "20: 3(15,10)10 .(15,30)10 1(15,50)10 4(15,70)10 だ(10,90)20"
  expect joined(each("2027年", "3.14だ"), 40, 119, 3) fails :does_not_fit
}

test "digits and marks make rows of their own, within one Word" {
  expect joined("25！？", 40, 60, 4) == "20: 2(10,10)10 5(20,10)10 ！(10,30)10 ？(20,30)10"
  expect joined("2 5だ", 40, 60, 4) fails :does_not_fit
}

test "a row of marks can't begin a column, unless it opens dialogue whose ends are exempt" {
  expect choices("あい!?", rectangle(64, 60), Style { ..house, join_limit: 2 }) == ["20 あ|い!?"]
  expect joined("!?", 60, 60, 2) fails :forbidden_opening
  expect only_choice(fit_marked("!?", rectangle(60, 60), Style { ..exempt, join_limit: 2 }))
    == "40: !(10,10)20 ?(30,10)20"
}

test "a word with a guide may be a row or hold one, and its guide never does" {
  expect joined("12=じゅうに", 50, 60, 2)
    == "20: 1(10,20)10 2(20,20)10 じ(30,10)10 ゅ(30,20)10 う(30,30)10 に(30,40)10"
  expect joined("20歳=はたち", 50, 60, 2)
    == "20: 2(10,10)10 0(20,10)10 歳(10,30)20 は(30,11)10 た(30,25)10 ち(30,38)10"
  expect joined("歳=20", 45, 40, 2) == "20: 歳(10,10)20 2(30,10)5 0(30,20)5"
}

// Letters "え!?" in a font that has its own box for a horizontal "!".
fn fit_with_mark(mark: GlyphSize?) -> List<Layout> {
  fit(words_of("え!?"), rectangle(40, 60), Style { ..house, join_limit: 2 }, (text, size, role) => {
    if text == "!" and role is :row { mark } else { square_font(text, size, role) }
  })
}

test "a row is set from the horizontal forms, and is refused if one is missing" {
  expect only_choice(fit_with_mark(GlyphSize { width: 6, height: 15 }))
    == "20: え(10,10)20 !(12,32)6 ?(18,30)10"
  expect fit_with_mark(none) fails :missing_glyph("!")
}

// Shows each choice with how many phrases it splits.
fn splits(marked: Str, width: Int, height: Int, style: Style = house) -> List<(Text, Int)> {
  fit_marked(marked, rectangle(width, height), style).map(it => (it.show(), Int(it.split_phrases)))
}

test "a column ends at a forced break, even in a balloon that's tall enough to go on" {
  expect splits("はい// わかりました", 64, 180) == [("20 はい|わかりました", 0)]
  expect splits("違う/ 俺じゃない", 120, 600)[0] == ("40 違う俺じゃない", 0)
  expect splits("違う// 俺じゃない", 120, 600) == [("40 違う|俺じゃない", 0)]
}

test "dialogue that would fit only without its forced breaks is refused" {
  expect splits("はい// わかりました", 63, 180) fails :does_not_fit
  expect splits("はい/ わかりました", 63, 180) == [("20 はいわかりました", 0)]
  expect splits("あ// い// う", 88, 200) == [("20 あ|い|う", 0)]
  expect splits("あ// い// う", 87, 200) fails :does_not_fit
}

test "a phrase mark gives way to a forced break" {
  expect splits("あい/ う// え", 64, 100) == [("20 あいう|え", 0)]
}

test "the library chooses any further breaks, and only those can split a phrase" {
  expect splits("あ// いうえおか", 88, 80).sorted()
    == [("20 あ|いう|えおか", 1), ("20 あ|いうえ|おか", 1)]

  whole = Style { ..house, may_split_phrases: false }
  expect splits("あ// いうえおか", 88, 80, whole) fails :does_not_fit
  expect splits("あ// いうえおか", 64, 120, whole) == [("20 あ|いうえおか", 0)]
}

test "a forced break never makes an empty column" {
  expect splits("あい//", 40, 60) == [("20 あい", 0)]
  expect splits(each("// あ// // い", "あ // い"), 64, 60) == [("20 あ|い", 0)]
}

test "a word with a guide can force a break before a row" {
  expect joined("天気=てんき// 12日", 84, 100, 2)
    == "20: 天(44,30)20 気(44,50)20 て(64,31)10 ん(64,45)10 き(64,58)10"
      + " | 1(10,30)10 2(20,30)10 日(10,50)20"
  expect joined("天気=てんき// 12日", 83, 100, 2) fails :does_not_fit
}

test "forcing the breaks that the best choice has anyway leaves it as it was" {
  balloon = oval(each(300, 500), 400)
  forced = fit_marked("今日=きょう は// 本当=ほんとう に/ いい// 天気=てんき ですね。", balloon)
  expect forced[0] == fit_marked(speech, balloon)[0]
}

const at_20 = Style.usual(20, 20, 2, 10)

test "a number stays in one column, or else the dialogue is refused" {
  expect choices("10000円だ", rectangle(64, 120), at_20) == ["20 10000|円だ"]
  expect choices("10000円だ", rectangle(64, 119), at_20) fails :does_not_fit
}

test "a letterer can break a long number by making it two Words" {
  expect choices("100 00円だ", rectangle(64, 119), at_20) == ["20 100|00円だ"]
}

test "a number may have a point or be full-width, and the style's lists make no difference" {
  style = each(at_20, Style { ..at_20, never_first: "", never_last: "" })
  expect choices("3.14だ", rectangle(64, 100), style) == ["20 3.14|だ"]
  expect choices("２０２７年", rectangle(64, 100), style) == ["20 ２０２７|年"]
  expect choices(each("3.14だ", "２０２７年"), rectangle(64, 99), style) fails :does_not_fit
}

// The corner of each column's first character.
fn Layout.starts(self) -> List<(Int, Int)> {
  @columns.map(column => (column.glyphs[0].left, column.glyphs[0].top))
}

const really = "それは 本当=ほんとう ですか"

test "a column needs room for a guide only level with its word" {
  [layout] = fit_marked(really, caller_oval(70, 220), at_20) else panic("expected one choice")
  guide = layout.columns[0].guides[0]
  expect layout.starts() == [(25, 30)] and (guide.left, guide.top) == (45, 90)
}

// Has room for a column of eight, and to the right of it from `top` to `bottom`.
fn with_alcove(top: Int, bottom: Int) -> Balloon {
  Balloon.trace(0, 50, x => if x < 40 {
    Room { top: 0, bottom: 180 }
  } else {
    Room { top, bottom }
  })
}

test "a guide fits an alcove of just its word's height and the margin, and no less" {
  [layout] = fit_marked(really, with_alcove(60, 120), at_20) else panic("expected one choice")
  guide = layout.columns[0].guides[0]
  expect layout.starts() == [(10, 10)] and (guide.left, guide.top) == (30, 70)
  expect choices(
    really,
    each(with_alcove(61, 120), with_alcove(60, 119)),
    at_20,
  ) fails :does_not_fit
}

test "guides that keep the margin at the center don't push the text from it" {
  line = "あの 人=ひと が/ お 前=まえ は"
  expect fit_marked(line, caller_leaning(88, 334), at_20)[0].starts() == [(34, 97)]

  layout = fit_marked(line, caller_oval(150, 119), at_20)[0]
  expect layout.show() == "20 あの人が|お前は" and layout.starts().map(start => start.0) == [82, 48]
}

test "a column stays on the line if its guide keeps the margin there" {
  line = "お 前=まえ は/ ここは 学校=がっこう だ/ ございます"
  layout = fit_marked(line, caller_oval(150, 190), at_20)[0]
  expect layout.show() == "20 お前は|ここは学校だ|ございます"
  expect layout.starts() == [(99, 40), (65, 40), (31, 40)]
}

test "a guide that's longer than its word doesn't count in centering" {
  layout = fit_marked("志=こころざし だ", caller_oval(200, 300), house)[0]
  expect layout.show() == "40 志だ"
  expect layout.columns[0].glyphs.map(glyph => (glyph.left, glyph.top)) == [(80, 95), (80, 165)]
}

test "a later choice that fits at the center is there too" {
  layout = fit_marked(really, caller_leaning(211, 206), house)[2]
  expect layout.show() == "22 それ|は本当ですか" and layout.starts() == [(113, 43), (76, 43)]
}

test "the first choice keeps its phrases whole if they fit at its size, however tightly" {
  expect choices("どうして/ ちょっと待って", caller_oval(each(82, 83, 84), 227), at_20)
    == ["20 どうして|ちょっと待って"]
}

test "whole phrases that fit tightly come first when they have guides too" {
  expect choices("これが/ 超電磁砲=レールガン の/ 力=ちから よ", caller_oval(120, 183), at_20)[0]
    == "20 これが|超電磁砲の|力よ"
}

test "whole phrases come first even if they suit the balloon less, and later choices may split" {
  expect splits("どうもすみませんでした", 900, 240, at_20) == [
    ("20 どうもすみませんでした", 0),
    ("20 どうもすみま|せんでした", 1),
    ("20 どうもすみ|ませんでした", 1),
  ]
}

test "a split phrase may still come first by allowing larger type" {
  expect splits("どうもすみませんでした", 300, 260)[0] == ("40 どうもすみま|せんでした", 1)
}
