// Examples of what `fit` answers, by topic. samples.tests says how their dialogue is written.

import random
import ./balloon { Room }
import ./samples {
  centered_oval, centered_rectangle, corner_leaning_oval, corner_oval, corner_rectangle,
  square_font, words_of,
}
import ./style { JoinLimit }

// Sizes from 20 to 40 in steps of 2, and a margin of 10.
const usual = Style.usual(20, 40, 2, 10)
const at_20 = Style { ..usual, max_size: 20 }
const exempt = Style { ..usual, exempts_dialogue_ends: true }

fn joining(join_limit: JoinLimit) -> Style { Style { ..usual, join_limit } }

const speech = "今日=きょう は/ 本当=ほんとう に/ いい/ 天気=てんき ですね。"
const really = "それは 本当=ほんとう ですか"

fn letter(dialogue: Str, balloon: Balloon, style: Style = usual) -> List<Layout> {
  fit(words_of(dialogue), balloon, style, square_font)
}

// Returns a summary of each layout.
fn choices(dialogue: Str, balloon: Balloon, style: Style = usual) -> List<Text> {
  letter(dialogue, balloon, style).map(layout => layout.summary())
}

fn only(layouts: [Layout]) -> Layout {
  [layout] = layouts else panic("expected one choice")
  layout
}

// Shows the size, the columns, and how many phrases are split, if any are.
fn Layout.summary(self) -> Text {
  columns = @columns.map(column => column.glyphs.map(glyph => glyph.text).join("")).join("|")
  if @split_phrases == 0 {
    "{@size} {columns}"
  } else {
    "{@size} {columns} ({@split_phrases} split)"
  }
}

// Shows the size, and each glyph's corner and width. Guides follow their column.
fn Layout.positions(self) -> Text {
  columns = @columns.map(column => {
    (column.glyphs + column.guides).map(it => "{it.text}({it.left},{it.top}){it.width}").join(" ")
  })

  "{@size}: " + columns.join(" | ")
}

// The corner of each column's first character.
fn Layout.starts(self) -> List<(Int, Int)> {
  @columns.map(column => (column.glyphs[0].left, column.glyphs[0].top))
}

// Sizes, and what fits (rules 5 and 6).

test "a short line takes the largest size, at the center" {
  layout = only(letter("はい", centered_oval(210, 310)))
  expect layout.summary() == "40 はい"
  expect layout.columns[0].glyphs.map(glyph => (glyph.left, glyph.top)) == [(-20, -40), (-20, 0)]
}

test "an exact fit at the minimum size is found, and one unit less is refused" {
  expect choices("あいう", centered_rectangle(40, 80))[0] == "20 あいう"
  expect choices("あいう", centered_rectangle(39, 80)) fails :does_not_fit
  expect choices("あいう", centered_rectangle(40, 79)) fails :does_not_fit
}

test "the minimum size is tried even if the steps pass over it" {
  expect letter("あいう", centered_rectangle(40, 80), Style { ..usual, size_step: 15 })[0].size
    == 20
}

test "the only place that fits is found, wherever it is" {
  left = each(0..12)
  balloon =
    Balloon.trace(0, 300, x => Room { top: 0, bottom: if left <= x < left + 40 { 80 } else { 35 } })
  expect letter("あいう", balloon)[0].columns[0].glyphs[0].left == left + 10
}

test "a balloon with no room is refused" {
  (width, height) = each((0, 0), (100, 0), (100, 20))
  expect choices("あ", centered_rectangle(width, height)) fails :does_not_fit
}

test "the style's gap spaces the columns, and they fit in no less" {
  line = "あ// い// う"
  touching = Style { ..at_20, gap_percent: 0 }
  expect only(letter(line, corner_rectangle(80, 40), touching)).starts()
    == [(50, 10), (30, 10), (10, 10)]
  expect choices(line, corner_rectangle(79, 40), touching) fails :does_not_fit

  loose = Style { ..at_20, gap_percent: 75 }
  expect only(letter(line, corner_rectangle(110, 40), loose)).starts()
    == [(80, 10), (45, 10), (10, 10)]
  expect choices(line, corner_rectangle(109, 40), loose) fails :does_not_fit
}

test "wider spacing can carry the columns over a waist that stops them at the minimum size" {
  double = Balloon.trace(0, 85, x => Room { top: 0, bottom: if 40 <= x < 45 { 0 } else { 44 } })
  expect choices("あ// い", double, Style { ..at_20, margin: 0 }) fails :does_not_fit
  expect only(letter("あ// い", double, Style { ..usual, margin: 0 })).positions()
    == "38: あ(46,3)38 | い(1,3)38"
}

// Guides (rules 4 and 6).

test "a guide needs room too" {
  expect choices("空=そら", centered_rectangle(50, 40))[0] == "20 空"
  expect choices("空=そら", centered_rectangle(49, 40)) fails :does_not_fit
}

test "guides may be larger than the type" {
  style = Style { ..at_20, guide_percent: 120 }
  expect only(letter("空=そら", corner_rectangle(64, 68), style)).positions()
    == "20: 空(10,24)20 そ(30,10)24 ら(30,34)24"
  expect choices("空=そら", corner_rectangle(63, 68), style) fails :does_not_fit
  expect choices("空=そら", corner_rectangle(64, 67), style) fails :does_not_fit
}

test "guides at 0% have a size of 1, and need that room" {
  style = Style { ..at_20, guide_percent: 0 }
  layout = only(letter("空=そら", corner_rectangle(41, 40), style))
  expect layout.guide_size == 1 and layout.positions() == "20: 空(10,10)20 そ(30,14)1 ら(30,24)1"
  expect choices("空=そら", corner_rectangle(40, 40), style) fails :does_not_fit
}

test "a narrow word's guide stays beside the room for the widest glyph" {
  layout = only(letter("はい// SOS=エスオーエス", corner_rectangle(74, 80), at_20))
  guide = layout.columns[1].guides[0]
  expect layout.summary() == "20 はい|SOS"
  expect layout.starts() == [(44, 10), (15, 10)] and (guide.left, guide.top) == (30, 10)
}

test "a column needs room for a guide only level with its word" {
  layout = only(letter(really, corner_oval(70, 220), at_20))
  guide = layout.columns[0].guides[0]
  expect layout.starts() == [(25, 30)] and (guide.left, guide.top) == (45, 90)
}

// Has room for a column of eight, and to the right of it from `top` to `bottom`.
fn with_alcove(top: Int, bottom: Int) -> Balloon {
  Balloon.trace(0, 50, x => if x < 40 {
    Room { top: 0, bottom: 180 }
  } else {
    Room { top, bottom }
  })
}

test "a guide fits an alcove of just its word's height and the margin, and no less" {
  layout = only(letter(really, with_alcove(60, 120), at_20))
  guide = layout.columns[0].guides[0]
  expect layout.starts() == [(10, 10)] and (guide.left, guide.top) == (30, 70)
  expect choices(
    really,
    each(with_alcove(61, 120), with_alcove(60, 119)),
    at_20,
  ) fails :does_not_fit
}

// Forbidden characters (rule 3).

test "dialogue may open or close with a forbidden character only if its ends are exempt" {
  expect choices("！？", centered_rectangle(100, 140)) fails :forbidden_opening
  expect choices("！？", centered_rectangle(100, 140), exempt) == ["40 ！？"]
  expect choices("あ「", centered_rectangle(40, 60)) fails :forbidden_closing
  expect choices("あ「", centered_rectangle(40, 60), exempt) == ["20 あ「"]
}

test "the breaks between columns obey every list, even if the ends are exempt" {
  expect choices("ーーっ！", centered_rectangle(200, 100), exempt) == ["20 ーーっ！"]
  expect choices("ーーっ！", centered_rectangle(200, 99), exempt) fails :does_not_fit
  expect choices("っあいっう", centered_rectangle(70, 80), exempt) == ["20 っあ|いっう (1 split)"]
  expect choices("あ「いう", centered_rectangle(70, 60), exempt) fails :does_not_fit
  expect choices("っ……", centered_rectangle(70, 60), exempt) == ["20 っ|…… (1 split)"]
}

test "an exempt first character still can't end a column, nor an exempt last one begin one" {
  expect choices(each("「あ", "あ！"), centered_rectangle(200, 40), exempt) fails :does_not_fit
}

// Pairs (rule 7).

test "no choice cuts an ellipsis or a long dash in half" {
  expect choices("それは――/ 違=ちが う", centered_oval(100, 140)) == ["20 それは|――違う (1 split)"]

  offered = choices("いや……/ でも", centered_rectangle(90, 80))
  expect offered[0] == "20 いや|……|でも (1 split)"
  expect not offered.any(choice => choice.contains("…|…"))
}

test "dialogue that would fit only by cutting a pair is refused" {
  expect choices("いや……/ でも", centered_rectangle(70, 80)) fails :does_not_fit
  expect choices("いや……/ でも", centered_rectangle(70, 80), Style { ..usual, paired: "" })[0]
    == "20 いや…|…でも (1 split)"
  expect choices("あ…/ …い", centered_rectangle(70, 60)) fails :does_not_fit
  expect choices("あ…/ ―い", centered_rectangle(70, 60))[0] == "20 あ…|―い"
}

test "a long run is cut between its pairs" {
  expect choices("………", centered_rectangle(200, 80)) == ["20 ………"]
  expect choices("…………", centered_rectangle(200, 80)) == ["30 ……|…… (1 split)"]
  expect choices("……………", centered_rectangle(200, 80)) == ["20 ……|……… (1 split)"]
}

// Rows (rule 8).

test "a marked Word is a row, unless it's too long" {
  expect only(letter("[ABCD] だ", corner_rectangle(40, 60))).positions()
    == "20: A(10,10)5 B(15,10)5 C(20,10)5 D(25,10)5 だ(10,30)20"
  expect choices("だ [ABCDE]", corner_rectangle(400, 400)) fails :row_too_long(1)
}

test "a number within the join limit takes one cell" {
  expect only(letter("第12話", corner_rectangle(40, 80), joining(2))).positions()
    == "20: 第(10,10)20 1(10,30)10 2(20,30)10 話(10,50)20"
  expect choices("第12話", corner_rectangle(40, 80), joining(0)) fails :does_not_fit
  expect only(letter("あ100", corner_rectangle(40, 60), joining(3))).positions()
    == "20: あ(10,10)20 1(10,30)6 0(16,30)7 0(23,30)7"
  expect choices("あ100", corner_rectangle(40, 60), joining(2)) fails :does_not_fit
}

test "a line with three rows takes 13 cells, and not 16" {
  line = "第12話は3月25日に発売だ!?"
  style = joining(2)
  expect choices(line, corner_rectangle(40, 20 + 13 * 20), style) == ["20 {line}"]
  expect choices(line, corner_rectangle(40, 19 + 13 * 20), style) fails :does_not_fit
}

test "a longer number stays stacked, and so does one with a point" {
  expect only(letter("2027年", corner_rectangle(40, 120), joining(3))).positions()
    == "20: 2(15,10)10 0(15,30)10 2(15,50)10 7(15,70)10 年(10,90)20"
  expect only(letter("3.14だ", corner_rectangle(40, 120), joining(3))).positions()
    == "20: 3(15,10)10 .(15,30)10 1(15,50)10 4(15,70)10 だ(10,90)20"
  expect choices(
    each("2027年", "3.14だ"),
    corner_rectangle(40, 119),
    joining(3),
  ) fails :does_not_fit
}

test "digits and exclamations make rows of their own, within one Word" {
  expect only(letter("25！？", corner_rectangle(40, 60), joining(4))).positions()
    == "20: 2(10,10)10 5(20,10)10 ！(10,30)10 ？(20,30)10"
  expect choices("2 5だ", corner_rectangle(40, 60), joining(4)) fails :does_not_fit
}

test "a row of exclamations can't begin a column, unless it opens dialogue whose ends are exempt" {
  expect choices("あい!?", corner_rectangle(64, 60), joining(2)) == ["20 あ|い!? (1 split)"]
  expect choices("!?", corner_rectangle(60, 60), joining(2)) fails :forbidden_opening
  expect only(letter("!?", corner_rectangle(60, 60), Style { ..exempt, join_limit: 2 })).positions()
    == "40: !(10,10)20 ?(30,10)20"
}

test "a word with a guide may be a row or hold one, and its guide never does" {
  expect only(letter("12=じゅうに", corner_rectangle(50, 60), joining(2))).positions()
    == "20: 1(10,20)10 2(20,20)10 じ(30,10)10 ゅ(30,20)10 う(30,30)10 に(30,40)10"
  expect only(letter("20歳=はたち", corner_rectangle(50, 60), joining(2))).positions()
    == "20: 2(10,10)10 0(20,10)10 歳(10,30)20 は(30,11)10 た(30,25)10 ち(30,38)10"
  expect only(letter("歳=20", corner_rectangle(45, 40), joining(2))).positions()
    == "20: 歳(10,10)20 2(30,10)5 0(30,20)5"
}

// Letters "え!?" in a font that has its own box for a horizontal "!".
fn letter_with_exclamation(box: GlyphSize?) -> List<Layout> {
  fit(words_of("え!?"), corner_rectangle(40, 60), joining(2), (text, size, role) => {
    if text == "!" and role is :row { box } else { square_font(text, size, role) }
  })
}

test "a row is set from the horizontal forms, and is refused if one is missing" {
  expect only(letter_with_exclamation(GlyphSize { width: 6, height: 15 })).positions()
    == "20: え(10,10)20 !(12,32)6 ?(18,30)10"
  expect letter_with_exclamation(none) fails :missing_glyph("!")
}

// Forced breaks (rule 9).

test "a column ends at a forced break, even in a balloon that's tall enough to go on" {
  expect choices("はい// わかりました", corner_rectangle(64, 180)) == ["20 はい|わかりました"]
  expect choices("違う/ 俺じゃない", corner_rectangle(120, 600))[0] == "40 違う俺じゃない"
  expect choices("違う// 俺じゃない", corner_rectangle(120, 600)) == ["40 違う|俺じゃない"]
}

test "dialogue that would fit only without its forced breaks is refused" {
  expect choices("はい// わかりました", corner_rectangle(63, 180)) fails :does_not_fit
  expect choices("はい/ わかりました", corner_rectangle(63, 180)) == ["20 はいわかりました"]
  expect choices("あ// い// う", corner_rectangle(88, 200)) == ["20 あ|い|う"]
  expect choices("あ// い// う", corner_rectangle(87, 200)) fails :does_not_fit
}

test "a phrase break gives way to a forced one" {
  expect choices("あい/ う// え", corner_rectangle(64, 100)) == ["20 あいう|え"]
}

test "the library chooses any further breaks, and only those can split a phrase" {
  expect choices("あ// いうえおか", corner_rectangle(88, 80)).sorted()
    == ["20 あ|いう|えおか (1 split)", "20 あ|いうえ|おか (1 split)"]

  whole = Style { ..usual, may_split_phrases: false }
  expect choices("あ// いうえおか", corner_rectangle(88, 80), whole) fails :does_not_fit
  expect choices("あ// いうえおか", corner_rectangle(64, 120), whole) == ["20 あ|いうえおか"]
}

test "a forced break never makes an empty column" {
  expect choices("あい//", corner_rectangle(40, 60)) == ["20 あい"]
  expect choices(each("// あ// // い", "あ // い"), corner_rectangle(64, 60)) == ["20 あ|い"]
}

test "a word with a guide can force a break before a row" {
  expect only(letter("天気=てんき// 12日", corner_rectangle(84, 100), joining(2))).positions()
    == "20: 天(44,30)20 気(44,50)20 て(64,31)10 ん(64,45)10 き(64,58)10"
      + " | 1(10,30)10 2(20,30)10 日(10,50)20"
  expect choices("天気=てんき// 12日", corner_rectangle(83, 100), joining(2)) fails :does_not_fit
}

test "forcing the breaks that the best choice has anyway leaves it as it was" {
  balloon = centered_oval(each(310, 510), 410)
  forced = letter("今日=きょう は// 本当=ほんとう に/ いい// 天気=てんき ですね。", balloon)
  expect forced[0] == letter(speech, balloon)[0]
}

// Numbers (rule 10).

test "a number stays in one column, or else the dialogue is refused" {
  expect choices("10000円だ", corner_rectangle(64, 120), at_20) == ["20 10000|円だ (1 split)"]
  expect choices("10000円だ", corner_rectangle(64, 119), at_20) fails :does_not_fit
}

test "a letterer can break a long number by making it two Words" {
  expect choices("100 00円だ", corner_rectangle(64, 119), at_20) == ["20 100|00円だ (1 split)"]
}

test "a number may have a point or be full-width, and the style's lists make no difference" {
  style = each(at_20, Style { ..at_20, never_first: "", never_last: "" })
  expect choices("3.14だ", corner_rectangle(64, 100), style) == ["20 3.14|だ (1 split)"]
  expect choices("２０２７年", corner_rectangle(64, 100), style) == ["20 ２０２７|年 (1 split)"]
  expect choices(each("3.14だ", "２０２７年"), corner_rectangle(64, 99), style) fails :does_not_fit
}

test "a number with a comma stays stacked in one column, beside one that's a row" {
  style = Style { ..at_20, join_limit: 4 }
  expect only(letter("1,000と12", corner_rectangle(64, 120), style)).positions()
    == "20: 1(39,10)10 ,(39,30)10 0(39,50)10 0(39,70)10 0(39,90)10"
      + " | と(10,10)20 1(10,30)10 2(20,30)10"
  expect choices("1,000と12", corner_rectangle(64, 119), style) fails :does_not_fit
}

// Whole phrases (rule 11).

test "type shrinks a little to keep a phrase whole" {
  expect choices("ありがとう", centered_rectangle(140, 190))[0] == "34 ありがとう"
}

test "a phrase that can't stay whole is split, unless the style forbids it" {
  layout = letter("ありがとう", centered_rectangle(70, 90))[0]
  expect layout.columns.size == 2 and layout.split_phrases == 1
  whole = Style { ..usual, may_split_phrases: false }
  expect choices("ありがとう", centered_rectangle(70, 90), whole) fails :does_not_fit
}

test "the first choice keeps its phrases whole if they fit at its size, however tightly" {
  expect choices("どうして/ ちょっと待って", corner_oval(each(82, 83, 84), 227), at_20)
    == ["20 どうして|ちょっと待って"]
}

test "whole phrases that fit tightly come first when they have guides too" {
  expect choices("これが/ 超電磁砲=レールガン の/ 力=ちから よ", corner_oval(120, 183), at_20)[0]
    == "20 これが|超電磁砲の|力よ"
}

test "whole phrases come first even if they suit the balloon less, and later choices may split" {
  expect choices("どうもすみませんでした", corner_rectangle(900, 240), at_20) == [
    "20 どうもすみませんでした",
    "20 どうもすみま|せんでした (1 split)",
    "20 どうもすみ|ませんでした (1 split)",
  ]
}

test "whole phrases come first when only one choice is asked for" {
  style = Style { ..at_20, max_choices: 1 }
  layout = only(letter("どうもすみませんでした", corner_rectangle(900, 240), style))
  expect layout.summary() == "20 どうもすみませんでした" and layout.starts() == [(440, 10)]
}

test "a split phrase may still come first by allowing larger type" {
  expect choices("どうもすみませんでした", corner_rectangle(300, 260))[0]
    == "40 どうもすみま|せんでした (1 split)"
}

// Ranking.

test "the choices break at different phrases" {
  expect choices(speech, centered_oval(310, 410)) == [
    "40 今日は|本当にいい|天気ですね。",
    "40 今日は本当にいい|天気ですね。",
    "40 今日は本当に|いい天気ですね。",
  ]
}

test "asking for fewer choices gives the best of them" {
  one = letter(speech, centered_oval(310, 410), Style { ..usual, max_choices: 1 })
  expect one == letter(speech, centered_oval(310, 410))[..1]
}

test "a wide balloon gets more columns than a tall one" {
  expect letter(speech, centered_oval(510, 310))[0].columns.size == 3
  expect letter(speech, centered_oval(210, 610))[0].columns.size == 2
}

// Centering.

test "each choice is centered, to within half a character" {
  width = each(270, 310, 370, 510)
  for layout in letter(speech, centered_oval(width, each(330, 410, 610))) {
    glyphs = layout.columns.flat_map(column => column.glyphs)
    right = glyphs[0].right()
    left = glyphs[glyphs.size - 1].left
    top = glyphs.map(glyph => glyph.top).min() else panic("no glyphs")
    bottom = glyphs.map(glyph => glyph.bottom()).max() else panic("no glyphs")
    expect (left + right).abs() <= layout.size and (top + bottom).abs() <= layout.size
  }
}

test "guides that keep the margin at the center don't push the text from it" {
  line = "あの 人=ひと が/ お 前=まえ は"
  expect letter(line, corner_leaning_oval(88, 334), at_20)[0].starts() == [(34, 97)]

  layout = letter(line, corner_oval(150, 119), at_20)[0]
  expect layout.summary() == "20 あの人が|お前は"
  expect layout.starts().map(start => start.0) == [82, 48]
}

test "a column stays on the line if its guide keeps the margin there" {
  line = "お 前=まえ は/ ここは 学校=がっこう だ/ ございます"
  layout = letter(line, corner_oval(150, 190), at_20)[0]
  expect layout.summary() == "20 お前は|ここは学校だ|ございます"
  expect layout.starts() == [(99, 40), (65, 40), (31, 40)]
}

test "a guide that's longer than its word doesn't count in centering" {
  layout = letter("志=こころざし だ", corner_oval(200, 300))[0]
  expect layout.summary() == "40 志だ"
  expect layout.columns[0].glyphs.map(glyph => (glyph.left, glyph.top)) == [(80, 95), (80, 165)]
}

test "a later choice that fits at the center is there too" {
  layout = letter(really, corner_leaning_oval(211, 206))[2]
  expect layout.summary() == "22 それ|は本当ですか (1 split)"
  expect layout.starts() == [(113, 43), (76, 43)]
}

// Fonts that lack a character.

// A bitmap font may have a character in only some sizes.
fn letter_with_sky_in(sizes: [Int], balloon: Balloon) -> List<Layout> {
  fit(words_of("青空"), balloon, usual, (text, size, role) => {
    if text == "空" and not sizes.has(size) { none } else { square_font(text, size, role) }
  })
}

test "a size at which the font lacks a character is passed over" {
  expect letter_with_sky_in([20], centered_rectangle(210, 210))[0].summary() == "20 青空"
  expect letter_with_sky_in([38], centered_rectangle(210, 210))[0].summary() == "38 青空"
  expect letter_with_sky_in([22], centered_rectangle(42, 64))[0].summary() == "22 青空"
}

test "if nothing fits, the refusal is the one for the minimum size" {
  expect letter_with_sky_in([], centered_rectangle(210, 210)) fails :missing_glyph("空")
  expect letter_with_sky_in([40], centered_rectangle(40, 60)) fails :missing_glyph("空")
  expect letter_with_sky_in([20], centered_rectangle(40, 59)) fails :does_not_fit
}

// The extremes of each number.

const largest = 2_147_483_647

// Has the most room that coordinates allow, at their right-hand limit.
fn tallest_balloon() -> Balloon {
  Balloon.trace(largest - 50, largest, _ => Room { top: -largest - 1, bottom: largest })
}

test "the largest sizes and gaps don't overflow" {
  style = Style {
    ..Style.usual(largest, largest, 1, 0),
    gap_percent: largest,
    guide_percent: largest,
  }

  glyph_size = GlyphSize { width: 10, height: largest }
  expect fit(
    words_of("あ 空=そら"),
    tallest_balloon(),
    style,
    (_, _, _) => glyph_size,
  ) fails :does_not_fit
  expect fit(
    words_of("あ".repeat(600)),
    tallest_balloon(),
    style,
    (_, _, _) => glyph_size,
  ) fails :does_not_fit
  expect fit(words_of("あい"), tallest_balloon(), style, (_, _, _) => glyph_size)[0].columns.size
    == 1
}

test "a huge word with a huge number of guide characters doesn't overflow" {
  words = [Word { text: "a".repeat(50_000), guide: "b".repeat(50_000) }]
  expect fit(words, tallest_balloon(), Style.usual(20, 20, 1, 0), (_, _, role) => {
    GlyphSize { width: 10, height: if role is :text { largest } else { 1 } }
  }) fails :does_not_fit
}

// The proofs don't rule out an overflow or a bad index, which would end the caller's process.
test "no mix of tiny and huge numbers stops a call, even if the font keeps changing" (seed: u64) {
  var rng = random.new(seed)
  lengths = [0, 1, 2, 7, 30, largest / 2, largest]
  edges = [-largest - 1, -40, 0, 1, 40, largest]
  var refused = 0
  for _ in 0..600 {
    left = [-largest - 1, -20, largest - 60][rng.below(3)]
    var room = Room { top: -largest - 1, bottom: largest }
    balloon = Balloon.trace(left, left + rng.below(61), _ => {
      if rng.below(20) == 0 {
        room = Room { top: edges[rng.below(6)], bottom: edges[rng.below(6)] }
      }

      room
    })

    min_size = lengths[1 + rng.below(6)]
    style = Style {
      ..Style.usual(
        min_size,
        max(min_size, lengths[rng.below(7)]),
        largest / 3,
        lengths[rng.below(7)],
      ),
      guide_percent: lengths[rng.below(7)],
      gap_percent: lengths[rng.below(7)],
      join_limit: rng.below(5),
    }

    words = words_of(["あ/ 空=そら い", "[ABCD]/ 12空=そら !?"][rng.below(2)])
    _ = fit(words, balloon, style, (_, _, _) => {
      GlyphSize { width: lengths[rng.below(rng.below(7) + 1)], height: lengths[rng.below(7)] }
    }) catch refusal {
      expect refusal == :does_not_fit
      refused += 1
    }
  }

  expect 0 < refused < 600
}
