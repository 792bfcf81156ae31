// The usual lists are spelled out here by kind, and by code point, so that neither a lost character
// nor a look-alike gets by.

import unicode

const usual = Style.usual(10, 20, 1, 0)

const small_hiragana = [
  0x3041, 0x3043, 0x3045, 0x3047, 0x3049, 0x3063, 0x3083, 0x3085, 0x3087, 0x308e, 0x3095, 0x3096,
]

const hiragana_to_katakana = 0x60
const ascii_to_full_width = 0xfee0

fn range_of(first: Int, last: Int) -> List<Int> { List.filled_by(last - first + 1, i => first + i) }

// Those for Ainu, the half-width ones, and the historic ones.
fn other_small_kana() -> List<Int> {
  var kana = range_of(0x31f0, 0x31ff) + range_of(0xff67, 0xff6f) + range_of(0x1b164, 0x1b167)
  kana.extend([0x1b132, 0x1b150, 0x1b151, 0x1b152, 0x1b155])
  kana
}

// Each kind of bracket or quotation mark, as the one that opens and the one that closes.
fn brackets() -> List<(Int, Int)> {
  ascii: List<(Int, Int)> = [(0x28, 0x29), (0x5b, 0x5d), (0x7b, 0x7d)]
  japanese = [0x3008, 0x300a, 0x300c, 0x300e, 0x3010, 0x3014, 0x3016, 0x3018, 0x301a]
  variants = [
    0xff5f, 0xff62, 0xfe17, 0xfe35, 0xfe37, 0xfe39, 0xfe3b, 0xfe3d, 0xfe3f, 0xfe41, 0xfe43, 0xfe47,
  ]
  quotes: List<(Int, Int)> = [(0x2018, 0x2019), (0x201c, 0x201d), (0x301d, 0x301f)]
  ascii
    + ascii.map(((open, close)) => (open + ascii_to_full_width, close + ascii_to_full_width))
    + japanese.map(open => (open, open + 1))
    + variants.map(open => (open, open + 1))
    + quotes
}

fn trailing_punctuation() -> List<Int> {
  ascii_stops = "!,.:;?".chars.map(c => Int(c))
  japanese_stops = [0x3001, 0x3002, 0x30fb, 0xff61, 0xff64, 0xff65]
  doubled_stops = [0x203c, 0x2047, 0x2048, 0x2049]
  long_vowels = [0x301c, 0x30fc, 0xff5e, 0xff70]
  repeats = [0x3005, 0x3035, 0x303b, 0x309d, 0x309e, 0x30fd, 0x30fe]
  spaces = [0x20, 0x3000]
  voicing = [0x3099, 0x309a, 0x309b, 0x309c, 0xff9e, 0xff9f]

  // A second closing quote, the sign for masu and a double hyphen.
  others = [0x301e, 0x303c, 0x30a0]

  var codes = ascii_stops + ascii_stops.map(stop => stop + ascii_to_full_width)
  codes.extend(japanese_stops)
  codes.extend(doubled_stops)
  codes.extend(long_vowels)
  codes.extend(repeats)
  codes.extend(spaces)
  codes.extend(voicing)
  codes.extend(others)
  codes.extend(range_of(0xfe10, 0xfe16))  // The stops' vertical forms.
  codes
}

// Tries every code point of the first two planes.
fn code_points_where(is_wanted: fn(Str) -> Bool) -> List<Int> {
  var found = List<Int>()
  for code in 0..0x2_0000 {
    if Char.of(u32(code)) is some(c) and is_wanted("{c}") { found.push(code) }
  }

  found
}

test "usually, just small kana, closing brackets and trailing punctuation may not begin a column" {
  small_kana = small_hiragana.flat_map(kana => [kana, kana + hiragana_to_katakana])
  wanted = small_kana + other_small_kana() + brackets().map(pair => pair.1) + trailing_punctuation()
  expect code_points_where(character => not usual.may_begin_with(character)) == wanted.sorted()
}

test "usually, just opening brackets may not end a column" {
  expect code_points_where(character => not usual.may_end_with(character))
    == brackets().map(pair => pair.0).sorted()
}

test "usually, just ellipses, long dashes and their vertical forms go in pairs" {
  expect usual.paired.chars.map(c => Int(c)).sorted()
    == [0x2014, 0x2015, 0x2025, 0x2026, 0x2500, 0xfe19, 0xfe30, 0xfe31]
}

// Unicode's blocks of kana, of Japanese punctuation, and of their vertical and half-width forms.
const japanese_blocks = [
  (0x3000, 0x3100),
  (0x31f0, 0x3200),
  (0xfe10, 0xfe20),
  (0xfe30, 0xfe50),
  (0xff00, 0xfff0),
  (0x1b130, 0x1b170),
]

fn japanese_characters() -> List<Char> {
  japanese_blocks
    .flat_map(((from, to)) => range_of(from, to - 1))
    .filter_map(code => Char.of(u32(code)))
}

test "the usual lists have each Japanese character that Unicode calls a bracket" {
  for c in japanese_characters() {
    kind = unicode.category(c).label
    if kind == "Ps" { expect not usual.may_end_with("{c}") }
    if kind == "Pe" { expect not usual.may_begin_with("{c}") }
  }
}

test "a half-width, full-width or vertical form is forbidden wherever its ordinary form is" {
  for c in japanese_characters() {
    ordinary = unicode.nfkc("{c}")
    if ordinary.char_count() > 1 { continue }
    expect usual.may_begin_with(ordinary) or not usual.may_begin_with("{c}")
    expect usual.may_end_with(ordinary) or not usual.may_end_with("{c}")
  }
}

test "the usual style has the caller's sizes and margin, half-size guides and three choices" {
  style = Style.usual(11, 23, 3, 5)
  expect (style.min_size, style.max_size, style.size_step, style.margin) == (11, 23, 3, 5)
  expect style.guide_percent == 50 and style.max_choices == 3 and style.may_split_phrases
  expect not style.exempts_dialogue_ends and style.join_limit == 0
}
