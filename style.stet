// The publisher's house style.

import ./balloon { Length }

pub type TypeSize = Int where 1 <= it <= 2_147_483_647
pub type Percent = Int where 0 <= it <= 2_147_483_647

pub data Style {
  // The sizes that are tried go down from `max_size` by `size_step`, and end with `min_size`.
  min_size: TypeSize,
  max_size: TypeSize,
  size_step: TypeSize,

  // How far every glyph stays from the outline, across and down.
  margin: Length,

  // The size of the guides, as a percentage of the type size.
  guide_percent: Percent = 50,

  // The space between columns, on top of what the guides take, as a percentage of the type size.
  gap_percent: Percent = 20,

  // The characters that may not begin a column, and those that may not end one.
  never_first: Text = usual_never_first,
  never_last: Text = usual_never_last,

  // Whether a column may end where no phrase break is marked.
  may_split_phrases: Bool = true,

  // The most layouts to return.
  max_choices: Count = 3,

  // The characters that go in pairs, as in "……". A column may end inside a run of one of them only
  // between two whole pairs.
  paired: Text = usual_paired,

  // Whether the dialogue may open with a character from `never_first`, as "！？" does, and close
  // with one from `never_last`. Every break between two columns still obeys the lists.
  exempts_dialogue_ends: Bool = false,

  // A stretch of digits, or of "!" and "?", becomes a row if it has from two to this many
  // characters. Digits that are linked to another by a point or a comma, as in "3.14", never do.
  join_limit: JoinLimit = 0,
} where min_size <= max_size

pub type Count = Int where it >= 1
pub type JoinLimit = Int where 0 <= it <= 4

// Ellipses and dashes aren't here, since dialogue often opens with them.
const usual_never_first =
  "、。，．・：；？！‼⁇⁈⁉）〕］\u{ff5d}〉》」』】〙〗\u{301f}’”ー〜～ゝゞヽヾ々〻"
    + "ぁぃぅぇぉっゃゅょゎゕゖァィゥェォッャュョヮヵヶ,.:;?!)]\} \u{3000}"
    + "゛゜\u{3099}\u{309a}゠〵〼〛\u{301e}｠ㇰㇱㇲㇳㇴㇵㇶㇷㇸㇹㇺㇻㇼㇽㇾㇿ𛄲𛅐𛅑𛅒𛅕𛅤𛅥𛅦𛅧"
    + "｡､･｣ｰｧｨｩｪｫｬｭｮｯ\u{ff9e}\u{ff9f}"      // Half-width forms.
    + "︐︑︒︓︔︕︖︘︶︸︺︼︾﹀﹂﹄﹈"  // Vertical forms.

const usual_never_last = "（〔［\u{ff5b}〈《「『【〘〖\u{301d}‘“([\{〚｟｢" + "︗︵︷︹︻︽︿﹁﹃﹇"

const usual_paired = "…‥―—─" + "︙︰︱"

// Returns a style for the caller to adjust. It has half-size guides, forbids what Japanese
// publishers usually do, and asks for three choices.
export fn Style.usual(
  min_size: TypeSize,
  max_size: TypeSize,
  size_step: TypeSize,
  margin: Length,
) -> Style {
  require min_size <= max_size, "the minimum size is larger than the maximum"

  Style { min_size, max_size, size_step, margin }
}

pub fn Style.may_begin_with(self, character: Str) -> Bool { not is_listed(character, @never_first) }

pub fn Style.may_end_with(self, character: Str) -> Bool { not is_listed(character, @never_last) }

// Whether two neighbors in the dialogue are part of one run, as rule 7 has it.
pub fn Style.pairs_up(self, before: Str, after: Str) -> Bool {
  before.chars.first() == after.chars.first() and is_listed(after, @paired)
}

// A character is known by its first code point, so a variation selector doesn't disguise it.
fn is_listed(character: Str, list: Str) -> Bool {
  character.chars.first() is some(base) and list.chars.any(listed => listed == base)
}
