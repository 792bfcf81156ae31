# Notes

## Open questions
- **May a column end where no phrase break is marked?** The spec doesn't say. It may, but that costs as much as a far smaller size, and each layout says how often it happened. `may_split_phrases = false` rules it out.
- **What if the dialogue itself begins or ends with a forbidden character,** as a balloon that holds only "！？" does? The spec makes no exception, so it's refused, with a reason of its own. The tool can pass a shorter list for that balloon.

## Rules that must always hold
1. **Every character appears once, in order:** down each column, the columns from right to left, and none on top of another.
2. **Nothing enters the balloon's margin,** neither a character nor a guide.
3. **No column begins or ends with a character that the publisher forbids there.**
4. **A guide stays beside its word:** whole, on its right, centered on it, and never level with another word.
5. **Type is never smaller than the minimum size.** Text that won't fit at that size is refused.
6. **Text that fits at the minimum size isn't refused.**

## Other rules that a user would notice
- The margin is square: a glyph's box, grown by the margin on all four sides, is inside the outline. So a slanted edge gets up to 1.4 times the margin.
- A character is a grapheme cluster within one Word, so a voicing mark has to be in the same Word as its kana. It is matched against the forbidden lists by its first code point. Spaces are characters like any other. There's no hanging punctuation, and no horizontal run inside a column.
- A phrase mark at a forbidden place is ignored. A mark allows a break, and never forces one.
- A word that has a guide is never split. The shorter of the two is spread out to match the longer, so a guide never overhangs a neighbor.
- Columns are evenly spaced, by the widest glyph plus the gap. If the dialogue has any guide, every gap also has room for the widest one.
- Columns hang from one line, and one leaves that line only if the outline is in its way.
- Text is centered on the balloon's area, so a tail hardly moves it. Down the balloon, its center is taken as halfway between those of its box and its ink. Guides don't count in centering.
- Choices differ in where they break. One that's much worse than the best is left out, so there may be fewer than were asked for.
- A size at which the font lacks a character is passed over. The dialogue is refused for that only if it's the minimum size, and no larger one fits.
- "Fits" means under these rules, at some whole-unit position. If an odd font or outline lets text fit only at a size above the minimum, that layout may be returned.
