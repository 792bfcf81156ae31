# Notes

## Rules that must always hold
1. **Every character appears once, in order:** down each column, from left to right in a row, the columns from right to left, and none on top of another.
2. **Nothing enters the balloon's margin,** neither a character nor a guide.
3. **No column begins or ends with a character that the publisher forbids there,** apart from the dialogue's own first and last when the publisher has exempted them.
4. **A guide stays beside its word:** whole, on the right of all of it, rows included, centered on it, and never level with another word.
5. **Type is never smaller than the minimum size.** Text that would need a smaller size is refused.
6. **Text that fits at the minimum size, with its rows and its forced breaks, isn't refused.** A column needs room for guides only level with its words that have one. Such a word is as tall as the longer of itself and its guide, and the room is as wide as the dialogue's widest guide.
7. **No column ends inside a run, except between two whole pairs.** A run is two or more neighbors that are the same character from the style's `paired` list, such as "……", and its pairs are counted from its start.
8. **A row stays whole in one cell, reads from left to right, and is never wider than the type size.** A row is up to four characters that are set side by side. Rows form in just these places:
   - A Word that the tool marks is one row, whatever its characters are.
   - In any other Word, an unbroken stretch of digits (0–9, ０–９), or of marks (! ? ！ ？), is a row if it has at least two characters and no more than the style's join limit. A longer one stays stacked, all of it.
   - Digits and marks never join each other, and a stretch stops at the end of its Word.
   - Digits stay stacked if a point or comma (. , ． ，) links them to another digit in the Word, as in "3.14".
   - A guide's own characters never form a row.
9. **In every choice, a column ends at each forced break.** The tool marks a Word with one, and what follows that Word begins the next column. It never makes an empty column:
   - One before the dialogue's first character, or after its last, does nothing.
   - On an empty Word it falls after the character before, and several at one place count as one.
10. **No column ends inside a number,** whatever the style's lists are. A number is an unbroken stretch of digits within one Word, with any point or comma that links two of them, as rule 8 has it: "10000", "3.14", "1,000".
11. **The first choice splits a phrase only if the dialogue doesn't fit at that choice's size with its phrases whole.** Later choices may split one, and a split may come first by allowing larger type.

## Other rules that a user would notice
- The margin is square: a glyph's box, grown by the margin on all four sides, is inside the outline. So a slanted edge gets up to 1.4 times the margin.
- A character is a grapheme cluster within one Word, so a voicing mark has to be in the same Word as its kana. It is matched against the style's lists, and against its neighbors in a run, by its first code point, with no normalizing, and each code point in a list counts by itself. Spaces are characters like any other. There's no hanging punctuation.
- The usual forbidden lists include half-width and vertical forms. They leave ellipses, dashes and signs such as ％ and ￥ to the publisher.
- The usual characters that go in pairs are … ‥ ― — ─ ︙ ︰ ︱. A run carries on across Words, with guides or without, and the guides aren't part of it. Different characters, as in "…―", aren't a run.
- A run of two or three stays whole, and one of four or five may be cut only after its second character. Dialogue that would fit only by cutting a pair is refused as not fitting. Going in pairs never stops a run from beginning or ending a column.
- Dialogue that would fit only by cutting a number is refused as not fitting. A number stops at the end of its Word, so a letterer can break a long one by making it two Words.
- A phrase mark at a forbidden place, or where it would cut a pair, is ignored. A phrase mark allows a break, and never forces one.
- A forced break counts as a marked phrase break, with or without a phrase mark there. So it isn't a split phrase, and it works when phrases may not be split. A Word that has a guide, or is a row, can have one.
- Dialogue that doesn't fit with its forced breaks is refused as not fitting, even if it would fit without them.
- A forced break at a forbidden place, or where it would cut a pair, gets the dialogue refused in any balloon, even if its ends are exempt, since it may not overrule the publisher. A run is still counted from its start, across the break. The refusal names the Word that has the character before the first such break. A fault in a Word, or a forbidden opening or closing, is reported ahead of it.
- A column may end where no phrase break is marked, unless the style rules that out. It costs as much as a far smaller size, and each layout says how often it happened.
- Where rule 11 keeps a split phrase from coming first, the best layout with whole phrases at that size comes before it, even if it's off center or suits the balloon less.
- Dialogue that opens or closes with a forbidden character, as "！？" does, is refused with a reason of its own, unless the style exempts the dialogue's ends. The usual style doesn't.
- The exemption lets the dialogue's first character begin a column, and its last end one. Every break between two columns still obeys all the lists, and dialogue that needs no exemption gets the same answer either way.
- The join limit is from 0 to 4, and is 0 in the usual style. Anything else is a bad argument. It has no effect on a marked Word.
- A marked Word of more than four characters is refused, with a reason of its own that says which Word. If several Words are too long or have a guide and no text, the first is named. A marked Word of one character is a row of one, and an empty one is like any empty Word.
- Digits, marks, points and commas are matched as the style's lists are, and half-width and full-width ones mix. A link is a single point or comma with a digit right on each side, so "12." and "12..34" still make rows.
- A row's characters are measured in their horizontal forms, at the type size. One that the font lacks is a missing glyph, and the row isn't stacked instead.
- A row's boxes touch. Its cell is as tall as the tallest, and each is centered down it, rounding toward the top.
- A row that's wider than the type size is squeezed to exactly that width, and keeps its height. From the row's left, each box then ends at the type size × the measured widths up to and including its own ÷ their total, rounded down. A narrower row is never stretched.
- A row counts as one glyph, of its final width and height, in centering on its column, spacing the columns, spreading a word against its guide, and deciding what fits. The forbidden lists, the pairs and the exemption still go by characters, so "!?" can't begin a column.
- A word that has a guide is never split. The shorter of the two is spread out to match the longer, so a guide never overhangs a neighbor.
- Columns are evenly spaced, by the widest glyph plus the gap. If the dialogue has any guide, every gap also has room for the widest one. That holds even where uneven columns would avoid a refusal, and at the waist of a double balloon, so letter each half of one by itself.
- A column's guides stay in one line, beside room for the dialogue's widest glyph. So the guide of a narrow word, such as a half-width "SOS", may be nearer the column before than its own word.
- Columns hang from one line, and one leaves that line only if it wouldn't fit there.
- Text is centered on the balloon's area, so a tail hardly moves it. Down the balloon, its center is taken as halfway between those of its box and its ink. Guides don't count in centering, across or down, even where one is longer than its word.
- Choices differ in where they break. One that's much worse than the best is left out, so there may be fewer than were asked for.
- Text that fits only at a size above the minimum is lettered, if the search finds that layout. It can happen when wider spacing carries the columns over a balloon's narrow waist.
- A size at which the font lacks a character is passed over. The dialogue is refused for that only if it's the minimum size, and the search found no layout at a larger one. It may miss a tight fit there.
- "Fits" means under these rules, at some whole-unit position.
