# Notes

## Rules that must always hold
Comments in the code refer to these by number.

1. **Every character appears once, in order:** down each column, the columns from right to left, and none on top of another.
2. **Nothing enters the balloon's margin,** neither a character nor a guide. The margin is square: a glyph's box, grown by the margin on all four sides, is inside the outline. So a slanted edge gets up to 1.4 times the margin.
3. **No column begins or ends with a character that the publisher forbids there.** Dialogue that opens or closes with one, as "！？" does, is refused with a reason of its own, unless the style exempts the dialogue's ends. The exemption lets the dialogue's first character begin a column and its last end one, and does nothing else.
4. **A guide stays beside its word:** whole, on the right of all of it, centered on it, and never level with another word. A word that has a guide is never split, and the shorter of the two is spread out to match the longer.
5. **Type is never smaller than the minimum size.** Text that would need a smaller size is refused.
6. **Text that fits at the minimum size isn't refused.** It *fits* if, at some whole-unit position, it can be cut into columns like these that keep the margin. Text that would fit only by breaking another rule, such as by cutting a pair or ignoring a forced break, doesn't fit.
   - A column ends wherever rule 9 says, and may end anywhere else that rules 3, 4, 7, 8 and 10 allow. If the style doesn't let phrases be split, it may end only at a phrase break.
   - A column is a rectangle as wide as the dialogue's widest glyph. Level with each word that has a guide, and only there, it's wider by the dialogue's widest guide. Such a word is as tall as the longer of itself and its guide.
   - Columns are evenly spaced, by the dialogue's widest glyph, plus its widest guide, plus the style's gap.
   - A column needs at least a unit of height, and so does the room for its guides.
7. **No column ends inside a run, except between two whole pairs.** A run is two or more neighbors that are the same character from the style's `paired` list: "……" is one, and "…―" isn't.
   - Its pairs are counted from its start. So a run of two or three stays whole, and one of four or five may be cut only after its second character. A run may begin or end a column.
   - It carries on across Words, with guides or without, and across a forced break. The guides aren't part of it.
8. **A row stays whole in one cell, reads from left to right, and is never wider than the type size.** A row is up to four characters that are set side by side.
   - A Word that's marked as a row is one, whatever its characters and the join limit are, even if it has only one character. An empty one is like any empty Word, and one of more than four characters is refused.
   - In any other Word, an unbroken stretch of digits (0–9, ０–９), or of exclamation and question marks (! ? ！ ？), is a row if it has at least two characters and no more than the style's join limit. A longer one stays stacked, all of it, and so do the digits of a number that has a link (rule 10). Half-width and full-width characters mix, but the two kinds of stretch never join, and a stretch stops at the end of its Word.
   - No other row forms, and none does in a guide.
   - A row's characters are measured in their horizontal forms, at the type size. One that the font lacks is a missing glyph, and the row isn't stacked instead.
   - Its boxes touch. Its cell is as tall as the tallest, and each is centered down it, rounding toward the top.
   - A row that's wider than the type size is squeezed to exactly that width, and keeps its height. From the row's left, each box then ends at the type size × the measured widths up to and including its own ÷ their total, rounded down. A narrower row is never stretched.
   - A row counts as one glyph, of its final width and height, in centering on its column, spacing the columns, spreading a word against its guide, and deciding what fits. Rules 3 and 7 go by its characters, so "!?" can't begin a column.
9. **In every choice, a column ends at each forced break.** What follows the Word that has one begins the next column. Any Word can have one, even a row or a word with a guide.
   - It never makes an empty column. One before the dialogue's first character, or after its last, does nothing. On an empty Word it falls after the character before, and several at one place count as one.
   - It's a phrase break, whether or not one is marked there. So it isn't a split phrase, and it works when phrases may not be split.
   - One that goes against rule 3 or 7 gets the dialogue refused in any balloon, since it may not overrule the publisher. With the usual lists, that includes `そんな…// …うそ`, `………// ………` and a column that's indented with a space. The refusal names the Word that has the character before the first such break.
10. **No column ends inside a number,** whatever the style's lists are. A number is an unbroken stretch of digits and links within one Word: "10000", "3.14", "1,000".
    - A link is a single point or comma (. , ． ，) with a digit right on each side. So "12." and "12..34" have none.
    - A letterer can break a long number by making it two Words.
11. **The first choice splits a phrase only if the dialogue doesn't fit at that choice's size with its phrases whole.** Where that keeps a split from coming first, the best layout with whole phrases at that size comes before it, even if it's off center or suits the balloon less. Later choices may split a phrase, and a split may come first by allowing larger type.

## Other rules that a user would notice
- A character is a grapheme cluster within one Word, so a voicing mark has to be in the same Word as its kana. Spaces are characters like any other. There's no hanging punctuation.
- Rules 3, 7, 8 and 10 know a character by its first code point, with no normalizing.
- The usual forbidden lists include half-width and vertical forms. They leave ellipses, dashes and signs such as ％ and ￥ to the publisher. The usual characters that go in pairs are … ‥ ― — ─ ︙ ︰ ︱.
- A phrase break that's marked where no column may end is ignored.
- In ranking, a split phrase costs as much as a far smaller size.
- Choices differ in where they break. One that's much worse than the first is left out, so there may be fewer than were asked for.
- A column's guides stay in one line, beside room for the dialogue's widest glyph. So the guide of a narrow word, such as a half-width "SOS", may be nearer the column before than its own word.
- Columns hang from one line, and one leaves that line only if it wouldn't fit there.
- Text is centered on the balloon's area, so a tail hardly moves it. Down the balloon, its center is taken as halfway between those of its box and its ink. Guides don't count in centering, across or down, even where one is longer than its word.
- A size at which the font lacks a character is passed over. The dialogue is refused for that only if it's the minimum size, and the search found no layout at a larger one.
- If dialogue has several faults, the refusal names the first Word that's too long for a row, or has a guide and no text. A forbidden opening or closing comes next, and then a forbidden forced break.
