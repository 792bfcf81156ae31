# Reviews

## 2027-01-07, after forced breaks (33ca457)

The style is the usual one, with sizes from 20 to 40 in steps of 2 and a margin of 10, and the font is `letter`'s, unless a case says otherwise.

### Bugs
1. **A long guide pushes the text off center.**
   - Input: `letter oval 200 300 out.svg 志=こころざし だ`.
   - Right answer: the two characters are centered on y = 150, the balloon's center. NOTES.md says "Guides don't count in centering", and there's room to spare.
   - What it did: 志 is at 110 to 150 and だ at 180 to 220, so both their box and their ink are centered on 165. That's 15 too low, at size 40. It's the span with the guide, 80 to 220, that's centered on 150. In a rectangle of that size, `俺 の 志=こころざし` runs from 60 to 210, which is too high.
2. **Dialogue is refused for a missing glyph, though a larger size fits.**
   - Input: `空=そら` in a rectangle of 53 x 60, with a font that has no guides smaller than 11, as a bitmap font may not.
   - Right answer: a layout at size 22. NOTES.md says that dialogue is refused for a missing character "only if it's the minimum size, and no larger one fits", and lettering.h says the same. With `min_size` 22, the same call does letter it, with 空 at (10, 19).
   - What it did: refused it as `missing_glyph`. With that font, it also refused 195 of 9,395 random guided dialogues in ovals that a `min_size` of 22 letters, such as `今日=きょう は/ あ` in 61 x 247.

### For the owner to decide
README.md or NOTES.md names each of these gaps. I tried them, and they could hurt a letterer.
1. **Every choice may split a phrase, though whole phrases fit at the same size.** `letter oval 83 227 out.svg どうして/ ちょっと待って` offers only `どうしてちょっ | と待って`, at size 20. At a width of 82 or 84, or at 83 if phrases may not be split, it gives `どうして | ちょっと待って` at size 20. Asking for 100 choices doesn't find that. In 51 of 17,309 random jobs, the first choice split a phrase where ruling splits out gave type at least as large. README.md says that the search is a heuristic. Is that good enough here?
2. **A forced break between two ellipses is refused in any balloon.** `そんな…// …うそ` and `………// ………` get `forbidden_break`, and so does a column that's indented with a full-width space. Scripts could well have these. This is the open question in NOTES.md.
3. **One long phrase among many short ones is slow.** 500 unmarked characters and then 40 phrases of one character took 166 s in an oval of 3000 x 1500, or 36 s with forced breaks for the marks. The 500 alone took 0.1 s in 2000 x 1500. A phrase of 200 and then 40 of three took 5 s in 1500 x 750. No random dialogue of up to 100 characters took over 0.2 s.
4. **Text that doesn't fit at the minimum size may be lettered at a larger one,** where SPEC.md says to refuse it. Take two rectangles of 40 x 44, 5 apart, and no margin. `あ// い` is refused if 20 is the only size, and otherwise is lettered at 38.
5. **One guide widens every gap.** `あ// い// 空=そら` is refused in a rectangle of 107 x 200, though uneven columns would need a width of only 98.
6. **A narrow word's guide may be nearer the column before.** In `はい// SOS=エスオーエス` at size 40, the guide is 10 from SOS and 8 from はい.

### Tried, with nothing else found
All of this was through the release for C.
- 45,000 random jobs, against a model written for this review. They mixed forced breaks, rows, pairs, guides, empty Words, both switches, uneven fonts and ragged balloons. It compared each refusal and its reason, and each choice's breaks, margin and count of split phrases.
- Changing one argument: the balloon by a unit, the sizes, `may_split_phrases`, and `max_choices` from 1 to 2^63 - 1.
- Voicing marks, variation selectors, half-width kana, emoji, flags, controls, bad UTF-8, and text that looks like XML or like `letter`'s marks.
- About 35,000 timed jobs that close in on a tight fit, in pixels and micrometers, and refusals of 100,000 characters.
- Four threads that share a balloon and a style, and README.md's examples, two of them under valgrind.
