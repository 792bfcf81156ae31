# Reviews

## 2027-01-07, after forced breaks (33ca457)

The style is the usual one, with sizes from 20 to 40 in steps of 2 and a margin of 10, and the font is `letter`'s, unless a case says otherwise.

### Bugs
1. **A long guide pushes the text off center.**
   - Input: `letter oval 200 300 out.svg 志=こころざし だ`.
   - Right answer: the two characters are centered on y = 150, the balloon's center. NOTES.md says "Guides don't count in centering", and there's room to spare.
   - What it did: 志 is at 110 to 150 and だ at 180 to 220, so both their box and their ink are centered on 165. That's 15 too low, at size 40. It's the span with the guide, 80 to 220, that's centered on 150. In a rectangle of that size, `俺 の 志=こころざし` runs from 60 to 210, which is too high.
2. **Dialogue is refused for a missing glyph, though a larger size fits.**
   - Input: `空=そら` in a rectangle of 53 x 60, with a font that has no guides smaller than 11, as a bitmap font may not.
   - Right answer: a layout at size 22. NOTES.md says that dialogue is refused for a missing character "only if it's the minimum size, and no larger one fits", and lettering.h says the same. With `min_size` 22, the same call does letter it, with 空 at (10, 19).
   - What it did: refused it as `missing_glyph`. With that font, it also refused 195 of 9,395 random guided dialogues in ovals that a `min_size` of 22 letters, such as `今日=きょう は/ あ` in 61 x 247.

### For the owner to decide
README.md or NOTES.md names each of these gaps. I tried them, and they could hurt a letterer.
1. **Every choice may split a phrase, though whole phrases fit at the same size.** `letter oval 83 227 out.svg どうして/ ちょっと待って` offers only `どうしてちょっ | と待って`, at size 20. At a width of 82 or 84, or at 83 if phrases may not be split, it gives `どうして | ちょっと待って` at size 20. Asking for 100 choices doesn't find that. In 51 of 17,309 random jobs, the first choice split a phrase where ruling splits out gave type at least as large. README.md says that the search is a heuristic. Is that good enough here?
2. **A forced break between two ellipses is refused in any balloon.** `そんな…// …うそ` and `………// ………` get `forbidden_break`, and so does a column that's indented with a full-width space. Scripts could well have these. This is the open question in NOTES.md.
3. **One long phrase among many short ones is slow.** 500 unmarked characters and then 40 phrases of one character took 166 s in an oval of 3000 x 1500, or 36 s with forced breaks for the marks. The 500 alone took 0.1 s in 2000 x 1500. A phrase of 200 and then 40 of three took 5 s in 1500 x 750. No random dialogue of up to 100 characters took over 0.2 s.
4. **Text that doesn't fit at the minimum size may be lettered at a larger one,** where SPEC.md says to refuse it. Take two rectangles of 40 x 44, 5 apart, and no margin. `あ// い` is refused if 20 is the only size, and otherwise is lettered at 38.
5. **One guide widens every gap.** `あ// い// 空=そら` is refused in a rectangle of 107 x 200, though uneven columns would need a width of only 98.
6. **A narrow word's guide may be nearer the column before.** In `はい// SOS=エスオーエス` at size 40, the guide is 10 from SOS and 8 from はい.

### Tried, with nothing else found
All of this was through the release for C.
- 45,000 random jobs, against a model written for this review. They mixed forced breaks, rows, pairs, guides, empty Words, both switches, uneven fonts and ragged balloons. It compared each refusal and its reason, and each choice's breaks, margin and count of split phrases.
- Changing one argument: the balloon by a unit, the sizes, `may_split_phrases`, and `max_choices` from 1 to 2^63 - 1.
- Voicing marks, variation selectors, half-width kana, emoji, flags, controls, bad UTF-8, and text that looks like XML or like `letter`'s marks.
- About 35,000 timed jobs that close in on a tight fit, in pixels and micrometers, and refusals of 100,000 characters.
- Four threads that share a balloon and a style, and README.md's examples, two of them under valgrind.

## 2027-01-07, a second look (38e69f0)

The code is as it was, so the findings above still stand. The style and the font are the same too. I saw both bugs only in fairly tight balloons, and neither breaks a proved rule.

### Bugs
1. **A column that has a guide leaves the line, though the outline isn't in its way.**
   - Input: `letter oval 150 190 out.svg お 前=まえ は/ ここは 学校=がっこう だ/ ございます`.
   - Right answer: all three columns begin at y = 40. NOTES.md says "Columns hang from one line, and one leaves that line only if the outline is in its way". Raised to 40, お前は and its guide keep the whole margin.
   - What it did: in the only choice, at size 20, the other two columns begin at 40 and お前は at 56. That's most of a character, so it reads as an indent. Of 70,760 random first choices, 7,300 had uneven tops. In 176 of those, all with guides, a column had left the line needlessly.
2. **Text with guides is off center, though the same layout fits at the center.** Unlike the first review's bug 1, no guide here is longer than its word.
   - Input: `letter leaning 88 334 out.svg あの 人=ひと が/ お 前=まえ は`, and the same words in `oval 150 119`.
   - Right answer: the characters are centered on y = 167 in the first, and on x = 75 in the second. NOTES.md says that text is centered on the balloon's area, and that "Guides don't count in centering". Slid there, every character and guide keeps the whole margin.
   - What it did: at size 20, the first runs down from 81 to 221, which is 16 too high. The second's first choice runs across from 38 to 92, which is 10 too far left. In 260 of 27,857 random first choices, the text was 3 or more to one side and could have been slid to the center. All but two of them had guides.

### For the owner to decide
1. **Dialogue with a guide is refused, though every glyph would keep the margin.** This is the one that's likeliest to hurt. `letter oval 70 220 out.svg それは 本当=ほんとう ですか` "doesn't fit", and so it goes up to a height of 257. Yet one centered column at size 20 fits in 220, with そ at (25, 30) and ほ at (45, 90). README.md's "fits" makes a column wider along its whole length if it has any guide, so I didn't count this as a bug. But SPEC.md and NOTES.md have no such rule, and NOTES.md says that "fits" means under its own rules. Should a guide need room only where it is?
2. **The first choice may cut a number in two.** `letter oval 140 140 out.svg 10000円だ` gives `1000 | 0円だ` first, and `10000 | 円だ` only third. `3.14だ` in an oval of 120 x 110 gives only `3.1 | 4だ` and `3. | 14だ`. NOTES.md lets a column end at any unmarked place, but a reader could take these for other numbers.
3. **A wide balloon splits a phrase that has room to stay whole.** `letter oval 900 450 out.svg どうもすみませんでした` gives `どうもすみま | せんでした` first, and all three choices are split, at size 40. It fits whole at 38. NOTES.md says that a split "costs as much as a far smaller size". This was rare in random jobs, and I saw it only in balloons at least twice as wide as they're tall.
4. **One bad string frees the earlier results.** README.md's example keeps the balloon, the style and the layouts in one heap, and says that a bad argument "stops the call". If a tool letters a page that way, one Word that isn't UTF-8 frees all of them, and drawing an earlier layout then reads freed memory, as valgrind showed. Only lettering_rt.h warns of this. Should README.md?
5. **The page's origin can change the answer.** `何=なに を` in an oval of 83 x 322 is first offered at size 38. With the same outline moved to (-83, -322), it's 30. Moving to negative coordinates changed the first choice's size or breaks in about 3% of random jobs, and moving to large positive ones in none. README.md calls the search a heuristic.

### Tried, with nothing else found
All of this was through the release for C.
- 10,000 random jobs, changing what shouldn't matter: moving the balloon to each end of the coordinates' range, tracing empty slices around it, giving each unguided character a Word of its own, widening the range of sizes, and asking for one choice. No refusal changed, and only gap 5 changed a choice. A unit ten times finer changed no refusal in 2,000 jobs, and changed 6% of the first choices.
- Times for up to 370 characters closing in on a tight fit, for balloons over a million units wide, for a step of one micrometer, for roomy balloons and for 100 choices. The slowest took 1.1 s.
- Under valgrind: README.md's way to replace the style's lists with no heap, freeing the Words before reading a result or a refusal, null empty text, calling `fit` from inside `measure` and having that call stop, a room that's out of range, and about 600 limits on the heap. There was no leak and no bad access.
