# Notes

## Open questions
- **May a column end where no phrase break is marked?** The spec doesn't say. It may, but that costs as much as a far smaller size, and each layout says how often it happened. `may_split_phrases = false` rules it out.
- **What if the dialogue itself begins or ends with a forbidden character,** as a balloon that holds only "！？" does? The spec makes no exception, so it's refused, with a reason of its own. The tool can pass a shorter list for that balloon.

## Rules that must always hold
1. **Every character appears once, in order:** down each column, the columns from right to left, and none on top of another.
2. **Nothing enters the balloon's margin,** neither a character nor a guide.
3. **No column begins or ends with a character that the publisher forbids there.**
4. **A guide stays beside its word:** whole, on its right, centered on it, and never level with another word.
5. **Type is never smaller than the minimum size.** Text that won't fit at that size is refused.
6. **Text that fits at the minimum size isn't refused.**
