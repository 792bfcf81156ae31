// Lemmas for rule 7.

import /meaning { continues_run, cuts_a_pair }
import /script { TaggedCharacter }

// The run that has `text[at]` begins at `from`. A character that's in no run is its own beginning.
pub spec fn begins_run(text: [TaggedCharacter], from: Int, at: Int, paired: Str) -> Bool {
  0 <= from <= at
    and not continues_run(text, from, paired)
    and every later in from + 1..=at { continues_run(text, later, paired) }
}

// To judge a place, it's enough to know where its run begins, and to look one character ahead.
pub proof fn beginning_decides(text: [TaggedCharacter], from: Int, at: Int, paired: Str) {
  require begins_run(text, from, at, paired), at < text.size
  claim cuts_a_pair(text, at, paired)
    == (from < at and ((at - from) % 2 == 1 or not continues_run(text, at + 1, paired)))
}
