// Lemmas for rule 10.

import /meaning { cuts_a_number, is_digit, is_number, links_digits }
import /script { TaggedCharacter }

// To judge a place, it's enough to look two characters to each side.
pub proof fn neighbors_decide(text: [TaggedCharacter], at: Int) {
  require 0 < at < text.size

  spec characters = text.map(it => it.character.text)
  spec word = text[at].word
  spec has_digits = is_digit(characters, at - 1) and is_digit(characters, at)
  spec has_link_before = links_digits(characters, at - 1) and text[at - 2].word == word
  spec has_link_after = links_digits(characters, at) and text[at + 1].word == word
  claim cuts_a_number(text, at)
    == (text[at - 1].word == word and (has_digits or has_link_before or has_link_after))

  if text[at - 1].word == word {
    // Each case has a short number that spans the place.
    prove if has_digits { is_number(text, at - 1, at + 1) }
    prove if has_link_before { is_number(text, at - 2, at + 1) }
    prove if has_link_after { is_number(text, at - 1, at + 2) }
  }
}
