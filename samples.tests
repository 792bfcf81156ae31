// What the tests share.

import ./script { Word }

// Reads words such as "今日=きょう は/ 晴れ", where = gives a guide and / marks a phrase break.
pub fn words_of(marked: Str) -> List<Word> {
  var words = List<Word>()
  for part in marked.words() {
    (text, guide) = part.trim_suffix("/").cut('=')
    words.push(Word { text, guide: guide else "", ends_phrase: part.ends_with("/") })
  }

  words
}
