// What the tests share.

import ./balloon { Balloon, Room }
import ./galley { Galley, GlyphSize, Role, set_galley }
import ./script { Word, cut_into_pieces }
import ./style { Style }

// Reads words such as "今日=きょう は/ [OK] だ", where = gives a guide, / marks a phrase break, //
// forces a break and brackets mark a row.
pub fn words_of(marked: Str) -> List<Word> {
  var words = List<Word>()
  for part in marked.words() {
    unforced = part.trim_suffix("//")
    (text, guide) = unforced.trim_suffix("/").cut('=')
    row = text.strip_prefix("[")?.strip_suffix("]")
    words.push(Word {
      text: row else text,
      guide: guide else "",
      ends_phrase: unforced.ends_with("/"),
      is_row: row is not none,
      ends_column: part.ends_with("//"),
    })
  }

  words
}

// A font of square glyphs, in which ASCII is half as wide and there's no snowman.
pub fn square_font(text: Str, size: Int, _role: Role) -> GlyphSize? {
  if text == "☃" { return none }
  GlyphSize { width: if text.is_ascii() { size / 2 } else { size }, height: size }
}

pub fn galley_of(marked: Str, size: Int = 20) -> Galley {
  style = Style.usual(1, 100, 1, 0)
  set_galley(cut_into_pieces(words_of(marked), style), size, style, square_font)
}

// These balloons are centered on the origin.
pub fn box(width: Int, height: Int) -> Balloon {
  Balloon.trace(-width / 2, width - width / 2, _ => Room {
    top: -height / 2,
    bottom: height - height / 2,
  })
}

pub fn oval(width: Int, height: Int) -> Balloon {
  Balloon.trace(-width / 2, width / 2, x => {
    across = F64(2 * x + 1) / F64(width)
    reach = (F64(height / 2) * (1.0 - across * across).sqrt()).to_int()
      else panic("x is outside the oval")
    Room { top: -reach, bottom: reach }
  })
}
