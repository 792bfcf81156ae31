// What the tests share.

import ./balloon { Balloon, Room }
import ./galley { Galley }
import ./glyph { GlyphSize, Role }
import ./script { Word, cut_into_pieces }
import ./setting { set_galley }
import ./style { Style }

// Reads words such as "今日=きょう は/ [OK] だ", where = gives a guide, / marks a phrase break, //
// forces a break and brackets mark a row.
pub fn words_of(dialogue: Str) -> List<Word> {
  var words = List<Word>()
  for part in dialogue.words() {
    unforced = part.trim_suffix("//")
    (text, guide) = unforced.trim_suffix("/").cut('=')
    row = text.strip_prefix("[")?.strip_suffix("]")
    words.push(Word {
      text: row else text,
      guide: guide else "",
      ends_phrase: unforced.ends_with("/"),
      is_row: row is not none,
      ends_column: part.ends_with("//"),
    })
  }

  words
}

// A font of square glyphs, in which ASCII is half as wide and there's no snowman.
pub fn square_font(text: Str, size: Int, _role: Role) -> GlyphSize? {
  if text == "☃" { return none }
  GlyphSize { width: if text.is_ascii() { size / 2 } else { size }, height: size }
}

pub fn galley_of(dialogue: Str, size: Int = 20) -> Galley {
  style = Style.usual(1, 100, 1, 0)
  set_galley(cut_into_pieces(words_of(dialogue), style), size, style, square_font)
}

// A `centered_` balloon has its center at the origin.
pub fn centered_rectangle(width: Int, height: Int) -> Balloon {
  Balloon.trace(-width / 2, width - width / 2, _ => Room {
    top: -height / 2,
    bottom: height - height / 2,
  })
}

pub fn centered_oval(width: Int, height: Int) -> Balloon {
  Balloon.trace(-width / 2, width / 2, x => {
    across = F64(2 * x + 1) / F64(width)
    reach = (F64(height / 2) * (1.0 - across * across).sqrt()).to_int()
      else panic("x is outside the oval")
    Room { top: -reach, bottom: reach }
  })
}

// A `corner_` balloon has the top left corner of its bounding box at the origin.
pub fn corner_rectangle(width: Int, height: Int) -> Balloon {
  Balloon.trace(0, width, _ => Room { top: 0, bottom: height })
}

// These two are traced as hosts/c/tool.c traces them, so they get the small caller's answers.
pub fn corner_oval(width: Int, height: Int) -> Balloon { corner_shape(width, height, 1.0, 0.0) }

pub fn corner_leaning_oval(width: Int, height: Int) -> Balloon {
  corner_shape(width, height, 0.9, -0.4)
}

fn corner_shape(width: Int, height: Int, fullness: F64, lean: F64) -> Balloon {
  Balloon.trace(0, width, x => {
    var top = -F64.infinity(), bottom = F64.infinity()
    for side in [x, x + 1] {
      across = 2.0 * F64(side) / F64(width) - 1.0
      reach = (1.0 - across * across).sqrt() * fullness
      top = max(top, (1.0 + lean * across - reach) * F64(height) / 2.0)
      bottom = min(bottom, (1.0 + lean * across + reach) * F64(height) / 2.0)
    }

    Room {
      top: top.ceil().to_int() else panic("x is outside the shape"),
      bottom: bottom.floor().to_int() else panic("x is outside the shape"),
    }
  })
}
