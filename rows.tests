import ./samples { words_of }

// Shows the words with each row in brackets.
fn show_rows(dialogue: Str, limit: JoinLimit) -> Text {
  var shown = ""
  for character in words_of(dialogue).flat_map(word => with_rows(word, limit)) {
    if character.row_count > 0 and character.row_index == 0 { shown.add("[") }
    shown.add(character.text)
    if character.row_index + 1 == character.row_count { shown.add("]") }
  }

  shown
}

test "a stretch is a row if it has from two characters to the limit" {
  expect show_rows("第12話は3月25日に発売だ!?", 2) == "第[12]話は3月[25]日に発売だ[!?]"
  expect show_rows("1あ22あ333あ4444あ55555", each(0, 1)) == "1あ22あ333あ4444あ55555"
  expect show_rows("1あ22あ333あ4444あ55555", 3) == "1あ[22]あ[333]あ4444あ55555"
  expect show_rows("!あ??あ!?!あ!!!!あ!!!!!", 4) == "!あ[??]あ[!?!]あ[!!!!]あ!!!!!"
}

test "digits and exclamations never join each other, and a stretch stops at the end of its Word" {
  expect show_rows("25！？1!", 4) == "[25][！？]1!"
  expect show_rows("2 5だ 12 34 5", 4) == "25だ[12][34]5"
}

test "digits that a point or comma links to another stay stacked" {
  point = each(".", ",", "．", "，")
  expect show_rows("3{point}14と12{point}5と10{point}000", 4)
    == "3{point}14と12{point}5と10{point}000"
  expect show_rows("{point}12{point}{point}34{point}", 4) == "{point}[12]{point}{point}[34]{point}"
  expect show_rows("3{point} 14 {point}5", 4) == "3{point}[14]{point}5"
  expect show_rows("1{point}!?{point}12、34", 4) == "1{point}[!?]{point}[12]、[34]"
}

test "a marked Word is one row, whatever the limit and its characters" {
  expect show_rows("[3.14] [12!?] [あ] []", each(0, 2, 4)) == "[3.14][12!?][あ]"
}

test "a character joins by its first code point, and the two widths mix" {
  expect show_rows("1\u{fe0f}\u{20e3}２!\u{fe0f}？", 2) == "[1\u{fe0f}\u{20e3}２][!\u{fe0f}？]"
}

test "no other character counts as a digit, an exclamation or a point" {
  var digits = "", exclamations = "", points = ""
  for code in 0..0x2_0000 {
    c = Char.of(u32(code)) else continue
    match kind_of("{c}") {
      :digit => digits.push_char(c)
      :exclamation => exclamations.push_char(c)
      :point => points.push_char(c)
      :other => {}
    }
  }

  expect digits == "0123456789０１２３４５６７８９"
    and exclamations == "!?！？"
    and points == ",.，．"
}
