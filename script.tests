import ./samples { words_of }

// Shows a phrase break as /, a forced one as //, and any other place where a column may end as a
// dot.
fn show_breaks(dialogue: Str, style: Style = Style.usual(10, 20, 1, 0)) -> Text {
  var shown = ""
  for piece in cut_into_pieces(words_of(dialogue), style) {
    shown.add(piece.characters.map(character => character.text).join(""))
    shown.add(match piece.break_after {
      :forbidden => ""
      :inside_phrase => "."
      :between_phrases => "/"
      :forced => "//"
    })
  }

  shown
}

test "a column may end between characters, but not inside a word that has a guide" {
  expect show_breaks("今日=きょう は/ 晴れ") == "今日.は/晴.れ/"
}

test "punctuation and small kana stay with their neighbors" {
  expect show_breaks("あ「ちょっと」ね。え") == "あ.「ちょっ.と」.ね。.え/"
}

test "so do voicing marks that stand alone, and half-width and vertical forms" {
  expect show_breaks("あ゛あ゜あ") == "あ゛.あ゜.あ/"
  expect show_breaks("蚊=か \u{3099}あ") == "蚊\u{3099}.あ/"
  expect show_breaks("ｱ｢ﾁｮｯﾄ｣｡ｱｰ") == "ｱ.｢ﾁｮｯ.ﾄ｣｡.ｱｰ/"
  expect show_breaks("あ﹁い﹂︒う") == "あ.﹁い﹂︒.う/"
}

test "a phrase break is ignored where the publisher forbids a break" {
  expect show_breaks("え/ っ「/ あ」") == "えっ.「あ」/"
}

test "the publisher's own lists replace the usual ones" {
  style = Style { ..Style.usual(10, 20, 1, 0), never_first: "い", never_last: "う" }
  expect show_breaks("あいうえっ", style) == "あい.うえ.っ/"
}

test "a style may keep phrases whole" {
  style = Style { ..Style.usual(10, 20, 1, 0), may_split_phrases: false }
  expect show_breaks("今日=きょう は/ 晴れ", style) == "今日は/晴れ/"
}

test "a voicing mark or a selector stays on its character, and doesn't disguise it" {
  expect show_breaks("か\u{3099}葛\u{e0100}‼\u{fe0f}𠮷") == "か\u{3099}.葛\u{e0100}‼\u{fe0f}.𠮷/"
}

test "a column may end inside a run only between two whole pairs" {
  expect show_breaks("あ…い……う………え") == "あ.….い.…….う.……….え/"
  expect show_breaks("…………あ……………") == "…….…….あ.…….………/"
  expect show_breaks("―――――――") == "――.――.―――/"
}

test "different characters aren't a run, and each run is counted from its own start" {
  expect show_breaks("…―—…") == "….―.—.…/"
  expect show_breaks("…――――………") == "….――.――.………/"
}

test "a run carries on across words, and a phrase break inside one of its pairs is ignored" {
  expect show_breaks("…/ …/ …/ …/ あ") == "……/……/あ/"
  expect show_breaks("… / …\u{fe0f}") == "……\u{fe0f}/"
}

test "a run counts the characters of a word that has a guide, and not those of the guide" {
  expect show_breaks("あ…=てん ………") == "あ…….……/"
  expect show_breaks("…… ……あ=てん") == "…….……あ/"
  expect show_breaks("あ=… …… あ=…") == "あ.…….あ/"
}

test "the other rules still hold between two pairs" {
  usual = Style.usual(10, 20, 1, 0)
  expect show_breaks("あ…………", Style { ..usual, never_first: "…" }) == "あ…………/"
  expect show_breaks("…………/ ……", Style { ..usual, may_split_phrases: false }) == "…………/……/"
}

test "the publisher's own list of pairs replaces the usual one" {
  expect show_breaks("ああ……", Style { ..Style.usual(10, 20, 1, 0), paired: "あ" }) == "ああ.….…/"
}

test "no column ends inside a number, whatever the lists are" {
  style = Style { ..Style.usual(10, 20, 1, 0), never_first: "" }
  expect show_breaks("あ1,000い２０2７う3．1，4", style) == "あ.1,000.い.２０2７.う.3．1，4/"
}

test "a point is part of a number only with a digit of the same Word right on each side" {
  style = Style { ..Style.usual(10, 20, 1, 0), never_first: "" }
  expect show_breaks(",12,あ12,,34", style) == ",.12.,.あ.12.,.,.34/"
  expect show_breaks(each("1, 2", "1 ,2", "1 , 2"), style) == "1.,.2/"
}

test "a number stops at the end of its Word, where a break can be marked or forced" {
  expect show_breaks("12 34/ 56// 78") == "12.34/56//78/"
}

test "an empty word can mark a phrase break" { expect show_breaks("/ あ / い") == "あ/い/" }

test "dialogue that no balloon could take is refused" {
  expect show_breaks("") fails :no_text
  expect show_breaks("/") fails :no_text
  expect show_breaks("あ =い") fails :guide_without_text(1)
  expect show_breaks("！？") fails :forbidden_opening
  expect show_breaks("あ「") fails :forbidden_closing
}

test "no column ends inside a Word that's marked as a row" {
  expect show_breaks("あ [ABCD] [いう]/ [え] お") == "あ.ABCD.いう/え.お/"
}

test "around a row, the lists and the pairs go by characters" {
  expect show_breaks("あ [!?] い [A(] う [(っ)] え") == "あ!?.い.A(う.(っ).え/"
  expect show_breaks("[A…] …… [……] ……") == "A…….……………/"
  expect show_breaks("[!?]") fails :forbidden_opening
  expect show_breaks("[A(]") fails :forbidden_closing
}

test "a marked Word of more than four characters is refused, and is named" {
  expect show_breaks(each("だ [ABCDE]", "[] [ABCDE]=え", "！ [ABCDE] =い")) fails :row_too_long(1)
  expect show_breaks("=い [ABCDE]") fails :guide_without_text(0)
  expect show_breaks("[か\u{3099}葛\u{e0100}𠮷A]=ながいよみ") == "か\u{3099}葛\u{e0100}𠮷A/"
}

test "an empty marked Word is like any empty Word" {
  expect show_breaks("あ []/ い [] う") == "あ/い.う/"
  expect show_breaks("[]") fails :no_text
  expect show_breaks("あ []=い") fails :guide_without_text(1)
}

test "any Word can force a break, with or without a phrase mark" {
  expect show_breaks("あい// 天気=てんき// [OK]// う/// え") == "あ.い//天気//OK//う//え/"
}

test "the breaks at one place count as one, which is forced if any of them is" {
  expect show_breaks(each("あ // い", "あ// // い", "あ// / い", "あ/ // い", "あ [] []// い"))
    == "あ//い/"
}

test "a forced break at either end of the dialogue does nothing" {
  expect show_breaks(each("// あい", "あい//", "// // あい// //")) == "あ.い/"
  expect show_breaks("//") fails :no_text
}

test "a forced break beside a character that forbids it is refused, even if the ends are exempt" {
  style = Style { ..Style.usual(10, 20, 1, 0), exempts_dialogue_ends: each(false, true) }
  dialogue = each("あ え// っと", "あ 「// い」", "あ 何=なに// [!?]", "あ え // // っと// 。")
  expect show_breaks(dialogue, style) fails :forbidden_break(1)
}

test "an exempt end doesn't excuse a forced break on its other side" {
  exempt = Style { ..Style.usual(10, 20, 1, 0), exempts_dialogue_ends: true }
  expect show_breaks(each("「// あ", "あ// ！"), exempt) fails :forbidden_break(0)
  expect show_breaks("// ！// 「//", exempt) == "！//「/"
}

test "a break can be forced inside a run only between two whole pairs" {
  expect show_breaks(each("…// …", "……// …", "…// ……", "………// ………")) fails :forbidden_break(0)
  expect show_breaks("あ// ……// ………// ―") == "あ//……//………//―/"
}

test "the dialogue's other faults are reported ahead of a forced break" {
  expect show_breaks("え// っ [ABCDE]") fails :row_too_long(2)
  expect show_breaks("え// っ「") fails :forbidden_closing
}
