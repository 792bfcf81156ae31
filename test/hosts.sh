#!/bin/sh
# Builds the library for C, and tests it through its callers. It runs in the package's folder.
set -eu

stet build --lib c lettering.stet -o dist/c

compile() {
  cc -O2 -Wall -Wextra -Werror -iquote dist/c "hosts/c/$1.c" hosts/c/tool.c dist/c/lettering_rt.c \
    dist/c/liblettering.a -pthread -lm -o "dist/$1"
}

# Takes the exit code and the output that `letter` should give, and then its arguments.
expect_letter() {
  wanted="$1 $2"
  shift 2
  code=0
  output=$(dist/letter "$@" 2>&1) || code=$?
  [ "$code $output" = "$wanted" ] && return
  printf 'letter %s\nwanted: %s\ngot: %s\n' "$*" "$wanted" "$code $output"
  exit 1
}

compile test
dist/test

compile speed
dist/speed

compile letter
svg=dist/test.svg

expect_letter 0 "size 40: はい" oval 200 300 $svg はい
grep -q "<text x='100.0' y='110' font-size='40'><!\[CDATA\[は\]\]>" $svg
expect_letter 1 "The text doesn't fit at the minimum size." oval 50 80 $svg ありがとう
expect_letter 1 "The first character may not begin a column." oval 200 300 $svg ！？
expect_letter 0 "size 40: ！？" --exempt-ends oval 200 300 $svg ！？
expect_letter 1 "The last character may not end a column." oval 200 300 $svg あ「
expect_letter 0 "size 40: あ「" --exempt-ends oval 200 300 $svg あ「
expect_letter 0 "size 20: それは | ――違う" oval 100 140 $svg それは――/ 違=ちが う
expect_letter 1 "Word 2 has a guide and no text." oval 200 300 $svg あ =い

# Rows are drawn in their horizontal forms, each glyph squeezed into its own box.
expect_letter 0 "size 40: 100だ" --join 3 oval 200 300 $svg 100だ
grep -q "translate(86.5 130.0) scale(0.65 1).*horizontal-tb'><!\[CDATA\[1\]\]>" $svg
grep -q "translate(113.0 130.0) scale(0.7 1).*horizontal-tb'><!\[CDATA\[0\]\]>" $svg
grep -q "<text x='100.0' y='150' font-size='40'><!\[CDATA\[だ\]\]>" $svg
expect_letter 0 "size 40: OKだ" oval 200 300 $svg '[OK]=おう/' だ
[ "$(grep -c 'scale(1 1)' $svg)" = 2 ]
expect_letter 0 "size 40: !?" --join 2 --exempt-ends oval 200 300 $svg '!?'
[ "$(grep -c horizontal-tb $svg)" = 2 ]
expect_letter 0 "size 40: [あ]" oval 200 300 $svg '[あ' ']'
expect_letter 1 "Word 2 is too long for a row." oval 400 400 $svg だ '[ABCDE]'
for limit in -1 5 22 x ''; do
  expect_letter 2 "$(dist/letter 2>&1)" --join "$limit" oval 200 300 $svg 12
done

# A // forces a break, after any kind of word or by itself.
expect_letter 0 "size 40: 違う | 俺じゃない" oval 200 600 $svg 違う// 俺じゃない
expect_letter 0 "size 40: 空 | OK | だ | よ" oval 400 400 $svg // 空=そら// '[OK]///' だ // よ//
expect_letter 0 "size 40: あ//い/" oval 200 400 $svg あ//い/=/
expect_letter 1 "The text doesn't fit at the minimum size." oval 60 600 $svg 違う// 俺じゃない
expect_letter 1 "A break is forced after word 2, where a column may not end." oval 400 400 $svg あ え// っ

# No character that XML rules out gets into the drawing: the controls, U+FFFE and U+FFFF.
for octal in $(printf '%03o ' $(seq 1 8) 11 12 $(seq 14 31)) '357\277\276' '357\277\277'; do
  character=$(printf "\\$octal")
  expect_letter 1 "The font lacks \"$character\"." oval 200 300 $svg "あ$character"
done

# A list of choices that couldn't be written is a failure.
if [ -w /dev/full ]; then
  code=0
  dist/letter oval 200 300 $svg はい >/dev/full 2>/dev/null || code=$?
  [ $code = 1 ]
fi

# A thousand characters with no phrase breaks have the most ways to break.
long=$(yes あいうえおかきくけこ | head -n 100 | tr -d '\n')
timeout 60 dist/letter oval 1300 1500 $svg "$long" >dist/long.txt
[ "$(head -n 1 dist/long.txt | tr -d 'a-z0-9:| ')" = "$long" ]

# Every column of a long run is whole pairs, and the last has the character that's left over.
dots=$(yes … | head -n 1001 | tr -d '\n')
timeout 60 dist/letter oval 1300 1500 $svg "$dots" >dist/dots.txt
[ "$(head -n 1 dist/dots.txt | sed 's/……//g; s/[a-z0-9:| ]*//')" = … ]

# Nearly a thousand cells, half of them rows, and no column ends inside one.
numbers=$(yes 1234あ | head -n 490 | tr -d '\n')
timeout 60 dist/letter --join 4 oval 1300 1500 $svg "$numbers" >dist/numbers.txt
[ "$(head -n 1 dist/numbers.txt | sed 's/^size [0-9]*://; s/[| ]//g')" = "$numbers" ]
if grep -q '[123] |' dist/numbers.txt; then exit 1; fi

# Forced breaks call for far more columns than this text's length does. Finding that mustn't take long.
timeout 20 dist/letter oval 6000 1500 $svg $(yes あいうえお// | head -n 200) >dist/forced.txt
[ "$(sed 's/^size [0-9]*://; s/$/ |/' dist/forced.txt)" = "$(yes ' あいうえお |' | head -n 200 | tr -d '\n')" ]

# A scream can't be broken, and this one is taller than the balloon. Saying so mustn't take long.
lines=$(yes あいうえお/ | head -n 70)
scream=あ$(yes ー | head -n 60 | tr -d '\n')
code=0
timeout 10 dist/letter oval 1000 1200 $svg $lines "$scream" 2>dist/scream.txt || code=$?
[ "$code $(cat dist/scream.txt)" = "1 The text doesn't fit at the minimum size." ]
