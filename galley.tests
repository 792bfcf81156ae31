import ./samples { galley_of }

test "columns are only spaced for guides if there are some" {
  expect galley_of("空").width_of(3) == 20 + 2 * 24
  expect galley_of("空=そら").width_of(3) == 20 + 2 * 34
}

test "each stretch between forced breaks needs columns of its own" {
  expect galley_of("あいう/ え/ おか").fewest_columns_of(40) == 3
  expect galley_of("あいう// え// おか").fewest_columns_of(40) == 4
  expect galley_of("あいう// え// おか").fewest_columns_of(1000) == 3
}

test "a column's ink is its characters alone, and a row counts once" {
  galley = galley_of("あ 志=こころざし [AB] 力=ちから")
  expect galley.ink_of(1, 3) == Ink { top: 15, bottom: 70, amount: 40, center: 42.5 }
  expect galley.ink_of(2, 4) == Ink { top: 0, bottom: 45, amount: 40, center: 22.5 }
}
