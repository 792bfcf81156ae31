// A choice is known here by its one cut.
fn choice_of(cut: Int, total: F64) -> Choice {
  layout = Layout { size: 20, guide_size: 10, columns: [], split_phrases: 0 }
  Choice { cuts: [cut], cost: total, layout }
}

// Has room for three.
fn after_offers(offers: [(Int, F64)]) -> Shortlist {
  var shortlist = Shortlist(3)
  for (cut, total) in offers { shortlist.offer(choice_of(cut, total)) }
  shortlist
}

fn Shortlist.cuts(self) -> List<Int> { @choices.flat_map(choice => choice.cuts) }

test "the cheapest few are kept in order, and a tie goes to the earlier offer" {
  expect after_offers([(1, 0.3), (2, 0.1), (3, 0.4), (4, 0.1)]).cuts() == [2, 4, 1]
}

test "of two choices with the same cuts, the cheaper is kept" {
  expect after_offers([(1, 0.2), (2, 0.3), (1, 0.4)]).cuts() == [1, 2]
  expect after_offers([(1, 0.2), (2, 0.3), (2, 0.1)]).cuts() == [2, 1]
}

test "a choice that's much worse than the first is dropped" {
  expect after_offers([(1, cost.tolerance), (2, cost.tolerance - 0.1), (3, 0.0)]).cuts() == [3, 2]
}

fn cuts_after_putting_first(choice: Choice) -> List<Int> {
  var shortlist = after_offers([(1, 0.1), (2, 0.2), (3, cost.tolerance)])
  shortlist.put_first(choice)
  shortlist.cuts()
}

test "a choice that's put first may cost more than the rest, which are trimmed as for an offer" {
  expect cuts_after_putting_first(choice_of(2, 9.0)) == [2, 1, 3]
  expect cuts_after_putting_first(choice_of(4, 9.0)) == [4, 1, 2]
  expect cuts_after_putting_first(choice_of(2, 0.0)) == [2, 1]
}
