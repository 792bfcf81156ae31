// The best few layouts that a search has found.

import ./cost { Budget }
import ./layout { Layout }
import ./style { Count }

// A layout, the places where it breaks the text, and the cost that it's ranked by.
pub data Choice { cuts: List<Int>, cost: F64, layout: Layout }

// No two choices have the same cuts, and none is much worse than the first. They're in order of
// cost, apart from one that was put first.
pub type Shortlist { capacity: Count, pub readonly choices: List<Choice> }

pub fn Shortlist.new(capacity: Count) -> Shortlist { Shortlist { capacity, choices: [] } }

pub fn Shortlist.is_empty(self) -> Bool { @choices.is_empty() }

// A layout has to cost less than this to be kept. An offer never raises it, and no flaw has a
// negative cost, so a trial can be dropped as soon as its flaws add up to this.
pub fn Shortlist.budget(self) -> Budget {
  if @is_empty() { return none }
  if @choices.size < @capacity {
    @cutoff()
  } else {
    min(@cutoff(), @choices[@choices.size - 1].cost)
  }
}

pub fn Shortlist.can_afford(self, total: F64) -> Bool { cost.is_within(total, @budget()) }

// Ranks a choice by its cost, unless one with the same cuts is as cheap.
pub fn Shortlist.offer(edit self, take choice: Choice) {
  claim not @is_empty() and @gains_only(choice.layout, old @choices)

  if @choices.any(other => other.cuts == choice.cuts and other.cost <= choice.cost) { return }
  rank = @choices.count(other => other.cost <= choice.cost)
  @insert(rank, choice)
}

// Ranks a choice first, whatever it costs. Offer nothing after this.
pub fn Shortlist.put_first(edit self, take choice: Choice) {
  claim @choices.first() is some(first) and first.layout == choice.layout
  claim @gains_only(choice.layout, old @choices)

  @insert(0, choice)
}

// The choice replaces any that has its cuts, and may push others off the end.
fn Shortlist.insert(edit self, rank: Int, take choice: Choice) {
  @choices.retain(other => other.cuts != choice.cuts)
  @choices.insert(rank, choice)

  cutoff = @cutoff()
  worth_offering = 1 + @choices[1..].count(other => other.cost < cutoff)
  @choices.truncate(min(worth_offering, @capacity))
}

// A choice that costs this much is too much worse than the first to be worth offering.
fn Shortlist.cutoff(self) -> F64 { @choices[0].cost + cost.tolerance }

// The rest is only for claims.

spec fn Shortlist.gains_only(self, layout: Layout, before: [Choice]) -> Bool {
  every kept in @choices { kept.layout == layout or has_layout(before, kept.layout) }
}

pub spec fn has_layout(choices: [Choice], layout: Layout) -> Bool {
  any choice in choices { choice.layout == layout }
}
