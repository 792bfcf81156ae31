// Tries sizes, column counts and positions, and keeps the best layouts.

part proofs/search

import ./balloon { Balloon, Body, Room, middle }
import ./breaking { Slot, best_breakings, can_finish, fills }
import ./cost
import ./galley { Galley, height_from }
import ./glyph { GlyphSize, Role }
import ./layout { Layout, are_placed, hang, hang_inside, nearest, place, splits_a_phrase }
import ./meaning {
  fits, fits_from, guide_size_for, has_measured_boxes, is_fault_in, is_lacking, keeps_phrases_whole,
  keeps_rules,
}
import ./places { Places, fits_anywhere, slot_at }
import ./proofs/fitting {
  cut_fits, fit_has_enough_columns, fit_has_limits, fit_has_slots, have_all_the_room,
  is_within_limits, nothing_fits_without_room, slots_can_be_filled,
}
import ./proofs/soundness { cut_keeps_boxes, cut_keeps_rules, cut_owns_up_to_splits }
import ./refusal { Refusal }
import ./script {
  Piece, Word, cut_into_pieces, end_phrases_where_marked, force_just_where_asked,
  has_guided_words_whole, has_safe_breaks, pieces_are_of_the_text, spell,
}
import ./setting { are_set_from, have_measured_boxes, set_galley }
import ./shortlist { Choice, Shortlist, has_layout }
import ./style { Style }

type Search { balloon: read Balloon, body: Body, style: Style, shortlist: Shortlist }
  claim @balloon.is_no_taller_than(@body.tallest)

// Returns the best layouts, best first, or an empty list if nothing fits.
pub fn best_layouts(
  words: [Word],
  balloon: Balloon,
  style: Style,
  measure: fn(Str, Int, Role) -> GlyphSize?,
) -> List<Layout> fails Refusal {
  claim if succeeds {
    every layout in result { keeps_rules(layout, words, balloon, style) }
  }

  var shortlist = search_by_cost(words, balloon, style, measure)

  // Rule 11 outranks cost.
  if shortlist.choices.first() is some(cheapest) and cheapest.layout.split_phrases > 0 {
    size = cheapest.layout.size
    if choice_with_whole_phrases(words, balloon, style, size, measure) is some(whole) {
      shortlist.put_first(whole)
    }
  }

  shortlist.choices.map(choice => choice.layout)
}

// Returns the cheapest choice at `size` that splits no phrase, or none if whole phrases don't fit.
// A search that has other choices may step over a tight fit, or find it too dear. So this is a
// search of its own, which has no other size and can't split a phrase.
fn choice_with_whole_phrases(
  words: [Word],
  balloon: Balloon,
  style: Style,
  size: Int,
  measure: fn(Str, Int, Role) -> GlyphSize?,
) -> Choice? {
  strict = Style {
    ..style,
    min_size: size,
    max_size: size,
    may_split_phrases: false,
    max_choices: 1,
  }

  // This fails only if the font has lost a character that it just had.
  found = search_by_cost(words, balloon, strict, measure) catch _ { return none }
  choice = try found.choices.first()

  // That search had no larger size, so it charged nothing for this one. The choices that this is
  // compared with were all charged for theirs.
  Choice { ..choice, cost: choice.cost + cost.of_size(size, style.max_size) }
}

// Goes down through the style's sizes, and returns the cheapest choices that it finds.
//
// No step or invariant here may call `measure`. A release for C takes that to have effects, and
// then can't prove one, though `stet prove` can. slow/release.sh would show that.
fn search_by_cost(
  words: [Word],
  balloon: Balloon,
  style: Style,
  measure: fn(Str, Int, Role) -> GlyphSize?,
) -> Shortlist fails Refusal {
  claim if succeeds {
    every choice in result.choices { keeps_rules(choice.layout, words, balloon, style) }
  }

  claim if succeeds {
    every choice in result.choices { has_measured_boxes(choice.layout, measure) }
  }

  claim if succeeds { have_guide_sizes(result.choices, style) }
  claim if succeeds {
    every choice in result.choices { owns_up_to_splits(choice.layout, words, style) }
  }

  claim if cut_into_pieces(words, style) returns pieces
      and set_galley(pieces, style.min_size, style, measure) returns galley {
    if fits(galley, balloon, style.margin) {
      succeeds and not result.is_empty()
    } else {
      if succeeds {
        every choice in result.choices { choice.layout.size > style.min_size }
      }
    }
  }

  claim if fails refusal {
    refusal is :missing_glyph(_) or is_fault_in(refusal, words, style)
  }

  claim if fails :missing_glyph(character) { is_lacking(character, words, style, measure) }

  pieces = cut_into_pieces(words, style)
  proof pieces_are_of_the_text(pieces)
  proof if balloon.is_no_taller_than(0) { nothing_fits_without_room(balloon, style.margin) }
  shortlist = Shortlist(style.max_choices)
  body = balloon.body() else return shortlist
  var search = Search { balloon, body, style, shortlist }, size = style.max_size
  while search.shortlist.can_afford(cost.of_size(size, style.max_size)) {
    invariant have_guide_sizes(search.shortlist.choices, style)

    // The choices keep the rules after each size.
    invariant every choice in search.shortlist.choices {
      keeps_rules(choice.layout, words, balloon, style)
    }

    {
      galley = set_galley(pieces, size, style, measure)
      search.try_size(galley)
      proof new_choices_keep_rules(search, galley, pieces, words)
      proof new_choices_keep_boxes(search, galley, measure)
    } catch refusal {
      // A font may lack a character at only some sizes, so it's the last size that decides.
      if size == style.min_size and search.shortlist.is_empty() { fail refusal }
    }

    if size == style.min_size { break }
    size = max(size - style.size_step, style.min_size)
  }

  search.shortlist
}

fn Search.try_size(edit self, galley: Galley) {
  claim terminates
  claim @gains_only_from(galley, old @shortlist.choices)
  claim if galley.size == @style.min_size and fits(galley, @balloon, @style.margin) {
    not @shortlist.is_empty()
  }

  var places = Places()
  @try_galley(galley, edit places, max(galley.text_width / 4, 1))

  // A tight fit can lie between two steps, so every position is tried if there is one.
  if galley.size == @style.min_size
      and @shortlist.is_empty()
      and fits_anywhere(galley, @balloon, @style.margin) {
    @try_galley(galley, edit places, 1)
  }
}

fn Search.try_galley(edit self, galley: Galley, edit places: Places, step: Int) {
  proved require places.miss_none(galley, @balloon, @style.margin)
  claim places.miss_none(galley, @balloon, @style.margin)
  claim @gains_only_from(galley, old @shortlist.choices)
  proved require step >= 1
  claim if step == 1 and fits(galley, @balloon, @style.margin) { not @shortlist.is_empty() }

  proof counts_have_limits(self, galley)
  width = @balloon.right - @balloon.left - 2 * @style.margin
  tallest = @body.tallest - 2 * @style.margin
  if tallest <= 0 { return }

  phrases = galley.blocks.count(block => block.break_after is :between_phrases | :forced)
  fewest = galley.fewest_columns_of(tallest)
  proof counts_are_enough(self, galley, fewest)
  for count in max(galley.height().ceil_div(tallest), fewest)..=galley.most_columns_in(width) {
    invariant if step == 1 and @shortlist.is_empty() {
      every fewer in 1..min(count, galley.blocks.size + 1) { not @has_place_for(galley, fewer) }
    }

    // Each column beyond one for each phrase has to split one, and more columns only split more.
    least_splitting = F64(max(count - phrases, 0)) * cost.of_break(:inside_phrase)
    if not @shortlist.can_afford(cost.of_size(galley.size, @style.max_size) + least_splitting) {
      break
    }

    @try_count(galley, edit places, count, step)
  }
}

// Slides `count` columns outward from the center, by `step` at a time.
fn Search.try_count(edit self, galley: Galley, edit places: Places, count: Int, step: Int) {
  proved require places.miss_none(galley, @balloon, @style.margin)
  claim places.miss_none(galley, @balloon, @style.margin)
  claim @gains_only_from(galley, old @shortlist.choices)
  proved require step >= 1
  claim if step == 1 and count >= 1 and @has_place_for(galley, count) { not @shortlist.is_empty() }

  proof if count >= 1 { places_have_limits(self, galley, count) }
  width = galley.width_of(count)
  mean_height = F64(max(galley.height(), 1)) / F64(count)
  fixed_cost =
    cost.of_size(galley.size, @style.max_size) + cost.of_proportions(F64(width), mean_height, @body)

  leftmost = @balloon.left + @style.margin
  rightmost = @balloon.right - @style.margin - width
  centered = @left_that_centers(width).clamp(leftmost, rightmost)
  var distance = 0
  while distance <= max(centered - leftmost, rightmost - centered) {
    invariant if step == 1 and count >= 1 and @shortlist.is_empty() {
      distance >= 0 and every left in leftmost..=rightmost {
        if centered - distance < left < centered + distance {
          not fits_from(galley, 0, count, left, @balloon, @style.margin)
        }
      }
    }

    if centered - distance >= leftmost {
      @try_position(galley, edit places, count, centered - distance, fixed_cost)
    }

    if distance > 0 and centered + distance <= rightmost {
      @try_position(galley, edit places, count, centered + distance, fixed_cost)
    }

    distance += step
  }
}

fn Search.left_that_centers(self, width: Int) -> Int { nearest(@body.x - F64(width) / 2.0) }

// Tries `count` columns of which the last begins at `left`.
fn Search.try_position(
  edit self,
  galley: Galley,
  edit places: Places,
  count: Int,
  left: Int,
  fixed_cost: F64,
) {
  proved require places.miss_none(galley, @balloon, @style.margin)
  claim places.miss_none(galley, @balloon, @style.margin)
  claim @gains_only_from(galley, old @shortlist.choices)
  claim if count >= 1 and fits_from(galley, 0, count, left, @balloon, @style.margin) {
    not @shortlist.is_empty()
  }

  offset = middle(left, left + galley.width_of(count)) - @body.x
  spent = fixed_cost + cost.of_offset(offset, @body.width)
  if not @shortlist.can_afford(spent) or not places.has(galley, left, @balloon, @style.margin) {
    return
  }

  slots = @slots_at(galley, count, left) else return
  for breaking in best_breakings(galley, slots, @shortlist.budget().map(limit => limit - spent)) {
    hanging = hang(galley, slots, breaking.cuts, @body)
    total = spent + breaking.cost + hanging.cost
    if @shortlist.can_afford(total) {
      // Each position has only its best few breakings, so the center may have passed this one over.
      // If it slides there, it's meant to keep the cost of this position. Sliding then changes
      // where a choice is, and never which choices are offered, or their order.
      layout = @slid_to_center(galley, breaking.cuts, hanging.tops)
        else place(galley, slots, breaking.cuts, hanging.tops)
      @shortlist.offer(Choice { cuts: breaking.cuts, cost: total, layout })
    }
  }
}

// Returns none unless columns that hang from `tops` would keep the margin at the center.
fn Search.slid_to_center(self, galley: Galley, cuts: [Int], tops: [Int]) -> Layout? {
  proved require any slots: List<Slot> { slots.size == tops.size and fills(cuts, galley, slots) }
  claim if result is some(layout) { is_cut_from(layout, galley, @balloon, @style.margin) }

  slots = try @slots_at(galley, tops.size, @left_that_centers(galley.width_of(tops.size)))
  for i, slot in slots {
    room = try slot.room_for(galley, cuts[i], cuts[i + 1])
    if not room.top <= tops[i] <= room.bottom - galley.height_of(cuts[i], cuts[i + 1]) {
      return none
    }
  }

  place(galley, slots, cuts, hang(galley, slots, cuts, @body).tops)
}

// Returns the slots from right to left, or none if one of them has no room.
fn Search.slots_at(self, galley: Galley, count: Int, last_left: Int) -> List<Slot>? {
  claim if result is some(slots) {
    slots.size == max(count, 0) and are_slots_in(slots, galley, @balloon, @style.margin)
  }

  claim if count >= 1 and fits_from(galley, 0, count, last_left, @balloon, @style.margin) {
    result is some(slots) and can_finish(galley, slots, 0, 0)
  }

  var slots = List<Slot>()
  for i in reverse 0..count {
    // The slots so far keep the margin, and give up no room.
    invariant are_slots_in(slots, galley, @balloon, @style.margin)
    invariant if count >= 1 { slots.size == count - i }
    invariant have_all_the_room(slots, galley, count, last_left, @balloon, @style.margin)

    proof if fits_from(galley, 0, count, last_left, @balloon, @style.margin) {
      fit_has_slots(galley, 0, count, last_left, @balloon, @style.margin, i)
    }

    left = last_left + i * galley.pitch
    slots.push(try slot_at(left, galley.text_width, galley.guide_width, @balloon, @style.margin))
  }

  proof if count >= 1 and fits_from(galley, 0, count, last_left, @balloon, @style.margin) {
    slots_can_be_filled(galley, slots, 0, 0, last_left, @balloon, @style.margin)
  }

  slots
}

// The rest is only for claims.

// Each choice was already among those `before`, or else was cut from this galley. If there
// were any before, there still are.
spec fn Search.gains_only_from(self, galley: Galley, before: [Choice]) -> Bool {
  (before.is_empty() or not @shortlist.is_empty()) and every choice in @shortlist.choices {
    has_layout(before, choice.layout) or is_cut_from(choice.layout, galley, @balloon, @style.margin)
  }
}

spec fn Search.has_place_for(self, galley: Galley, count: Int) -> Bool {
  any left in @balloon.left..@balloon.right {
    fits_from(galley, 0, count, left, @balloon, @style.margin)
  }
}

spec fn have_guide_sizes(choices: [Choice], style: Style) -> Bool {
  every choice in choices {
    choice.layout.guide_size == guide_size_for(choice.layout.size, style)
  }
}

// If the layout splits a phrase, then the style allows that, and the layout says so.
pub spec fn owns_up_to_splits(layout: Layout, words: [Word], style: Style) -> Bool {
  keeps_phrases_whole(layout.columns, words)
    or (style.may_split_phrases and layout.split_phrases > 0)
}

pub spec fn is_cut_from(layout: Layout, galley: Galley, balloon: Balloon, margin: Int) -> Bool {
  opaque
  layout.size == galley.size
    and layout.guide_size == galley.guide_size
    and any slots: List<Slot>, cuts: List<Int>, tops: List<Int> {
      follows_plan(layout, galley, slots, cuts, tops, balloon, margin)
    }
}

pub spec fn follows_plan(
  layout: Layout,
  galley: Galley,
  slots: [Slot],
  cuts: [Int],
  tops: [Int],
  balloon: Balloon,
  margin: Int,
) -> Bool {
  are_slots_in(slots, galley, balloon, margin)
    and fills(cuts, galley, slots)
    and hang_inside(tops, galley, slots, cuts)
    and are_placed(layout.columns, galley, slots, cuts, tops)
    and (layout.split_phrases > 0) == splits_a_phrase(cuts, galley)
}

// The slots go from right to left, evenly spaced, and their rooms keep the margin.
pub spec fn are_slots_in(slots: [Slot], galley: Galley, balloon: Balloon, margin: Int) -> Bool {
  width = galley.text_width + galley.guide_width
  every j, slot in slots {
    is_clear(slot.plain, slot.left, galley.text_width, balloon, margin)
      and (if slot.with_guides is some(room) { is_clear(room, slot.left, width, balloon, margin) })
      and (j == 0 or slots[j - 1].left == slot.left + galley.pitch)
      and every i in 0..j { slot.left + width <= slots[i].left }
  }
}

spec fn is_clear(room: Room, left: Int, width: Int, balloon: Balloon, margin: Int) -> Bool {
  room.top < room.bottom
    and balloon.contains(
      left - margin,
      left + width + margin,
      room.top - margin,
      room.bottom + margin,
    )
}
