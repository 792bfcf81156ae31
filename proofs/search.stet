// Lemmas for search.stet.

part of search

proof fn name_the_plan(
  layout: Layout,
  galley: Galley,
  slots: List<Slot>,
  cuts: List<Int>,
  tops: List<Int>,
  balloon: Balloon,
  margin: Int,
) {
  require layout.size == galley.size and layout.guide_size == galley.guide_size
  require follows_plan(layout, galley, slots, cuts, tops, balloon, margin)
  claim is_cut_from(layout, galley, balloon, margin)
}
