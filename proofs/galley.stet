// Lemmas for galley.stet.

part of galley

pub proof fn tops_go_down(galley: Galley, from: Int, to: Int) {
  require 0 <= from <= to < galley.blocks.size
  decreases to
  claim galley.blocks[from].top <= galley.blocks[to].top

  if from < to { tops_go_down(galley, from, to - 1) }
}

pub proof fn blocks_go_down(galley: Galley) {
  claim every j, later in galley.blocks {
    every i in 0..j { galley.blocks[i].bottom <= later.top }
  }
}
