import random

// Every chain, as the positions of its marks.
fn all_chains(marks: [Mark]) -> List<List<Size>> {
  var chains: List<List<Size>> = [[]]
  for at, mark in marks {
    open = chains.filter(
      chain => chain.all(
        other => marks[other].left < mark.left and marks[other].right <= mark.right
      )
    )
    chains.append(open.map(chain => chain + [at]))
  }

  chains
}

test "the chain is the longest of all, and the earliest of those" (seed: u64) {
  // With so few keys, they often repeat on both sides.
  var rng = random.new(seed)
  for _ in 0..20 {
    marks = List
      .filled_by(rng.below(11), _ => Mark { left: rng.below(8), right: rng.below(5) })
      .sorted_by(mark => mark.left)
    expect all_chains(marks).min_by(chain => (-chain.size, chain)) == longest_chain(marks)
  }
}
