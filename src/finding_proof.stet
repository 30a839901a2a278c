// Why each stretch is accounted for, and why no more marks could be kept.
part of finding

// Both lists are in order, and no stretch is in both.
spec fn are_ordered_and_disjoint(guesses: [Guess], skipped: [SkippedStretch]) -> Bool {
  is_strictly_ascending(guesses.map(guess => guess.position))
    and is_strictly_ascending(skipped.map(skip => skip.position))
    and every guess in guesses {
      every skip in skipped { guess.position != skip.position }
    }
}

spec fn is_a_dropped_guess(skip: SkippedStretch, guesses: [Guess]) -> Bool {
  skip.reason == :backward and any guess in guesses { guess.position == skip.position }
}

proof fn all_is_the_most(marks: [Mark]) {
  claim is_the_most(marks.size, marks)

  // A rival's marks all differ, so each is at its own position.
  prove every rival: List<Mark> {
    if marks_are_in_order(rival) and every mark in rival { marks.has(mark) } {
      rival.size <= marks.size
    }
  } by {
    pigeonhole_in_range(rival, mark => marks.find(mark) else 0, 0, marks.size)
  }
}
