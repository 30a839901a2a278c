// What the test files in this folder share.
import nearpair { FoundMarks, Mark, Pairing, SkipReason, SkippedStretch }

pub const lowest = Int.min_value()
pub const highest = Int.max_value()

pub fn marks_at(keys: [(Int, Int)]) -> List<Mark> {
  keys.map(((left, right)) => Mark { left, right })
}

pub fn found(marks: [(Int, Int)], skipped: [(Size, SkipReason)] = []) -> FoundMarks {
  FoundMarks {
    marks: marks_at(marks),
    skipped: skipped.map(((position, reason)) => SkippedStretch { position, reason }),
  }
}

// Each pair's left position, right position and offset.
pub fn pairs_of(pairing: Pairing) -> List<(Int, Int, Int)> {
  pairing.pairs.map(pair => (Int(pair.left), Int(pair.right), pair.offset))
}

// Marks in an order that pairing accepts, from as many of these marks' keys as that allows.
pub fn put_in_order(marks: [Mark]) -> List<Mark> {
  var lefts = marks.map(mark => mark.left).sorted()
  lefts.dedup()
  rights = marks.map(mark => mark.right).sorted()
  List.filled_by(lefts.size, at => Mark { left: lefts[at], right: rights[at] })
}

// Gives `call` two lists of different types and their key functions, and expects it to ask for each
// item's key once. The left keys are 10 and 20, and the right ones are 1 and 3.
pub fn expect_each_key_asked_once<T>(
  call: fn([Int], [Text], fn(Int) -> Int, fn(Text) -> Int) -> T,
) -> T {
  var asked_left = List<Int>(), asked_right = List<Text>()
  answer = call(
    [1, 2],
    ["a", "abc"],
    number => {
      asked_left.push(number)
      10 * number
    },
    word => {
      asked_right.push(word)
      word.size
    },
  )

  expect asked_left == [1, 2] and asked_right == ["a", "abc"]
  answer
}
