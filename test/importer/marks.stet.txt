// Finds marks and pairs by them. Each index here, and each `never`, has to be proved from the
// package's claims.
import you/nearpair { ExpectedKeyOutOfRange, Mark, MarkOutOfOrder, OutOfOrder, Search, Tolerance }
import ./items { Line, Ticket }

must not panic
must terminate

// Pairing accepts the marks that were found.
fn show_pairing(tickets: [Ticket], lines: [Line], search: Search) {
  found = nearpair.find_marks_by(tickets, lines, item => item.ms, item => item.text.size, search)
  for skip in found.skipped {
    Console.print("skipped: {skip.reason} {tickets[skip.position].ms}")
  }

  pairing = nearpair.pair_by_with_marks(
    tickets,
    lines,
    item => item.ms,
    item => item.text.size,
    Tolerance.either_way(1),
    found.marks,
  ) catch MarkOutOfOrder(_) {
    never
  }

  for pair in pairing.pairs {
    Console.print("pair: {tickets[pair.left].ms}-{lines[pair.right].text}")
  }

  for at in pairing.unmatched_left { Console.print("unmatched left: {tickets[at].ms}") }
  for at in pairing.unmatched_right { Console.print("unmatched right: {lines[at].text}") }
}

// Each kind of refusal has a position in the list that it's about.
fn show_refusal(keys: [Int], marks: [Mark]) {
  _ = nearpair.pair_keys_with_marks(keys, [], Tolerance.either_way(0), marks) catch problem {
    match problem {
      OutOfOrder(fall) => Console.print("refused: key {keys[fall.position]} falls")
      MarkOutOfOrder(bad) => Console.print("refused: the mark after {marks[bad.position - 1].left}")
      ExpectedKeyOutOfRange(misfit) => Console.print("refused: {keys[misfit.position]} is too far")
    }
  }
}

fn main() {
  numbers = Env.args().filter_map(arg => arg.to_int())
  lines = [Line { text: "abc" }, Line { text: "abcdefghi" }]
  search = Search { least: -105, most: -95, width: 0, stretch_size: 1 }
  show_pairing(numbers.sorted().map(ms => Ticket { ms }), lines, search)

  show_refusal(numbers, [])
  show_refusal([], numbers.map(left => Mark { left, right: 0 }))
  show_refusal(numbers.sorted(), [Mark { left: 200, right: Int.max_value() }])

  // Sorted lists and a valid search are never refused.
  _ = nearpair.find_marks(numbers.sorted(), [], search) catch _ { never }
}
