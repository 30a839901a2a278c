// Pairs without marks. Each index here, and each `never`, has to be proved from the package's
// claims.
import you/nearpair { Distance, Tolerance }
import ./items { Line, Ticket }

must not panic
must terminate

fn show_pairing(tickets: [Ticket], lines: [Line], tolerance: Tolerance) {
  pairing = nearpair.pair_by(tickets, lines, item => item.ms, item => item.text.size, tolerance)
  for pair in pairing.pairs {
    Console.print("pair: {tickets[pair.left].ms}-{lines[pair.right].text}")
  }

  for at in pairing.unmatched_left { Console.print("unmatched left: {tickets[at].ms}") }
  for at in pairing.unmatched_right { Console.print("unmatched right: {lines[at].text}") }
  if not pairing.pairs.is_empty() { Console.print("median: {pairing.median_offset else never}") }
}

// A refusal's position has a key before it, and only a list that's out of order is refused.
fn show_refusal(keys: [Int], tolerance: Tolerance) {
  _ = nearpair.pair_keys(keys.sorted(), [], tolerance) catch _ { never }
  _ = nearpair.pair_keys(keys, [], tolerance) catch problem {
    Console.print("refused: {problem}: {keys[problem.position - 1]}, {keys[problem.position]}")
  }
}

fn main() {
  numbers = Env.args().filter_map(arg => arg.to_int())
  tolerance = Tolerance.either_way(Distance.of(numbers.first() else 0) else 0)
  lines = [Line { text: "abc" }, Line { text: "abcdefghi" }]
  show_pairing(numbers.sorted().map(ms => Ticket { ms }), lines, tolerance)
  show_refusal(numbers, tolerance)
}
