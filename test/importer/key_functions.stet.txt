// Passes key functions that may panic, keep state or use ports.
import you/nearpair { Tolerance }

fn main() {
  gaps = Env.args().map(arg => arg.to_int() else panic("expected a number"))
  var elapsed = 0
  pairing = nearpair.pair_by(
    gaps,
    ["10", "31"],
    gap => {
      elapsed += gap
      elapsed
    },
    text => {
      Console.print("asked for: {text}")
      text.to_int() else panic("expected a number")
    },
    Tolerance.either_way(1),
  )
  Console.print("pairs: {pairing.pairs.map(pair => (pair.left, pair.right))}")
}
