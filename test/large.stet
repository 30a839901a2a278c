// Pairs large lists whose best pairing is known, in the shapes that would be slowest for a table of
// candidate pairs. The number of items on a side can be given as an argument.
import nearpair { Tolerance }

data Expected { pairs: Int, distance: Int }
data WrongAnswer { shape: Text, found: Expected, expected: Expected }

fn check(shape: Str, left: [Int], right: [Int], reach: Int, expected: Expected) {
  start = Clock.monotonic()
  pairs = nearpair.pair_keys(left, right, Tolerance.either_way(reach)).pairs
  Console.print("{shape}: {pairs.size} pairs in {Clock.monotonic() - start}")

  found = Expected { pairs: pairs.size, distance: pairs.sum(pair => pair.offset.abs()) }
  if found != expected { fail WrongAnswer { shape, found, expected } }
}

fn main() {
  size = if Env.args() is [arg] { arg.to_int() else panic("expected a size") } else { 1_000_000 }
  half = size / 2
  unlimited = Int.max_value()
  tens = List.filled_by(size, i => 10 * i)
  shifted = tens.map(key => key + 3)
  same = List.filled(size, 7)

  check("a part for each pair", tens, shifted, 4, Expected { pairs: size, distance: 3 * size })
  check("one long part", tens, shifted, 50, Expected { pairs: size, distance: 3 * size })
  check("no pairs", tens, shifted, 2, Expected { pairs: 0, distance: 0 })
  check("equal keys", same, same[..half], 0, Expected { pairs: half, distance: 0 })

  every_other = List.filled_by(half, i => 20 * i + 3)
  check("no limit", tens, every_other, unlimited, Expected { pairs: half, distance: 3 * half })

  // The right list starts where the left one ends, so it pairs with the left one's last items.
  after = List.filled_by(half, i => 10 * (size + i))
  check("no overlap", tens, after, unlimited, Expected { pairs: half, distance: 10 * half * half })
}
