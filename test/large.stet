// Pairs large lists whose whole answer is known, in the shapes that would be slowest for a table of
// candidate pairs. The number of items on a side can be given as an argument.
import nearpair { Pair, Pairing, Tolerance }
import ./limit { within_a_minute }

data Expected { partners: List<(Int, Int)>, median: Int? }
data WrongAnswer { shape: Text, part: Text }

// The first `count` items of each list, paired off in order.
fn in_step(count: Int, median: Int) -> Expected {
  Expected { partners: List.filled_by(count, at => (Int(at), Int(at))), median }
}

fn all_but(size: Size, used: [Size]) -> List<Size> {
  var is_used = List.filled(size, false)
  for position in used { is_used[position] = true }
  List.filled_by(size, position => Size(position)).filter(position => not is_used[position])
}

fn wrong_part(left: [Int], right: [Int], found: Pairing, expected: Expected) -> Text? {
  pairs = expected.partners.map(((i, j)) => Pair { left: i, right: j, offset: right[j] - left[i] })
  if found.pairs != pairs { return "pairs" }
  if found.unmatched_left != all_but(left.size, pairs.map(pair => pair.left)) {
    return "unmatched_left"
  }

  if found.unmatched_right != all_but(right.size, pairs.map(pair => pair.right)) {
    return "unmatched_right"
  }

  if found.median_offset != expected.median { "median_offset" } else { none }
}

fn check(shape: Str, left: [Int], right: [Int], reach: Int, expected: Expected) {
  tolerance = Tolerance.either_way(reach)
  within_a_minute(shape, () => {
    start = Clock.monotonic()
    found = nearpair.pair_keys(left, right, tolerance)
    Console.print("{shape}: {found.pairs.size} pairs in {Clock.monotonic() - start}")

    if wrong_part(left, right, found, expected) is some(part) { fail WrongAnswer { shape, part } }
    if nearpair.pair_by(left, right, key => key, key => key, tolerance) != found {
      fail WrongAnswer { shape, part: "pair_by" }
    }
  })
}

fn main() {
  size = if Env.args() is [arg] { arg.to_int() else panic("expected a size") } else { 1_000_000 }
  half = size / 2
  unlimited = Int.max_value()
  tens = List.filled_by(size, i => 10 * i)
  shifted = tens.map(key => key + 3)
  same = List.filled(size, 7)

  check("a part for each pair", tens, shifted, 4, in_step(size, 3))
  check("one long part", tens, shifted, 50, in_step(size, 3))
  check("no pairs", tens, shifted, 2, Expected { partners: [], median: none })
  check("equal keys", same, same[..half], 0, in_step(half, 0))

  every_other = List.filled_by(half, i => 20 * i + 3)
  with_nearest = List.filled_by(half, at => (2 * at, Int(at)))
  check("no limit", tens, every_other, unlimited, Expected { partners: with_nearest, median: 3 })

  // The right list starts where the left one ends, so it pairs with the left one's last items.
  after = List.filled_by(half, i => 10 * (size + i))
  with_last = List.filled_by(half, at => (size - half + at, Int(at)))
  check("no overlap", tens, after, unlimited, Expected { partners: with_last, median: 10 * half })

  // Any one of the longer list's items could be left out, at the same cost.
  midway = List.filled_by(size - 1, i => 10 * i + 5)
  check("ties on the left", tens, midway, 50, in_step(size - 1, 5))
  check("ties on the right", midway, tens, 50, in_step(size - 1, -5))

  // The sweep takes the last of these equal keys, so every pair has to move half the list.
  higher = List.filled(half, 8)
  check("spare equal keys on the left", same, higher, 1, in_step(half, 1))
  check("spare equal keys on the right", higher, same, 1, in_step(half, -1))

  // Every third item has no partner, on both sides.
  some_off = List.filled_by(size, i => 10 * i + if i % 3 == 2 { 5 } else { -1 })
  with_rest = List.filled_by(size - size / 3, at => (at + at / 2, at + at / 2))
  check("both miss some", tens, some_off, 2, Expected { partners: with_rest, median: -1 })

  // The offsets are 0, -1, 2, -3 and so on. They all differ, so only one of them is the median.
  spaced = List.filled_by(2 * half, i => 4 * size * i)
  swinging = List.filled_by(2 * half, i => spaced[i] + if i % 2 == 0 { i } else { -i })
  check("offsets that all differ", spaced, swinging, size, in_step(2 * half, -1))
}
