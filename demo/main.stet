// A gate and a camera both log the runners who cross a finish line. The camera's clock is a little
// behind, and each of them has missed someone.
import nearpair { Tolerance }

data Chip { runner: Text, ms: Int }
data Photo { file: Text, ms: Int }

fn main() {
  chips = [
    Chip { runner: "Ada", ms: 61_000 },
    Chip { runner: "Bo", ms: 61_300 },
    Chip { runner: "Cy", ms: 64_500 },
    Chip { runner: "Di", ms: 70_200 },
  ]

  photos = [
    Photo { file: "001.jpg", ms: 60_790 },
    Photo { file: "002.jpg", ms: 61_110 },
    Photo { file: "003.jpg", ms: 67_000 },
    Photo { file: "004.jpg", ms: 70_000 },
  ]

  // A photo may be stamped up to 400 ms before its chip, or 150 ms after it.
  tolerance = Tolerance { early: 400, late: 150 }
  pairing = nearpair.pair_by(chips, photos, chip => chip.ms, photo => photo.ms, tolerance)

  // Ada's nearest photo is 002.jpg, but taking it would leave Bo without one.
  for pair in pairing.pairs {
    Console.print("{chips[pair.left].runner} is in {photos[pair.right].file} ({pair.offset} ms)")
  }

  for at in pairing.unmatched_left { Console.print("{chips[at].runner} has no photo") }
  for at in pairing.unmatched_right { Console.print("{photos[at].file} has no chip") }
  if pairing.median_offset is some(offset) { Console.print("The median offset is {offset} ms") }
}
