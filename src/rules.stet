// The terms that the package's claims are written in. None of this is compiled.

pub spec fn is_ascending(keys: [Int]) -> Bool {
  every j in 0..keys.size {
    every i in 0..j { keys[i] <= keys[j] }
  }
}

// The middle number, or the lower of the middle two.
pub spec fn is_median(numbers: [Int], median: Int) -> Bool {
  2 * numbers.count(number => number < median) < numbers.size
    and 2 * numbers.count(number => number <= median) >= numbers.size
}
