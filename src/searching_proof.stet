// Why repeats only have to be dropped once, and why one key stands for a stretch that it fills.
part of searching

proof fn different_keys_are_all_kept(keys: [Int]) {
  require every at in 1..keys.size { keys[at] != keys[at - 1] }
  decreases keys.size
  claim keys.deduped() == keys

  if not keys.is_empty() { different_keys_are_all_kept(keys[..keys.size - 1]) }
}

proof fn equal_keys_leave_one(keys: [Int], key: Int) {
  require not keys.is_empty(), every other in keys { other == key }
  decreases keys.size
  claim keys.deduped() == [key]

  if keys.size > 1 { equal_keys_leave_one(keys[..keys.size - 1], key) }
}
