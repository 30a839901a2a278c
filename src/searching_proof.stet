// Why the right list's repeats only have to be dropped once.
part of searching

proof fn different_keys_are_all_kept(keys: [Int]) {
  require every at in 1..keys.size { keys[at] != keys[at - 1] }
  decreases keys.size
  claim keys.deduped() == keys

  if not keys.is_empty() { different_keys_are_all_kept(keys[..keys.size - 1]) }
}
