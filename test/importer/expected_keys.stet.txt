// Asks for expected keys. Each index here, and each `never`, has to be proved from the package's
// claims.
import you/nearpair { Mark, OutOfOrder }

must not panic
must terminate

fn main() {
  keys = Env.args().filter_map(arg => arg.to_int()).sorted()

  // With no marks, a key is never refused.
  unmoved = nearpair.expected_key(keys.size, []) catch _ { never }
  Console.print("one key: {keys.size} is at {unmoved}")

  // A sorted list gets an expected key for each of its own.
  shifted = nearpair.expected_keys(keys, [Mark { left: 0, right: 1 }]) catch OutOfOrder(_) { never }
  for at, key in keys { Console.print("a list: {key} is at {shifted[at]}") }
}
