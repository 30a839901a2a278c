#!/bin/sh
# Adds the package to a new program, as a user would. Stet proves things differently there than it
# does for the programs in this folder, so they can't show what an importer is able to rely on.
set -eu

package=$PWD
work=$(mktemp -d)
trap 'rm -rf "$work"' EXIT

stet new "$work/user" tool empty
cd "$work/user"

echo "Adding it gives no warning about panics, or about loops that may not terminate"
stet add "$package" you/nearpair > "$work/added" 2>&1 || { cat "$work/added"; exit 1; }
if grep -e panic -e terminate "$work/added"; then exit 1; fi

use_readme_example() {
  awk -v wanted="$1" '
    /^```/ { inside = /stet/ && ++seen == wanted; next }
    inside { print }
    inside && /^import / { print "\nmust only panic explicitly" }
  ' "$package/README.md" > src/main.stet
}

echo "README.md's examples can be released by a program that has to prove its indexes"
use_readme_example 1
stet prove
test "$(stet run)" = "b-y 7
a was lost"

use_readme_example 2
stet prove
test "$(stet run)" = "250 is 651
1000 is 1412
[-1, 1, 0, 7, 0, 1]
700 was lost"

use_readme_example 3
stet prove
test "$(stet run)" = "[-50, 250, 1350]"

echo "A program that must never panic or hang can use every call, and all that they return"
cat > src/main.stet <<'END'
import you/nearpair { Distance, Tolerance }

must not panic
must terminate

// One can't be copied and the other borrows, unlike the types in the package's own proofs.
unique type Ticket { ms: Int }
data Line { text: Str }

// Each index here, and the `never`, has to be proved from the package's claims.
fn show_items(tickets: [Ticket], lines: [Line], tolerance: Tolerance) {
  pairing = nearpair.pair_by(tickets, lines, item => item.ms, item => item.text.size, tolerance)
  for pair in pairing.pairs { Console.print("{tickets[pair.left].ms}-{lines[pair.right].text}") }
  for at in pairing.unmatched_left { Console.print("left {tickets[at].ms}") }
  for at in pairing.unmatched_right { Console.print("right {lines[at].text}") }
  if not pairing.pairs.is_empty() { Console.print("median {pairing.median_offset else never}") }
}

// A refusal's position has a key before it, and only a list that's out of order is refused.
fn show_keys(keys: [Int], tolerance: Tolerance) {
  _ = nearpair.pair_keys(keys.sorted(), [], tolerance) catch _ { never }
  _ = nearpair.pair_keys(keys, [], tolerance) catch problem {
    Console.print("{problem}: {keys[problem.position - 1]}, {keys[problem.position]}")
  }
}

fn main() {
  numbers = Env.args().filter_map(arg => arg.to_int())
  tolerance = Tolerance.either_way(Distance.of(numbers.first() else 0) else 0)
  lines = [Line { text: "abc" }, Line { text: "abcdefghi" }]
  show_items(numbers.sorted().map(ms => Ticket { ms }), lines, tolerance)
  show_keys(numbers, tolerance)
}
END
stet prove
test "$(stet run -- 1 20 4)" = "4-abc
left 1
left 20
right abcdefghi
median -1
the left list is out of order: item 2 has a smaller key than the one before: 20, 4"

echo "It can also use the calls for marks, and rely on pairing to accept those that were found"
cat > src/main.stet <<'END'
import you/nearpair { ExpectedKeyOutOfRange, Mark, MarkOutOfOrder, OutOfOrder, Search, Tolerance }

must not panic
must terminate

unique type Ticket { ms: Int }
data Line { text: Str }

// Each index here, and each `never`, has to be proved from the package's claims.
fn show_items(tickets: [Ticket], lines: [Line], search: Search) {
  found = nearpair.find_marks_by(tickets, lines, item => item.ms, item => item.text.size, search)
  for skip in found.skipped { Console.print("{skip.reason} {tickets[skip.position].ms}") }

  pairing = nearpair.pair_by_with_marks(
    tickets,
    lines,
    item => item.ms,
    item => item.text.size,
    Tolerance.either_way(1),
    found.marks,
  ) catch MarkOutOfOrder(_) { never }
  for pair in pairing.pairs { Console.print("{tickets[pair.left].ms}-{lines[pair.right].text}") }
  for at in pairing.unmatched_left { Console.print("left {tickets[at].ms}") }
  for at in pairing.unmatched_right { Console.print("right {lines[at].text}") }
}

fn show_refusal(keys: [Int], marks: [Mark]) {
  _ = nearpair.pair_keys_with_marks(keys, [], Tolerance.either_way(0), marks) catch problem {
    match problem {
      OutOfOrder(fall) => Console.print("key {keys[fall.position]}")
      MarkOutOfOrder(bad) => Console.print("after mark {marks[bad.position - 1].left}")
      ExpectedKeyOutOfRange(misfit) => Console.print("too far {keys[misfit.position]}")
    }
  }
}

fn main() {
  numbers = Env.args().filter_map(arg => arg.to_int())
  lines = [Line { text: "abc" }, Line { text: "abcdefghi" }]
  search = Search { least: -105, most: -95, width: 0, stretch_size: 1 }
  show_items(numbers.sorted().map(ms => Ticket { ms }), lines, search)
  show_refusal(numbers, [])
  show_refusal([], numbers.map(left => Mark { left, right: 0 }))
  show_refusal(numbers.sorted(), [Mark { left: 200, right: Int.max_value() }])
  _ = nearpair.find_marks(numbers.sorted(), [], search) catch _ { never }
  Console.print("{nearpair.expected_key(numbers.size, []) catch _ { never }}")
  keys = numbers.sorted()
  shifted = nearpair.expected_keys(keys, [Mark { left: 0, right: 1 }]) catch OutOfOrder(_) { never }
  for at, key in keys { Console.print("{key} is at {shifted[at]}") }
}
END
stet prove
test "$(stet run -- 100 300 112)" = "weak 300
100-abc
112-abcdefghi
left 300
key 112
after mark 300
too far 300
3
100 is at 101
112 is at 113
300 is at 301"

echo "It can give known marks, and rely on pairing to accept the list that comes back"
cat > src/main.stet <<'END'
import you/nearpair { Mark, MarkOutOfOrder, Search, Tolerance }

must not panic
must terminate

unique type Ticket { ms: Int }
data Line { text: Str }

// Each index here, and each `never`, has to be proved from the package's claims.
fn show_items(tickets: [Ticket], lines: [Line], search: Search, known: [Mark]) {
  found = nearpair.find_marks_by_with_known(
    tickets,
    lines,
    item => item.ms,
    item => item.text.size,
    search,
    known,
  ) catch MarkOutOfOrder(bad) {
    Console.print("after mark {known[bad.position - 1].left}")
    return
  }

  for skip in found.skipped { Console.print("{skip.reason} {tickets[skip.position].ms}") }
  for skip in found.skipped {
    if skip.reason is :overruled(at) { Console.print("{skip.reason.name} by {known[at].left}") }
  }

  for mark in known { Console.print("{mark.left} is mark {found.marks.find(mark) else never}") }
  _ = nearpair.expected_key(0, found.marks) catch MarkOutOfOrder(_) { never }
}

fn main() {
  numbers = Env.args().filter_map(arg => arg.to_int())
  tickets = numbers.sorted().map(ms => Ticket { ms })
  lines = [Line { text: "abc" }, Line { text: "abcdefghi" }]
  search = Search { least: -105, most: -95, width: 0, stretch_size: 1 }
  show_items(tickets, lines, search, [Mark { left: 300, right: 8 }])
  show_items(tickets, lines, search, numbers.map(left => Mark { left, right: 0 }))
  _ = nearpair.find_marks_with_known(numbers.sorted(), [], search, []) catch _ { never }
}
END
stet prove
test "$(stet run -- 100 300 112)" = "overruled(0) 112
overruled by 300
300 is mark 1
after mark 300"

echo "Other programs can still pass key functions that may panic, keep state or use ports"
cat > src/main.stet <<'END'
import you/nearpair { Tolerance }

fn main() {
  gaps = Env.args().map(arg => arg.to_int() else panic("expected a number"))
  var elapsed = 0
  pairing = nearpair.pair_by(gaps, ["10", "31"], gap => {
    elapsed += gap
    elapsed
  }, text => {
    Console.print("asked for {text}")
    text.to_int() else panic("expected a number")
  }, Tolerance.either_way(1))
  Console.print("{pairing.pairs.map(pair => (pair.left, pair.right))}")
}
END
stet prove
test "$(stet run -- 10 10 10)" = "asked for 10
asked for 31
[(0, 0), (2, 1)]"
