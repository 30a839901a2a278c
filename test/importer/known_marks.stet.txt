// Finds marks when some are known. Each index here, and each `never`, has to be proved from the
// package's claims.
import you/nearpair { Mark, MarkOutOfOrder, Search }
import ./items { Line, Ticket }

must not panic
must terminate

fn show_finding(tickets: [Ticket], lines: [Line], search: Search, known: [Mark]) {
  found = nearpair.find_marks_by_with_known(
    tickets,
    lines,
    item => item.ms,
    item => item.text.size,
    search,
    known,
  ) catch MarkOutOfOrder(bad) {
    Console.print("refused: the mark after {known[bad.position - 1].left}")
    return
  }

  for skip in found.skipped {
    Console.print("skipped: {skip.reason} {tickets[skip.position].ms}")
  }

  for skip in found.skipped {
    if skip.reason is :overruled(at) {
      Console.print("reason: {skip.reason.name} by {known[at].left}")
    }
  }

  // Every known mark comes back, in a list whose order is accepted.
  for mark in known {
    Console.print("known: {mark.left} is mark {found.marks.find(mark) else never}")
  }

  _ = nearpair.expected_key(0, found.marks) catch MarkOutOfOrder(_) { never }
}

fn main() {
  numbers = Env.args().filter_map(arg => arg.to_int())
  tickets = numbers.sorted().map(ms => Ticket { ms })
  lines = [Line { text: "abc" }, Line { text: "abcdefghi" }]
  search = Search { least: -105, most: -95, width: 0, stretch_size: 1 }
  show_finding(tickets, lines, search, [Mark { left: 300, right: 8 }])
  show_finding(tickets, lines, search, numbers.map(left => Mark { left, right: 0 }))

  // Sorted lists and a valid search are never refused.
  _ = nearpair.find_marks_with_known(numbers.sorted(), [], search, []) catch _ { never }
}
