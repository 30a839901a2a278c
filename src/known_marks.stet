// How known marks cover stretches, overrule found marks, and join those that are kept. README.md
// gives these rules under "Keeping your own marks".
import ./clocks { may_follow }
import ./finding_rules { clashes_with_none, is_nearest_clash }
import ./rules { marks_are_in_order }
import ./terms { Mark }

// Walks through the known marks, in step with the stretches.
pub type KnownMarks {
  pub readonly marks: [Mark],
  // How many of them are before the current stretch.
  pub readonly passed: Size = 0,
}

pub fn KnownMarks.new(marks: [Mark]) -> KnownMarks { KnownMarks { marks } }

// Moves on to the stretch that starts with this key. A mark at the previous one's last key may
// cover this one too, so it isn't passed.
pub fn KnownMarks.move_to(edit self, first_key: Int) {
  proved require @is_before(first_key)
  claim @is_at(first_key)

  while @passed < @marks.size and @marks[@passed].left < first_key { @passed += 1 }
}

// Whether the current stretch, which ends with this key, is covered. Only the next known mark can
// be the first to cover it.
pub fn KnownMarks.covers_up_to(self, last_key: Int) -> Bool {
  @marks.get(@passed) is some(ahead) and ahead.left <= last_key
}

// The position of the nearest known mark that clashes with one from the current stretch, which
// isn't covered.
pub fn KnownMarks.overruler_of(self, mark: Mark) -> Size? {
  proved require marks_are_in_order(@marks) and @is_at(mark.left)
  proved require @passed == @marks.size or mark.left < @marks[@passed].left
  claim if result is some(at) {
    is_nearest_clash(mark, @marks, at)
  } else {
    clashes_with_none(mark, @marks)
  }

  // The known marks are in order, so any that it clashes with are all on one side of it, and
  // include its neighbor there.
  if @passed > 0 and not may_follow(mark, @marks[@passed - 1]) { return @passed - 1 }
  if @passed < @marks.size and not may_follow(@marks[@passed], mark) { return @passed }
  none
}

// No mark that has been passed is at or beyond this key.
pub spec fn KnownMarks.is_before(self, key: Int) -> Bool {
  @passed <= @marks.size and (@passed == 0 or @marks[@passed - 1].left < key)
}

// The marks that have been passed are just those before this key.
pub spec fn KnownMarks.is_at(self, key: Int) -> Bool {
  @is_before(key) and (@passed == @marks.size or key <= @marks[@passed].left)
}

// The known marks and the found ones, as one list that's in order.
pub fn merged(known: [Mark], found: [Mark]) -> List<Mark> {
  proved require marks_are_in_order(known) and marks_are_in_order(found)
  proved require every mark in found { clashes_with_none(mark, known) }
  claim marks_are_in_order(result) and result.size == known.size + found.size
  claim every mark in known { result.has(mark) }
  claim every mark in result { known.has(mark) or found.has(mark) }

  var marks = List<Mark>(), passed: Size = 0
  marks.reserve(known.size + found.size)
  for at, mark in found {
    invariant marks_are_in_order(marks + known[passed..])
      and marks_are_in_order(marks + found[at..])

    while passed < known.size and known[passed].left < mark.left {
      marks.push(known[passed])
      passed += 1
    }

    marks.push(mark)
  }

  marks.extend(known[passed..])
  marks
}
