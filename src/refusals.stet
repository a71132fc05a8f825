// The rules for refusing the notes, so that no result is refreshed.
//
// If a mark can't be read, there's no telling which totals it belongs to, so no result is safe. The
// same goes for a name that's given twice. The notes are also refused if refreshing them could lose
// an amount, or if a total needs their sections and those are in doubt.
import ./contents { Contents }
import ./doubtful_headings
import ./mark { Mark }
import ./mistake { Mistake }
import ./names { Names }
import ./typed_amounts

// Every reason to refuse the notes, in the order of their lines.
pub fn find(found: Contents, named: Names) -> List<Mistake> {
  claim if result.is_empty() and named.are_of(found.marks) {
    every at, mark in found.marks {
      not named.repeats.has(at)
        and not typed_amounts.is_gap_with_digits(mark)
        and not typed_amounts.is_unknown_name_with_digits(mark, found.marks)
    }
  }

  var mistakes = mark_by_mark(found, named)

  // A mark that can't be read may have any name.
  if found.unreadable.is_empty() {
    mistakes.append(found.marks.filter_map(mark => typed_amounts.arrow_for_equals(mark, named)))
  }

  if found.marks.any(mark => mark.has_section_total()) {
    mistakes.append(doubtful_headings.find(found.lf_text, found.headings, found.mark_spans))
  }

  mistakes.sort_by(mistake => mistake.line)
  mistakes
}

// The mistakes that don't depend on any later mark, in the order that they're written.
fn mark_by_mark(found: Contents, named: Names) -> List<Mistake> {
  claim if result.is_empty() {
    found.unreadable.is_empty() and every at, mark in found.marks {
      not named.repeats.has(at) and not typed_amounts.is_gap_with_digits(mark)
    }
  }

  var mistakes = List<Mistake>(), passed = 0
  for at, mark in found.marks {
    invariant if mistakes.is_empty() {
      passed == 0 and every done, earlier in found.marks[..at] {
        not named.repeats.has(done) and not typed_amounts.is_gap_with_digits(earlier)
      }
    }

    while found.unreadable.get(passed) is some(next) and next.marks_before == at {
      mistakes.push(next.mistake)
      passed += 1
    }

    if typed_amounts.number_after_gap(mark) is some(mistake) { mistakes.push(mistake) }
    if named.repeats.get(at) is some(first) {
      mistakes.push(name_given_twice(mark, found.marks[first]))
    }
  }

  for left in found.unreadable[passed..] { mistakes.push(left.mistake) }
  mistakes
}

fn name_given_twice(mark: Mark, first: Mark) -> Mistake {
  message = "{mark.label()} is already the name of the mark on line {first.line}"
  Mistake { line: mark.line, message }
}
