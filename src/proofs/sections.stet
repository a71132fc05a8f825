// Why an outline has the sections that its headings say.
part of sections

spec fn are_in_order(headings: [Heading]) -> Bool {
  every later in 0..headings.size {
    every earlier in 0..later { headings[earlier].line < headings[later].line }
  }
}

// All but the section's end, which isn't known until a later heading.
spec fn is_opened_by(headings: [Heading], at: Size, section: Section) -> Bool {
  at < headings.size
    and section.key == headings[at].key
    and section.level == headings[at].level
    and section.span.first == headings[at].line
    and is_parent(headings, at, section.parent)
}

spec fn is_parent(headings: [Heading], inner: Size, parent: Size?) -> Bool {
  (if parent is some(nearest) { encloses(headings, nearest, inner) }) and every outer in 0..inner {
    if encloses(headings, outer, inner) { parent is some(nearest) and outer <= nearest }
  }
}

// Whether `by_key` lists the first `count` headings under their keys, in order.
spec fn is_index(by_key: Map<Text, List<Size>>, headings: [Heading], count: Int) -> Bool {
  count <= headings.size
    and (every at in 0..count {
      by_key.get(headings[at].key) is some(found) and found.has(at)
    })
    and every key, found in by_key {
      (every at in found { at < count and headings[at].key == key })
        and every later in 0..found.size {
          every earlier in 0..later { found[earlier] < found[later] }
        }
    }
}

// Whether the first `count` headings have their sections. Those in `open` haven't ended yet, and
// the others were ended by one of the first `seen` headings.
spec fn is_outlined(
  headings: [Heading],
  count: Int,
  sections: [Section],
  open: [Size],
  seen: Int,
) -> Bool {
  sections.size == count <= seen <= headings.size
    and (every later in 0..open.size {
      open[later] < count and every earlier in 0..later { open[earlier] < open[later] }
    })
    and (every at, section in sections { is_opened_by(headings, at, section) })
    and (every at in open {
      sections[at].span.end == whole.end
        and every later in at + 1..count { headings[later].level > headings[at].level }
    })
    and every at, section in sections {
      open.has(at)
        or (section.span == span_under(headings, at)
          and any later in at + 1..seen { headings[later].level <= headings[at].level })
    }
}

proof fn ends_at(headings: [Heading], at: Size, next: Size) {
  require at < next < headings.size, headings[next].level <= headings[at].level
  require every later in at + 1..next { headings[later].level > headings[at].level }
  claim span_under(headings, at).end == headings[next].line
}

// If the nearest section around this one has the wanted title, no match is lost by taking it.
proof fn nearest_title_will_do(
  headings: [Heading],
  inner: Size,
  parent: Size,
  keys: [Text],
  count: Int,
) {
  require is_parent(headings, inner, parent), 0 < count <= keys.size

  spec left = if headings[parent].key == keys[count - 1] { count - 1 } else { count }
  claim is_below_path(headings, inner, keys, count) == is_below_path(headings, parent, keys, left)
}
