// Which mark has each name. Marks are named by their positions.
import ./mark { Mark }
import ./spelling

pub data Names {
  first: Map<Text, Size>,    // The first mark that has each name, by its key.
  repeats: Map<Size, Size>,  // Each later mark that has one of those names, and the first that did.
}

pub spec fn Names.are_of(self, marks: [Mark]) -> Bool {
  (every key, at in @first {
    at < marks.size and marks[at].name is some(name) and spelling.key(name) == key
  })
    and every at, mark in marks {
      if mark.name is some(name) and not @repeats.has(at) {
        spelling.key(name) returns _ and @first.get(spelling.key(name)) == at
      }
    }
}

pub fn of(marks: [Mark]) -> Names {
  claim result.are_of(marks)

  var found = Names { first: Map(), repeats: Map() }
  for at, mark in marks {
    invariant found.are_of(marks[..at])

    key = spelling.key(mark.name else continue)
    if found.first.get(key) is some(first) {
      found.repeats[at] = first
    } else {
      found.first[key] = at
    }
  }

  found
}
