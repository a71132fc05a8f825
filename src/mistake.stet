// What's wrong with the notes, in words for the person who wrote them.

pub data Mistake { line: Int, message: Text }

// It isn't safe to refresh any result until these are mended.
pub data Refused { mistakes: List<Mistake> }
