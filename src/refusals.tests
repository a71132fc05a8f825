import ./refresh

// Why a run refuses these notes. This is empty if it doesn't.
pub fn mistakes_in(text: Str) -> List<Mistake> {
  _ = refresh.refresh(text) catch refused { return refused.mistakes }
  []
}

pub fn refused_lines(text: Str) -> List<Int> { mistakes_in(text).map(mistake => mistake.line) }

pub fn with_lines(mistakes: [Mistake]) -> List<Text> {
  mistakes.map(mistake => "{mistake.line}: {mistake.message}")
}
