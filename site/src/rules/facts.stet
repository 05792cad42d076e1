// What evidence can say, and what it means. The rules' claims are put in these terms: a
// conclusion is justified if it's true of every history that fits the facts. pasts.stet says the
// same of a whole survey.
import ./years { Span }

// A work is known here by its position, counting from 0. A photograph is a moment to be dated and
// ordered like any other, so wherever these rules speak of a work, it may be one of those.
pub type Fact = earlier(Size, Size) | together(Size, Size) | dated(Size, Span)

// When a work was done. One repair can follow another within a year, and `turn` orders those.
pub data Time { year: Int, turn: Int }

// One way that things might have happened, with a time for each work.
pub type History = List<Time>

pub fn Time.is_before(self, other: Time) -> Bool {
  @year < other.year or (@year == other.year and @turn < other.turn)
}

// Whether the fact names only works that are among the first `count`.
pub fn Fact.is_among(self, count: Size) -> Bool {
  match self {
    :earlier(a, b) | :together(a, b) => a < count and b < count
    :dated(work, _) => work < count
  }
}

pub fn Fact.works(self) -> List<Size> {
  match self {
    :earlier(a, b) | :together(a, b) => [a, b]
    :dated(work, _) => [work]
  }
}

pub fn Fact.is_true_of(self, history: [Time]) -> Bool {
  if not @is_among(history.size) { return false }
  match self {
    :earlier(a, b) => history[a].is_before(history[b])
    :together(a, b) => history[a] == history[b]
    :dated(work, span) => span.has(history[work].year)
  }
}

pub spec fn fits(history: [Time], count: Size, facts: [Fact]) -> Bool {
  history.size == count and every fact in facts { fact.is_true_of(history) }
}
