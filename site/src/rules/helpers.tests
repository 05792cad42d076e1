import ./facts { Fact }
import ./statements { Statement }
import ./years { Span, Year }

pub fn in_year(work: Size, year: Year) -> Fact { :dated(work, Span { from: year, to: year }) }

// Each fact's id is its position.
pub fn numbered(facts: [Fact]) -> List<Statement> {
  List.filled_by(facts.size, id => Statement { id, fact: facts[id] })
}

pub fn ids(statements: [Statement]) -> List<Int> { statements.map(it => it.id).sorted() }
