// A quick search, which takes a few passes over the statements. It puts each work as early as it
// can, and if that fails, follows the chain back. Nothing that it says is believed unchecked.
import ./facts { History, Time }
import ./statements { Statement, are_among }

// A history of which the statements should all be true, or else a few of them that should clash.
pub type Guess = fits(History) | clashes(List<Statement>)

// Works that were built together share a group, which is known by one of their positions.
data Group {
  year: Int = 0,
  // Its place in the order, once all the groups before it have theirs.
  turn: Size? = none,
  waiting_for: Size = 0,
  // These are positions among the statements. The cause is the record or the link that gave it
  // its year, or else a link that it's still waiting for.
  onward: List<Size> = [],
  cause: Size? = none,
}

spec fn point_into(groups: [Group], statements: [Statement]) -> Bool {
  every group in groups {
    (every at in group.onward {
      at < statements.size and statements[at].fact is :earlier(_, _)
    }) and if group.cause is some(at) { at < statements.size }
  }
}

spec fn is_grouping(group_of: [Size], statements: [Statement]) -> Bool {
  are_among(statements, group_of.size) and every group in group_of { group < group_of.size }
}

pub fn guess(count: Size, statements: [Statement]) -> Guess {
  require are_among(statements, count)
  claim never panics
  claim terminates
  claim match result {
    :fits(history) => history.size == count
    :clashes(suspects) => every suspect in suspects { statements.has(suspect) }
  }

  group_of = grouped(count, statements)
  var groups = unordered_groups(group_of, statements)
  take_turns(edit groups, group_of, statements)

  // A group that never got its turn is in a loop, or after one.
  if groups.find_where(group => group.turn is none) is some(stuck) {
    for at, statement in statements {
      if statement.fact is :earlier(a, b) and groups[group_of[a]].turn is none {
        groups[group_of[b]].cause = at
      }
    }

    return :clashes(chain_to(stuck, groups, group_of, statements))
  }

  history = group_of.map(at => Time { year: groups[at].year, turn: groups[at].turn else never })

  // The first record to be overrun has a short chain behind it.
  overrun = statements.filter_map(
    it => if it.fact is :dated(work, span) and not span.has(history[work].year) {
      some((work, it))
    } else {
      none
    }
  )

  (work, record) = overrun.min_by(it => history[it.0].turn) else return :fits(history)
  :clashes(chain_to(group_of[work], groups, group_of, statements) + [record])
}

fn grouped(count: Size, statements: [Statement]) -> List<Size> {
  require are_among(statements, count)
  claim result.size == count and is_grouping(result, statements)

  var group_of: List<Size> = List.filled_by(count, work => work)
  for statement in statements {
    :together(a, b) = statement.fact else continue
    (kept, merged) = (copy group_of[a], copy group_of[b])
    for edit group in group_of {
      if group == merged { group = kept }
    }
  }

  group_of
}

fn unordered_groups(group_of: [Size], statements: [Statement]) -> List<Group> {
  proved require is_grouping(group_of, statements)
  claim result.size == group_of.size and point_into(result, statements)

  var groups = List.filled_by(group_of.size, _ => Group {})
  for at, statement in statements {
    invariant every group in groups { group.waiting_for <= at and group.onward.size <= at }

    match statement.fact {
      :earlier(a, b) => {
        groups[group_of[a]].onward.push(at)
        groups[group_of[b]].waiting_for += 1
      }
      :dated(work, span) => if span.from is some(year) { groups[group_of[work]].raise(year, at) }
      :together(_, _) => {}
    }
  }

  groups
}

fn Group.raise(edit self, year: Int, cause: Size) {
  if year > @year { (@year, @cause) = (year, cause) }
}

// Each group passes its year on to those after it.
fn take_turns(edit groups: List<Group>, group_of: [Size], statements: [Statement]) {
  proved require is_grouping(group_of, statements)
  proved require groups.size == group_of.size and point_into(groups, statements)
  claim groups.size == group_of.size and point_into(groups, statements)

  var ready = List<Size>()
  for at, group in groups {
    if group.waiting_for == 0 { ready.push(at) }
  }

  for turn in 0..groups.size {
    invariant groups.size == group_of.size and point_into(groups, statements)
    invariant every at in ready { at < groups.size }

    next = copy ready.get(turn) else return
    groups[next].turn = turn
    year = copy groups[next].year
    for at in replace(edit groups[next].onward, []) {
      invariant groups.size == group_of.size and point_into(groups, statements)
      invariant every other in ready { other < groups.size }

      :earlier(_, b) = statements[at].fact else never
      edit later = groups[group_of[b]]
      later.raise(year, at)
      if later.waiting_for > 1 { later.waiting_for -= 1 } else { ready.push(group_of[b]) }
    }
  }
}

// The causes, back to a record or round a loop, and the links within each group on the way.
fn chain_to(
  last: Size,
  groups: [Group],
  group_of: [Size],
  statements: [Statement],
) -> List<Statement> {
  proved require is_grouping(group_of, statements)
  proved require last < groups.size
    and groups.size == group_of.size
    and point_into(groups, statements)
  claim every link in result { statements.has(link) }

  var chain = List<Statement>(), passed = Set<Size>(), group = last
  for _ in 0..groups.size {
    if passed.has(group) { break }
    passed.add(group)
    cause = statements[groups[group].cause else break]
    chain.push(cause)
    :earlier(a, _) = cause.fact else break
    group = group_of[a]
  }

  statements.filter(it => it.fact is :together(a, _) and passed.has(group_of[a])) + chain
}
