// Slides things along their rows, so that those that are tied together end up close, and none
// overlap.

const sweeps = 6

pub data Item { row: Int, width: F64 }

// Pulls together two items in different rows. Each offset is from the middle of its item.
pub data Tie { a: Size, b: Size, a_offset: F64 = 0.0, b_offset: F64 = 0.0 }

// An item would like its middle to be `offset` past that of `other`.
data Pull { other: Size, offset: F64 }

// Returns the middle of each item.
pub fn arrange(items: [Item], ties: [Tie]) -> List<F64> {
  var pulls = List.filled(items.size, List<Pull>())
  for tie in ties {
    pulls[tie.a].push(Pull { other: tie.b, offset: tie.b_offset - tie.a_offset })
    pulls[tie.b].push(Pull { other: tie.a, offset: tie.a_offset - tie.b_offset })
  }

  var middles = List.filled(items.size, 0.0)
  top = items.map(item => item.row).max() else return middles
  for sweep in 0..sweeps {
    // The first sweeps look only one way, which untangles the ties. The rest straighten them.
    is_late = sweep >= sweeps / 2
    for row in 0..=top {
      settle(edit middles, items, pulls, row, other => is_late or other < row)
    }

    for row in reverse 0..top {
      settle(edit middles, items, pulls, row, other => is_late or other > row)
    }
  }

  middles
}

fn settle(
  edit middles: List<F64>,
  items: [Item],
  pulls: [List<Pull>],
  row: Int,
  heeds_row: fn(Int) -> Bool,
) {
  var wishes = List<(Size, F64)>()
  for index, item in items {
    if item.row != row { continue }
    heeded = pulls[index].filter(pull => heeds_row(items[pull.other].row))
    total = heeded.sum(pull => middles[pull.other] + pull.offset)
    wishes.push((index, if heeded.is_empty() { middles[index] } else { total / F64(heeded.size) }))
  }

  wishes.sort_with((a, b) => a.1 < b.1 or (a.1 == b.1 and middles[a.0] < middles[b.0]))
  placed = spread(wishes.map(wish => wish.1), wishes.map(wish => items[wish.0].width))
  for at, (index, _) in wishes { middles[index] = placed[at] }
}

// Items that have been pushed up against each other, and now move as one.
data Run { count: Int, width: F64, left: F64 }

// Moves items as little as it can to part them, and keeps their order.
fn spread(wished: [F64], widths: [F64]) -> List<F64> {
  var runs = List<Run>()
  for at, width in widths {
    var run = Run { count: 1, width, left: wished[at] - width / 2.0 }
    while runs.last() is some(last) and last.left + last.width > run.left {
      run = merged(last, run)
      runs.pop()
    }

    runs.push(run)
  }

  var middles = List<F64>()
  for run in runs {
    var left = run.left
    for _ in 0..run.count {
      width = widths[middles.size]
      middles.push(left + width / 2.0)
      left += width
    }
  }

  middles
}

fn merged(first: Run, second: Run) -> Run {
  count = first.count + second.count
  total = first.left * F64(first.count) + (second.left - first.width) * F64(second.count)
  Run { count, width: first.width + second.width, left: total / F64(count) }
}
