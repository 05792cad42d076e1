// Which works the links put no later than which, directly or through other works.

pub type Precedence { rows: List<List<Bool>> }
  claim every row in @rows { row.size == @rows.size }
  claim every a in 0..@rows.size { @rows[a][a] }
  claim every a in 0..@rows.size {
    every b in 0..@rows.size {
      every c in 0..@rows.size {
        if @rows[a][b] and @rows[b][c] { @rows[a][c] }
      }
    }
  }

pub fn Precedence.new(count: Size) -> Precedence {
  claim result.size() == count
  claim every a in 0..count {
    every b in 0..count { result.leads(a, b) == (a == b) }
  }

  Precedence { rows: List.filled_by(count, a => List.filled_by(count, b => a == b)) }
}

pub fn Precedence.size(self) -> Size { @rows.size }

// Whether a chain of links leads from `a` to `b`, which makes `a` earlier or built with it.
pub fn Precedence.leads(self, a: Int, b: Int) -> Bool {
  require 0 <= a < @size() and 0 <= b < @size()

  @rows[a][b]
}

// Leaves out all but the first `count` works, and keeps the chains that ran through the others.
pub fn Precedence.of_first(self, count: Size) -> Precedence {
  require count <= @size()
  claim result.size() == count
  claim every a in 0..count {
    every b in 0..count { result.leads(a, b) == @leads(a, b) }
  }

  Precedence { rows: List.filled_by(count, a => List.filled_by(count, b => @rows[a][b])) }
}

// Adds a link, so that all that leads to `from` leads on to all that `to` does.
pub fn Precedence.join(edit self, from: Size, to: Size) {
  require from < @size() and to < @size()
  claim @size() == old @size()
  claim every a in 0..@size() {
    every b in 0..@size() {
      @leads(a, b)
        == ((old self).leads(a, b) or ((old self).leads(a, from) and (old self).leads(to, b)))
    }
  }

  onward = copy @rows[to]
  for done, edit row in @rows {
    invariant every a in 0..@rows.size {
      @rows[a].size == onward.size and every b in 0..onward.size {
        @rows[a][b] == ((old @rows)[a][b] or (a < done and (old @rows)[a][from] and onward[b]))
      }
    }

    // A row that already has `to` has all that follows it.
    if row[from] and not row[to] { include(edit row, onward) }
  }
}

fn include(edit row: List<Bool>, more: [Bool]) {
  require row.size == more.size
  claim row.size == more.size
  claim every at in 0..row.size { row[at] == ((old row)[at] or more[at]) }

  for at, is_included in more {
    if is_included { row[at] = true }
  }
}

// How many works lead to this one, counting itself.
pub fn Precedence.depth(self, work: Size) -> Size {
  require work < @size()

  @rows.count(row => row[work])
}

pub proof fn depth_grows(order: Precedence, a: Size, b: Size) {
  require a < order.size() and b < order.size() and order.leads(a, b)
  claim order.depth(a) <= order.depth(b)
  claim order.leads(b, a) or order.depth(a) < order.depth(b)
}
