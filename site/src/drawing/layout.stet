// Where each box and link of the diagram goes. Phases are rows, laid like courses of stone with
// the oldest at the bottom. Works that have no place yet wait in rows above them all.
import ../rules/analysis { Analysis }
import ../rules/survey { Link, Survey }
import ./rows { Item, Tie }
import ./wires { Point, Route, Wire, box_height, box_width }

pub const row_height = 112.0

const slot_width = box_width + 30.0
const lane_width = 22.0
const left_margin = 132.0  // The phases' names go here.
const right_margin = 16.0

// A small survey is drawn on a sheet of this size, so that its boxes aren't enormous.
const least_width = 880.0
const least_rows = 5

pub data Layout { width: F64, height: F64, boxes: Map<Int, Point>, wires: List<Wire> }

// The top of a row, where the first phase is row 1.
pub fn Layout.top_of(self, row: Int) -> F64 { @height - F64(row) * row_height }

pub fn Layout.work_at(self, point: Point) -> Int? {
  for work, middle in @boxes {
    is_level = (point.y - middle.y).abs() <= box_height / 2.0
    if is_level and (point.x - middle.x).abs() <= box_width / 2.0 { return work }
  }

  none
}

// A box, or a lane for a link that passes through a row, as a part of one of the items.
data Stop { item: Size, offset: F64 = 0.0 }

data Plan { items: List<Item> = [], ties: List<Tie> = [], stops: Map<Int, Stop> = Map() }

pub fn lay_out(survey: Survey, found: Analysis, shows_implied: Bool) -> Layout {
  // A link is left out only if it's set aside, or is implied and those aren't wanted.
  claim every id: Int {
    result.wires.any(wire => wire.id == id) == is_shown(id, survey, found, shows_implied)
  }

  var plan = Plan {}
  for phase in 1..=found.phase_count() { plan.add_row(phase, found.works_in(phase), found) }
  for at, works in waiting_rows(found) { plan.add_row(found.phase_count() + 1 + at, works, found) }

  var paths = List<(Int, List<Stop>)>()
  for id, observation in survey.observations {
    invariant every other: Int {
      paths.any(path => path.0 == other)
        == (is_shown(other, survey, found, shows_implied) and not _rest.has(other))
    }

    standing = found.standings[id]
    if standing == :set_aside or (standing == :implied and not shows_implied) { continue }
    if observation.finding is :link(link) { paths.push((id, plan.add_path(link))) }
  }

  (width, height, middles) = plan.placed()
  Layout {
    width,
    height,
    boxes: Map.of(plan.stops.keys(), work => (work, plan.stops[work].point(middles))),
    wires: wires.trace_all(paths.map(((id, stops)) => Route {
      id,
      points: stops.map(it => it.point(middles)),
    })),
  }
}

spec fn is_shown(id: Int, survey: Survey, found: Analysis, shows_implied: Bool) -> Bool {
  survey.observations.get(id)?.finding is some(:link(_)) and match found.standings.get(id) {
    some(:in_use) | some(:disputed) => true
    some(:implied) => shows_implied
    some(:set_aside) | none => false
  }
}

// Someone may enter dozens of boxes before any link, and one long row would shrink them to specks.
fn waiting_rows(found: Analysis) -> List<List<Int>> {
  works = found.works_in(none)
  widest_phase = List.filled_by(found.phase_count(), at => found.works_in(at + 1).size).max() else 0
  var row_size = max(4, widest_phase)
  while row_size * row_size < works.size { row_size += 1 }
  works.chunks(row_size).map(row => row.map(work => work))
}

// Works that were built together are one item, so that they stay side by side.
fn Plan.add_row(edit self, row: Int, works: [Int], found: Analysis) {
  for work in works {
    if @stops.has(work) { continue }
    group = works.filter(other => found.order(work, other) == :together)
    for at, member in group {
      @stops[member] = Stop {
        item: @items.size,
        offset: (F64(at) - F64(group.size - 1) / 2.0) * slot_width,
      }
    }

    @items.push(Item { row, width: F64(group.size) * slot_width })
  }
}

// Keeps a lane clear in each row that the link passes, so that it never runs behind a box.
fn Plan.add_path(edit self, link: Link) -> List<Stop> {
  (start, end) = (@stops[link.subject], @stops[link.object])
  (from, to) = (@items[start.item].row, @items[end.item].row)
  if from == to { return [start, end] }

  var stops: List<Stop> = [start]
  for step in 1..(to - from).abs() {
    stops.push(Stop { item: @items.size })
    @items.push(Item { row: if from < to { from + step } else { from - step }, width: lane_width })
  }

  stops.push(end)
  for at in 1..stops.size {
    (a, b) = (stops[at - 1], stops[at])
    @ties.push(Tie { a: a.item, b: b.item, a_offset: a.offset, b_offset: b.offset })
  }

  stops
}

// Returns the sheet's width and height, and the middle of each item on it.
fn Plan.placed(self) -> (F64, F64, List<Point>) {
  xs = rows.arrange(@items, @ties)
  left = List.filled_by(xs.size, at => xs[at] - @items[at].width / 2.0).min() else 0.0
  right = List.filled_by(xs.size, at => xs[at] + @items[at].width / 2.0).max() else 0.0
  width = max(least_width, left_margin + right - left + right_margin)
  height = F64(max(least_rows, @items.map(item => item.row).max() else 0)) * row_height

  shift = (left_margin + width - right_margin - left - right) / 2.0
  middles = List.filled_by(xs.size, at => Point {
    x: (xs[at] + shift).round(),
    y: height - (F64(@items[at].row) - 0.5) * row_height,
  })

  (width, height, middles)
}

fn Stop.point(self, middles: [Point]) -> Point {
  Point { x: middles[@item].x + @offset, y: middles[@item].y }
}
