// Where each box and link of the diagram goes. Phases are rows, laid like courses of stone with
// the oldest at the bottom. Works that have no place yet wait in rows above them all.
import ../rules/analysis { Analysis, analyze }
import ../rules/survey { Link, Survey }
import ./rows { Item, Tie }
import ./wires { Point, Route, Wire, box_height, box_width }

pub const row_height = 112.0

const slot_width = box_width + 30.0
const lane_width = 22.0
const left_margin = 132.0  // The phases' names go here.
const right_margin = 16.0

// A small survey is drawn on a sheet of this size, so that its boxes aren't enormous.
const least_width = 880.0
const least_rows = 5

// A row of `long_row` boxes is still about full size. A folded row is shorter, since the links of
// its phase's other rows have to get past it.
const long_row = 4
const short_row = 3

// The rows of a phase, from `row` up. With no phase, they hold the works that have no place yet.
pub data Course { key row: Int, row_count: Int, phase: Int? }

pub data Layout {
  width: F64,
  height: F64,
  courses: List<Course>,
  boxes: Map<Int, Point>,
  wires: List<Wire>,
  // The ids of the links that the others in this view imply, whether or not they have wires.
  implied: Set<Int>,
}

// The top of a row, where the lowest is row 1.
pub fn Layout.top_of(self, row: Int) -> F64 { @height - F64(row) * row_height }

pub fn Layout.work_at(self, point: Point) -> Int? {
  for work, middle in @boxes {
    is_level = (point.y - middle.y).abs() <= box_height / 2.0
    if is_level and (point.x - middle.x).abs() <= box_width / 2.0 { return work }
  }

  none
}

// A box, or a lane for a link that passes through a row, as a part of one of the items.
data Stop { item: Size, offset: F64 = 0.0 }

data Plan {
  row_count: Int = 0,
  courses: List<Course> = [],
  items: List<Item> = [],
  ties: List<Tie> = [],
  stops: Map<Int, Stop> = Map(),
}

// Only the works that are `kept` get a box.
pub fn lay_out(survey: Survey, found: Analysis, kept: Set<Int>, shows_implied: Bool) -> Layout {
  // A link is left out only if one of its boxes is, or it's set aside, or it's implied and those
  // aren't wanted.
  claim every id: Int {
    result.wires.any(wire => wire.id == id)
      == (is_in_view(id, survey, found, kept) and (shows_implied or not result.implied.has(id)))
  }

  // So the switch counts just the links that it would add, and none of them is disputed.
  claim result.implied == found.implied_among(links_between(survey, kept))
  claim if identical(found, analyze(survey)) {
    every id in result.implied {
      is_in_view(id, survey, found, kept) and found.is_undisputed_link(id)
    }
  }

  // In any view, hiding a link loses nothing, and no link that the others imply is left in sight.
  claim if identical(found, analyze(survey)) and not shows_implied {
    found.are_just_enough(result.wire_ids(), links_between(survey, kept))
  }

  var plan = plan_for(found, kept, false)
  if kept.size < survey.works.size {
    // A few boxes of one phase would be too small to read, on a sheet that has rows to spare.
    folded = plan_for(found, kept, true)
    if folded.row_count <= least_rows { plan = folded }
  }

  between = links_between(survey, kept)
  implied = found.implied_among(between)
  var paths = List<(Int, List<Stop>)>()
  for id, observation in survey.observations {
    invariant every other: Int {
      paths.any(path => path.0 == other)
        == (is_in_view(other, survey, found, kept)
          and (shows_implied or not implied.has(other))
          and not _rest.has(other))
    }

    if found.standings[id] == :set_aside or (implied.has(id) and not shows_implied) { continue }
    :link(link) = observation.finding else continue
    if is_among(link, kept) { paths.push((id, plan.add_path(link))) }
  }

  (width, height, middles) = plan.placed()
  layout = Layout {
    width,
    height,
    courses: plan.courses,
    boxes: Map.of(plan.stops.keys(), work => (work, plan.stops[work].point(middles))),
    wires: wires.trace_all(paths.map(((id, stops)) => Route {
      id,
      points: stops.map(it => it.point(middles)),
    })),
    implied,
  }

  prove every id: Int { layout.wire_ids().has(id) == paths.any(path => path.0 == id) }

  prove if identical(found, analyze(survey)) and not shows_implied {
    found.leaves_out(layout.wire_ids(), between, layout.implied)
  }

  layout
}

// The ids of the links between these works.
fn links_between(survey: Survey, kept: Set<Int>) -> List<Int> {
  claim every id: Int { result.has(id) == is_between(id, survey, kept) }

  survey.observations.keys()
    .filter(id => survey.observations[id].finding is :link(link) and is_among(link, kept))
}

fn is_among(link: Link, kept: Set<Int>) -> Bool { kept.has(link.subject) and kept.has(link.object) }

spec fn Layout.wire_ids(self) -> [Int] { @wires.map(wire => wire.id) }

spec fn is_between(id: Int, survey: Survey, kept: Set<Int>) -> Bool {
  survey.observations.get(id)?.finding is some(:link(link))
    and kept.has(link.subject)
    and kept.has(link.object)
}

spec fn is_in_view(id: Int, survey: Survey, found: Analysis, kept: Set<Int>) -> Bool {
  is_between(id, survey, kept)
    and found.standings.get(id) is some(standing)
    and standing != :set_aside
}

fn plan_for(found: Analysis, kept: Set<Int>, folds: Bool) -> Plan {
  var plan = Plan {}, widest = 0
  for phase in 1..=found.phase_count() {
    works = found.works_in(phase).filter(it => kept.has(it))
    if works.is_empty() { continue }
    course = if folds and works.size > long_row { short_rows(works, found) } else { [works] }
    for row in course { widest = max(widest, row.size) }
    plan.add_course(phase, course, found)
  }

  waiting = found.works_in(none).filter(it => kept.has(it))
  if not waiting.is_empty() { plan.add_course(none, waiting_rows(waiting, widest), found) }
  plan
}

// It never parts works that were built together, however many they are.
fn short_rows(works: [Int], found: Analysis) -> List<List<Int>> {
  var full = List<List<Int>>(), row = List<Int>()
  for work in works {
    group = works.filter(other => found.order(work, other) == :together)
    if group[0] != work { continue }
    if not row.is_empty() and row.size + group.size > short_row { full.push(replace(edit row, [])) }
    row.extend(group)
  }

  full + [row]
}

// Someone may enter dozens of boxes before any link, and one long row would shrink them to specks.
fn waiting_rows(works: [Int], widest_phase: Int) -> List<List<Int>> {
  var row_size = max(long_row, widest_phase)
  while row_size * row_size < works.size { row_size += 1 }
  works.chunks(row_size).map(row => row.map(work => work))
}

fn Plan.add_course(edit self, phase: Int?, rows_of_works: [List<Int>], found: Analysis) {
  @courses.push(Course { row: @row_count + 1, row_count: rows_of_works.size, phase })
  for works in rows_of_works {
    @row_count += 1
    @add_row(@row_count, works, found)
  }
}

// Works that were built together are one item, so that they stay side by side.
fn Plan.add_row(edit self, row: Int, works: [Int], found: Analysis) {
  for work in works {
    if @stops.has(work) { continue }
    group = works.filter(other => found.order(work, other) == :together)
    for at, member in group {
      @stops[member] = Stop {
        item: @items.size,
        offset: (F64(at) - F64(group.size - 1) / 2.0) * slot_width,
      }
    }

    @items.push(Item { row, width: F64(group.size) * slot_width })
  }
}

// Keeps a lane clear in each row that the link passes, so that it never runs behind a box.
fn Plan.add_path(edit self, link: Link) -> List<Stop> {
  (start, end) = (@stops[link.subject], @stops[link.object])
  (from, to) = (@items[start.item].row, @items[end.item].row)
  if from == to { return [start, end] }

  var stops: List<Stop> = [start]
  for step in 1..(to - from).abs() {
    stops.push(Stop { item: @items.size })
    @items.push(Item { row: if from < to { from + step } else { from - step }, width: lane_width })
  }

  stops.push(end)
  for at in 1..stops.size {
    (a, b) = (stops[at - 1], stops[at])
    @ties.push(Tie { a: a.item, b: b.item, a_offset: a.offset, b_offset: b.offset })
  }

  stops
}

// Returns the sheet's width and height, and the middle of each item on it.
fn Plan.placed(self) -> (F64, F64, List<Point>) {
  xs = rows.arrange(@items, @ties)
  left = List.filled_by(xs.size, at => xs[at] - @items[at].width / 2.0).min() else 0.0
  right = List.filled_by(xs.size, at => xs[at] + @items[at].width / 2.0).max() else 0.0
  width = max(least_width, left_margin + right - left + right_margin)
  height = F64(max(least_rows, @items.map(item => item.row).max() else 0)) * row_height

  shift = (left_margin + width - right_margin - left - right) / 2.0
  middles = List.filled_by(xs.size, at => Point {
    x: (xs[at] + shift).round(),
    y: height - (F64(@items[at].row) - 0.5) * row_height,
  })

  (width, height, middles)
}

fn Stop.point(self, middles: [Point]) -> Point {
  Point { x: middles[@item].x + @offset, y: middles[@item].y }
}
