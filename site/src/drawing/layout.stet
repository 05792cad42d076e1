// Where each box and link of the diagram goes. Phases are rows, laid like courses of stone with
// the oldest at the bottom. Works that have no place yet wait in rows above them all.
import ../rules/analysis { Analysis, analyze }
import ../rules/pasts { is_sound }
import ../rules/survey { Link, Survey }
import ./rows { Item, Tie }
import ./wires { Point, Route, Wire, box_height, box_width }

part promises
part proofs/layout

pub const row_height = 112.0

const slot_width = box_width + 30.0
const lane_width = 22.0
const left_margin = 132.0  // The phases' names go here.
const right_margin = 16.0

// A small survey is drawn on a sheet of this size, so that its boxes aren't enormous.
const least_width = 880.0
const least_rows = 5

// A row of `long_row` boxes is still about full size. A folded row is shorter, since the links of
// its phase's other rows have to get past it.
const long_row = 4
const short_row = 3

// The rows of a phase, from `row` up. With no phase, they hold the works that have no place yet.
pub data Course { key row: Int, row_count: Int, phase: Int? }

pub data Layout {
  width: F64,
  height: F64,
  courses: List<Course>,
  boxes: Map<Int, Point>,
  wires: List<Wire>,
  // The ids of the links that the others in this view imply, whether or not they have wires.
  implied: Set<Int>,
}

// The top of a row, where the lowest is row 1.
pub fn Layout.top_of(self, row: Int) -> F64 { @height - F64(row) * row_height }

pub fn Layout.work_at(self, point: Point) -> Int? {
  for work, middle in @boxes {
    is_level = (point.y - middle.y).abs() <= box_height / 2.0
    if is_level and (point.x - middle.x).abs() <= box_width / 2.0 { return work }
  }

  none
}

// A box, or a lane for a link that passes through a row, as a part of one of the items.
data Stop { item: Size, offset: F64 = 0.0 }

// The stops of the link that has this id, from its subject's box to its object's.
data LinkPath { id: Int, stops: List<Stop> }

// What's in each row, before anything has a place along it.
data Plan {
  row_count: Int = 0,
  courses: List<Course> = [],
  items: List<Item> = [],
  ties: List<Tie> = [],
  stops: Map<Int, Stop> = Map(),
}

// Only the works that are `kept` get a box.
pub fn lay_out(survey: Survey, found: Analysis, kept: Set<Int>, shows_implied: Bool) -> Layout {
  claim result.has_lines_for(survey, kept, shows_implied)

  // The switch counts just the links that it would add, and none of them is disputed.
  claim result.implied == found.implied_among(links_in_view(survey, kept).keys())
  claim every id in result.implied {
    is_in_view(id, survey, kept) and found.is_undisputed_link(id)
  }

  // In any view, hiding a link loses nothing, and no link that the others imply is left in sight.
  claim if not shows_implied {
    found.are_just_enough(result.wire_ids(), links_in_view(survey, kept).keys())
  }

  // The whole diagram hides just the links that Evidence calls implied.
  claim if identical(found, analyze(survey)) and keeps_every_work(kept, survey) {
    found.calls_implied(result.implied) and every id: Int {
      result.wire_ids().has(id)
        == (survey.has_link(id) and (shows_implied or found.standings.get(id) != :implied))
    }
  }

  links = links_in_view(survey, kept)
  proof whole_view_has_every_link(survey, found, kept, links.keys())
  implied = found.implied_among(links.keys())
  shown = links.filter((id, _) => shows_implied or not implied.has(id))

  var plan = choose_plan(survey, found, kept)
  paths = plan.add_paths(shown)
  layout = plan.sheet(paths, implied)
  prove if not shows_implied {
    found.leaves_out(layout.wire_ids(), links.keys(), layout.implied)
  }

  layout
}

// The links between these works that aren't set aside, by their ids.
fn links_in_view(survey: Survey, kept: Set<Int>) -> Map<Int, Link> {
  claim every id: Int { result.has(id) == is_in_view(id, survey, kept) }

  var links = Map<Int, Link>()
  for id, observation in survey.observations {
    invariant every other: Int {
      links.has(other) == (is_in_view(other, survey, kept) and not _rest.has(other))
    }

    :link(link) = observation.finding else continue
    is_kept = kept.has(link.subject) and kept.has(link.object)
    if is_kept and not observation.is_set_aside { links[id] = link }
  }

  links
}

// A few boxes of one phase would be too small to read in one row. So a view that leaves boxes out
// is folded, if its sheet has the rows to spare.
fn choose_plan(survey: Survey, found: Analysis, kept: Set<Int>) -> Plan {
  if kept.size < survey.works.size {
    folded = plan_for(found, kept, true)
    if folded.row_count <= least_rows { return folded }
  }

  plan_for(found, kept, false)
}

fn plan_for(found: Analysis, kept: Set<Int>, folds: Bool) -> Plan {
  var plan = Plan {}, widest = 0
  for phase in 1..=found.phase_count() {
    works = found.works_in(phase).filter(it => kept.has(it))
    if works.is_empty() { continue }
    course = if folds and works.size > long_row { short_rows(works, found) } else { [works] }
    for row in course { widest = max(widest, row.size) }
    plan.add_course(phase, course, found)
  }

  waiting = found.works_in(none).filter(it => kept.has(it))
  if not waiting.is_empty() { plan.add_course(none, waiting_rows(waiting, widest), found) }
  plan
}

// It never parts works that were built together, however many they are.
fn short_rows(works: [Int], found: Analysis) -> List<List<Int>> {
  var full = List<List<Int>>(), row = List<Int>()
  for work in works {
    group = works.filter(other => found.order(work, other) == :together)
    if group[0] != work { continue }
    if not row.is_empty() and row.size + group.size > short_row { full.push(replace(edit row, [])) }
    row.extend(group)
  }

  full + [row]
}

// Someone may enter dozens of boxes before any link, and one long row would shrink them to specks.
fn waiting_rows(works: [Int], widest_phase: Int) -> List<List<Int>> {
  var row_size = max(long_row, widest_phase)
  while row_size * row_size < works.size { row_size += 1 }
  works.chunks(row_size).map(row => row.map(work => work))
}

fn Plan.add_course(edit self, phase: Int?, rows_of_works: [List<Int>], found: Analysis) {
  @courses.push(Course { row: @row_count + 1, row_count: rows_of_works.size, phase })
  for works in rows_of_works {
    @row_count += 1
    @add_row(@row_count, works, found)
  }
}

// Works that were built together are one item, so that they stay side by side.
fn Plan.add_row(edit self, row: Int, works: [Int], found: Analysis) {
  for work in works {
    if @stops.has(work) { continue }
    group = works.filter(other => found.order(work, other) == :together)
    for at, member in group {
      @stops[member] = Stop {
        item: @items.size,
        offset: (F64(at) - F64(group.size - 1) / 2.0) * slot_width,
      }
    }

    @items.push(Item { row, width: F64(group.size) * slot_width })
  }
}

fn Plan.add_paths(edit self, links: Map<Int, Link>) -> List<LinkPath> {
  claim every id: Int { result.any(path => path.id == id) == links.has(id) }

  var paths = List<LinkPath>()
  for id, link in links { paths.push(LinkPath { id, stops: @add_path(link) }) }

  paths
}

// Keeps a lane clear in each row that the link passes, so that it never runs behind a box.
fn Plan.add_path(edit self, link: Link) -> List<Stop> {
  (start, end) = (@stops[link.subject], @stops[link.object])
  (from, to) = (@items[start.item].row, @items[end.item].row)
  if from == to { return [start, end] }

  var stops: List<Stop> = [start]
  for step in 1..(to - from).abs() {
    stops.push(Stop { item: @items.size })
    @items.push(Item { row: if from < to { from + step } else { from - step }, width: lane_width })
  }

  stops.push(end)
  for at in 1..stops.size {
    (a, b) = (stops[at - 1], stops[at])
    @ties.push(Tie { a: a.item, b: b.item, a_offset: a.offset, b_offset: b.offset })
  }

  stops
}

// Gives each box its place, and each path its wire.
fn Plan.sheet(self, paths: [LinkPath], implied: Set<Int>) -> Layout {
  claim every id: Int {
    result.wire_ids().has(id) == paths.any(path => path.id == id)
  }

  claim result.implied == implied

  (width, height, middles) = @placed()
  routes = paths.map(path => Route { id: path.id, points: path.stops.map(it => it.point(middles)) })
  Layout {
    width,
    height,
    courses: @courses,
    boxes: Map.of(@stops.keys(), work => (work, @stops[work].point(middles))),
    wires: wires.trace_all(routes),
    implied,
  }
}

// Returns the sheet's width and height, and the middle of each item on it.
fn Plan.placed(self) -> (F64, F64, List<Point>) {
  xs = rows.arrange(@items, @ties)
  left = List.filled_by(xs.size, at => xs[at] - @items[at].width / 2.0).min() else 0.0
  right = List.filled_by(xs.size, at => xs[at] + @items[at].width / 2.0).max() else 0.0
  width = max(least_width, left_margin + right - left + right_margin)
  height = F64(max(least_rows, @items.map(item => item.row).max() else 0)) * row_height

  shift = (left_margin + width - right_margin - left - right) / 2.0
  middles = List.filled_by(xs.size, at => Point {
    x: (xs[at] + shift).round(),
    y: height - (F64(@items[at].row) - 0.5) * row_height,
  })

  (width, height, middles)
}

fn Stop.point(self, middles: [Point]) -> Point {
  Point { x: middles[@item].x + @offset, y: middles[@item].y }
}
