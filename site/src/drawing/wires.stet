// The curve that draws each link.

pub const box_width = 184.0
pub const box_height = 60.0

const port_gap = 24.0
const arch_height = 28.0

pub data Point { x: F64, y: F64 }

// Goes from the middle of a link's subject to the middle of its object, with a point in each row.
pub data Route { id: Int, points: List<Point> }

// `id` is the observation's, and `path` is an SVG path from `start` to `end`. It arrives going
// in the direction `heading`, in degrees clockwise from rightward.
pub data Wire { key id: Int, start: Point, end: Point, path: Text, heading: F64 }

pub fn trace_all(routes: [Route]) -> List<Wire> {
  claim result.size == routes.size and every at, wire in result { wire.id == routes[at].id }

  routes.map(route => if route.is_level() {
    level_wire(route, routes)
  } else {
    upright_wire(route, routes)
  })
}

fn Route.is_level(self) -> Bool { @points[0].y == @points[1].y }

fn upright_wire(route: Route, routes: [Route]) -> Wire {
  (points, last) = (route.points, route.points.size - 1)
  start = port(points[0], points[1], route.id, routes)
  end = port(points[last], points[last - 1], route.id, routes)
  half = if start.y < end.y { box_height / 2.0 } else { -box_height / 2.0 }

  // It bends only in the gaps between the rows, where there are no boxes.
  var path = "M{start.x} {start.y}", pen = start
  for lane in points[1..last] {
    path.add(bend(pen, Point { x: lane.x, y: lane.y - half }))
    pen = Point { x: lane.x, y: lane.y + half }
    path.add(" V{pen.y}")
  }

  // It ends with a straight piece, so that its tip stands square to the box.
  path.add("{bend(pen, Point { x: end.x, y: end.y - half / 3.0 })} L{end.x} {end.y}")
  Wire { id: route.id, start, end, path, heading: if start.y < end.y { 90.0 } else { 270.0 } }
}

fn bend(from: Point, to: Point) -> Text {
  middle = (from.y + to.y) / 2.0
  " C{from.x} {middle} {to.x} {middle} {to.x} {to.y}"
}

// Where a wire meets a box. Those on one edge are spaced out, in the order of where they lead.
fn port(box: Point, toward: Point, id: Int, routes: [Route]) -> Point {
  var count = 0.0, before = 0.0
  for route in routes {
    next = route.point_beside(box) else continue
    if next.y != toward.y { continue }
    count += 1.0
    if next.x < toward.x or (next.x == toward.x and route.id < id) { before += 1.0 }
  }

  gap = min(port_gap, (box_width - port_gap) / count)
  Point {
    x: (box.x + (before - (count - 1.0) / 2.0) * gap).round(),
    y: box.y + if toward.y > box.y { box_height / 2.0 } else { -box_height / 2.0 },
  }
}

// Returns none unless the route begins or ends at this box.
fn Route.point_beside(self, box: Point) -> Point? {
  last = @points.size - 1
  if @points[0] == box {
    @points[1]
  } else if @points[last] == box {
    @points[last - 1]
  } else {
    none
  }
}

// The first link between two neighbors goes straight across, and any other arches over the row.
fn level_wire(route: Route, routes: [Route]) -> Wire {
  (from, to) = (route.points[0], route.points[1])
  way = if from.x < to.x { 1.0 } else { -1.0 }
  earlier = routes.count(it => it.id < route.id and it.points.has(from) and it.points.has(to))
  if earlier == 0 and (to.x - from.x).abs() < 2.0 * box_width {
    start = Point { x: from.x + way * box_width / 2.0, y: from.y }
    end = Point { x: to.x - way * box_width / 2.0, y: to.y }
    path = "M{start.x} {start.y} L{end.x} {end.y}"
    return Wire { id: route.id, start, end, path, heading: if from.x < to.x { 0.0 } else { 180.0 } }
  }

  inset = way * max(0.0, box_width / 2.0 - 14.0 * F64(earlier + 1))
  start = Point { x: from.x + inset, y: from.y - box_height / 2.0 }
  end = Point { x: to.x - inset, y: start.y }
  top = start.y - arch_height
  path = "M{start.x} {start.y} C{start.x} {top} {end.x} {top} {end.x} {end.y}"
  Wire { id: route.id, start, end, path, heading: 90.0 }
}
