// The shape of a viaduct, seen from the side. It's a sketch to mark things on, and not to scale.
import ../rules/survey { ArchCount, Spot }

pub const height = 520
pub const parapet_top = 112
pub const springing = 240  // The arches begin to curve at this height.

const abutment = 90
const bay = 160
const radius = 58
const batter = 7  // Each side of a pier is this much wider at its foot.

pub fn width(arches: ArchCount) -> Int { 2 * abutment + arches * bay }

// The whole wall as an SVG path, with each arch cut out of it.
pub fn outline(arches: ArchCount) -> Text {
  var path = "M0 {parapet_top} V{height}"
  for middle in middles(arches) {
    path.add(
      " H{middle - radius + batter} L{curve(middle, radius)} L{middle + radius - batter} {height}"
    )
  }

  "{path} H{width(arches)} V{parapet_top} Z"
}

// A path along the middle of each arch's ring of stones.
pub fn rings(arches: ArchCount, thickness: Int) -> Text {
  middles(arches).map(middle => "M{curve(middle, radius + thickness / 2)}").join(" ")
}

fn middles(arches: ArchCount) -> List<Int> {
  List.filled_by(arches, at => abutment + at * bay + bay / 2)
}

fn curve(middle: Int, size: Int) -> Text {
  "{middle - size} {springing} A{size} {size} 0 0 1 {middle + size} {springing}"
}

// The nearest spot that's on the drawing, so that a mark can't be dragged out of reach.
pub fn nearest_spot(x: Int, y: Int, arches: ArchCount) -> Spot {
  claim 0 < result.x < width(arches) and 0 < result.y < height

  Spot { x: x.clamp(20, width(arches) - 20), y: y.clamp(20, height - 35) }
}

expect width(5) == 980
expect outline(1) == "M0 112 V520 H119 L112 240 A58 58 0 0 1 228 240 L221 520 H340 V112 Z"
