// Each material's hatching, as on a surveyor's drawing, so that color isn't the only sign of it.
import ../rules/survey { Material }

// Each is drawn in a square of 24.
table hatching(material: Material) -> Str {
  :stone    => "M0 8H24M0 16H24M8 0V8M18 0V8M13 8V16M3 8V16M8 16V24M18 16V24"
  :patch    => "M0 8L8 0M0 16L16 0M1 23L23 1M8 24L24 8M16 24L24 16"
  :mortar   => "M5 5h1M13 4h1M19 7h1M9 10h1M16 13h1M4 14h1M11 17h1M19 19h1M5 20h1"
  :iron     => "M5 12a7 7 0 1 0 14 0a7 7 0 1 0-14 0M7 7L17 17M17 7L7 17"
  :concrete => "M4 9l3-5l3 5zM14 19l3-5l3 5zM16 6h1M6 17h1M12 12h1M20 9h1"
  :opening  => "M13 1L9 8L15 12L10 18L12 23M15 12L20 14"
}

// For use inside an <svg>.
pub view Hatching(material: Material) {
  <g class="hatching material-{material.name}">
    <rect width="24" height="24" rx="3"/>
    <path d={hatching(material)}/>
  </g>
}

pub view Swatch(material: Material) {
  <svg class="swatch" viewBox="0 0 24 24" aria-hidden="true"><Hatching material={material}/></svg>
}
