// One link in the diagram, and the key to them all.
import ../drawing/wires { Point, Wire }
import ../rules/analysis { Standing }
import ../rules/survey { Contact }

pub view Line(wire: Wire, contact: Contact, standing: Standing, ...g) {
  <g class="wire {contact.name} {standing.name}" ...>
    <path class="line" d={wire.path}/>
    // A stripe down the middle makes a double line, which is the usual sign for "built with".
    if contact == :built_with { <path class="stripe" d={wire.path}/> }
    <path
      class="tip"
      d={tip_shape(contact)}
      transform="translate({wire.end.x} {wire.end.y}) rotate({wire.heading})"
    />
  </g>
}

// A link's tip is on the older work. A flat foot rests on it, and a wedge cuts into it.
table tip_shape(contact: Contact) -> Str {
  :overlies   => "M-4 -8H0V8H-4Z"
  :cuts       => "M-11 -5.5L1 0L-11 5.5Z"
  :built_with => ""
}

pub view Key() {
  <ul class="key" aria-label="Key">
    <Sample contact={:overlies}>"overlies"</Sample>
    <Sample contact={:cuts}>"cuts through"</Sample>
    <Sample contact={:built_with}>"built with"</Sample>
    <Sample contact={:overlies} standing={:disputed}>"needs another look"</Sample>
  </ul>
}

const sample = Wire {
  id: 0,
  start: Point { x: 1.0, y: 9.0 },
  end: Point { x: 30.0, y: 9.0 },
  path: "M1 9H30",
  heading: 0.0,
}

view Sample(contact: Contact, standing: Standing = :in_use, children: view()) {
  <li>
    <svg viewBox="0 0 32 18" aria-hidden="true">
      <Line wire={sample} contact={contact} standing={standing}/>
    </svg>
    children()
  </li>
}
