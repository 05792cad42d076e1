// One work in the diagram.
import ../drawing/wires { Point, box_height, box_width }
import ../drawing/wrap { box_lines }
import ../notebook
import ../rules/ordering { Order }
import ../selection
import ./comparison { tint_of }
import ./swatch { Hatching }

pub view WorkBox(number: Int, at: Point, ...g) {
  work = notebook.survey.works.get(number) else return
  years = notebook.found.years(number).label()
  lines = box_lines(work.name)

  <g
    class="box"
    role="button"
    tabindex="0"
    aria-label="{work.name}, {years}"
    aria-pressed={selection.work == number}
    data-tip={work.name}
    data-work="{number}"
    style.translate="{at.x - box_width / 2.0}px {at.y - box_height / 2.0}px"
    on.keydown.enter={selection.choose(number)}
    on.keydown.space.prevent={selection.choose(number)}
    ...
  >
    <rect class="face" width={box_width} height={box_height} rx="5"/>
    if selection.work is some(chosen) and chosen != number {
      order = notebook.found.order(number, chosen)
      <OrderMark order={order} label={order.name} is_compared={selection.other == number}/>
    } else if selection.photograph is some(chosen) {
      answer = notebook.found.answer(number, chosen)
      <OrderMark order={tint_of(answer)} label={answer.label}/>
    }
    <g transform="translate(9 15) scale(1.25)"><Hatching material={work.material}/></g>
    for index, line in lines key index {
      <text class="name" x="47" y={35 - 8 * lines.size + 15 * index}>{line}</text>
    }
    <text class="years" x="47" y={37 + 7 * lines.size}>{years}</text>
    if is_in_doubt(number) { <DoubtMark/> }
  </g>
}

// Says where a box stands relative to the chosen work or photograph.
view OrderMark(order: Order, label: Str, is_compared: Bool = false) {
  width = if label.size > 10 { 76.0 } else { 62.0 }

  <g class="mark order-{order.name}" class.compared={is_compared}>
    <rect class="tint" width={box_width} height={box_height} rx="5"/>
    <rect class="tag" x={box_width - 4.0 - width} y="-8" width={width} height="15" rx="7.5"/>
    <text x={box_width - 4.0 - width / 2.0} y="3">{label}</text>
  </g>
}

fn is_in_doubt(number: Int) -> Bool {
  notebook.found.contradictions.any(
    ids => ids.any(id => notebook.survey.observations[id].finding.mentions(number))
  )
}

view DoubtMark() {
  <g class="doubt"><circle r="9"/><text y="4.5">"!"</text></g>
}
