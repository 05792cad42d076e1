// One work in the diagram.
import ../drawing/wires { Point, box_height, box_width }
import ../drawing/wrap { two_lines }
import ../notebook
import ./swatch { Hatching }

pub view WorkBox(number: Int, at: Point, ...g) {
  work = notebook.survey.works.get(number) else return
  years = notebook.found.years(number).label()
  lines = two_lines(work.name, 18)

  <g
    class="box"
    data-work="{number}"
    style.translate="{at.x - box_width / 2.0}px {at.y - box_height / 2.0}px"
    ...
  >
    <rect class="face" width={box_width} height={box_height} rx="5"/>
    <g transform="translate(9 15) scale(1.25)"><Hatching material={work.material}/></g>
    for index, line in lines key index {
      <text class="name" x="47" y={35 - 8 * lines.size + 15 * index}>{line}</text>
    }
    <text class="years" x="47" y={37 + 7 * lines.size}>{years}</text>
  </g>
}
