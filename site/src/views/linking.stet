// Drawing a link: a box is dragged onto another, and then a menu asks how the two meet.
import page
import widgets/menus
import widgets/toasts
import ../drawing/layout { Layout }
import ../drawing/wires { Point }
import ../notebook
import ../recording
import ../refusals
import ../rules/survey { Finding, link }
import ../rules/wording { sentence }
import ../selection

// A press that moves less than this many pixels is a click.
const slack = 6.0

// `pressed_at` is in the window's pixels. `tip` is on the sheet, and is none until it has moved.
data Drag { pointer: Int, from: Int, pressed_at: Point, tip: Point? = none, over: Int? = none }
data Question { from: Int, to: Int, at: Point }

var drag: Drag? = none
var question: Question? = none

// The box that the link would go to.
pub live target: Int? = if @question is some(question) { question.to } else { @drag?.over }

pub fn press(number: Int, event: PointerEvent) {
  // A finger draws only from the chosen box, so that it can still pan and pinch over the others.
  if event.button != 0 or (event.touch and selection.work != number) { return }
  event.stop_propagation()
  @drag = Drag { pointer: event.id, from: number, pressed_at: in_window(event) }
}

pub fn follow(event: PointerEvent, sheet: Layout) {
  held = copy (@drag else return)
  distance = (event.client_x - held.pressed_at.x).abs() + (event.client_y - held.pressed_at.y).abs()
  if held.pointer != event.id or (held.tip is none and distance < slack) { return }

  frame = page.rect("#sheet") else return
  scale = sheet.width / frame.width
  tip = Point { x: (event.client_x - frame.x) * scale, y: (event.client_y - frame.y) * scale }
  over = sheet.work_at(tip)
  @drag = Drag { ..held, tip, over: if over == held.from { none } else { over } }
}

pub fn release(event: PointerEvent) {
  held = copy (@drag else return)
  if held.pointer != event.id { return }
  @drag = none
  if held.over is some(to) {
    @question = Question { from: held.from, to, at: in_window(event) }
  }
}

pub fn cancel() { @drag = none }

fn in_window(event: PointerEvent) -> Point { Point { x: event.client_x, y: event.client_y } }

// The line that follows the pointer.
pub view Thread(sheet: Layout) {
  if @drag is some(held) and held.tip is some(tip) and sheet.boxes.get(held.from) is some(start) {
    <g class="thread">
      <line x1={start.x} y1={start.y} x2={tip.x} y2={tip.y}/>
      <circle cx={tip.x} cy={tip.y} r="5"/>
    </g>
  }
}

pub view LinkMenu() {
  Question { from, to, at } = @question else return

  if not (notebook.survey.works.has(from) and notebook.survey.works.has(to)) { return }

  <menus.ContextMenu
    anchor={:point(at.x, at.y)}
    popup_label="How do they meet?"
    on.close={@question = none}
  >
    <Choice finding={link(from, :overlies, to)}/>
    <Choice finding={link(from, :cuts, to)}/>
    <Choice finding={link(from, :built_with, to)}/>
    <hr/>
    <Choice finding={link(to, :overlies, from)}/>
    <Choice finding={link(to, :cuts, from)}/>
  </menus.ContextMenu>
}

view Choice(finding: Finding) {
  <menus.MenuItem on.click={record(finding)}>{sentence(notebook.survey, finding)}</menus.MenuItem>
}

action record(finding: Finding) {
  overlap if running

  refusal = await refusals.attempt(() => await recording.record(copy notebook.survey, finding))
  if refusal is some(reason) { toasts.show(reason) }
}
