// A work's mark on the viaduct, which can be dragged, or moved with the arrow keys.
import page
import ../drawing/elevation { nearest_spot, springing, width }
import ../notebook
import ../rules/survey { Spot, Work }
import ../rules/years { Presence }
import ../selection
import ./swatch { Hatching }

const key_step = 10

// A press that moves less than this many pixels is a click.
const slack = 4.0

pub fn add_mark(number: Int) {
  await move_mark(number, Spot { x: width(notebook.survey.arches) / 2, y: springing })
  Window.focus("mark-{number}")
}

pub fn move_mark(number: Int, spot: Spot?) {
  await notebook.change_shown(survey => survey.move_mark(number, spot))
}

// It starts from where the mark is when its turn comes, so that quick presses add up. A key that's
// held is one step for Undo, as a drag is.
action nudge(number: Int, right: Int, down: Int, is_held: Bool) {
  overlap if running

  await notebook.change_shown(survey => {
    saved = survey.mark_of(number)
    spot = nearest_spot(saved.x, saved.y, survey.arches)
    survey.move_mark(number, nearest_spot(spot.x + right, spot.y + down, survey.arches))
  }, continues: is_held)
}

fn moved(spot: Spot, right: Int, down: Int) -> Spot {
  nearest_spot(spot.x + right, spot.y + down, notebook.survey.arches)
}

pub view Mark(number: Int, work: Work, saved_spot: Spot, presence: Presence) {
  var press: PointerEvent? = none
  var dragged_to: Spot? = none

  // The viaduct may have lost some arches since the mark was made.
  live spot = moved(saved_spot, 0, 0)
  live shown = @dragged_to else @spot

  fn follow(pointer: PointerEvent) {
    start = copy (@press else return)
    (right, down) = (pointer.client_x - start.client_x, pointer.client_y - start.client_y)
    if pointer.id != start.id or (@dragged_to is none and right.abs() + down.abs() < slack) {
      return
    }

    scale = F64(width(notebook.survey.arches)) / (page.rect("#glen") else return).width
    @dragged_to = moved(
      @spot,
      (right * scale).round().to_int() else return,
      (down * scale).round().to_int() else return,
    )
  }

  fn let_go() { (@press, @dragged_to) = (none, none) }

  // It stays where it was dropped until that's saved, so that it doesn't jump back meanwhile.
  action drop() {
    overlap if running

    @press = none
    await move_mark(number, @dragged_to else return)
    if @press is none { @dragged_to = none }
  }

  fn hear(key: KeyEvent) {
    match key.key {
      "Enter" | " " => selection.choose(number)
      "ArrowLeft" => nudge(number, -key_step, 0, key.repeat)
      "ArrowRight" => nudge(number, key_step, 0, key.repeat)
      "ArrowUp" => nudge(number, 0, -key_step, key.repeat)
      "ArrowDown" => nudge(number, 0, key_step, key.repeat)
      "Escape" if @press is not none => let_go()
      else => return
    }

    key.prevent_default()
  }

  <g
    id="mark-{number}"
    class="pin {presence.name}"
    role="button"
    tabindex="0"
    aria-label="Mark of {work.name}"
    aria-pressed={selection.work == number}
    transform="translate({@shown.x} {@shown.y})"
    on.pointerdown={
      event.stop_propagation()
      if event.button == 0 { (@press, @dragged_to) = (event, none) }
    }
    on.pointermove={follow(event)}
    on.pointerup={if @press is not none { drop() }}
    on.pointercancel={let_go()}
    on.click={selection.choose(number)}
    on.keydown={hear(event)}
  >
    <rect class="rim" x="-15" y="-15" width="30" height="30" rx="6"/>
    <g class="sign" transform="translate(-12 -12)"><Hatching material={work.material}/></g>
    <text y="30">
      {work.name} if presence == :perhaps { "?" }
    </text>
  </g>
}
