// The sequence: a box for each work, in courses from the oldest at the bottom to the newest.
import extra/zoomable { Zoom, Zoomable }
import ../drawing/layout { lay_out, row_height }
import ../forms/forms
import ../notebook
import ../rules/analysis { Standing }
import ../selection
import ../show_only
import ./box { WorkBox }
import ./linking { LinkMenu, Thread }
import ./show_only_bar { ShowOnlyBar }
import ./wire { Key, Line }

var shows_implied = false

live kept = Set.of(show_only.works)
live sheet = lay_out(notebook.survey, notebook.found, @kept, @shows_implied)

pub view Diagram() {
  var zoom = Zoom.new()

  // A new box, or those that the field leaves, would otherwise appear out of sight.
  task show_all {
    restart on show_only.works.size, show_only.text

    @zoom = Zoom.new()
  }

  <div class="diagram">
    <ShowOnlyBar/>
    <div class="frame">
      if notebook.survey.works.is_empty() {
        <Welcome/>
      } else if show_only.works.is_empty() {
        <NoMatch/>
      } else {
        <Zoomable label="Sequence diagram" fills={true} most={24.0} zoom={edit @zoom}>
          <Drawing/>
        </Zoomable>
      }
    </div>
    <footer>
      <Key/>
      <label>
        <input type="checkbox" role="switch" checked={edit @shows_implied}/>
        "Show {@sheet.implied.size.with_noun("implied link", "implied links")}"
      </label>
    </footer>
    <LinkMenu/>
  </div>
}

view Welcome() {
  <div class="empty">
    <h2>"Nothing surveyed yet"</h2>
    <p>"The original masonry is a good place to begin, since everything else rests on it."</p>
    <button on.click={forms.open(:new_work)}>"Add the first box"</button>
  </div>
}

view NoMatch() {
  <div class="empty">
    <h2>"No box matches"</h2>
    <p>"Try a shorter part of its name. A number has to be typed whole."</p>
  </div>
}

view Drawing() {
  <svg id="sequence" viewBox="0 0 {@sheet.width} {@sheet.height}">
    <rect id="sheet" width={@sheet.width} height={@sheet.height} fill="none"/>
    <Courses/>
    for wire in @sheet.wires {
      if notebook.survey.observations[wire.id].finding is :link(link) {
        <Line
          wire={wire}
          contact={link.contact}
          standing={standing_in_view(wire.id)}
          class.reason={selection.reasons.has(wire.id)}
          data-link="{link.subject}-{link.object}"
        />
      }
    }
    for number in show_only.works {
      <WorkBox
        number={number}
        at={@sheet.boxes[number]}
        class.target={linking.target == number}
        on.pointerdown={linking.press(number, event)}
        on.pointermove={linking.follow(event, @sheet)}
        on.pointerup={linking.release(event)}
        on.pointercancel={linking.cancel()}
        on.click={
          if event.shift { selection.compare_with(number) } else { selection.choose(number) }
        }
      />
    }
    <Thread sheet={@sheet}/>
  </svg>
}

// A link that the whole survey implies may still be needed here.
fn standing_in_view(id: Int) -> Standing {
  if notebook.found.standings[id] == :disputed { return :disputed }
  if @sheet.implied.has(id) { :implied } else { :in_use }
}

view Courses() {
  count = @sheet.courses.count(course => course.phase is not none)

  for at, course in @sheet.courses {
    if course.phase is some(phase) {
      years = notebook.found.phase_years(phase)
      detail = if years.is_open() { "No limits yet" } else { years.label() }
      <Course
        row={course.row}
        row_count={course.row_count}
        name="Phase {phase}"
        detail={detail}
        class.shaded={(count - at) % 2 == 1}
      />
    } else {
      <Course
        row={course.row}
        row_count={course.row_count}
        name="Not placed"
        detail="No evidence yet"
      />
    }
  }
}

view Course(row: Int, row_count: Int, name: Str, detail: Str, ...g) {
  height = F64(row_count) * row_height

  <g class="course" transform="translate(0 {@sheet.top_of(row)})" ...>
    // It runs past the sheet's edges, to fill a frame that's wider.
    <rect
      x={-2.0 * @sheet.height}
      y={row_height - height}
      width={@sheet.width + 4.0 * @sheet.height}
      height={height}
    />
    <text class="course-name" x="18" y="54">{name}</text>
    <text class="course-years" x="18" y="72">{detail}</text>
  </g>
}
