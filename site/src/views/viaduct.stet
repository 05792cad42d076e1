// The viaduct as it stood in any year, as far as the evidence can say.
import extra/zoomable { Zoomable }
import ../drawing/elevation { height, width }
import ../notebook
import ../rules/years { Presence }
import ../selection
import ./marks { Mark, add_mark, move_mark }
import ./observations { Name }
import ./scenery { Scenery }
import ./swatch { Swatch }

var wanted_year: Int? = none

// It's none if nothing has been dated.
live year: Int? =
  notebook.scale.map(scale => (@wanted_year else scale.end).clamp(scale.first, scale.end))

fn presence_of(work: Int) -> Presence {
  notebook.found.years(work).presence_after(@year else return :perhaps)
}

pub view Viaduct() {
  <div class="viaduct">
    <Zoomable label="The viaduct" most={24.0}><Picture/></Zoomable>
    <div class="listing">
      <div class="controls"><YearSlider/><MarkButton/></div>
      <div class="roll">
        for presence in Presence.all { <Roll presence={presence}/> }
      </div>
    </div>
  </div>
}

view Picture() {
  is_unbuilt = @year is not none
    and not notebook.survey.works.is_empty()
    and notebook.survey.works.all((number, _) => presence_of(number) == :not_yet)

  <svg id="elevation" viewBox="0 0 {width(notebook.survey.arches)} {height}">
    <Scenery arches={notebook.survey.arches} is_unbuilt={is_unbuilt}/>
    for number, work in notebook.survey.works key number {
      spot = work.spot else continue
      <Mark number={number} work={work} saved_spot={spot} presence={presence_of(number)}/>
    }
  </svg>
}

view YearSlider() {
  if notebook.scale is some(scale) and @year is some(year) {
    <h2>"At the end of {year}"</h2>
    <input
      type="range"
      aria-label="Year shown"
      min={scale.first}
      max={scale.end}
      value={year}
      on.input={@wanted_year = value}
    />
  } else {
    <p class="muted">"Add a date, and you can see how the viaduct stood in any year."</p>
  }
}

view MarkButton() {
  if selection.work is some(number) {
    if notebook.survey.works[number].spot is none {
      <button class="small" on.click={await add_mark(number)}>"Add its mark"</button>
    } else {
      <button class="small" on.click={await move_mark(number, none)}>"Remove its mark"</button>
    }
  } else {
    <small class="muted">"Choose a work to mark it, and drag the mark into place."</small>
  }
}

view Roll(presence: Presence) {
  works = notebook.survey.works.keys().filter(number => presence_of(number) == presence)

  <section class="roll-{presence.name}">
    <h3>"{presence.label} ({works.size})"</h3>
    <ul>
      for number in works {
        <li>
          <Swatch material={notebook.survey.works[number].material}/><Name number={number}/>
        </li>
      }
    </ul>
  </section>
}
