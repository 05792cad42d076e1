// Every photograph and every work from oldest to newest, with a bar for the years that are open to
// it.
import fields
import icons { Icon }
import extra/data_table { column }
import ../drawing/time_scale { TimeScale }
import ../notebook
import ../rules/years { Span }
import ../selection
import ./observations { Name }
import ./swatch { Swatch }

data Row { number: Int, name: Text, phase: Int?, earliest: Int?, latest: Int? }
Row is fields.Fields

pub view Dates() {
  <div class="listing">
    if not notebook.survey.photographs.is_empty() {
      <h2>"Photographs"</h2>
      <Photographs/>
      <h2>"Works"</h2>
    }
    <Works/>
    <p class="muted">
      "A dark bar has a record of its own, and a pale one is worked out from other evidence. A bar fades where nothing limits it."
    </p>
  </div>
}

fn year_columns() -> List<data_table.Column> {
  [
    column("earliest", "Earliest"),
    column("latest", "Latest"),
    column("bar", "Possible years", cell_class: "bar-cell wide-only", has_data: false),
  ]
}

view Works() {
  live columns =
    [column("name", "Work", cell_class: "wrap"), column("phase", "Phase")] + year_columns()
  live listing = data_table.table(
    notebook.survey.works.keys().map(row_for),
    row => "{row.number}",
    @columns,
    default_sort: "phase,earliest,latest",
  )

  <data_table.Toolbar table={@listing}/>
  <Rows listing={@listing} label="Dates" empty="Add a box, and its dates will be worked out here."/>
  <data_table.Footer table={@listing}/>
}

view Photographs() {
  live columns = [column("name", "Photograph", cell_class: "wrap")] + year_columns()
  live listing = data_table.table(
    notebook.survey.photographs.keys().map(row_for),
    row => "{row.number}",
    @columns,
    default_sort: "earliest,latest",
  )

  // The controls stay once a longer page is chosen, so that it can be shortened again.
  live has_pages = @listing.page_count > 1 or @listing.records.size > data_table.Query {}.page_size

  <div class="photographs">
    <Rows listing={@listing} label="Photographs"/>
    if @has_pages { <data_table.Footer table={@listing}/> }
  </div>
}

view Rows(listing: data_table.table<Row>, label: Str, empty: Str = "") {
  <data_table.Table table={listing} label={label} empty={empty}>
    view cell(row, field) { <Cell row={row} field={field}/> }
    view header(index, shown) {
      if shown.field == "bar" and notebook.scale is some(scale) {
        <th class="bar-cell" aria-label={shown.label}><Axis scale={scale}/></th>
      } else {
        <data_table.Header table={listing} index={index} column={shown}/>
      }
    }
  </data_table.Table>
}

fn row_for(number: Int) -> Row {
  years = notebook.found.years(number)
  phase = notebook.found.places.get(number)?.first
  Row {
    number,
    name: notebook.survey.name_of(number),
    phase,
    earliest: years.from,
    latest: years.to,
  }
}

view Cell(row: Row, field: Str) {
  if not notebook.survey.has(row.number) { return }

  match field {
    "name" => <span class="work" class.chosen={selection.chosen == row.number}>
      if notebook.survey.works.get(row.number) is some(work) {
        <Swatch material={work.material}/>
      } else {
        <Icon name={icons.camera}/>
      }
      <Name number={row.number}/>
    </span>
    "phase" => "{plainly(row.phase)}"
    "earliest" => "{plainly(row.earliest)}"
    "latest" => "{plainly(row.latest)}"
    else => if notebook.scale is some(scale) {
      <Bar
        scale={scale}
        years={notebook.found.years(row.number)}
        has_record={has_record(row.number)}
      />
    }
  }
}

// The table would put a comma in a year.
fn plainly(number: Int?) -> Text {
  if number is some(known) { "{known}" } else { "–" }
}

fn has_record(number: Int) -> Bool {
  notebook.survey.observations.any(
    (id, it) => it.finding is :dating(dating)
      and dating.subject == number
      and notebook.found.standings[id] == :in_use
  )
}

view Axis(scale: TimeScale) {
  <div class="track">
    for year in scale.marks() {
      <span class="year" style.left="{scale.percent(year)}%">"{year}"</span>
    }
  </div>
}

view Bar(scale: TimeScale, years: Span, has_record: Bool) {
  (left, right) = scale.bar(years)

  <div class="track" role="img" aria-label={years.label()}>
    for year in scale.marks() {
      <span class="rule" style.left="{scale.percent(year)}%"></span>
    }
    <span
      class="bar"
      class.recorded={has_record}
      class.open-start={years.from is none}
      class.open-end={years.to is none}
      style.left="{left}%"
      style.width="{right - left}%"
    ></span>
  </div>
}
