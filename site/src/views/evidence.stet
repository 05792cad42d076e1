// Every observation, and what has become of it.
import fields
import extra/data_table { DataTable, actions_column, column }
import ../notebook
import ../rules/wording
import ./observations { ObservationButtons, Sentence, StandingBadge }

data Row { id: Int, sentence: Text, source: Text, standing: Text }
Row is fields.Fields

pub view Evidence() {
  live columns = [
    column("sentence", "Observation", cell_class: "wrap"),
    column("source", "Source", cell_class: "wrap"),
    column("standing", "Standing", filter: true),
    actions_column("Actions", width: 120),
  ]
  live listing =
    data_table.table(notebook.survey.observations.keys().map(row_for), row => "{row.id}", @columns)

  <div class="listing">
    <DataTable
      table={@listing}
      label="Evidence"
      empty="Links, dates and sightings will be listed here as you add them."
    >
      view cell(row, field) { <Cell id={row.id} field={field}/> }
    </DataTable>
  </div>
}

fn row_for(id: Int) -> Row {
  observation = notebook.survey.observations[id]
  sentence = wording.sentence(notebook.survey, observation.finding)
  Row { id, sentence, source: observation.source, standing: notebook.found.standings[id].label }
}

view Cell(id: Int, field: Str) {
  observation = notebook.survey.observations.get(id) else return

  match field {
    "sentence" => <Sentence finding={observation.finding}/>
    "source" => "{observation.source}"
    "standing" => <StandingBadge standing={notebook.found.standings[id]}/>
    else => <ObservationButtons id={id}/>
  }
}
