import ../notebook
import ../rules/survey { dating }
import ../rules/years { Span, Year }
import ./forms { ObservationFrame }

table Wording | label: Str {
  exactly     | "in the year"
  between     | "between two years"
  since       | "no earlier than"
  until       | "no later than"
}

// `id` is that of the observation that's being corrected, if any.
pub view DatingForm(id: Int?, subject: Int, first_years: Span) {
  var wording = wording_of(first_years)
  var year = text_of(if first_years.from is none { first_years.to } else { first_years.from })
  var last_year = text_of(first_years.to)
  live verb = if forms.seen.photographs.has(subject) { "taken" } else { "made" }

  // The name keeps up with another tab, which may rename or remove the subject.
  live name: Text = if notebook.survey.has(subject) {
    notebook.survey.name_of(subject)
  } else {
    "It"
  }

  <ObservationFrame
    noun="date"
    id={id}
    fields={(@wording, @year, @last_year)}
    entry={entry_for(subject, @wording, @year, @last_year)}
    hint="A ledger, a datestone or a photograph"
  >
    <label>
      "{@name} was {@verb}"
      <select aria-label="When it was {@verb}" value={edit @wording}>
        for choice in Wording.all { <option value={choice.name}>{choice.label}</option> }
      </select>
    </label>
    <label>
      if @wording == :between { "First year" } else { "Year" }
      <input inputmode="numeric" autocomplete="off" autofocus value={edit @year}/>
    </label>
    if @wording == :between {
      <label>
        "Last year" <input inputmode="numeric" autocomplete="off" value={edit @last_year}/>
      </label>
    }
  </ObservationFrame>
}

fn entry_for(subject: Int, wording: Wording, year_text: Str, last_text: Str) -> forms.Entry {
  not_a_year = forms.Entry.mistake("Write each year in four figures, such as 1887.")
  year = read_year(year_text) else return not_a_year
  last = if wording == :between { read_year(last_text) else return not_a_year } else { year }
  if last < year { return :mistake("The first year can't be after the last.") }

  :ready(dating(subject, match wording {
    :exactly | :between => Span { from: year, to: last }
    :since => Span { from: year }
    :until => Span { to: year }
  }))
}

fn read_year(text: Str) -> Year? { Year.of(try text.trim().to_int()) }

fn text_of(year: Year?) -> Text {
  if year is some(known) { "{known}" } else { "" }
}

fn wording_of(years: Span) -> Wording {
  if years.from == years.to { return :exactly }
  if years.to is none { :since } else if years.from is none { :until } else { :between }
}
