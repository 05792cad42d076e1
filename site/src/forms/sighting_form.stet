import ../rules/survey { Answer, Sighting, sighting }
import ./forms { ObservationFrame }

// Corrects one sighting. They're added in their photograph's form.
pub view SightingForm(id: Int, first: Sighting) {
  var answer = first.answer()

  <ObservationFrame
    noun="sighting"
    id={id}
    fields={@answer}
    entry={:ready(sighting(first.work, @answer == :there, first.photograph))}
    hint="Who saw it, and where in the picture"
  >
    <label>
      "In {forms.seen.name_of(first.photograph)}, {forms.seen.name_of(first.work)} is"
      <select aria-label="What it shows" autofocus value={edit @answer}>
        for choice in [Answer.there, :not_yet_there] {
          <option value={choice.name}>{choice.label}</option>
        }
      </select>
    </label>
  </ObservationFrame>
}
