// Observations, written out as sentences.
import icons
import ../forms/forms
import ../notebook
import ../rules/analysis { Standing }
import ../rules/survey { Finding }
import ../rules/wording { Wording }
import ../selection
import ./icon_button { IconButton }

pub view Sentence(finding: Finding) {
  Wording { subject, words, object } = Wording.of(finding)

  <span class="sentence">
    <Name number={subject}/>
    {words}
    if object is some(number) { <Name number={number}/> }
  </span>
}

// The name of a work or a photograph, which chooses it.
pub view Name(number: Int) {
  if not notebook.survey.has(number) { return }

  <button type="button" class="link work-name" on.click={selection.choose(number)}>
    {notebook.survey.name_of(number)}
  </button>
}

// The observations behind a conclusion.
pub view Reasons(ids: [Int]) {
  <ol class="reasons">
    for id in ids {
      observation = notebook.survey.observations.get(id) else continue
      <li>
        <Sentence finding={observation.finding}/>
        if not observation.source.is_empty() { <small>{observation.source}</small> }
      </li>
    }
  </ol>
}

pub view ObservationList(ids: [Int], shows_standing: Bool = true) {
  <ul class="observations">
    for id in ids {
      observation = notebook.survey.observations.get(id) else continue
      standing = notebook.found.standings[id]
      <li class.aside={observation.is_set_aside}>
        <div>
          <Sentence finding={observation.finding}/>
          if not observation.source.is_empty() { <small>{observation.source}</small> }
          if shows_standing and standing != :in_use {
            <div><StandingBadge standing={standing}/></div>
          }
        </div>
        <ObservationButtons id={id}/>
      </li>
    }
  </ul>
}

pub view StandingBadge(standing: Standing) {
  <span class="badge" class.danger={standing == :disputed} class.success={standing == :in_use}>
    {standing.label}
  </span>
}

pub view ObservationButtons(id: Int) {
  observation = notebook.survey.observations.get(id) else return
  sentence = wording.sentence(notebook.survey, observation.finding)
  is_aside = observation.is_set_aside
  toggle = if is_aside { "Put back" } else { "Set aside" }

  <div class="buttons">
    <IconButton
      class="small"
      icon={icons.pencil}
      tip="Correct"
      label="Correct: {sentence}"
      on.click={forms.open(:correction(id, observation.finding))}
    />
    <IconButton
      class="small"
      icon={if is_aside { icons.archive_restore } else { icons.archive }}
      tip={toggle}
      label="{toggle}: {sentence}"
      on.click={set_aside(id, not is_aside)}
    />
    <IconButton
      class="small"
      icon={icons.trash_2}
      tip="Remove"
      label="Remove: {sentence}"
      on.click={remove(id)}
    />
  </div>
}

action set_aside(id: Int, is_set_aside: Bool) {
  overlap if running

  await notebook.change_shown(survey => survey.set_aside(id, is_set_aside))
}

action remove(id: Int) {
  overlap if running

  await notebook.change_shown(survey => survey.remove_observation(id))
}
