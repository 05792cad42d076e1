import unicode
import ../recording
import ../rules/survey { Answer, Photograph }
import ../selection
import ../views/observations { StandingBadge }
import ./forms { Frame, submit }

// With no number, it adds a photograph.
pub view PhotographForm(number: Int?) {
  var draft = first_draft(number)
  var answers = Map.of(forms.seen.works.keys(), work => (work, first_answer(work, number)))
  var problem = ""

  fn save() {
    photograph = Photograph { name: unicode.trim(@draft.name), note: unicode.trim(@draft.note) }

    // Another tab may have changed the rest meanwhile, and they're left as it has them.
    changed = @answers.filter((work, answer) => answer != first_answer(work, number))
    @problem = await submit(
      () => selection.choose(
        await recording.record_photograph(forms.seen, number, photograph, changed)
      )
    )
  }

  <Frame
    title={if number is none { "Add a photograph" } else { "Edit this photograph" }}
    fields={(@draft, @answers)}
    problem={@problem}
    on.save={await save()}
  >
    <label>
      "Name"
      <input
        value={edit @draft.name}
        placeholder="Postcard from the north bank"
        autocomplete="off"
        autofocus
      />
    </label>
    <label>
      "Notes"
      <textarea rows="2" value={edit @draft.note} placeholder="Where it's kept"></textarea>
    </label>
    if not @answers.is_empty() {
      <div class="row">
        <h3>"What it shows"</h3>
        <button
          type="button"
          class="small end"
          on.click={for work in @answers.keys() { @answers[work] = :there }}
        >
          "Set all to “there”"
        </button>
      </div>
      <div class="answers">
        for work, answer in @answers key work {
          <AnswerField
            work={work}
            answer={answer}
            is_set_aside={stays_set_aside(work, answer, number)}
            on.pick={@answers[work] = value}
          />
        }
      </div>
    }
  </Frame>
}

// Tab goes from work to work, and the arrow keys choose.
view AnswerField(work: Int, answer: Answer, is_set_aside: Bool, on.pick: Answer) {
  name = forms.seen.name_of(work)

  <div class="answer" role="radiogroup" aria-label={name}>
    <strong>
      {name} if is_set_aside { " " <StandingBadge standing={:set_aside}/> }
    </strong>
    for choice in Answer.all {
      <label>
        <input
          type="radio"
          name="work-{work}"
          aria-label="{name}: {choice.label}"
          checked={answer == choice}
          on.change={on.pick(choice)}
        />
        {choice.label}
      </label>
    }
  </div>
}

fn first_draft(number: Int?) -> Photograph {
  forms.seen.photographs[number else return Photograph { name: "" }]
}

fn first_answer(work: Int, photograph: Int?) -> Answer {
  forms.seen.answer(work, photograph else return :cant_tell)
}

fn stays_set_aside(work: Int, answer: Answer, photograph: Int?) -> Bool {
  id = forms.seen.find_sighting(work, photograph else return false) else return false
  forms.seen.observations[id].is_set_aside and answer == first_answer(work, photograph)
}
