// Observations, written out as sentences.
import ../notebook
import ../rules/survey { Finding }
import ../selection

pub view Sentence(finding: Finding) {
  <span class="sentence">
    match finding {
      :link(link) => {
        <WorkName number={link.subject}/>
        " {link.contact.verb} "
        <WorkName number={link.object}/>
      }
      :dating(dating) => {
        <WorkName number={dating.work}/>
        " is dated {dating.years.label()}"
      }
    }
  </span>
}

pub view WorkName(number: Int) {
  work = notebook.survey.works.get(number) else return

  <button type="button" class="link work-name" on.click={selection.choose(number)}>
    {work.name}
  </button>
}

// The observations behind a conclusion.
pub view Reasons(ids: [Int]) {
  <ol class="reasons">
    for id in ids {
      observation = notebook.survey.observations.get(id) else continue
      <li>
        <Sentence finding={observation.finding}/>
        if not observation.source.is_empty() { <small>{observation.source}</small> }
      </li>
    }
  </ol>
}
