// How an observation reads, whether it's written as plain text or with names that can be chosen.
import ./survey { Finding, Survey }

// The name of `subject`, then `words`, and then the name of any `object`. `words` has the spaces.
pub data Wording { subject: Int, words: Text, object: Int? = none }

pub fn Wording.of(finding: Finding) -> Wording {
  match finding {
    :link(it) => Wording { subject: it.subject, words: " {it.contact.verb} ", object: it.object }
    :dating(it) => Wording { subject: it.subject, words: " is dated {it.years.label()}" }
    :sighting(it) => Wording {
      subject: it.work,
      words: " is {it.answer().label} in ",
      object: it.photograph,
    }
  }
}

pub fn sentence(survey: Survey, finding: Finding) -> Text {
  wording = Wording.of(finding)
  object = if wording.object is some(number) { survey.name_of(number) } else { "" }
  "{survey.name_of(wording.subject)}{wording.words}{object}"
}
