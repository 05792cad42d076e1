import unicode
import ../notebook
import ../rules/survey { ArchCount }
import ./forms { Frame, submit }

pub view SurveyForm() {
  var typed_title = copy forms.seen.title
  var typed_arches: ArchCount? = forms.seen.arches
  var problem = ""

  fn save() {
    title: Text = unicode.trim(@typed_title)
    arches = @typed_arches else return
    @problem = await submit(
      () => await notebook.change(forms.seen, survey => survey.describe(title, arches))
    )
  }

  <Frame
    title="About this viaduct"
    fields={(@typed_title, @typed_arches)}
    problem={@problem}
    on.save={await save()}
  >
    <label>"Name" <input value={edit @typed_title} autocomplete="off" autofocus/></label>
    <label>"Arches" <input inputmode="numeric" required value={edit @typed_arches}/></label>
  </Frame>
}
