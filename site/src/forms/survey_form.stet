import unicode
import ../notebook
import ./forms { Frame }

pub view SurveyForm() {
  var typed_title = copy notebook.survey.title
  var problem = ""

  fn save() {
    title: Text = unicode.trim(@typed_title)
    if title.is_empty() {
      @problem = "Give it a name."
      return
    }

    notebook.change(survey => survey.title = copy title)
    forms.close()
  }

  <Frame title="About this viaduct" problem={@problem} on.save={save()}>
    <label>"Name" <input value={edit @typed_title} autocomplete="off" autofocus/></label>
  </Frame>
}
