// The field above the diagram, and how many boxes it leaves.
import ../notebook
import ../show_only
import ./linking

pub view ShowOnlyBar() {
  claim never uses Storage

  // The bar takes the focus when its button goes. The field would bring up a phone's keyboard.
  <div class="show-only" role="search" tabindex="-1">
    <label>
      "Show only"
      <input
        value={show_only.text}
        placeholder="Part of a name"
        autocomplete="off"
        autocapitalize="off"
        spellcheck="false"
        on.input={
          // The boxes may move, so a link that's half drawn is dropped.
          linking.cancel()
          show_only.set_text(value)
        }
      />
    </label>
    <span class="count" role="status">
      if show_only.has_text {
        "{show_only.works.size} of {notebook.survey.works.size.with_noun("box", "boxes")}"
      }
    </span>
    if show_only.has_text {
      <button class="small" on.click={show_only.clear()}>"Clear"</button>
    }
  </div>
}
