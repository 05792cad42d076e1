// The panel beside the diagram, which has the chosen work or photograph, or else an introduction.
import widgets/shortcuts
import ../commands
import ../example { example_survey }
import ../notebook
import ../selection
import ../survey_files
import ./doubts { Doubts, DoubtsReminder }
import ./inspector { Inspector, PhotographInspector }

pub view Side() {
  // The inner part starts afresh for each work, and the outer one keeps the focus meanwhile.
  <aside aria-label="Details" tabindex="-1">
    <div class="details" key={selection.chosen else 0}>
      if notebook.is_unreadable {
        <p class="alert warning">
          "The survey saved in this browser couldn't be read, so this is the example. You can still download it from the Survey menu."
        </p>
      }
      if selection.work is some(number) {
        <DoubtsReminder/>
        <Inspector number={number}/>
      } else if selection.photograph is some(number) {
        <DoubtsReminder/>
        <PhotographInspector number={number}/>
      } else {
        <Doubts/>
        <Introduction/>
      }
    </div>
  </aside>
}

view Introduction() {
  <section class="stack">
    <h2>"Reading the stonework"</h2>
    <p>
      "Whatever covers or cuts something came after it. From that, and a few records, the page works out the order of the repairs and the years open to each."
    </p>
    <ol>
      <li><strong>"Add a box"</strong> " for each patch, mortar or tie."</li>
      <li>
        <strong>"Drag one box onto another"</strong>
        " to say that it overlies it, cuts through it or was built with it."
      </li>
      <li><strong>"Choose a box"</strong> " to date it, and to see what came before and after."</li>
      <li>
        <strong>"Add a photograph"</strong>
        " to say what was there when it was taken, and what wasn't yet."
      </li>
    </ol>
    <p class="muted">
      "The oldest work is at the bottom, and each box sits as low as the evidence lets it. So a higher box isn't always a later one. Choose either to find out."
    </p>
    if notebook.survey.title == example_survey().title {
      <p>
        "This viaduct is invented, so try anything. "
        <button class="link" on.click={survey_files.start_new()}>"Start your own survey"</button>
      </p>
    }
    <details class="wide-only">
      <summary>"Keys"</summary>
      <shortcuts.Sheet commands={commands.all}/>
      <p class="muted">"Shift-click a second box to compare it with the chosen one."</p>
    </details>
  </section>
}
