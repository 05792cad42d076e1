import ./notebook
import ./views/diagram { Diagram }

view Page() {
  <div class="app">
    <header>
      <hgroup>
        <p>"Masonry Repair Sequence"</p>
        <h1>{notebook.survey.title}</h1>
      </hgroup>
    </header>
    <main><Diagram/></main>
  </div>
}
