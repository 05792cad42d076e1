import extra/panes { Pane, Panes }
import widgets/dialog { ConfirmDialog }
import widgets/shortcuts
import widgets/toasts { ToastList }
import widgets/tooltips { Tooltips }
import ./commands
import ./forms/forms { OpenForm }
import ./notebook
import ./views/screens { CurrentScreen, ScreenTabs }
import ./views/side { Side }
import ./views/toolbar { Toolbar }

const side_by_side = [
  Pane { label: "Survey", least: 360 },
  Pane { label: "Details", size: 380, least: 300 },
]

const stacked = [
  Pane { label: "Survey", least: 120 },
  Pane { label: "Details", size: 260, least: 80 },
]

var is_narrow = false

task follow_window {
  loop {
    @is_narrow = Window.size().0 < 760
    await Window.wait_for(["resize"])
  }
}

view Page() {
  var listener = shortcuts.Listener()

  <div
    class="app"
    on.keydown={
      if @listener.press(event, commands.all) is some(chosen) { commands.perform(chosen) }
    }
  >
    <header>
      <hgroup>
        <p>"Masonry Repair Sequence"</p>
        <h1>{notebook.survey.title}</h1>
      </hgroup>
      <nav><ScreenTabs/></nav>
      <Toolbar/>
    </header>
    <main>
      <Panes
        key={@is_narrow}
        panes={if @is_narrow { stacked } else { side_by_side }}
        is_stacked={@is_narrow}
      >
        view pane(index) {
          if index == 0 { <CurrentScreen/> } else { <Side/> }
        }
      </Panes>
    </main>
    <OpenForm/>
    <ConfirmDialog/>
    <ToastList/>
    <Tooltips popup_class="hint"/>
  </div>
}
