// The ways to look at a survey, and the tabs that switch among them.
import widgets/tabs
import ./dates { Dates }
import ./diagram { Diagram }
import ./evidence { Evidence }
import ./viaduct { Viaduct }

table Screen | label: Str {
  sequence   | "Sequence"
  dates      | "Dates"
  viaduct    | "Viaduct"
  evidence   | "Evidence"
}

var screen = Screen.sequence

pub view ScreenTabs() {
  <tabs.Tabs
    id="screens"
    aria-label="Views"
    items={Screen.all}
    selected={@screen}
    on.select={@screen = value}
  >
    view label(item) { {item.label} }
  </tabs.Tabs>
}

pub view CurrentScreen() {
  <tabs.Panel id="screens" class="screen">
    match @screen {
      :sequence => <Diagram/>
      :dates => <Dates/>
      :viaduct => <Viaduct/>
      :evidence => <Evidence/>
    }
  </tabs.Panel>
}
