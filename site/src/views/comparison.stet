// Where every other work stands relative to the chosen one, and why.
import ../notebook
import ../rules/ordering { Order }
import ../selection
import ./observations { Reasons }

table heading(order: Order) -> Str {
  :later     => "Later"
  :together  => "Built with it"
  :earlier   => "Earlier"
  :unordered => "Unordered"
}

pub view Comparison(work: Int) {
  others = notebook.survey.works.keys().filter(other => other != work)

  if others.is_empty() { return }

  <section class="stack">
    <h3>"Before and after"</h3>
    for order in [Order.later, :together, :earlier, :unordered] {
      group = others.filter(other => notebook.found.order(other, work) == order)
      if not group.is_empty() { <Group order={order} works={group}/> }
    }
    <div id="verdict" role="status">
      if selection.other is some(other) {
        <Verdict work={work} other={other}/>
      } else {
        <p class="muted">"Pick one of these to see why."</p>
      }
    </div>
  </section>
}

view Group(order: Order, works: [Int]) {
  <div class="group order-{order.name}">
    <h4>{heading(order)}</h4>
    for number in works {
      <button
        class="plain"
        aria-pressed={selection.other == number}
        on.click={selection.compare_with(number)}
      >
        {notebook.survey.name_of(number)}
      </button>
    }
  </div>
}

view Verdict(work: Int, other: Int) {
  (name, other_name) = (notebook.survey.name_of(work), notebook.survey.name_of(other))
  order = notebook.found.order(other, work)

  <div class="verdict order-{order.name}">
    <strong>
      match order {
        :earlier => "{other_name} is earlier than {name}."
        :later => "{other_name} is later than {name}."
        :together => "{other_name} was built with {name}."
        :unordered => "{other_name} and {name} are unordered."
      }
    </strong>
    if order == :unordered {
      <p>
        "No chain of links joins them, and their dates don't part them. Either could have come first."
        if not notebook.found.contradictions.is_empty() {
          " Observations that need another look aren't counted."
        }
      </p>
    } else {
      <Reasons ids={selection.reasons}/>
    }
  </div>
}
