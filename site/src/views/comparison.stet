// Where every other work stands relative to the chosen work or photograph.
import ../notebook
import ../rules/ordering { Order }
import ../rules/survey { Answer }
import ../selection
import ./observations { Reasons }

table heading(order: Order) -> Str {
  :later     => "Later"
  :together  => "Built with it"
  :earlier   => "Earlier"
  :unordered => "Unordered"
}

// A work that's there is earlier than the photograph, and is colored as such.
pub table tint_of(answer: Answer) -> Order {
  :there         => :earlier
  :not_yet_there => :later
  :cant_tell     => :unordered
}

pub view Comparison(work: Int) {
  others = notebook.survey.works.keys().filter(other => other != work)

  if others.is_empty() { return }

  <section class="stack">
    <h3>"Before and after"</h3>
    for order in [Order.later, :together, :earlier, :unordered] {
      group = others.filter(other => notebook.found.order(other, work) == order)
      if not group.is_empty() {
        <Group order={order} title={heading(order)} works={group}/>
      }
    }
    <div id="verdict" role="status">
      if selection.other is some(other) {
        <Verdict work={work} other={other}/>
      } else {
        <p class="muted">"Pick one of these to see why."</p>
      }
    </div>
  </section>
}

// It says in words what the boxes' marks do.
pub view Answers(photograph: Int) {
  works = notebook.survey.works.keys()

  if works.is_empty() { return }

  <section class="stack">
    <h3>"By all the evidence"</h3>
    for answer in Answer.all {
      group = works.filter(work => notebook.found.answer(work, photograph) == answer)
      if not group.is_empty() {
        <Group order={tint_of(answer)} title={answer.label} works={group}/>
      }
    }
  </section>
}

view Group(order: Order, title: Str, works: [Int]) {
  <div class="group order-{order.name}">
    <h4>{title}</h4>
    for number in works {
      <button
        class="plain"
        aria-pressed={selection.other == number}
        on.click={selection.compare_with(number)}
      >
        {notebook.survey.name_of(number)}
      </button>
    }
  </div>
}

view Verdict(work: Int, other: Int) {
  (name, other_name) = (notebook.survey.name_of(work), notebook.survey.name_of(other))
  order = notebook.found.order(other, work)

  <div class="verdict order-{order.name}">
    <strong>
      match order {
        :earlier => "{other_name} is earlier than {name}."
        :later => "{other_name} is later than {name}."
        :together => "{other_name} was built with {name}."
        :unordered => "{other_name} and {name} are unordered."
      }
    </strong>
    if order == :unordered {
      <p>
        "Nothing recorded puts either first."
        if not notebook.found.contradictions.is_empty() {
          " Observations that need another look aren't counted."
        }
      </p>
    } else {
      <Reasons ids={selection.reasons}/>
    }
  </div>
}
