// Where every other work stands relative to the chosen work or photograph.
import ../notebook
import ../rules/ordering { Order }
import ../rules/survey { Answer }
import ../selection
import ./observations { Reasons }

table heading(order: Order) -> Str {
  :later     => "Later"
  :together  => "Built with it"
  :earlier   => "Earlier"
  :unordered => "Unordered"
}

// A work that's there is earlier than the photograph, and is colored as such.
pub table tint_of(answer: Answer) -> Order {
  :there         => :earlier
  :not_yet_there => :later
  :cant_tell     => :unordered
}

// The works that stand alike. `order` gives them their color.
data Group { key order: Order, title: Text, works: List<Int> }

pub view Comparison(work: Int) {
  others = notebook.survey.works.keys().filter(other => other != work)
  groups = [Order.later, :together, :earlier, :unordered].map(order => Group {
    order,
    title: heading(order),
    works: others.filter(other => notebook.found.order(other, work) == order),
  })

  <Groups title="Before and after" groups={groups}>
    <div id="verdict" role="status">
      if selection.other is some(other) {
        <Verdict work={work} other={other}/>
      } else {
        <p class="muted">"Pick one of these to see why."</p>
      }
    </div>
  </Groups>
}

// It says in words what the boxes' marks do.
pub view Answers(photograph: Int) {
  works = notebook.survey.works.keys()
  groups = Answer.all.map(answer => Group {
    order: tint_of(answer),
    title: answer.label,
    works: works.filter(work => notebook.found.answer(work, photograph) == answer),
  })

  <Groups title="By all the evidence" groups={groups}/>
}

// An empty group is left out, and so is the whole section if they all are.
view Groups(title: Str, groups: [Group], children: view()) {
  if groups.all(group => group.works.is_empty()) { return }

  <section class="stack">
    <h3>{title}</h3>
    for group in groups {
      if group.works.is_empty() { continue }
      <div class="group order-{group.order.name}">
        <h4>{group.title}</h4>
        for number in group.works { <CompareButton number={number}/> }
      </div>
    }
    children()
  </section>
}

view CompareButton(number: Int) {
  <button
    class="plain"
    aria-pressed={selection.other == number}
    on.click={selection.compare_with(number)}
  >
    {notebook.survey.name_of(number)}
  </button>
}

view Verdict(work: Int, other: Int) {
  (name, other_name) = (notebook.survey.name_of(work), notebook.survey.name_of(other))
  order = notebook.found.order(other, work)

  <div class="verdict order-{order.name}">
    <strong>
      match order {
        :earlier => "{other_name} is earlier than {name}."
        :later => "{other_name} is later than {name}."
        :together => "{other_name} was built with {name}."
        :unordered => "{other_name} and {name} are unordered."
      }
    </strong>
    if order == :unordered {
      <p>
        "Nothing recorded puts either first."
        if not notebook.found.contradictions.is_empty() {
          " Observations that need another look aren't counted."
        }
      </p>
    } else {
      <Reasons ids={selection.reasons}/>
    }
  </div>
}
