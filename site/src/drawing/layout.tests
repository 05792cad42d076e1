import ../example { example_survey }
import ../rules/analysis { analyze }
import ../rules/helpers { Entry, Truth, WorkNumber, made_true, nth_number, survey_of }
import ../rules/survey { Work, dating, link }
import ../rules/years { Span }

fn all_but(survey: Survey, left_out: [WorkNumber]) -> Set<Int> {
  Set.of(survey.works.keys().filter(work => left_out.all(nth => nth_number(nth) != work)))
}

fn is_on_edge(point: Point, middle: Point) -> Bool {
  (across, down) = ((point.x - middle.x).abs() * 2.0, (point.y - middle.y).abs() * 2.0)
  across <= box_width and down <= box_height and (across == box_width or down == box_height)
}

test "boxes are on the sheet and apart, with earlier ones lower" (
  entries: List<Entry>,
  left_out: List<WorkNumber>,
  shows_implied: Bool,
) {
  survey = survey_of(entries)
  found = analyze(survey)
  kept = all_but(survey, left_out)
  layout = lay_out(survey, found, kept, shows_implied)
  expect Set.of(layout.boxes.keys()) == kept
  for work, at in layout.boxes {
    expect left_margin <= at.x - box_width / 2.0 and at.x + box_width / 2.0 <= layout.width
    expect 0.0 < at.y < layout.height and layout.work_at(at) == work
    for other, other_at in layout.boxes {
      if other != work and at.y == other_at.y { expect (at.x - other_at.x).abs() > box_width }
      if found.order(work, other) == :earlier { expect at.y > other_at.y }
      if found.order(work, other) == :together { expect at.y == other_at.y }
    }
  }
}

test "each link runs from its subject's box to its object's" (
  entries: List<Entry>,
  left_out: List<WorkNumber>,
) {
  survey = survey_of(entries)
  kept = all_but(survey, left_out)
  layout = lay_out(survey, analyze(survey), kept, true)
  for id, observation in survey.observations {
    :link(link) = observation.finding else continue
    if observation.is_set_aside or not kept.has(link.subject) or not kept.has(link.object) {
      expect layout.wires.all(it => it.id != id)
      continue
    }

    wire = layout.wires.first_where(it => it.id == id) else panic("link {id} isn't drawn")
    expect is_on_edge(wire.start, layout.boxes[link.subject])
    expect is_on_edge(wire.end, layout.boxes[link.object])
    expect wire.path.starts_with("M{wire.start.x} {wire.start.y} ")
    expect wire.path.ends_with("{wire.end.x} {wire.end.y}")
  }
}

test "each box is in its phase's course, and the rows close up" (
  entries: List<Entry>,
  left_out: List<WorkNumber>,
) {
  survey = survey_of(entries)
  found = analyze(survey)
  layout = lay_out(survey, found, all_but(survey, left_out), false)
  for work, at in layout.boxes {
    course = layout.courses.last_where(it => at.y < layout.top_of(it.row - 1))
      else panic("{work} is in no course")
    expect course.phase == found.places.get(work)?.first
    expect at.y > layout.top_of(course.row + course.row_count - 1)
  }

  phases = Set.of(layout.boxes.keys().map(work => found.places.get(work)?.first))
  expect layout.courses.size == phases.size
  levels = Set.of(layout.boxes.values().map(at => "{at.y}"))
  for row in 1..=levels.size { expect levels.has("{layout.top_of(row) + row_height / 2.0}") }
}

test "the implied links that are offered are just those that would be added" (
  entries: List<Entry>,
  truth: Truth,
  left_out: WorkNumber,
) {
  survey = survey_of(entries.map(entry => made_true(entry, truth)))
  (found, kept) = (analyze(survey), all_but(survey, [left_out]))
  without = lay_out(survey, found, kept, false).wires.map(wire => wire.id)
  all = lay_out(survey, found, kept, true).wires.map(wire => wire.id)
  for shows_implied in [false, true] {
    expect lay_out(survey, found, kept, shows_implied).implied
      == Set.of(all.filter(id => not without.has(id)))
  }
}

test "a view hides the links that a survey of just its own undisputed links would" (
  entries: List<Entry>,
  truth: Truth?,
  left_out: List<WorkNumber>,
) {
  survey = survey_of(entries.map(entry => made_true(entry, truth else return entry)))
  (found, kept) = (analyze(survey), all_but(survey, left_out[..min(2, left_out.size)]))
  var own = copy survey
  for id, observation in survey.observations {
    if observation.finding is not :link(_) or found.standings[id] == :disputed {
      own.remove_observation(id)
    }
  }

  for work, _ in survey.works {
    if not kept.has(work) { own.remove(work) }
  }

  expect lay_out(survey, found, kept, false).implied == implied_in(analyze(own))
  expect lay_out(survey, found, all_but(survey, []), false).implied == implied_in(found)
}

fn implied_in(found: Analysis) -> Set<Int> {
  Set.of(found.standings.filter((_, it) => it == :implied).keys())
}

test "photographs that contradict nothing change no line, in any view" (
  entries: List<Entry>,
  truth: Truth,
  left_out: List<WorkNumber>,
) {
  var survey = survey_of(entries.map(entry => made_true(entry, truth)))
  kept = all_but(survey, left_out[..min(2, left_out.size)])
  with_photographs = lay_out(survey, analyze(survey), kept, false)
  for photograph in survey.photographs.keys() { survey.remove(photograph) }
  without = lay_out(survey, analyze(survey), kept, false)
  expect with_photographs.wires.map(wire => wire.id) == without.wires.map(wire => wire.id)
  expect with_photographs.implied == without.implied
}

test "implied links and those set aside are left out, and disputed ones are drawn" {
  var survey = example_survey()
  survey.set_aside(12, true)
  drawn = lay_out(survey, analyze(survey), all_but(survey, []), false).wires.map(wire => wire.id)
  expect drawn == [1, 3, 4, 5, 7, 9, 11, 14, 16, 18, 19, 20]
}

test "many boxes with no evidence wait in a block" {
  var survey = Survey("Just begun")
  for number in 1..=36 { survey.add_work(Work { name: "Patch {number}" }) }
  boxes = lay_out(survey, analyze(survey), all_but(survey, []), false).boxes.values()
  expect Set.of(boxes.map(box => "{box.y}")).size == 6
}

test "a wide phase is folded only if some boxes are left out, and the sheet has rows to spare" {
  var survey = Survey("One phase")
  for number in 1..=22 {
    survey.observe(dating(survey.add_work(Work { name: "Patch {number}" }), Span { from: 1900 }))
  }

  survey.observe(link(3, :built_with, 5))
  for (count, rows_taken) in [(4, 1), (5, 2), (7, 3), (14, 5), (15, 1), (22, 1)] {
    kept = Set.of(survey.works.keys()[..count])
    layout = lay_out(survey, analyze(survey), kept, false)
    expect layout.courses == [Course { row: 1, row_count: rows_taken, phase: 1 }]
    if count > 4 { expect layout.boxes[3].y == layout.boxes[5].y }
  }

  for number in 8..=22 { survey.remove(number) }
  expect lay_out(survey, analyze(survey), all_but(survey, []), false).courses[0].row_count == 1
}
