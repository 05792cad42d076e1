import ../example { example_survey }
import ./helpers { Entry, Number, Truth, made_true, nth_number, survey_of, work_numbers }

// The example's works are numbered from 1, in the order that it lists them.
test "the example's dates and phases are those worked out by hand" {
  found = analyze(example_survey())
  expect List.filled_by(12, at => found.years(at + 1).label()) == [
    "1861–1863", "1861–1863", "1861–1891", "1861–1908", "1891", "1891", "1861–1949", "1891–1936",
    "1861–1908", "1948–1949", "1891 or later", "1948 or later",
  ]
  expect List.filled_by(found.phase_count(), at => found.works_in(at + 1))
    == [[1, 2], [3, 4], [5, 6, 7, 9], [8], [10, 11], [12]]
  expect found.places[7] == Place { first: 3, last: 4 }
  expect found.phase_years(3).label() == "1861–1949"
  expect found.phase_years(5).label() == "1891 or later"
  expect found.contradictions.map(it => it.sorted()) == [[20, 21, 22]]
  expect found.standings.filter((_, it) => it == :implied).keys() == [6, 10]
}

test "an observation that's set aside no longer contradicts, orders or places anything" {
  var survey = example_survey()
  survey.set_aside(22, true)
  survey.set_aside(12, true)
  survey.set_aside(13, true)
  found = analyze(survey)
  expect found.contradictions.is_empty() and found.standings[22] == :set_aside
  expect found.years(11).label() == "1891–1962"
  expect found.works_in(none) == [9] and found.order(9, 4) == :unordered
}

test "numbers still find their works once an earlier work is removed" {
  var survey = example_survey()
  survey.remove(3)
  found = analyze(survey)
  expect found.years(8).label() == "1891–1936"
  expect found.order(2, 5) == :earlier and found.standings[6] == :in_use
}

test "a conclusion's reasons are listed along their chain" {
  found = analyze(example_survey())
  expect found.why_no_earlier(3) == [2, 1, 3]
  expect found.why_no_later(3) == [5, 8]
  expect found.why_no_later(12) == []
  expect found.why_ordered(3, 8) == [5, 7, 11] and found.why_ordered(8, 3) == [5, 7, 11]
  expect found.why_ordered(5, 6) == [7]
  expect found.why_ordered(5, 10) == [8, 15]
  expect found.why_ordered(7, 9) == []
}

// Every conclusion about the works and photographs: the years of each, and the order of each pair.
fn conclusions(survey: Survey) -> List<(Span, List<Order>)> {
  (found, works) = (analyze(survey), survey.numbers())
  works.map(work => (found.years(work), works.map(other => found.order(work, other))))
}

fn without(take survey: Survey, standing: Standing) -> Survey {
  for id, it in analyze(survey).standings {
    if it == standing { survey.remove_observation(id) }
  }

  survey
}

test "nothing is concluded from a disputed observation, or lost with an implied one" (
  entries: List<Entry>,
) {
  survey = survey_of(entries)
  sound = without(survey, :disputed)
  expect analyze(sound).contradictions.is_empty()
  expect conclusions(sound) == conclusions(survey)
  expect conclusions(without(sound, :implied)) == conclusions(survey)
}

test "every link that's drawn is needed" (entries: List<Entry>, truth: Truth?) {
  links = entries
    .filter(entry => entry is :link(_, _, _))
    .map(entry => made_true(entry, truth else return entry))
  drawn = without(without(survey_of(links), :disputed), :implied)
  for id, _ in drawn.observations {
    var fewer = copy drawn
    fewer.remove_observation(id)
    expect conclusions(fewer) != conclusions(drawn)
  }
}

test "no conclusion takes sides against a disputed observation" (entries: List<Entry>) {
  survey = survey_of(entries)
  sound = without(survey, :disputed)
  for id, observation in survey.observations {
    if observation.is_set_aside { continue }
    var tried = copy sound
    tried.remove_observation(id)  // A sighting that's still there can't be entered again.
    tried.observe(observation.finding, source: "Tried alone")
    expect analyze(tried).contradictions.is_empty()
  }
}

test "any one observation of a contradiction could be the wrong one" (entries: List<Entry>) {
  survey = survey_of(entries)
  found = analyze(survey)
  counted = found.standings.filter((_, it) => it is :in_use | :implied).keys()
  for clash in found.contradictions {
    for wrong in clash {
      expect from_only(survey, clash.filter(id => id != wrong) + counted).contradictions.is_empty()
    }
  }
}

test "the phases keep every known order, even while evidence is disputed" (entries: List<Entry>) {
  found = analyze(survey_of(entries))
  for work, place in found.places {
    for other, other_place in found.places {
      if found.order(work, other) == :earlier { expect place.last < other_place.first }
      if found.order(work, other) == :together { expect place == other_place }
    }
  }
}

test "true evidence is never disputed, and nothing false is concluded from it" (
  entries: List<Entry>,
  truth: Truth,
) {
  found = analyze(survey_of(entries.map(entry => made_true(entry, truth))))
  expect found.contradictions.is_empty()
  for a, work in work_numbers {
    expect found.years(work).has(truth[a].0)
    for b, other in work_numbers {
      if found.order(work, other) == :earlier { expect truth[a] < truth[b] }
      if found.order(work, other) == :together { expect truth[a] == truth[b] }
    }
  }
}

fn from_only(take survey: Survey, ids: [Int]) -> Analysis {
  for id in survey.observations.keys() { survey.set_aside(id, not ids.has(id)) }
  analyze(survey)
}

test "the reasons given are enough by themselves" (
  entries: List<Entry>,
  first: Number,
  second: Number,
) {
  (work, other) = (nth_number(first), nth_number(second))
  survey = survey_of(entries)
  found = analyze(survey)
  expect from_only(survey, found.why_ordered(work, other)).order(work, other)
    == found.order(work, other)
  expect from_only(survey, found.why_no_earlier(work)).years(work).from == found.years(work).from
  expect from_only(survey, found.why_no_later(work)).years(work).to == found.years(work).to
}

test "a photograph has no place, takes up no phase, and its sightings are never implied" (
  entries: List<Entry>,
) {
  survey = survey_of(entries)
  found = analyze(survey)
  phases = List.filled_by(found.phase_count(), at => found.works_in(at + 1))
  expect (phases.flat_map(it => it) + found.works_in(none)).sorted() == work_numbers.sorted()
  expect phases.all(it => not it.is_empty())
  for id, observation in survey.observations {
    if found.standings[id] == :implied { expect observation.finding is :link(_) }
  }
}

test "photographs that contradict nothing widen no range, lose no order and hide no link" (
  entries: List<Entry>,
  truth: Truth,
) {
  var survey = survey_of(entries.map(entry => made_true(entry, truth)))
  for photograph in survey.photographs.keys() {
    after = analyze(survey)
    survey.remove(photograph)
    before = analyze(survey)
    for id, standing in before.standings { expect after.standings[id] == standing }
    for work in survey.numbers() {
      expect before.years(work).within(after.years(work)) == after.years(work)
      for other in survey.numbers() {
        order = before.order(work, other)
        if order != :unordered { expect after.order(work, other) == order }
      }
    }
  }
}

test "among several contradictions, an observation is named just if setting it aside leaves none" (
  entries: List<Entry>,
  truth: Truth,
  slips: List<Entry>,
) {
  // Evidence that's true but for a slip or two is the kind that has a suspect.
  survey = survey_of(entries.map(entry => made_true(entry, truth)) + slips[..min(2, slips.size)])
  found = analyze(survey)
  settling = survey.observations.keys().filter(id => {
    var tried = copy survey
    tried.set_aside(id, true)
    analyze(tried).contradictions.is_empty()
  })

  expect found.suspects == if found.contradictions.size >= 2 { settling } else { [] }
}
