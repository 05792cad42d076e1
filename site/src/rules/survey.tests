import ./wording { sentence }

fn pier() -> Survey {
  var survey = Survey("Pier")
  for name in ["Wall", "Patch", "Tie"] { survey.add_work(Work { name }) }
  survey.observe(link(2, :overlies, 1))
  survey.observe(link(3, :cuts, 2))
  survey.observe(dating(3, Span { to: 1902 }), source: "Photograph")
  survey
}

fn sentences(survey: Survey) -> List<Text> {
  survey.observations.values().map(it => sentence(survey, it.finding))
}

expect sentences(pier())
  == ["Patch overlies Wall", "Tie cuts through Patch", "Tie is dated 1902 or earlier"]

test "a removed work takes its links at both ends, and its number isn't used again" {
  var survey = pier()
  survey.remove(2)
  expect sentences(survey) == ["Tie is dated 1902 or earlier"]
  survey.remove(3)
  number = survey.add_work(Work { name: "Mortar" })
  expect number == 4
}

test "nonsense and repeats are refused, but a contradiction or a second source is taken" {
  var survey = pier()
  expect survey.observe(link(1, :cuts, 1)) fails :makes_no_sense
  expect survey.observe(link(1, :cuts, 9)) fails :makes_no_sense
  expect survey.observe(dating(1, Span {})) fails :makes_no_sense
  expect survey.observe(link(2, :overlies, 1)) fails :already_recorded
  survey.observe(link(1, :overlies, 2))
  survey.observe(link(2, :overlies, 1), source: "Second visit")
  expect survey.observations.size == 5
}

test "a correction keeps its place, stays set aside, and can't repeat another observation" {
  var survey = pier()
  expect survey.correct(2, link(2, :overlies, 1), "") fails :already_recorded
  expect survey.correct(9, link(3, :cuts, 1), "") fails :makes_no_sense
  survey.set_aside(2, true)
  survey.correct(2, link(3, :cuts, 1), "Second visit")
  expect sentences(survey)
    == ["Patch overlies Wall", "Tie cuts through Wall", "Tie is dated 1902 or earlier"]
  expect survey.observations[2].is_set_aside
}

test "a survey that has a repeat from before they were refused still opens, and can be mended" {
  var survey = pier()
  survey.observe(link(2, :overlies, 1), source: "Twin")
  var opened = read_file(json.encode(survey).replace("Twin", "")) else panic("it opens")
  opened.correct(4, link(2, :overlies, 1), "Second visit")
  expect opened.observations[4].source == "Second visit"
}

test "a survey reads back from JSON, unless it has been made nonsense" {
  text = json.encode(pier())
  expect json.try_decode<Survey>(text) == pier()
  expect json.try_decode<Survey>(text.replace(`"object":1`, `"object":7`)) is none
  expect json.try_decode<Survey>(text.replace(`"last_work":3`, `"last_work":2`)) is none
  expect json.try_decode<Survey>(text.replace(`"to":1902`, `"from":1903,"to":1902`)) is none
  expect json.try_decode<Survey>(`{}`) is none
}

test "a survey that was saved before there were photographs reads as it did" {
  text = [
    `{"title":"Pier","arches":5,"works":[[1,{"name":"Wall","material":"patch","note":""}],`,
    `[2,{"name":"Patch","material":"patch","note":""}],`,
    `[3,{"name":"Tie","material":"patch","note":""}]],"observations":[`,
    `[1,{"finding":{"link":{"subject":2,"contact":"overlies","object":1}},`,
    `"source":"","is_set_aside":false}],`,
    `[2,{"finding":{"link":{"subject":3,"contact":"cuts","object":2}},`,
    `"source":"","is_set_aside":false}],`,
    `[3,{"finding":{"dating":{"work":3,"years":{"to":1902}}},`,
    `"source":"Photograph","is_set_aside":false}]],"last_work":3,"last_observation":3}`,
  ].join("")
  expect read_file(text) == pier()
}

test "a survey whose numbers have run out takes the lowest that are free" {
  text = json.encode(pier())
    .replace(`"last_work":3`, `"last_work":9223372036854775806`)
    .replace(`"last_observation":3`, `"last_observation":9223372036854775807`)
  var survey = json.decode<Survey>(text)
  survey.remove(1)
  for name in ["Cope", "Drain", "Mortar"] { survey.add_work(Work { name }) }
  survey.observe(link(4, :overlies, 1))
  survey.observe(link(4, :overlies, 2))
  expect survey.works.keys() == [2, 3, Int.max_value(), 1, 4]
  expect survey.observations.keys() == [2, 3, 1, 4]
  expect json.try_decode<Survey>(json.encode(survey)) == survey
}

test "a name is refused alike when it's added, changed or read from a file" {
  (name, refusal) = each(
    ("", NameRefusal.blank),
    (" \u{a0}", NameRefusal.blank),
    ("Wall", NameRefusal.taken),
    (" WALL", NameRefusal.taken),
  )
  var survey = pier()
  expect survey.add_work(Work { name }) fails refusal
  expect survey.change_work(3, Work { name }) fails refusal
  expect read_file(json.encode(survey).replace("Tie", name)) is none
}

test "a changed work keeps its mark, and may keep its name" {
  var survey = pier()
  survey.move_mark(1, Spot { x: 30, y: 40 })
  survey.change_work(1, Work { name: "WALL", material: :stone })
  expect survey.works[1] == Work { name: "WALL", material: :stone, spot: Spot { x: 30, y: 40 } }
  expect survey.change_work(9, Work { name: "Cope" }) fails :is_gone
}

test "what isn't in the survey can't be marked or set aside" {
  var survey = pier()
  expect survey.move_mark(9, none) fails Gone {}
  expect survey.set_aside(9, true) fails Gone {}
  expect survey.mark_of(1) fails Gone {}
  expect survey == pier()
}

test "a photograph's name follows the rules for boxes, and can't be shared with one" {
  (name, refusal) = each(
    (" ", NameRefusal.blank),
    ("WALL", NameRefusal.taken),
    ("postcard", NameRefusal.taken_by_photograph),
  )
  var survey = pier()
  survey.add_photograph(Photograph { name: "Postcard" })
  survey.add_photograph(Photograph { name: "Inspection" })
  expect survey.add_photograph(Photograph { name }) fails refusal
  expect survey.change_photograph(5, Photograph { name }) fails refusal
  expect survey.add_work(Work { name }) fails refusal
  expect survey.change_work(3, Work { name }) fails refusal
  expect read_file(json.encode(survey).replace("Inspection", name)) is none
}

test "a photograph has a number that no work has, and can't be linked" {
  var survey = pier()
  survey.add_photograph(Photograph { name: "Postcard" })
  survey.add_work(Work { name: "Cope" })
  expect survey.numbers() == [1, 2, 3, 5, 4] and survey.find("Postcard") is none
  expect survey.observe(link(4, :overlies, 1)) fails :makes_no_sense
  expect survey.change_photograph(5, Photograph { name: "Cope" }) fails :is_gone
  expect read_file(json.encode(survey).replace(`"photographs":[[4,`, `"photographs":[[5,`)) is none
  survey.remove(4)
  expect survey.numbers() == [1, 2, 3, 5]
}

fn pier_with_postcard() -> Survey {
  var survey = pier()
  survey.add_photograph(Photograph { name: "Postcard" })
  survey.observe(sighting(2, true, 4))
  survey.observe(sighting(3, false, 4))
  survey.observe(dating(4, Span { from: 1890, to: 1890 }))
  survey
}

expect sentences(pier_with_postcard())[3..]
  == ["Patch is there in Postcard", "Tie is not yet there in Postcard", "Postcard is dated 1890"]

test "a work has at most one sighting in each photograph, whatever its source or standing" {
  var survey = pier_with_postcard()
  expect survey.observe(sighting(2, false, 4), source: "A closer look") fails :already_recorded
  expect survey.correct(5, sighting(2, false, 4), "") fails :already_recorded
  survey.set_aside(4, true)
  expect survey.observe(sighting(2, false, 4)) fails :already_set_aside
  expect read_file(json.encode(survey).replace(`"work":3,"is_there"`, `"work":2,"is_there"`))
    is none
}

test "a sighting is of a work in a photograph, and goes when either does" {
  var survey = pier_with_postcard()
  expect survey.observe(sighting(4, true, 4)) fails :makes_no_sense
  expect survey.observe(sighting(1, true, 2)) fails :makes_no_sense
  survey.remove(3)
  expect sentences(survey)
    == ["Patch overlies Wall", "Patch is there in Postcard", "Postcard is dated 1890"]
  survey.remove(4)
  expect sentences(survey) == ["Patch overlies Wall"]
}

test "an answer adds, changes or removes one sighting, and leaves an unchanged one set aside" {
  var survey = pier_with_postcard()
  survey.correct(4, sighting(2, true, 4), "Left of the signal")
  survey.set_aside(4, true)
  before = copy survey
  for work in 1..=3 { survey.give_answer(work, before.answer(work, 4), 4) }
  expect survey == before

  survey.give_answer(1, :there, 4)
  survey.give_answer(2, :not_yet_there, 4)
  survey.give_answer(3, :cant_tell, 4)
  expect sentences(survey)[3..]
    == ["Patch is not yet there in Postcard", "Postcard is dated 1890", "Wall is there in Postcard"]
  expect survey.observations[4]
    == Observation { finding: sighting(2, false, 4), source: "Left of the signal" }
  expect survey.give_answer(9, :cant_tell, 4) fails :makes_no_sense
}

test "a file that has two works under one number is refused" {
  expect read_file(json.encode(pier()).replace(`"works":[`, `"works":[[1,{"name":"Cope"}],`))
    is none
}

type Slot = Int where 1 <= it <= 4
type Name = Int where 0 <= it <= 4

type Change =
  | describe(Name, ArchCount)
  | add(Name, Material, Text)
  | change(Slot, Name)
  | mark(Slot, Spot?)
  | remove(Slot)
  | join(Slot, Contact, Slot)
  | date(Slot, Span, Text)
  | correct(Slot, Slot, Contact, Slot)
  | set_aside(Slot, Bool)
  | forget(Slot)
  | answer(Slot, Answer, Slot)
  | sight(Slot, Bool, Slot)
  | photograph(Name, Text)
  | change_photograph(Slot, Name)

fn make(edit survey: Survey, change: Change) {
  names = ["", "Wall", "WALL ", "Mòine \"Mhòr\"", "Cope"]
  match change {
    :describe(name, arches) => survey.describe(names[name], arches)
    :add(name, material, note) => survey.add_work(Work { name: names[name], material, note })
    :change(number, name) => survey.change_work(number, Work { name: names[name] })
    :mark(number, spot) => survey.move_mark(number, spot)
    :remove(number) => survey.remove(number)
    :join(subject, contact, object) => survey.observe(link(subject, contact, object))
    :date(work, years, source) => survey.observe(dating(work, years), source: source)
    :correct(id, subject, contact, object) => survey.correct(id, link(subject, contact, object), "")
    :set_aside(id, is_set_aside) => survey.set_aside(id, is_set_aside)
    :forget(id) => survey.remove_observation(id)
    :sight(work, is_there, photograph) => survey.observe(sighting(work, is_there, photograph))
    :answer(work, answer, photograph) => survey.give_answer(work, answer, photograph)
    :photograph(name, note) => survey.add_photograph(Photograph { name: names[name], note })
    :change_photograph(number, name) =>
      survey.change_photograph(number, Photograph { name: names[name] })
  }
}

test "whatever the page can make, it can open again" (changes: List<Change>) {
  var survey = pier()
  for change in changes {
    make(edit survey, change) catch _ { continue }
  }

  text = json.encode(survey)
  expect read_file(text) == survey and read_file(text).map(it => json.encode(it)) == text
}
