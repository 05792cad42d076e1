// What the caretakers have entered. This is all that's saved, and the rest is worked out from it.
// The saved types are here, and the changes that can be made to them are in survey/.
import json { Json }
import unicode
import ./years { Span }

part survey/works
part survey/observations
part survey/names
part survey/reading
part survey/promises
part proofs/survey

pub table Material | label: Str {
  stone            | "Stonework"
  patch            | "Patch"
  mortar           | "Mortar"
  iron             | "Ironwork"
  concrete         | "Concrete"
  opening          | "Crack or opening"
}

// A place on the drawing of the viaduct, from its top left corner.
pub data Spot { x: Int, y: Int }

pub type ArchCount = Int where 1 <= it <= 200, "The drawing has room for 1 to 200 arches."

// One piece of building, repair or damage, which is drawn as a box.
pub data Work { name: Text, material: Material = :patch, note: Text = "", spot: Spot? = none }

// A postcard, a photograph or an inspection, which shows the viaduct at one moment.
pub data Photograph { name: Text, note: Text = "" }

pub table Contact | verb: Str {
  overlies        | "overlies"
  cuts            | "cuts through"
  built_with      | "was built with"
}

// Reads as a sentence, such as "subject overlies object". Both are the numbers of works.
pub data Link { subject: Int, contact: Contact, object: Int }

// The subject is a work or a photograph.
pub data Dating { subject: Int, years: Span }

pub Dating is Json { subject as "work" }

pub data Sighting { work: Int, is_there: Bool, photograph: Int }

// What a photograph says of a work.
pub table Answer | label: Str {
  there          | "there"
  not_yet_there  | "not yet there"
  cant_tell      | "can't tell"
}

pub fn Sighting.answer(self) -> Answer {
  if @is_there { :there } else { :not_yet_there }
}

pub type Finding = link(Link) | dating(Dating) | sighting(Sighting)

pub fn link(subject: Int, contact: Contact, object: Int) -> Finding {
  :link(Link { subject, contact, object })
}

pub fn dating(subject: Int, years: Span) -> Finding { :dating(Dating { subject, years }) }

pub fn sighting(work: Int, is_there: Bool, photograph: Int) -> Finding {
  :sighting(Sighting { work, is_there, photograph })
}

// One that's set aside stays on file, but nothing is concluded from it.
pub data Observation { finding: Finding, source: Text = "", is_set_aside: Bool = false }

pub fn Finding.mentions(self, number: Int) -> Bool {
  match self {
    :link(link) => link.subject == number or link.object == number
    :dating(dating) => dating.subject == number
    :sighting(sighting) => sighting.work == number or sighting.photograph == number
  }
}

fn Finding.sights(self, work: Int, photograph: Int) -> Bool {
  self is :sighting(it) and it.work == work and it.photograph == photograph
}

// A link has to join two different works, and a dating has to give a year.
fn Finding.makes_sense(self, works: Map<Int, Work>, photographs: Map<Int, Photograph>) -> Bool {
  match self {
    :link(link) =>
      works.has(link.subject) and works.has(link.object) and link.subject != link.object
    :dating(dating) =>
      (works.has(dating.subject) or photographs.has(dating.subject)) and not dating.years.is_open()
    :sighting(sighting) => works.has(sighting.work) and photographs.has(sighting.photograph)
  }
}

// Works and photographs are numbered from one count, so a number says which of either is meant.
pub type Survey {
  pub readonly title: Text,
  pub readonly arches: ArchCount = 5,
  pub readonly works: Map<Int, Work>,
  pub readonly photographs: Map<Int, Photograph> = Map(),
  pub readonly observations: Map<Int, Observation>,
  last_number: Int,
  last_observation: Int,
}
  claim every _, observation in @observations {
    observation.finding.makes_sense(@works, @photographs)
  }
  claim sights_each_once(@observations)
  claim every number, _ in @photographs { not @works.has(number) }
  // The counts are past every number that's in use.
  claim every number, _ in @works { number <= @last_number }
  claim every number, _ in @photographs { number <= @last_number }
  claim every id, _ in @observations { id <= @last_observation }
  // A browser may hold a survey from before files were checked for blank names. That has to stay
  // readable, so this is a rule about each change and not about every survey.
  claim every method {
    if (old self).is_well_named() { @is_well_named() }
  }
  // The same goes for an observation that's there twice.
  claim every method {
    if (old self).has_no_repeats() { @has_no_repeats() }
  }

pub Survey is Json {
  is_saved = true
  last_number as "last_work"
}

pub fn Survey.new(title: Str) -> Survey {
  Survey { title, works: Map(), observations: Map(), last_number: 0, last_observation: 0 }
}

// Numbers count up, so that a form that's open on a removed work finds it gone. A file can set the
// count as high as it will go, and only then is an old number given out again.
fn free_number(used: [Int], last: Int) -> Int {
  proved require every number in used { number <= last }
  claim never panics
  claim not used.has(result)
  claim result > last or last == Int.max_value()

  if last < Int.max_value() { return last + 1 }
  for number in 1..used.size + 2 {
    if not used.has(number) { return number }
  }

  proof pigeonhole(range_list(1, used.size + 2), number => number, used)
  never
}

// Returns a number for a new work or photograph.
fn Survey.take_number(edit self) -> Int {
  number = free_number(@numbers(), @last_number)
  @last_number = max(@last_number, number)
  number
}

// A work has at most one sighting in each photograph. Each read checks that, so it takes one pass.
fn sights_each_once(observations: Map<Int, Observation>) -> Bool {
  claim never panics
  claim result == every id, a in observations {
    every other_id, b in observations {
      if a.finding is :sighting(it) and b.finding.sights(it.work, it.photograph) { id == other_id }
    }
  }

  var owners = Map<(Int, Int), Int>()
  for id, observation in observations {
    invariant every other, done in observations {
      if not _rest.has(other) and done.finding is :sighting(it) {
        owners.get((it.work, it.photograph)) == other
      }
    }

    invariant every pair, owner in owners {
      not _rest.has(owner)
        and observations.get(owner) is some(done)
        and done.finding.sights(pair.0, pair.1)
    }

    :sighting(sighting) = observation.finding else continue
    if owners.has((sighting.work, sighting.photograph)) { return false }
    owners[(sighting.work, sighting.photograph)] = id
  }

  true
}

// The work, mark or observation that a change was for isn't in the survey.
pub data Gone {}

// Whether a work or a photograph has this number.
pub fn Survey.has(self, number: Int) -> Bool { @works.has(number) or @photographs.has(number) }

// The works' numbers, and then the photographs'.
pub fn Survey.numbers(self) -> List<Int> { @works.keys() + @photographs.keys() }

pub fn Survey.name_of(self, number: Int) -> Str {
  if @works.get(number) is some(work) { work.name } else { @photographs[number].name }
}

// What has been recorded of the work in the photograph, even if that's set aside.
pub fn Survey.answer(self, work: Int, photograph: Int) -> Answer {
  claim (result == :cant_tell)
    == every _, observation in @observations { not observation.finding.sights(work, photograph) }
  claim every _, observation in @observations {
    (if observation.finding == sighting(work, true, photograph) { result == :there })
      and if observation.finding == sighting(work, false, photograph) { result == :not_yet_there }
  }

  id = @find_sighting(work, photograph) else return :cant_tell
  if @observations[id].finding is :sighting(it) { it.answer() } else { never }
}

pub fn Survey.find_sighting(self, work: Int, photograph: Int) -> Int? {
  claim every id: Int {
    (result == id) == (@observations.get(id) is some(it) and it.finding.sights(work, photograph))
  }

  for id, observation in @observations {
    if observation.finding.sights(work, photograph) { return id }
  }

  none
}
