// What the caretakers have entered. This is all that's saved, and the rest is worked out from it.
import json { Json }
import unicode
import ./years { Span }

pub table Material | label: Str {
  stone            | "Stonework"
  patch            | "Patch"
  mortar           | "Mortar"
  iron             | "Ironwork"
  concrete         | "Concrete"
  opening          | "Crack or opening"
}

// A place on the drawing of the viaduct, from its top left corner.
pub data Spot { x: Int, y: Int }

pub type ArchCount = Int where 1 <= it <= 200, "The drawing has room for 1 to 200 arches."

// One piece of building, repair or damage, which is drawn as a box.
pub data Work { name: Text, material: Material = :patch, note: Text = "", spot: Spot? = none }

// A postcard, a photograph or an inspection, which shows the viaduct at one moment.
pub data Photograph { name: Text, note: Text = "" }

pub table Contact | verb: Str {
  overlies        | "overlies"
  cuts            | "cuts through"
  built_with      | "was built with"
}

// Reads as a sentence, such as "subject overlies object". Both are the numbers of works.
pub data Link { subject: Int, contact: Contact, object: Int }

// The subject is a work or a photograph.
pub data Dating { subject: Int, years: Span }

pub Dating is Json { subject as "work" }

pub data Sighting { work: Int, is_there: Bool, photograph: Int }

// What a photograph says of a work.
pub table Answer | label: Str {
  there          | "there"
  not_yet_there  | "not yet there"
  cant_tell      | "can't tell"
}

pub fn Sighting.answer(self) -> Answer {
  if @is_there { :there } else { :not_yet_there }
}

pub type Finding = link(Link) | dating(Dating) | sighting(Sighting)

// One that's set aside stays on file, but nothing is concluded from it.
pub data Observation { finding: Finding, source: Text = "", is_set_aside: Bool = false }

pub fn Finding.mentions(self, number: Int) -> Bool {
  match self {
    :link(link) => link.subject == number or link.object == number
    :dating(dating) => dating.subject == number
    :sighting(sighting) => sighting.work == number or sighting.photograph == number
  }
}

fn Finding.sights(self, work: Int, photograph: Int) -> Bool {
  self is :sighting(it) and it.work == work and it.photograph == photograph
}

// A second source may say the same thing, but a photograph says only one thing of each work.
fn Observation.repeats(self, other: Observation) -> Bool {
  claim result
    == ((@finding == other.finding and @source == other.source)
      or (@finding is :sighting(a)
        and other.finding is :sighting(b)
        and a.work == b.work
        and a.photograph == b.photograph))

  match @finding {
    :link(_) | :dating(_) => @finding == other.finding and @source == other.source
    :sighting(it) => other.finding.sights(it.work, it.photograph)
  }
}

// A link has to join two different works, and a dating has to give a year.
fn Finding.makes_sense(self, works: Map<Int, Work>, photographs: Map<Int, Photograph>) -> Bool {
  match self {
    :link(link) =>
      works.has(link.subject) and works.has(link.object) and link.subject != link.object
    :dating(dating) =>
      (works.has(dating.subject) or photographs.has(dating.subject)) and not dating.years.is_open()
    :sighting(sighting) => works.has(sighting.work) and photographs.has(sighting.photograph)
  }
}

// Works and photographs are numbered from one count, so a number says which of either is meant.
pub type Survey {
  pub readonly title: Text,
  pub readonly arches: ArchCount = 5,
  pub readonly works: Map<Int, Work>,
  pub readonly photographs: Map<Int, Photograph> = Map(),
  pub readonly observations: Map<Int, Observation>,
  last_number: Int,
  last_observation: Int,
}
  claim every _, observation in @observations {
    observation.finding.makes_sense(@works, @photographs)
  }
  claim sights_each_once(@observations)
  claim every number, _ in @photographs { not @works.has(number) }
  // The counts are past every number that's in use.
  claim every number, _ in @works { number <= @last_number }
  claim every number, _ in @photographs { number <= @last_number }
  claim every id, _ in @observations { id <= @last_observation }
  // A browser may hold a survey from before files were checked for blank names. That has to stay
  // readable, so this is a rule about each change and not about every survey.
  claim every method {
    if (old self).is_well_named() { @is_well_named() }
  }
  // The same goes for an observation that's there twice.
  claim every method {
    if (old self).has_no_repeats() { @has_no_repeats() }
  }

pub Survey is Json {
  is_saved = true
  last_number as "last_work"
}

pub fn Survey.new(title: Str) -> Survey {
  Survey { title, works: Map(), observations: Map(), last_number: 0, last_observation: 0 }
}

// A work has at most one sighting in each photograph. Each read checks that, so it takes one pass.
fn sights_each_once(observations: Map<Int, Observation>) -> Bool {
  claim never panics
  claim result == every id, a in observations {
    every other_id, b in observations {
      if a.finding is :sighting(it) and b.finding.sights(it.work, it.photograph) { id == other_id }
    }
  }

  var owners = Map<(Int, Int), Int>()
  for id, observation in observations {
    invariant every other, done in observations {
      if not _rest.has(other) and done.finding is :sighting(it) {
        owners.get((it.work, it.photograph)) == other
      }
    }

    invariant every pair, owner in owners {
      not _rest.has(owner)
        and observations.get(owner) is some(done)
        and done.finding.sights(pair.0, pair.1)
    }

    :sighting(sighting) = observation.finding else continue
    if owners.has((sighting.work, sighting.photograph)) { return false }
    owners[(sighting.work, sighting.photograph)] = id
  }

  true
}

// Numbers count up, so that a form that's open on a removed work finds it gone. A file can set the
// count as high as it will go, and only then is an old number given out again.
fn free_number(used: [Int], last: Int) -> Int {
  proved require every number in used { number <= last }
  claim never panics
  claim not used.has(result)
  claim result > last or last == Int.max_value()

  if last < Int.max_value() { return last + 1 }
  for number in 1..used.size + 2 {
    if not used.has(number) { return number }
  }

  proof pigeonhole(range_list(1, used.size + 2), number => number, used)
  never
}

// Returns a number for a new work or photograph.
fn Survey.take_number(edit self) -> Int {
  number = free_number(@numbers(), @last_number)
  @last_number = max(@last_number, number)
  number
}

pub type NameRefusal = blank | taken | taken_by_photograph | is_gone

pub fn Survey.describe(edit self, title: Str, arches: ArchCount) {
  claim fails == is_blank(title)
  claim identical(self, if fails { old self } else { Survey { ..old self, title, arches } })

  if is_blank(title) { fail NameRefusal.blank }
  (@title, @arches) = (title, arches)
}

// Returns the work's number.
pub fn Survey.add_work(edit self, take work: Work) -> ignorable Int {
  claim succeeds == (old self).is_free_name(old work.name, none)
  claim if fails { identical(self, old self) }
  claim if succeeds {
    not (old self).has(result)
      and @works.get(result) == old work
      and agree_except(@works, old @works, result)
  }

  claim identical(self, Survey { ..old self, works: @works, last_number: @last_number })

  @check_name(work.name, none)
  number = @take_number()
  @works[number] = work
  number
}

// The work keeps its mark, which another tab may have moved meanwhile.
pub fn Survey.change_work(edit self, number: Int, work: Work) {
  claim succeeds == ((old @works).has(number) and (old self).is_free_name(work.name, number))
  claim if fails { identical(self, old self) }
  claim if succeeds {
    @works.get(number) == Work { ..work, spot: (old @works)[number].spot }
  }

  claim changes_only_work(old self, self, number)

  before = @works.get(number) else fail NameRefusal.is_gone
  @check_name(work.name, number)
  @works[number] = Work { ..work, spot: before.spot }
}

// The work, mark or observation that a change was for isn't in the survey.
pub data Gone {}

pub fn Survey.mark_of(self, number: Int) -> Spot { @works.get(number)?.spot else fail Gone {} }

pub fn Survey.move_mark(edit self, number: Int, spot: Spot?) {
  claim succeeds == (old @works).has(number)
  claim @works.get(number) == (old @works).get(number).map(was => Work { ..was, spot })
  claim changes_only_work(old self, self, number)

  edit work = @works.get(number) else fail Gone {}
  work.spot = spot
}

// Returns the photograph's number.
pub fn Survey.add_photograph(edit self, take photograph: Photograph) -> ignorable Int {
  claim succeeds == (old self).is_free_name(old photograph.name, none)
  claim if fails { identical(self, old self) }
  claim if succeeds {
    not (old self).has(result)
      and @photographs.get(result) == old photograph
      and agree_except(@photographs, old @photographs, result)
  }

  claim identical(self, Survey { ..old self, photographs: @photographs, last_number: @last_number })
  claim @adds_no_link_to(old self)

  @check_name(photograph.name, none)
  number = @take_number()
  @photographs[number] = photograph
  number
}

pub fn Survey.change_photograph(edit self, number: Int, photograph: Photograph) {
  claim succeeds
    == ((old @photographs).has(number) and (old self).is_free_name(photograph.name, number))
  claim if fails { identical(self, old self) } else { @photographs.get(number) == photograph }
  claim agree_except(@photographs, old @photographs, number)
  claim identical(self, Survey { ..old self, photographs: @photographs })

  if not @photographs.has(number) { fail NameRefusal.is_gone }
  @check_name(photograph.name, number)
  @photographs[number] = photograph
}

fn Survey.check_name(self, name: Str, owner: Int?) {
  if is_blank(name) { fail NameRefusal.blank }
  wanted = unicode.name_key(name)
  for number, work in @works {
    if number != owner and unicode.name_key(work.name) == wanted { fail NameRefusal.taken }
  }

  for number, photograph in @photographs {
    if number != owner and unicode.name_key(photograph.name) == wanted {
      fail NameRefusal.taken_by_photograph
    }
  }
}

// Removes a work or a photograph. The observations that mention it go with it, and no others do.
pub fn Survey.remove(edit self, number: Int) {
  claim not @has(number)
  claim agree_except(@works, old @works, number)
  claim agree_except(@photographs, old @photographs, number)
  claim every id, observation in old @observations {
    @observations.get(id) == if observation.finding.mentions(number) { none } else { observation }
  }

  claim every id, _ in @observations { (old @observations).has(id) }
  claim identical(self, Survey {
    ..old self,
    works: @works,
    photographs: @photographs,
    observations: @observations,
  })

  @observations.retain((_, observation) => not observation.finding.mentions(number))
  @works.retain((other, _) => other != number)
  @photographs.retain((other, _) => other != number)
  prove every other: Int {
    @works.has(other) == (other != number and (old @works).has(other))
      and @photographs.has(other) == (other != number and (old @photographs).has(other))
  }
}

pub type Refusal = makes_no_sense | already_recorded | already_set_aside

// An observation is taken even if it contradicts others, since it may be they that are wrong.
// Returns its id.
pub fn Survey.observe(edit self, finding: Finding, source: Str = "") -> ignorable Int {
  claim never panics
  claim succeeds
    == (finding.makes_sense(old @works, old @photographs) and every _, other in old @observations {
      not Observation { finding, source }.repeats(other)
    })

  claim if fails { identical(self, old self) }
  claim if succeeds {
    not (old @observations).has(result)
      and @observations.get(result) == Observation { finding, source }
      and agree_except(@observations, old @observations, result)
  }

  claim identical(self, Survey {
    ..old self,
    observations: @observations,
    last_observation: @last_observation,
  })

  claim finding is :link(_) or @adds_no_link_to(old self)

  observation = Observation { finding, source }
  id = free_number(@observations.keys(), @last_observation)
  @check(id, observation)
  @last_observation = max(@last_observation, id)
  @observations[id] = observation
  prove @observations.keys() == (old @observations).keys() + [id]
  proof keeps_links(old self, self, (old @observations).keys())
  id
}

// A corrected observation keeps its id, and stays set aside if it was.
pub fn Survey.correct(edit self, id: Int, finding: Finding, source: Str) {
  claim succeeds
    == ((old @observations).has(id)
      and finding.makes_sense(old @works, old @photographs)
      and every other_id, other in old @observations {
        other_id == id or not Observation { finding, source }.repeats(other)
      })

  claim if fails { identical(self, old self) }
  claim if succeeds and (old @observations).get(id) is some(was) {
    @observations.get(id) == Observation { ..was, finding, source }
  }

  claim changes_only_observation(old self, self, id)

  before = @observations.get(id) else fail Refusal.makes_no_sense
  observation = Observation { ..before, finding, source }
  @check(id, observation)
  @observations[id] = observation
}

fn Survey.check(self, id: Int, observation: Observation) {
  if not observation.finding.makes_sense(@works, @photographs) { fail Refusal.makes_no_sense }
  for other_id, other in @observations {
    if other_id != id and observation.repeats(other) {
      fail if other.is_set_aside { Refusal.already_set_aside } else { Refusal.already_recorded }
    }
  }
}

pub fn Survey.set_aside(edit self, id: Int, is_set_aside: Bool) {
  claim succeeds == (old @observations).has(id)
  claim @observations.get(id)
    == (old @observations).get(id).map(was => Observation { ..was, is_set_aside })
  claim changes_only_observation(old self, self, id)

  edit observation = @observations.get(id) else fail Gone {}
  observation.is_set_aside = is_set_aside
}

pub fn Survey.remove_observation(edit self, id: Int) {
  claim not @observations.has(id) and changes_only_observation(old self, self, id)

  @observations.retain((other, _) => other != id)
}

// What has been recorded of the work in the photograph, even if that's set aside.
pub fn Survey.answer(self, work: Int, photograph: Int) -> Answer {
  claim (result == :cant_tell)
    == every _, observation in @observations { not observation.finding.sights(work, photograph) }
  claim every _, observation in @observations {
    (if observation.finding == sighting(work, true, photograph) { result == :there })
      and if observation.finding == sighting(work, false, photograph) { result == :not_yet_there }
  }

  id = @find_sighting(work, photograph) else return :cant_tell
  if @observations[id].finding is :sighting(it) { it.answer() } else { never }
}

// Adds, changes or removes the work's sighting. One that's changed keeps its id and its source, and
// is put back in use, since it no longer says what was set aside.
pub fn Survey.give_answer(edit self, work: Int, answer: Answer, photograph: Int) {
  claim succeeds == ((old @works).has(work) and (old @photographs).has(photograph))
  claim if succeeds { @answer(work, photograph) == answer }
  claim if fails or (old self).answer(work, photograph) == answer { identical(self, old self) }
  claim every id, observation in old @observations {
    observation.finding.sights(work, photograph) or @observations.get(id) == observation
  }

  claim every id, observation in @observations {
    (old @observations).get(id) == observation
      or (observation.finding.sights(work, photograph) and not observation.is_set_aside)
  }

  claim identical(self, Survey {
    ..old self,
    observations: @observations,
    last_observation: @last_observation,
  })

  claim if (old self).answer(work, photograph) == :cant_tell { @adds_no_link_to(old self) }

  finding = sighting(work, answer == :there, photograph)
  if not finding.makes_sense(@works, @photographs) { fail Refusal.makes_no_sense }
  if answer == @answer(work, photograph) { return }
  match @find_sighting(work, photograph) {
    none => @observe(finding)
    some(id) if answer == :cant_tell => @remove_observation(id)
    some(id) => @observations[id] = Observation { finding, source: @observations[id].source }
  }
}

pub fn Survey.find_sighting(self, work: Int, photograph: Int) -> Int? {
  claim every id: Int {
    (result == id) == (@observations.get(id) is some(it) and it.finding.sights(work, photograph))
  }

  for id, observation in @observations {
    if observation.finding.sights(work, photograph) { return id }
  }

  none
}

// Nothing was added, lost or altered under any other key.
spec fn agree_except<V: Equal + Copy>(now: Map<Int, V>, was: Map<Int, V>, changed: Int) -> Bool {
  every other: Int { other == changed or now.get(other) == was.get(other) }
}

// It has all that the other survey has, and nothing more but photographs, sightings and dates.
pub spec fn Survey.adds_no_link_to(self, was: Survey) -> Bool {
  identical(@works, was.works)
    and (every number, _ in was.photographs { @photographs.has(number) })
    and (every id, observation in was.observations { @observations.get(id) == observation })
    and @link_ids() == was.link_ids()
}

// The links that aren't set aside, in the order of entry.
pub spec fn Survey.link_ids(self) -> [Int] { @observations.keys().filter(id => @has_link(id)) }

pub spec fn Survey.has_link(self, id: Int) -> Bool {
  @observations.get(id) is some(it) and it.finding is :link(_) and not it.is_set_aside
}

proof fn keeps_links(was: Survey, now: Survey, ids: [Int]) {
  require every id in ids { now.has_link(id) == was.has_link(id) }
  claim ids.filter(id => now.has_link(id)) == ids.filter(id => was.has_link(id))

  if ids.size > 0 { keeps_links(was, now, ids[1..]) }
}

spec fn changes_only_work(was: Survey, now: Survey, number: Int) -> Bool {
  agree_except(now.works, was.works, number) and identical(now, Survey { ..was, works: now.works })
}

spec fn changes_only_observation(was: Survey, now: Survey, id: Int) -> Bool {
  agree_except(now.observations, was.observations, id)
    and identical(now, Survey { ..was, observations: now.observations })
}

// Whether a work or a photograph has this number.
pub fn Survey.has(self, number: Int) -> Bool { @works.has(number) or @photographs.has(number) }

// The works' numbers, and then the photographs'.
pub fn Survey.numbers(self) -> List<Int> { @works.keys() + @photographs.keys() }

pub fn Survey.name_of(self, number: Int) -> Str {
  if @works.get(number) is some(work) { work.name } else { @photographs[number].name }
}

// Returns the number of the work that has this name, in whatever case.
pub fn Survey.find(self, name: Str) -> Int? {
  wanted = unicode.name_key(name)
  @works.keys().first_where(number => unicode.name_key(@name_of(number)) == wanted)
}

// Returns none if the text isn't a survey, or has a name that the forms would have refused.
pub fn read_file(text: Str) -> Survey? {
  claim if result is some(opened) { opened.is_well_named() }
  claim if json.try_decode<Survey>(text) is some(sent) and sent.is_well_named() { result == sent }

  opened = try json.try_decode<Survey>(text)
  if opened.has_good_names() { opened } else { none }
}

fn Survey.has_good_names(self) -> Bool {
  claim result == @is_well_named()

  var owners = Map<Text, Int>()
  numbers = @numbers()
  for at, number in numbers {
    invariant every done in numbers[..at] {
      not is_blank(@name_of(done)) and owners.get(unicode.name_key(@name_of(done))) == done
    }

    invariant every key, owner in owners {
      numbers[..at].has(owner) and unicode.name_key(@name_of(owner)) == key
    }

    name = unicode.name_key(@name_of(number))
    if is_blank(@name_of(number)) or owners.has(name) { return false }
    owners[name] = number
  }

  not is_blank(@title)
}

// Observations are shown as sentences, which would be ambiguous if one name stood for two things.
pub spec fn Survey.is_well_named(self) -> Bool {
  not is_blank(@title)
    and (every number, work in @works { @is_free_name(work.name, number) })
    and every number, photograph in @photographs { @is_free_name(photograph.name, number) }
}

// One observation mustn't pass for two. A second source may say the same thing.
spec fn Survey.has_no_repeats(self) -> Bool {
  every id, a in @observations {
    every other_id, b in @observations {
      id == other_id or a.finding != b.finding or a.source != b.source
    }
  }
}

spec fn Survey.is_free_name(self, name: Str, owner: Int?) -> Bool {
  not is_blank(name)
    and (every number, work in @works {
      number == owner or unicode.name_key(work.name) != unicode.name_key(name)
    })
    and every number, photograph in @photographs {
      number == owner or unicode.name_key(photograph.name) != unicode.name_key(name)
    }
}

fn is_blank(name: Str) -> Bool { unicode.trim(name).is_empty() }

pub fn link(subject: Int, contact: Contact, object: Int) -> Finding {
  :link(Link { subject, contact, object })
}

pub fn dating(subject: Int, years: Span) -> Finding { :dating(Dating { subject, years }) }

pub fn sighting(work: Int, is_there: Bool, photograph: Int) -> Finding {
  :sighting(Sighting { work, is_there, photograph })
}
