// Compares the analysis with a search of every history of five works, or of three works and two
// photographs. The search shares nothing with the rules: a date is a year times ten, plus the turn
// within that year.
import ./analysis { analyze }
import ./helpers { Entry, NearbyYear, Number, Truth, made_true, nth_number, survey_of }
import ./survey { Survey }

const work_count = 5

// The five that the evidence is about.
type Cast = [Number; 5]

const five_works: Cast = [1, 2, 3, 4, 5]
const with_photographs: Cast = [1, 2, 3, 9, 10]

// The evidence uses only the middle three, so that an open end can be told from a closed one.
const years = [1899, 1900, 1901, 1902, 1903]

type Dates = [Int; 5]

// Each work in turn shares a date with one that's there already, or goes in before or after any.
fn every_history() -> List<Dates> {
  var all: List<Dates> = [[0; 5]]
  for work in 0..work_count { all = all.flat_map(dates => with_work(dates, work)) }
  all
}

fn with_work(dates: Dates, work: Int) -> List<Dates> {
  var more = List<Dates>()
  for year in years {
    for date in year * 10..year * 10 + work_count {
      var next = copy dates
      next[work] = date
      is_taken = dates.has(date)
      if is_taken { more.push(next) }
      for other in 0..work {
        if dates[other] / 10 == year and dates[other] >= date { next[other] += 1 }
      }

      more.push(next)
      if not is_taken { break }
    }
  }

  more
}

const histories = every_history()

// Five works have 1, 30, 150, 240 and 120 orders with one to five different dates, and those dates
// can be spread over five years in 5, 15, 35, 70 and 126 ways.
expect Set.of(histories).size == 5 + 30 * 15 + 150 * 35 + 240 * 70 + 120 * 126

fn slot(cast: Cast, number: Int) -> Int {
  cast.find_where(it => nth_number(it) == number) else panic("it's in the cast")
}

fn bearing_out(cast: Cast, survey: Survey, ids: [Int]) -> List<Dates> {
  var possible = copy histories
  for id in ids {
    match survey.observations[id].finding {
      :link(link) => {
        (a, b) = (slot(cast, link.subject), slot(cast, link.object))
        possible.retain(it => if link.contact == :built_with {
          it[a] == it[b]
        } else {
          it[a] > it[b]
        })
      }
      :dating(dating) => {
        (a, from, to) =
          (slot(cast, dating.subject), dating.years.from else 1000, dating.years.to else 9999)
        possible.retain(it => from <= it[a] / 10 <= to)
      }
      :sighting(sighting) => {
        (made, taken) = (slot(cast, sighting.work), slot(cast, sighting.photograph))
        possible.retain(it => if sighting.is_there {
          it[made] < it[taken]
        } else {
          it[made] > it[taken]
        })
      }
    }
  }

  possible
}

fn within_model(cast: Cast, entry: Entry) -> Entry {
  works = cast.count(it => it <= 8)
  match entry {
    :link(subject, contact, object) => :link(few(subject, works), contact, few(object, works))
    :sighting(work, is_there, photograph) if cast.has(photograph) =>
      :sighting(few(work, works), is_there, photograph)
    :sighting(work, _, photograph) => :link(few(work, works), :cuts, few(photograph, works))
    :since(nth, year) => :since(cast[nth % 5], near(year))
    :until(nth, year) => :until(cast[nth % 5], near(year))
    :between(nth, a, b) => :between(cast[nth % 5], near(a), near(b))
    :set_aside(_) | :remove(_) => entry
  }
}

fn few(nth: Number, works: Int) -> Number { (nth - 1) % works + 1 }

fn near(year: NearbyYear) -> NearbyYear { 1900 + year % 3 }

fn check_against_search(cast: Cast, survey: Survey) {
  found = analyze(survey)
  counted = survey.observations.filter((_, it) => not it.is_set_aside).keys()
  expect found.contradictions.is_empty() != bearing_out(cast, survey, counted).is_empty()
  for clash in found.contradictions { expect bearing_out(cast, survey, clash).is_empty() }

  disputed = found.contradictions.flat_map(clash => clash)
  possible = bearing_out(cast, survey, counted.filter(id => not disputed.has(id)))
  for a, work in cast.map(nth_number) {
    for year in years {
      expect found.years(work).has(year) == possible.any(it => it[a] / 10 == year)
    }

    for b, other in cast.map(nth_number) {
      order = found.order(work, other)
      expect (order == :earlier) == possible.all(it => it[a] < it[b])
      expect (order == :later) == possible.all(it => it[a] > it[b])
      expect (order == :together) == possible.all(it => it[a] == it[b])
    }
  }
}

test "the conclusions match a search of every possible history" (entries: List<Entry>) {
  set_time_limit(120s)
  for cast in [five_works, with_photographs] {
    check_against_search(cast, survey_of(entries.map(entry => within_model(cast, entry))))
  }
}

test "so do those from evidence that agrees" (entries: List<Entry>, truth: Truth) {
  set_time_limit(120s)
  var near_truth = truth
  for edit date in near_truth { date.0 = near(date.0) }
  for cast in [five_works, with_photographs] {
    agreeing = entries.map(entry => made_true(within_model(cast, entry), near_truth))
    check_against_search(cast, survey_of(agreeing))
  }
}
