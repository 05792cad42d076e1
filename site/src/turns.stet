// Lets the tabs save one at a time, each after it has heard of all the saves before.
//
// A tab reads its own copy of the browser's storage, which falls behind while it's busy. A lock
// isn't enough, since it can arrive ahead of the news. So the turns are counted in two places: in
// storage, where the count travels behind what was saved, and in the name of a second lock, which
// is never out of date.
import browser

const count_key = "turns"
const mark_prefix = "turns taken: "

const pause = 10ms
const most_pauses = 500

// Each of this tab's calls has a ticket.
var last_ticket = 0
var now_serving = 0

// The highest count that a lock had, as the latest turn began.
var marked = 0

// A change that's still waiting would go with the tab.
task ask_before_leaving {
  run while @now_serving < @last_ticket

  window.on_beforeunload(event => event.prevent_default())
}

// Waits for as long as the other tabs take. A tab's own calls are served in order.
pub fn in_turn<R: Owned, E>(save: nonblocking fn() -> R fails E) -> R fails E {
  @last_ticket += 1
  ticket = @last_ticket

  // The first side gets the turn and holds it. The second saves, and when it ends, even by failing,
  // the race stops the first. That's the only way that a turn is given up.
  await race(
    () => await hold_turn(ticket),
    () => {
      await until @now_serving >= ticket
      answer = save()
      count_turn()
      answer
    },
  )
}

fn hold_turn(ticket: Int) -> never {
  if navigator.supports("locks") { await hold_turn_with_lock(ticket) }

  // There's no lock for this page, so all that it can do is let the news in first.
  await sleep(pause)
  await serve_until_stopped(ticket)
}

// Returns only if the browser refuses the page its locks.
fn hold_turn_with_lock(ticket: Int) {
  _ = await navigator.locks.request("survey", _ => {
    await catch_up()
    await serve_until_stopped(ticket)
  }) catch _ {
    none
  }
}

// Lets the ticket's save go ahead. If this returned, the lock would be let go before that had run.
fn serve_until_stopped(ticket: Int) -> never {
  @now_serving = ticket
  await until false
  never
}

// It gives up in the end, since the count never arrives if the storage has been emptied. It counts
// pauses and not seconds, which a busy tab would use up.
fn catch_up() {
  held = (await navigator.locks.query()).held else []
  @marked = held.filter_map(lock => lock.name?.strip_prefix(mark_prefix)?.to_int()).max() else 0
  for _ in 0..most_pauses {
    if count_heard() >= @marked { return }
    await sleep(pause)
  }
}

fn count_heard() -> Int { Storage.get(:local, count_key)?.to_int() else 0 }

// It lets go as the person leaves, since a page that holds a lock isn't kept for Back.
action count_turn() {
  restart if running

  count = max(@marked, count_heard()) + 1
  if not navigator.supports("locks") or not Storage.set(:local, count_key, "{count}") { return }
  name = "{mark_prefix}{count}"
  _ = await navigator.locks.request(name, _ => await Window.wait_for(["pagehide"])) catch _ { none }
}
