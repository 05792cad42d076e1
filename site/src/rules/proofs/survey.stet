part of survey

// Why an observation that isn't a link leaves the list of links as it was.

proof fn keeps_links(was: Survey, now: Survey, ids: [Int]) {
  require every id in ids { now.has_link(id) == was.has_link(id) }
  claim ids.filter(id => now.has_link(id)) == ids.filter(id => was.has_link(id))

  if ids.size > 0 { keeps_links(was, now, ids[1..]) }
}
