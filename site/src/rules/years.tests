expect Span { from: 1887, to: 1887 }.label() == "1887"
expect Span { from: 1887, to: 1902 }.label() == "1887–1902"
expect Span { from: 1887 }.label() == "1887 or later"
expect Span { to: 1902 }.label() == "1902 or earlier"
expect Span {}.label() == "Undated"

test "spans that share just one year overlap in that year" {
  (early, late) = (Span { to: 1900 }, Span { from: 1900 })
  expect early.overlaps(late) and not early.ends_before(late)
  expect early.within(late) == Span { from: 1900, to: 1900 }
  expect early.ends_before(Span { from: 1901 })
}

test "a work is in doubt from its first year until its last is over" {
  span = Span { from: 1900, to: 1902 }
  expect [1899, 1900, 1901, 1902].map(year => span.presence_after(year))
    == [:not_yet, :perhaps, :perhaps, :certainly]
  expect Span {}.presence_after(1900) == :perhaps
}

expect span_around([Span { from: 1890, to: 1900 }, Span { from: 1861, to: 1863 }]).label()
  == "1861–1900"

expect span_around([Span { from: 1890 }, Span { from: 1861, to: 1863 }]).label() == "1861 or later"
