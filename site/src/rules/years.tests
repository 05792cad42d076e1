expect Span { from: 1887, to: 1887 }.label() == "1887"
expect Span { from: 1887, to: 1902 }.label() == "1887–1902"
expect Span { from: 1887 }.label() == "1887 or later"
expect Span { to: 1902 }.label() == "1902 or earlier"
expect Span {}.label() == "Undated"

test "spans that share just one year overlap in that year" {
  (early, late) = (Span { to: 1900 }, Span { from: 1900 })
  expect early.overlaps(late) and not early.ends_before(late)
  expect early.within(late) == Span { from: 1900, to: 1900 }
  expect early.ends_before(Span { from: 1901 })
}
