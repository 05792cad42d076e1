expect arrange([], []).is_empty()
expect spread([0.0, 0.0, 100.0], [10.0, 10.0, 10.0]) == [-5.0, 5.0, 100.0]

test "ties that would cross are untangled" {
  items = [0, 0, 1, 1].map(row => Item { row, width: 10.0 })
  middles = arrange(items, [Tie { a: 0, b: 3 }, Tie { a: 1, b: 2 }])
  expect middles == [-5.0, 5.0, 5.0, -5.0]
}

test "an item sits midway under the two that it's tied to" {
  items = [0, 1, 1].map(row => Item { row, width: 10.0 })
  expect arrange(items, [Tie { a: 0, b: 1 }, Tie { a: 0, b: 2 }]) == [0.0, -5.0, 5.0]
}
