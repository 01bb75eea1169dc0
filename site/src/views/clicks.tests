test "a key's press and a first click are deliberate, and the clicks that follow aren't" {
  expect [0, 1, 2, 3].map(count => is_deliberate(PointerEvent { click_count: count }))
    == [true, true, false, false]
}
