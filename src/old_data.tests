test "each part that lists holds is in one batch, which ends once it's full" {
  var state = State {}
  for number, count in [2, 0, 1, 5, 1] {
    old_holds = List.filled_by(count, i => "D{i}")
    state.parts.put("A-{number}", Part { order: "A", old_holds })
  }

  expect plan_batches(state, 3).map(serials => serials.join(" ")) == ["A-0 A-2", "A-3", "A-4"]
}
