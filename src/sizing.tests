fn supply(minutes: Span, free: [Wear]) -> Supply {
  Supply { minutes, copies: free.map(free_minutes => LoadedTool { id: "", free_minutes }) }
}

test "a tool may be used to its last hundredth of a minute, and no further" {
  expect job_size([supply(2.5, [10])], 99) == 4
  expect job_size([supply(2.5, [9.99])], 99) == 3
}

test "spare copies add whole parts only" {
  expect job_size([supply(3, [10, 7])], 99) == 5
  expect job_size([supply(3, [2, 2, 2])], 99) == 0
  expect job_size([supply(3, [])], 99) == 0
}

test "the scarcest type sets the size" {
  expect job_size([supply(1, [60]), supply(3, [10]), supply(2, [10])], 99) == 3
  expect job_size([supply(1, [60]), supply(3, [10])], 2) == 2
}

test "a spare is only begun when the copies before it are used up" {
  expect supply(3, [2, 7, 10, 10]).share(4) == [0, 2, 2, 0]
}
