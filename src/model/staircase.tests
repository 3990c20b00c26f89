pub fn step(promised: Minute, reason_id: Str = "crew", agent: Str = "ann") -> Step {
  Step { promised, reason_id, heard_by: [agent] }
}

test "a repeated announcement keeps the first reason, and lists each agent once" {
  twice = with_step([step(30)], step(30, "weather", "bo"))
  expect twice == [Step { promised: 30, reason_id: "crew", heard_by: ["ann", "bo"] }]
  expect with_step(twice, step(30, "crew", "bo")) == twice
}

test "in whatever order times are logged, each has one step" (first: u8, rest: List<u8>) {
  var steps: Steps = [step(first % 8)]
  for promised in rest { steps = with_step(steps, step(promised % 8)) }

  var expected = List<Int>()
  for minute in 0..8 {
    if first % 8 == minute or rest.any(it => it % 8 == minute) { expected.push(minute) }
  }

  expect steps.map(it => Int(it.promised)) == expected
}
