test "a promise after the deadline is a risk, even if every past flight left early enough" {
  expect urgency(none, 101, 100, 0, [:left(-5)]) is :at_risk
  expect urgency(none, 101, 100, 0, []) is :at_risk
  expect urgency(none, 100, 100, 0, []) is :watching
}

test "half in time isn't a risk, and any less is" {
  expect urgency(none, 100, 110, 0, [:left(10), :canceled]) is :watching
  expect urgency(none, 100, 110, 0, [:left(10), :left(11), :canceled]) is :at_risk
}

test "a canceled flight strands a traveler, however far off their deadline is" {
  expect urgency(:canceled, 100, 10_000, 0, [:left(0)]) is :stranded
}
