import ./samples { race_of, steady }

test "a blank sheet has every exercise and lane, in rising order" {
  heats = [race_of([steady(10, 5), steady(2, 6)]), race_of([steady(1, 5)])]
  expect blank_sheet(heats) == "exercise 1\nlane 2:\nlane 10:\n\nexercise 2\nlane 1:\n"
}
