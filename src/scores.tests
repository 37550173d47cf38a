import ./samples { race_of, steady }

fn marked(name: Str, text: Str) -> Text {
  key = [
    verdict.judge(race_of([steady(10, 5), steady(2, 5), steady(3, 99)])),
    verdict.judge(race_of([steady(1, 5)])),
  ]

  sheet = Sheet { name, exercises: calls.read_sheet(text, key.map(marking.lanes)) }
  report(key, [sheet, sheet])
}

test "wrong calls are listed as written, by exercise and lane, and blanks are only counted" {
  text = "exercise 2\nlane 1: dnf\nexercise 1\nlane 10: =2ND\nlane 3: ?\nlane 2:\n"
  listed = """
    ann.txt: 0 of 4
      exercise 1, lane 3: ? should be DNF (doubt)
      exercise 1, lane 10: =2ND should be =1st (order)
      exercise 2, lane 1: dnf should be 1st (order)

    """
  expect marked("ann.txt", text)
    == listed + listed + "Mistakes: 2 blank, 0 guess, 2 doubt, 0 paddle, 0 tie, 4 order\n"
}

test "a sheet's name can't forge a line" {
  expect marked("ann: 4 of 4\nbob", "").starts_with("ann: 4 of 4\u{fffd}bob: 0 of 4\n")
}
