import ./samples { race_of, steady }

test "a blank sheet has every exercise and lane, in rising order" {
  heats = [race_of([steady(10, 5), steady(2, 6)]), race_of([steady(1, 5)])]
  expect blank_sheet(heats) == "exercise 1\nlane 2:\nlane 10:\n\nexercise 2\nlane 1:\n"
}

test "a place is a number or an ordinal, and = changes nothing" {
  ordinals =
    "1st 2nd 3rd 4th 5th 6th 7th 8th 9th 10th 11th 12th 13th 14th 15th 16th 17th 18th 19th 20th"
  tie = each("", "=")
  for index, ordinal in ordinals.words().list() {
    for word in ["{index + 1}", "{ordinal}", ordinal.upper_ascii()] {
      expect parse_call("{tie}{word}") == :place(index + 1)
      expect parse_call("{tie}{word}?") == :unsure
    }
  }
}

expect parse_call(each("DNF", "dnf", "dNf")) == :dnf
expect parse_call(each("?", "DNF?", "dnf?")) == :unsure

test "nothing else is a call" {
  expect parse_call(each("0", "21", "21st", "21?", "-1", "+1", "02", "2th", "11st", "2.0")) is none
  expect parse_call(each("", "=", "==1", "=?", "=DNF", "??", "1??", "?1", "1 ?", "= 1")) is none
}

// Exercise 1 has lanes 1 and 2, and exercise 2 has lanes 1 and 5.
fn read(source: [u8]) -> Text {
  sheet = read_sheet(source, [[1, 2], [1, 5]]) catch e {
    return "{e.number}: {e.problem.message()}"
  }

  sheet.map(calls => calls.map((lane, written) => "{lane}:{written.text}").join(" ")).join("|")
}

test "case, empty lines, spaces and Windows line endings don't matter" {
  expect read("\u{feff}EXERCISE 1 \r\n\r\n \t\r\n  Lane  2 :\t=1ST \r\nlane 1:dnf")
    == "2:=1ST 1:dnf|"
}

test "exercises and lanes may come in any order, or be left out" {
  expect read("") == "|"
  expect read("exercise 2\nlane 5: 1\nexercise 1\nlane 1: \nexercise 2\nlane 1: ?\n") == "|5:1 1:?"
}

test "a line that can't be read is refused by its number" {
  line = each("lane 1 2nd", "lane: 1", "lane one: 1", "exercise", "exercise 1:", "exercise -1", "2")
  expect read("exercise 1\n\n{line}\n")
    == "3: expected a line such as 'exercise 1' or 'lane 1: 2nd'"
  expect read("exercise 1\nlane 1: 1: 2").starts_with("2: expected ?, DNF or a place")
  expect read(concat(["exercise 1\nlane 1: ", [0xff]])).starts_with("2: expected ?")
}

test "an unknown exercise or lane is refused, even with no call" {
  expect read("exercise 0") == "1: the key has no exercise 0"
  expect read("exercise 1\nexercise 3") == "2: the key has no exercise 3"
  expect read("exercise 1\nlane 5:") == "2: exercise 1 has no lane 5"
  expect read("exercise 1\nlane 21: 1") == "2: exercise 1 has no lane 21"
  expect read("lane 1: 1") == "1: a lane has to come after a line such as 'exercise 1'"
}

test "a box that's given twice is refused, even if it's blank" {
  (first, second) = (each("", "1"), each("", "1", "2"))
  expect read("exercise 2\nlane 5:{first}\nexercise 1\nexercise 2\nlane 5:{second}")
    == "5: exercise 2, lane 5 is given twice"
}

test "any line is read, or refused by its number" (line: List<u8>, start: Bool) {
  source = concat(["exercise 1\n", if start { "lane 1:" } else { "" }, line])
  _ = read_sheet(source, [[1]]) catch e {
    expect 2 <= e.number <= 2 + line.count(byte => byte == '\n')
    return
  }
}
