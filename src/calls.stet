// The sheet on which a trainee writes a call for each lane of each exercise.
import ./race { Lane, Race }
import ./wording

pub fn blank_sheet(heats: [Race]) -> Text {
  var exercises = List<Text>()
  for index, heat in heats {
    boxes = heat.boats.map(boat => boat.lane).sorted().map(lane => "lane {lane}:\n")
    exercises.push("exercise {index + 1}\n{boxes.join("")}")
  }

  exercises.join("\n")
}

pub type Place = Int where 1 <= it <= 20

// Every call with a ? is marked alike, whatever comes before it.
pub type Call = place(Place) | dnf | unsure

fn parse_place(word: Str) -> Place? {
  for place in 1..=20 {
    if word == "{place}" or word == wording.ordinal(place) { return place }
  }

  none
}

pub fn parse_call(text: Str) -> Call? {
  word = text.lower_ascii()
  if word == "?" { return :unsure }

  stem = word.strip_suffix("?") else word[..]
  call: Call = if stem == "dnf" {
    :dnf
  } else {
    :place(try parse_place(stem.strip_prefix("=") else stem))
  }

  if word.ends_with("?") { :unsure } else { call }
}

pub data Written { text: Text, call: Call }

// One exercise's calls. A box that's blank or left out has none.
pub type Calls = Map<Lane, Written>

pub type Problem =
  | unreadable_line
  | unreadable_call
  | no_heading
  | unknown_exercise(Int)
  | unknown_lane(Int, Int)  // the exercise, and then the lane
  | given_twice(Int, Int)

pub fn Problem.message(self) -> Text {
  match self {
    :unreadable_line => "expected a line such as 'exercise 1' or 'lane 1: 2nd'"
    :unreadable_call => "expected ?, DNF or a place from 1 to 20, such as 2, 2nd, =2nd or 2nd?"
    :no_heading => "a lane has to come after a line such as 'exercise 1'"
    :unknown_exercise(number) => "the key has no exercise {number}"
    :unknown_lane(number, lane) => "exercise {number} has no lane {lane}"
    :given_twice(number, lane) => "exercise {number}, lane {lane} is given twice"
  }
}

pub data BadLine { number: Int, problem: Problem }

type Line = empty | heading(Int) | box(Int, Written?)

// Reads such words as "lane 3".
fn number_after(keyword: Str, text: Str) -> Int {
  [word, digits] = text.words().list() else fail Problem.unreadable_line
  if not word.equals_no_case_ascii(keyword) { fail Problem.unreadable_line }
  digits.parse_digits(10) else fail Problem.unreadable_line
}

fn parse_line(line: Str) -> Line {
  if line.is_blank() { return :empty }

  (label, some(rest)) = line.cut(':') else return :heading(number_after("exercise", line))
  lane = number_after("lane", label)
  text = rest.trim()
  if text.is_empty() { return :box(lane, none) }

  :box(lane, Written { text, call: parse_call(text) else fail Problem.unreadable_call })
}

// `lanes` has the lanes of each exercise in the key, and the result has the calls of each.
pub fn read_sheet(source: [u8], lanes: [List<Lane>]) -> List<Calls> {
  var sheet = List.filled(lanes.size, Calls()), given = Set<(Int, Lane)>(), heading: Int? = none
  text = source.utf8_lossy()
  for index, line in text.lines() {
    {
      match parse_line(line) {
        :empty => {}
        :heading(number) => {
          if not (1 <= number <= lanes.size) { fail Problem.unknown_exercise(number) }
          heading = number
        }
        :box(named, entry) => {
          number = heading else fail Problem.no_heading
          lane = lanes[number - 1].first_where(lane => lane == named)
            else fail Problem.unknown_lane(number, named)
          if not given.add((number, lane)) { fail Problem.given_twice(number, lane) }
          if entry is some(written) { sheet[number - 1][lane] = written }
        }
      }
    } catch problem {
      fail BadLine { number: index + 1, problem }
    }
  }

  sheet
}
