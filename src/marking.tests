import random
import ./calls { Written, parse_call }
import ./dnf_cover { Cover }
import ./film { Film }
import ./sight { Sight }
import ./standings { Standing }
import ./verdict { Dnf }
import ./wording

// A boat as the picture leaves it. A DNF has no column, and has a window only if it's `DNF?`.
data Run { column: Int?, window: Window?, paddle: Int? = none }

fn seen(column: Int) -> Run { hidden(column, column, column) }

fn hidden(earliest: Int, column: Int, latest: Int) -> Run {
  Run { column, window: Window { earliest, latest } }
}

const last_column = 20
const sure_dnf = Run { column: none, window: none }

fn unseen_dnf(since: Int) -> Run {
  Run { column: none, window: Window { earliest: since, latest: last_column + 1 } }
}

// The boats are in lanes 1, 2 and so on.
fn answer_of(runs: [Run]) -> Verdict {
  var answer = Verdict { film: Film { first: 0, last: last_column }, outcomes: [] }
  for index, run in runs {
    lane = Lane(index + 1)
    (some(column), some(window)) = (run.column, run.window) else {
      cover = run.window.map(window => Cover { window, hidden_by: [1] })
      answer.outcomes.push(:dnf(Dnf { lane, name: "", cover }))
      continue
    }

    standing = Standing {
      column,
      place: 1 + runs.count(other => other.column is some(theirs) and theirs < column),
      is_tied: runs.count(other => other.column == column) > 1,
    }

    sight = Sight { window, hidden_by: [], row: 0, top_row: 0, bottom_row: 0 }
    finish = Finish { lane, name: "", standing, sight, early_paddle: run.paddle }
    answer.outcomes.push(:finisher(finish))
  }

  answer
}

fn written(text: Str) -> Written {
  Written { text, call: parse_call(text) else panic("the test's calls are readable") }
}

// Returns the calls that get lane 1's point.
fn right_calls(runs: [Run]) -> Text {
  answer = answer_of(runs)
  "1 2 3 DNF ? 3? DNF?".words()
    .filter(text => points(answer, Map.of_pairs([(Lane(1), written(text))])) == 1)
    .join(" ")
}

test "an answer with no ? has to be matched" {
  expect right_calls([seen(5), seen(4)]) == "2"
  expect right_calls([seen(5), seen(5)]) == "1"
  expect right_calls([sure_dnf, seen(4)]) == "DNF"
}

test "an answer with a ? takes any call with a ?, and no true one" {
  expect right_calls([seen(5), hidden(5, 7, 8)]) == "? 3? DNF?"
  expect right_calls([seen(5), unseen_dnf(5)]) == "? 3? DNF?"
  expect right_calls([unseen_dnf(9), seen(5)]) == "? 3? DNF?"
}

test "a hidden bow's true place is right too, if nothing else could have arrived with it" {
  rival = each(seen(9), hidden(9, 9, 12), unseen_dnf(9), sure_dnf)
  expect right_calls([hidden(5, 6, 8), seen(4), rival]) == "2 ? 3? DNF?"
}

test "one shared column ends the allowance" {
  rival = each(seen(5), seen(8), hidden(2, 2, 5), hidden(8, 12, 12), hidden(1, 2, 9), unseen_dnf(8))
  expect right_calls([hidden(5, 6, 8), rival]) == "? 3? DNF?"
}

test "the allowance needs the times to end within the picture" {
  expect right_calls([hidden(5, 6, last_column)]) == "1 ? 3? DNF?"
  expect right_calls([hidden(5, 6, last_column + 1)]) == "? 3? DNF?"
}

fn any_run(edit rng: random.Rng) -> Run {
  column = rng.between(1, last_column)
  match rng.below(8) {
    0 => sure_dnf
    1 => unseen_dnf(column)
    2..=4 => seen(column)
    else => hidden(column - 1, column, min(column + rng.below(4), last_column + 1))
  }
}

// Moves a boat to any column in which it could have arrived. One that's past the picture is a DNF.
fn rerun(edit rng: random.Rng, run: Run) -> Run {
  window = run.window else return run
  column = rng.between(window.earliest, window.latest)
  Run { column: if column <= last_column { column } else { none }, window }
}

test "a lucky guess never scores" (seed: Int) {
  var rng = random.new(seed)
  runs = List.filled_by(rng.between(1, 5), _ => any_run(edit rng))
  (answer, other) = (answer_of(runs), answer_of(runs.map(run => rerun(edit rng, run))))
  for lane in lanes(answer) {
    for text in "1 2 3 4 5 DNF ?".words() {
      calls = Map.of_pairs([(lane, written(text))])
      expect points(answer, calls) == points(other, calls)
    }
  }
}

test "copying the answer's marks gets every point" (seed: Int) {
  var rng = random.new(seed), calls = Calls()
  runs = List.filled_by(rng.between(1, 20), _ => any_run(edit rng))
  answer = answer_of(runs)
  for outcome in answer.in_order() {
    calls[outcome.lane()] = written(wording.mark(answer, outcome))
  }

  expect points(answer, calls) == runs.size and lanes(answer).size == runs.size
}

// The calls are for lanes 1, 2 and so on, and - is a blank.
fn reasons(runs: [Run], texts: Str) -> Text {
  answer = answer_of(runs)
  var calls = Calls()
  for index, text in texts.words().list() {
    if text != "-" { calls[index + 1] = written(text) }
  }

  lanes(answer)
    .map(lane => if mistake(answer, calls, lane) is some(reason) { "{reason}" } else { "right" })
    .join(" ")
}

test "blank, guess and doubt come before the other reasons" {
  runs = [Run { ..hidden(5, 6, 8), paddle: 1 }, seen(5), Run { ..seen(3), paddle: 1 }, seen(2)]
  expect reasons(runs, "1 - 1? 1") == "guess blank doubt right"
  expect reasons([seen(5), sure_dnf, unseen_dnf(9)], "DNF 1 DNF") == "order order guess"
}

test "paddle needs too good a place, and a paddle that's earlier than a better bow" {
  (paddle, call, reason) = each((4, 1, "paddle"), (5, 1, "order"), (4, 3, "order"))
  expect reasons([Run { ..seen(7), paddle }, seen(5)], "{call} -") == "{reason} blank"
}

test "a paddle that only beats a tied or a later bow is no reason" {
  expect reasons([Run { ..seen(7), paddle: 4 }, seen(3), seen(7), seen(8)], "1 - - -")
    == "order blank blank blank"
}

test "paddle comes before tie" {
  expect reasons([Run { ..seen(7), paddle: 4 }, seen(5)], "1 1") == "paddle right"
}

test "tie is for splitting a tie or making one up, with sure places" {
  expect reasons([seen(5), seen(5)], "1 2") == "right tie"
  expect reasons([seen(5), seen(5)], "2 2") == "order order"
  expect reasons([seen(5), seen(6)], "2 2") == "tie right"
  expect reasons([seen(5), hidden(7, 8, 9)], "2 2") == "tie right"
  expect reasons([seen(5), seen(5)], "2 {each("1?", "?")}") == "order doubt"
  expect reasons([seen(5), seen(5)], "2 DNF") == "order order"
  expect reasons([seen(5), seen(6)], "2 2?") == "order doubt"
  expect reasons([seen(5), sure_dnf], "2 2") == "order order"
}
