// Proves that a score never depends on what the picture hides, by showing that it can be worked out
// from the windows in which the boats could have arrived.
part of marking

// A way that the race could have ended. A finisher arrives in the picture, within its window, and
// is placed by its column. A DNF's window, if it has one, starts in the picture and runs past it.
spec fn is_possible(answer: Verdict, heat: Race) -> Bool {
  answer.outcomes.size == heat.boats.size
    and (every i in 0..heat.boats.size { answer.outcomes[i].lane() == heat.boats[i].lane })
    and (every i in 0..heat.boats.size {
      if answer.outcomes[i] is :finisher(finish) {
        finish.sight.window.has(finish.standing.column)
          and finish.standing.column <= answer.film.last
      }
    })
    and (every i in 0..heat.boats.size {
      if answer.outcomes[i] is :dnf(dnf) and dnf.cover is some(cover) {
        cover.window.earliest <= answer.film.last < cover.window.latest
      }
    })
    and verdict.is_numbered(answer.outcomes)
}

spec fn have_same_windows(a: Verdict, b: Verdict) -> Bool {
  a.film == b.film
    and a.outcomes.size == b.outcomes.size
    and every i in 0..a.outcomes.size { a.outcomes[i].window() == b.outcomes[i].window() }
}

// `other` gives each boat the same window as the real answer, but it may arrive anywhere in it, or
// not finish if it runs past the picture.
pub proof fn a_lucky_guess_never_scores(heat: Race, other: Verdict, calls: Calls) {
  claim if verdict.judge(heat) returns answer {
    if is_possible(other, heat) and have_same_windows(answer, other) {
      points(other, calls) == points(answer, calls)
    }
  }

  if verdict.judge(heat) returns answer {
    if is_possible(other, heat) and have_same_windows(answer, other) {
      same_points(heat, answer, other, calls)
    }
  }
}

// The real answer is one of those ways, so the claim above isn't empty.
pub proof fn the_answer_is_possible(heat: Race) {
  claim if verdict.judge(heat) returns answer { is_possible(answer, heat) }
}

proof fn same_points(heat: Race, a: Verdict, b: Verdict, calls: Calls) {
  require is_possible(a, heat) and is_possible(b, heat) and have_same_windows(a, b)
  claim points(a, calls) == points(b, calls)

  spec windows = a.outcomes.map(outcome => outcome.window())
  prove every lane: Lane { earns_point(a, calls, lane) == earns_point(b, calls, lane) } by {
    if heat.boats.find_where(boat => boat.lane == lane) is some(index) {
      if calls.get(lane) is some(written) {
        goes_by_windows(heat, a, windows, index, written.call)
        goes_by_windows(heat, b, windows, index, written.call)
      }
    }
  }

  same_count(a, b, calls, all_lanes)
}

proof fn same_count(a: Verdict, b: Verdict, calls: Calls, boxes: [Lane]) {
  require every lane: Lane { earns_point(a, calls, lane) == earns_point(b, calls, lane) }
  claim boxes.count(lane => earns_point(a, calls, lane))
    == boxes.count(lane => earns_point(b, calls, lane))

  if boxes.size > 0 { same_count(a, b, calls, boxes[..boxes.size - 1]) }
}

spec fn is_in_doubt(windows: [Window?], index: Int) -> Bool {
  some(some(own)) = windows.get(index) else return false
  own.earliest != own.latest or any i in 0..windows.size {
    i != index
      and windows[i] is some(other)
      and other.earliest != other.latest
      and other.earliest <= own.earliest <= other.latest
  }
}

spec fn is_alone(windows: [Window?], index: Int, end: Int) -> Bool {
  some(some(own)) = windows.get(index) else return false
  own.latest <= end and every i in 0..windows.size {
    if i != index and windows[i] is some(other) {
      other.latest < own.earliest or own.latest < other.earliest
    }
  }
}

spec fn surely_before(windows: [Window?], column: Int) -> Int {
  windows.count(window => window is some(other) and other.latest < column)
}

proof fn goes_by_windows(heat: Race, answer: Verdict, windows: [Window?], index: Int, call: Call) {
  require is_possible(answer, heat) and 0 <= index < windows.size
  require windows.size == answer.outcomes.size
    and every i in 0..windows.size { windows[i] == answer.outcomes[i].window() }
  claim answer.outcome_in(heat.boats[index].lane) is some(outcome)
    and is_right(answer, outcome, call) == match call {
      :unsure => is_in_doubt(windows, index)
      :dnf => windows[index] is none
      :place(place) => windows[index] is some(own)
        and (not is_in_doubt(windows, index) or is_alone(windows, index, answer.film.last))
        and place == 1 + surely_before(windows, own.earliest)
    }

  if answer.outcomes[index] is :finisher(finish) {
    prove answer.is_settled(finish) == not is_in_doubt(windows, index)
    prove has_allowance(answer, finish)
      == (finish.sight.window.is_hidden() and is_alone(windows, index, answer.film.last))
    if not is_in_doubt(windows, index) or is_alone(windows, index, answer.film.last) {
      same_boats_ahead(
        answer.outcomes, windows, finish.standing.column, finish.sight.window.earliest,
      )
    }
  }
}

proof fn same_boats_ahead(outcomes: [Outcome], windows: [Window?], column: Int, first: Int) {
  require outcomes.size == windows.size and every i in 0..windows.size {
    (outcomes[i] is :finisher(other) and other.standing.column < column)
      == (windows[i] is some(window) and window.latest < first)
  }

  claim verdict.count_before(outcomes, column) == surely_before(windows, first)

  if windows.size > 0 {
    same_boats_ahead(outcomes[..windows.size - 1], windows[..windows.size - 1], column, first)
  }
}
