// Proves that a score never depends on what the picture hides, by showing that it can be worked out
// from the times when each boat could have arrived.
part of marking

// The first and last columns in which a boat could have arrived. A sure DNF has none.
spec fn times(answer: Verdict, lane: Lane) -> (Int, Int)? {
  match try outcome_in(answer, lane) {
    :finisher(finish) => (finish.sight.window.earliest, finish.sight.window.latest)
    :dnf(dnf) => ((try dnf.cover).since, answer.film.last + 1)
  }
}

// A way that the race could have ended. Each boat is a finisher or a DNF, and a finisher arrives in
// the picture, within its own times, and is placed by its column.
spec fn is_possible(answer: Verdict, heat: Race) -> Bool {
  answer.finishes.size == heat.boats.size
    and (every i in 0..heat.boats.size {
      if answer.finishes[i] is some(finish) {
        finish.lane == heat.boats[i].lane
          and finish.sight.window.has(finish.standing.column)
          and finish.standing.column <= answer.film.last
      }
    })
    and verdict.is_numbered(answer.finishes)
    and (every i in 0..heat.boats.size {
      if answer.finishes[i] is none {
        any dnf in answer.dnfs { dnf.lane == heat.boats[i].lane }
      }
    })
    and (every dnf in answer.dnfs {
      any i in 0..heat.boats.size {
        answer.finishes[i] is none and dnf.lane == heat.boats[i].lane
      }
    })
    and (every dnf in answer.dnfs {
      if dnf.cover is some(cover) { cover.since <= answer.film.last }
    })
    and verdict.has_distinct_lanes(answer.dnfs)
}

// `other` gives each boat the same times as the real answer, but it may arrive at any of them, or
// not finish if they run past the picture.
pub proof fn a_lucky_guess_never_scores(heat: Race, other: Verdict, calls: Calls) {
  claim if verdict.judge(heat) returns answer {
    if is_possible(other, heat)
        and other.film == answer.film
        and every boat in heat.boats { times(other, boat.lane) == times(answer, boat.lane) } {
      points(other, calls) == points(answer, calls)
    }
  }

  if verdict.judge(heat) returns answer {
    if is_possible(other, heat)
        and other.film == answer.film
        and every boat in heat.boats { times(other, boat.lane) == times(answer, boat.lane) } {
      same_points(heat, answer, other, calls)
    }
  }
}

// The real answer is one of those ways, so the claim above isn't empty.
pub proof fn the_answer_is_possible(heat: Race) {
  claim if verdict.judge(heat) returns answer { is_possible(answer, heat) }
}

proof fn same_points(heat: Race, a: Verdict, b: Verdict, calls: Calls) {
  require is_possible(a, heat) and is_possible(b, heat) and a.film == b.film
  require every boat in heat.boats { times(b, boat.lane) == times(a, boat.lane) }
  claim points(a, calls) == points(b, calls)

  spec spans = heat.boats.map(boat => times(a, boat.lane))
  has_own_times(heat, a, spans)
  has_own_times(heat, b, spans)
  prove every lane: Lane { earns_point(a, calls, lane) == earns_point(b, calls, lane) } by {
    if heat.boats.find_where(boat => boat.lane == lane) is some(index) {
      if calls.get(lane) is some(written) {
        goes_by_times(heat, a, spans, index, written.call)
        goes_by_times(heat, b, spans, index, written.call)
      }
    }
  }

  same_count(a, b, calls, all_lanes)
}

proof fn same_count(a: Verdict, b: Verdict, calls: Calls, boxes: [Lane]) {
  require every lane: Lane { earns_point(a, calls, lane) == earns_point(b, calls, lane) }
  claim boxes.count(lane => earns_point(a, calls, lane))
    == boxes.count(lane => earns_point(b, calls, lane))

  if boxes.size > 0 { same_count(a, b, calls, boxes[..boxes.size - 1]) }
}

// `spans` has the times of each of the race's boats.
spec fn has_times(answer: Verdict, heat: Race, spans: [(Int, Int)?]) -> Bool {
  spans.size == heat.boats.size
    and answer.finishes.size == heat.boats.size
    and (every i in 0..spans.size {
      if answer.finishes[i] is some(finish) {
        spans[i] is some((first, last))
          and first == finish.sight.window.earliest
          and last == finish.sight.window.latest
      }
    })
    and every i in 0..spans.size {
      every dnf in answer.dnfs {
        if dnf.lane == heat.boats[i].lane {
          answer.finishes[i] is none
            and if dnf.cover is some(cover) {
              spans[i] is some((first, last))
                and first == cover.since
                and last == answer.film.last + 1
            } else {
              spans[i] is none
            }
        }
      }
    }
}

proof fn has_own_times(heat: Race, answer: Verdict, spans: [(Int, Int)?]) {
  require is_possible(answer, heat) and spans.size == heat.boats.size
  require every i in 0..spans.size { spans[i] == times(answer, heat.boats[i].lane) }
  claim has_times(answer, heat, spans)
}

spec fn is_in_doubt(spans: [(Int, Int)?], index: Int) -> Bool {
  some(some((first, last))) = spans.get(index) else return false
  first != last or any i in 0..spans.size {
    i != index and spans[i] is some((from, to)) and from != to and from <= first <= to
  }
}

spec fn is_alone(spans: [(Int, Int)?], index: Int, end: Int) -> Bool {
  some(some((first, last))) = spans.get(index) else return false
  last <= end and every i in 0..spans.size {
    if i != index and spans[i] is some((from, to)) { to < first or last < from }
  }
}

spec fn surely_before(spans: [(Int, Int)?], column: Int) -> Int {
  spans.count(span => span is some((_, last)) and last < column)
}

proof fn goes_by_times(heat: Race, answer: Verdict, spans: [(Int, Int)?], index: Int, call: Call) {
  require is_possible(answer, heat) and has_times(answer, heat, spans) and 0 <= index < spans.size
  claim outcome_in(answer, heat.boats[index].lane) is some(outcome)
    and is_right(answer, outcome, call) == match call {
      :unsure => is_in_doubt(spans, index)
      :dnf => spans[index] is none
      :place(place) => spans[index] is some((first, _))
        and (not is_in_doubt(spans, index) or is_alone(spans, index, answer.film.last))
        and place == 1 + surely_before(spans, first)
    }

  if answer.finishes[index] is some(finish) {
    prove answer.is_settled(finish) == not is_in_doubt(spans, index)
    prove has_allowance(answer, finish)
      == (finish.sight.window.is_hidden() and is_alone(spans, index, answer.film.last))
    if not is_in_doubt(spans, index) or is_alone(spans, index, answer.film.last) {
      same_boats_ahead(answer.finishes, spans, finish.standing.column, finish.sight.window.earliest)
    }
  }
}

proof fn same_boats_ahead(finishes: [Finish?], spans: [(Int, Int)?], column: Int, first: Int) {
  require finishes.size == spans.size and every i in 0..spans.size {
    (finishes[i] is some(other) and other.standing.column < column)
      == (spans[i] is some((_, last)) and last < first)
  }

  claim verdict.count_before(finishes, column) == surely_before(spans, first)

  if spans.size > 0 {
    same_boats_ahead(finishes[..spans.size - 1], spans[..spans.size - 1], column, first)
  }
}
