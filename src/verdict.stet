// The answer to a race: each boat's place, and whether the picture alone can settle it.
import ./dnf_cover { Cover }
import ./film { Film }
import ./kayak { Kayak }
import ./paddle_time
import ./race { Boat, Label, Lane, Race }
import ./scene { Scene }
import ./sight { Sight }
import ./spot
import ./standings { Standing }
import ./window { Window }

pub data Finish {
  lane: Lane,
  name: Label,
  standing: Standing,
  sight: Sight,
  early_paddle: Int?,  // the first column that shows its paddle, if that's before the bow's
}

// A boat that doesn't finish. If it has a cover, the picture can't rule out that it did.
pub data Dnf { lane: Lane, name: Label, cover: Cover? }

// What the answer says of one boat.
pub type Outcome = finisher(Finish) | dnf(Dnf)

pub fn Outcome.lane(self) -> Lane {
  match self {
    :finisher(finish) => finish.lane
    :dnf(dnf) => dnf.lane
  }
}

pub fn Outcome.name(self) -> Label {
  match self {
    :finisher(finish) => finish.name
    :dnf(dnf) => dnf.name
  }
}

pub fn Outcome.finish(self) -> Finish? {
  if self is :finisher(finish) { finish } else { none }
}

// Returns when the boat could have arrived, or none if the picture shows that it didn't.
pub fn Outcome.window(self) -> Window? {
  // The claims on settled places and on scores go by this, so it's pinned to what the rays found.
  claim if self is :finisher(finish) { result == finish.sight.window }
  claim if self is :dnf(dnf) { result == dnf.cover?.window }

  match self {
    :finisher(finish) => finish.sight.window
    :dnf(dnf) => dnf.cover?.window
  }
}

// Whether this boat is hidden at a time that leaves it open which of the two came first.
fn Outcome.casts_doubt_on(self, finish: Finish) -> Bool {
  @lane() != finish.lane
    and @window() is some(window)
    and window.is_hidden()
    and window.has(finish.standing.column)
}

pub data Verdict {
  film: Film,
  outcomes: List<Outcome>,  // one for each of the race's boats, in the race's order
}

// Returns the finishers by place, and by lane within a tie.
pub fn Verdict.finishers(self) -> List<Finish> {
  // No finisher is left out, added or repeated, and none is listed after a worse place.
  claim is_permutation(result, @outcomes.filter_map(outcome => outcome.finish()))
  claim every j in 0..result.size {
    every i in 0..j { result[i].standing.place <= result[j].standing.place }
  }

  @outcomes
    .filter_map(outcome => outcome.finish())
    .sorted_by(finish => (finish.standing.place, finish.lane))
}

// Returns every boat: the finishers in that order, and then the DNFs by lane.
pub fn Verdict.in_order(self) -> List<Outcome> {
  claim is_permutation(result, @outcomes)
  claim every j in 0..result.size {
    every i in 0..j { may_precede(result[i], result[j]) }
  }

  @outcomes.sorted_by(outcome => match outcome {
    :finisher(finish) => (0, finish.standing.place, finish.lane)
    :dnf(dnf) => (1, 0, dnf.lane)
  })
}

pub spec fn may_precede(first: Outcome, second: Outcome) -> Bool {
  match (first, second) {
    (:finisher(a), :finisher(b)) => a.standing.place <= b.standing.place
    (:finisher(_), :dnf(_)) => true
    (:dnf(_), :finisher(_)) => false
    (:dnf(a), :dnf(b)) => a.lane <= b.lane
  }
}

pub fn Verdict.outcome_in(self, lane: Lane) -> Outcome? {
  claim if result is some(outcome) { outcome.lane() == lane and @outcomes.has(outcome) }
  claim (result is not none) == any outcome in @outcomes { outcome.lane() == lane }

  try @outcomes.first_where(outcome => outcome.lane() == lane)
}

// Returns the lanes of the hidden bows and unseen DNFs that may have arrived before, with or after
// this one.
pub fn Verdict.hidden_rivals(self, finish: Finish) -> List<Lane> {
  claim every lane: Lane {
    result.has(lane)
      == any other in @outcomes { other.lane() == lane and other.casts_doubt_on(finish) }
  }

  @outcomes.filter(other => other.casts_doubt_on(finish)).map(other => other.lane()).sorted()
}

pub fn Verdict.is_settled(self, finish: Finish) -> Bool {
  claim if finish.sight.window.is_hidden() { not result }

  // Wherever in its window each other boat really arrived, this one would have the same place.
  claim if result {
    every other in @outcomes {
      if other.lane() != finish.lane and other.window() is some(window) {
        every column in window.earliest..=window.latest {
          (column < finish.standing.column) == (window.earliest < finish.standing.column)
            and (column > finish.standing.column) == (window.earliest > finish.standing.column)
        }
      }
    }
  }

  // A bow in view is only unsettled by a hidden one, or a DNF, that may have arrived in its column.
  claim result or finish.sight.window.is_hidden() or any other in @outcomes {
    other.lane() != finish.lane
      and other.window() is some(window)
      and window.is_hidden()
      and window.earliest <= finish.standing.column <= window.latest
  }

  not finish.sight.window.is_hidden() and not @outcomes.any(other => other.casts_doubt_on(finish))
}

// Whether this boat's mark has a ?.
pub fn Verdict.is_queried(self, outcome: Outcome) -> Bool {
  match outcome {
    :finisher(finish) => not @is_settled(finish)
    :dnf(dnf) => dnf.cover is not none
  }
}

pub spec fn count_before(outcomes: [Outcome], column: Int) -> Int {
  outcomes.count(outcome => outcome is :finisher(other) and other.standing.column < column)
}

pub spec fn is_numbered(outcomes: [Outcome]) -> Bool {
  every i in 0..outcomes.size {
    if outcomes[i] is :finisher(finish) {
      finish.standing.place == 1 + count_before(outcomes, finish.standing.column)
    }
  }
}

proof fn numbering_is_kept(places: [Standing?], outcomes: [Outcome]) {
  require standings.is_numbered(places) and places.size == outcomes.size
  require every i in 0..places.size { outcomes[i].finish()?.standing == places[i] }
  claim is_numbered(outcomes)
}

pub fn judge(heat: Race) -> Verdict {
  claim if succeeds { result.outcomes.size == heat.boats.size }

  // What's hidden, and where the paddles are, make no difference to the standings.
  claim if succeeds {
    every i in 0..heat.boats.size {
      result.outcomes[i].finish()?.standing == standings.of_race(heat)[i]
    }
  }

  claim if succeeds {
    every i in 0..heat.boats.size {
      result.outcomes[i].lane() == heat.boats[i].lane
        and result.outcomes[i].name() == heat.boats[i].name
    }
  }

  claim if succeeds {
    every i in 0..heat.boats.size {
      if result.outcomes[i] is :finisher(finish) {
        finish.sight.window.has(finish.standing.column)
          and result.film.first <= finish.standing.column <= result.film.last
      }
    }
  }

  // What's said to be hidden, when and behind which lanes, is what the rays find for that boat.
  claim if succeeds {
    every i in 0..heat.boats.size {
      if result.outcomes[i] is :finisher(finish) {
        finish.sight.is_true_of(
          Scene(heat),
          result.film,
          Scene(heat).kayaks[i],
          finish.standing.column,
        )
      }
    }
  }

  // A paddle is only timed in a column that shows it, before its bow's.
  claim if succeeds {
    every i in 0..heat.boats.size {
      if result.outcomes[i] is :finisher(finish) and finish.early_paddle is some(column) {
        result.film.first <= column < finish.standing.column
          and paddle_time.is_paddle_shown(Scene(heat), finish.lane, column)
      }
    }
  }

  // Each DNF has the cover that the rays find.
  claim if succeeds {
    every i in 0..heat.boats.size {
      if result.outcomes[i] is :dnf(dnf) {
        dnf_cover.is_final_cover(Scene(heat), result.film, Scene(heat).kayaks[i], dnf.cover)
      }
    }
  }

  claim if succeeds { is_numbered(result.outcomes) }

  world = Scene(heat)
  places = standings.of_race(heat)
  frame = film.frame(world, places.filter_map(standing => standing?.column))
  var outcomes = List<Outcome>()
  for i, place in places {
    Boat { lane, name, .. } = heat.boats[i]
    standing = place else {
      cover = dnf_cover.final_cover(world, frame, world.kayaks[i])
      outcomes.push(:dnf(Dnf { lane, name, cover }))
      continue
    }

    outcomes.push(:finisher(Finish {
      lane,
      name,
      standing,
      sight: sight.of_bow(world, frame, world.kayaks[i], standing.column),
      early_paddle: paddle_time.early_paddle(world, frame, world.kayaks[i], standing.column),
    }))
  }

  proof numbering_is_kept(places, outcomes)

  Verdict { film: frame, outcomes }
}

// A trainee is never expected to count a boat that the picture hasn't shown. For a place with no ?,
// each boat that's ahead of it arrived in view, or was seen on the line before this one arrived.
pub proof fn a_settled_place_follows_only_what_was_seen(heat: Race) {
  claim if judge(heat) returns answer {
    every outcome in answer.outcomes {
      every i, other in answer.outcomes {
        if outcome is :finisher(finish)
            and answer.is_settled(finish)
            and other is :finisher(ahead)
            and ahead.standing.column < finish.standing.column {
          is_seen_before(
            Scene(heat),
            Scene(heat).kayaks[i],
            ahead.standing.column,
            finish.standing.column,
          )
        }
      }
    }
  }
}

spec fn is_seen_before(world: Scene, boat: Kayak, arrival: Int, deadline: Int) -> Bool {
  slice = boat.hull_slice(arrival) else return false
  not sight.is_either_spot_covered(world, boat, slice, arrival)
    or any column in arrival..deadline { world.shows_boat(boat, column) }
}

// A boat that doesn't finish may seem to have, if its spot is covered as the picture ends. Wherever
// in that cover it arrived, it would be behind every boat whose place has no ?.
pub proof fn no_unseen_dnf_could_change_a_settled_place(heat: Race, index: Int, arrival: Int) {
  require 0 <= index < heat.boats.size
  claim if judge(heat) returns answer {
    if answer.outcomes[index] is :dnf(_)
        and dnf_cover.is_tip_covered_to_the_end(
          Scene(heat),
          answer.film,
          Scene(heat).kayaks[index],
          arrival,
        ) {
      every outcome in answer.outcomes {
        if outcome is :finisher(finish) and answer.is_settled(finish) {
          finish.standing.column < arrival
        }
      }
    }
  }
}

// If a bow arrives while its tip is covered, or just as that cover ends, it may as well have done
// so at any other of those times. No boat that's timed at one of them has a place with no ?.
pub proof fn no_covered_tip_could_change_a_settled_place(
  heat: Race,
  index: Int,
  from: Int,
  to: Int,
) {
  require 0 <= index < heat.boats.size
  claim if judge(heat) returns answer {
    if answer.film.first <= from < to <= answer.film.last + 1
        and spot.is_tip_covered_throughout(Scene(heat), Scene(heat).kayaks[index], from, to)
        and answer.outcomes[index] is :finisher(unseen)
        and from <= unseen.standing.column <= to {
      every outcome in answer.outcomes {
        if outcome is :finisher(finish) and answer.is_settled(finish) {
          finish.standing.column < from or to < finish.standing.column
        }
      }
    }
  }
}
