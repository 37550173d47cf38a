// The answer to a race: each boat's place, and whether the picture alone can settle it.
import ./dnf_cover { Cover }
import ./film { Film }
import ./kayak { Kayak }
import ./paddle_time
import ./race { Label, Lane, Race }
import ./scene { Scene }
import ./sight { Sight }
import ./spot
import ./standings { Standing }

pub data Finish {
  lane: Lane,
  name: Label,
  standing: Standing,
  sight: Sight,
  early_paddle: Int?,  // the first column that shows its paddle, if that's before the bow's
}

// Whether another boat's hidden bow leaves it open which of the two came first.
fn Finish.casts_doubt_on(self, other: Finish) -> Bool {
  @lane != other.lane and @sight.window.is_hidden() and @sight.window.has(other.standing.column)
}

// A boat that doesn't finish. If it has a cover, the picture can't rule out that it did.
pub data Dnf { lane: Lane, name: Label, cover: Cover? }

fn Dnf.casts_doubt_on(self, finish: Finish) -> Bool {
  @cover is some(cover) and cover.since <= finish.standing.column
}

// What the answer says of one boat.
pub type Outcome = finisher(Finish) | dnf(Dnf)

pub fn Outcome.lane(self) -> Lane {
  match self {
    :finisher(finish) => finish.lane
    :dnf(dnf) => dnf.lane
  }
}

pub fn Outcome.name(self) -> Label {
  match self {
    :finisher(finish) => finish.name
    :dnf(dnf) => dnf.name
  }
}

pub data Verdict {
  film: Film,
  finishes: List<Finish?>,  // one for each of the race's boats
  dnfs: List<Dnf>,          // the boats that have no finish, by lane
}

// Returns the finishers by place, and by lane within a tie.
pub fn Verdict.finishers(self) -> List<Finish> {
  // No finisher is left out, added or repeated, and none is listed after a worse place.
  claim is_permutation(result, @finishes.filter_map(finish => finish))
  claim every j in 0..result.size {
    every i in 0..j { result[i].standing.place <= result[j].standing.place }
  }

  @finishes.filter_map(finish => finish).sorted_by(finish => (finish.standing.place, finish.lane))
}

// Returns the finishers, and then the DNFs by lane.
pub fn Verdict.in_order(self) -> List<Outcome> {
  @finishers().map(finish => Outcome.finisher(finish)) + @dnfs.map(dnf => Outcome.dnf(dnf))
}

// Returns the lanes of the hidden bows and unseen DNFs that may have arrived before, with or after
// this one.
pub fn Verdict.hidden_rivals(self, finish: Finish) -> List<Lane> {
  claim every lane: Lane {
    result.has(lane)
      == ((any entry in @finishes {
        entry is some(other) and other.lane == lane and other.casts_doubt_on(finish)
      }) or any dnf in @dnfs { dnf.lane == lane and dnf.casts_doubt_on(finish) })
  }

  bows = @finishers().filter(other => other.casts_doubt_on(finish)).map(other => other.lane)
  unseen = @dnfs.filter(dnf => dnf.casts_doubt_on(finish)).map(dnf => dnf.lane)
  (bows + unseen).sorted()
}

pub fn Verdict.is_settled(self, finish: Finish) -> Bool {
  claim if finish.sight.window.is_hidden() { not result }

  // Wherever in its window each other bow really arrived, this boat would have the same place.
  claim if result {
    every entry in @finishes {
      if entry is some(other)
          and other.lane != finish.lane
          and other.sight.window.has(other.standing.column) {
        every column in other.sight.window.earliest..=other.sight.window.latest {
          (column < finish.standing.column) == (other.standing.column < finish.standing.column)
            and (column > finish.standing.column)
              == (other.standing.column > finish.standing.column)
        }
      }
    }
  }

  // It was home before any DNF's spot was covered for good.
  claim if result {
    every dnf in @dnfs {
      if dnf.cover is some(cover) { finish.standing.column < cover.since }
    }
  }

  // A bow in view is only unsettled by a hidden one, or a DNF, that may have arrived in its column.
  claim result
    or finish.sight.window.is_hidden()
    or (any entry in @finishes {
      entry is some(other)
        and other.lane != finish.lane
        and other.sight.window.is_hidden()
        and other.sight.window.earliest <= finish.standing.column <= other.sight.window.latest
    })
    or any dnf in @dnfs {
      dnf.cover is some(cover) and cover.since <= finish.standing.column
    }

  not finish.sight.window.is_hidden()
    and not @finishes.any(entry => entry is some(other) and other.casts_doubt_on(finish))
    and not @dnfs.any(dnf => dnf.casts_doubt_on(finish))
}

// Whether this boat's mark has a ?.
pub fn Verdict.is_queried(self, outcome: Outcome) -> Bool {
  match outcome {
    :finisher(finish) => not @is_settled(finish)
    :dnf(dnf) => dnf.cover is not none
  }
}

pub spec fn Dnf.is_true_of(self, heat: Race, photo: Film, index: Int) -> Bool {
  (some(boat), some(kayak)) =
    (heat.boats.get(index), Scene(heat).kayaks.get(index)) else return false
  @lane == boat.lane
    and @name == boat.name
    and dnf_cover.is_final_cover(Scene(heat), photo, kayak, @cover)
}

pub spec fn count_before(finishes: [Finish?], column: Int) -> Int {
  finishes.count(entry => entry is some(other) and other.standing.column < column)
}

pub spec fn is_numbered(finishes: [Finish?]) -> Bool {
  every i in 0..finishes.size {
    if finishes[i] is some(finish) {
      finish.standing.place == 1 + count_before(finishes, finish.standing.column)
    }
  }
}

proof fn numbering_is_kept(places: [Standing?], finishes: [Finish?]) {
  require standings.is_numbered(places) and places.size == finishes.size
  require every i in 0..places.size { finishes[i]?.standing == places[i] }
  claim is_numbered(finishes)
}

pub spec fn has_distinct_lanes(dnfs: [Dnf]) -> Bool {
  every a in dnfs {
    every b in dnfs {
      if a.lane == b.lane { a == b }
    }
  }
}

pub fn judge(heat: Race) -> Verdict {
  claim if succeeds { result.finishes.size == heat.boats.size }

  // What's hidden, and where the paddles are, make no difference to the standings.
  claim if succeeds {
    every i in 0..heat.boats.size { result.finishes[i]?.standing == standings.of_race(heat)[i] }
  }

  claim if succeeds {
    every i in 0..heat.boats.size {
      if result.finishes[i] is some(finish) {
        finish.lane == heat.boats[i].lane
          and finish.name == heat.boats[i].name
          and finish.sight.window.has(finish.standing.column)
          and result.film.first <= finish.standing.column <= result.film.last
      }
    }
  }

  // What's said to be hidden, when and behind which lanes, is what the rays find for that boat.
  claim if succeeds {
    every i in 0..heat.boats.size {
      if result.finishes[i] is some(finish) {
        finish.sight.is_true_of(
          Scene(heat),
          result.film,
          Scene(heat).kayaks[i],
          finish.standing.column,
        )
      }
    }
  }

  // A paddle is only timed in a column that shows it, before its bow's.
  claim if succeeds {
    every i in 0..heat.boats.size {
      if result.finishes[i] is some(finish) and finish.early_paddle is some(column) {
        result.film.first <= column < finish.standing.column
          and paddle_time.is_paddle_shown(Scene(heat), finish.lane, column)
      }
    }
  }

  // The DNFs are just the boats with no finish, by lane, each with the cover that the rays find.
  claim if succeeds {
    every i in 0..heat.boats.size {
      if result.finishes[i] is none {
        any dnf in result.dnfs { dnf.is_true_of(heat, result.film, i) }
      }
    }
  }

  claim if succeeds {
    every dnf in result.dnfs {
      any i in 0..heat.boats.size {
        result.finishes[i] is none and dnf.is_true_of(heat, result.film, i)
      }
    }
  }

  claim if succeeds {
    every j in 0..result.dnfs.size {
      every i in 0..j { result.dnfs[i].lane <= result.dnfs[j].lane }
    }
  }

  claim if succeeds {
    is_numbered(result.finishes) and has_distinct_lanes(result.dnfs)
  }

  world = Scene(heat)
  results = standings.of_race(heat)
  frame = film.frame(world, results.filter_map(standing => standing?.column))
  var finishes = List<Finish?>(), dnfs = List<Dnf>()
  for i, entry in results {
    invariant every dnf in dnfs {
      any done in 0..i { results[done] is none and dnf.is_true_of(heat, frame, done) }
    }

    invariant has_distinct_lanes(dnfs)

    standing = entry else {
      finishes.push(none)
      dnfs.push(Dnf {
        lane: heat.boats[i].lane,
        name: heat.boats[i].name,
        cover: dnf_cover.final_cover(world, frame, world.kayaks[i]),
      })

      continue
    }

    finishes.push(Finish {
      lane: heat.boats[i].lane,
      name: heat.boats[i].name,
      standing,
      sight: sight.of_bow(world, frame, world.kayaks[i], standing.column),
      early_paddle: paddle_time.early_paddle(world, frame, world.kayaks[i], standing.column),
    })
  }

  proof numbering_is_kept(results, finishes)

  Verdict { film: frame, finishes, dnfs: dnfs.sorted_by(dnf => dnf.lane) }
}

// A trainee is never expected to count a boat that the picture hasn't shown. For a place with no ?,
// each boat that's ahead of it arrived in view, or was seen on the line before this one arrived.
pub proof fn a_settled_place_follows_only_what_was_seen(heat: Race) {
  claim if judge(heat) returns answer {
    every entry in answer.finishes {
      every i, other in answer.finishes {
        if entry is some(finish)
            and answer.is_settled(finish)
            and other is some(ahead)
            and ahead.standing.column < finish.standing.column {
          is_seen_before(
            Scene(heat),
            Scene(heat).kayaks[i],
            ahead.standing.column,
            finish.standing.column,
          )
        }
      }
    }
  }
}

spec fn is_seen_before(world: Scene, boat: Kayak, arrival: Int, deadline: Int) -> Bool {
  bow = boat.hull_slice(arrival) else return false
  not sight.is_either_spot_covered(world, boat, bow, arrival)
    or any column in arrival..deadline { world.shows_boat(boat, column) }
}

// A boat that doesn't finish may seem to have, if its spot is covered as the picture ends. Wherever
// in that cover it arrived, it would be behind every boat whose place has no ?.
pub proof fn no_unseen_dnf_could_change_a_settled_place(heat: Race, index: Int, arrival: Int) {
  require 0 <= index < heat.boats.size
  claim if judge(heat) returns answer {
    if answer.finishes[index] is none
        and dnf_cover.is_tip_covered_to_the_end(
          Scene(heat),
          answer.film,
          Scene(heat).kayaks[index],
          arrival,
        ) {
      every entry in answer.finishes {
        if entry is some(finish) and answer.is_settled(finish) { finish.standing.column < arrival }
      }
    }
  }
}

// If a bow arrives while its tip is covered, or just as that cover ends, it may as well have done
// so at any other of those times. No boat that's timed at one of them has a place with no ?.
pub proof fn no_covered_tip_could_change_a_settled_place(
  heat: Race,
  index: Int,
  from: Int,
  to: Int,
) {
  require 0 <= index < heat.boats.size
  claim if judge(heat) returns answer {
    if answer.film.first <= from < to <= answer.film.last + 1
        and spot.is_tip_covered_throughout(Scene(heat), Scene(heat).kayaks[index], from, to)
        and answer.finishes[index] is some(unseen)
        and from <= unseen.standing.column <= to {
      every entry in answer.finishes {
        if entry is some(finish) and answer.is_settled(finish) {
          finish.standing.column < from or to < finish.standing.column
        }
      }
    }
  }
}
