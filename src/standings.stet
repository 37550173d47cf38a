// The finishing order, which depends on nothing but the columns in which the bows arrive.
import ./race { Race }
import ./track

pub data Standing { column: Int, place: Int, is_tied: Bool }

fn count_before(arrivals: [Int?], column: Int) -> Int {
  arrivals.count(arrival => arrival is some(other) and other < column)
}

// Tied boats share the higher place, and the places that they use up are skipped: 1, 2, 2, 4.
fn standing(arrivals: [Int?], index: Int) -> Standing? {
  column = try arrivals[index]
  Standing {
    column,
    place: 1 + count_before(arrivals, column),
    is_tied: any other in 0..arrivals.size { other != index and arrivals[other] == column },
  }
}

spec fn is_fair(standings: [Standing?]) -> Bool {
  every i in 0..standings.size {
    if standings[i] is some(mine) {
      // An earlier bow always has the better place, and bows in one column have the same place.
      (every j in 0..standings.size {
        if standings[j] is some(theirs) {
          (mine.place < theirs.place) == (mine.column < theirs.column)
        }
      })
        and mine.is_tied == any j in 0..standings.size {
          j != i and standings[j] is some(theirs) and theirs.column == mine.column
        }
    }
  }
}

// A place is one more than the number of bows in earlier columns: 1, 2, 2, 4.
pub spec fn is_numbered(standings: [Standing?]) -> Bool {
  every entry in standings {
    if entry is some(mine) {
      mine.place
        == 1 + standings.count(other => other is some(theirs) and theirs.column < mine.column)
    }
  }
}

fn rank(arrivals: [Int?]) -> List<Standing?> {
  claim result.size == arrivals.size
  claim every i in 0..arrivals.size { result[i]?.column == arrivals[i] }
  claim is_fair(result) and is_numbered(result)

  List.filled_by(arrivals.size, index => standing(arrivals, index))
}

fn arrivals_in(heat: Race) -> List<Int?> {
  heat.boats.map(boat => track.first_crossing(boat, heat.camera))
}

// Returns a standing for each of the race's boats, or none for one that doesn't finish.
pub fn of_race(heat: Race) -> List<Standing?> {
  claim result.size == heat.boats.size
  claim every i, boat in heat.boats {
    track.is_first_crossing(boat, heat.camera, result[i]?.column)
  }

  claim is_fair(result) and is_numbered(result)

  // A boat that nobody beat is 1st, and no place is beyond the number of boats.
  claim every entry in result {
    if entry is some(mine) {
      1 <= mine.place <= heat.boats.size
        and (mine.place == 1) == every other in result {
          if other is some(theirs) { mine.column <= theirs.column }
        }
    }
  }

  rank(arrivals_in(heat))
}

// Two races with the same starts and speeds have the same result, whatever their paddles do.
pub proof fn paddles_decide_nothing(a: Race, b: Race) {
  require a.camera == b.camera and a.boats.size == b.boats.size
  require every i in 0..a.boats.size {
    a.boats[i].start == b.boats[i].start and a.boats[i].speeds == b.boats[i].speeds
  }

  claim if of_race(a) returns of_a {
    if of_race(b) returns of_b { of_a == of_b }
  }

  prove if arrivals_in(a) returns in_a {
    if arrivals_in(b) returns in_b { identical(in_a, in_b) }
  }
}
