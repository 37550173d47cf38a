// Whether the picture can rule out that a boat finished, when it didn't. It has one spot, its
// tip's.
import ./film { Film }
import ./kayak { Kayak }
import ./race { Lane }
import ./scene { Scene }
import ./spot { Spot, is_spot_covered_by, is_spot_covered, is_tip_covered_throughout }
import ./window { Window, cover_start }

// Whether a boat that doesn't finish has a spot, which is covered from this column to the picture's
// end. If so, it could have arrived in any of those columns unseen.
pub spec fn is_tip_covered_to_the_end(world: Scene, film: Film, boat: Kayak, since: Int) -> Bool {
  film.first <= since <= film.last and is_tip_covered_throughout(world, boat, since, film.last + 1)
}

// What hides the spot of a boat that doesn't finish, as the picture ends.
pub data Cover {
  window: Window,         // from the start of that cover, until just past the picture
  hidden_by: List<Lane>,  // in the last column
}

// All that a Cover, or the lack of one, says of the picture.
pub spec fn is_final_cover(world: Scene, film: Film, boat: Kayak, found: Cover?) -> Bool {
  cover = found else return not is_tip_covered_to_the_end(world, film, boat, film.last)
  Window { earliest, latest } = cover.window

  is_tip_covered_to_the_end(world, film, boat, earliest)
    and latest == film.last + 1
    and (earliest == film.first or not is_spot_covered(world, boat.tip(), boat.lane, earliest - 1))
    and not cover.hidden_by.is_empty()
    and every by: Lane {
      cover.hidden_by.has(by) == is_spot_covered_by(world, boat.tip(), boat.lane, film.last, by)
    }
}

// Returns none if the spot is clear as the picture ends, or is too small to fill a pixel.
pub fn final_cover(world: Scene, film: Film, boat: Kayak) -> Cover? {
  require film.first <= film.last
  claim is_final_cover(world, film, boat, result)

  tip = Spot(world, boat.lane, boat.tip())
  if not tip.is_covered(world, film.last) { return none }

  earliest = cover_start(film.last, film, column => tip.is_covered(world, column))
  Cover {
    window: Window { earliest, latest: film.last + 1 },
    hidden_by: tip.blockers(world, film.last),
  }
}
