// Which part of the photo goes in each boat's close-up on the practice page. A close-up that was
// placed by the answer would give it away, so this goes by what the photo shows.
import ./film { Film }
import ./kayak { Kayak }
import ./race { Lane }
import ./scene { Scene }

// Columns are cut at multiples of this, so that no bow has a fixed place in its close-up.
const block = 10

// Most of a close-up comes before the boat is first seen, since a hidden bow arrived by then.
const usual_columns = 100
const lead_in = 70

const min_rows = 38
const spare_rows = 4

// A run of the photo's columns, including both ends.
pub data Span { first: Int, last: Int }

pub fn Span.width(self) -> Int { @last - @first + 1 }

pub data Crop { lane: Lane, columns: Span, top: Int, rows: Int }

spec fn is_first_sighting(world: Scene, film: Film, boat: Kayak, column: Int) -> Bool {
  min(film.first, film.last) <= column <= film.last
    and (column == film.last or world.shows_boat(boat, column))
    and every earlier in film.first..column { not world.shows_boat(boat, earlier) }
}

// Returns the first column that shows the boat on the line, or the photo's last if none does.
fn first_sighting(world: Scene, film: Film, boat: Kayak) -> Int {
  claim is_first_sighting(world, film, boat, result)

  for column in film.first..film.last {
    if world.shows_boat(boat, column) { return column }
  }

  film.last
}

spec fn is_just_after(sightings: [Int], column: Int) -> Bool {
  any other in sightings { column - 10 <= other < column }
}

spec fn is_just_before(sightings: [Int], column: Int) -> Bool {
  any other in sightings { column < other <= column + 10 }
}

// Returns the run of sightings around this one that has no gap of more than a block.
fn bunch(sightings: [Int], own: Int) -> Span {
  claim result.first <= own <= result.last

  // It goes on until there's a gap, and no further.
  claim not is_just_after(sightings, result.first) and not is_just_before(sightings, result.last)
  claim every column in result.first + 1..=own { is_just_after(sightings, column) }
  claim every column in own..result.last { is_just_before(sightings, column) }

  var first = own, last = own
  while sightings.first_where(other => first - block <= other < first) is some(earlier) {
    first = earlier
  }

  while sightings.first_where(other => last < other <= last + block) is some(later) { last = later }

  Span { first, last }
}

// Returns the start and size of the nearest stretch to the one that's wanted, within `low..end`.
fn fit(start: Int, size: Int, low: Int, end: Int) -> (Int, Int) {
  kept = min(size, end - low)
  (start.clamp(low, end - kept), kept)
}

// A whole bunch gets the same columns, or else its rulers would tell who won.
fn columns(film: Film, sightings: [Int], own: Int) -> Span {
  require 0 <= film.first <= own <= film.last
  claim film.first <= result.first and result.last <= film.last
  claim result.width() >= min(64, film.width())
  claim result.first <= max(own - 70, film.first) and min(own + 10, film.last) <= result.last

  near = bunch(sightings, own)
  start = near.first - near.first % block - lead_in
  wanted = max(usual_columns, (near.last + 1 + block - start).round_up(block))
  (first, width) = fit(start, wanted, film.first, film.last + 1)
  Span { first, last: first + width - 1 }
}

// Where two boats first show within ten columns, their rulers can't tell which was ahead.
pub proof fn close_rivals_share_columns(film: Film, sightings: [Int], one: Int, other: Int) {
  require sightings.has(one) and sightings.has(other)
  require 0 <= film.first <= one <= other <= min(one + 10, film.last)
  claim columns(film, sightings, one) == columns(film, sightings, other)
}

// Returns the top row and how many there are. A bow's own rows would hint at when it arrived, since
// it grows as it crosses, so these take in the whole hull.
fn rows(world: Scene, boat: Kayak) -> (Int, Int) {
  claim result.1 >= 38 and 0 <= result.0 and result.0 + result.1 <= world.camera.rows

  (high, low) = world.rows_of(boat.hull_envelope())
  wanted = max(min_rows, low - high + 1 + 2 * spare_rows)
  fit((high + low + 1 - wanted) / 2, wanted, 0, world.camera.rows)
}

// Returns one for each boat, in lane order.
pub fn of_boats(world: Scene, film: Film) -> List<Crop> {
  require 0 <= film.first <= film.last
  claim result.size == world.kayaks.size
  claim every i, boat in world.kayaks.sorted_by(boat => boat.lane) {
    result[i].lane == boat.lane
      and result[i].columns.first <= first_sighting(world, film, boat) <= result[i].columns.last
  }

  // Each is inside the photo, and at least 64 by 38 where the photo has that much.
  claim every part in result {
    film.first <= part.columns.first
      and part.columns.last <= film.last
      and part.columns.width() >= min(64, film.width())
      and 0 <= part.top
      and part.top + part.rows <= world.camera.rows
      and part.rows >= 38
  }

  boats = world.kayaks.sorted_by(boat => boat.lane)
  sightings = boats.map(boat => first_sighting(world, film, boat))
  List.filled_by(boats.size, index => {
    (top, count) = rows(world, boats[index])
    Crop {
      lane: boats[index].lane,
      columns: columns(film, sightings, sightings[index]),
      top,
      rows: count,
    }
  })
}
