// Which part of the photo goes in each boat's close-up on the practice page. A close-up that was
// placed by the answer would give it away, so this goes by what the photo shows.
import ./film { Film }
import ./kayak { Kayak }
import ./race { Lane }
import ./scene { Scene }
import ./sight

// Columns are cut at multiples of this, so that no bow has a fixed place in its close-up.
const block = 10

// Most of a close-up comes before the boat is first seen, since a hidden bow arrived by then.
const usual_columns = 100
const lead_in = 70

const min_rows = 38
const spare_rows = 4

pub data Crop { lane: Lane, columns: Film, top: Int, rows: Int }

// Returns the first column that shows the boat on the line, or the photo's last if none does.
fn first_sighting(world: Scene, film: Film, boat: Kayak) -> Int {
  for column in film.first..film.last {
    if sight.is_shown(world, boat, column) { return column }
  }

  film.last
}

// Returns the run of sightings around this one that has no gap of more than a block.
fn bunch(sightings: [Int], own: Int) -> Film {
  var first = own, last = own
  while sightings.first_where(other => first - block <= other < first) is some(earlier) {
    first = earlier
  }

  while sightings.first_where(other => last < other <= last + block) is some(later) { last = later }

  Film { first, last }
}

// Returns the start and size of the nearest stretch to the one that's wanted, within `low..end`.
fn fit(start: Int, size: Int, low: Int, end: Int) -> (Int, Int) {
  kept = min(size, end - low)
  (start.clamp(low, end - kept), kept)
}

// A whole bunch gets the same columns, or else its rulers would tell who won.
fn columns(film: Film, sightings: [Int], own: Int) -> Film {
  near = bunch(sightings, own)
  start = near.first - near.first % block - lead_in
  wanted = max(usual_columns, (near.last + 1 + block - start).round_up(block))
  (first, width) = fit(start, wanted, film.first, film.last + 1)
  Film { first, last: first + width - 1 }
}

// Returns the top row and how many there are. A bow's own rows would hint at when it arrived, since
// it grows as it crosses, so these take in the whole hull.
fn rows(world: Scene, boat: Kayak) -> (Int, Int) {
  box = boat.hull_envelope()
  corners = [box.low.y, box.high.y]
    .flat_map(
      y => [box.low.z, box.high.z].map(
        z => world.row_of(y, z).to_int_clamped(0, world.camera.rows - 1)
      )
    )
    .sorted()
  [high, _, _, low] = corners else panic("a box has four corners on the line")
  wanted = max(min_rows, low - high + 1 + 2 * spare_rows)
  fit((high + low + 1 - wanted) / 2, wanted, 0, world.camera.rows)
}

// Returns one for each boat, in lane order.
pub fn of_boats(world: Scene, film: Film) -> List<Crop> {
  boats = world.kayaks.sorted_by(boat => boat.lane)
  sightings = boats.map(boat => first_sighting(world, film, boat))
  List.filled_by(boats.size, index => {
    (top, count) = rows(world, boats[index])
    Crop {
      lane: boats[index].lane,
      columns: columns(film, sightings, sightings[index]),
      top,
      rows: count,
    }
  })
}
