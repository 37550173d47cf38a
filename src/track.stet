// Where a bow is in each column of the picture, and when it first reaches the line. A column is one
// exposure, and column 0 is taken as the clock starts. Nothing here knows about paddles.
import ./race { Boat, Camera, Speeds }
import ./ramp { Point, Ramp, ticks_per_second }

// A speed in millimeters a second covers that many of these units in each tick.
pub const units_per_meter = 1000 * ticks_per_second

pub fn ticks(time: race.Seconds) -> Int { time.units * (ticks_per_second / 1000) }

// A tick is a tenth of a millisecond, which is also the step of `column_ms`.
pub fn ticks_per_column(camera: Camera) -> Int { camera.column_ms.units }

pub fn last_column(camera: Camera) -> Int { ticks(camera.seconds) / ticks_per_column(camera) }

pub fn seconds_at(camera: Camera, column: Int) -> F64 {
  F64(column * ticks_per_column(camera)) / F64(ticks_per_second)
}

// Returns a column's time in seconds, with as many places as the camera resolves.
pub fn clock_text(camera: Camera, column: Int) -> Text {
  seconds_at(camera, column).to_fixed(if ticks_per_column(camera) % 10 == 0 { 3 } else { 4 })
}

pub fn travel(speeds: Speeds) -> Ramp {
  Ramp(speeds.map(point => Point { tick: ticks(point.at), rate: point.speed.units }))
}

pub type Track { start: Int, travel: Ramp, ticks_per_column: Int }

pub fn Track.new(boat: Boat, camera: Camera) -> Track {
  Track {
    start: boat.start.units * (units_per_meter / 1000),
    travel: travel(boat.speeds),
    ticks_per_column: ticks_per_column(camera),
  }
}

// Returns how far the bow is past the line, which is negative while it's short of it.
pub fn Track.bow(self, column: Int) -> Int { @travel.total(column * @ticks_per_column) - @start }

// Returns the first column in which the bow is on or over the line. A boat can drift back and cross
// again, so this can't be a binary search.
pub fn Track.arrival(self, last: Int) -> Int? {
  claim if result is some(column) { 0 <= column <= last and @bow(column) >= 0 }
  claim if result is some(column) {
    every earlier in 0..column { @bow(earlier) < 0 }
  }

  claim if result is none {
    every column in 0..=last { @bow(column) < 0 }
  }

  for column in 0..=last {
    if @bow(column) >= 0 { return column }
  }

  none
}
