// Where a bow is in each column of the picture, and when it first reaches the line. A column is one
// exposure, and column 0 is taken as the clock starts. Nothing here knows about paddles.
import ./race { Boat, Camera, SpeedPoint, Speeds }
import ./ramp { Point, Ramp, ticks_per_second }

// A speed in millimeters a second covers that many of these units in each tick.
pub const units_per_meter = 1000 * ticks_per_second

pub fn ticks(time: race.Seconds) -> Int { time.units * (ticks_per_second / 1000) }

// A tick is a tenth of a millisecond, which is also the step of `column_ms`.
pub fn ticks_per_column(camera: Camera) -> Int { camera.column_ms.units }

pub fn last_column(camera: Camera) -> Int { ticks(camera.seconds) / ticks_per_column(camera) }

pub fn seconds_at(camera: Camera, column: Int) -> F64 {
  F64(column * ticks_per_column(camera)) / F64(ticks_per_second)
}

// Returns a column's time in seconds, with as many places as the camera resolves.
pub fn clock_text(camera: Camera, column: Int) -> Text {
  seconds_at(camera, column).to_fixed(if ticks_per_column(camera) % 10 == 0 { 3 } else { 4 })
}

// A boat's speeds as a graph of millimeters a second against tenths of a millisecond. This and the
// next two work out their own units, so that they don't share a slip with the code.
spec fn speed_graph(speeds: [SpeedPoint]) -> [Point] {
  speeds.map(point => Point { tick: 10 * point.at.units, rate: point.speed.units })
}

// Whether the boat has covered the whole distance to the line by this column's instant.
pub spec fn has_reached_line(boat: Boat, camera: Camera, column: Int) -> Bool {
  covered = ramp.area(speed_graph(boat.speeds), column * camera.column_ms.units)
  covered.numerator >= 10_000 * boat.start.units * covered.denominator
}

// Whether this is the first column in which it has, or none if there's none while the camera runs.
pub spec fn is_first_crossing(boat: Boat, camera: Camera, arrival: Int?) -> Bool {
  columns = 10 * camera.seconds.units / camera.column_ms.units + 1
  (every column in 0..(arrival else columns) { not has_reached_line(boat, camera, column) })
    and if arrival is some(column) {
      0 < column < columns and has_reached_line(boat, camera, column)
    }
}

pub fn travel(speeds: Speeds) -> Ramp {
  claim result.points == speed_graph(speeds)

  Ramp(speeds.map(point => Point { tick: ticks(point.at), rate: point.speed.units }))
}

pub type Track { start: Int, travel: Ramp, ticks_per_column: Int }

pub spec fn Track.follows(self, boat: Boat, camera: Camera) -> Bool {
  @start == 10_000 * boat.start.units
    and @travel.points == speed_graph(boat.speeds)
    and @ticks_per_column == camera.column_ms.units
}

pub fn Track.new(boat: Boat, camera: Camera) -> Track {
  claim result.follows(boat, camera)

  Track {
    start: boat.start.units * (units_per_meter / 1000),
    travel: travel(boat.speeds),
    ticks_per_column: ticks_per_column(camera),
  }
}

pub spec fn Track.is_over_line(self, column: Int) -> Bool {
  covered = ramp.area(@travel.points, column * @ticks_per_column)
  covered.numerator >= @start * covered.denominator
}

// Returns how far the bow is past the line, which is negative while it's short of it.
pub fn Track.bow(self, column: Int) -> Int {
  claim ramp.area(@travel.points, column * @ticks_per_column).rounds_down_to(@start + result)
  claim (result >= 0) == @is_over_line(column)

  @travel.total(column * @ticks_per_column) - @start
}

// Returns the first column in which the bow is on or over the line. A boat can drift back and cross
// again, so this can't be a binary search.
pub fn Track.arrival(self, last: Int) -> Int? {
  claim if result is some(column) { 0 <= column <= last and @is_over_line(column) }
  claim if result is some(column) {
    every earlier in 0..column { not @is_over_line(earlier) }
  }

  claim if result is none {
    every column in 0..=last { not @is_over_line(column) }
  }

  for column in 0..=last {
    if @bow(column) >= 0 { return column }
  }

  none
}

// Returns the column in which a boat is timed, or none if it doesn't finish while the camera runs.
pub fn first_crossing(boat: Boat, camera: Camera) -> Int? {
  claim is_first_crossing(boat, camera, result)

  course = Track(boat, camera)
  prove every column: Int {
    course.is_over_line(column) == has_reached_line(boat, camera, column)
  }

  course.arrival(last_column(camera))
}

// Two checks on `has_reached_line` that don't use its trapezoids. At one steady speed, a boat has
// arrived when speed times time is its distance.
pub proof fn steady_boat_goes_speed_times_time(boat: Boat, camera: Camera, column: Size) {
  require every point in boat.speeds { point.speed == boat.speeds[0].speed }
  claim has_reached_line(boat, camera, column)
    == (boat.speeds[0].speed.units * column * camera.column_ms.units >= 10_000 * boat.start.units)

  rate = boat.speeds[0].speed.units
  ramp.area_is_within(speed_graph(boat.speeds), column * camera.column_ms.units, rate, rate)
}

// No boat is timed sooner than its top speed could bring it, so one that never goes forward never
// is.
pub proof fn no_boat_outruns_its_top_speed(
  boat: Boat,
  camera: Camera,
  top: race.Speed,
  column: Size,
) {
  require every point in boat.speeds { point.speed <= top }
  claim if has_reached_line(boat, camera, column) {
    top.units * column * camera.column_ms.units >= 10_000 * boat.start.units
  }

  ramp.area_is_within(speed_graph(boat.speeds), column * camera.column_ms.units, -20_000, top.units)
}
