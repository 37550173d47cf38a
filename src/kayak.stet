// A boat with its crew, moving down its lane.
import vectors { vec3 }
import ./hull
import ./paddler { Part }
import ./race { Boat, Camera, Hull, Lane }
import ./ramp { Point, Ramp }
import ./shape { Bounds, Shape }
import ./track { Track }

const seat_spacing = 1.1

// The crew sits just behind the middle of the boat.
pub fn seat_behind_bow(build: Hull, index: Int) -> F64 {
  0.52 * F64(build.length) + seat_spacing * (F64(index) - F64(build.paddlers - 1) / 2.0)
}

pub type Kayak {
  pub readonly lane: Lane,
  pub readonly lane_center: F64,
  hull: Hull,
  track: Track,
  strokes: Ramp,
  phase: F64,
  ticks_per_column: Int,
}

pub spec fn Kayak.follows(self, boat: Boat, camera: Camera) -> Bool {
  @lane == boat.lane and @hull == boat.hull and @track.follows(boat, camera)
}

pub fn Kayak.new(boat: Boat, camera: Camera, lane_center: F64) -> Kayak {
  claim result.follows(boat, camera)

  rates =
    boat.rhythm.map(point => Point { tick: track.ticks(point.at), rate: point.strokes_per_minute })
  Kayak {
    lane: boat.lane,
    lane_center,
    hull: boat.hull,
    track: Track(boat, camera),
    strokes: Ramp(rates),
    phase: F64(boat.phase),
    ticks_per_column: track.ticks_per_column(camera),
  }
}

// Returns the meters by which the bow is past the line. Its sign is exactly that of the track's own
// number, so the hull is drawn from the very column in which the boat is timed.
fn Kayak.bow(self, column: Int) -> F64 { F64(@track.bow(column)) / F64(track.units_per_meter) }

fn Kayak.seat(self, index: Int) -> F64 { seat_behind_bow(@hull, index) }

fn Kayak.cycles(self, column: Int) -> F64 {
  strokes = F64(@strokes.total(column * @ticks_per_column)) / F64(60 * ramp.ticks_per_second)
  (@phase + strokes / 2.0).floor_mod(1.0)
}

pub fn Kayak.hull_slice(self, column: Int) -> Shape? {
  // No hull is drawn while its bow is short of the line.
  claim if result is not none { @track.is_over_line(column) }

  hull.slice(@hull, @lane_center, @bow(column))
}

// Returns the slice that the line would cut if the bow were exactly on it.
pub fn Kayak.tip(self) -> Shape {
  hull.slice(@hull, @lane_center, 0.0) else panic("a hull starts at its tip")
}

pub fn Kayak.hull_envelope(self) -> Bounds { hull.envelope(@hull, @lane_center) }

// Whether the boat is moving, with its hull or the sweep of a paddle across the line.
pub fn Kayak.is_passing(self, column: Int) -> Bool {
  front = min(@seat(0) - paddler.reach.x, 0.0)
  back = max(@seat(@hull.paddlers - 1) + paddler.reach.x, F64(@hull.length))
  front <= @bow(column) <= back and @track.bow(column) != @track.bow(column + 1)
}

// Returns the parts that are on the finish line in this column.
pub fn Kayak.parts_on_line(self, column: Int) -> List<Part> {
  var parts = List<Part>()
  if @hull_slice(column) is some(slice) { parts.push(Part { shape: slice, material: :hull }) }
  bow = @bow(column)
  for index in 0..@hull.paddlers {
    seat = vec3(bow - @seat(index), @lane_center, F64(@hull.height))
    if seat.x.abs() <= paddler.reach.x { paddler.add_parts(edit parts, seat, @cycles(column)) }
  }

  parts.retain(part => part.shape.bounds().is_on_line())
  parts
}
