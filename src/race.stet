// A race as a trainer describes it in a JSON file. Every range is checked here, as the file is
// read.
import json { Json }

pub type Lane = Int where 1 <= it <= 20
pub type Seconds = Decimal(3) where 0 <= it <= 3600
pub type Speed = Decimal(3) where -20 <= it <= 20  // meters a second, and negative is backward
pub type StartDistance = Decimal(3) where 0.001 <= it <= 20_000
pub type ColumnMs = Decimal(1) where 0.1 <= it <= 20
pub type CameraDistance = Decimal(3) where 2 <= it <= 500
pub type CameraHeight = Decimal(3) where 0.5 <= it <= 100
pub type Rows = Int where 100 <= it <= 2000

// Every paddle stays in its own lane, so a lower lane is always nearer to the camera.
pub type LaneWidth = Decimal(3) where 2 <= it <= 20

pub type Label = Text where is_label(it), "must be one line of at most 60 characters"

fn is_label(text: Str) -> Bool {
  text.char_count() <= 60
    and not text.chars.any(char => char is '\n' | '\t' or char.is_unsafe_to_print())
}

pub data Camera {
  column_ms: ColumnMs = 1,        // the time from one column of the picture to the next
  seconds: Seconds = 60,          // how long it runs
  distance: CameraDistance = 40,  // meters to the near edge of lane 1
  height: CameraHeight = 10,      // meters above the water
  rows: Rows = 800,
}

pub type HullLength = Decimal(3) where 1.5 <= it <= 15
pub type Beam = Decimal(3) where 0.3 <= it <= 1.2
pub type DeckHeight = Decimal(3) where 0.15 <= it <= 0.5
pub type Paddlers = Int where 1 <= it <= 4

// The bow seen from the side: upright, overhanging or blunt.
pub type Nose = plumb | raked | round

// The defaults are a sprint kayak's, in meters.
pub data Hull {
  length: HullLength = 5.2,
  beam: Beam = 0.42,
  height: DeckHeight = 0.24,  // above the water
  nose: Nose = :plumb,
  paddlers: Paddlers = 1,
} where length.units >= 400 + 1100 * paddlers, "needs 0.4 m of length, and 1.1 m for each paddler"

pub data SpeedPoint { at: Seconds, speed: Speed }

pub type Speeds = List<SpeedPoint>
  where it.size > 0 and every i in 1..it.size { it[i - 1].at < it[i].at },
    "must have at least one entry, with each later than the one before"

pub type StrokeRate = Int where 0 <= it <= 300
pub type Phase = Decimal(3) where 0 <= it <= 1

pub data RhythmPoint { at: Seconds, strokes_per_minute: StrokeRate }

pub type Rhythm = List<RhythmPoint>
  where it.size > 0 and every i in 1..it.size { it[i - 1].at < it[i].at },
    "must have at least one entry, with each later than the one before"

pub data Boat {
  lane: Lane,
  name: Label = "",
  start: StartDistance,  // meters from the bow to the line when the clock starts
  speeds: Speeds,
  hull: Hull = Hull {},
  rhythm: Rhythm = [RhythmPoint { at: 0, strokes_per_minute: 110 }],
  phase: Phase = 0,  // how far through a pair of strokes the crew is when the clock starts
}

pub type Boats = List<Boat>
  where it.size > 0 and has_distinct_lanes(it),
    "must have at least one boat, and no two in the same lane"

fn has_distinct_lanes(boats: [Boat]) -> Bool {
  every i in 0..boats.size {
    every j in 0..i { boats[i].lane != boats[j].lane }
  }
}

pub data Race {
  title: Label = "Photo finish",
  camera: Camera = Camera {},
  lane_width: LaneWidth = 3,
  boats: Boats,
}

Race is Json

// A misspelled field is an error, so that it can't quietly take its default.
pub fn parse(source: [u8]) -> Race { json.decode_strict<Race>(source) }

pub fn Race.to_file(self) -> Text { json.pretty(json.encode(self)) + "\n" }
