// Races that several modules' tests share.
import ./film { Film }
import ./race { Boat, Camera, Lane, Race, Speed, SpeedPoint, StartDistance }
import ./scene { Scene }
import ./strip

// At the default speed, a boat moves 5 mm in each column, so one that starts at 5 m arrives in
// column 1000.
pub fn steady(lane: Lane, start: StartDistance, speed: Speed = 5) -> Boat {
  Boat { lane, start, speeds: [SpeedPoint { at: 0, speed }] }
}

pub fn race_of(take boats: List<Boat>, camera: Camera = Camera { rows: 200, seconds: 5 }) -> Race {
  Race { camera, boats }
}

// From here, a hull hides the bows in the lanes behind it.
pub const low_camera = Camera { height: 0.5, rows: 200, seconds: 5 }

// Returns one column of the developed photo.
pub fn pixels_of(heat: Race, column: Int) -> List<u32> {
  photo = strip.develop(Scene(heat), Film { first: column, last: column })
  List.filled_by(photo.rows, row => photo.pixel(0, row))
}
