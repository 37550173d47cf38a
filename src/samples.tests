// The races and pages that several modules' tests share.
import ./answer_page
import ./film { Film }
import ./practice_page { Zoom }
import ./race { Boat, Camera, DeckHeight, Hull, Lane, Race, Speed, SpeedPoint, StartDistance }
import ./scene { Scene }
import ./page { Page }
import ./strip
import ./verdict

// At the default speed, a boat moves 5 mm in each column, so one that starts at 5 m arrives in
// column 1000.
pub fn steady(lane: Lane, start: StartDistance, speed: Speed = 5) -> Boat {
  Boat { lane, start, speeds: [SpeedPoint { at: 0, speed }] }
}

// It goes at 4 m/s until 0.5 s, and stops after 4 m, at 1.5 s.
pub fn stopping(lane: Lane, start: StartDistance) -> Boat {
  Boat { lane, start, speeds: [SpeedPoint { at: 0.5, speed: 4 }, SpeedPoint { at: 1.5, speed: 0 }] }
}

// Gives a boat a high deck, to hide others behind.
pub fn tall(boat: Boat, height: DeckHeight = 0.5) -> Boat { Boat { ..boat, hull: Hull { height } } }

pub fn race_of(take boats: List<Boat>, camera: Camera = Camera { rows: 200, seconds: 5 }) -> Race {
  Race { camera, boats }
}

// From here, a hull hides the bows in the lanes behind it.
pub const low_camera = Camera { height: 0.5, rows: 200, seconds: 5 }

// Returns one column of the developed photo.
pub fn pixels_of(heat: Race, column: Int) -> List<u32> {
  photo = strip.develop(Scene(heat), Film { first: column, last: column })
  List.filled_by(photo.rows, row => photo.pixel(0, row))
}

pub fn page_of(heat: Race, film: Film) -> Page {
  world = Scene(heat)
  Page(heat.title, world, strip.develop(world, film))
}

pub data Pages { practice: Text, answer: Text }

pub fn pages_of(heat: Race, zoom: Zoom? = none) -> Pages {
  answer = verdict.judge(heat)
  page = page_of(heat, answer.film)
  Pages {
    practice: practice_page.svg(page, Scene(heat), zoom),
    answer: answer_page.svg(page, heat, answer),
  }
}

pub fn without_photo(svg: Str) -> List<Str> {
  svg.lines().filter(line => not line.starts_with("<image"))
}
