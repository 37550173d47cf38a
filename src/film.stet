// Which columns go in the picture.
import ./scene { Scene }
import ./track

// Browsers don't show a picture that's much wider than this.
pub const max_width = 30_000

// Open water, in columns. There's more in front, where the answer writes the places.
const margin_before = 110
const margin_after = 40

// The picture's first and last columns.
pub data Film { first: Int, last: Int }

pub fn Film.width(self) -> Int { @last - @first + 1 }

pub type Unframed = no_finisher | too_wide(Int)

pub fn Unframed.message(self) -> Text {
  match self {
    :no_finisher => "no bow reaches the line while the camera runs"
    :too_wide(width) => "the picture would be {width} columns wide, and the most is {max_width}: raise the camera's column_ms, or lower its seconds"
  }
}

fn Film.include(edit self, column: Int) {
  @first = min(@first, column)
  @last = max(@last, column)
}

// Takes in every arrival, and every column in which a boat is moving across the line. A boat that
// stops on the line is a streak that runs off the right-hand edge.
pub fn frame(world: Scene, arrivals: [Int]) -> Film {
  claim if succeeds { result.width() <= max_width }
  claim if succeeds {
    every column in arrivals {
      if 0 <= column <= track.last_column(world.camera) { result.first <= column <= result.last }
    }
  }

  // A race is only refused for the reason that's given.
  claim (fails :no_finisher) == arrivals.is_empty()
  claim if fails :too_wide(width) { width > 30_000 }

  some_arrival = arrivals.first() else fail Unframed.no_finisher
  var busy = Film { first: some_arrival, last: some_arrival }
  for column in arrivals { busy.include(column) }

  last = track.last_column(world.camera)
  for column in 0..=last {
    if world.kayaks.any(kayak => kayak.is_passing(column)) { busy.include(column) }
  }

  film = Film {
    first: max(busy.first - margin_before, 0),
    last: min(busy.last + margin_after, last),
  }

  if film.width() > max_width { fail Unframed.too_wide(film.width()) }
  film
}
