// When a boat could have arrived, given the columns in which it couldn't be seen. Nothing here
// casts a ray.
import ./film { Film }

// The columns in which a boat may have arrived, for all that the picture shows. If `latest` is past
// the picture's last column, it may have arrived later still, or never.
pub data Window { earliest: Int, latest: Int }

pub fn Window.is_hidden(self) -> Bool { @earliest != @latest }

pub fn Window.has(self, column: Int) -> Bool { @earliest <= column <= @latest }

pub fn Window.overlaps(self, other: Window) -> Bool {
  @earliest <= other.latest and other.earliest <= @latest
}

// Returns the first column of the unbroken cover that leads up to `end`, or `end` if there's none.
pub fn cover_start(end: Int, film: Film, is_covered: pure fn(Int) -> Bool) -> Int {
  var start = end
  while start > film.first and is_covered(start - 1) { start -= 1 }
  start
}

// To time a bow, a judge has to see that it's there in one column, and that it isn't in the column
// before. Otherwise it could have arrived at any time while its spot was covered, or just after.
// The boat may not be there to see by then, so the doubt lasts until some of it has been shown too.
pub fn arrival_window(
  arrival: Int,
  film: Film,
  is_covered: pure fn(Int) -> Bool,
  shows_boat: pure fn(Int) -> Bool,
) -> Window {
  require film.first < arrival <= film.last
  claim result.has(arrival) and film.first <= result.earliest and result.latest <= film.last + 1
  claim result.is_hidden() == (is_covered(arrival) or is_covered(arrival - 1))
  claim (result.latest > arrival) == is_covered(arrival)
  claim every column in result.earliest..arrival { is_covered(column) }
  claim every column in arrival..result.latest {
    is_covered(column) or every earlier in arrival..=column { not shows_boat(earlier) }
  }

  claim result.earliest == film.first or not is_covered(result.earliest - 1)
  claim result.latest == film.last + 1 or not is_covered(result.latest)
  claim if arrival < result.latest <= film.last {
    any column in arrival..=result.latest { shows_boat(column) }
  }

  earliest = cover_start(arrival, film, is_covered)
  var latest = arrival, was_shown = not is_covered(arrival)
  while latest <= film.last {
    invariant latest == arrival or is_covered(arrival)
    invariant was_shown
      == (not is_covered(arrival) or any column in arrival..latest { shows_boat(column) })

    was_shown = was_shown or shows_boat(latest)
    if was_shown and not is_covered(latest) { break }
    latest += 1
  }

  Window { earliest, latest }
}
