import ./film { Film }
import ./race { Camera }
import ./samples { pages_of, race_of, page_of, steady, without_photo }

const coarse_camera = Camera { column_ms: 10, rows: 200, seconds: 3 }

test "a close-up has a tick at the middle of each column, and the photo's time for every tenth" {
  heat = race_of([steady(1, 5)], Camera { column_ms: 2, rows: 100 })
  page = page_of(heat, Film { first: 493, last: 510 })
  part = Crop { lane: 1, columns: crop.Span { first: 499, last: 501 }, top: 7, rows: 40 }
  svg = close_up(page, part, 3, 0, 0)
  expect svg.contains("<svg y='40' width='9' height='120' viewBox='6 7 3 40'><use href='#photo'/>")
  expect svg.contains("d='M1.5 160v5M1.5 40v-5M4.5 160v12M4.5 40v-12M7.5 160v5M7.5 40v-5'")
  expect svg.contains("rotate(-90 4.5 176)'>1.000 s</text>") and svg.count(" s</text>") == 1
}

test "every boat has a close-up, even one that doesn't finish, but only with a zoom" {
  heat = race_of([steady(3, 5), steady(1, 99)], coarse_camera)
  expect pages_of(heat, each(2, 8)).practice.count("<use href='#photo'/>") == 2
  expect not pages_of(heat).practice.contains("<use")
}

// These arrive in columns 99 to 101, on either side of a round time.
test "apart from the photo, a page with close-ups is the same whoever wins" {
  one_wins = race_of([steady(1, 4.95), steady(2, 5.05), steady(3, 5.05)], coarse_camera)
  three_wins = race_of([steady(3, 4.95), steady(2, 5), steady(1, 5.05)], coarse_camera)
  (one, three) = (pages_of(one_wins, 4).practice, pages_of(three_wins, 4).practice)
  expect one != three
  expect without_photo(one) == without_photo(three)
}
