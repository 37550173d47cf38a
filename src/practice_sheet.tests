import ./film { Film }
import ./race { Boat, Camera }
import ./samples { race_of, steady }
import ./strip
import ./verdict

fn page_of(take boats: List<Boat>, zoom: Zoom?) -> Text {
  heat = race_of(boats, Camera { column_ms: 10, rows: 200, seconds: 3 })
  world = Scene(heat)
  page(Sheet(heat.title, world, strip.develop(world, verdict.judge(heat).film)), world, zoom)
}

test "a close-up has a tick at the middle of each column, and the photo's time for every tenth" {
  heat = race_of([steady(1, 5)], Camera { column_ms: 2, rows: 100 })
  world = Scene(heat)
  base = Sheet(heat.title, world, strip.develop(world, Film { first: 493, last: 510 }))
  part = Crop { lane: 1, columns: Film { first: 499, last: 501 }, top: 7, rows: 40 }
  svg = close_up(base, part, 3, 0, 0)
  expect svg.contains("<svg y='40' width='9' height='120' viewBox='6 7 3 40'><use href='#photo'/>")
  expect svg.contains("d='M1.5 160v5M1.5 40v-5M4.5 160v12M4.5 40v-12M7.5 160v5M7.5 40v-5'")
  expect svg.contains("rotate(-90 4.5 176)'>1.000 s</text>") and svg.count(" s</text>") == 1
}

test "every boat has a close-up, even one that doesn't finish, but only with a zoom" {
  boats: List<Boat> = [steady(3, 5), steady(1, 99)]
  expect page_of(boats, each(2, 8)).count("<use href='#photo'/>") == 2
  expect not page_of(boats, none).contains("<use")
}

fn without_photo(svg: Str) -> List<Str> {
  svg.lines().filter(line => not line.starts_with("<image"))
}

// These arrive in columns 99 to 101, on either side of a round time.
test "apart from the photo, a page with close-ups is the same whoever wins" {
  one_wins = page_of([steady(1, 4.95), steady(2, 5.05), steady(3, 5.05)], 4)
  three_wins = page_of([steady(3, 4.95), steady(2, 5), steady(1, 5.05)], 4)
  expect one_wins != three_wins
  expect without_photo(one_wins) == without_photo(three_wins)
}
