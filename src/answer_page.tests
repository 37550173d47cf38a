import random
import ./race { Boat, Camera, Hull, Lane, Race }
import ./samples { pages_of, race_of, steady, without_photo }
import ./scene { Scene }
import ./wording

fn coarse_race(take boats: List<Boat>) -> Race {
  race_of(boats, Camera { column_ms: 10, height: 6, rows: 200, seconds: 3 })
}

test "a line touches the front of a bow, and is dashed if the bow is hidden" {
  // The photo starts with column 0, at 136 on the page. The bows arrive in columns 47 and 100.
  answer = pages_of(coarse_race([steady(1, 2.32), steady(2, 5)])).answer
  expect answer.contains("<path d='M182.5 100v200' stroke='#f2432f' stroke-opacity='0.8'/>")
  expect answer.contains(
    "<path d='M235.5 100v200' stroke='#ffd21f' stroke-opacity='0.8' stroke-dasharray"
  )
  expect answer.count(wording.cannot_settle) == 1
}

test "the cards are in finishing order, with names escaped" {
  heat = coarse_race([
    Boat { ..steady(1, 99), name: "Last" },
    Boat { ..steady(3, 5.1), name: "<Second>" },
    Boat { ..steady(5, 5), name: "First" },
  ])
  answer = pages_of(heat).answer
  positions = [">First<", ">&lt;Second&gt;<", ">Last<"].filter_map(name => answer.find_bytes(name))
  expect positions.size == 3 and positions.is_sorted()
}

// Lane 1's paddler is on the line as the camera stops.
test "a DNF's mark is in its lane's box and on its card" {
  answer = pages_of(coarse_race([steady(1, 12.32), steady(2, 99), steady(6, 99)])).answer
  expect answer.count(">DNF?<") == 2 and answer.count(">DNF<") == 2
  expect answer.count("Its spot is hidden behind lane 1,") == 1
  expect answer.count(wording.cannot_settle) == 1
}

test "apart from the photo, the practice picture is the same whoever wins" {
  one_wins = pages_of(coarse_race([steady(1, 5), steady(2, 5.1), steady(3, 5.1)])).practice
  three_wins = pages_of(coarse_race([steady(3, 5), steady(2, 5.05), steady(1, 5.1)])).practice
  expect one_wins != three_wins
  expect without_photo(one_wins) == without_photo(three_wins)
}

fn number_after(svg: Str, prefix: Str) -> Int {
  (_, some(rest)) = svg.cut_text(prefix) else panic("there's no {prefix}")
  rest[..rest.skip(0, ascii_set("0123456789"))].to_int() else panic("a number follows")
}

// In Helvetica, a W is 0.944 of the font's size wide, and "Answer: " in bold is 4.28.
test "a title and a name of 60 Ws end within the answer" {
  wide = "W".repeat(60)
  boat = Boat { ..steady(1, 5), name: wide }
  heat = Race { title: wide, camera: Camera { column_ms: 5, rows: 300 }, boats: [boat] }
  expect wording.report(heat, verdict.judge(heat)) == "{wide}\n1st    lane 1    1.000 s  {wide}\n"

  answer = pages_of(heat).answer
  width = F64(number_after(answer, " width='"))
  expect 24.0 + 22.0 * (4.28 + 60.0 * 0.944) <= width
  expect 24.0 + 436.0 + 16.0 * 60.0 * 0.944 <= width
}

// Returns where on the page the text that holds these words starts and ends, if each of its letters
// is this many times as wide as the font's size.
fn span_of(words: Str, ems: F64, svg: Str) -> (F64, F64) {
  (before, some(_)) = svg.cut_text("{words}</text>") else panic("the words are on the page")
  tag = before.split_text("<text").last() else panic("they're in a text")
  group = before.split_text("</g>").last() else panic("a split has a part")
  shift = if group.contains("translate(") { number_after(group, "translate(") } else { 0 }
  left = F64(shift + number_after(tag, " x='"))

  // No heading's own word is wider than 5.5, even in DejaVu Sans.
  lead = if tag.contains("<tspan") { 5.5 } else { 0.0 }
  (left, left + F64(number_after(tag, "font-size='")) * (lead + ems * F64(words.char_count())))
}

// All but the last two were measured in a browser, or are square by design.
table Letter | text: Str | ems: F64 {
  latin      | "W"       | 0.99
  at_sign    | "@"       | 1.02
  cyrillic   | "Љ"       | 1.06
  ideograph  | "山"      | 1.0
  emoji      | "🛶"      | 1.25
  syllabic   | "ᙱ"       | 1.63
  long_dash  | "⸻"       | 3.0
  ligature   | "﷽"       | 11.0
}

type Length = Int where 1 <= it <= 60
type Start = Int where 1 <= it <= 12  // A later boat makes a wider photo, with room for more cards.

test "every title and name ends within its page, and before the next card" (
  title_letter: Letter,
  title_length: Length,
  name_letter: Letter,
  name_length: Length,
  start: Start,
) {
  title = title_letter.text.repeat(title_length)
  name = name_letter.text.repeat(name_length)
  boats: List<Boat> = [
    Boat { ..steady(1, 0.5), name },
    Boat { ..steady(4, race.StartDistance(start)), name: "Next" },
  ]

  heat = race_of(boats, Camera { column_ms: 2, rows: 100, seconds: 2 })
  samples.Pages { practice, answer } = pages_of(Race { ..heat, title })
  for svg in [practice, answer] {
    expect span_of(title, title_letter.ems, svg).1 <= F64(number_after(svg, " width='"))
  }

  (_, some(deck)) = answer.cut_text("Finishing order") else panic("it has cards")
  (left, right) = span_of(name, name_letter.ems, deck)
  expect right <= F64(number_after(answer, " width='"))

  // The next card is below this one, or else it starts after the name ends.
  [_, first, second] = deck.split_text("<g transform=").list() else panic("there are two cards")
  next_left = number_after(second, "translate(")
  expect next_left == number_after(first, "translate(") or left < right <= F64(next_left)
}

// Lane 2's bow shows only in rows 499 to 502, just above lane 1's deck.
test "a card holds, and a tag points to, the part of a bow that shows" {
  boats: List<Boat> = [steady(1, 9, speed: 4.5), steady(2, 10.08, speed: 4.5)]
  heat = race_of(boats, Camera { height: 1 })
  expect wording.report(heat, verdict.judge(heat))
    == "Photo finish\n1st    lane 1    2.000 s\n2nd    lane 2    2.240 s\n"

  // The photo starts with column 1890, at 136 across and 100 down the page.
  answer = pages_of(heat).answer
  top = number_after(answer, "viewBox='318 ")
  expect top <= 499 and 502 < top + 38
  expect 499 <= number_after(answer, "L485 ") - 100 <= 502
}

data Area { left: F64, top: F64, right: F64, bottom: F64 }

fn Area.overlaps(self, other: Area) -> Bool {
  @left < other.right and other.left < @right and @top < other.bottom and other.top < @bottom
}

// Each includes its outline.
fn tags_on(svg: Str) -> List<Area> {
  svg.lines().filter(line => line.contains("rx='4'")).map(line => {
    [x, y, width, height, ..] =
      line.split('\'').filter_map(word => word.to_float()) else panic("a tag is a box")
    Area { left: x - 0.5, top: y - 0.5, right: x + width + 0.5, bottom: y + height + 0.5 }
  })
}

// A bow's line and its first ten columns, from the top of its slice down to the water.
fn meeting_of(world: Scene, answer: Verdict, index: Int) -> Area {
  column = answer.outcomes[index].finish()?.standing.column else panic("every boat finishes")
  boat = world.kayaks[index]
  slice = boat.hull_slice(column)?.bounds() else panic("its hull is on the line")
  x = F64(136 + column - answer.film.first)
  Area {
    left: x - 1.0,
    top: 100.0 + world.row_of(boat.lane_center, slice.high.z),
    right: x + 10.0,
    bottom: 100.0 + world.row_of(boat.lane_center, max(slice.low.z, 0.0)),
  }
}

// `svg` is the answer page of a race in which every boat finishes.
pub fn expect_clear_tags(heat: Race, svg: Str) {
  (world, answer) = (Scene(heat), verdict.judge(heat))
  bows = List.filled_by(heat.boats.size, index => meeting_of(world, answer, index))
  tags = tags_on(svg)
  expect tags.size == heat.boats.size
  for index, tag in tags {
    expect 135.0 <= tag.left and tag.right <= F64(number_after(svg, " width='"))
    expect not bows.any(bow => bow.overlaps(tag))
    expect not tags[..index].any(other => other.overlaps(tag))
  }
}

// From a low camera, the bows share their rows. Some arrive as the photo starts, or as it ends.
test "every finisher has a tag on the page, which covers no bow and no other tag" {
  set_time_limit(120s)
  var rng = random.new(each(0..60))
  last_column = rng.between(20, 1000)
  boats = List.filled_by(rng.between(2, 20), index => Boat {
    ..steady(Lane(index + 1), race.StartDistance.units(rng.between(1, 10 * last_column))),
    hull: Hull { nose: rng.choice(race.Nose.all) else panic("there's a choice") },
  })

  heat = race_of(boats, Camera {
    column_ms: 2,
    seconds: race.Seconds.units(2 * last_column),
    distance: 100,
    height: race.CameraHeight.units(rng.between(500, if rng.chance(0.5) { 2000 } else { 9000 })),
    rows: rng.between(200, 400),
  })

  expect_clear_tags(heat, pages_of(heat).answer)
}
