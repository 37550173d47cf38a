import ./practice_page
import ./race { Camera, Race }
import ./samples { pages_of, race_of, page_of, steady }

test "a title can't add markup" {
  heat = Race { ..race_of([steady(1, 5)]), title: "<script>Tom & Jo</script>" }
  expect pages_of(heat).practice.contains("&lt;script&gt;Tom &amp; Jo")
}

test "the ruler puts a time at the middle of its column" {
  heat = race_of([steady(1, 5)], Camera { column_ms: 2, rows: 100 })
  svg = practice_page.svg(page_of(heat, Film { first: 490, last: 510 }), Scene(heat), none)
  expect svg.contains("<text x='146.5' y='228'>1.00 s</text>")
  expect svg.contains("<path d='M146 100h1v100h-1z'><title>1.000 s</title>")
}

test "lane labels never overlap or leave the photo's band" (camera: Camera, lanes: List<Lane>) {
  boats = Set.of(lanes + [1]).map(lane => steady(lane, 5))
  page = page_of(race_of(boats, camera), Film { first: 0, last: 0 })
  for index, label in page.labels {
    expect photo_top < label.y < page.bottom() - ruler_height
    if index > 0 { expect label.y - page.labels[index - 1].y >= label_pitch }
  }
}

test "every column time has a ruler" { expect ruler_step(each(1..=200)) % 100 == 0 }
