// What the answer draws on the photo: a line and a tag for each bow, and a mark in each lane's box.
import ./page { LaneLabel, Page, ink, lane_fill, photo_top, place_in_box }
import ./verdict { Finish, Verdict }
import ./wording

const tag_width = 58
const tag_height = 22
const tag_gap = 34

// A tag stays this far above or below a bow's whole pixels, since its edges show in part of others.
const spare_rows = 3

pub fn dashes(finish: Finish) -> Str {
  if finish.sight.window.is_hidden() { " stroke-dasharray='5 4'" } else { "" }
}

// The line fills the last column before the bow, so that the bow just touches it.
fn timing_line(page: Page, finish: Finish) -> Text {
  x = F64(page.x(finish.standing.column)) - 0.5
  "<path d='M{x} {photo_top}v{page.camera.rows}' stroke='{lane_fill(finish.lane)}' stroke-opacity='0.8'{dashes(finish)}/>\n"
}

// Frames the columns in which a hidden bow could have arrived.
fn hidden_frame(page: Page, finish: Finish) -> Text {
  window = finish.sight.window
  if not window.is_hidden() { return "" }

  width = min(window.latest, page.film.last) - window.earliest + 1
  y = photo_top + finish.sight.row - 14
  "<rect x='{page.x(window.earliest)}' y='{y}' width='{width}' height='28' fill='none' stroke='#fff' stroke-dasharray='3 2'/>\n"
}

// Whether a tag at this place would be on the front of a bow, or nearer to it than tags are to
// their own.
fn crowds(page: Page, left: Int, y: Int, finish: Finish) -> Bool {
  bow = page.x(finish.standing.column)
  reach = tag_height / 2 + spare_rows
  bow - tag_gap - tag_width < left < bow + tag_gap
    and finish.sight.top_row - reach <= y - photo_top <= finish.sight.bottom_row + reach
}

// A tag only moves sideways. That keeps it level with its lane's label, and so off the other tags.
fn tag_left(page: Page, finishers: [Finish], finish: Finish, y: Int) -> Int {
  claim every other in finishers { not crowds(page, result, y, other) }

  // It goes in front of the bow, unless there's no room before the photo's edge.
  in_front = page.x(finish.sight.window.earliest) - tag_gap - tag_width
  for left in reverse page.x(page.film.first)..in_front + 1 {
    if not finishers.any(other => crowds(page, left, y, other)) { return left }
  }

  var behind = page.x(finish.standing.column) + tag_gap
  while finishers.any(other => crowds(page, behind, y, other)) { behind += 1 }
  behind
}

data Tag { finish: Finish, label: LaneLabel, left: Int }

fn Tag.new(page: Page, finishers: [Finish], finish: Finish) -> Tag {
  label =
    page.labels.first_where(label => label.lane == finish.lane) else panic("every lane has one")
  Tag { finish, label, left: tag_left(page, finishers, finish, label.y) }
}

fn Tag.svg(self, page: Page, answer: Verdict) -> Text {
  place = wording.mark(answer, :finisher(@finish))
  bow = page.x(@finish.standing.column)
  middle = @left + tag_width / 2
  """
    <path d='M{middle} {@label.y}L{bow - 1} {photo_top + @finish.sight.row}' stroke='#fff'{dashes(@finish)}/>
    <rect x='{@left}' y='{@label.y - tag_height / 2}' width='{tag_width}' height='{tag_height}' rx='4' fill='{lane_fill(@finish.lane)}' stroke='{ink}'/>
    <text x='{middle}' y='{@label.y + 5}' text-anchor='middle' font-weight='bold'>{place}</text>
    {place_in_box(@label, place)}
    """
}

// A DNF has no tag, so its mark only goes in its lane's box.
fn dnf_box(answer: Verdict, label: LaneLabel) -> Text {
  some(:dnf(dnf)) = answer.outcome_in(label.lane) else return ""
  place_in_box(label, wording.mark(answer, :dnf(dnf)))
}

// `right` is where the last tag ends, which may be past the photo.
pub data Overlay { svg: Text, right: Int }

pub fn Overlay.new(page: Page, answer: Verdict) -> Overlay {
  finishers = answer.finishers()
  tags = finishers.map(finish => Tag(page, finishers, finish))

  // The lines and frames go first, so that none is drawn over a tag.
  var svg = ""
  for finish in finishers {
    svg.add(timing_line(page, finish) + hidden_frame(page, finish))
  }

  for tag in tags { svg.add(tag.svg(page, answer)) }
  for label in page.labels { svg.add(dnf_box(answer, label)) }

  right = tags.map(tag => tag.left + tag_width).max() else panic("a race has a finisher")
  Overlay { svg, right }
}
