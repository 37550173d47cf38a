// The answer: the same photo with each bow marked, and under it a card for each boat, in order.
import ./race { Race }
import ./page {
  LaneLabel, Page, escaped, faint_ink, ink, lane_chip, lane_fill, margin, photo_top, place_in_box,
  room_for,
}
import ./verdict { Finish, Verdict }
import ./wording { Summary }

const warning = "#b3261e"

const tag_width = 58
const tag_height = 22
const tag_gap = 34

// A tag stays this far above or below a bow's whole pixels, since its edges show in part of others.
const spare_rows = 3

// A close-up shows this much of the photo around a bow, at this many times its size.
const close_up_columns = 64
const close_up_rows = 38
const close_up_scale = 3

const card_height = close_up_rows * close_up_scale + 16
const card_text_left = close_up_columns * close_up_scale + 18
const name_size = 16

fn dashes(finish: Finish) -> Str {
  if finish.sight.window.is_hidden() { " stroke-dasharray='5 4'" } else { "" }
}

// The line fills the last column before the bow, so that the bow just touches it.
fn timing_line(page: Page, finish: Finish) -> Text {
  x = F64(page.x(finish.standing.column)) - 0.5
  "<path d='M{x} {photo_top}v{page.camera.rows}' stroke='{lane_fill(finish.lane)}' stroke-opacity='0.8'{dashes(finish)}/>\n"
}

// Frames the columns in which a hidden bow could have arrived.
fn hidden_frame(page: Page, finish: Finish) -> Text {
  window = finish.sight.window
  if not window.is_hidden() { return "" }

  width = min(window.latest, page.film.last) - window.earliest + 1
  y = photo_top + finish.sight.row - 14
  "<rect x='{page.x(window.earliest)}' y='{y}' width='{width}' height='28' fill='none' stroke='#fff' stroke-dasharray='3 2'/>\n"
}

// Whether a tag at this place would be on the front of a bow, or nearer to it than tags are to
// their own.
fn crowds(page: Page, left: Int, y: Int, finish: Finish) -> Bool {
  bow = page.x(finish.standing.column)
  reach = tag_height / 2 + spare_rows
  bow - tag_gap - tag_width < left < bow + tag_gap
    and finish.sight.top_row - reach <= y - photo_top <= finish.sight.bottom_row + reach
}

// A tag only moves sideways. That keeps it level with its lane's label, and so off the other tags.
fn tag_left(page: Page, finishers: [Finish], finish: Finish, y: Int) -> Int {
  claim every other in finishers { not crowds(page, result, y, other) }

  // It goes in front of the bow, unless there's no room before the photo's edge.
  in_front = page.x(finish.sight.window.earliest) - tag_gap - tag_width
  for left in reverse page.x(page.film.first)..in_front + 1 {
    if not finishers.any(other => crowds(page, left, y, other)) { return left }
  }

  var behind = page.x(finish.standing.column) + tag_gap
  while finishers.any(other => crowds(page, behind, y, other)) { behind += 1 }
  behind
}

data Tag { finish: Finish, label: LaneLabel, left: Int }

fn Tag.new(page: Page, finishers: [Finish], finish: Finish) -> Tag {
  label =
    page.labels.first_where(label => label.lane == finish.lane) else panic("every lane has one")
  Tag { finish, label, left: tag_left(page, finishers, finish, label.y) }
}

fn Tag.svg(self, page: Page, answer: Verdict) -> Text {
  place = wording.mark(answer, :finisher(@finish))
  bow = page.x(@finish.standing.column)
  middle = @left + tag_width / 2
  """
    <path d='M{middle} {@label.y}L{bow - 1} {photo_top + @finish.sight.row}' stroke='#fff'{dashes(@finish)}/>
    <rect x='{@left}' y='{@label.y - tag_height / 2}' width='{tag_width}' height='{tag_height}' rx='4' fill='{lane_fill(@finish.lane)}' stroke='{ink}'/>
    <text x='{middle}' y='{@label.y + 5}' text-anchor='middle' font-weight='bold'>{place}</text>
    {place_in_box(@label, place)}
    """
}

fn close_up(page: Page, finish: Finish) -> Text {
  left = finish.standing.column - page.film.first - close_up_columns / 2
  top = finish.sight.row - close_up_rows / 2
  (width, height) = (close_up_columns * close_up_scale, close_up_rows * close_up_scale)
  """
    <svg width='{width}' height='{height}' viewBox='{left} {top} {close_up_columns} {close_up_rows}'><use href='#photo'/></svg>
    <rect width='{width}' height='{height}' fill='none' stroke='{faint_ink}'/>
    <path d='M{F64(width / 2) - 0.5} 0v{height}' stroke='#fff'{dashes(finish)}/>
    """
}

data Card { summary: Summary, close_up: Text }

fn cards(page: Page, heat: Race, answer: Verdict) -> List<Card> {
  // Each boat's card, in order, has that boat's own mark, lane, time, name and remarks.
  claim result.size == answer.in_order().size
  claim every i, outcome in answer.in_order() {
    result[i].summary == wording.summary(answer, heat.camera, outcome)
  }

  answer.in_order().map(outcome => Card {
    summary: wording.summary(answer, heat.camera, outcome),
    close_up: if outcome is :finisher(finish) { close_up(page, finish) } else { "" },
  })
}

// The viewer chooses the font, so this allows for a wide one.
fn Card.width(self) -> Int {
  longest_remark = @summary.remarks.map(remark => remark.size).max() else 0
  card_text_left + max(230 + room_for(@summary.name, name_size), 15 * longest_remark / 2) + margin
}

fn Card.svg(self, x: Int, y: Int) -> Text {
  var svg = """
    <g transform='translate({x} {y})'>
    {@close_up}
    <text x='{card_text_left}' y='22' font-size='20' font-weight='bold'>{@summary.mark}</text>
    {lane_chip(@summary.lane, card_text_left + 80, 15)}<text x='{card_text_left + 122}' y='21' font-size='16'>{@summary.time}</text>
    <text x='{card_text_left + 226}' y='21' font-size='{name_size}'>{escaped(@summary.name)}</text>

    """
  for index, remark in @summary.remarks {
    style = if remark == wording.cannot_settle {
      " font-weight='bold' fill='{warning}'"
    } else {
      ""
    }

    svg.add("<text x='{card_text_left}' y='{47 + 19 * index}'{style}>{remark}</text>\n")
  }

  svg + "</g>\n"
}

pub fn svg(page: Page, heat: Race, answer: Verdict) -> Text {
  finishers = answer.finishers()
  var marks = ""
  for finish in finishers {
    marks.add(timing_line(page, finish) + hidden_frame(page, finish))
  }

  tags = finishers.map(finish => Tag(page, finishers, finish))
  for tag in tags { marks.add(tag.svg(page, answer)) }
  for label in page.labels {
    if answer.outcome_in(label.lane) is some(:dnf(dnf)) {
      marks.add(place_in_box(label, wording.mark(answer, :dnf(dnf))))
    }
  }

  // The cards go down the page, in two columns if there's room.
  deck = cards(page, heat, answer)
  card_width = deck.map(card => card.width()).max() else panic("a race has a boat")
  tags_right = tags.map(tag => tag.left + tag_width).max() else panic("a race has a finisher")
  width = max(page.width(), margin + max(card_width, tags_right))
  per_column = if margin + 2 * card_width <= width { deck.size.ceil_div(2) } else { deck.size }
  top = page.bottom() + 34
  marks.add(
    "<text x='{margin}' y='{top - 14}' font-size='18' font-weight='bold'>Finishing order</text>\n"
  )
  for index, card in deck {
    marks.add(
      card.svg(margin + index / per_column * card_width, top + index % per_column * card_height)
    )
  }

  advice = "A line touches each bow, and is dashed if the bow is hidden. = marks a tie, and ? a place that the picture can't settle."
  page.svg("Answer", advice, marks, width, top + per_column * card_height + margin / 2)
}
