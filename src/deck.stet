// The cards under the answer's photo, one for each boat, in finishing order.
import ./overlay { dashes }
import ./page { Page, escaped, faint_ink, lane_chip, margin, room_for }
import ./race { Race }
import ./verdict { Finish, Verdict }
import ./wording { Summary }

const warning = "#b3261e"

// A close-up shows this much of the photo around a bow, at this many times its size.
const close_up_columns = 64
const close_up_rows = 38
const close_up_scale = 3

const heading_height = 34
const card_height = close_up_rows * close_up_scale + 16

// From its left, a card has its close-up, and then its mark, lane, time and name, with the remarks
// under those.
const text_left = close_up_columns * close_up_scale + 18
const lane_left = text_left + 80
const time_left = text_left + 122
const name_left = text_left + 226
const name_size = 16
const gap_after_name = 4

fn close_up(page: Page, finish: Finish) -> Text {
  left = finish.standing.column - page.film.first - close_up_columns / 2
  top = finish.sight.row - close_up_rows / 2
  (width, height) = (close_up_columns * close_up_scale, close_up_rows * close_up_scale)
  """
    <svg width='{width}' height='{height}' viewBox='{left} {top} {close_up_columns} {close_up_rows}'><use href='#photo'/></svg>
    <rect width='{width}' height='{height}' fill='none' stroke='{faint_ink}'/>
    <path d='M{F64(width / 2) - 0.5} 0v{height}' stroke='#fff'{dashes(finish)}/>
    """
}

data Card { summary: Summary, close_up: Text }

fn cards(page: Page, heat: Race, answer: Verdict) -> List<Card> {
  // Each boat's card, in order, has that boat's own mark, lane, time, name and remarks.
  claim result.size == answer.in_order().size
  claim every i, outcome in answer.in_order() {
    result[i].summary == wording.summary(answer, heat.camera, outcome)
  }

  answer.in_order().map(outcome => Card {
    summary: wording.summary(answer, heat.camera, outcome),
    close_up: if outcome is :finisher(finish) { close_up(page, finish) } else { "" },
  })
}

// A remark is in our own words, so it needs much less room than `room_for` leaves for a name. At
// the page's font size, its letters average under 7.5 pixels, even in a font as wide as DejaVu
// Sans.
fn room_for_remark(remark: Str) -> Int { 15 * remark.size / 2 }

fn Card.width(self) -> Int {
  name_right = name_left + room_for(@summary.name, name_size) + gap_after_name
  remarks_right = text_left + (@summary.remarks.map(remark => room_for_remark(remark)).max() else 0)
  max(name_right, remarks_right) + margin
}

fn Card.svg(self, x: Int, y: Int) -> Text {
  var svg = """
    <g transform='translate({x} {y})'>
    {@close_up}
    <text x='{text_left}' y='22' font-size='20' font-weight='bold'>{@summary.mark}</text>
    {lane_chip(@summary.lane, lane_left, 15)}<text x='{time_left}' y='21' font-size='16'>{@summary.time}</text>
    <text x='{name_left}' y='21' font-size='{name_size}'>{escaped(@summary.name)}</text>

    """
  for index, remark in @summary.remarks {
    style = if remark == wording.cannot_settle {
      " font-weight='bold' fill='{warning}'"
    } else {
      ""
    }

    svg.add("<text x='{text_left}' y='{47 + 19 * index}'{style}>{remark}</text>\n")
  }

  svg + "</g>\n"
}

// Every card gets the room that the widest one needs.
pub type Deck { cards: List<Card>, pub readonly card_width: Int }

pub fn Deck.new(page: Page, heat: Race, answer: Verdict) -> Deck {
  dealt = cards(page, heat, answer)
  card_width = dealt.map(card => card.width()).max() else panic("a race has a boat")
  Deck { cards: dealt, card_width }
}

// The cards go down the page, in two columns if there's room.
fn Deck.per_column(self, page_width: Int) -> Int {
  if margin + 2 * @card_width <= page_width { @cards.size.ceil_div(2) } else { @cards.size }
}

pub fn Deck.height(self, page_width: Int) -> Int {
  heading_height + @per_column(page_width) * card_height
}

pub fn Deck.svg(self, top: Int, page_width: Int) -> Text {
  per_column = @per_column(page_width)
  var svg =
    "<text x='{margin}' y='{top + 20}' font-size='18' font-weight='bold'>Finishing order</text>\n"
  for index, card in @cards {
    x = margin + index / per_column * @card_width
    y = top + heading_height + index % per_column * card_height
    svg.add(card.svg(x, y))
  }

  svg
}
