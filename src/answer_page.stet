// The answer: the same photo with each bow marked, and under it a card for each boat, in order.
import ./overlay { Overlay, dashes }
import ./page { Page, escaped, faint_ink, lane_chip, margin, room_for }
import ./race { Race }
import ./verdict { Finish, Verdict }
import ./wording { Summary }

const warning = "#b3261e"

// A close-up shows this much of the photo around a bow, at this many times its size.
const close_up_columns = 64
const close_up_rows = 38
const close_up_scale = 3

const card_height = close_up_rows * close_up_scale + 16
const card_text_left = close_up_columns * close_up_scale + 18
const name_size = 16

fn close_up(page: Page, finish: Finish) -> Text {
  left = finish.standing.column - page.film.first - close_up_columns / 2
  top = finish.sight.row - close_up_rows / 2
  (width, height) = (close_up_columns * close_up_scale, close_up_rows * close_up_scale)
  """
    <svg width='{width}' height='{height}' viewBox='{left} {top} {close_up_columns} {close_up_rows}'><use href='#photo'/></svg>
    <rect width='{width}' height='{height}' fill='none' stroke='{faint_ink}'/>
    <path d='M{F64(width / 2) - 0.5} 0v{height}' stroke='#fff'{dashes(finish)}/>
    """
}

data Card { summary: Summary, close_up: Text }

fn cards(page: Page, heat: Race, answer: Verdict) -> List<Card> {
  // Each boat's card, in order, has that boat's own mark, lane, time, name and remarks.
  claim result.size == answer.in_order().size
  claim every i, outcome in answer.in_order() {
    result[i].summary == wording.summary(answer, heat.camera, outcome)
  }

  answer.in_order().map(outcome => Card {
    summary: wording.summary(answer, heat.camera, outcome),
    close_up: if outcome is :finisher(finish) { close_up(page, finish) } else { "" },
  })
}

// The viewer chooses the font, so this allows for a wide one.
fn Card.width(self) -> Int {
  longest_remark = @summary.remarks.map(remark => remark.size).max() else 0
  card_text_left + max(230 + room_for(@summary.name, name_size), 15 * longest_remark / 2) + margin
}

fn Card.svg(self, x: Int, y: Int) -> Text {
  var svg = """
    <g transform='translate({x} {y})'>
    {@close_up}
    <text x='{card_text_left}' y='22' font-size='20' font-weight='bold'>{@summary.mark}</text>
    {lane_chip(@summary.lane, card_text_left + 80, 15)}<text x='{card_text_left + 122}' y='21' font-size='16'>{@summary.time}</text>
    <text x='{card_text_left + 226}' y='21' font-size='{name_size}'>{escaped(@summary.name)}</text>

    """
  for index, remark in @summary.remarks {
    style = if remark == wording.cannot_settle {
      " font-weight='bold' fill='{warning}'"
    } else {
      ""
    }

    svg.add("<text x='{card_text_left}' y='{47 + 19 * index}'{style}>{remark}</text>\n")
  }

  svg + "</g>\n"
}

pub fn svg(page: Page, heat: Race, answer: Verdict) -> Text {
  overlay = Overlay(page, answer)
  var marks = overlay.svg

  // The cards go down the page, in two columns if there's room.
  deck = cards(page, heat, answer)
  card_width = deck.map(card => card.width()).max() else panic("a race has a boat")
  width = max(page.width(), margin + max(card_width, overlay.right))
  per_column = if margin + 2 * card_width <= width { deck.size.ceil_div(2) } else { deck.size }
  top = page.bottom() + 34
  marks.add(
    "<text x='{margin}' y='{top - 14}' font-size='18' font-weight='bold'>Finishing order</text>\n"
  )
  for index, card in deck {
    marks.add(
      card.svg(margin + index / per_column * card_width, top + index % per_column * card_height)
    )
  }

  advice = "A line touches each bow, and is dashed if the bow is hidden. = marks a tie, and ? a place that the picture can't settle."
  page.svg("Answer", advice, marks, width, top + per_column * card_height + margin / 2)
}
