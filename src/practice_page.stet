// The practice picture: the photo, and under it a close-up for each boat if those were asked for.
// Nothing here knows the result.
import ./crop { Crop }
import ./scene { Scene }
import ./page { Page, faint_ink, ink, lane_chip, margin, room_for }
import ./wording

// The side of the square that a pixel becomes.
pub type Zoom = Int where 2 <= it <= 8

// From its top, a close-up has its label, ticks, the picture, more ticks and their times.
const label_width = 76
const picture_top = 40
const times_gap = 16
const columns_per_time = 10

const gap = 32

// A wide page is printed small, so the times grow with the columns.
fn time_size(zoom: Zoom) -> Int { 8 + 2 * zoom }

// The ticks are above and below, to lay a straightedge on. The times read upward, so that there's
// room for as many at every zoom.
fn ruler(page: Page, part: Crop, zoom: Zoom) -> Text {
  below = picture_top + part.rows * zoom
  var marks = "", times = ""
  for column in part.columns.first..=part.columns.last {
    // A column's instant is at its middle.
    x = (F64(column - part.columns.first) + 0.5) * F64(zoom)
    has_time = column % columns_per_time == 0
    size = if has_time { 12 } else if column % 5 == 0 { 8 } else { 5 }
    marks.add("M{x} {below}v{size}M{x} {picture_top}v-{size}")
    if has_time {
      y = below + times_gap
      time = wording.time(page.camera, column)
      times.add("<text x='{x}' y='{y}' dy='0.35em' transform='rotate(-90 {x} {y})'>{time}</text>")
    }
  }

  """
    <path d='{marks}' stroke='{ink}' shape-rendering='crispEdges'/>
    <g text-anchor='end' font-size='{time_size(zoom)}'>{times}</g>
    """
}

fn close_up(page: Page, part: Crop, zoom: Zoom, x: Int, y: Int) -> Text {
  left = part.columns.first - page.film.first
  columns = part.columns.width()
  """
    <g class='close-up' transform='translate({x} {y})'>
    <text x='0' y='16'>Lane</text>
    {lane_chip(part.lane, label_width - 32, 11)}<svg y='{picture_top}' width='{columns * zoom}' height='{part.rows * zoom}' viewBox='{left} {part.top} {columns} {part.rows}'><use href='#photo'/></svg>
    {ruler(page, part, zoom)}
    </g>

    """
}

// Cells of one size, in rows. A cell includes the gap to its right and below it.
data Grid { top: Int, cell_width: Int, cell_height: Int, across: Int, count: Int }

fn Grid.x(self, index: Int) -> Int { margin + index % @across * @cell_width }

fn Grid.y(self, index: Int) -> Int { @top + index / @across * @cell_height }

fn Grid.right(self) -> Int { margin + min(@across, @count) * @cell_width }

fn Grid.bottom(self) -> Int { @top + @count.ceil_div(@across) * @cell_height }

// No cell overlaps a later one, or leaves the grid.
pub proof fn cells_are_apart(grid: Grid, one: Int, later: Int) {
  require grid.across > 0 and grid.cell_width > 0 and grid.cell_height > 0
  require 0 <= one < grid.count
  claim margin <= grid.x(one) and grid.x(one) + grid.cell_width <= grid.right()
  claim grid.top <= grid.y(one) and grid.y(one) + grid.cell_height <= grid.bottom()
  claim if one < later {
    grid.x(one) + grid.cell_width <= grid.x(later)
      or grid.y(one) + grid.cell_height <= grid.y(later)
  }
}

// There are at least two to a row, so that lanes can be compared side by side.
fn lay_out(page: Page, parts: [Crop], zoom: Zoom, top: Int) -> Grid {
  claim result.count == parts.size and result.top == top and result.across >= 2
  claim every part in parts {
    zoom * part.columns.width() < result.cell_width and zoom * part.rows < result.cell_height
  }

  columns = parts.map(part => part.columns.width()).max() else panic("a race has a boat")
  rows = parts.map(part => part.rows).max() else panic("a race has a boat")
  longest_time = room_for(wording.time(page.camera, page.film.last), time_size(zoom))
  cell_width = max(columns * zoom, label_width) + gap
  Grid {
    top,
    cell_width,
    cell_height: picture_top + rows * zoom + times_gap + longest_time,
    across: max((page.width() - margin) / cell_width, 2),
    count: parts.size,
  }
}

pub fn svg(page: Page, world: Scene, wanted: Zoom?) -> Text {
  advice = "Place each boat by its bow, never its paddle. Bows in one column are tied. Write ? where the picture can't tell you."
  zoom = wanted else return page.svg("Practice", advice, "", page.width(), page.bottom())

  parts = crop.of_boats(world, page.film)
  grid = lay_out(page, parts, zoom, page.bottom() + 60)
  var marks = """
    <text x='{margin}' y='{grid.top - 40}' font-size='18' font-weight='bold'>Close-ups</text>
    <text x='{margin}' y='{grid.top - 18}' fill='{faint_ink}'>Each column has a tick at its middle. Compare lanes by their times. Every boat has a close-up, even if its bow is hidden or never arrives.</text>

    """
  for index, part in parts {
    marks.add(close_up(page, part, zoom, grid.x(index), grid.y(index)))
  }

  page.svg("Practice", advice, marks, max(page.width(), grid.right()), grid.bottom())
}
