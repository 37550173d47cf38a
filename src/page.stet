// The page that the practice picture and the answer share: a heading, the photo, its lane labels
// and a time ruler. One unit of the SVG is one pixel of the photo. Nothing here knows the result.
import codec
import markup
import ./film { Film }
import ./palette
import ./png
import ./race { Label, Lane }
import ./ramp
import ./scene { Scene }
import ./strip { Strip }
import ./track

pub const margin = 24
pub const ink = "#16232b"
pub const faint_ink = "#5b6a72"

const photo_left = 136
pub const photo_top = 100
const ruler_height = 56
const label_pitch = 26
const min_width = 1100
const heading_size = 22

// In print, a page takes the paper's size, and its viewBox scales it to fit. Chromium rounds that
// size up to a whole pixel and then cuts off the extra, so one is left spare.
const fit_to_paper = `@media print { :root { width: calc(100% - 1px); height: calc(100% - 1px) } }`

// Other people's words go in only through here, which escapes them.
pub fn escaped(words: Str) -> Text {
  html: Html = "{words}"
  html.xml()
}

// The room to leave for a character, as a multiple of the font's size. The viewer chooses the font,
// so this allows for a wide one. Emoji, and some letters of many alphabets, are wider than they are
// high, and a few signs are as long as a word.
table ems(char: Char) -> Int {
  ' '..='~'                 => 1
  '\u{3041}'..='\u{30ff}'   => 1   // kana
  '\u{4e00}'..='\u{9fff}'   => 1   // Chinese characters
  '\u{ac00}'..='\u{d7a3}'   => 1   // Hangul
  '\u{2e3b}'                => 3   // the three-em dash
  '\u{fdfd}'                => 12  // the Basmala, a whole phrase in Arabic
  '\u{12000}'..='\u{1254f}' => 12  // cuneiform
  else                      => 2
}

pub fn room_for(words: Str, font_size: Int) -> Int { font_size * words.char_list().sum(ems) }

pub fn lane_fill(lane: Lane) -> Text { "#{Int(palette.lane_color(lane)).hex(6)}" }

pub fn lane_chip(lane: Lane, x: Int, y: Int) -> Text {
  """
    <rect x='{x}' y='{y - 11}' width='30' height='22' rx='11' fill='{lane_fill(lane)}' stroke='{ink}'/>
    <text x='{x + 15}' y='{y + 5}' text-anchor='middle' font-weight='bold'>{lane}</text>

    """
}

// `row` is where the lane's bows pass, and `y` is where on the page its label has room.
pub data LaneLabel { lane: Lane, row: Int, y: Int }

// Moves labels apart where they would overlap. They're in order from the top of the page.
fn spread(edit labels: [LaneLabel], bottom: Int) {
  var free = photo_top + label_pitch / 2
  for edit label in labels {
    label.y = max(label.y, free)
    free = label.y + label_pitch
  }

  free = bottom - label_pitch / 2
  for index in reverse 0..labels.size {
    labels[index].y = min(labels[index].y, free)
    free = labels[index].y - label_pitch
  }
}

pub type Page {
  title: Label,
  pub readonly camera: race.Camera,
  pub readonly film: Film,
  pub readonly labels: List<LaneLabel>,
  photo: Text,  // in base64
}

fn band_height(rows: Int, lanes: Int) -> Int { max(rows, lanes * label_pitch) }

pub fn Page.new(title: Label, world: Scene, photo: Strip) -> Page {
  var labels = world.kayaks.map(kayak => {
    row = world.row_of(kayak.lane_center, 0.1).to_int_clamped(0, photo.rows - 1)
    LaneLabel { lane: kayak.lane, row, y: photo_top + row }
  })

  labels.sort_by(label => (label.row, -label.lane))
  spread(edit labels, photo_top + band_height(photo.rows, world.kayaks.size))

  file = png.encode(photo.film.width(), photo.rows, (x, row) => photo.pixel(x, row))
  Page { title, camera: world.camera, film: photo.film, labels, photo: codec.base64(file) }
}

// Returns the left-hand edge of a column on the page.
pub fn Page.x(self, column: Int) -> Int { photo_left + column - @film.first }

// Returns where the space under the ruler starts.
pub fn Page.bottom(self) -> Int {
  photo_top + band_height(@camera.rows, @labels.size) + ruler_height
}

// Returns the shortest round time, in ticks, whose labels are far enough apart.
fn ruler_step(ticks_per_column: Int) -> Int {
  steps = [100, 200, 500, 1000, 2000, 5000, 10_000, 20_000]
  steps.first_where(step => step >= 90 * ticks_per_column)
    else panic("a column is at most 200 ticks")
}

fn Page.ruler(self) -> Text {
  per_column = track.ticks_per_column(@camera)
  minor = ruler_step(per_column) / 10
  below = photo_top + @camera.rows
  var marks = "", numbers = ""
  for index in (@film.first * per_column).ceil_div(minor)..=@film.last * per_column / minor {
    // A column's instant is at its middle.
    x = (F64(@x(0)) + F64(index * minor) / F64(per_column) + 0.5).to_fixed(1)
    size = if index % 10 == 0 { 12 } else if index % 5 == 0 { 8 } else { 5 }
    marks.add("M{x} {below}v{size}M{x} {photo_top}v-{size}")
    if index % 10 == 0 {
      seconds = (F64(index * minor) / F64(ramp.ticks_per_second)).to_fixed(2)
      numbers.add("<text x='{x}' y='{below + 28}'>{seconds} s</text>")
    }
  }

  "<path d='{marks}' stroke='{ink}'/>\n<g text-anchor='middle' font-size='13'>{numbers}</g>\n"
}

// The box beside each lane's label is for its place.
pub fn place_in_box(label: LaneLabel, words: Str) -> Text {
  "<text x='{margin + 22}' y='{label.y + 5}' text-anchor='middle' font-size='12' font-weight='bold'>{words}</text>\n"
}

fn Page.gutter(self) -> Text {
  var svg = """
    <g font-size='12' fill='{faint_ink}' text-anchor='middle'>
    <text x='{margin + 22}' y='{photo_top - 4}'>Place</text>
    <text x='{margin + 69}' y='{photo_top - 4}'>Lane</text>
    </g>

    """
  for label in @labels {
    svg.add("""
      <rect x='{margin}' y='{label.y - 11}' width='44' height='22' fill='#fff' stroke='{faint_ink}'/>
      <path d='M{margin + 84} {label.y}L{photo_left} {photo_top + label.row}' stroke='{faint_ink}'/>

      """)
    svg.add(lane_chip(label.lane, margin + 54, label.y))
  }

  svg
}

// A judge's hairline, with no script: each column lights up under the pointer, and names its time.
fn Page.hairline(self) -> Text {
  var svg = "<g class='hairline' fill='#fff' fill-opacity='0'>\n"
  for column in @film.first..=@film.last {
    time = track.clock_text(@camera, column)
    svg.add(
      "<path d='M{@x(column)} {photo_top}h1v{@camera.rows}h-1z'><title>{time} s</title></path>\n"
    )
  }

  svg + "</g>\n"
}

pub fn Page.width(self) -> Int { max(@x(@film.last + 1) + 2 * margin, min_width) }

// Returns the whole file, with `marks` drawn over the photo. A long heading makes it wider.
pub fn Page.svg(self, kind: Str, advice: Str, marks: Str, body_width: Int, height: Int) -> Text {
  width = max(body_width, 2 * margin + room_for("{kind}: {@title}", heading_size))
  """
    <svg xmlns='http://www.w3.org/2000/svg' width='{width}' height='{height}' viewBox='0 0 {width} {height}' font-family='Helvetica, Arial, sans-serif' font-size='14' fill='{ink}'>
    <style>.hairline path:hover \{ fill-opacity: 0.55; cursor: crosshair } {fit_to_paper}</style>
    <rect width='{width}' height='{height}' fill='#f7f5ef'/>
    <text x='{margin}' y='38' font-size='{heading_size}'><tspan font-weight='bold'>{kind}:</tspan> {escaped(@title)}</text>
    <text x='{margin}' y='62' fill='{faint_ink}'>Time runs to the right, {@camera.column_ms.text().without_trailing_zeros()} ms to a column. {advice}</text>
    <g transform='translate({photo_left} {photo_top})'>
    <image id='photo' width='{@film.width()}' height='{@camera.rows}' style='image-rendering: pixelated' href='data:image/png;base64,{@photo}'/>
    </g>
    {@gutter()}{@ruler()}{marks}{@hairline()}</svg>

    """
}
