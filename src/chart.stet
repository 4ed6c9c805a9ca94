// Draws the country, at whatever size there's room for.
import extra/tui { Frame, Style }
import ./game { Game }
import ./panels
import ./routes { lanes_flown }
import ./strips { Lane, Strip, lanes }
import ./styles

// A cell of the screen.
type Cell = (Int, Int)

// `east` and `north` are on the same scales as a strip's `east` and its place in `Strip.all`.
data Landmark { east: Int, north: Int, picture: Text, style: Style }

const peaks = Style { color: :white, dim: true }
const spruce = Style { color: :green, dim: true }
const sea = Style { color: :blue }

const landmarks: List<Landmark> = [
  Landmark { east: 2, north: 11, picture: `/\/\`, style: peaks },
  Landmark { east: 36, north: 11, picture: `/\^/\`, style: peaks },
  Landmark { east: 27, north: 7, picture: `/\/\`, style: peaks },
  Landmark { east: 64, north: 8, picture: `^/\`, style: peaks },
  Landmark { east: 92, north: 5, picture: "↟ ↟", style: spruce },
  Landmark { east: 0, north: 3, picture: "↟↟", style: spruce },
  Landmark { east: 64, north: 4, picture: "↟ ↟", style: spruce },
  Landmark { east: 0, north: 0, picture: "~ ~~", style: sea },
  Landmark { east: 70, north: 0, picture: "~~ ~~~ ~~", style: sea },
]

pub fn draw(edit frame: Frame, game: Game) {
  season = game.season
  for landmark in landmarks {
    (column, row) = locate(frame, landmark.east, landmark.north)
    frame.put(column, row, landmark.picture, landmark.style)
  }

  draw_lanes(edit frame, lanes, styles.muted)
  if game.offer?.verdict is some(:reachable(route)) {
    draw_lanes(edit frame, lanes_flown(season.at, route), styles.good)
  } else {
    draw_lanes(edit frame, lanes_flown(season.at, game.route()), styles.key)
  }

  for strip in Strip.all {
    (column, row) = cell_of(frame, strip)
    is_offered = game.offer?.load.to == strip
    marker = if is_offered { "({strip.initial()})" } else { " {strip.initial()} " }
    frame.put(column - 1, row, marker, Style { ..panels.strip_style(season, strip), bold: true })
    if season.fuel.stored_at(strip) > 0 {
      frame.put(column + 2, row, panels.cans_mark, styles.fuel)
    }
  }
}

fn locate(frame: Frame, east: Int, north: Int) -> Cell {
  (1 + east * (frame.columns - 3) / 100, panels.row_for(north, frame.rows))
}

fn cell_of(frame: Frame, strip: Strip) -> Cell { locate(frame, strip.east, Int(strip)) }

// A braille character has a bit for each of its dots, which are four high and two wide.
const dot_bits: [[u32; 2]; 4] = [[0x01, 0x08], [0x02, 0x10], [0x04, 0x20], [0x40, 0x80]]
const blank_braille: u32 = 0x2800

// The lanes' lengths are shown if the chart has at least this many rows.
const rows_for_miles = 20

fn draw_lanes(edit frame: Frame, shown: [Lane], style: Style) {
  ends = shown.map(lane => (cell_of(frame, lane.south), cell_of(frame, lane.north)))
  var dots = Map<Cell, u32>()
  for (from, to) in ends { add_line(edit dots, from, to) }
  for (column, row), bits in dots {
    frame.put(column, row, "{Char.of(blank_braille | bits) else panic("not braille")}", style)
  }

  if frame.rows < rows_for_miles { return }
  for index, (from, to) in ends {
    frame.put((from.0 + to.0) / 2 - 1, (from.1 + to.1) / 2, "{shown[index].miles}", style)
  }
}

// Joins the middles of two cells with a dotted line.
fn add_line(edit dots: Map<Cell, u32>, from: Cell, to: Cell) {
  (across, down) = (2 * (to.0 - from.0), 4 * (to.1 - from.1))
  length = max(across.abs(), down.abs())
  for dot in 0..length by 2 {
    x = 2 * from.0 + 1 + across * dot / length
    y = 4 * from.1 + 2 + down * dot / length
    dots.get_or_insert((x.floor_div(2), y.floor_div(4)), 0) |= dot_bits[y.floor_mod(4)][x.floor_mod(
      2
    )]
  }
}
