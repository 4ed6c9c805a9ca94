// Reads things off the text of a screen that's 24 rows high.
import ./strips { Strip, bush }

pub const winter_news = "Winter clears the stocks."

pub table Line | row: Size {
  header       | 0
  first_strip  | 2
  headings     | 14
  first_load   | 17
  offer_route  | 18
  detour       | 19
  route        | 20
  step         | 21
  notice       | 22
  key_hints    | 23
}

pub fn line_of(screen: Str, line: Line) -> Text { screen.lines()[line.row] }

// An offer's route, and then what it adds to the route in hand.
pub fn offer_lines(screen: Str) -> List<Text> {
  [line_of(screen, :offer_route), line_of(screen, :detour)]
}

// The legend always has one mark for cans, and the chart has one for each strip with any.
pub fn shows_no_cans(screen: Str) -> Bool { screen.count("▮") == 1 }

// The columns of the cans box, from left to right.
pub type BoxColumn = cans | stock | cans_at_end

// A strip's figure in each column of the cans box.
pub fn box_row(screen: Str, strip: Strip) -> List<Int> {
  label = "│ {strip.initial().lower_ascii()} {strip.title}"
  row = screen.cut_text(label).1 else panic("{strip.title} isn't in the box")
  row.cut_text("│").0.words().filter_map(word => word.to_int())
}

// The figures in one column of the cans box that aren't 0, from the north down.
pub fn box_column(screen: Str, column: BoxColumn) -> List<(Strip, Int)> {
  bush
    .map(strip => (strip, box_row(screen, strip)[Int(column)]))
    .filter(((_, pounds)) => pounds != 0)
}

pub fn expect_texts(screen: Str, texts: [Str]) {
  for text in texts { expect screen.contains(text) }
}
