import ./samples { flour, stocked_season }

fn chart_text(columns: Int, rows: Int) -> Text {
  var frame = Frame.new((columns, rows))
  draw(edit frame, Game.from(1, stocked_season(), [flour(240, :kettle_ridge, due: 9)]))
  frame.text()
}

test "the chart has every strip, the offer's destination and the cans" {
  text = chart_text(38, 12)
  expect Strip.all.all(strip => text.contains(strip.initial()))
  expect text.contains("(K)") and text.contains("F ▮") and text.count("▮") == 1
}

expect chart_text(70, 23).contains("150") and not chart_text(38, 12).contains("150")

test "a chart of any size can be drawn" (columns: u8, rows: u8) {
  expect chart_text(columns, rows).lines().size <= rows
}

// The lengths of the lanes that are drawn in `style`, from north to south.
fn lengths_in(game: Game, style: Style) -> List<Int> {
  var frame = Frame.new((70, 23))
  draw(edit frame, game)
  var digits = ""
  for run in frame.runs().flat_map(row => row).filter(run => run.style == style) {
    for char in run.text.chars {
      digits.push_char(if char.is_digit() { char } else { ' ' })
    }

    digits.add(" ")
  }

  digits.words().filter_map(word => word.to_int())
}

test "the chart picks out each lane of an offer's route, and then of the plan" {
  var game = Game.from(1, stocked_season(), [flour(240, :kettle_ridge, due: 9)])
  expect lengths_in(game, styles.good) == [110, 120, 100, 100]
  game.act(:accept)
  expect lengths_in(game, styles.key) == [110, 120, 100, 100]
}
