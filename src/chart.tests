import ./samples { flour, stocked_season }

fn chart_text(columns: Int, rows: Int) -> Text {
  var frame = Frame.new((columns, rows))
  draw(edit frame, Game.from(1, stocked_season(), [flour(240, :kettle_ridge, due: 9)]))
  frame.text()
}

test "the chart has every strip, the offer's destination and the cans" {
  text = chart_text(38, 12)
  expect Strip.all.all(strip => text.contains(strip.initial()))
  expect text.contains("(K)") and text.contains("F ▮") and text.count("▮") == 1
}

expect chart_text(70, 23).contains("150") and not chart_text(38, 12).contains("150")

test "a chart of any size can be drawn" (columns: u8, rows: u8) {
  expect chart_text(columns, rows).lines().size <= rows
}
