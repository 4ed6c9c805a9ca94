// What the pilot sees when winter clears the stocks on day 41.
import ./app { App }
import ./game { Game }
import ./loads { Load }
import ./samples { busy_game, carrying, flour, on_day, stormy_season }
import ./screen_audit { check_app }
import ./screens { Line, box_row, expect_texts, line_of, shows_no_cans, winter_news }
import ./sessions {
  Session, after_each_key, box_after, escape, screen_after, screen_in_season, waits,
}
import ./strips { Strip }

// The lines on day 41, after Enter lands a load at Cinder Town with the `others` still aboard.
fn lines_after_delivery(stock: Str, others: [Load], columns: Size = 80) -> List<Text> {
  load = Load { ..flour(10, :cinder_town, due: 40), cargo: :coffee, pay: 12_345 }
  season = carrying(on_day(40, stormy_season(:last_lantern, 40, 20)), [load] + others)
  var session = Session(App { game: Game.from(1, season, []) }, columns)
  session.press("cl{stock}f\r\r").lines().map(line => "{line}")
}

fn check_keys_on_day_40(seed: Int) {
  game = busy_game(seed, day: 40)
  expect game.season.day == 40
  var results = after_each_key(App { game }) + after_each_key(App { game, dialog: :radio })
  for edit app in results {
    if app.dialog is some(:warning(_, _)) { app.go_ahead() }
    var session = Session(app)
    screen = session.screen()
    check_app(screen, session.app)
    is_due = game.orders.has_stocks() and app.game.season.day > 40
    expect screen.count(winter_news) == if is_due { 1 } else { 0 }
  }
}

// What's cleared, and when.

test "winter clears the stocks on day 41, and one that's set again is laid" {
  eve = "cf+++++i+++{escape}" + waits(39)
  expect screen_in_season(5, eve).contains("Day 40/60")
  expect box_after(5, eve, :stock) == [(:icebox_pass, 300), (:fiddler_bar, 500)]
  expect line_of(screen_in_season(5, eve + "w"), :notice) == "A day goes by. {winter_news}"
  expect box_after(5, eve + "w", :stock) == []

  again = eve + "wcf+++\r"
  expect_texts(screen_in_season(5, again), ["Route A›D›F›D›A\n", "Cans +300."])
  expect screen_in_season(5, again + "c").contains("$700 on fuel")

  home = again + "\r".repeat(4)
  screen = screen_in_season(5, home)
  expect_texts(screen, ["Day 45/60", "Score -700"])
  expect line_of(screen, :notice) == "Landed at Anvil Bay." and not screen.contains(winter_news)
  expect box_after(5, home, :cans) == [(:fiddler_bar, 300)]
  expect box_after(5, home, :stock) == [(:fiddler_bar, 300)]
}

test "clearing the stocks leaves the cans where they are" {
  keys = "cf+++++\r" + "\r".repeat(4) + waits(36)
  expect_texts(screen_in_season(5, keys), ["Day 41/60", winter_news, "Score -900"])
  expect box_after(5, keys, :cans) == [(:fiddler_bar, 500)]
  run = screen_in_season(5, keys + "cf\r")
  expect line_of(run, :route) == "Route A›D›F›D›A" and not line_of(run, :step).contains("Cans")
  box = screen_in_season(5, keys + "cf\rc")
  expect box_row(box, :fiddler_bar) == [500, 0, 500] and box.contains("$400 on fuel")
}

test "with no stocks, winter says nothing, and doesn't clear one that's set later" {
  later = waits(40) + "cf++{escape}w"
  (keys, day) = each((waits(40), 41), (later, 42))
  screen = screen_in_season(5, keys)
  expect screen.contains("Day {day}/60") and not screen.contains(winter_news)
  expect line_of(screen, :notice) == "A day goes by."
  expect box_after(5, later, :stock) == [(:fiddler_bar, 200)]
}

test "if a radio call skips day 41, the stocks are cleared on day 42" {
  keys = "cf+++++{escape}" + waits(39) + "r\r"
  screen = screen_in_season(5, keys)
  expect_texts(screen, ["Day 42/60", "Score -750", "> Anvil Bay    900  150"])
  expect line_of(screen, :notice) == "A passing Cub drops 150 lb of fuel in cans. {winter_news}"
  expect box_after(5, keys, :stock) == []
}

test "the next season's stocks are cleared on its own day 41" {
  keys = "cf+{escape}" + waits(60) + "pcf+{escape}" + waits(40)
  expect screen_in_season(5, keys).contains(winter_news) and box_after(5, keys, :stock) == []
}

test "winter doesn't clear the fuel that a route has left for its own use" {
  keys = waits(37) + "yynnyn\r\r\r"
  expect_texts(screen_in_season(43, keys), ["Day 41/60", "> Eider Lake"])
  expect box_after(43, keys, :cans) == [(:brant_spit, 60)]
  expect line_of(screen_in_season(43, keys + "1"), :step)
    .starts_with("Enter load 60 lb from the cans here, and fly to Anvil Bay")
  expect screen_in_season(43, keys + "1c").contains("$330 on fuel")
  end = screen_in_season(43, keys + "1" + "\r".repeat(4))
  expect_texts(end, ["Day 46/60", "Score 260\n"])
  expect shows_no_cans(end)
}

// The route in hand.

test "a run outlasts its stock, and buys only the fuel that it burns" {
  screen = screen_in_season(5, waits(39) + "cf+++++\rw")
  expect_texts(screen, ["Day 41/60", winter_news, "Run to F.", "Route A›D›F›D›A\n"])
  expect line_of(screen, :step) == "Enter load 400 lb of fuel for $400, and fly to Dogleg"
}

test "fuel that's flown into day 41 by hand isn't left for a cleared stock" {
  keys = "cd++{escape}" + waits(39) + "f3"
  screen = screen_in_season(7, keys)
  expect screen.contains("Day 41/60")
  expect line_of(screen, :route) == "Route D›C"
  expect line_of(screen, :step) == "Enter fly to Cinder Town"
  expect line_of(screen, :notice) == "Landed at Dogleg. {winter_news}"
  landed = screen_in_season(7, keys + "\r")
  expect landed.contains("fuel 700 ") and shows_no_cans(landed)
}

test "Enter ends day 40 without a question, and the route keeps to the box's figures" {
  keys = waits(39) + "cf+++++\r"
  box = screen_in_season(5, keys + "c")
  expect box_row(box, :fiddler_bar) == [0, 500, 500] and box.contains("$900 on fuel")
  expect_texts(screen_in_season(5, keys + "\r"), ["Day 41/60", winter_news, "Cans +500."])
  expect box_row(screen_in_season(5, keys + "\rc"), :fiddler_bar) == [0, 0, 500]
  end = keys + "\r".repeat(6)
  expect_texts(screen_in_season(5, end), ["Score -900", "Route none"])
  expect box_after(5, end, :cans) == [(:fiddler_bar, 500)]
}

test "accepting a load on day 41 drops the fuel for a cleared stock" {
  keys = waits(39) + "cf+\r\rn"
  before = screen_in_season(5, keys)
  expect_texts(before, ["Day 41/60", "Enter load 500 lb ", "Cans +100.", "Winter stores"])
  after = screen_in_season(5, keys + "y\r")
  expect line_of(after, :route) == "Route A›D›F›D›A  Leaves out K."
  expect line_of(after, :step) == "Enter load 400 lb of fuel for $400, and fly to Dogleg"
}

test "leaving a load behind on day 41 drops the fuel for a cleared stock" {
  keys = waits(39) + "ny\rcf+\r\r"
  expect_texts(screen_in_season(5, keys), ["Day 41/60", "Enter load 500 lb ", "Cans +100."])
  after = screen_in_season(5, keys + "lx")
  expect line_of(after, :route) == "Route A›D›F›D›A"
  expect line_of(after, :step) == "Enter load 400 lb of fuel for $400, and fly to Dogleg"
  end = screen_in_season(5, keys + "lx" + "\r".repeat(4))
  expect_texts(end, ["Day 45/60", "Score -700\n"])
  expect shows_no_cans(end)
}

// Where the news goes.

test "winter's news lasts as long as the day's report, and isn't given for the pilot's own doing" {
  morning = "cf+{escape}" + waits(40)
  expect screen_in_season(5, morning + "c{escape}l{escape}?\r").contains(winter_news)
  expect not screen_in_season(5, morning + each("n", "e", "+", "w")).contains(winter_news)
  expect not screen_in_season(5, morning + "cf+-{escape}").contains(winter_news)
}

test "after a long report, winter's news ends the route's line, unless the terminal is wider" {
  var expected = lines_after_delivery("", [])
  report = "Landed at Cinder Town. Coffee and sugar delivered on time, for $12,345."
  expect expected[Line.notice.row] == report and expected[Line.headings.row].ends_with("Run to F.")
  expected[Line.route.row] = expected[Line.route.row].pad_end(55) + winter_news
  expect lines_after_delivery("+", []) == expected
  expect lines_after_delivery("+", [], columns: 96)[Line.notice.row] == report
  expect lines_after_delivery("+", [], columns: 97)[Line.notice.row] == "{report} {winter_news}"
}

test "if the route's line is full too, the chart makes room for winter's news" {
  others = [flour(10, :icebox_pass, due: 41), flour(10, :last_lantern, due: 50)]
  (quiet, told) = (lines_after_delivery("", others), lines_after_delivery("+", others))
  expect quiet[Line.route.row].ends_with("A load will be late. Leaves out L.")

  (top, bottom, chart_columns) = (Line.first_strip.row, Line.headings.row, 36)
  expect told[top].starts_with(winter_news)
  expect told[..top] == quiet[..top] and told[bottom..] == quiet[bottom..]
  for row in top..bottom {
    expect told[row].char_list()[chart_columns..] == quiet[row].char_list()[chart_columns..]
  }

  marks = told[top + 1..bottom].flat_map(line => copy line.char_list()[..chart_columns])
  expect Strip.all.all(strip => marks.has(Char(strip.initial()[0])))

  // The route's line was just one column short.
  expect lines_after_delivery("+", others, columns: 81)[Line.route.row]
    == "{quiet[Line.route.row]} {winter_news}"
}

test "there's room for winter's news on the day that the weather calls off a run" {
  season = on_day(40, stormy_season(:dogleg, 42, 18))
  expect line_of(screen_after("cd+\rw", [], season), :notice)
    == "A day goes by. The run to D is off. {winter_news}"
  radioed = screen_after("cd+\rr\r", [], season)
  expect line_of(radioed, :notice)
    == "A passing Cub drops 150 lb of fuel in cans. The run to D is off."
  expect line_of(radioed, :route) == "Route none".pad_end(55) + winter_news
}

test "whichever key ends day 40, winter's news shows once, and the screen is true" (seed: Int) {
  set_time_limit(120s)
  check_keys_on_day_40(seed)
}

test "winter's news can share its line with a strip that's left out" {
  check_keys_on_day_40(17_179_869_188)
}
