import ./loads { Load }
import ./samples { carrying, fair_season, flour, on_day }
import ./screens { Line, box_column, box_row, expect_texts, line_of }
import ./sessions { Session, down, escape, screen_after, screen_in_season, up, waits }
import ./strips { Strip }

// The list of loads.

test "the manifest lists every load, and the chosen one can be left behind" {
  offers = [10, 20, 40, 80].map(weight => flour(weight, :dogleg, due: 3))
  expect screen_after("yyyy", offers).contains("and 2 more")
  expect screen_after("yyyyl", offers).contains("80 Sacks of flour")
  after = screen_after("yyyyl{down}x", offers)
  expect after.contains("freight 130") and after.contains("Broken 1")
  expect screen_after("lx").contains("There are none.")
}

test "the mark for a load that's left out fits a manifest that's long enough to scroll" {
  load = Load { ..flour(60, :last_lantern, due: 12), pay: 12_345 }
  screen = screen_after("l", [], carrying(fair_season(), List.filled(14, load)))
  expect screen.count("$12,345  left out") == 12
}

// The cans box.

test "the cans box lists the bush from the north down, and a letter or an arrow selects a strip" {
  screen = screen_in_season(5, "c")
  letters = screen.lines().filter_map(line => line.cut_text("│ ").1?.first_bytes(1))
  expect letters.join("").contains("lkjihgfedb") and screen.contains("escape close")
  (selecting, strip) = each(
    ("", Strip.last_lantern),
    (down + down, Strip.jawbone),
    ("f" + up, Strip.grubstake),
    ("B" + down, Strip.brant_spit),
    ("eac", Strip.eider_lake),
  )
  changed = screen_in_season(5, "c{selecting}+")
  expect box_column(changed, :stock) == [(strip, 100)]
}

test "a stock stops at 0 and 2,000, and takes no time or fuel" {
  expect box_row(screen_in_season(5, "cf--+"), :fiddler_bar) == [0, 100, 0]
  expect box_row(screen_in_season(5, "cf{"+".repeat(22)}-"), :fiddler_bar) == [0, 1900, 0]
  closed = screen_in_season(5, "cf=={escape}")
  expect closed.lines()[..Line.notice.row] == screen_in_season(5, "").lines()[..Line.notice.row]
  expect box_row(screen_in_season(5, "cf=={escape}wwc"), :fiddler_bar) == [0, 200, 0]
}

test "the cans box's figures follow a stock at once" {
  screen = screen_in_season(5, "cf\rcf++")
  expect box_row(screen, :fiddler_bar) == [0, 200, 200] and screen.contains("spend $600 ")
}

test "x closes the cans box, whether or not there's a run" {
  expect line_of(screen_in_season(5, "cf\rcx"), :route) == "Route none"
  expect screen_in_season(5, "cx").contains("There's no run to call off.")
}

// The help, and quitting.

test "the help fits the screen, and so do the keys below it" {
  expect screen_after("?").contains("radio for costly fuel") and not screen_after("?").contains("…")
  expect screen_after("?\r").contains("? help  q quit")
  expect screen_after("?").contains("Press c") and screen_after("?").contains("order a run")
  expect_texts(screen_after("?"), ["day 41", "clears the stocks.", "one broken."])
  expect screen_after("?").contains("enter play")
  expect line_of(screen_after(""), :key_hints)
    == "+/- fuel f fill e empty  1-4 fly w wait  l loads c cans r radio  ? help  q quit"
}

test "quitting can be called off" {
  key = each("q", escape)
  var session = Session(App(1))
  _ = session.press("\rq{key}")
  expect session.terminal.has_quit() == (key == "q")
}

// The season's end.

test "the season ends with its score, and another can be played" {
  offers = [flour(200, :dogleg, due: 3)]
  keys = "y\r\r" + waits(58)
  summary = screen_after(keys, offers).words().list().join(" ")
  for line in ["Earnings 500", "Costs -200", "1 promise kept 100", "Score 400", "a cheechako"] {
    expect summary.contains(line)
  }

  expect screen_after(keys + "p", offers).contains("Day 1/60")
  expect screen_after(keys + "p?", offers).contains("season 2")
}

test "a season that ends in the bush accounts for its fee, its promises and its fuel" {
  var season = carrying(fair_season(), [flour(100, :eider_lake, due: 9)])
  season.set_fuel(300)
  season.fly(:dogleg)
  season.set_fuel(50)
  while not season.is_over() { season.wait() }

  summary = screen_after("", [], season).words().list().join(" ")
  for line in [
    "Winter caught you at Dogleg.",
    "Costs -1,300",
    "1 promise broken -300",
    "Score -1,600",
  ] {
    expect summary.contains(line)
  }

  expect summary.contains("Of 300 lb of fuel, you burned 100, left 150")
  expect summary.contains("have 50 aboard.")
}

test "the season's score decides what they call the pilot" {
  (score, name) = each(
    (3_999, "a cheechako"),
    (4_000, "a steady hand"),
    (7_999, "a steady hand"),
    (8_000, "a real bush pilot"),
    (11_999, "a real bush pilot"),
    (12_000, "a sourdough"),
    (19_999, "a sourdough"),
    (20_000, "a legend of the north"),
  )

  // The fuel costs $120, and the promise counts for 100.
  var season =
    carrying(fair_season(), [Load { ..flour(10, :cinder_town, due: 1), pay: score + 20 }])
  season.set_fuel(120)
  season.fly(:cinder_town)
  expect season.score() == score
  expect screen_after("", [], on_day(61, season)).contains("They call you {name}.")
}
