import ./samples { carrying, fair_season, flour, offer_with_shortcut, stormy_season }
import ./screens { Line, line_of, offer_lines }
import ./sessions { screen_after, screen_in_season }

// The table of strips.

test "five figures of cans don't run into the strip's limit" {
  expect screen_after("f3e\r".repeat(15)).contains("3 Dogleg       850  10k    100 ")
}

test "the forecast shows a storm coming, and the storm stops a flight" {
  season = stormy_season(:dogleg, 2, 2)
  expect screen_after("", [], season).contains("3 Dogleg       850    -    100 ·##·········")
  expect screen_after("fw3", [], season).contains("Dogleg is closed today.")
  expect screen_after("", [flour(10, :fiddler_bar, due: 2)], season).contains("Weather closes")
}

// The offer.

test "an offer is shown with its route, or with what it lacks" {
  offers = [flour(200, :fiddler_bar, due: 3), flour(240, :kettle_ridge, due: 9)]
  first = screen_after("", offers)
  expect first.contains("Groceries: Sacks of flour, 200 lb")
  expect first.contains("To Fiddler Bar by day 3: $500")
  expect first.contains("Reachable") and first.contains("A›D›F›D›A")
  expect first.contains("Adds 4 days and 400 lb of fuel.")

  second = screen_after("n", offers)
  expect second.contains("Out of reach") and not second.contains("Reachable")
  expect second.contains("It needs more fuel: 100 at D")
}

test "an offer that's too heavy is out of reach, and says why" {
  expect screen_after("", [flour(600, :kettle_ridge, due: 9)]).contains("on the way is too short.")
  screen = screen_after("y", [flour(910, :dogleg, due: 9)])
  expect screen.contains("Out of reach") and screen.contains("even with empty tanks.")
  expect screen.contains("That's 10 lb over this strip's limit.") and screen.contains("freight 0")
}

test "a shortage at many strips is summed up, so that it fits" {
  expect screen_in_season(3, "r\rr\ryw\rwwy").contains("lb more fuel, at")
}

test "an offer says what it adds to the route" {
  (offer, note) = each(
    (flour(10, :dogleg, due: 9), "It's on your way."),
    (flour(10, :brant_spit, due: 9), "Adds 1 day and 100 lb of fuel."),
  )
  expect screen_after("y", [flour(10, :dogleg, due: 9), offer]).contains(note)

  // This one fills a day that would have been spent waiting.
  offers = [flour(10, :dogleg, due: 9), flour(10, :brant_spit, due: 9)]
  expect screen_after("y", offers, stormy_season(:dogleg, 1, 1)).contains("Adds 0 days and 100 lb")
}

test "an offer that turns a detour into a wait saves fuel" {
  // The plan goes around the storm to Cinder Town, in 5 days and 560 miles. A load for Dogleg has
  // to sit it out, which takes 8 days and 500 miles.
  offers = [flour(10, :fiddler_bar, due: 9), flour(10, :dogleg, due: 9)]
  screen = screen_after("y", offers, stormy_season(:dogleg, 1, 6))
  expect line_of(screen, :detour) == "Adds 3 days, saves 60 lb of fuel."
}

test "an offer whose route is quicker than the plan saves days" {
  (season, offer) = offer_with_shortcut()
  screen = screen_after("", [offer], season)
  expect line_of(screen, :detour) == "Saves 2 days, adds 260 lb of fuel."
}

test "an offer says what it does to the cans" {
  nurse = "cf+++++\rn"
  expect offer_lines(screen_in_season(5, nurse))
    == ["A›B›E›H›E›B›A›D›F›D›A", "Adds 6 days and 640 lb of fuel."]
  expect offer_lines(screen_in_season(5, nurse + "nn"))
    == ["A›D›F›D›A cans -250", "It's on your way."]
  expect screen_in_season(5, nurse + "nny").contains("Cans +250.")
  expect screen_in_season(5, nurse + "nnyc").contains("$650 on fuel")
}

// The plane.

test "the plane's heading and gauge count fuel and freight against this strip's limit" {
  offers = [flour(200, :eider_lake, due: 9)]
  light = screen_after("y++", offers)
  expect light.contains("Plane: 260 of 900 lb")
  expect light.contains(" {"█".repeat(8)}▒▒▒{"·".repeat(25)}▏")
  expect screen_after("yf1", offers).contains("Plane: 810 of 750 lb")
}

test "loads are listed by deadline, with what they'd pay today" {
  loads = [flour(10, :dogleg, due: 9), flour(20, :fiddler_bar, due: 2), flour(30, :dogleg, due: 1)]
  var season = carrying(fair_season(), loads)
  season.wait()
  screen = screen_after("", [], season)
  expect screen.lines()[Line.first_load.row..Line.route.row].map(line => line.trim()) == [
    "30 Sacks of flour   to D late      $250",
    "20 Sacks of flour   to F day 2     $500",
    "10 Sacks of flour   to D day 9     $500",
  ]
  expect line_of(screen, :route).ends_with("A load will be late.")
}

// The route.

test "a route shows each day of waiting, where it falls" {
  (offers, season) = ([flour(200, :brant_spit, due: 4)], stormy_season(:brant_spit, 1, 2))
  expect screen_after("", offers, season).contains("\nA··›B›A\nAdds 4 days and 180 lb of fuel.")
  expect screen_after("y", offers, season).contains("Route A··›B›A\nEnter wait a day")
  expect screen_after("y\r", offers, season).contains("Route A·›B›A\n")
  expect screen_after("y", offers, stormy_season(:brant_spit, 2, 3)).contains("Route A›B···›A\n")
}

test "the route says how many loads will be late" {
  loads = [flour(10, :fiddler_bar, due: 1), flour(10, :eider_lake, due: 1)]
  expect screen_after("", [], carrying(fair_season(), loads)).contains("2 loads will be late.")
}

test "a route that has done what it can still says what it leaves out" {
  start = screen_in_season(4, "ynnny\r")
  expect line_of(start, :route) == "Route A›C  Leaves out L."
  expect start.contains("Enter load 120 lb of fuel for $120,")

  landed = screen_in_season(4, "ynnny\r\r")
  expect landed.contains("Day 2/60") and landed.contains("Kept 1  Broken 0  Score 220")
  expect line_of(landed, :route) == "Route none  Leaves out L."
}

test "a route of twelve days has room to say what's late and what's left out" {
  expect line_of(screen_in_season(10, "y\ry\ry\r"), :route)
    == "Route A›B›E›B›A›D›F›I›K›H›E›B›A  A load will be late. Leaves out L."
}

test "up to four strips that are left out are named, once each, and more are counted" {
  strips: List<Strip> = [:last_lantern, :hardtack, :last_lantern, :jawbone, :icebox_pass]
  four = carrying(fair_season(), strips.map(to => flour(170, to, due: 9)))
  expect line_of(screen_after("", [], four), :route) == "Route none  Leaves out H, I, J, L."
  five = carrying(four, [flour(10, :dogleg, due: 9)])
  expect line_of(screen_after("", [], five), :route) == "Route none  Leaves out 5 strips."
}
