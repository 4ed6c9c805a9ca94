// Plays whole journeys by their keys, mostly from the first day of a seed.
import ./samples { carrying, flour, stormy_season }
import ./screens { box_row, expect_texts, line_of, offer_lines, shows_no_cans }
import ./sessions { box_after, down, escape, screen_after, screen_in_season }

// The strips that the plane is at, from now until it has taken this many steps of its route.
fn way_flown(seed: Int, keys: Str, steps: Size) -> Text {
  List
    .filled_by(steps + 1, taken => {
      title =
        screen_in_season(seed, keys + "\r".repeat(taken)).cut_text("> ").1 else panic("no plane")
      "{title.first_bytes(1)}"
    })
    .join("")
}

// The README's example.

test "the README's first trip delivers the winter stores, and lays cans with the spare lift" {
  expect_texts(screen_in_season(16, ""), [
    "Winter stores, 360 lb",
    "To Fiddler Bar by day 6: $500",
    "Reachable",
  ])
  expect line_of(screen_in_season(16, "y"), :route) == "Route A›D›F›D›A"

  stocked = "ycf++"
  expect box_row(screen_in_season(16, stocked), :fiddler_bar) == [0, 200, 140]
  expect screen_in_season(16, stocked).contains("$540 on fuel")
  expect line_of(screen_in_season(16, "{stocked}{escape}\r\r"), :notice)
    == "Landed at Fiddler Bar. Winter stores delivered on time, for $500."

  home = stocked + escape + "\r".repeat(4)
  expect_texts(screen_in_season(16, home), [
    "Day 5/60",
    "> Anvil Bay",
    "Kept 1  Broken 0  Score 60\n",
  ])
  expect box_after(16, home, :cans) == [(:fiddler_bar, 140)]
}

// Loads that a route leaves out.

test "books that are out of reach don't make the nurse and the ballot box late" {
  expect line_of(screen_in_season(4, "ynnyy\r"), :route) == "Route A›C›G›J›G›C  Leaves out L."
  list = screen_in_season(4, "ynnyy\rl")
  [marked] = list.lines().filter(line => line.contains("left out")) else panic("not just one")
  expect marked.contains("Library books")
}

test "prospectors who are out of reach don't ground the letters" {
  expect line_of(screen_in_season(19, "y\ry\r"), :route) == "Route A›B›A  Leaves out J."
}

test "a load that's left out is still aboard when the route ends" {
  keys = "y\ry\rny\r"
  expect line_of(screen_in_season(19, keys), :route) == "Route A›B›E›B›A  Leaves out J."
  ended = screen_in_season(19, keys + "\r".repeat(4))
  for text in ["Day 5/60", "> Anvil Bay", "Kept 2  Broken 0  Score -5\n", "360 Two prospectors"] {
    expect ended.contains(text)
  }
}

test "a load that's left out crowds out fuel, until it's left behind" {
  expect line_of(screen_in_season(17, "yy\r"), :route) == "Route none  Leaves out H, K."
  lighter = screen_in_season(17, "yy\rl{down}x")
  expect lighter.contains("Musher and dogs left behind.")
  expect line_of(lighter, :route) == "Route A›B›E›H›E›B›A"
}

test "a later route takes up a load that was left out" {
  season = carrying(stormy_season(:cinder_town, 1, 12), [flour(10, :cinder_town, due: 13)])
  expect line_of(screen_after("", [], season), :route) == "Route none  Leaves out C."
  expect line_of(screen_after("w", [], season), :route) == "Route A···········›C"
  expect not screen_after("wl", [], season).contains("left out")
}

test "a new route delivers a late load, even if that costs more than it pays" {
  keys = "yyyy\r"
  expect line_of(screen_in_season(30418, keys), :route) == "Route A›C›G›C  Leaves out H."
  in_town = keys + "\r".repeat(3)
  expect line_of(screen_in_season(30418, in_town), :route)
    == "Route C›A···›B›E›H›E›B›A  A load will be late."
  expect screen_in_season(30418, in_town + "c").contains("$880 on fuel")
  expect line_of(screen_in_season(30418, in_town + "\r".repeat(7)), :notice)
    == "Landed at Hardtack. Love letters delivered late, for $127."
  expect_texts(screen_in_season(30418, in_town + "\r".repeat(10)), [
    "Day 14/60",
    "Kept 3  Broken 1  Score -408\n",
  ])
}

// Stocks and runs.

test "two runs lay a chain, and the second leaves the first one's cans alone" {
  first = "cf+++++\r"
  expect_texts(screen_in_season(5, first), ["Route A›D›F›D›A\n", "Run to F.", "Cans +500."])
  box = screen_in_season(5, first + "c")
  expect box_row(box, :fiddler_bar) == [0, 500, 500] and box.contains("$900")

  home = first + "\r".repeat(4)
  expect_texts(screen_in_season(5, home), ["Day 5/60", "Score -900", "Route none"])
  expect not screen_in_season(5, home).contains("Run to")
  expect box_after(5, home, :cans) == [(:fiddler_bar, 500)]

  second = home + "ci+++++\r"
  expect_texts(screen_in_season(5, second), ["Route A›D›F›I›F›D›A\n", "Cans +260."])
  end = second + "\r".repeat(6)
  expect screen_in_season(5, end).contains("Score -1,800")
  expect box_after(5, end, :cans) == [(:icebox_pass, 260), (:fiddler_bar, 500)]
}

test "stocks send the plane nowhere, but a load's route lays them" {
  stocks = "cf++d++g+{escape}"
  expect line_of(screen_in_season(5, stocks), :route) == "Route none"
  expect line_of(screen_in_season(5, stocks + "nnn"), :offer_route) == "A›D›F›D›A cans +250"
  end = stocks + "nnny" + "\r".repeat(4)
  expect screen_in_season(5, end).contains("Kept 1  Broken 0  Score -145")
  expect box_after(5, end, :cans) == [(:fiddler_bar, 200), (:dogleg, 50)]
}

test "a run that's flown by hand lays nothing, until the route takes off again" {
  landed = screen_in_season(5, "cd\rf3")
  expect_texts(landed, ["> Dogleg       850    -", "fuel 800 ", "Route D›A\n"])
  expect not landed.contains("Run to") and not landed.contains("is off")
  expect screen_in_season(5, "cd\rf3cd\r").contains("No route can make a run to D.")
  stocked = "cd\rf3cd\rcd++{escape}"
  expect screen_in_season(5, stocked).contains("leave 200 lb of fuel here, and fly to Anvil Bay")
  expect_texts(screen_in_season(5, stocked + "\r"), ["> Anvil Bay", "fuel 500 "])
}

test "an offer calls off a run without a question, and a run that can't be made changes nothing" {
  expect_texts(screen_in_season(5, "cl\r"), ["Route A›D›F›I›L›J›G›C\n", "Run to L."])
  expect offer_lines(screen_in_season(5, "cl\rn")) == ["A›B›E›H›E›B›A", "Calls off the run."]
  accepted = screen_in_season(5, "cl\rny")
  expect line_of(accepted, :notice) == "You've given your word. The run to L is off."
  expect not accepted.contains("Are you sure?")

  both = "Route A›B›E›H›E›B›A›D›F›D›A\n"
  expect screen_in_season(5, "cl\rnycf\r").contains(both)
  expect_texts(screen_in_season(5, "cl\rnycf\rck\r"), [
    "No route can make a run to K.",
    "Run to F.",
    both,
  ])
  expect_texts(screen_in_season(5, "cl\rnycf\rck\rcx"), [
    "Route A›B›E›H›E›B›A\n",
    "The run to F is off.",
  ])
}

test "a run brings an offer within reach" {
  expect_texts(screen_in_season(7, "n"), ["District nurse", "To Kettle Ridge", "Out of reach"])
  expect_texts(screen_in_season(7, "ncd\r"), [
    "Route A›D›A\n", "Reachable", "\nA›D›A›D›F›I›K›I›F·›D›A\n",
  ])
  expect screen_in_season(7, "ncd\ryc").contains("$1,060 on fuel")
  end = "ncd\ry" + "\r".repeat(11)
  expect_texts(screen_in_season(7, end), ["Day 12/60", "Kept 1  Broken 0  Score 2,150"])
  expect shows_no_cans(screen_in_season(7, end))
}

test "a stock's fuel stays aboard on the way out, where it brings an offer within reach" {
  keys = "nnyycd+{escape}\r"
  expect line_of(screen_in_season(5131, keys), :step).starts_with("Enter fly to Fiddler Bar ")
  offered = screen_in_season(5131, keys + "\r")
  expect_texts(offered, ["To Grubstake", "Reachable", "\nF›G›C›G›J›G›C cans -100\n"])
  expect line_of(screen_in_season(5131, keys + "\r\r"), :step)
    .starts_with("Enter leave 100 lb of fuel here, and fly to Cinder Town ")
}

test "a stock that's carried on is left on the way back" {
  keys = "fycd++++{escape}\r\r"
  expect_texts(screen_in_season(1135, keys), [
    "fuel 580 ",
    "To Icebox Pass",
    "Reachable",
    "\nF›I›F›D›A cans -240\n",
  ])
  expect box_after(1135, keys + "\r\r", :cans) == [(:dogleg, 380)]
}

test "fuel for a stock waits at a strip on the way, and none stays there" {
  keys = "cf+++++{escape}ynyny"
  expect_texts(screen_in_season(112, keys), ["Route A›D›A›D›F›D›A\n", "Cans +310."])
  expect screen_in_season(112, keys + "c").contains("$910 on fuel")
  expect line_of(screen_in_season(112, keys + "\r"), :step)
    .starts_with("Enter leave 150 lb of fuel here, and fly to Anvil Bay")
  end = keys + "\r".repeat(6)
  expect_texts(screen_in_season(112, end), ["Day 7/60", "Score 175\n"])
  expect box_after(112, end, :cans) == [(:fiddler_bar, 310)]
}

// A route keeps to its figures and its stops.

test "with no stocks, a route takes just the cans that it said" {
  offered = "f34e\r\rnn"
  expect line_of(screen_in_season(10, offered), :offer_route) == "A›D›F›I›L›I›F›D›A cans -170"
  expect screen_in_season(10, offered + "y").contains("Cans -170.")
  end = offered + "y" + "\r".repeat(8)
  expect screen_in_season(10, end).contains("Score 1,270")
  expect box_after(10, end, :cans) == [(:fiddler_bar, 330)]
}

test "with no stocks, a route spends just what the box showed" {
  expect line_of(screen_in_season(76, "nynny"), :route) == "Route A›B›D›A›D›F›I›K›H›E›B›A"
  expect screen_in_season(76, "nynnyc").contains("$1,170 on fuel")
  end = screen_in_season(76, "nynny" + "\r".repeat(11))
  expect end.contains("Kept 2  Broken 0  Score 940") and shows_no_cans(end)
}

test "Enter doesn't turn back for more fuel, to save a day" {
  accepted = "f34e\r\rny"
  expect line_of(screen_in_season(817, accepted), :route) == "Route A›C›G·›F··›I›L›J›G›C"
  expect screen_in_season(817, accepted + "c").contains("$730 on fuel")

  at_grubstake = accepted + "\r\r"
  for keys in ["", "n", "-", "+", "cb+{escape}", "n-+cb+{escape}"] {
    expect line_of(screen_in_season(817, at_grubstake + keys), :route) == "Route G·›F··›I›L›J›G›C"
  }

  end = at_grubstake + "\r".repeat(9)
  expect_texts(screen_in_season(817, end), ["> Cinder Town", "Day 16/60", "Kept 1 ", "Score 1,030"])
  expect box_after(817, end, :cans) == [(:fiddler_bar, 170)]
}

test "Enter doesn't ferry the pilot's cans to another strip" {
  keys = "f34e\r\ryny"
  expect_texts(screen_in_season(200, keys), ["Route A›C›G›F··›I›L›J›G›C\n", "Cans -320."])
  expect way_flown(200, keys, 10) == "ACGFFFILJGC"
  end = keys + "\r".repeat(10)
  expect_texts(screen_in_season(200, end), ["Day 15/60", "Kept 2 ", "Score 865"])
  expect box_after(200, end, :cans) == [(:fiddler_bar, 180)]
}

test "a stock doesn't turn the route back, but one more promise does" {
  keys = "f34e\r\rnyyy\rcb+++++{escape}\r\r"
  expect line_of(screen_in_season(2165, keys), :route) == "Route E›F›D›A  Leaves out K."
  landed = screen_in_season(2165, keys + "\r")
  expect line_of(landed, :notice).contains("delivered on time")
  expect line_of(landed, :route) == "Route F›D›A›D›F›I›K··›I›F›D›A"
  end = keys + "\r".repeat(13)
  expect_texts(screen_in_season(2165, end), ["Day 20/60", "Kept 3  Broken 0  Score -255"])
  expect box_after(2165, end, :cans) == [(:fiddler_bar, 370), (:brant_spit, 60)]
}

test "a stock doesn't send the route off to burn the cans at another strip" {
  keys = "f34e\r\rnyy\rcd++{escape}\r"
  expect line_of(screen_in_season(133, keys), :route) == "Route D›A  Leaves out J."
  expect_texts(screen_in_season(133, keys + "\r"), ["Day 7/60", "Score -825"])
  expect box_after(133, keys + "\r", :cans) == [(:fiddler_bar, 500), (:dogleg, 120)]
}

test "Enter doesn't call off a run to deliver a late load" {
  keys = "y\rnnnnnwnnnncj\r\r\r"
  screen = screen_in_season(30189, keys)
  expect_texts(screen, ["> Grubstake", "Run to J."])
  expect line_of(screen, :route) == "Route G›J›G›C  Leaves out K."
  expect_texts(screen_in_season(30189, keys + "\r\r\r"), [
    "> Cinder Town", "Day 7/60", "Score -720",
  ])
}

// Routes in hand that double back.

test "after a load is left behind, a route that doubles back buys at the cheaper pump" {
  screen = screen_in_season(364, "nyylx")
  expect line_of(screen, :route) == "Route A›C›G›C›G›J›G›C"
  expect line_of(screen, :step).starts_with("Enter load 730 lb ")
  expect screen_in_season(364, "nyylxc").contains("$1,310 on fuel")
}

test "a route that doubles back flies with the fuel that the pilot has just bought" {
  expect line_of(screen_in_season(522, "yynnlxf"), :step) == "Enter fly to Cinder Town"
  expect screen_in_season(522, "yynnlxfc").contains("$660 on fuel")
}

test "a route that doubles back doesn't unload in town, and then take cans from the bush" {
  keys = "f34e\r\rcd\rcg\ryce\rycxynlxyn\rnnnlxf"
  expect line_of(screen_in_season(375, keys), :route) == "Route C›G›F›G›J›G›C"
  expect line_of(screen_in_season(375, keys), :step).ends_with("Cans -280.")
  expect box_after(375, keys + "\r".repeat(6), :cans).has((:fiddler_bar, 220))
}

test "after a radio call, a route that doubles back has the same stops, and uses the new cans" {
  keys = "cg\rycx"
  expect line_of(screen_in_season(21, keys), :route) == "Route A›C›G›C›G›J·›G›C"
  expect screen_in_season(21, keys + "c").contains("$1,360 on fuel")
  expect screen_in_season(21, keys + "r\r").contains("Are you sure?")
  after = screen_in_season(21, keys + "r\r\r")
  expect after.contains("Day 3/60")
  expect line_of(after, :route) == "Route A›C›G›C›G›J·›G›C  A load will be late."
  expect line_of(after, :step).starts_with("Enter load 680 lb of fuel for $530,")
  expect screen_in_season(21, keys + "r\r\rc").contains("$1,210 on fuel")
}

test "an offer is out of reach, though a route in hand that doubles back would deliver it" {
  keys = "cg\rycx"
  expect_texts(screen_in_season(21, keys), [
    "Fresh eggs",
    "To Cinder Town",
    "Out of reach",
    "It needs more fuel: 70 at G.",
  ])
  accepted = keys + "y\r"
  expect line_of(screen_in_season(21, accepted), :route) == "Route A›C›G›C›G›J·›G›C"
  expect screen_in_season(21, accepted + "c").contains("$1,430 on fuel")
  expect_texts(screen_in_season(21, accepted + "\r".repeat(8)), [
    "Day 9/60",
    "Kept 2  Broken 0  Score -390\n",
  ])
}
