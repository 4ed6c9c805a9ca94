# Reviews

## 2027-01-08, at f262568
I played the built game at 80 by 24, and had throwaway pilots play about 2,000 seasons, whole or in
part. From each position they played on with and without a stock or a run, and some also took the
route's step by hand. I also tried ending day 40 by Enter, a wait, a flight and the radio, the largest
seed, and hoarding a load for every strip, where no key took over 0.15 s. Nothing panicked, no text was
cut off, and every reachable offer gave the stops and cans that it had shown.

Each input starts on day 1, with the rules closed, and was seen in the built game.

### Bugs
1. **A stock changes where Enter flies, and that can cost a promise, or cans at another strip.** The
   ticket for stocks, NOTES.md and README.md say that a stock never changes the stops. Rule 9 says that
   it costs no cans elsewhere, and rule 10 that it costs no promise. Both inputs have a load left out.
   - Seed 2165, `f 3 4 e Enter Enter n y y y Enter`, then `c b + + + + + Escape`, then 15 Enters.
     Right: 3 kept and none broken, as without the `c` keys, where the score is -195. Seen: on day 7
     the route turns back at E, without a question, and the parcel for F lands late. It ends with
     2 kept, 1 broken and -698.
   - Seed 133, `f 3 4 e Enter Enter n y y Enter`, then `c d + + Escape`, then 13 Enters. Right: A›D›A,
     with the 500 lb still at F, as the box showed and as without the stock. Seen: at D the route
     becomes D›F›G›C›D›F›G··›J›G·›C, and burns all 500 lb. It keeps no more promises.
2. **A stock puts an offer out of reach.** Seed 5131, `n n y y`, then `c d + Escape`, then `Enter Enter`.
   Right, by rule 10: the parcel for Grubstake is reachable, as it is without the stock, on the same
   day, at the same strip, and with the same route and score. Seen: "Out of reach". The route left
   100 lb at D on the way out, though it comes back through D. Seed 1135, `f y c d + + + + Escape Enter
   Enter`, does the same to the books for Icebox Pass. Neither needs a load that's out of reach.
3. **Taking the route's own step by hand loses a route that doubles back.** Seed 1, `w` 5 times, and
   `c g Enter y c x`: the route is A·›C›G›C›G›J›G·›C, and its next step is to wait. Press `w`. Right: the
   route goes on, as it does after Enter, since NOTES.md says that it's "still kept while there's fuel
   for its stops". Seen: a false warning that no route keeps every promise, and after going ahead,
   "Route none  Leaves out J." Seed 21, `c g Enter y c x f 2`, does the same for a flight.

### Known gaps, for the owner to decide
- **Should a route go on buying for cleared stocks when Enter ends day 40?** This is the open question
  in NOTES.md, and the ticket says no. Seed 5, `w` 39 times, and `c f + + + + + Enter Enter`: that step
  was only a wait, and nothing has been bought. Yet above "Winter clears the stocks." the next step
  loads $900 of fuel, and 500 lb end up at F. After `w` in its place, it loads $400. For a simple
  hauler with five stocks of 500, it changed 16 seasons of 300, and left up to 280 lb more in cans.
- **Should Enter ask before it trades one promise for another?** In bug 1's first input, the parcel is
  on time on day 6, and late on day 7, to keep the ballot box's promise. The only sign is "A load will
  be late." on the route's line.
- **Should rule 10 cover the promises that a later route would keep?** Seed 123, `f y n n n y Enter`, and
  Enter to the end keeps 2, since a later route takes up the books for H. With `c b Enter` before those
  Enters, which asks nothing, it keeps 1. Both routes showed 1 at the start.
- **Should an offer be judged by a route in hand that doubles back?** Seed 21, `c g Enter y c x`: the
  eggs for Cinder Town, the very next stop, are "Out of reach", and need "70 at G". `y Enter` leaves the
  stops as they were, and following them keeps both promises.

## 2027-01-08, again, at aaef39c
The last review was mostly about stocks, so I looked at plain hauling, leaving loads behind, and the
terminal. Throwaway pilots played about 8,000 seasons and 30,000 short openings. Nearly half of the
seasons, and all of the openings, compared each route that was shown with what Enter then flew, or with
the same stops fueled afresh. The rest laid chains of cans and then hoarded loads, and no action took
over 0.1 s. Nothing panicked. In the built game I tried resizing from 1 by 1 to 130 by 40, Ctrl-Z, bad
and negative seeds, no terminal, and 30 runs of random keys typed both singly and in one burst. Those
were all right. The code hasn't changed, so the bugs above still stand.

Each input starts on day 1, with the rules closed, and was seen in the built game.

### Bugs
4. **Enter shuttles cans out unasked, which can cost far more than the route that I accepted.** NOTES.md
   says that after a pump, a route "doesn't double back until it has delivered something". README.md
   lets Enter change the stops, but not break that rule. It needs no stock, run or load that's out of
   reach, and happened in 101 of 1,582 seasons for a pilot who only answers offers, follows and waits.
   - Seed 817, `f 3 4 e Enter Enter n y`, then 10 Enters. Right: the offer's A›C›G·›F··›I›L›J›G›C, for
     $730 and 330 lb of my cans. Seen: A›C›G›C›G›J›L›J›G·›C, for $1,830. It leaves 250 lb at G, and
     goes back to C for more, having delivered nothing. It saves a day, and my cans go unused.
   - Seed 200, `f 3 4 e Enter Enter y n y`, then 9 Enters. Right: A›C›G›F··›I›L›J›G›C, with "Cans -320."
     Seen: A›C›G›F›G›J›L›J›G›C, which ferries my cans from F to G, and burns 460 lb of them.
   - Seed 25, `y`, then 10 Enters, is the shortest. Shown: A›B›E›F›D›C›G›J›L›I›F›D›A, for $1,990. Seen:
     A›B›D›A›D›F›I›L›J›G›C, for $1,180. Here the shuttle is cheaper, so the offer misleads the other way.
5. **After I leave a load behind, a route that doubles back can waste money and cans.** NOTES.md says
   that its flights use the fuel aboard, then cans in towns, the cheaper pump and the dearer, and "cans
   in the bush only for the rest". README.md says that its fuel is the cheapest for its stops.
   - Seed 364, `n y y l x`, then 7 Enters. Right: $1,310 for A›C›G›C›G›J›G›C, as it is if I first press
     `c - Escape`, which changes no stock. Seen: $1,490 for the same stops. It leaves A with 180 lb of
     lift to spare, and buys that at C for $2 a pound.
   - Seed 522, `y y n n l x f`. Right: it flies with the 690 lb that I just bought, and spends $660
     more, as after `c - Escape`. Seen: "leave 170 lb of fuel here", and it spends $1,000 more.
   - Seed 375, `f 3 4 e Enter Enter c d Enter c g Enter y c e Enter y c x y n l x y n Enter n n n l x f`,
     then 6 Enters. Right: 220 lb left at F, as when I fly the first two stops by `3 2`. Seen: it
     unloads 120 lb at C, takes that from my cans at F instead, and leaves 100.

### Known gaps, for the owner to decide
- **Should Enter give up a run, unasked, for a late load that costs more than it pays?** Seed 30189,
  `y Enter n n n n n w n n n n c j Enter Enter Enter`: one flight short of J, the run is off, and the
  route turns back for eggs that it had left out. Following it takes ten days and $740 more, for $592.
  Likewise on seed 30418, `y y y y Enter`, Enter goes on to spend $640 on late letters that pay $127.
  Nothing shows the loss, unless I compare the box with the list of loads.
