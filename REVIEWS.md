# Reviews

## 2027-01-08, at f262568
I played the built game at 80 by 24, and had throwaway pilots play about 2,000 seasons, whole or in
part. From each position they played on with and without a stock or a run, and some also took the
route's step by hand. I also tried ending day 40 by Enter, a wait, a flight and the radio, the largest
seed, and hoarding a load for every strip, where no key took over 0.15 s. Nothing panicked, no text was
cut off, and every reachable offer gave the stops and cans that it had shown.

Each input starts on day 1, with the rules closed, and was seen in the built game.

### Bugs
1. **A stock changes where Enter flies, and that can cost a promise, or cans at another strip.** The
   ticket for stocks, NOTES.md and README.md say that a stock never changes the stops. Rule 9 says that
   it costs no cans elsewhere, and rule 10 that it costs no promise. Both inputs have a load left out.
   - Seed 2165, `f 3 4 e Enter Enter n y y y Enter`, then `c b + + + + + Escape`, then 15 Enters.
     Right: 3 kept and none broken, as without the `c` keys, where the score is -195. Seen: on day 7
     the route turns back at E, without a question, and the parcel for F lands late. It ends with
     2 kept, 1 broken and -698.
   - Seed 133, `f 3 4 e Enter Enter n y y Enter`, then `c d + + Escape`, then 13 Enters. Right: A›D›A,
     with the 500 lb still at F, as the box showed and as without the stock. Seen: at D the route
     becomes D›F›G›C›D›F›G··›J›G·›C, and burns all 500 lb. It keeps no more promises.
2. **A stock puts an offer out of reach.** Seed 5131, `n n y y`, then `c d + Escape`, then `Enter Enter`.
   Right, by rule 10: the parcel for Grubstake is reachable, as it is without the stock, on the same
   day, at the same strip, and with the same route and score. Seen: "Out of reach". The route left
   100 lb at D on the way out, though it comes back through D. Seed 1135, `f y c d + + + + Escape Enter
   Enter`, does the same to the books for Icebox Pass. Neither needs a load that's out of reach.
3. **Taking the route's own step by hand loses a route that doubles back.** Seed 1, `w` 5 times, and
   `c g Enter y c x`: the route is A·›C›G›C›G›J›G·›C, and its next step is to wait. Press `w`. Right: the
   route goes on, as it does after Enter, since NOTES.md says that it's "still kept while there's fuel
   for its stops". Seen: a false warning that no route keeps every promise, and after going ahead,
   "Route none  Leaves out J." Seed 21, `c g Enter y c x f 2`, does the same for a flight.

### Known gaps, for the owner to decide
- **Should a route go on buying for cleared stocks when Enter ends day 40?** This is the open question
  in NOTES.md, and the ticket says no. Seed 5, `w` 39 times, and `c f + + + + + Enter Enter`: that step
  was only a wait, and nothing has been bought. Yet above "Winter clears the stocks." the next step
  loads $900 of fuel, and 500 lb end up at F. After `w` in its place, it loads $400. For a simple
  hauler with five stocks of 500, it changed 16 seasons of 300, and left up to 280 lb more in cans.
- **Should Enter ask before it trades one promise for another?** In bug 1's first input, the parcel is
  on time on day 6, and late on day 7, to keep the ballot box's promise. The only sign is "A load will
  be late." on the route's line.
- **Should rule 10 cover the promises that a later route would keep?** Seed 123, `f y n n n y Enter`, and
  Enter to the end keeps 2, since a later route takes up the books for H. With `c b Enter` before those
  Enters, which asks nothing, it keeps 1. Both routes showed 1 at the start.
- **Should an offer be judged by a route in hand that doubles back?** Seed 21, `c g Enter y c x`: the
  eggs for Cinder Town, the very next stop, are "Out of reach", and need "70 at G". `y Enter` leaves the
  stops as they were, and following them keeps both promises.
