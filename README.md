# Freight or Fuel
Freight or Fuel is a bush flying game for the terminal. You have one small plane, twelve Alaskan
airstrips and 60 days to earn what you can. Offers of mail, groceries and passengers come one at a
time, and every pound that you accept is a pound of fuel that you can't carry. Only two towns sell
fuel, so the rich jobs in the north stay out of reach until you've left cans along the way.

## Your first trip
The game needs a UTF-8 terminal of at least 80 by 24. A seed gives the same weather and offers each
time, and without one you get a new season.

    stet build
    tmp/main --seed 16

1. Press Enter to close the rules. You're at Anvil Bay, and are offered $500 to fly 360 lb of winter
   stores to Fiddler Bar by day 6. The offer is marked "Reachable", so the game has found a way.
2. Press `y` to accept it. The route is now `A›D›F›D›A`, which goes out and back through Dogleg. Each
   letter is a strip's initial, and a dot would be a day of waiting for the weather.
3. Press `c` to open the cans box, `f` to select Fiddler Bar, and `+` twice to ask for 200 lb of cans
   there. The box shows that the route will spend $540, and will leave only 140 lb, since that's all
   the room there is beside the stores. Press Escape to close it.
4. Press Enter twice. The plane loads its fuel, flies two days and delivers the stores on time.
5. Press Enter twice more to leave the cans and fly home. It's day 5, you've kept one promise, and
   your score is 60. The 140 lb at Fiddler Bar now count toward every route that passes there.

## How to play
| Key | What it does |
|-|-|
| `y` `n` | Accept or refuse the offer |
| Enter | Take the route's next step, loading any fuel that it needs |
| `+` `-`, or up and down | Load a 30 lb can of fuel, or leave one here |
| `f` `e` | Fill up to this strip's limit, or empty the tanks into cans |
| `1` to `4` | Fly to the strip with that number |
| `w` | Wait a day |
| `l` | List the loads aboard, see which the route leaves out, or leave one behind |
| `c` | Set the stocks of cans that you want, or order a run to lay one |
| `r` | Radio for a drop of 150 lb of fuel, which costs $750 and takes two days |
| `?` `q` | Show the help, or quit without saving |

### Flying and scoring
Each day you fly one lane or wait. The plane burns a pound of fuel a mile, whatever it carries. Your
fuel and freight together must fit the limit of the strip that you take off from, but you can land
with any weight. Fog and storms close strips, and each strip's row ends in a forecast that's never
wrong. It covers 12 days, including today.

A load goes aboard when you accept it, and that's a promise to deliver it on time. Offers that you
haven't answered lapse when the day ends. A late load pays half, and one that you leave behind or
still have when the season ends pays nothing. Each of those is a broken promise. Your score is your
earnings less your costs, plus 100 for each promise kept, less 300 for each one broken.

### Routes
The game plans a route for the loads aboard, and Enter flies it a day at a time. You can step in with
the other keys whenever you like. While you follow a route it keeps its stops, unless another would
keep more promises. It's planned afresh once it has ended, or if you change your loads or your run,
radio for fuel, or wait or fly when it would do something else.

An offer is "Reachable" if the game has found a route that delivers it and every load aboard, and ends
at a pump within the forecast. Each load has to be on time, unless it's already overdue. You can still
accept an offer that's "Out of reach" after a warning, unless the freight alone would be over this
strip's limit. The route's line then says what will be late and what it leaves out. A load that's left
out stays aboard, and crowds out fuel, until a later route takes it up or you leave it behind.

### Stocks and runs
A stock is how much fuel you want in cans at a bush strip, from 0 to 2,000 lb in steps of 100. Each
starts at 0. A stock doesn't send the plane anywhere, but any route that takes off from that strip
tops it up with its spare lift. A run does send you there, unless that would cost a promise or a load.
Each offer says what it would do to your cans and your run.

The box that `c` opens shows each bush strip's cans now, its stock and its cans when the route ends,
and what the route will still spend. A strip's letter, or up and down, selects it, and `+` and `-`
change its stock. Enter orders a run to it, and `x` calls off any run.

### Winter
Winter first shows in the forecast on day 41, and that morning every stock goes to 0. If you end day
40 with Enter, the route still lays what the box showed, and you can press `c` `-` to drop that fuel.

Winter closes the five northern strips for good, from day 52 to day 57. The season ends after day 60,
or when winter reaches the plane. Ending it away from a pump costs $1,000.

## Limits
- Stocks and runs cost you no promise, no offer and no cans elsewhere, but that compares routes that
  are planned from one position. On later days, fuel that's been laid is no longer aboard, any new
  route may use those cans, and a run has taken time.
- An offer isn't judged by a route in hand that doubles back. So it can show "Out of reach", though
  that route would deliver it.
- A new route delivers a late load even if that costs more than it pays. Compare the box with the list
  of loads before you set off, and leave the load behind if it isn't worth the fuel.

## What's proved
The compiler proves these for every seed and every way of playing.

- **No takeoff is over its strip's weight limit,** and no flight starts or ends at a closed strip. A
  flight along a lane that keeps those rules and has the fuel is never refused. Loading by hand stops
  at the limit.
- **Every pound of fuel that's bought is aboard, in cans or burned.** Only a flight burns any, and it
  burns exactly its lane's length. None is free, and away from a pump only the radio brings any. Cans
  change only at the strip where the plane is, and a town's cans are used before its pump.
- **A reachable offer can be accepted,** and you then have a route that keeps every promise that isn't
  already overdue. Its next step is never refused, and makes no load late. You still have such a route
  after you press Enter, move fuel or refuse an offer. It gets no longer than the offer's route, and
  each Enter shortens it.
- **A route keeps at least as many promises as it showed,** if you only press Enter, move fuel and
  refuse offers. That holds even if it has late loads or leaves some out, though the promises may not
  be the same ones. Its next step is never refused, and it leaves out more loads only to keep more
  promises.
- **A route's stops change before its end only to keep more promises,** if you press Enter, refuse an
  offer, move fuel or set a stock. The same goes for taking its next step by `w`, or by number with
  the fuel that Enter would take. That step is never refused, and the route then keeps at least as
  many promises as it showed.
- **A route's figures are exact.** If you only press Enter and refuse offers, and its stops don't
  change, it spends just what was worked out for it, and leaves just those cans.
- **Setting a stock, ordering a run or calling one off takes no time and moves no fuel.** Your route
  then keeps at least as many promises as it showed just before. A run only stands while the route
  lands there, and landing there ends it.
- **The stocks all go to 0 just once,** when day 41 is reached or skipped. That moves no fuel and costs
  nothing. At any other time, only you change a stock.
- **The promises that you've made add up** to those kept, those broken and those still aboard, and the
  season's end breaks the last of these. Every load that lands is paid for, in full or by half if it's
  late, and nothing else earns money. The score adds up as it says above.
- **The radio always works.** Until the season is over, a call brings 150 lb for $750 in any weather.
- **Nothing that you do changes the weather.** The first three days are fair, and winter closes just
  the five northern strips, each from its own day on.

The proofs stop short of the screen and the keys, and take the map's limits, pumps and lanes as
given. They don't rule out a crash, or a game that marks nothing reachable. Nothing is proved about
keeping a route if you wait or fly off it, or take its step with other fuel than Enter would.

## What's checked as it runs
The search for a route isn't trusted. On every call, before an offer is marked reachable, its route is
flown on a copy of the season, and the planner panics if it doesn't work. That check is proved to pass
exactly the routes that src/reach.stet describes in its own terms:
- Each flight follows a lane between open strips, within the limit, with enough fuel to land.
- Away from a pump, that fuel was already aboard or in the cans there, and isn't used twice.
- Each load is delivered, on time unless it's already overdue.
- The route ends at a pump, within the forecast.

It's also proved that an offer that's marked reachable has such a route as things now stand.

When a route's fuel is worked out again, as after a stock changes, the planner panics unless the route
has the same stops and can still be flown.

## What's only tested
Tests try each of these on chosen or random cases. Several compare the game with a slow model, which
gets the same answer in a simpler way.

- The search finds the best route, short of shuttling cans out, so no other keeps more promises. It's
  compared with slow models on routes of up to a week, including those that have late loads, leave
  some out or have a run to make.
- An offer that's out of reach gives the right reason, and the cans that it asks for make it reachable.
- A route in hand gives way as soon as another would keep more promises.
- The route's own step by hand asks nothing, and leaves the very stops that Enter would, even when
  another route takes over or this one ends.
- No way of fueling a route's flights uses fewer of your cans in the bush, or as few for less. That's
  compared with a slow model after every kind of action, on routes that double back too.
- A route picks up the fuel that it left for itself, even if you step in on the way.
- Stocks have no say in a new route's stops, and never cost you cans that you had elsewhere in the
  bush. Stocks and a run put no offer out of reach, and the route keeps at least as many promises as it
  would with none. These tests compare routes that are planned from one position.
- Stocks get all the spare lift, from the north down and at the least cost. The amounts are compared
  with a slow model, and so is whether any that's left early could have been carried on.
- Clearing the stocks changes no stops and calls off no run. The fuel for the route and for that day's
  offers is compared with clearing them by hand, and with not clearing them.
- A route for a load to every strip takes under a second, and the search drops a way as soon as its
  fuel runs out.
- Fog and storms can close any strip, offers are made and lapse as they should, and each
  lane has its own length.
- A key warns you before it costs a promise or the plane, unless you're following the route or leaving
  a load behind.
- The screen is true. As keys are pressed at random, the routes, what's late or left out, and the
  weights, cans, run, box and forecast are read off the screen and compared with the game.

Whole seasons of careless play are also audited with separate arithmetic, and simple pilots show that
a chain of cans beats plain hauling.

## The code
NOTES.md has the rules that must always hold, and the finer ones that this page leaves out. To check a
change, run `stet prove --thorough`, and then `stet test --thorough --scripts`.

| In src/ | What it has |
|-|-|
| strips, weather, loads | The country, its weather and its offers |
| fuel, season | The fuel ledger, and the rules of flying and scoring |
| routes, planner, search, fueling, obstacles, verdicts | Checking a route, finding one, working out its fuel, explaining why there's none, and judging an offer |
| orders, stashes | The stocks and the run, and the fuel that a route has left for itself |
| plans | The route in hand, and when it gives way to a fresh one |
| game, risks | The player's actions, what each does to the route in hand, and which deserve a warning |
| reach, terms, proofs/ | What it means for a route to work, the other terms that claims are written in, and lemmas. Only claims use these |
| outlook | What a route will come to, for the screen to show |
| app, view, panels, chart, dialogs, wording, styles, main | The interface |

A module's tests are beside it, in a .tests file with the same name. These do more:

| In src/ | What it has |
|-|-|
| promises.tests, fueling.tests | The slow models of a route's stops, and of its fuel and stocks |
| audit.tests, pilots.tests | Tests that play whole seasons |
| journeys.tests, winter.tests | Tests that play journeys, and day 41, by their keys |
| samples.tests | Seasons and games for tests to start from |
| sessions.tests, screens.tests, screen_audit.tests | Helpers that type keys, read the screen, and check it against the game |
