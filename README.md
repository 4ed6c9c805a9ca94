# Freight or Fuel
A bush flying game for the terminal. You have one small plane, twelve Alaskan airstrips and 60 days.
Offers of mail, groceries and passengers come one at a time, and every pound that you accept is a
pound of fuel that you can't carry. Only two towns sell fuel, so the rich jobs in the north stay out
of reach until you've left cans along the way. Your score is your profit, plus 100 for each promise
kept, less 300 for each one broken.

## Playing
It needs a UTF-8 terminal of at least 80 by 24.

    stet build
    tmp/main            # a new season
    tmp/main --seed 3   # the same weather and offers each time

| Key | What it does |
|-|-|
| `y` `n` | Accept or refuse the offer |
| Enter | Take the route's next step, loading any fuel that it needs |
| `+` `-`, or up and down | Load a 30 lb can of fuel, or leave one here |
| `f` `e` | Fill up to this strip's limit, or empty the tanks into cans |
| `1` to `4` | Fly to the strip with that number |
| `w` | Wait a day |
| `l` | List the loads aboard, see which the route leaves out, or leave one behind |
| `c` | Set the stocks of cans that you want, or order a run to lay one |
| `r` | Radio for a costly drop of fuel |
| `?` `q` | Help, quit |

A route keeps its stops to its end while you press Enter, refuse offers, move fuel or set stocks. It
also keeps them if you take its next step by `w` or by number, and there's still fuel for them. The
one exception is that a route which keeps more promises takes over, even if it turns back. After any
other action, or once the route has ended, it's planned afresh.

To lay your first cans, press Enter to close the rules, and then `c` `f` `+` `+` `+` `+` `+` Enter.
That asks for a stock of 500 lb at Fiddler Bar, and orders a run there. Each Enter then takes a step
of the route, until you're home. The 500 lb that stay there now count toward every route. By hand,
the same trip is `f` `3` `4` `e` Enter Enter.

The box that `c` opens shows each bush strip's cans now, its stock and its cans when the route ends,
and what the route will still spend. A strip's letter, or up and down, selects it, and `+` and `-`
change its stock. Enter orders a run to it, and `x` calls off any run. A stock doesn't change the
route's stops, but any route that takes off from there tops it up with its spare lift. That fuel stays
aboard until the last takeoff from the strip, and only what can't be carried on without changing the
box's figures is left sooner. A run sends you there, unless that would cost a promise or a load. Each
offer says what it would do to your cans and your run.

Stocks and runs cost you no promise, no offer and no cans elsewhere, but that compares routes that are
planned from one position. On later days, fuel that's been laid is no longer aboard, any new route may
use those cans, and a run has taken time.

Winter first shows in the forecast on day 41. That morning every stock goes to 0, or on day 42 if a
radio call skips it. Your cans, your route's stops and any run stay as they are, and a stock that you
set afterward stands until the season ends. The route stops laying the cleared stocks, with one
exception. If you ended day 40 with Enter, it still spends and leaves what the box showed, until its
stops change or you do anything but press Enter and refuse offers. To drop that fuel, press `c` `-`.

If you take a load that's out of reach, the route keeps as many promises as it can, and then delivers
as many loads. Its line says what will be late and what it leaves out. A load that's left out stays
aboard, and crowds out fuel, until a later route takes it up or you leave it behind.

## What's proved
- **Takeoffs.** None is over its strip's weight limit, and no flight starts or ends at a closed strip.
  A flight along a lane that keeps those rules and has the fuel is never refused.
- **Fuel.** Every pound that's bought is aboard, in cans or burned. Only a flight burns any, and it
  burns exactly its lane's length. None is free, and away from a pump only the radio brings any.
  Cans change only at the strip where the plane is, and a town's cans are used before its pump.
  Loading by hand stops at the strip's limit.
- **Routes.** A reachable offer can be accepted, and you then have a route that keeps every promise
  that isn't already overdue. Its next step is never refused, and makes no load late. You still have
  such a route after you press Enter, move fuel or refuse an offer. It gets no longer than the offer's
  route, and each Enter shortens it.
- **Routes that fall short.** Even if a route has late loads or leaves some out, its next step is never
  refused. If you only press Enter, move fuel and refuse offers, you keep at least as many promises as
  it showed, though not always the same ones. It leaves out more loads only to keep more promises.
  That no other route would keep more is only tested.
- **The route's stops.** If you press Enter, refuse an offer, move fuel or set a stock, they change
  before the route's end only to keep more promises. The same goes for taking its next step by `w`, or
  by number with the fuel that Enter would take. That step is never refused, and the route then keeps
  at least as many promises as it showed.
- **Stocks and runs.** Setting a stock, ordering a run or calling one off takes no time and moves no
  fuel. Your route then keeps at least as many promises as it showed just before. A run only stands
  while the route lands there, and landing there ends it.
- **Clearing the stocks.** They all go to 0 just once, when day 41 is reached or skipped. That moves no
  fuel and costs nothing. At any other time, only you change a stock.
- **The route's figures.** What it will spend and the cans that it will leave are exact. If you only
  press Enter and refuse offers, and its stops don't change, that's just what it spends and leaves.
- **Promises and pay.** The promises that you've made add up to those kept, those broken and those
  still aboard, and the season's end breaks the last of these. Every load that lands is paid for, in
  full or by half if it's late, and nothing else earns money. The score adds up as it says above.
- **The radio.** Until the season is over, a call brings 150 lb for $750 in any weather.
- **Weather.** The first three days are fair, winter closes just the five northern strips, each from
  its own day on, and nothing that you do changes the weather.

The proofs stop short of the screen and the keys, and take the map's limits, pumps and lanes as
given. They don't rule out a crash, or a game that marks nothing reachable. Nothing is proved about
keeping a route if you wait or fly off it, or take its step with other fuel than Enter would.

## What's checked as it runs
The search isn't trusted. On every call, before an offer is marked reachable, its route is flown on a
copy of the season, and the planner panics if it doesn't work. That check is proved to pass exactly
the routes that src/reach.stet describes in its own terms:
- Each flight follows a lane between open strips, within the limit, with enough fuel to land.
- Away from a pump, that fuel was already aboard or in the cans there, and isn't used twice.
- Each load is delivered, on time unless it's already overdue.
- The route ends at a pump, within the forecast.

It's also proved that an offer that's marked reachable has such a route as things now stand.

When a route's fuel is worked out again, as after a stock changes, the planner panics unless the route
has the same stops and can still be flown.

## What's only tested
- That the search finds the best route, short of shuttling cans out, and the reasons given for "out
  of reach". It's compared with slow models on routes of up to a week, including those that have
  late loads, leave some out or have a run to make.
- That a route in hand gives way as soon as another would keep more promises.
- That the route's own step by hand asks nothing, and leaves the very stops that Enter would, even when
  another route takes over or this one ends.
- That stocks have no say in a new route's stops, that stocks and a run put no offer out of reach, and
  that the route keeps at least as many promises as it would with none. Also that a stock never costs
  you cans that you had elsewhere in the bush. These compare routes that are planned from one position.
- That stocks get all the spare lift, from the north down and at the least cost. The amounts are
  compared with a slow model, and so is whether any that's left early could have been carried on.
- That clearing the stocks changes no stops and calls off no run, and how the route and that day's
  offers are then fueled. It's compared with clearing them by hand, and with not clearing them.
- That a route picks up the fuel that it left for itself, even if you step in on the way.
- That a route for a load to every strip takes under a second, and that the search drops a way as
  soon as its fuel runs out.
- That the cans that an offer asks for make it reachable.
- That no way of fueling a route's flights uses fewer of your cans in the bush, or as few for less.
  It's compared with a slow model after every kind of action, on routes that double back too.
- Where fog and storms fall, the offers and when they lapse, the warnings, and looking up a lane.
- The screen and the keys. As keys are pressed at random, the routes, what's late or left out, and the
  weights, cans, run, box and forecast are read off the screen and compared with the game.

Whole seasons of careless play are also audited with separate arithmetic, and simple pilots show that
a chain of cans beats plain hauling.

## The code
| In src/ | What it has |
|-|-|
| strips, weather, loads | The country, its weather and its offers |
| fuel, season | The fuel ledger, and the rules of flying and scoring |
| routes, planner, search, fueling, obstacles, verdicts | Checking a route, finding one, working out its fuel, explaining why there's none, and judging an offer |
| orders, stashes | The stocks and the run, and the fuel that a route has left for itself |
| plans | The route in hand, and when it gives way to a fresh one |
| reach, terms, proofs/ | What it means for a route to work, the other terms that claims are written in, and lemmas. Only claims use these |
| game, risks | The player's actions, and which of them deserve a warning |
| outlook | What a route will come to, for the screen to show |
| app, view, panels, chart, dialogs, wording, styles, main | The interface |
| promises.tests | The slow model of routes that fall short, or have a run |
| fueling.tests | The slow model of a route's fuel and stocks |
| audit.tests, pilots.tests | Tests that play whole seasons |
