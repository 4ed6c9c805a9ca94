# Freight or Fuel
A bush flying game for the terminal. You have one small plane, twelve Alaskan airstrips and 60 days.
Offers of mail, groceries and passengers come one at a time, and every pound that you accept is a
pound of fuel that you can't carry. Only two towns sell fuel, so the rich jobs in the north stay out
of reach until you've left cans along the way. Your score is your profit, plus 100 for each promise
kept, less 300 for each one broken.

## Playing
It needs a UTF-8 terminal of at least 80 by 24.

    stet build
    tmp/main            # a new season
    tmp/main --seed 3   # the same weather and offers each time

| Key | What it does |
|-|-|
| `y` `n` | Accept or refuse the offer |
| Enter | Take the route's next step, loading any fuel that it needs |
| `+` `-`, or up and down | Load a 30 lb can of fuel, or leave one here |
| `f` `e` | Fill up to this strip's limit, or empty the tanks into cans |
| `1` to `4` | Fly to the strip with that number |
| `w` | Wait a day |
| `l` | List the loads aboard, or leave one behind |
| `r` | Radio for a costly drop of fuel |
| `?` `q` | Help, quit |

To lay your first cans, press Enter to close the rules, and then `f` `3` `4` `e` Enter Enter. That
fills up, flies to Fiddler Bar, empties the tanks, and takes back just enough to get home. The 500 lb
that stay there now count toward every route.

## What's proved
- No takeoff is over its strip's weight limit, and no flight starts or ends at a closed strip. A
  flight along a lane that keeps those rules and has the fuel is never refused.
- Every pound of fuel that's bought is aboard, in cans or burned. Only a flight burns any, and it
  burns exactly its lane's length. Cans change only at the strip where the plane is.
- The promises that you've made add up to those kept, those broken and those still aboard.

## What's checked as it runs
Before an offer is marked reachable, its route is flown on a copy of the season, under the rules
above. It has to deliver every load, on time unless that load is already overdue, and end at a pump.
It's proved that the game holds no such verdict that fails this check as things now stand, and that
a route buys no fuel away from a pump. That the check asks the right things is only tested.

## What's only tested
The search for routes, the reasons given for "out of reach", the weather, the offers, the score, the
screen and the keys. Whole seasons of careless play are audited with separate arithmetic, and simple
pilots show that a chain of cans beats plain hauling. "Out of reach" means that no route was found,
and not that none exists.

## The code
| In src/ | What it has |
|-|-|
| strips, weather, loads | The country, its weather and its offers |
| fuel, season | The fuel ledger, and the rules of flying and scoring |
| routes, planner, obstacles, verdicts | Checking a route, finding one, explaining why there's none, and judging an offer |
| game, risks | The player's actions, and which of them deserve a warning |
| app, view, panels, chart, dialogs, wording, styles, main | The interface |
| audit.tests, pilots.tests | Tests that play whole seasons |
