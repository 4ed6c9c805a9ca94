# Notes

## Open questions about the spec
None.

## Rules that must always hold
1. I never take off with more fuel and freight than that strip's weight limit.
2. I never take off from a closed strip, or land on one.
3. Every pound of fuel that I've bought is aboard, in cans at some strip, or burned.
4. Every promise that I make is still aboard, kept or broken, and counts once.
5. An offer is marked reachable only if there's a route that I can really fly, on fuel that exists.
   If I accept it and follow the route that the game gives me, I lose no promise.
6. No route that follows the rules below keeps more promises than the one that I'm given. If I follow
   it and accept nothing new, I keep at least as many as it showed, even when it has late loads or
   leaves some out.
7. A route keeps its stops to its end while I press Enter, refuse offers, move fuel, set stocks, or
   take its next step by `w` or by number with fuel left for those stops. Only a route that keeps more
   promises takes over, and it may turn back. The step by hand, with the fuel that Enter would take,
   leaves me with the same stops as Enter does. After any other action, the route is chosen afresh.
8. If I only press Enter and refuse offers, and the stops don't change, the route spends just what
   the box showed, and leaves just the cans that it showed. That holds even when Enter carries it into
   day 41, so the box can show 0 wanted and 500 at the end. Any other action, or a change of stops,
   drops the fuel for the cleared stocks.
9. No way of fueling a route's flights uses fewer of my cans in the bush, or uses as few and costs
   less. They use the fuel aboard, then cans in the towns on the way, then the cheaper pump and the
   dearer, and cans in the bush only for the rest. That's worked out afresh whenever I accept a load,
   leave one behind, move fuel, fly by number, wait or radio, whether or not the route doubles back.
10. A stock never changes a route's stops, or which cans in the bush its flights use, and never costs
    me cans that I already had elsewhere in the bush. With any stocks and run, the route keeps at least
    as many promises as with none, and an offer that's reachable with none is still reachable. This
    compares routes that are planned from one position, as README.md's limits say.
11. Stocks are cleared just once in a season, without a question, on the morning of day 41, or of day
    42 if a radio call skips that. Clearing them moves no fuel, costs nothing, changes no route's
    stops and calls off no run. The day's offers are judged afterward, and earlier routes don't plan
    for it. A stock that's set later stands until the season ends.
12. A key is answered promptly. With a load for every strip, the route takes under a second.

## Other rules

### Routes
- A route is chosen for the most promises, then the most loads, late ones included, then making the
  run, and then the fewest days and miles. So is an offer's, so a run can bring an offer within reach.
- No route is chosen that shuttles cans out unasked: after a pump, it doesn't double back until it has
  delivered something. If the load or the run that it doubled back for is gone, a route that's
  already in hand is still kept while there's fuel for its stops, rather than one that does less.
- The cans that an offer asks for would make it reachable today. Fewer may do, by a slower way, and
  the reasons for "Out of reach" take no account of a run.
- A key asks first if it would cost a promise, strand the plane or let winter take it. That includes
  trading a promise that the route would keep for another, even by ordering a run or calling one off.
  Leaving a load behind doesn't ask, and nor does following the route, by Enter or by hand as in rule 7.

### Fuel
- Pumps never run dry, and sell on credit, so their fuel counts toward a route. Fuel that could be
  dropped by radio doesn't.
- Fuel can't be sold back. What's unloaded in a town stays there in cans.
- Fuel that a route leaves for its own later use is picked up again, as far as there's lift, even if
  the route is changed. It counts as fuel aboard, and not as cans that I already had. It becomes
  ordinary cans once the route no longer takes off from there.

### Stocks and runs
- Once its flights are fueled, a route fills the stocks from Last Lantern down, and buys no extra. That
  fuel comes from the places in rule 9, in that order, but never from cans in the bush. Cans above a
  stock stay where they are, and flying by number lays nothing.
- A stock's fuel stays aboard until the route's last takeoff from that strip. Only what can't be
  carried on without changing the box's figures is left sooner. If a later strip can't lift it, it may
  wait in cans there for the way back, like any fuel that a route leaves for its own use.
- A run has no weight, pay or deadline, and is no promise. Landing there ends it, even by hand, and
  counts as a delivery. A new run replaces the old one, but an order changes nothing if the plane is
  already there, or the route wouldn't make it.
- A run that the route no longer makes is called off without a question, and the screen says so. If a
  landing's report leaves no room for that, it goes in the plane's heading.

### The screen
- After its stops, the route's line counts the loads that it delivers late, apart from those already
  overdue. Then it names the strips whose loads it leaves out, or counts them if there are five or
  more. The list of loads marks each of those "left out". With no route to a pump, none is marked.
- "Cans +500." is how the route changes the total of cans in the bush. An offer's "cans +60" compares
  that total at its route's end with the present route's. Neither shows a 0. If an offer's route
  doesn't make the run, "Calls off the run." replaces its line about days and fuel.
- The table of strips shows cans of 10,000 lb or more in whole thousands. The box shows them exactly.
- If winter clears a stock that was above 0, "Winter clears the stocks." shows for as long as the day's
  report does. It ends the report's line, after any word that the run is off. If there's no room, it
  ends the route's line, and if that's full too, the chart is drawn a row shorter and it goes above
  that.
- The season's summary calls me "a cheechako" below 4,000 points, "a steady hand" from there, "a real
  bush pilot" from 8,000, "a sourdough" from 12,000 and "a legend of the north" from 20,000.
