# Notes

## Open questions about the spec
None.

## Rules that must always hold
1. I never take off with more fuel and freight than that strip's weight limit.
2. Every pound of fuel that I've bought is aboard, in cans at some strip, or burned.
3. An offer is marked reachable only if there's a route that I can really fly, on fuel that exists.
   If I accept it and follow the route that the game gives me, I lose no promise.
4. I never take off from a closed strip, or land on one.
5. Every promise that I make is still aboard, kept or broken, and counts once.
6. No route that follows the rules below keeps more promises than the one that I'm given.
7. If I follow the route and accept nothing new, I keep at least as many promises as it showed, even
   when it has late loads or leaves some out.
8. A key is answered promptly. With a load for every strip, the route takes under a second.
9. A stock that I want at one strip never costs me cans that I already had elsewhere in the bush.
10. With any stocks and run, the route keeps at least as many promises as with none, and an offer
    that's reachable with none is still reachable.
11. If I only press Enter and refuse offers, and the stops don't change, the route spends just what
    the box showed, and leaves just the cans that it showed.
12. Stocks are cleared just once in a season, and never before day 41.
13. Clearing them moves no fuel and costs nothing. Every can stays where it is.
14. Clearing them changes no route's stops, and calls off no run.
15. No way of fueling a route's flights uses fewer of my cans in the bush, or uses as few and costs
    less.
16. While I only follow a route, refuse offers, move fuel and set stocks, its stops change before its
    end only to keep more promises.
17. Taking the route's own step by hand, with the fuel that Enter would take, leaves me with the same
    stops as Enter does.
18. A route that Enter carries into day 41 still spends and leaves what the box showed, as in rule 11,
    though its stocks have been cleared.

Rules 9 and 10 compare routes that are planned from one position. README.md gives that limit.

## Other rules
- A day is one flight along a lane, or a wait. The forecast covers 12 days, including today, and is
  never wrong. A route has to end at a pump within it.
- "Reachable" includes the loads aboard and getting back. The route has to deliver the offer and
  every load, on time unless it's already overdue, and end at a pump.
- Fuel that's still in a pump really exists, at that pump. Pumps never run dry, and sell on credit.
  Fuel that could be dropped by radio doesn't count.
- The plane burns a pound a mile, whatever it carries. A limit counts only fuel and freight, and
  applies only to takeoff.
- A load goes aboard when it's accepted. Offers that haven't been answered lapse when the day ends.
- An offer that's out of reach can be accepted after a warning, unless the freight alone would be
  over this strip's limit.
- A late load pays half, and is a broken promise. One that's left behind, or is still aboard when
  the season ends, pays nothing and is broken too.
- Earnings count after costs, so fuel that's wasted lowers the score.
- Fuel can't be sold back. What's unloaded in a town stays in cans, which are used before the pump.
- A route is chosen for the most promises, then the most loads, late ones included, then making the
  run, and then the fewest days and miles. So is an offer's, so a run can bring an offer within reach.
- A route keeps its stops to its end while I press Enter, refuse offers, move fuel or set stocks, and
  when I take its next step by `w` or by number, if there's still fuel for them. If a route from here
  keeps more promises, it takes over, and it may turn back. Saving days or miles, or delivering
  another late load, is no reason to change. Once the route has ended, or after any other action,
  it's chosen afresh.
- Its flights use the fuel aboard, then cans in the towns on its way, then the cheaper pump and the
  dearer, and cans in the bush only for the rest. That's worked out afresh whenever I accept a load,
  leave one behind, move fuel, fly by number, wait or radio, whether or not the route doubles back.
- Fuel that a route leaves for its own later use is picked up again, as far as there's lift, even if
  the route is changed. It counts as fuel aboard, and not as cans that I already had. It becomes
  ordinary cans once the route no longer takes off from there.
- Each bush strip has a stock, from 0 to 2,000 lb in steps of 100, which starts at 0. Stocks never
  change a route's stops, or which cans in the bush its flights use.
- Every stock goes to 0, without a question, on the morning of day 41, or of day 42 if a radio call
  skips that. The day's offers are judged afterward, and earlier routes don't plan for it. A stock
  that's set later stands until the season ends.
- Under rule 18 the box can show 0 wanted and 500 at the end. That lasts while I only press Enter and
  refuse offers, and the stops stand. Any other action drops the fuel for the cleared stocks.
- If any stock was above 0, "Winter clears the stocks." shows for as long as the day's report does. It
  ends the report's line, after any word that the run is off. If there's no room, it ends the route's
  line, and if that's full too, the chart is drawn a row shorter and it goes above that.
- Once its flights are fueled, a route uses spare lift to bring each bush strip that it takes off from
  as near its stock as it can, from Last Lantern down, and buys no extra. That fuel comes from the same
  places in the same order, but never from cans in the bush. Cans above a stock stay where they are,
  and flying by number lays nothing.
- A stock's fuel stays aboard until the route's last takeoff from that strip. Only what can't be
  carried on without changing the box's figures is left sooner. If a later strip can't lift it, it may
  wait in cans there for the way back, like any fuel that a route leaves for its own use.
- A run sends the route to a bush strip. It has no weight, pay or deadline, and is no promise. Landing
  there ends it, even by hand, and counts as a delivery. A new run replaces the old one.
- An order for a run changes nothing if the plane is already there, or the route wouldn't make it. A
  run that the route no longer makes is called off without a question, and the screen says so.
- If a landing's report leaves no room to say that the run is off, that goes in the plane's heading.
- The reasons for "Out of reach" take no account of a run.
- "Cans +500." is how the route changes the total of cans in the bush. An offer's "cans +60" compares
  that total at its route's end with the present route's. Neither shows a 0. If an offer's route
  doesn't make the run, "Calls off the run." replaces its line about days and fuel.
- No route is chosen that shuttles cans out unasked: after a pump, it doesn't double back until it has
  delivered something. If the load or the run that it doubled back for is gone, a route that's
  already in hand is still kept while there's fuel for its stops, rather than one that does less.
- A load that the route leaves out stays aboard, and weighs on every takeoff. Only the pilot can
  leave it behind, and a later route may take it up again.
- After its stops, the route's line counts the loads that it delivers late, apart from those already
  overdue. Then it names the strips whose loads it leaves out, or counts them if there are five or
  more. The list of loads marks each of those "left out". With no route to a pump, none is marked.
- The cans that an offer asks for would make it reachable today. Fewer may do, by a slower way.
- A key asks first if it would cost a promise, strand the plane or let winter take it. That
  includes trading a promise that the route would keep for another, even by ordering a run or calling
  one off. Leaving a load behind doesn't ask, and nor does following the route, since its line has
  said what's late or left out. Its own step by hand counts as following it, if there's still fuel
  for its stops.
- The table of strips shows cans of 10,000 lb or more in whole thousands. The box shows them exactly.
- A radio call brings 150 lb for $750, in any weather, and takes two days.
- The first three days are fair. Winter closes the five northern strips for good, from day 52 to 57.
- The season ends after day 60, or when winter reaches the plane. Ending away from a pump costs
  $1,000.
- Nothing is saved.
