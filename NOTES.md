# Notes

## Open questions about the spec
None.

## Rules that must always hold
1. I never take off with more fuel and freight than that strip's weight limit.
2. Every pound of fuel that I've bought is aboard, in cans at some strip, or burned.
3. An offer is marked reachable only if there's a route that I can really fly, on fuel that exists.
   If I accept it and follow the route that the game gives me, I lose no promise.
4. I never take off from a closed strip, or land on one.
5. Every promise that I make is still aboard, kept or broken, and counts once.
6. No route that follows the rules below keeps more promises than the one that I'm given.
7. If I follow the route and accept nothing new, I keep at least as many promises as it showed, even
   when it has late loads or leaves some out.
8. A key is answered promptly. With a load for every strip, the route takes under a second.

## Other rules
- A day is one flight along a lane, or a wait. The forecast covers 12 days, including today, and is
  never wrong. A route has to end at a pump within it.
- "Reachable" includes the loads aboard and getting back. The route has to deliver the offer and
  every load, on time unless it's already overdue, and end at a pump.
- Fuel that's still in a pump really exists, at that pump. Pumps never run dry, and sell on credit.
  Fuel that could be dropped by radio doesn't count.
- The plane burns a pound a mile, whatever it carries. A limit counts only fuel and freight, and
  applies only to takeoff.
- A load goes aboard when it's accepted. Offers that haven't been answered lapse when the day ends.
- An offer that's out of reach can be accepted after a warning, unless the freight alone would be
  over this strip's limit.
- A late load pays half, and is a broken promise. One that's left behind, or is still aboard when
  the season ends, pays nothing and is broken too.
- Earnings count after costs, so fuel that's wasted lowers the score.
- Fuel can't be sold back. What's unloaded in a town stays in cans, which are used before the pump.
- A route is chosen for the fewest days, and then miles. It uses the fuel aboard, then cans in the
  towns on its way, then the cheaper pump and the dearer, and cans in the bush only for the rest.
- A route doesn't shuttle cans out unasked: after a pump, it doesn't double back until it has
  delivered something. If the load that it doubled back for is gone, a route that's already in hand
  is still kept, rather than one that does less.
- When no route delivers every load without missing a deadline that's still ahead, the route keeps
  the most promises, then delivers the most loads, late ones included, and then is chosen as above.
- A load that the route leaves out stays aboard, and weighs on every takeoff. Only the pilot can
  leave it behind, and a later route may take it up again.
- After its stops, the route's line counts the loads that it delivers late, apart from those already
  overdue. Then it names the strips whose loads it leaves out, or counts them if there are five or
  more. The list of loads marks each of those "left out". With no route to a pump, none is marked.
- The cans that an offer asks for would make it reachable today. Fewer may do, by a slower way.
- A key asks first if it would cost a promise, strand the plane or let winter take it. That
  includes trading a promise that the route would keep for another. Leaving a load behind doesn't
  ask, and nor does Enter, since the route's line has said what's late or left out.
- Cans of 10,000 lb or more are shown in whole thousands.
- A radio call brings 150 lb for $750, in any weather, and takes two days.
- The first three days are fair. Winter closes the five northern strips for good, from day 52 to 57.
- The season ends after day 60, or when winter reaches the plane. Ending away from a pump costs
  $1,000.
- Nothing is saved.
