# Notes

## Open questions about the spec
- **Does "reachable" include getting back?** Here it does. The route has to deliver the offer and
  every other promise that can still be on time, and end at a fuel pump.
- **Does fuel that's still in a pump "really exist"?** Here it does, at that pump. Pumps never run
  dry, and sell on credit. Fuel that could be dropped by radio doesn't count.
- **Is the weather known ahead?** Here the forecast is never wrong, and a route has to end within
  it, so weather can't spoil a route that has been found.

## Rules that must always hold
1. I never take off with more fuel and freight than that strip's weight limit.
2. Every pound of fuel that I've bought is aboard, in cans at some strip, or burned.
3. An offer is marked reachable only if there's a route that I can really fly, on fuel that exists.
4. I never take off from a closed strip, or land on one.
5. Every promise that I make is still aboard, kept or broken, and counts once.
