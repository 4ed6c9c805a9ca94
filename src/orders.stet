// What a route is asked to do, besides delivering the loads.
import ./routes { Step }
import ./season { Season }
import ./strips { Pounds, Strip, strip_count }

pub data Orders {
  // How much of each strip's cans the route left there for its own later use, in the order of
  // `Strip.all`. The rest are the pilot's.
  stashes: [Pounds; strip_count] = [0; strip_count],
}

pub fn Orders.stash_at(self, strip: Strip) -> Pounds { @stashes[Int(strip)] }

// Notes that the cans at `strip` have changed by `pounds`. What's taken comes out of the stash
// first.
pub fn Orders.change_stash(edit self, strip: Strip, pounds: Int) {
  @stashes[Int(strip)] = max(@stash_at(strip) + pounds, 0)
}

// Notes a step of the route, which led from `before` to `after`. Of the fuel that it left, only
// what the `rest` of the route takes back is a stash.
pub fn Orders.note_step(edit self, before: Season, after: Season, rest: [Step]) {
  at = before.at
  @change_stash(at, after.fuel.stored_at(at) - before.fuel.stored_at(at))
  @stashes[Int(at)] = min(@stash_at(at), routes.cans_drawn(after, rest)[Int(at)])
}

// Drops whatever a route from `at` isn't going to do.
pub fn Orders.fit_to(edit self, at: Strip, route: [Step]) {
  for strip in Strip.all {
    if not routes.takes_off_from(at, route, strip) { @stashes[Int(strip)] = 0 }
  }
}
