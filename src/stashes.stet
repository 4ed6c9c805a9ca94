// How much of each strip's cans a route has left there for its own later use. The rest are the
// pilot's.
import ./routes { Step }
import ./season { Season }
import ./strips { Pounds, Strip, strip_count }

// `pounds` is in the order of `Strip.all`.
pub data Stashes { pounds: [Pounds; strip_count] = [0; strip_count] }

pub fn Stashes.at(self, strip: Strip) -> Pounds { @pounds[Int(strip)] }

// Notes a step of the route, which led from `before` to `after`. Of the fuel that it left, only
// what the `rest` of the route takes back is a stash.
pub fn Stashes.note_step(edit self, before: Season, after: Season, rest: [Step]) {
  strip = before.at
  @change(strip, after.fuel.stored_at(strip) - before.fuel.stored_at(strip))
  @pounds[Int(strip)] = min(@at(strip), routes.cans_drawn(after, rest)[Int(strip)])
}

// Notes fuel that was moved by hand. Any cans that were left are the pilot's.
pub fn Stashes.note_fuel_moved(edit self, before: Season, after: Season) {
  strip = before.at
  @change(strip, min(after.fuel.stored_at(strip) - before.fuel.stored_at(strip), 0))
}

// Gives the pilot each stash that a route from `start` won't go back for.
pub fn Stashes.fit_to(edit self, start: Strip, route: [Step]) {
  for strip in Strip.all {
    if not routes.takes_off_from(start, route, strip) { @pounds[Int(strip)] = 0 }
  }
}

// Cans that are taken come out of the stash first, and then out of the pilot's.
fn Stashes.change(edit self, strip: Strip, pounds: Int) {
  @pounds[Int(strip)] = max(@at(strip) + pounds, 0)
}
