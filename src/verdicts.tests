import random
import ./fueling { Shortage }
import ./samples { carrying, drawn_loads, fair_season, flour, stocked_season, stormy_season }
import ./season { season_after_tour }
import ./strips { Strip }
import ./weather { Weather }

test "a job that's short of fuel says where to leave cans, and is reachable once they're there" {
  load = flour(240, :kettle_ridge, due: 9)
  expect judge(fair_season(), load) == :out_of_reach(:fuel([
    Shortage { strip: :dogleg, pounds: 100 },
    Shortage { strip: :fiddler_bar, pounds: 100 },
  ]))
  expect judge(stocked_season(), load) is :reachable(_)
}

test "a heavy job for Kettle Ridge needs cans at Icebox Pass, as well as Fiddler Bar" {
  expect judge(stocked_season(), flour(400, :kettle_ridge, due: 9))
    == :out_of_reach(:fuel([Shortage { strip: :icebox_pass, pounds: 60 }]))
}

test "weather, weight, deadlines and lack of room are told apart as obstacles" {
  expect judge(stormy_season(:dogleg, 1, 3), flour(100, :dogleg, due: 3)) == :out_of_reach(:weather)
  expect judge(fair_season(), flour(600, :kettle_ridge, due: 9)) == :out_of_reach(:weight)

  busy = carrying(fair_season(), [flour(300, :brant_spit, due: 1)])
  expect judge(busy, flour(100, :dogleg, due: 1)) == :out_of_reach(:deadlines)
  expect judge(busy, flour(601, :dogleg, due: 9)) == :no_room
}

test "a job is reachable with the cans that it asked for, though it could lift them too soon" {
  (aboard, offer) = ([flour(500, :cinder_town, due: 54)], flour(10, :icebox_pass, due: 51))
  bare = carrying(season_after_tour(Weather.fair(), []), aboard)
  :out_of_reach(:fuel(gaps)) = judge(bare, offer) else panic("it doesn't ask for fuel")
  stocked = season_after_tour(Weather.fair(), gaps.map(gap => (gap.strip, gap.pounds)))
  expect judge(carrying(stocked, aboard), offer) is :reachable(_)
}

test "any job that asks for cans is reachable once they're there" (seed: Int) {
  set_time_limit(120s)
  var rng = random.new(seed), weather = Weather.fair()
  for _ in 0..3 {
    weather.close(Strip.all[rng.below(12)], rng.between(49, 56), rng.between(1, 3), :storm)
  }

  cans: List<(Strip, Int)> = List.filled_by(3, _ => (Strip.all[rng.below(12)], 10 * rng.below(20)))
  bare = season_after_tour(weather, cans)
  aboard = drawn_loads(bare, rng.below(3), edit rng)
  for to in Strip.all[1..] {
    offer = flour(10 * rng.between(2, 30), to, due: rng.between(52, 58))
    :out_of_reach(:fuel(gaps)) = judge(carrying(copy bare, aboard), offer) else continue
    stocked = season_after_tour(copy weather, cans + gaps.map(gap => (gap.strip, gap.pounds)))
    expect judge(carrying(stocked, aboard), offer) is :reachable(_)
  }
}
