// Puts the game's facts into words.
import ./game { Action, Missing }
import ./planner { Obstacle }
import ./routes { Step }
import ./season { Refusal, Season, drop_pounds }
import ./strips { Strip }

pub fn dollars(amount: Int) -> Text {
  if amount < 0 { "-${amount.abs().with_commas()}" } else { "${amount.with_commas()}" }
}

pub fn refusal(reason: Refusal) -> Text {
  match reason {
    :season_over => "The season is over."
    :no_lane => "No lane leads there from here."
    :closed(strip) => "{strip.title} is closed today."
    :overweight(pounds) => "That's {pounds} lb over this strip's limit."
    :short_of_fuel(pounds) => "That takes {pounds} lb more fuel than you have aboard."
  }
}

pub fn missing(what: Missing) -> Text {
  match what {
    :offer => "There are no more offers today."
    :route => "There's no route to follow. Take a load, fly by number, or wait."
    :load => "There's no load aboard."
    :run => "There's no run to call off."
    :route_for_run(strip) => "No route can make a run to {strip.initial()}."
  }
}

// The amounts for any more wouldn't fit the offer's two lines.
const most_listed_shortages = 4

pub fn obstacle(cause: Obstacle) -> Text {
  match cause {
    :fuel(gaps) if gaps.size > most_listed_shortages => {
      places = gaps.map(gap => gap.strip.initial()).join(", ")
      "It needs {gaps.sum(gap => gap.pounds)} lb more fuel, at {places}."
    }
    :fuel(gaps) => {
      places = gaps.map(gap => "{gap.pounds} at {gap.strip.initial()}").join(", ")
      "It needs more fuel: {places}."
    }
    :weather => "Weather closes the way."
    :weight => "A strip on the way is too short."
    :deadlines => "There isn't time to keep every promise and get to a pump."
  }
}

// The stops by their initials, with a dot for each day of waiting.
pub fn route(from: Strip, steps: [Step]) -> Text {
  var text: Text = from.initial()
  for step in steps {
    if step is :fly(to, _) { text.add("›{to.initial()}") } else { text.add("·") }
  }

  text
}

// Any more might not fit the route's line.
const most_listed_strips = 4

// How a route falls short: its late loads, and the strips whose loads it leaves out.
pub fn shortfall(late: Int, left_out: [Strip]) -> Text {
  var sentences = List<Text>()
  if late == 1 { sentences.push("A load will be late.") }
  if late > 1 { sentences.push("{late} loads will be late.") }
  if left_out.size > most_listed_strips {
    sentences.push("Leaves out {left_out.size} strips.")
  } else if not left_out.is_empty() {
    sentences.push("Leaves out {left_out.map(strip => strip.initial()).join(", ")}.")
  }

  sentences.join(" ")
}

// What an offer would add to the route. Either amount may be negative.
pub fn detour(days: Int, fuel: Int) -> Text {
  if days <= 0 and fuel <= 0 { return "It's on your way." }
  if days < 0 {
    return "Saves {(-days).with_noun("day", "days")}, adds {fuel} lb of fuel."
  }

  if fuel < 0 {
    return "Adds {days.with_noun("day", "days")}, saves {-fuel} lb of fuel."
  }

  "Adds {days.with_noun("day", "days")} and {fuel} lb of fuel."
}

// A change in the cans, with its sign. It has no commas, so that it fits after the longest route.
pub fn signed(pounds: Int) -> Text {
  if pounds > 0 { "+{pounds}" } else { "{pounds}" }
}

pub fn next_step(season: Season, step: Step) -> Text {
  :fly(to, fuel) = step else return "wait a day for the weather"
  change = fuel - season.fuel.aboard
  bought = fuel - season.fuel_at_hand()
  if change == 0 { return "fly to {to.title}" }
  if change < 0 {
    return "leave {-change} lb of fuel here, and fly to {to.title}"
  }

  if bought > 0 and season.at.pump_price is some(price) {
    return "load {change} lb of fuel for {dollars(bought * price)}, and fly to {to.title}"
  }

  "load {change} lb from the cans here, and fly to {to.title}"
}

// Reports an action that succeeded.
pub fn outcome(before: Season, action: Action, after: Season) -> Text {
  match action {
    :accept => "You've given your word."
    :refuse => "You turn it down."
    :set_fuel(_) => fueling(before, after)
    :follow_plan | :fly(_) | :wait => if after.at == before.at {
      "A day goes by."
    } else {
      landing(before, after)
    }
    :abandon(index) => "{before.loads[index].cargo.title} left behind. That's a promise broken."
    :call_for_fuel => "A passing Cub drops {drop_pounds} lb of fuel in cans."
    :set_stock(strip, stock) => "You want {stock} lb in cans at {strip.initial()}."
    :order_run(strip) => "The route will call at {strip.title}."
    :call_off_run => "You change your mind."
  }
}

fn fueling(before: Season, after: Season) -> Text {
  change = after.fuel.aboard - before.fuel.aboard
  cost = after.spent - before.spent
  if change < 0 {
    return "Left {-change} lb of fuel in cans at {after.at.title}."
  }

  if cost > 0 {
    "Loaded {change} lb of fuel for {dollars(cost)}."
  } else {
    "Loaded {change} lb from the cans."
  }
}

fn landing(before: Season, after: Season) -> Text {
  delivered = before.loads.filter(load => load.to == after.at)
  what = match delivered {
    [] => return "Landed at {after.at.title}."
    [load] => "{load.cargo.title}"
    else => "{delivered.size} loads"
  }

  late = delivered.count(load => load.due < before.day)
  timing = if late == 0 {
    "on time"
  } else if late == delivered.size {
    "late"
  } else {
    "({late} late)"
  }

  "Landed at {after.at.title}. {what} delivered {timing}, for {dollars(after.earned - before.earned)}."
}
