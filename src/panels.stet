// The parts of the main screen. They only draw, and get their figures about routes from `outlook`.
import extra/term_ui as ui
import extra/tui { Run, Style }
import ./game { Game }
import ./loads { Load }
import ./outlook
import ./season { Season, payment }
import ./strips { Strip, strip_count }
import ./styles { styled }
import ./verdicts { Verdict }
import ./weather { Sky, forecast_days, last_day }
import ./wording { dollars }

// The width of the strips' table and of the plane's panel.
pub const side_columns = 43

const manifest_rows = 3
const gauge_cell_pounds = 25

fn line(take runs: List<Run>) { ui.styled_text(runs, wraps: false) }

// `note` goes at the right, and may take all the room that the title leaves.
fn heading(title: Str, note: Str = "") {
  ui.canvas(height: :fixed(1), (edit frame) => {
    frame.put(0, 0, "─".repeat(frame.columns), styles.muted)
    frame.put(1, 0, " {title} ", styles.strong)
    if not note.is_empty() {
      frame.put(frame.columns - note.size - 1, 0, " {note}", styles.key)
    }
  })
}

pub fn header(season: Season) {
  ui.row(padding: (1, 0), style: styles.here, () => {
    ui.label("FREIGHT OR FUEL  Day {min(season.day, last_day)}/{last_day}", style: styles.here)
    ui.spacer()
    ui.label(
      "{dollars(season.profit())}  Kept {season.kept}  Broken {season.broken}",
      style: styles.here,
    )
    ui.label("  Score {season.score().with_commas()}", style: styles.here)
  })
}

pub table sky_mark(sky: Sky) -> Str {
  :clear  => "·"
  :fog    => "≡"
  :storm  => "#"
  :winter => "*"
}

pub const cans_mark = "▮"

pub fn legend() {
  var runs: List<Run> = [styled(" {cans_mark}", styles.fuel), styled(" cans", styles.muted)]
  for sky in [Sky.fog, :storm, :winter] {
    runs.extend([styled("  {sky_mark(sky)}", styles.weather), styled(" {sky.name}", styles.muted)])
  }

  line(runs)
}

// Which of `rows` rows a latitude falls on. The chart and the table both use this, so they line up.
pub fn row_for(north: Int, rows: Size) -> Int {
  top = strip_count - 1
  (top - north) * (rows - 1) / top
}

pub fn strip_table(season: Season) {
  days = [0, 5, 10].map(ahead => "{season.day + ahead}".pad_end(5)).join("").trim_end()
  ui.label("  Strip      Limit Cans  Miles {days}", style: styles.muted)
  ui.canvas((edit frame) => {
    for strip in Strip.all {
      frame.put_row(0, row_for(Int(strip), frame.rows), strip_row(season, strip))
    }
  })
}

// A neighbor's row has the key that flies there, and how far it is.
fn strip_row(season: Season, strip: Strip) -> List<Run> {
  key = season.at.neighbors().find(strip).map(index => "{index + 1}") else ""
  cans = season.fuel.stored_at(strip)
  price = strip.pump_price.map(amount => dollars(amount)) else ""
  miles = season.at.miles_to(strip).map(length => "{length}") else ""
  var runs: List<Run> = [
    styled(if strip == season.at { "> " } else { key.pad_end(2) }, styles.key),
    styled(strip.title.pad_end(12), strip_style(season, strip)),
    styled("{strip.limit}".pad_start(4)),
    if cans == 0 {
      styled("    -", styles.muted)
    } else {
      styled(in_four_columns(cans).pad_start(5), styles.fuel)
    },
    styled(price.pad_start(3), styles.fuel),
    styled("{miles} ".pad_start(5)),
  ]
  for day in season.day..season.day + forecast_days {
    sky = season.weather.sky(strip, day)
    runs.push(styled(sky_mark(sky), if sky is :clear { styles.muted } else { styles.weather }))
  }

  runs
}

fn in_four_columns(pounds: Int) -> Text {
  if pounds < 10_000 { "{pounds}" } else { "{pounds / 1000}k" }
}

// Picks out where the plane is and where the loads are going.
pub fn strip_style(season: Season, strip: Strip) -> Style {
  if strip == season.at { return styles.here }
  if season.loads.any(load => load.to == strip) { styles.freight } else { styles.plain }
}

pub fn offer(game: Game) {
  heading("Offer at {game.season.at.title}")
  current = game.offer else return ui.label("Nobody else needs a pilot today.", style: styles.muted)
  load = current.load
  line([
    styled("{load.cargo.kind.title}: {load.cargo.title}, "),
    styled("{load.weight} lb", styles.freight),
  ])
  line([
    styled("To "),
    styled(load.to.title, styles.strong),
    styled(" by day {load.due}: "),
    styled(dollars(load.pay), styles.strong),
  ])
  line([
    if current.verdict is :reachable(_) {
      styled("Reachable     ", styles.good)
    } else {
      styled("Out of reach  ", styles.bad)
    },
    styled("y", styles.key),
    styled(" accept  "),
    styled("n", styles.key),
    styled(" refuse"),
  ])
  verdict_details(game, current.verdict)
}

fn verdict_details(game: Game, verdict: Verdict) {
  match verdict {
    :no_room => ui.text("That's more freight than this strip can lift, even with empty tanks.")
    :out_of_reach(obstacle) => ui.text(wording.obstacle(obstacle))
    :reachable(route) => {
      detour = outlook.detour(game, route)
      cans = if detour.cans == 0 { "" } else { " cans {wording.signed(detour.cans)}" }
      line([styled(wording.route(game.season.at, route), styles.good), styled(cans, styles.fuel)])
      if detour.calls_off_run {
        ui.label("Calls off the run.", style: styles.bad)
      } else {
        ui.label(wording.detour(detour.days, detour.fuel))
      }
    }
  }
}

pub fn plane(season: Season, run_note: Str) {
  heading("Plane: {season.freight() + season.fuel.aboard} of {season.at.limit} lb", run_note)
  weight_gauge(season)
  spare = season.spare_weight()
  line([
    styled("█ freight {season.freight()}  ", styles.freight),
    styled("▒ fuel {season.fuel.aboard}  ", styles.fuel),
    if spare < 0 { styled("{-spare} over!", styles.bad) } else { styled("· spare {spare}") },
  ])

  loads = season.loads.sorted_by(load => load.due)
  shown = if loads.size > manifest_rows { manifest_rows - 1 } else { loads.size }
  for load in loads[..shown] { manifest_line(load, season.day) }
  if shown < loads.size {
    ui.label("and {loads.size - shown} more (l lists them)", style: styles.muted)
  }
}

// The scale is the same at every strip, so the bar shrinks at a short one.
fn weight_gauge(season: Season) {
  freight = season.freight().ceil_div(gauge_cell_pounds)
  total = (season.freight() + season.fuel.aboard).ceil_div(gauge_cell_pounds)
  limit = season.at.limit / gauge_cell_pounds
  ui.canvas(height: :fixed(1), (edit frame) => {
    for cell in 0..limit { frame.put(cell, 0, "·", styles.muted) }
    frame.put(limit, 0, "▏", styles.plain)
    for cell in 0..total {
      (mark, style) = if cell < freight { ("█", styles.freight) } else { ("▒", styles.fuel) }
      frame.put(cell, 0, mark, if cell < limit { style } else { styles.bad })
    }
  })
}

pub fn manifest_line(load: Load, today: Int, is_left_out: Bool = false) {
  line([
    styled("{load.weight} ".pad_start(4), styles.freight),
    styled("{load.cargo.title.pad_end(16)} to {load.to.initial()} "),
    if today > load.due {
      styled("late  ", styles.bad)
    } else {
      styled("day {load.due}".pad_end(6))
    },
    styled(dollars(payment(load, today)).pad_start(8)),
    styled(if is_left_out { "  left out" } else { "" }, styles.bad),
  ])
}

// `note` goes at the right of the route's line.
pub fn plan(game: Game, note: Str) {
  ui.row(() => {
    line(route_summary(game))
    ui.spacer()
    ui.label(note)
  })

  if game.plan is none {
    return ui.label("Wait for the weather (w), radio for fuel (r), or leave a load behind (l).")
  }

  step = game.route().first() else return

  // The first line may be full, so the cans go on the second.
  cans = outlook.change_in_cans(game)
  ui.row(() => {
    line([styled("Enter ", styles.key), styled(wording.next_step(game.season, step))])
    ui.spacer()
    if cans != 0 { ui.label("Cans {wording.signed(cans)}.", style: styles.fuel) }
  })
}

// How much of its line the route takes.
pub fn route_columns(game: Game) -> Int { route_summary(game).sum(run => run.text.char_count()) }

fn route_summary(game: Game) -> List<Run> {
  if game.plan is none { return [styled("No route to a pump was found.", styles.bad)] }
  route = game.route()
  stops = if route.is_empty() { "none" } else { wording.route(game.season.at, route) }
  warning = wording.shortfall(outlook.late_count(game), outlook.strips_left_out(game))
  [styled("Route ", styles.strong), styled("{stops}  "), styled(warning, styles.bad)]
}
