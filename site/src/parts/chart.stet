// A chart of the whole season, with a row for each factor and a column for each day.
import ../rules/factor { Day, Factor }
import ../rules/season { season_days }
import ../words { describe_date }
import ./factor_icon { FactorName }

// `row` draws a factor's lanes, and `backdrop` goes behind them all. Any of the first `day_count`
// days can be picked.
pub view Chart(date: Int, day_count: Int, row: view(Factor), backdrop: view(), on.pick: Int) {
  <div class="chart">
    <div class="rows names">
      for factor in Factor.all { <FactorName factor={factor}/> }
    </div>
    <div class="rows plot">
      backdrop()
      for factor in Factor.all {
        <div class="lanes tint-{factor.name}" data-factor={factor.name}>row(factor)</div>
      }
      <div class="cursor" style.left="{percent_of_season(date)}%"></div>
      // An unseen slider lies over the chart, to take the pointer and the arrow keys.
      <input
        type="range"
        aria-label="Day to show"
        aria-valuetext={describe_date(date)}
        min="0"
        max={day_count - 1}
        style.width="{percent_of_season(day_count)}%"
        value={date}
        on.input={on.pick(value)}
      />
    </div>
  </div>
}

// Has a mark for each day on which the factor was on.
pub view Lane(days: [Day], factor: Factor, ...svg) {
  <svg class="lane" viewBox="0 0 {season_days} 1" preserveAspectRatio="none" aria-hidden="true" ...>
    <path d={marks(days, factor)}/>
  </svg>
}

fn marks(days: [Day], factor: Factor) -> Text {
  var path = ""
  for date, day in days {
    if day.has(factor) { path.add("M{date}.5 0v1") }
  }

  path
}

fn percent_of_season(days: Int) -> F64 { F64(days) * 100.0 / F64(season_days) }
