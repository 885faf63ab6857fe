// A chart of the whole season, with a row for each factor and a column for each day.
import browser
import ../rules/factor { Day, Factor }
import ../rules/season { season_days }
import ../words { describe_date }
import ./factor_icon { FactorName }

// `row` draws a factor's lanes, and `backdrop` goes behind them all. Any of the first `day_count`
// days can be picked.
pub view Chart(date: Int, day_count: Int, row: view(Factor), backdrop: view(), on.pick: Int) {
  <div class="chart">
    <div class="rows names">
      for factor in Factor.all { <FactorName factor={factor}/> }
    </div>
    <div class="rows plot">
      backdrop()
      for factor in Factor.all {
        <div class="lanes tint-{factor.name}" data-factor={factor.name}>row(factor)</div>
      }
      <div class="cursor" style.left="{percent_of_season(date)}%"></div>
      <DayPicker date={date} day_count={day_count} on.pick={on.pick(value)}/>
    </div>
  </div>
}

// By the time that a finger has gone this many pixels, a browser has decided whether to scroll.
const sideways_drag = 16.0

// `x` and `y` are where in the window it began.
data Press { pointer: Int, x: F64, y: F64, is_dragging: Bool }

// Lies unseen over the days. Its slider takes only the keys, as a slider jumps to a finger that has
// landed to scroll. Here a finger picks nothing until it has tapped or gone sideways.
view DayPicker(date: Int, day_count: Int, on.pick: Int) {
  var press: Press? = none
  var is_mouse = false

  fn pick(event: PointerEvent) {
    day = (event.x * F64(day_count) / event.width).floor()
    on.pick(day.to_int_clamped(0, day_count - 1))
    document.element("input#day-to-show").focus(focus_visible: false, prevent_scroll: true)
  }

  fn begin(event: PointerEvent) {
    if event.button != 0 { return }
    @is_mouse = not event.touch and not event.pen
    @press = Press {
      pointer: event.id,
      x: event.client_x,
      y: event.client_y,
      is_dragging: @is_mouse,
    }

    if @is_mouse { pick(event) }
  }

  fn follow(event: PointerEvent) {
    held = @press else return
    if held.pointer != event.id { return }
    (across, down) = ((event.client_x - held.x).abs(), (event.client_y - held.y).abs())
    if not held.is_dragging and across <= max(down, sideways_drag) { return }
    @press = Press { ..held, is_dragging: true }
    pick(event)
  }

  // A tap goes by its click, which a touch that only stops the page gliding doesn't have. A
  // mousedown would take the focus off the slider.
  <div
    class="picker"
    style.width="{percent_of_season(day_count)}%"
    on.pointerdown={begin(event)}
    on.pointermove={follow(event)}
    on.pointerup={@press = none}
    on.pointercancel={@press = none}
    on.click={if event.target_is_self and not @is_mouse { pick(event) }}
    on.mousedown.prevent={}
  >
    <input
      id="day-to-show"
      type="range"
      aria-label="Day to show"
      aria-valuetext={describe_date(date)}
      min="0"
      max={day_count - 1}
      value={date}
      on.input={on.pick(value)}
    />
  </div>
}

// Has a mark for each day on which the factor was on.
pub view Lane(days: [Day], factor: Factor, ...svg) {
  <svg class="lane" viewBox="0 0 {season_days} 1" preserveAspectRatio="none" aria-hidden="true" ...>
    <path d={marks(days, factor)}/>
  </svg>
}

fn marks(days: [Day], factor: Factor) -> Text {
  var path = ""
  for date, day in days {
    if day.has(factor) { path.add("M{date}.5 0v1") }
  }

  path
}

fn percent_of_season(days: Int) -> F64 { F64(days) * 100.0 / F64(season_days) }
