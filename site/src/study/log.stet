// The log of every day so far.
import ../parts/chart { Chart, Lane }
import ../parts/factor_icon { FactorIcon }
import ../rules/season { Entry, Week, season_weeks }
import ../words { on_or_off }

pub view Log(log: [Entry], weeks: [Week], date: Int, on.pick: Int) {
  live days = log.map(entry => entry.day)

  <section class="panel log" aria-label="The log">
    <header>
      <h2>"The log"</h2>
      <p>
        "Each column is a day, and a mark means that it happened. Drag along it to see any day."
      </p>
    </header>
    <Chart date={date} day_count={log.size} on.pick={on.pick(value)}>
      view row(factor) { <Lane days={@days} factor={factor}/> }
      view backdrop() {
        <ol class="weeks" aria-hidden="true">
          for index in 0..season_weeks { <WeekBand number={index + 1} week={weeks.get(index)}/> }
        </ol>
      }
    </Chart>
  </section>
}

// `week` is none if it hasn't happened yet.
view WeekBand(number: Int, week: Week?) {
  <li class.watched={week is some(:watched)} class.forced={week is some(:trial(_))}>
    if week is some(:trial(setting)) {
      <span class="tag">
        <FactorIcon factor={setting.factor}/><span>{on_or_off(setting.is_on)}</span>
      </span>
      <span class="held" style.--row={Int(setting.factor)}></span>
    } else {
      <span class="week-number">{number}</span>
    }
  </li>
}
