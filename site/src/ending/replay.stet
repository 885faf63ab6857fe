// The season twice over, side by side: left alone, and under the player's remedy.
import ../parts/chart { Chart, Lane }
import ../parts/factor_icon { FactorName }
import ../rules/factor { Day, Factor }
import ../rules/season { Remedy, Season, count_changed_days, count_days, season_days }
import ../scene/scene { Scene }
import ../words { describe_date, measure_for }

// Shows both seasons as far as `date`.
pub view Replay(season: Season, remedy: Remedy, date: Int, on.pick: Int) {
  live all_untouched = season.replay(none)
  live all_remedied = season.replay(remedy)
  live untouched = @all_untouched[..date + 1].list()
  live remedied = @all_remedied[..date + 1].list()

  <div class="twins">
    <Twin title="Left alone" days={@untouched} class="untouched"/>
    <Twin title={measure_for(remedy)} days={@remedied} class="remedied"/>
  </div>
  <section class="panel twin-logs" aria-label="Both logs">
    <header>
      <h2>"Both logs"</h2>
      <p>
        "In each row, the pale lane is the season left alone, and the strong one has your remedy."
      </p>
    </header>
    <Chart date={date} day_count={season_days} on.pick={on.pick(value)}>
      view row(factor) {
        <Lane days={@untouched} factor={factor} data-season="untouched" opacity="0.4"/>
        <Lane days={@remedied} factor={factor} data-season="remedied"/>
      }
      view backdrop() { <span class="today">{describe_date(date)}</span> }
    </Chart>
    <dl class="totals">
      for factor in Factor.all {
        <Total factor={factor} untouched={@untouched} remedied={@remedied}/>
      }
    </dl>
  </section>
}

view Twin(title: Str, days: [Day], ...section) {
  <section class="twin" aria-label={title} ...>
    <Scene day={days[days.size - 1]}><b>{title}</b></Scene>
    <p class="score">
      "Gulls on " <b>{count_days(days, :gulls)}</b> " of {days.size.with_noun("day", "days")}"
    </p>
  </section>
}

view Total(factor: Factor, untouched: [Day], remedied: [Day]) {
  changed = count_changed_days(untouched, remedied, factor)

  <div class.changed={changed > 0}>
    <dt><FactorName factor={factor}/></dt>
    <dd>
      <b>"{count_days(untouched, factor)} → {count_days(remedied, factor)}"</b>
      " of {untouched.size.with_noun("day", "days")}"
    </dd>
    <dd>
      if changed == 0 { "Every day the same" } else { "{changed.with_noun("day", "days")} changed" }
    </dd>
  </div>
}
