// How every remedy would have done.
import fields
import extra/data_table
import ../rules/airfield { managers_remedy }
import ../rules/outcome { gull_days, rank_remedies }
import ../rules/season { Remedy, Season, season_days }
import ../words { measure_for }

data Row { measure: Text, gull_days: Int, change: Int }
Row is fields.Fields

pub view League(season: Season, chosen: Remedy) {
  live untouched = gull_days(season, none)
  live rows = rank_remedies(season).map(ranked => Row {
    measure: measure_for(ranked.remedy),
    gull_days: ranked.gull_days,
    change: ranked.gull_days - @untouched,
  })

  live columns = [
    data_table.column("measure", "Remedy", sortable: false),
    data_table.column("bar", "Days with gulls", sortable: false, has_data: false),
    data_table.column("change", "Change", sortable: false, numeric: true),
  ]
  live table = data_table.table(@rows, row => row.measure, @columns)

  <section class="panel league" aria-label="Every remedy">
    <header>
      <h2>"Every remedy, with the same luck"</h2>
      <p>"Left alone, there were gulls on {@untouched} of {season_days} days."</p>
    </header>
    <data_table.Table table={@table} label="Remedies, best first" cards={false}>
      view cell(row, field) {
        match field {
          "measure" => <Measure measure={row.measure} chosen={chosen}/>
          "bar" => <Bar days={row.gull_days}/>
          else => <Change days={row.change}/>
        }
      }
    </data_table.Table>
  </section>
}

view Measure(measure: Str, chosen: Remedy) {
  <span>{measure}</span>
  if measure == measure_for(chosen) { " " <span class="badge primary yours">"Yours"</span> }
  if measure == measure_for(managers_remedy) { " " <span class="badge">"Manager's"</span> }
}

view Bar(days: Int) {
  <span class="days">
    <b>{days}</b>
    <span class="bar" style.width="{days * 100 / season_days}%"></span>
  </span>
}

view Change(days: Int) {
  if days < 0 {
    <span class="better">"−{-days}"</span>
  } else if days > 0 {
    <span class="worse">"+{days}"</span>
  } else {
    <span class="muted">"none"</span>
  }
}
