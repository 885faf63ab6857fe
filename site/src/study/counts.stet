// A table of exact day counts, for watched days or for forced ones.
import fields
import extra/data_table
import ../parts/factor_icon { FactorName }
import ../rules/factor { Factor, Setting }
import ../rules/season { Entry }
import ../rules/tally { Count, Source, Verdict, compare }

data Row { effect: Factor }
Row is fields.Fields

// Shows how often each other factor happened, with `cause` on and with it off.
pub view Counts(log: [Entry], source: Source, cause: Factor, only: Setting?) {
  // The gulls come first, since they're what the player came for.
  live rows = Factor.all.reversed().filter(effect => effect != cause).map(effect => Row { effect })
  live columns = [
    data_table.column("effect", "How often", sortable: false),
    data_table.column("on", heading(source, cause, true), sortable: false, has_data: false),
    data_table.column("off", heading(source, cause, false), sortable: false, has_data: false),
    data_table.column("verdict", "Gap", sortable: false, has_data: false),
  ]
  live table = data_table.table(@rows, row => row.effect.name, @columns)

  <data_table.Table
    table={@table}
    label="Counts of {source.name} days"
    cards={false}
    class="counts"
  >
    view cell(row, field) {
      comparison = compare(log, source, cause, row.effect, only: only)
      match field {
        "effect" => <FactorName factor={row.effect}/>
        "on" => <Share count={comparison.when_on} factor={row.effect}/>
        "off" => <Share count={comparison.when_off} factor={row.effect}/>
        else => <VerdictWord verdict={comparison.verdict()}/>
      }
    }
  </data_table.Table>
}

fn heading(source: Source, cause: Factor, is_on: Bool) -> Text {
  match source {
    :watched => if is_on { "With {cause.name}" } else { "Without" }
    :forced => if is_on { "Forced on" } else { "Forced off" }
  }
}

view Share(count: Count, factor: Factor) {
  if count.days == 0 {
    <span class="muted">"no days"</span>
  } else {
    <span class="share tint-{factor.name}">
      <span><b>{count.hits}</b> " of {count.days}"</span>
      <span class="track">
        <span class="bar" style.width="{count.hits * 100 / count.days}%"></span>
      </span>
    </span>
  }
}

view VerdictWord(verdict: Verdict) {
  <span
    class.clear={verdict is :more | :less}
    class.muted={verdict is :could_be_luck | :nothing_to_compare}
  >
    {wording(verdict)}
  </span>
}

table wording(verdict: Verdict) -> Str {
  :more               => "▲ More"
  :perhaps_more       => "△ More?"
  :could_be_luck      => "Unclear"
  :perhaps_less       => "▽ Less?"
  :less               => "▼ Less"
  :nothing_to_compare => "–"
}
