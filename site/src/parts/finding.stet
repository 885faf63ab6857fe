// What the trials found, in the words that the case, the remedies and the ending share.
import ../rules/diagram { Arrow }
import ../rules/season { Entry, Remedy }
import ../rules/standing { Standing, remedy_sides, remedy_standing, standing, trial_row }
import ../rules/tally { Comparison }
import ../words { describe_arrow }

// A line about a pair.
pub view Finding(log: [Entry], pair: Arrow, remark: Text? = none) {
  <span class="finding">
    <b>{describe_arrow(pair)}</b>
    " "
    <StandingBadge kind={standing(log, pair)}/>
    " "
    <Figures log={log} pair={pair}/>
    if remark is some(words) { " " <small class="remark">{words}</small> }
  </span>
}

// What follows a remedy's name. It has no "more" or "less", which would be about the factor.
pub view RemedyFinding(log: [Entry], remedy: Remedy) {
  <StandingBadge kind={remedy_standing(log, remedy)}/>
  " "
  if remedy_sides(log, remedy) is some(sides) {
    (own, other) = (sides.this_way, sides.other_way)
    <small class="figures">
      "gulls on {own.hits} of {own.days.with_noun("day", "days")} this way, "
      "{other.hits} of {other.days} the other way"
    </small>
  }
}

view StandingBadge(kind: Standing) {
  <span class="badge standing {kind.name}">{kind.label}</span>
}

// Says how the pair's trials came out, or nothing if it's untested.
view Figures(log: [Entry], pair: Arrow) {
  if describe_trials(trial_row(log, pair)) is some(figures) {
    <small class="figures">{figures}</small>
  }
}

fn describe_trials(row: Comparison) -> Text? {
  (on, off) = (row.when_on, row.when_off)
  counts = "{on.hits} of {on.days} on, {off.hits} of {off.days} off"
  match row.verdict() {
    :more | :perhaps_more => "more, {counts}"
    :less | :perhaps_less => "less, {counts}"
    :could_be_luck => counts
    :nothing_to_compare => none
  }
}
