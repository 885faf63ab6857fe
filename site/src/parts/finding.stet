// What the trials found, in the words that the case, the remedies and the ending share.
import ../rules/diagram { Arrow }
import ../rules/season { Entry }
import ../rules/standing { Standing, standing, trial_row }
import ../rules/tally { Comparison }
import ../words { describe_arrow }

// A line about a pair.
pub view Finding(log: [Entry], pair: Arrow, remark: Text? = none) {
  <span class="finding">
    <b>{describe_arrow(pair)}</b>
    " "
    <StandingBadge kind={standing(log, pair)}/>
    " "
    <Figures log={log} pair={pair}/>
    if remark is some(words) { " " <small class="remark">{words}</small> }
  </span>
}

pub view StandingBadge(kind: Standing) {
  <span class="badge standing {kind.name}">{kind.label}</span>
}

// Says how the pair's trials came out, or nothing if it's untested.
pub view Figures(log: [Entry], pair: Arrow) {
  if describe_trials(trial_row(log, pair)) is some(figures) {
    <small class="figures">{figures}</small>
  }
}

fn describe_trials(row: Comparison) -> Text? {
  (on, off) = (row.when_on, row.when_off)
  counts = "{on.hits} of {on.days} on, {off.hits} of {off.days} off"
  match row.verdict() {
    :more | :perhaps_more => "more, {counts}"
    :less | :perhaps_less => "less, {counts}"
    :could_be_luck => counts
    :nothing_to_compare => none
  }
}
