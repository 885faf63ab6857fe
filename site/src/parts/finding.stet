// What the trials found, in the words that the case, the remedies and the ending share.
import ../rules/diagram { Arrow }
import ../rules/season { Entry }
import ../rules/standing { Standing, trial_row }
import ../rules/tally { Comparison }

pub view StandingBadge(standing: Standing) {
  <span class="badge standing {standing.name}">{standing.label}</span>
}

// Says how the pair's trials came out, or nothing if it's untested.
pub view Figures(log: [Entry], pair: Arrow) {
  if describe_trials(trial_row(log, pair)) is some(figures) {
    <small class="figures">{figures}</small>
  }
}

fn describe_trials(row: Comparison) -> Text? {
  (on, off) = (row.when_on, row.when_off)
  counts = "{on.hits} of {on.days} on, {off.hits} of {off.days} off"
  match row.verdict() {
    :more | :perhaps_more => "more, {counts}"
    :less | :perhaps_less => "less, {counts}"
    :could_be_luck => counts
    :nothing_to_compare => none
  }
}
