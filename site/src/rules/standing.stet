// What the player's trials say of a pair of factors. Nothing here can see the true diagram.
import ./diagram { Arrow }
import ./factor { Setting }
import ./season { Entry, Remedy }
import ./tally { Comparison, compare }

// Only a remedy can be `against`.
pub table Standing | label: Str {
  shown            | "Shown"
  hinted           | "Hinted"
  not_shown        | "Not shown"
  untested         | "Untested"
  against          | "Against"
}

// The effect's row in the cause's forced table, with all days counted.
pub fn trial_row(log: [Entry], pair: Arrow) -> Comparison {
  compare(log, :forced, pair.from, pair.to)
}

pub fn standing(log: [Entry], pair: Arrow) -> Standing {
  match trial_row(log, pair).verdict() {
    :more | :less => :shown
    :perhaps_more | :perhaps_less => :hinted
    :could_be_luck => :not_shown
    :nothing_to_compare => :untested
  }
}

// The pair that a remedy relies on.
pub fn pair_behind(remedy: Remedy) -> Arrow { Arrow { from: remedy.factor, to: :gulls } }

pub fn remedy_standing(log: [Entry], remedy: Remedy) -> Standing {
  pair = pair_behind(remedy)
  takes_worse_side = match trial_row(log, pair).verdict() {
    :more | :perhaps_more => remedy.is_on
    :less | :perhaps_less => not remedy.is_on
    :could_be_luck | :nothing_to_compare => false
  }

  if takes_worse_side { :against } else { standing(log, pair) }
}
