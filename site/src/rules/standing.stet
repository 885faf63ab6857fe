// What the player's trials say of a pair of factors. Nothing here can see the true diagram.
import ./diagram { Arrow }
import ./factor { Factor, Setting }
import ./season { Entry, Remedy }
import ./tally { Comparison, Count, compare, is_larger_share, sources_are_kept_apart }

// Only a remedy can be `against`.
pub table Standing | label: Str {
  shown            | "Shown"
  hinted           | "Hinted"
  not_shown        | "Not shown"
  untested         | "Untested"
  against          | "Against"
}

// The effect's row in the cause's forced table, with all days counted.
pub fn trial_row(log: [Entry], pair: Arrow) -> Comparison {
  claim result == compare(log, :forced, pair.from, pair.to, only: none)

  compare(log, :forced, pair.from, pair.to)
}

pub fn standing(log: [Entry], pair: Arrow) -> Standing {
  spec word = compare(log, :forced, pair.from, pair.to, only: none).verdict()
  claim (result == :shown) == (word is :more | :less)
  claim (result == :hinted) == (word is :perhaps_more | :perhaps_less)
  claim (result == :not_shown) == (word == :could_be_luck)
  claim (result == :untested)
    == not (was_forced(log, pair.from, true) and was_forced(log, pair.from, false))

  match trial_row(log, pair).verdict() {
    :more | :less => :shown
    :perhaps_more | :perhaps_less => :hinted
    :could_be_luck => :not_shown
    :nothing_to_compare => :untested
  }
}

spec fn was_forced(log: [Entry], factor: Factor, is_on: Bool) -> Bool {
  log.any(entry => entry.forced == Setting { factor, is_on })
}

// The pair that a remedy relies on.
fn pair_behind(remedy: Remedy) -> Arrow { Arrow { from: remedy.factor, to: :gulls } }

// The days with gulls in a remedy's trials, with its factor forced its own way and the other.
pub data Sides { this_way: Count, other_way: Count }

// Returns none if the remedy is untested.
pub fn remedy_sides(log: [Entry], remedy: Remedy) -> Sides? {
  spec opposite = Setting { factor: remedy.factor, is_on: not remedy.is_on }
  claim (result is none) == (remedy_standing(log, remedy) == :untested)
  claim if result is some(sides) {
    counts_gulls(sides.this_way, log, remedy) and counts_gulls(sides.other_way, log, opposite)
  }

  // The counts never contradict the badge beside them.
  claim if result is some(sides) {
    match remedy_standing(log, remedy) {
      :shown | :hinted => is_larger_share(sides.other_way, sides.this_way)
      :against => is_larger_share(sides.this_way, sides.other_way)
      :not_shown | :untested => true
    }
  }

  row = trial_row(log, pair_behind(remedy))
  if row.verdict() == :nothing_to_compare { return none }
  if remedy.is_on {
    Sides { this_way: row.when_on, other_way: row.when_off }
  } else {
    Sides { this_way: row.when_off, other_way: row.when_on }
  }
}

spec fn counts_gulls(count: Count, log: [Entry], forced: Setting) -> Bool {
  count.days == log.count(entry => entry.forced == forced)
    and count.hits == log.count(entry => entry.forced == forced and entry.day.has(:gulls))
}

pub fn remedy_standing(log: [Entry], remedy: Remedy) -> Standing {
  spec plain = standing(log, Arrow { from: remedy.factor, to: :gulls })
  spec row = compare(log, :forced, remedy.factor, :gulls, only: none)
  spec own_side = if remedy.is_on { row.when_on } else { row.when_off }
  spec other_side = if remedy.is_on { row.when_off } else { row.when_on }
  spec is_against = plain is :shown | :hinted and is_larger_share(own_side, other_side)
  claim result == if is_against { :against } else { plain }

  // The player is never encouraged to take a side unless it had gulls less often.
  claim if result is :shown | :hinted { is_larger_share(other_side, own_side) }

  pair = pair_behind(remedy)
  takes_worse_side = match trial_row(log, pair).verdict() {
    :more | :perhaps_more => remedy.is_on
    :less | :perhaps_less => not remedy.is_on
    :could_be_luck | :nothing_to_compare => false
  }

  if takes_worse_side { :against } else { standing(log, pair) }
}

// Two logs that have the same forced days give the same standings, whatever was watched in each.
pub proof fn watched_days_never_count(one: [Entry], other: [Entry], pair: Arrow, remedy: Remedy) {
  require one.filter(entry => entry.forced is not none)
    == other.filter(entry => entry.forced is not none)
  claim standing(one, pair) == standing(other, pair)
  claim remedy_standing(one, remedy) == remedy_standing(other, remedy)

  sources_are_kept_apart(one, :forced, pair.from, pair.to, none)
  sources_are_kept_apart(other, :forced, pair.from, pair.to, none)
  sources_are_kept_apart(one, :forced, remedy.factor, :gulls, none)
  sources_are_kept_apart(other, :forced, remedy.factor, :gulls, none)
}
