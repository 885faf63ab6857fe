// Counts the days in the log. A count draws on watched days or on forced ones, and never on both.
import ./factor { Factor, Setting }
import ./season { Entry }

pub type Source = watched | forced

// A set of days: those on which `cause` was seen, or was forced. `only` narrows it further.
pub data Group { source: Source, cause: Setting, only: Setting? = none }

// Something happened on `hits` of these `days`.
pub data Count { hits: Size, days: Size } where hits <= days

// How often something happened with its supposed cause on, and with it off.
pub data Comparison { when_on: Count, when_off: Count }

pub type Verdict = more | perhaps_more | could_be_luck | perhaps_less | less | nothing_to_compare

fn shows(entry: Entry, setting: Setting) -> Bool { entry.day.has(setting.factor) == setting.is_on }

fn Group.includes(self, entry: Entry) -> Bool {
  if @only is some(setting) and not shows(entry, setting) { return false }
  match @source {
    :watched => entry.forced is none and shows(entry, @cause)
    :forced => entry.forced == @cause
  }
}

pub fn Group.count(self, log: [Entry], effect: Factor) -> Count {
  claim is_exact(result, log, self, effect)

  Count {
    hits: log.count(entry => @includes(entry) and entry.day.has(effect)),
    days: log.count(entry => @includes(entry)),
  }
}

spec fn is_exact(count: Count, log: [Entry], group: Group, effect: Factor) -> Bool {
  count.days == log.count(entry => belongs(entry, group))
    and count.hits == log.count(entry => belongs(entry, group) and entry.day.has(effect))
}

// This says which days a table's heading promises, apart from the code that finds them.
spec fn belongs(entry: Entry, group: Group) -> Bool {
  is_in_column = match entry.forced {
    none => group.source == :watched and entry.day.has(group.cause.factor) == group.cause.is_on
    some(setting) => group.source == :forced and setting == group.cause
  }

  passes_filter = match group.only {
    none => true
    some(setting) => entry.day.has(setting.factor) == setting.is_on
  }

  is_in_column and passes_filter
}

pub fn compare(
  log: [Entry],
  source: Source,
  cause: Factor,
  effect: Factor,
  only: Setting? = none,
) -> Comparison {
  spec on = Setting { factor: cause, is_on: true }
  spec off = Setting { factor: cause, is_on: false }
  claim is_exact(result.when_on, log, Group { source, cause: on, only }, effect)
  claim is_exact(result.when_off, log, Group { source, cause: off, only }, effect)

  with_cause = Group { source, cause: Setting { factor: cause, is_on: true }, only }
  without_cause = Group { source, cause: Setting { factor: cause, is_on: false }, only }
  Comparison { when_on: with_cause.count(log, effect), when_off: without_cause.count(log, effect) }
}

// No forced day moves a figure for watched days, and no watched day moves one for forced days.
pub proof fn sources_are_kept_apart(
  log: [Entry],
  source: Source,
  cause: Factor,
  effect: Factor,
  only: Setting?,
) {
  spec own_days = log.filter(entry => (entry.forced is none) == (source == :watched))
  claim compare(log, source, cause, effect, only: only)
    == compare(own_days, source, cause, effect, only: only)
}

// Every watched day is in just one of a watched table's two columns.
pub proof fn no_watched_day_is_lost(log: [Entry], cause: Factor, effect: Factor) {
  spec row = compare(log, :watched, cause, effect)
  claim row.when_on.days + row.when_off.days == log.count(entry => entry.forced is none)
}

// A forced table has every day of its own factor's trials, and no day of another's.
pub proof fn no_forced_day_is_lost(log: [Entry], cause: Factor, effect: Factor) {
  spec row = compare(log, :forced, cause, effect)
  claim row.when_on.days + row.when_off.days == log.count(entry => entry.forced?.factor == cause)
}

// A gap has to be rarer than this among all the ways that its hits could have fallen, to get a word
// with a question mark, or one without. Between two whole weeks, the rough verdict is stricter.
const suggestive_chance = 0.1
const convincing_chance = 0.02

// The word for a gap. The rough verdict makes too much of a short column, so it's toned down
// wherever the exact odds don't bear it out.
pub fn Comparison.verdict(self) -> Verdict {
  claim (result == :nothing_to_compare) == (@when_on.days == 0 or @when_off.days == 0)

  // The word never points the other way from the figures beside it.
  claim if result is :more | :perhaps_more { is_larger_share(@when_on, @when_off) }
  claim if result is :less | :perhaps_less { is_larger_share(@when_off, @when_on) }

  rough = @rough_verdict()
  (chance, hedged) = match rough {
    :more | :perhaps_more => (chance_of_lead(@when_on, @when_off), Verdict.perhaps_more)
    :less | :perhaps_less => (chance_of_lead(@when_off, @when_on), Verdict.perhaps_less)
    :could_be_luck | :nothing_to_compare => return rough
  }

  if chance >= suggestive_chance { return :could_be_luck }
  if chance >= convincing_chance { hedged } else { rough }
}

// The chance that `leader` would have at least its hits, if both columns' were dealt at random
// among their days. This is Fisher's exact test.
fn chance_of_lead(leader: Count, other: Count) -> F64 {
  hits = leader.hits + other.hits
  var deals = 0.0
  for dealt in leader.hits..=min(hits, leader.days) {
    deals += ways_to_pick(dealt, leader.days) * ways_to_pick(hits - dealt, other.days)
  }

  deals / ways_to_pick(hits, leader.days + other.days)
}

fn ways_to_pick(picked: Int, among: Int) -> F64 {
  var ways = 1.0
  for taken in 0..picked { ways = ways * F64(among - taken) / F64(taken + 1) }
  ways
}

// These are chi-squared scores, in hundredths. Unless a column is short, luck alone reaches the
// first about one time in 20, and the second about one time in 100.
const suggestive_score = 384
const convincing_score = 663

// Weighs a gap by the "N - 1" chi-squared test. Airfields are made up by this, so a change to it
// would swap them under saved games. The player is shown `verdict`.
pub fn Comparison.rough_verdict(self) -> Verdict {
  (on, off) = (@when_on, @when_off)
  if on.days == 0 or off.days == 0 { return :nothing_to_compare }

  gap = on.hits * off.days - off.hits * on.days
  if gap == 0 { return :could_be_luck }

  (days, hits) = (on.days + off.days, on.hits + off.hits)
  score = 100 * (days - 1) * gap * gap / (on.days * off.days * hits * (days - hits))
  if score < suggestive_score { return :could_be_luck }
  if score < convincing_score {
    return if gap > 0 { :perhaps_more } else { :perhaps_less }
  }

  if gap > 0 { :more } else { :less }
}

pub spec fn is_larger_share(one: Count, other: Count) -> Bool {
  one.hits * other.days > other.hits * one.days
}
