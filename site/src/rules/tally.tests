import ./factor { Day, per_factor }

const van_on = Setting { factor: :van, is_on: true }
const van_off = Setting { factor: :van, is_on: false }
const mowing_on = Setting { factor: :mowing, is_on: true }

fn day_with(factors: [Factor], forced: Setting? = none) -> Entry {
  Entry { day: Day { factors: per_factor(factor => factors.has(factor)) }, forced }
}

fn mixed_log() -> List<Entry> {
  [
    day_with([:van, :gulls, :mowing]),
    day_with([:van, :gulls]),
    day_with([:van]),
    day_with([:mowing]),
    day_with([:van, :mowing], forced: van_on),
    day_with([:van, :gulls], forced: van_on),
    day_with([:gulls], forced: van_off),
    day_with([:van, :gulls, :mowing], forced: mowing_on),
  ]
}

fn figures(row: Comparison) -> Text {
  "{row.when_on.hits}/{row.when_on.days} and {row.when_off.hits}/{row.when_off.days}"
}

test "watched days, forced days and the days of other trials are counted apart" {
  expect figures(compare(mixed_log(), :watched, :van, :gulls)) == "2/3 and 0/1"
  expect figures(compare(mixed_log(), :forced, :van, :gulls)) == "1/2 and 1/1"
  expect figures(compare(mixed_log(), :forced, :rain, :gulls)) == "0/0 and 0/0"
}

test "a filter narrows both sources" {
  expect figures(compare(mixed_log(), :watched, :van, :gulls, only: mowing_on)) == "1/1 and 0/1"
  expect figures(compare(mixed_log(), :forced, :van, :gulls, only: mowing_on)) == "0/1 and 0/0"
}

fn verdict_of(on: (Size, Size), off: (Size, Size)) -> Verdict {
  when_on = Count { hits: on.0, days: on.1 }
  Comparison { when_on, when_off: Count { hits: off.0, days: off.1 } }.verdict()
}

test "between two single weeks, a gap of four days is a hint, and five is convincing" {
  for on in 0..=7 {
    for off in 0..=7 {
      expected: Verdict = match on - off {
        5..=7 => :more
        4 => :perhaps_more
        -3..=3 => :could_be_luck
        -4 => :perhaps_less
        else => :less
      }

      expect verdict_of((on, 7), (off, 7)) == expected
    }
  }
}

test "more days let a smaller gap stand out" {
  expect verdict_of((6, 10), (4, 10)) == :could_be_luck
  expect verdict_of((60, 100), (40, 100)) == :more
  expect verdict_of((7, 7), (0, 0)) == :nothing_to_compare
}

// How many standard errors apart the two shares are. This is the "N - 1" test as a z-test.
fn standard_errors(on: (Size, Size), off: (Size, Size)) -> F64 {
  days = F64(on.1 + off.1)
  pooled = F64(on.0 + off.0) / days
  variance = pooled * (1.0 - pooled) * (1.0 / F64(on.1) + 1.0 / F64(off.1)) * days / (days - 1.0)
  if variance == 0.0 { return 0.0 }
  (F64(on.0) / F64(on.1) - F64(off.0) / F64(off.1)) / variance.sqrt()
}

// The chance that the first column would do this well, if the hits were shuffled among the days.
fn chance_by_shuffling(first: (Size, Size), second: (Size, Size)) -> F64 {
  (firsts, seconds) = (spread(first.1, 0.5), spread(second.1, 0.5))
  var as_good = 0.0, all = 0.0
  for hits, chance in firsts {
    rest = seconds.get(first.0 + second.0 - hits) else continue
    all += chance * rest
    if hits >= first.0 { as_good += chance * rest }
  }

  as_good / all
}

test "columns of any length get their word at one chance in 20, and one in 100" {
  (on_days, off_days) = (each(1, 7, 20, 91), each(1, 14, 36, 91))
  for on_hits in 0..=on_days {
    for off_hits in 0..=off_days {
      on = (on_hits, on_days)
      off = (off_hits, off_days)
      z = standard_errors(on, off)

      // The code rounds the thresholds, so a gap that's right on one may go either way.
      if [1.960, 2.576].any(threshold => (z.abs() - threshold).abs() < 0.002) { continue }
      if z.abs() < 1.960 {
        expect verdict_of(on, off) == :could_be_luck
        continue
      }

      shuffled = if z > 0.0 { chance_by_shuffling(on, off) } else { chance_by_shuffling(off, on) }
      expect verdict_of(on, off) == word_at(z, shuffled)
    }
  }
}

fn word_at(z: F64, shuffled: F64) -> Verdict {
  if shuffled >= 0.1 { return :could_be_luck }
  if z > 2.576 and shuffled < 0.02 { return :more }
  if z < -2.576 and shuffled < 0.02 { return :less }
  if z > 0.0 { :perhaps_more } else { :perhaps_less }
}

// The chance of each number of hits, if each day has the same chance whatever its column.
fn spread(days: Size, chance: F64) -> List<F64> {
  var chances: List<F64> = [1.0]
  for _ in 0..days {
    (if_missed, if_hit) = (chances + [0.0], [0.0] + chances)
    chances =
      List.filled_by(if_hit.size, hits => if_missed[hits] * (1.0 - chance) + if_hit[hits] * chance)
  }

  chances
}

// How often a suspect that has no effect at all gets one of these words.
fn chance_of_a_fluke(words: [Verdict], on_days: Size, off_days: Size, chance: F64) -> F64 {
  var total = 0.0
  off_chances = spread(off_days, chance)
  for on_hits, on_chance in spread(on_days, chance) {
    for off_hits, off_chance in off_chances {
      if words.has(verdict_of((on_hits, on_days), (off_hits, off_days))) {
        total += on_chance * off_chance
      }
    }
  }

  total
}

test "luck alone earns a word no more than about once in 100, or with a question mark once in 20" {
  (few, many) = (each(1, 2, 3, 4, 7, 14), each(7, 14, 30, 56, 168))
  for chance in [0.02, 0.07, 0.15, 0.3, 0.5, 0.86, 0.97] {
    for (on, off) in [(few, many), (many, few)] {
      expect chance_of_a_fluke([:more, :less], on, off, chance) < 0.015
      expect chance_of_a_fluke([:more, :perhaps_more, :perhaps_less, :less], on, off, chance) < 0.07
    }
  }
}
