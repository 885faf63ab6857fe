import ./factor { Day, Factor, per_factor }

const van_to_gulls = Arrow { from: :van, to: :gulls }

// Returns days with the van on or off, of which the first `hits` have gulls.
fn van_days(is_on: Bool, hits: Int, days: Int, is_forced: Bool = true) -> List<Entry> {
  List.filled_by(days, date => Entry {
    day: Day {
      factors: per_factor(it => if it == :van { is_on } else { it == :gulls and date < hits }),
    },
    forced: if is_forced { Setting { factor: :van, is_on } } else { none },
  })
}

// The standings of Van → Gulls, of booking the van and of banning it.
fn standings(log: [Entry]) -> List<Standing> {
  [
    standing(log, van_to_gulls),
    remedy_standing(log, Setting { factor: :van, is_on: true }),
    remedy_standing(log, Setting { factor: :van, is_on: false }),
  ]
}

test "each word in a forced table has its standing, and a remedy on the worse side is against" {
  for on in 0..=7 {
    for off in 0..=7 {
      expected: List<Standing> = match on - off {
        5..=7 => [:shown, :against, :shown]
        4 => [:hinted, :against, :hinted]
        -3..=3 => [:not_shown, :not_shown, :not_shown]
        -4 => [:hinted, :hinted, :against]
        else => [:shown, :shown, :against]
      }

      expect standings(van_days(true, on, 7) + van_days(false, off, 7)) == expected
    }
  }
}

test "a pair is untested until its cause has been forced both ways, whatever was watched" {
  watched = van_days(true, 30, 30, is_forced: false) + van_days(false, 0, 30, is_forced: false)
  for trials in [[], van_days(true, 7, 7), van_days(false, 0, 7)] {
    expect standings(watched + trials) == [:untested, :untested, :untested]
  }

  both = van_days(true, 3, 7) + van_days(false, 3, 7)
  expect standings(watched + both) == [:not_shown, :not_shown, :not_shown]
  expect standing(both, Arrow { from: :gulls, to: :van }) == :untested
}

test "the worse side is the one with the larger share of days with gulls, and not the more days" {
  expect standings(van_days(true, 7, 7) + van_days(false, 9, 56)) == [:shown, :against, :shown]
}
