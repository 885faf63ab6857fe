// A plain model of an airfield's odds. It works from the links alone, and shares no code with
// World.
import ./airfield { AirfieldNumber, airfield_numbered }
import ./factor { Day, Factor, Setting, per_factor, settings }
import ./link { Link }
import ./world { Luck }

// The percent chance of `factor` on a day like this one.
fn chance(links: [Link], forced: [Setting], factor: Factor, day: Day) -> Int {
  if forced.first_where(setting => setting.factor == factor) is some(setting) {
    return if setting.is_on { 100 } else { 0 }
  }

  causes = links.filter(link => link.to == factor)
  base = if causes.is_empty() { 45 } else if causes.all(link => link.points < 0) { 86 } else { 7 }
  (base + causes.filter(link => day.has(link.from)).sum(link => link.points)).clamp(0, 100)
}

// The exact probability that all of `factors` are on, added up over the 64 possible days.
pub fn probability(links: [Link], forced: [Setting], factors: [Factor]) -> F64 {
  var total = 0.0
  for bits in 0..64 {
    day = Day { factors: per_factor(factor => (bits >> Int(factor)) & 1 == 1) }
    if not factors.all(factor => day.has(factor)) { continue }
    var share = 1.0
    for factor in Factor.all {
      percent = chance(links, forced, factor, day)
      share *= F64(if day.has(factor) { percent } else { 100 - percent }) / 100.0
    }

    total += share
  }

  total
}

// How much likelier `effect` is with `cause` held on than with it held off.
pub fn lift(links: [Link], cause: Factor, effect: Factor) -> F64 {
  probability(links, [Setting { factor: cause, is_on: true }], [effect])
    - probability(links, [Setting { factor: cause, is_on: false }], [effect])
}

test "a day follows the revealed links and its luck" (
  number: AirfieldNumber,
  lucks: List<Luck>,
  forced: Setting?,
) {
  airfield = airfield_numbered(number)
  held = settings.filter(setting => setting == forced)
  for luck in lucks {
    day = airfield.season.world.play(luck, forced)
    for factor in Factor.all {
      expect day.has(factor)
        == (luck.rolls[Int(factor)] < chance(airfield.links, held, factor, day))
    }
  }
}
