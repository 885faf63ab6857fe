// A plain model of an airfield's odds. It works from the links alone, and shares no code with
// World.
import ./airfield { AirfieldNumber, airfield_numbered }
import ./factor { Day, Factor, Setting, settings }
import ./link { Link }
import ./world { Luck }

// The percent chance of `factor` on a day like this one.
fn chance(links: [Link], forced: [Setting], factor: Factor, day: Day) -> Int {
  if forced.first_where(setting => setting.factor == factor) is some(setting) {
    return if setting.is_on { 100 } else { 0 }
  }

  causes = links.filter(link => link.to == factor)
  base = if causes.is_empty() { 45 } else if causes.all(link => link.points < 0) { 86 } else { 7 }
  (base + causes.filter(link => day.has(link.from)).sum(link => link.points)).clamp(0, 100)
}

test "a day follows the revealed links and its luck" (
  number: AirfieldNumber,
  lucks: List<Luck>,
  forced: Setting?,
) {
  airfield = airfield_numbered(number)
  held = settings.filter(setting => setting == forced)
  for luck in lucks {
    day = airfield.season.world.play(luck, forced)
    for factor in Factor.all {
      expect day.has(factor)
        == (luck.rolls[Int(factor)] < chance(airfield.links, held, factor, day))
    }
  }
}
