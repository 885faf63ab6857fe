import ../rules/airfield { Charted, airfield_numbered, last_number }
import ../rules/diagram { Arrow }
import ../rules/factor { Factor, Setting }
import ../rules/link { Link }
import ../rules/odds { lift, probability }
import ../rules/world { Influence, Points, World }

test "each airfield has its own reason for the manager's mistake" {
  expect Charted.all.map(place => explain_van(place.airfield().season)) == [
    "The manager had it backwards. The van doesn't bring the gulls: the gulls bring the van.",
    "The van has no effect on the gulls. They turn up together because both depend on the boats.",
    "The van drives gulls away. It only looked guilty because both depend on the mowing.",
  ]
}

fn season_of(arrows: [(Factor, Factor, Points)]) -> Season {
  influences = arrows.map(((from, to, points)) => Influence { arrow: Arrow { from, to }, points })
  Season(World.of(influences) else panic("there's no loop"), 1)
}

test "a factor that only acts on the van isn't blamed for the manager's mistake" {
  season =
    season_of([(:rain, :van, -70), (:van, :gulls, -48), (:boats, :van, 80), (:boats, :gulls, 84)])
  expect explain_van(season).ends_with("both depend on the boats.")
}

test "a van that really brings gulls isn't said to drive them away" {
  season = season_of([(:van, :gulls, 40), (:boats, :van, 80), (:boats, :gulls, 40)])
  expect explain_van(season) == "The true diagram shows what the van had to do with the gulls."
}

fn moral_at(number: Int) -> Text { explain_van(airfield_numbered(number).season) }

// At these, the gulls stop the mowing, and it's the mowing that books the van.
test "gulls that keep the van away aren't said to bring it" {
  expect moral_at(each(544, 877))
    == "The van has no effect on the gulls. They turn up together because both depend on the boats."
  expect moral_at(88).ends_with("because both depend on the worms and boats.")
}

test "rain that brings the gulls and grounds the van isn't why they turn up together" {
  expect moral_at(444).ends_with("because both depend on the mowing.")
}

test "where two causes each bring the van and the gulls together, both are named" {
  expect moral_at(765).ends_with("because both depend on the rain and worms.")
}

// At 8, the mowing books the van, but it only reaches the gulls through the worms.
test "a cause that another one accounts for isn't named" {
  expect moral_at(8).ends_with("because both depend on the worms.")
}

// At 4 the mowing books the van and brings the gulls, which is most of why they go together.
test "a shared cause is named even where the gulls also bring the van" {
  expect moral_at(4).ends_with("the gulls bring the van. Both also depend on the mowing.")
}

const rounding = 1e-9

// This is above 0 if the van and the gulls turn up together more often than they would by chance.
fn togetherness(links: [Link], held: [Setting]) -> F64 {
  probability(links, held, [:van, :gulls])
    - probability(links, held, [:van]) * probability(links, held, [:gulls])
}

// Each named factor moves the van and the gulls the same way. Hold them all still, in any way, and
// the two no longer go together.
fn accounts_for_it(links: [Link], named: [Factor]) -> Bool {
  named.all(cause => lift(links, cause, :van) * lift(links, cause, :gulls) > rounding)
    and List.filled_by(1 << named.size, bits => bits).all(bits => {
      held = List.filled_by(named.size, at => Setting {
        factor: named[at],
        is_on: (bits >> at) & 1 == 1,
      })

      togetherness(links, held) < rounding
    })
}

// Whichever reason it gives, nothing else is left that brings the van and the gulls together.
fn is_true(moral: Str, links: [Link]) -> Bool {
  van_effect = lift(links, :van, :gulls)
  (opening, ending) = moral.cut_text(" depend on the ")
  named = Factor.all.filter(factor => (ending else "").contains(factor.name))
  match opening.strip_suffix(" Both also") else opening {
    "The manager had it backwards. The van doesn't bring the gulls: the gulls bring the van." =>
      van_effect.abs() < rounding
        and lift(links, :gulls, :van) > rounding
        and accounts_for_it(links.filter(link => link.from != :gulls), named)
    "The van has no effect on the gulls. They turn up together because both" =>
      van_effect.abs() < rounding and accounts_for_it(links, named)
    "The van drives gulls away. It only looked guilty because both" =>
      van_effect < -rounding and accounts_for_it(links, named)
    else => false
  }
}

test "at every airfield, the moral is the whole truth by the exact odds" {
  set_time_limit(2m)
  var untrue = List<Int>()
  for number in 1..=last_number {
    airfield = airfield_numbered(number)
    expect togetherness(airfield.links, []) > rounding
    if not is_true(explain_van(airfield.season), airfield.links) { untrue.push(number) }
  }

  expect untrue == []
}
