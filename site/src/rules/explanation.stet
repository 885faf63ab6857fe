// Works out why the van and the gulls turn up together. Arrows alone can't tell, since a chain of
// them may keep its effect away, so each answer is also tried on the season.
import ./diagram { Arrow, Diagram }
import ./factor { Factor }
import ./season { Season }

pub type Explanation =
  | gulls_bring_van(common_causes: List<Factor>)
  | van_does_nothing(common_causes: List<Factor>)
  | van_drives_gulls_away(common_causes: List<Factor>)

// Returns none if no explanation fits. The tests find one at every airfield that can be played.
pub fn explain(season: Season) -> Explanation? {
  spec truth = season.world.causes
  claim match result {
    some(:gulls_bring_van(causes)) => season.sway(:gulls, :van) > 0
      and not truth.leads_to(:van, :gulls)
      and (causes.is_empty() or are_to_blame(causes, season.without_effects_of(:gulls)))
    some(:van_does_nothing(causes)) =>
      not truth.leads_to(:van, :gulls) and are_to_blame(causes, season)
    some(:van_drives_gulls_away(causes)) =>
      season.sway(:van, :gulls) < 0 and are_to_blame(causes, season)
    none => true
  }

  diagram = season.world.causes
  if diagram.leads_to(:gulls, :van) and season.sway(:gulls, :van) > 0 {
    // Whatever brings the gulls then brings the van too, so a common cause has to do it without
    // them.
    return :gulls_bring_van(common_causes(season.without_effects_of(:gulls)))
  }

  causes = common_causes(season)
  if causes.is_empty() { return none }
  if not diagram.leads_to(:van, :gulls) { return :van_does_nothing(causes) }
  if season.sway(:van, :gulls) < 0 { :van_drives_gulls_away(causes) } else { none }
}

// Each of them lies upstream of both the van and the gulls, and brings both or keeps both away.
spec fn are_to_blame(causes: [Factor], season: Season) -> Bool {
  not causes.is_empty() and every cause in causes {
    season.world.causes.leads_to(cause, :van)
      and season.world.causes.leads_to(cause, :gulls)
      and ((season.sway(cause, :van) > 0 and season.sway(cause, :gulls) > 0)
        or (season.sway(cause, :van) < 0 and season.sway(cause, :gulls) < 0))
  }
}

fn common_causes(season: Season) -> List<Factor> {
  claim result.is_empty() or are_to_blame(result, season)

  diagram = season.world.causes
  shared =
    Factor.all.filter(factor => reaches_both(diagram, factor) and moves_both_alike(season, factor))
  named = worth_naming(diagram, shared)
  shared.filter(factor => named.has(factor))
}

fn moves_both_alike(season: Season, factor: Factor) -> Bool {
  (van, gulls) = (season.sway(factor, :van), season.sway(factor, :gulls))
  min(van, gulls) > 0 or max(van, gulls) < 0
}

fn reaches_both(diagram: Diagram, factor: Factor) -> Bool {
  diagram.leads_to(factor, :van) and diagram.leads_to(factor, :gulls)
}

// Starts from the shared causes that are nearest to the van and the gulls. One that's further
// upstream is only worth naming if it still reaches both when those already named are held still.
fn worth_naming(truth: Diagram, shared: [Factor]) -> List<Factor> {
  var rest = copy truth, named = List<Factor>()
  for factor in shared.sorted_by(cause => shared.count(other => truth.leads_to(cause, other))) {
    if not reaches_both(rest, factor) { continue }
    named.push(factor)
    hold_still(edit rest, factor)
  }

  named
}

// Nothing passes through a factor that's held still.
fn hold_still(edit diagram: Diagram, factor: Factor) {
  for to in Factor.all { diagram.remove(Arrow { from: factor, to }) }
}
