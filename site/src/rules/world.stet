// How an airfield really works: what happens on a day, given its luck and whatever is forced.
import ./diagram { Arrow, Diagram }
import ./factor { Day, Factor, Setting, factor_count, per_factor }

pub type Roll = Int where 0 <= it < 100

// Each factor has its own roll, so forcing one can't shift the luck of another.
pub data Luck { rolls: [Roll; factor_count] }

// How many percentage points a cause adds to the chance of its effect.
pub type Points = Int where -100 <= it <= 100

pub data Influence { arrow: Arrow, points: Points }

// These are the chances, in percent, on a day when none of a factor's causes is on.
const chance_with_no_causes = 45
const chance_until_raised = 7
const chance_until_lowered = 86

pub type World {
  pub readonly causes: Diagram,
  points: [[Points; factor_count]; factor_count],
  base_chances: [Roll; factor_count],
}
  // Nothing influences anything else except along an arrow.
  claim every from: Factor, to: Factor {
    if @influence(from, to) != 0 { @causes.has(from, to) }
  }
  // Nothing on the ground changes the weather.
  claim every from: Factor { not @causes.leads_to(from, :rain) }

// Returns none if the influences repeat an arrow, form a loop or change the weather.
pub fn World.of(influences: [Influence]) -> World? {
  claim if result is some(world) { world.causes.arrows == influences.map(given => given.arrow) }
  claim if result is some(world) {
    every given in influences {
      world.influence(given.arrow.from, given.arrow.to) == given.points
    }
  }

  causes = try Diagram.of(influences.map(influence => influence.arrow))
  if Factor.all.any(from => causes.leads_to(from, :rain)) { return none }

  points =
    per_factor(from => per_factor(to => points_along(Arrow { from, to }, causes, influences)))
  World { causes, points, base_chances: per_factor(factor => base_chance(influences, factor)) }
}

fn points_along(arrow: Arrow, causes: Diagram, influences: [Influence]) -> Points {
  if not causes.has(arrow.from, arrow.to) { return 0 }
  influences.first_where(influence => influence.arrow == arrow)?.points else 0
}

// A factor starts from where its causes have the most room to move it.
fn base_chance(influences: [Influence], factor: Factor) -> Roll {
  incoming = influences.filter(influence => influence.arrow.to == factor)
  if incoming.is_empty() { return chance_with_no_causes }
  if incoming.any(influence => influence.points > 0) {
    chance_until_raised
  } else {
    chance_until_lowered
  }
}

pub fn World.influence(self, from: Factor, to: Factor) -> Points { @points[Int(from)][Int(to)] }

// Returns the world that the other arrows would make, if `cause` had no effects.
pub fn World.without_effects_of(self, cause: Factor) -> World {
  claim result.causes.arrows == @causes.arrows.filter(arrow => arrow.from != cause)
  claim every arrow in result.causes.arrows {
    result.influence(arrow.from, arrow.to) == @influence(arrow.from, arrow.to)
  }

  rest = @causes.arrows.filter(arrow => arrow.from != cause)
  World.of(rest.map(arrow => Influence { arrow, points: @influence(arrow.from, arrow.to) }))
    else panic("part of a world is a world")
}

// The percent chance of `factor`, given the rest of the day. It may be below 0 or above 100.
fn World.chance(self, factor: Factor, day: Day) -> Int {
  pulls = per_factor(cause => if day.has(cause) { @influence(cause, factor) } else { 0 })
  @base_chances[Int(factor)] + pulls.sum()
}

// A forced factor ignores its causes. Any other is left to its causes and its luck.
fn World.decide(self, factor: Factor, day: Day, luck: Luck, forced: Setting?) -> Bool {
  if forced is some(setting) and setting.factor == factor { return setting.is_on }
  luck.rolls[Int(factor)] < @chance(factor, day)
}

pub fn World.play(self, luck: Luck, forced: Setting?) -> Day {
  claim every factor: Factor { result.has(factor) == @decide(factor, result, luck, forced) }
  claim if forced is some(setting) { result.has(setting.factor) == setting.is_on }

  // Whatever is forced, each other factor goes by its own roll.
  claim every factor: Factor {
    if forced?.factor != factor {
      result.has(factor) == (luck.rolls[Int(factor)] < @chance(factor, result))
    }
  }

  // Each round settles the factors whose causes have settled. There's no loop, so they all do.
  var day = Day { factors: [false; factor_count] }
  for round in 0..factor_count {
    invariant every factor: Factor {
      if depth(@causes, factor) < round { day.has(factor) == @decide(factor, day, luck, forced) }
    }

    next = Day { factors: per_factor(factor => @decide(factor, day, luck, forced)) }
    prove every factor: Factor {
      if depth(@causes, factor) <= round { @chance(factor, next) == @chance(factor, day) }
    } by {
      prove every cause: Factor {
        if @causes.has(cause, factor) { next.has(cause) == day.has(cause) }
      } by {
        causes_come_first(@causes, cause, factor)
      }

      same_causes_give_same_chance(self, factor, next, day)
    }

    day = next
  }

  day
}

// How many factors lie upstream of this one.
spec fn depth(causes: Diagram, factor: Factor) -> Int {
  claim 0 <= result < factor_count

  Factor.all.count(other => causes.leads_to(other, factor))
}

proof fn causes_come_first(causes: Diagram, cause: Factor, effect: Factor) {
  require causes.has(cause, effect)
  claim depth(causes, cause) < depth(causes, effect)
}

proof fn same_causes_give_same_chance(world: World, factor: Factor, one: Day, other: Day) {
  require every cause: Factor {
    if world.causes.has(cause, factor) { one.has(cause) == other.has(cause) }
  }

  claim world.chance(factor, one) == world.chance(factor, other)
}

// With all else the same, a cause moves the chance of its effect by just the points on its arrow.
pub proof fn a_cause_adds_its_points(world: World, arrow: Arrow, cause_on: Day, cause_off: Day) {
  require cause_on.has(arrow.from) and not cause_off.has(arrow.from)
  require every other: Factor {
    other == arrow.from or cause_on.has(other) == cause_off.has(other)
  }

  claim world.chance(arrow.to, cause_on) - world.chance(arrow.to, cause_off)
    == world.influence(arrow.from, arrow.to)
}

// Forcing a factor changes only that factor and what lies downstream of it.
pub proof fn forcing_only_reaches_downstream(
  world: World,
  luck: Luck,
  setting: Setting,
  factor: Factor,
) {
  require not world.causes.touches(setting.factor, factor)
  claim world.play(luck, setting).has(factor) == world.play(luck, none).has(factor)
  decreases depth(world.causes, factor)

  // By induction, the factor's causes are the same on both days, and so it has the same chance.
  (forced, free) = (world.play(luck, setting), world.play(luck, none))
  prove every cause: Factor {
    if world.causes.has(cause, factor) { forced.has(cause) == free.has(cause) }
  } by {
    causes_come_first(world.causes, cause, factor)
    forcing_only_reaches_downstream(world, luck, setting, cause)
  }
}
