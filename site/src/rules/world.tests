fn influence(from: Factor, to: Factor, points: Points) -> Influence {
  Influence { arrow: Arrow { from, to }, points }
}

// The chain runs against the order in which the factors are listed, so one pass wouldn't settle it.
fn chain_world() -> World {
  influences = [
    influence(:gulls, :van, 80), influence(:van, :worms, 60), influence(:worms, :mowing, -70),
  ]
  World.of(influences) else panic("a chain has no loop")
}

fn factors_on(day: Day) -> List<Factor> { Factor.all.filter(factor => day.has(factor)) }

test "a cause passes all the way down a chain" {
  world = chain_world()
  expect factors_on(world.play(Luck { rolls: [50, 50, 50, 50, 50, 44] }, none))
    == [:worms, :van, :gulls]
  expect factors_on(world.play(Luck { rolls: [50, 50, 50, 50, 50, 45] }, none)) == [:mowing]
}

test "forcing the middle of a chain leaves its cause alone" {
  luck = Luck { rolls: [0, 50, 50, 50, 50, 0] }
  day = chain_world().play(luck, Setting { factor: :van, is_on: false })
  expect factors_on(day) == [:rain, :mowing, :gulls]
}

test "two causes add their points together" {
  world =
    World.of([influence(:mowing, :gulls, 90), influence(:van, :gulls, -45)]) else panic("no loop")
  expect world.play(Luck { rolls: [99, 0, 99, 99, 0, 51] }, none).has(:gulls)
  expect not world.play(Luck { rolls: [99, 0, 99, 99, 0, 52] }, none).has(:gulls)
}

test "no world has a loop, or anything that changes the weather" {
  expect World.of([influence(:van, :gulls, 50), influence(:gulls, :van, 50)]) is none
  expect World.of([influence(:boats, :rain, 50)]) is none
}
