import ../rules/airfield { Charted }

test "each airfield has its own reason for the manager's mistake" {
  expect Charted.all.map(place => explain_van(place.airfield().season.world.causes)) == [
    "The manager had it backwards. The van doesn't bring the gulls: the gulls bring the van.",
    "The van has no effect on the gulls. They turn up together because both depend on the boats.",
    "The van drives gulls away. It only looked guilty because both depend on the mowing.",
  ]
}

test "a factor that only acts on the van isn't blamed for the manager's mistake" {
  truth = Diagram.of([
    Arrow { from: :rain, to: :van }, Arrow { from: :van, to: :gulls },
    Arrow { from: :boats, to: :van }, Arrow { from: :boats, to: :gulls },
  ]) else panic("there's no loop")
  expect explain_van(truth).ends_with("both depend on the boats.")
}
