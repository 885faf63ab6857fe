// Says why the van and the gulls turned up together.
import ../rules/diagram { Arrow, Diagram }
import ../rules/factor { Factor }

pub fn explain_van(truth: Diagram) -> Text {
  if truth.leads_to(:gulls, :van) {
    return "The manager had it backwards. The van doesn't bring the gulls: the gulls bring the van."
  }

  shared = common_cause(truth) else return "The van and the gulls only turned up together by luck."
  if truth.has(:van, :gulls) {
    return "The van drives gulls away. It only looked guilty because both depend on the {shared.name}."
  }

  "The van has no effect on the gulls. They turn up together because both depend on the {shared.name}."
}

// Of the factors that lead to both the van and the gulls, returns one that leads to none of the
// rest.
fn common_cause(whole_truth: Diagram) -> Factor? {
  // Whatever only reaches the gulls by way of the van is no cause of the manager's mistake.
  var truth = copy whole_truth
  truth.remove(Arrow { from: :van, to: :gulls })
  shared =
    Factor.all.filter(factor => truth.leads_to(factor, :van) and truth.leads_to(factor, :gulls))
  shared.first_where(factor => not shared.any(other => truth.leads_to(factor, other)))
}
