// Says why the van and the gulls turned up together.
import ../rules/explanation { explain }
import ../rules/season { Season }
import ../words { list_factors }

pub fn explain_van(season: Season) -> Text {
  match explain(season) {
    some(:gulls_bring_van(causes)) => {
      also = if causes.is_empty() { "" } else { " Both also depend on the {list_factors(causes)}." }
      "The manager had it backwards. The van doesn't bring the gulls: the gulls bring the van.{also}"
    }
    some(:van_does_nothing(causes)) => "The van has no effect on the gulls. They turn up together because both depend on the {list_factors(causes)}."
    some(:van_drives_gulls_away(causes)) => "The van drives gulls away. It only looked guilty because both depend on the {list_factors(causes)}."
    none => "The true diagram shows what the van had to do with the gulls."
  }
}
