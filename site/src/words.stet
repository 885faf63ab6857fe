// The page's words for the things in its rules.
import ./rules/diagram { Arrow }
import ./rules/factor { Day, Factor, Setting }
import ./rules/season { days_per_week }

const weekdays = ["Monday", "Tuesday", "Wednesday", "Thursday", "Friday", "Saturday", "Sunday"]

// A date counts the days since the season began, from 0.
pub fn describe_date(date: Int) -> Text {
  "Week {date / days_per_week + 1}, {weekdays[date % days_per_week]}"
}

// Lists factors as in "rain, van and gulls".
pub fn list_factors(factors: [Factor]) -> Text {
  last = factors.last() else return "nothing"
  if factors.size == 1 { return last.name }
  others = factors[..factors.size - 1].map(factor => factor.name)
  "{others.join(", ")} and {last.name}"
}

pub fn describe_day(day: Day) -> Text {
  present = Factor.all.filter(factor => day.has(factor))
  if present.is_empty() { "A quiet day" } else { "A day of {list_factors(present)}" }
}

pub fn describe_setting(setting: Setting) -> Text {
  if setting.is_on { setting.factor.label } else { "No {setting.factor.name}" }
}

pub fn describe_chain(factors: [Factor]) -> Text { factors.map(factor => factor.label).join(" → ") }

pub fn describe_arrow(arrow: Arrow) -> Text { describe_chain([arrow.from, arrow.to]) }

pub fn on_or_off(is_on: Bool) -> Str {
  if is_on { "on" } else { "off" }
}

pub fn pounds(amount: Int) -> Text { "£{amount.with_commas()}" }

// What has to be done to force a factor on or off.
pub fn measure_for(setting: Setting) -> Str { measures(setting.factor, setting.is_on) }

table measures(factor: Factor, is_on: Bool) -> Str {
  :rain   | true  => "Seed the clouds"
  :rain   | false => "Chase the clouds away"
  :mowing | true  => "Mow every day"
  :mowing | false => "Let the grass grow"
  :worms  | true  => "Scatter worms"
  :worms  | false => "Sweep up the worms"
  :boats  | true  => "Charter the boats"
  :boats  | false => "Keep the boats in port"
  :van    | true  => "Book the van daily"
  :van    | false => "Ban the van"
  :gulls  | true  => "Put out chips"
  :gulls  | false => "Net the runway"
}

expect describe_date(0) == "Week 1, Monday"
expect describe_date(181) == "Week 26, Sunday"
expect list_factors([:van]) == "van"
expect list_factors([:rain, :van, :gulls]) == "rain, van and gulls"
