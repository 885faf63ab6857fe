// The six things that the log records. On any day, each of them is either on or off.
import json { Json }

pub table Factor | label: Str {
  rain           | "Rain"
  mowing         | "Mowing"
  worms          | "Worms"
  boats          | "Boats"
  van            | "Van"
  gulls          | "Gulls"
}

pub Factor is Json

pub const factor_count = 6

// Returns a value for each factor, which is at the index `Int(factor)`.
pub fn per_factor<T>(value: fn(Factor) -> T) -> [T; factor_count] {
  [value(:rain), value(:mowing), value(:worms), value(:boats), value(:van), value(:gulls)]
}

// A factor that's on, or one that's off. Trials and remedies each force one setting.
pub data Setting { factor: Factor, is_on: Bool }
pub Setting is Json

pub const settings: List<Setting> = Factor.all.flat_map(factor => {
  [Setting { factor, is_on: true }, Setting { factor, is_on: false }]
})

// What happened on one day.
pub data Day { factors: [Bool; factor_count] }

pub fn Day.has(self, factor: Factor) -> Bool { @factors[Int(factor)] }
