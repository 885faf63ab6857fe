// Every way in which one factor might act on another. Each airfield has a few of them.
import ./diagram { Arrow }
import ./factor { Factor }
import ./world { Influence, Points }

pub table Link            | from: Factor | to: Factor | points: Points | story: Str {
  rain_stops_mowing       | :rain        | :mowing    | -68            | "Wet grass clogs the mower."
  rain_raises_worms       | :rain        | :worms     | 80             | "Rain drives the worms up out of the turf."
  rain_keeps_boats_home   | :rain        | :boats     | -70            | "The boats stay in harbour in foul weather."
  rain_brings_boats       | :rain        | :boats     | 78             | "Squalls send the boats to fish the sheltered bay."
  rain_grounds_hawks      | :rain        | :van       | -70            | "Hawks won't fly in the wet, so the van stays away."
  rain_brings_gulls       | :rain        | :gulls     | 80             | "Gulls sit out bad weather on the open tarmac."
  mowing_raises_worms     | :mowing      | :worms     | 72             | "The mower's rumble brings worms to the surface."
  mowing_books_van        | :mowing      | :van       | 80             | "An old contract books the falconer for mowing days."
  mowing_brings_gulls     | :mowing      | :gulls     | 90             | "Gulls follow the mower for the insects that it stirs up."
  worms_stop_mowing       | :worms       | :mowing    | -70            | "Worm casts blunt the blades, so mowing is put off."
  worms_bring_boats       | :worms       | :boats     | 76             | "The skippers go out when there's bait to be dug."
  worms_bring_van         | :worms       | :van       | 78             | "The falconer is an angler, and drops by for bait."
  worms_feed_gulls        | :worms       | :gulls     | 84             | "Worms on the grass are an easy meal."
  boats_borrow_groundsman | :boats       | :mowing    | -70            | "The groundsman crews on his sister's boat."
  boats_bring_van         | :boats       | :van       | 80             | "The falconer drives down to buy fish, and calls in."
  boats_bring_gulls       | :boats       | :gulls     | 84             | "Gulls trail the boats, then digest on the warm runway."
  boats_lure_gulls        | :boats       | :gulls     | -72            | "When the boats are out, the gulls go to sea after them."
  van_scares_gulls        | :van         | :gulls     | -48            | "The falcon really does scare gulls off."
  gulls_stop_mowing       | :gulls       | :mowing    | -70            | "The groundsman won't mow while he's being dive-bombed."
  gulls_guide_boats       | :gulls       | :boats     | 76             | "Skippers take a crowd of gulls as a sign of fish."
  gulls_summon_van        | :gulls       | :van       | 82             | "When gulls gather, the tower phones the falconer."
}

pub fn Link.arrow(self) -> Arrow { Arrow { from: @from, to: @to } }

pub fn Link.influence(self) -> Influence { Influence { arrow: @arrow(), points: @points } }
