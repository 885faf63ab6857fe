// The airfields that can be played. An airfield's number settles its causes and its season's luck.
import ./factor { Setting }
import ./link { Link }
import ./season { Remedy, Season }
import ./uncharted { make_up_airfield }
import ./world { World }

pub type Airfield {
  pub readonly name: Text,
  pub readonly memo: Text,
  pub readonly links: List<Link>,
  pub readonly season: Season,
}
  // The links that the ending reveals are the very ones that made the season's days.
  claim @season.world.causes.arrows == @links.map(link => link.arrow())
  claim every link in @links { @season.world.influence(link.from, link.to) == link.points }

// Returns none if the links don't make a world.
pub fn Airfield.of(name: Str, memo: Str, take links: List<Link>, seed: Int) -> Airfield? {
  world = try World.of(links.map(link => link.influence()))
  Airfield { name, memo, links, season: Season(world, seed) }
}

// The first few numbers are the charted airfields, and the rest are made up.
pub type AirfieldNumber = Int where 1 <= it <= last_number

pub const last_number = 999

// At every airfield, the manager wants to get rid of the falconer.
pub const managers_remedy: Remedy = Setting { factor: :van, is_on: false }

// Each seed is one whose opening weeks tell the airfield's story clearly, and whose first trials of
// the van aren't spoiled by a fluke.
pub table Charted | title: Str      | seed: Int | memo: Str {
  saltings        | "Saltings"      | 169       | "Every time that falconer's van turns up, my runway is white with gulls. The van brings them. I'm banning it, unless you have a better idea."
  herring_point   | "Herring Point" | 100       | "I heard about Saltings, but it's different here. Van comes, gulls come. I think they like the colour. Talk me out of a ban, if you can."
  kestrel_down    | "Kestrel Down"  | 26        | "We pay that man to scare gulls, and we get more of them when he's here than when he isn't. It's all in the log. The van has to go."
}

fn links_at(place: Charted) -> List<Link> {
  match place {
    // The gulls bring the van, and not the other way round.
    :saltings => [
      :rain_raises_worms, :mowing_raises_worms, :worms_feed_gulls, :gulls_summon_van,
      :rain_keeps_boats_home,
    ]
    // The van and the gulls have a cause in common.
    :herring_point => [
      :rain_brings_boats, :boats_bring_gulls, :boats_bring_van, :rain_raises_worms,
      :gulls_stop_mowing,
    ]
    // The van drives gulls away, and a common cause makes it look as if it did the opposite.
    :kestrel_down => [
      :rain_stops_mowing, :mowing_brings_gulls, :mowing_books_van, :van_scares_gulls,
      :mowing_raises_worms, :worms_bring_boats,
    ]
  }
}

pub fn Charted.airfield(self) -> Airfield {
  Airfield.of(@title, @memo, links_at(self), @seed) else panic("a charted airfield has no loop")
}

pub fn Charted.number(self) -> AirfieldNumber { Int(self) + 1 }

pub fn airfield_numbered(number: AirfieldNumber) -> Airfield {
  place = Charted.all.get(number - 1) else return make_up_airfield(number)
  place.airfield()
}
