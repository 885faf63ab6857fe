// Makes up an airfield from its number, by trying links at random until they make a fair puzzle.
// Saved games keep only the number, so a change here would swap the airfield under them.
import random
import ./airfield { Airfield, managers_remedy }
import ./diagram { Diagram }
import ./factor { Setting }
import ./link { Link }
import ./outcome { gull_days, rank_remedies }
import ./season { Season, Week, opening_weeks, season_weeks }
import ./tally { compare }

const most_causes = 2
const fewest_gull_days = 50

const first_names = [
  "Tern", "Cockle", "Samphire", "Curlew", "Shingle", "Puffin", "Marram", "Whelk", "Fulmar", "Sprat",
  "Limpet",
]

const last_names = ["Ness", "Sands", "Head", "Marsh", "Flats", "Haven", "Moor"]

const memos = [
  "I've read your reports from the other airfields. Very clever. But here it really is the van, and the log proves it.",
  "Van on the apron, gulls on the runway. I don't need a scientist to add those up. Still, head office has sent you.",
  "The pilots are complaining, and I've noticed who's always parked outside when they do. I want that van gone.",
]

pub fn make_up_airfield(number: Size) -> Airfield {
  name = "{first_names[number % first_names.size]} {last_names[number % last_names.size]}"
  memo = memos[number % memos.size]
  var dice = random.new(number)
  loop {
    links = pick_links(edit dice)
    airfield = Airfield.of(name, memo, links, dice.below(1_000_000_000)) else continue
    if is_fair(airfield.season, airfield.links) { return airfield }
  }
}

fn pick_links(edit dice: random.Rng) -> List<Link> {
  wanted = dice.between(5, 6)
  var diagram = Diagram(), links = List<Link>()
  for link in dice.sample(Link.all, Link.all.size) {
    if links.size == wanted { break }
    if links.count(other => other.to == link.to) == most_causes { continue }
    diagram.add(link.arrow()) catch _ { continue }
    links.push(link)
  }

  links.sorted_by(link => Int(link))
}

// The van has to look guilty and be innocent, and there has to be a remedy that's worth finding.
fn is_fair(season: Season, links: [Link]) -> Bool {
  opening = season.log(List.filled(opening_weeks, Week.watched))
  if compare(opening, :watched, :van, :gulls).rough_verdict() != :more { return false }

  // The van mustn't go with the gulls by a mere fluke of the opening weeks.
  whole_log = season.log(List.filled(season_weeks, Week.watched))
  if compare(whole_log, :watched, :van, :gulls).rough_verdict() != :more { return false }

  untouched = gull_days(season, none)
  untouched >= fewest_gull_days
    and gull_days(season, managers_remedy) >= untouched
    and rank_remedies(season)[0].gull_days * 2 <= untouched
    and links.all(link => can_be_found(link, season))
}

// A link can be found if trials of its cause, kept up all season, would show it convincingly.
pub fn can_be_found(link: Link, season: Season) -> Bool {
  weeks = List.filled_by(season_weeks, week => {
    Week.trial(Setting { factor: link.from, is_on: week % 2 == 0 })
  })

  verdict = compare(season.log(weeks), :forced, link.from, link.to).rough_verdict()
  if link.points > 0 { verdict == :more } else { verdict == :less }
}
