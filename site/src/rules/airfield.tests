import crc
import ./factor { Factor, settings }
import ./inquiry { Inquiry }
import ./outcome { gull_days, rank_remedies, remedies }
import ./season { Week, opening_weeks, season_weeks }
import ./tally { compare }

test "the opening log seems to blame the van, and banning it doesn't help" {
  for place in Charted.all {
    season = place.airfield().season
    log = season.log(List.filled(opening_weeks, Week.watched))
    expect compare(log, :watched, :van, :gulls).verdict() == :more
    expect gull_days(season, managers_remedy) >= gull_days(season, none)
  }
}

test "each airfield has a remedy of its own" {
  best = Charted.all.map(place => rank_remedies(place.airfield().season)[0].remedy)
  expect best.map(remedy => (remedy.factor.name, remedy.is_on))
    == [("worms", false), ("boats", false), ("mowing", false)]
}

test "at Kestrel Down, banning the van makes things worse" {
  season = Charted.kestrel_down.airfield().season
  expect (gull_days(season, none), gull_days(season, managers_remedy)) == (69, 100)
}

test "the first two trials of the van don't accuse it of anything that it hasn't done" {
  for place in Charted.all {
    season = place.airfield().season
    for first in [true, false] {
      trials = [first, not first].map(is_on => Week.trial(Setting { factor: :van, is_on }))
      log = season.log(List.filled(opening_weeks, Week.watched) + trials)
      for effect in Factor.all {
        if season.world.causes.touches(:van, effect) { continue }
        expect compare(log, :forced, :van, effect).verdict() == :could_be_luck
      }
    }
  }
}

fn force(factor: Factor, is_on: Bool) -> Week { :trial(Setting { factor, is_on }) }

fn plan_for(place: Charted) -> List<Week> {
  match place {
    :saltings => [
      force(:gulls, false), force(:mowing, true), force(:worms, false), force(:mowing, false),
      force(:gulls, true), force(:worms, true),
    ]
    :herring_point => [
      force(:boats, true), force(:boats, false), force(:gulls, false), force(:gulls, true),
    ]
    :kestrel_down => [
      force(:van, true), force(:van, false), :watched, :watched, :watched, :watched, :watched,
      force(:worms, true), :watched, force(:mowing, true), :watched, :watched,
      force(:mowing, false), force(:worms, false),
    ]
  }
}

test "the budget is enough to show every link at a charted airfield, with no question mark" {
  place = each(Charted.all)
  var inquiry = Inquiry()
  for week in plan_for(place) { inquiry.buy(week) }
  log = inquiry.log(place.airfield().season)
  for link in place.airfield().links {
    // Nothing causes the rain, so watching is enough to show its effects.
    row = compare(log, if link.from == :rain { :watched } else { :forced }, link.from, link.to)
    expect row.verdict() == if link.points > 0 { :more } else { :less }
  }
}

expect remedies.size == 8

// Writes out all that a saved game can show of an airfield: its name, its links, and every day of
// its season, both watched and under each trial. The stories and memos are free to be reworded.
fn record_of(number: AirfieldNumber) -> List<u8> {
  airfield = airfield_numbered(number)
  links = airfield.links.map(link => "{link.from.name} {link.to.name} {link.points}")
  var record = concat(["{number} {airfield.name}: {links.join(", ")}\n"])
  for week in [Week.watched] + settings.map(setting => Week.trial(setting)) {
    for entry in airfield.season.log(List.filled(season_weeks, week)) {
      for is_on in entry.day.factors {
        record.push(if is_on { '1' } else { '0' })
      }
    }
  }

  record
}

fn fingerprint(first: AirfieldNumber, last: AirfieldNumber) -> Text {
  var records = List<u8>()
  for number in first..=last { records.append(record_of(number)) }
  crc.crc32(0, records).hex(8)
}

// A save holds only a number and the choices. If one of these changes, so do games that are under
// way, so don't just paste in the new value.
test fingerprint {
  1, 3     => "e67149d9"
  4, 99    => "cb4d9f59"
  100, 199 => "1dd269fb"
  200, 299 => "539d8b53"
  300, 399 => "a6cb5184"
  400, 499 => "9e84b5a2"
  500, 599 => "eedfbc70"
  600, 699 => "34d9c474"
  700, 799 => "80d488a3"
  800, 899 => "ddd642c3"
  900, 999 => "a04d49fe"
}
