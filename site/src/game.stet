// The page's state: which airfield is being studied, and how far the player has got.
import ./rules/airfield { Charted }
import ./rules/inquiry { Inquiry }
import ./rules/season { Week }

pub var inquiry = Inquiry()

pub live airfield = Charted.saltings.airfield()
pub live log = @airfield.season.log(@inquiry.weeks())

pub fn buy(week: Week) { @inquiry.buy(week) }
