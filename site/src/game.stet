// The page's state: which airfield is being studied, and how far the player has got.
import ./rules/airfield { Charted }
import ./rules/inquiry { Inquiry }

pub var inquiry = Inquiry()

pub live airfield = Charted.saltings.airfield()
pub live log = @airfield.season.log(@inquiry.weeks())
