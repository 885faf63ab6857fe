// The page's state: which airfield is being studied, and how far the player has got.
import ./rules/airfield { Charted }
import ./rules/diagram { Arrow }
import ./rules/inquiry { Inquiry }
import ./rules/season { Remedy, Week }

pub var inquiry = Inquiry()

pub live airfield = Charted.saltings.airfield()
pub live log = @airfield.season.log(@inquiry.weeks())

pub fn buy(week: Week) { @inquiry.buy(week) }

pub fn draw(arrow: Arrow) { @inquiry.draw(arrow) }

pub fn rub_out(arrow: Arrow) { @inquiry.rub_out(arrow) }

pub fn decide(remedy: Remedy) { @inquiry.decide(remedy) }
