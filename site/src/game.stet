// The page's state: which airfield is being studied, and how far the player has got at each.
import json { Json }
import storage
import ./buying_wait
import ./rules/airfield { AirfieldNumber, airfield_numbered }
import ./rules/diagram { Arrow }
import ./rules/inquiry { Inquiry }
import ./rules/season { Remedy, Week }

// Only the player's choices are saved. The days are worked out again from the airfield's number.
data Career {
  current: AirfieldNumber = 1,
  inquiries: Map<AirfieldNumber, Inquiry> = Map(),
  // This is saved so that every tab hears of a fresh start.
  restarts: Int = 0,
}

Career is Json

live career = storage.slot("gulls", Career {})

pub live is_save_unreadable = @career.is_unreadable
pub live number = @career.value.current
pub live airfield = airfield_numbered(@number)
pub live inquiries = @career.value.inquiries
pub live has_begun = @inquiries.has(@number)
pub live inquiry = @inquiries.get(@number) else Inquiry()
pub live log = @inquiry.log(@airfield.season)

// This changes whenever the screen should forget what it was showing.
pub live visit = "{@number}/{@career.value.restarts}"

pub fn go_to(destination: AirfieldNumber) {
  @career.change(it => it.current = destination)
  Window.scroll_to("top")
  buying_wait.begin()
}

pub fn start_again(at: AirfieldNumber) {
  @career.change(it => {
    it.inquiries.retain((other, _) => other != at)
    it.restarts += 1
  })

  Window.scroll_to("top")
  buying_wait.begin()
}

fn change_inquiry<E>(change: pure fn(edit Inquiry) fails E) fails E {
  shown = @number
  @career.change(it => change(edit it.inquiries.get_or_insert(shown, Inquiry())))
}

pub fn buy(week: Week) {
  if buying_wait.is_on { fail buying_wait.NotOver {} }
  change_inquiry(it => it.buy(week))
}

pub fn draw(arrow: Arrow) { change_inquiry(it => it.draw(arrow)) }

pub fn rub_out(arrow: Arrow) { change_inquiry(it => it.rub_out(arrow)) }

pub fn turn_round(arrow: Arrow) { change_inquiry(it => it.turn_round(arrow)) }

pub fn decide(remedy: Remedy) { change_inquiry(it => it.decide(remedy)) }
