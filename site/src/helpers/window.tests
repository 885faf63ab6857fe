// Opens a window for a page test, and scrolls it, measures it and presses on it.
import test_tabs { BoundingBox, BrowserTab, css, open_blank_tab, wait }

pub type Pointer = mouse | finger

pub fn open_window(
  width: Int,
  height: Int,
  pointer: Pointer = :mouse,
  wants_less_motion: Bool = false,
) -> BrowserTab {
  tab = open_blank_tab()
  if pointer == :finger { tab.add_touch_screen() }
  if wants_less_motion { tab.set_reduced_motion(true) }
  tab.resize(width, height)
  tab.visit("/")
  tab
}

// How far down the page the window is.
pub fn scrolled(tab: BrowserTab) -> F64 { -tab.bounding_box(css("html")).y }

pub fn scroll_down(tab: BrowserTab, pixels: F64) {
  tab.scroll_by(css(".purse"), 0, pixels)
  wait(50ms)
}

pub fn scroll_to_foot(tab: BrowserTab) { scroll_down(tab, 5000) }

pub fn bottom(place: BoundingBox) -> F64 { place.y + place.height }

// A place in the window.
pub data Spot { x: F64, y: F64 }

pub fn middle_of(tab: BrowserTab, target: Str) -> Spot {
  place = tab.bounding_box(target)
  Spot { x: place.x + place.width / 2.0, y: place.y + place.height / 2.0 }
}

// Presses the middle of the target, and returns where that was.
pub fn press_middle(tab: BrowserTab, target: Str, pointer: Pointer) -> Spot {
  spot = middle_of(tab, target)
  if pointer == :finger {
    tab.tap(target)
  } else {
    tab.hover(target)
    press_again(tab, spot, pointer)
  }

  spot
}

// Presses whatever is now at the spot that was last pressed.
pub fn press_again(tab: BrowserTab, spot: Spot, pointer: Pointer) {
  match pointer {
    :mouse => {
      tab.pointer_down()
      tab.pointer_up()
    }
    :finger => {
      tab.finger_down(css("html"), spot.x, spot.y + scrolled(tab))
      tab.finger_up()
    }
  }
}

// Puts a finger on a spot of the window, whatever is there, and slides it by so many pixels.
pub fn slide_finger(tab: BrowserTab, x: F64, y: F64, right: F64, down: F64) {
  on_page = y + scrolled(tab)
  tab.finger_down(css("html"), x, on_page)
  tab.finger_move(css("html"), x + right, on_page + down)
}

// Where the diagram and the buying buttons are.
pub fn places(tab: BrowserTab) -> List<BoundingBox> {
  tab.bounding_boxes(css(".board, .offer button"))
}

pub fn is_in_view(tab: BrowserTab, selector: Str, window_height: Int) -> Bool {
  (place, masthead) = (tab.bounding_box(css(selector)), tab.bounding_box(css(".masthead")))
  place.y >= bottom(masthead) and bottom(place) <= F64(window_height) + 1.0
}
