import test_tabs { BrowserTab, css, open_tab, role, wait }
import ../helpers/play { draw_arrow, run_trial, run_trials, watch_week }
import ../helpers/saves { open_airfield }
import ../helpers/window { open_window }

with test_tabs

// Returns each remedy whose radio button isn't described as untested, with its description.
fn tested_remedies(tab: BrowserTab) -> List<Text> {
  remedies.map(measure_for).filter_map(measure => {
    id = tab.attribute(css("input[aria-label='{measure}']"), "aria-describedby") else "missing"
    description = tab.texts(css("#{id}")).join("")
    if description == "Untested" { none } else { "{measure}: {description}" }
  })
}

test "a remedy has to be picked, and the player can back out" {
  tab = open_tab("/")
  draw_arrow(tab, :mowing, :worms)
  draw_arrow(tab, :worms, :gulls)
  tab.click("Choose a remedy…")
  expect tab.is_disabled("Replay the season")
  tab.click(role(:radio, "Ban the van"))
  expect tab.is_visible("In your diagram, nothing leads from the van to the gulls.")
  tab.click(role(:radio, "Let the grass grow"))
  expect tab.is_visible("In your diagram, this reaches the gulls: Mowing → Worms → Gulls.")
  tab.click("Keep looking")
  expect tab.count(css("dialog")) == 0 and tab.count(css(".drawn")) == 2
}

test "the choice of a remedy says what each one forces, and gives away none of the truth" {
  tab = open_tab("/")
  tab.click("Choose a remedy…")
  expect tab.texts(css(".remedies label > span:has(small)")) == [
    "Mow every day Mowing on",
    "Let the grass grow Mowing off",
    "Scatter worms Worms on",
    "Sweep up the worms Worms off",
    "Charter the boats Boats on",
    "Keep the boats in port Boats off",
    "Book the van daily Van on",
    "Ban the van Van off",
  ]
  tab.click(role(:radio, "Sweep up the worms"))
  expect tab.is_visible("In your diagram, nothing leads from the worms to the gulls.")
}

test "watching tests no remedy" {
  tab = open_tab("/")
  for _ in 0..2 { watch_week(tab) }
  tab.click("Choose a remedy…")
  expect tab.texts(css(".remedies .trials")) == List.filled(8, "Untested")
}

test "trials back one side of a factor, and tell against the other" {
  tab = open_tab("/")
  run_trials(tab, :worms)
  tab.click("Choose a remedy…")
  expect tested_remedies(tab) == [
    "Scatter worms: Against gulls on 7 of 7 days this way, 0 of 7 the other way",
    "Sweep up the worms: Shown gulls on 0 of 7 days this way, 7 of 7 the other way",
  ]
}

test "each remedy has the days of its own side first, where the sides differ in length" {
  tab = open_tab("/")
  run_trials(tab, :worms)
  run_trial(tab, :worms, false)
  tab.click("Choose a remedy…")
  expect tested_remedies(tab) == [
    "Scatter worms: Against gulls on 7 of 7 days this way, 1 of 14 the other way",
    "Sweep up the worms: Shown gulls on 1 of 14 days this way, 7 of 7 the other way",
  ]
}

test "a remedy has no counts until its factor has been forced both ways" {
  tab = open_tab("/")
  run_trial(tab, :worms, each(true, false))
  tab.click("Choose a remedy…")
  expect tab.texts(css(".remedies .trials")) == List.filled(8, "Untested")
}

test "where the gap is unclear, neither side is against" {
  tab = open_tab("/")
  run_trials(tab, :mowing)
  tab.click("Choose a remedy…")
  expect tested_remedies(tab) == [
    "Mow every day: Not shown gulls on 6 of 7 days this way, 5 of 7 the other way",
    "Let the grass grow: Not shown gulls on 5 of 7 days this way, 6 of 7 the other way",
  ]
}

test "where the van drives gulls away, it's the ban that's against" {
  tab = open_airfield(3)
  run_trials(tab, :van)
  tab.click("Choose a remedy…")
  expect tested_remedies(tab) == [
    "Book the van daily: Shown gulls on 0 of 7 days this way, 5 of 7 the other way",
    "Ban the van: Against gulls on 5 of 7 days this way, 0 of 7 the other way",
  ]
}

test "a fluke is shown like any other result, and more trials weaken it" {
  tab = open_airfield(14)
  run_trials(tab, :van)
  tab.click("Choose a remedy…")
  expect tested_remedies(tab) == [
    "Book the van daily: Against gulls on 6 of 7 days this way, 0 of 7 the other way",
    "Ban the van: Shown gulls on 0 of 7 days this way, 6 of 7 the other way",
  ]

  tab.click("Keep looking")
  wait(1s)
  run_trials(tab, :van)
  tab.click("Choose a remedy…")
  expect tested_remedies(tab) == [
    "Book the van daily: Against gulls on 7 of 14 days this way, 1 of 14 the other way",
    "Ban the van: Hinted gulls on 1 of 14 days this way, 7 of 14 the other way",
  ]
}

test "while a week plays, the remedies go by the days shown so far" {
  tab = open_tab("/")
  run_trial(tab, :worms, true)
  tab.click("Force off, £250")
  tab.click("Choose a remedy…")
  expect tested_remedies(tab)[1]
    == "Sweep up the worms: Not shown gulls on 0 of 1 day this way, 7 of 7 the other way"
  wait(3s)
  expect tested_remedies(tab)[1]
    == "Sweep up the worms: Shown gulls on 0 of 7 days this way, 7 of 7 the other way"
}

fn expect_buttons_in_view(tab: BrowserTab, width: Int, height: Int) {
  frame = tab.bounding_box(css(".remedies"))
  expect frame.y >= 0.0 and frame.y + frame.height <= F64(height)
  for button in ["Keep looking", "Replay the season"] {
    place = tab.bounding_box(button)
    expect place.y >= frame.y and place.y + place.height <= frame.y + frame.height
    expect place.x >= 0.0 and place.x + place.width <= F64(width)
  }
}

fn is_clear_of_buttons(tab: BrowserTab, target: Str) -> Bool {
  (place, footer) = (tab.bounding_box(target), tab.bounding_box(css(".remedies footer")))
  place.y >= tab.bounding_box(css(".remedies")).y and place.y + place.height <= footer.y
}

test "both buttons stay in view on a phone while the remedies scroll, and cover none of them" {
  set_time_limit(2m)
  (width, height) = each((360, 740), (320, 480), (740, 360))
  tab = open_window(width, height)
  run_trials(tab, :van)
  tab.click("Choose a remedy…")
  wait(1s)
  last = css(".remedies label", showing: "Ban the van")
  expect not is_clear_of_buttons(tab, last)
  expect_buttons_in_view(tab, width, height)

  tab.scroll_by(css(".remedies .choices"), 0, 2000)
  wait(1s)
  expect is_clear_of_buttons(tab, last)
  expect_buttons_in_view(tab, width, height)

  // The arrow keys go round all of the remedies.
  tab.focus(role(:radio, "Ban the van"))
  for remedy in remedies {
    tab.press("down")
    wait(100ms)
    expect tab.is_checked(role(:radio, measure_for(remedy)))
    expect is_clear_of_buttons(tab, css(".remedies label:has(:checked)"))
    expect_buttons_in_view(tab, width, height)
  }
}
