// Plays at random in two tabs, and compares the page with a plain account of the game.
import random
import test_tabs { BrowserTab, css, open_tab, role, wait }
import ./helpers/play { choose_remedy, draw_arrow, has_arrow, marked_days, open_list, purse }
import ./helpers/your_case { arrow_names }
import ./rules/factor { Factor, Setting, settings }
import ./rules/outcome { remedies }
import ./rules/season { Entry }
import ./rules/tally { compare }
import ./words { describe_arrow, measure_for, on_or_off, pounds }

with test_tabs

type Place = Int where 1 <= it <= 2

type Move =
  | watch
  | force(Setting)
  | connect(Factor, Factor)
  | rub_out_oldest
  | turn(line: Size)
  | choose(Remedy)
  | travel(Place)
  | restart
  | reload
  | change_tab

data Notebook {
  weeks: List<Week> = [],
  spent: Int = 0,
  arrows: List<Arrow> = [],
  remedy: Remedy? = none,
}

const trial_prices = [400, 150, 250, 300, 100, 200]

fn reaches(arrows: [Arrow], from: Factor, to: Factor) -> Bool {
  from == to or arrows.any(first => first.from == from and reaches(arrows, first.to, to))
}

fn buy_week(tab: BrowserTab, edit notebook: Notebook, week: Week, title: Str, cost: Int) {
  button = "{title}, £{cost}"
  is_allowed = notebook.spent + cost <= 2400 and notebook.weeks.size < 18
  expect tab.is_disabled(button) == not is_allowed
  if not is_allowed { return }
  tab.click(button)
  notebook.weeks.push(week)
  notebook.spent += cost
}

fn study(tab: BrowserTab, edit notebook: Notebook, move: Move) {
  match move {
    :watch => buy_week(tab, edit notebook, :watched, "Watch a week", 20)
    :force(setting) => {
      tab.click(role(:tab, setting.factor.label))
      cost = trial_prices[Int(setting.factor)]
      buy_week(tab, edit notebook, :trial(setting), "Force {on_or_off(setting.is_on)}", cost)
    }
    :connect(from, to) => {
      draw_arrow(tab, from, to)
      arrow = Arrow { from, to }
      if not notebook.arrows.has(arrow) and not reaches(notebook.arrows, to, from) {
        notebook.arrows.push(arrow)
      }
    }
    :rub_out_oldest => if not notebook.arrows.is_empty() {
      tab.click("Rub out {describe_arrow(notebook.arrows.remove(0))}")
    }
    :turn(line) => if not notebook.arrows.is_empty() {
      place = line % notebook.arrows.size
      arrow = notebook.arrows[place]
      tab.click("Turn round {describe_arrow(arrow)}")
      if not reaches(notebook.arrows.filter(other => other != arrow), arrow.from, arrow.to) {
        notebook.arrows[place] = Arrow { from: arrow.to, to: arrow.from }
      }
    }
    :choose(remedy) => {
      choose_remedy(tab, measure_for(remedy))
      notebook.remedy = remedy
    }
    else => {}
  }
}

fn expect_to_show(tab: BrowserTab, place: Place, notebook: Notebook) {
  expect purse(tab) == [pounds(2400 - notebook.spent), "{18 - notebook.weeks.size}"]
  if notebook.remedy is some(remedy) {
    expect tab.attribute(css(".remedied"), "aria-label") == measure_for(remedy)
    return
  }

  expect tab.count(css(".drawn")) == notebook.arrows.size
  expect notebook.arrows.all(arrow => has_arrow(tab, arrow.from, arrow.to))

  days = airfield_numbered(place).season.log(List.filled(8, Week.watched) + notebook.weeks)
  shown = days.map(entry => Factor.all.filter(factor => entry.day.has(factor)))
  expect marked_days(tab) == shown + List.filled(182 - days.size, List<Factor>())
  expect_case(tab, days, notebook.arrows)
}

fn standing_of(days: [Entry], pair: Arrow) -> Text {
  match compare(days, :forced, pair.from, pair.to).verdict() {
    :more | :less => "Shown"
    :perhaps_more | :perhaps_less => "Hinted"
    :could_be_luck => "Not shown"
    :nothing_to_compare => "Untested"
  }
}

fn expect_case(tab: BrowserTab, days: [Entry], arrows: [Arrow]) {
  expect arrow_names(tab) == arrows.map(describe_arrow)
  expect tab.texts(css(".case .arrows .standing")) == arrows.map(arrow => standing_of(days, arrow))

  unjoined = Factor.all
    .flat_map(from => Factor.all.map(to => Arrow { from, to }))
    .filter(pair => not reaches(arrows, pair.from, pair.to))
  loose_ends =
    ["Shown", "Hinted"].flat_map(word => unjoined.filter(it => standing_of(days, it) == word))
  expect tab.texts(css(".loose-ends b")) == loose_ends.map(describe_arrow)
}

fn play(moves: [Move]) {
  tabs = [open_tab("/"), open_tab("/")]
  var notebooks = [Notebook {}, Notebook {}], in_use = 0
  var place: Place = 1
  for move in moves {
    tab = tabs[in_use]
    match move {
      :change_tab => in_use = 1 - in_use
      :reload => tab.reload()
      :travel(destination) => {
        open_list(tab)
        tab.click(css(".airfields li:nth-child({destination}) .choice"))
        place = destination
      }
      :restart => if notebooks[place - 1] != Notebook {} {
        open_list(tab)
        tab.click("Start {airfield_numbered(place).name} again")
        tab.click("Start again")
        notebooks[place - 1] = Notebook {}
      }
      else => if notebooks[place - 1].remedy is none { study(tab, edit notebooks[place - 1], move) }
    }

    wait(3s)
    for open in tabs { expect_to_show(open, place, notebooks[place - 1]) }
  }
}

// With only three factors to join, arrows often repeat or close a loop.
const nodes = [Factor.worms, Factor.van, Factor.gulls]

fn any_move(edit dice: random.Rng) -> Move {
  match dice.below(24) {
    0..=1 => :watch
    2..=5 => :force(settings[dice.below(settings.size)])
    6..=10 => :connect(nodes[dice.below(3)], nodes[dice.below(3)])
    11 => :rub_out_oldest
    12 => :choose(remedies[dice.below(remedies.size)])
    13..=14 => :travel(dice.between(1, 2))
    15 => :restart
    16 => :reload
    17..=20 => :turn(dice.below(6))
    else => :change_tab
  }
}

// A game takes seconds, so these are a few long ones, and not hundreds of generated ones.
test "both tabs agree with a plain notebook, whatever is played in either" {
  set_time_limit(2m)
  var dice = random.new(each(1..=6))
  play(List.filled_by(30, _ => any_move(edit dice)))
}

test "both tabs agree with the notebook as they take turns to turn the sides of a triangle" {
  set_time_limit(2m)
  triangle: List<Move> = [:connect(:worms, :van), :connect(:worms, :gulls), :connect(:gulls, :van)]
  var moves = [true, false].map(is_on => Move.force(Setting { factor: :gulls, is_on })) + triangle
  for line in 0..9 { moves.extend([Move.turn(line), Move.change_tab]) }
  play(moves + [Move.reload])
}

test "both tabs agree with the notebook as the money runs out" {
  set_time_limit(2m)
  trials = Factor.all.map(factor => Move.force(Setting { factor, is_on: factor != :worms }))
  play(trials + [Move.change_tab] + trials + [Move.watch, Move.reload, Move.watch])
}
