// The buttons that buy another week.
import ../game
import ../rules/inquiry { Obstacle, price }
import ../rules/season { Week }
import ../words { measure_for, on_or_off, pounds }

pub view Offer(weeks: [Week], is_buying_blocked: Bool, on.buy: Week) {
  <div class="offer">
    for index, week in weeks key index {
      obstacle = game.inquiry.obstacle_to(week)

      // A button that was really disabled would lose the keyboard's focus while buying is blocked.
      <button
        aria-label="{title(week)}, {pounds(price(week))}"
        aria-disabled={is_buying_blocked or obstacle is not none}
        on.click={on.buy(week)}
      >
        <b>"{title(week)} · {pounds(price(week))}"</b>
        <small>
          if obstacle is some(reason) { {describe_obstacle(reason)} } else { {detail(week)} }
        </small>
      </button>
    }
  </div>
}

fn title(week: Week) -> Text {
  match week {
    :watched => "Watch a week"
    :trial(setting) => "Force {on_or_off(setting.is_on)}"
  }
}

fn detail(week: Week) -> Str {
  match week {
    :watched => "Change nothing, and keep the log"
    :trial(setting) => measure_for(setting)
  }
}

table describe_obstacle(obstacle: Obstacle) -> Str {
  :already_decided => "The remedy is chosen"
  :season_over     => "The season is over"
  :too_dear        => "Not enough money left"
}
