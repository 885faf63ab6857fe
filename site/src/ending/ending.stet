// The screen that follows the choice of a remedy.
import icons { Icon }
import ../game
import ../rules/outcome { gull_days }
import ../rules/season { Remedy, season_days }
import ./replay { Replay }
import ./reveal { Reveal }

const last_date = season_days - 1

pub view Ending(remedy: Remedy, on.travel) {
  var date = if Window.matches_media("(prefers-reduced-motion: reduce)") { last_date } else { 0 }
  var is_playing = @date < last_date
  var has_finished = not @is_playing

  live season = game.airfield.season
  live result = describe_change(gull_days(@season, none), gull_days(@season, remedy))

  fn stop_at(target: Int) {
    (@date, @is_playing) = (target, false)
    if target == last_date { @has_finished = true }
  }

  fn play_or_pause() {
    if @date == last_date { @date = 0 }
    @is_playing = not @is_playing
  }

  task play {
    run while @is_playing

    while @date < last_date {
      await sleep(time_to_show(@date))
      @date += 1
    }

    stop_at(last_date)
  }

  <div class="ending">
    <header>
      <hgroup>
        <h2 tabindex="-1" autofocus aria-live="polite">
          if @has_finished { {@result} } else { "The same season, twice" }
        </h2>
        <p>
          "Each day has the same weather and the same luck on both sides. Only your remedy differs."
        </p>
      </hgroup>
      <button on.click={play_or_pause()}>
        if @is_playing {
          <Icon name={icons.pause}/>"Pause"
        } else {
          <Icon name={icons.play}/>"Play"
        }
      </button>
      if @has_finished {
        <button class="primary" on.click={Window.scroll_to("reveal")}>
          <Icon name={icons.arrow_down}/>"See the truth"
        </button>
      } else {
        <button on.click={stop_at(last_date)}>
          <Icon name={icons.skip_forward}/>"Skip to the end"
        </button>
      }
    </header>
    <Replay season={@season} remedy={remedy} date={@date} on.pick={stop_at(value)}/>
    if @has_finished { <Reveal remedy={remedy} on.travel={on.travel()}/> }
  </div>
}

// The first days go slowly enough to compare, and then the season gathers speed.
fn time_to_show(date: Int) -> Duration { Duration.from_ms(max(60, 700 - date * 50)) }

fn describe_change(before: Int, after: Int) -> Text {
  if after == before { return "No change: gulls on {before} days, either way" }
  "Gull days {if after < before { "fell" } else { "rose" }} from {before} to {after}"
}
