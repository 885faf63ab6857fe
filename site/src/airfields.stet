// The dialog in which the player moves between airfields.
import icons { Icon }
import widgets/dialog
import ./game
import ./parts/game_dialog { GameDialog }
import ./rules/airfield { AirfieldNumber, Charted, airfield_numbered, last_number }
import ./rules/inquiry { Inquiry }
import ./rules/marking { Medal }
import ./rules/season { Season }

const first_uncharted = Charted.all.size + 1

pub view AirfieldsDialog(on.close) {
  // The charted airfields are always listed, and so is any other at which a game has begun.
  live listed = Charted.all.map(place => place.number()) + game.inquiries.keys() + [game.number]
  live numbers = Set.of(@listed).keys().sorted()

  fn go_to(number: AirfieldNumber) {
    game.go_to(number)
    on.close()
  }

  <GameDialog aria-label="Airfields" class="airfields" on.close={on.close()}>
    <h2>"Airfields"</h2>
    <p>
      "Every manager blames the van, but the real causes differ. Your progress at each is kept."
    </p>
    <ul>
      for number in @numbers { <li><Choice number={number} on.go={go_to(number)}/></li> }
    </ul>
    <NumberForm on.go={go_to(value)}/>
    <footer>
      <button
        class="ghost"
        disabled={not game.has_begun}
        on.click={if await confirm_restart() { on.close() }}
      >
        <Icon name={icons.rotate_ccw}/>"Start {game.airfield.name} again"
      </button>
      <button on.click={on.close()}>"Close"</button>
    </footer>
  </GameDialog>
}

view Choice(number: AirfieldNumber, on.go) {
  live place = airfield_numbered(number)

  <button class="plain choice" aria-current={number == game.number} on.click={on.go()}>
    <span class="muted">{number}</span>
    <b>{@place.name}</b>
    <small>{progress(game.inquiries.get(number), @place.season)}</small>
  </button>
}

fn progress(begun: Inquiry?, season: Season) -> Text {
  so_far = begun else return "Not begun"
  remedy = so_far.remedy else return "{so_far.weeks_left().with_noun("week", "weeks")} left"
  stars = Medal.all.count(medal => medal.is_won(season, so_far, remedy))
  "{stars} of {Medal.all.size} stars"
}

view NumberForm(on.go: AirfieldNumber) {
  var typed = ""
  var is_refused = false

  fn submit() {
    match AirfieldNumber.of(@typed.trim().to_int() else 0) {
      some(number) => on.go(number)
      none => @is_refused = true
    }
  }

  <form on.submit={submit()}>
    <label for="airfield-number">
      "Or pick a number. A friend who picks it gets the same puzzle."
    </label>
    <div class="row">
      <input
        id="airfield-number"
        inputmode="numeric"
        placeholder="{first_uncharted} to {last_number}"
        aria-invalid={@is_refused}
        value={edit @typed}
        on.input={@is_refused = false}
      />
      <button>"Go"</button>
      <button type="button" on.click={on.go(any_uncharted())}>
        <Icon name={icons.dices}/>"Surprise me"
      </button>
    </div>
    if @is_refused {
      <p class="danger" role="alert">"Airfields are numbered from 1 to {last_number}."</p>
    }
  </form>
}

fn any_uncharted() -> AirfieldNumber {
  first_uncharted + Random.below(last_number - first_uncharted + 1)
}

// Returns whether the airfield was started again.
fn confirm_restart() -> Bool {
  number = game.number
  detail =
    "Your trials, diagram and remedy here will be erased. The season will have the same luck."
  is_sure = await dialog.confirm(
    "Start {game.airfield.name} again?",
    detail: detail,
    accept: "Start again",
    is_destructive: true,
  )
  if is_sure { game.start_again(number) }
  is_sure
}
