import icons { Icon }
import widgets/dialog
import ./airfields { AirfieldsDialog }
import ./ending/ending { Ending }
import ./game
import ./rules/inquiry { Inquiry }
import ./study/study { Study }
import ./words { pounds }

// No handler, on any screen, can go round the one function that minds the one-second wait.
claim never uses Inquiry.buy except [game.buy]

view Page() {
  var is_travelling = false

  <div class="page">
    <Masthead on.travel={@is_travelling = true}/>
    if game.is_save_unreadable {
      <p class="alert warning" role="alert">
        "Your saved game couldn't be read, so this is a fresh one."
      </p>
    }
    <main id="top" key={game.visit}>
      if game.inquiry.remedy is some(remedy) {
        <Ending remedy={remedy} on.travel={@is_travelling = true}/>
      } else {
        <Study/>
      }
    </main>
    if @is_travelling { <AirfieldsDialog on.close={@is_travelling = false}/> }
    <dialog.ConfirmDialog/>
  </div>
}

view Masthead(on.travel) {
  <header class="masthead">
    <h1>"What Brings the Gulls"</h1>
    <button
      class="ghost"
      aria-label="Change airfield, now {game.airfield.name}"
      on.click={on.travel()}
    >
      <Icon name={icons.map_pin}/>{game.airfield.name}<Icon name={icons.chevron_down}/>
    </button>
    <dl class="purse">
      <div><dt>"Budget left"</dt><dd>{pounds(game.inquiry.funds())}</dd></div>
      <div><dt>"Weeks left"</dt><dd>{game.inquiry.weeks_left()}</dd></div>
    </dl>
  </header>
}
