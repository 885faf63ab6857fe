import ./ending/ending { Ending }
import ./game
import ./study/study { Study }
import ./words { pounds }

view Page() {
  <div class="page">
    <header class="masthead">
      <h1>"What Brings the Gulls"</h1>
      <dl class="purse">
        <div><dt>"Budget left"</dt><dd>{pounds(game.inquiry.funds())}</dd></div>
        <div><dt>"Weeks left"</dt><dd>{game.inquiry.weeks_left()}</dd></div>
      </dl>
    </header>
    if game.is_save_unreadable {
      <p class="alert warning" role="alert">
        "Your saved game couldn't be read, so this is a fresh one."
      </p>
    }
    <main>
      if game.inquiry.remedy is some(remedy) {
        <Ending key={game.number} remedy={remedy}/>
      } else {
        <Study key={game.number}/>
      }
    </main>
  </div>
}
