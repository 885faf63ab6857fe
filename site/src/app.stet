import ./game
import ./scene/scene { Scene }
import ./words { describe_date }

view Page() {
  <main>
    <h1>"What Brings the Gulls"</h1>
    if game.log.last() is some(entry) {
      <Scene day={entry.day}>{describe_date(game.log.size - 1)}</Scene>
    }
  </main>
}
