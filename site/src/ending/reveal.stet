// What the player learns once the replay is over.
import icons { Icon }
import ../game
import ../rules/airfield { AirfieldNumber }
import ../rules/marking { Medal }
import ../rules/season { Remedy }
import ./diagrams { MarkedDiagram, TrueDiagram }
import ./league { League }
import ./moral { explain_van }
import ./trials { Trials }

pub view Reveal(remedy: Remedy, on.travel) {
  live season = game.airfield.season
  live sketch = game.inquiry.sketch

  <div id="reveal" class="reveal">
    <section class="verdict" aria-label="The verdict">
      <p>{explain_van(@season)}</p>
      <ul class="medals">
        for medal in Medal.all {
          is_won = medal.is_won(@season, game.inquiry, remedy)

          <li class.won={is_won}>
            <Icon name={icons.star}/>
            <span class="sr-only">
              if is_won { "Won: " } else { "Not won: " }
            </span>
            {medal.title}
          </li>
        }
      </ul>
    </section>
    <div class="pair">
      <TrueDiagram links={game.airfield.links} sketch={@sketch}/>
      <MarkedDiagram sketch={@sketch} truth={@season.world.causes}/>
    </div>
    <Trials log={game.log} truth={@season.world.causes} remedy={remedy}/>
    <League season={@season} chosen={remedy}/>
    <footer>
      <button on.click={on.travel()}>"All airfields"</button>
      if AirfieldNumber.of(game.number + 1) is some(next) {
        <button class="primary" on.click={game.go_to(next)}>
          "On to the next airfield"<Icon name={icons.arrow_right}/>
        </button>
      }
    </footer>
  </div>
}
