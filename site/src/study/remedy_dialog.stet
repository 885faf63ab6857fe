// Asks for the remedy, which ends the inquiry.
import ../game
import ../parts/factor_icon { FactorIcon }
import ../parts/finding { RemedyFinding }
import ../parts/game_dialog { GameDialog }
import ../rules/diagram { Diagram }
import ../rules/outcome { remedies }
import ../rules/season { Entry, Remedy }
import ../words { describe_chain, measure_for, on_or_off }

// `log` has the days shown so far, so that a week that's still playing isn't given away.
pub view RemedyDialog(log: [Entry], on.close) {
  var chosen: Remedy? = none

  <GameDialog aria-label="Choose a remedy" class="remedies" on.close={on.close()}>
    <form on.submit={game.decide(@chosen else return)}>
      <div class="choices">
        <h2>"What should the manager do?"</h2>
        <p>
          "The whole season will be replayed with your remedy in force. That ends the inquiry, and your diagram is marked as it stands."
          " Each badge says what your trials found about the gulls, and “Against” marks the side that had them more often."
        </p>
        <fieldset aria-label="Remedies">
          for index, remedy in remedies key index {
            <label>
              <input
                type="radio"
                name="remedy"
                aria-label={measure_for(remedy)}
                aria-describedby="remedy-trials-{index}"
                checked={@chosen == remedy}
                on.change={@chosen = remedy}
              />
              <FactorIcon factor={remedy.factor}/>
              <span class="measure">
                {measure_for(remedy)} <small>
                  "{remedy.factor.label} {on_or_off(remedy.is_on)}"
                </small>
              </span>
              <span id="remedy-trials-{index}" class="trials">
                <RemedyFinding log={log} remedy={remedy}/>
              </span>
            </label>
          }
        </fieldset>
        <p class="prediction" role="status">{prediction(@chosen, game.inquiry.sketch)}</p>
      </div>
      <footer>
        <button type="button" on.click={on.close()}>"Keep looking"</button>
        <button class="primary" disabled={@chosen is none}>"Replay the season"</button>
      </footer>
    </form>
  </GameDialog>
}

fn prediction(chosen: Remedy?, sketch: Diagram) -> Text {
  remedy = chosen
    else return "Nobody can buy a summer's weather, and planes can't land on a netted runway."
  if not sketch.leads_to(remedy.factor, :gulls) {
    return "In your diagram, nothing leads from the {remedy.factor.name} to the gulls."
  }

  "In your diagram, this reaches the gulls: {describe_chain(sketch.chain(remedy.factor, :gulls))}."
}
