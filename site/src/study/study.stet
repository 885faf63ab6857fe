// The screen on which the player gathers evidence.
import ../game
import ../scene/scene { Scene }
import ../words { describe_date }
import ./bench { Bench }
import ./log { Log }
import ./memo { Memo }

pub view Study() {
  // The picture shows the latest day, unless the player has picked another.
  var picked_date: Int? = none

  live date = min(@picked_date else game.log.size, game.log.size - 1)
  live entry = game.log[@date]

  <div class="study">
    <Scene day={@entry.day}><b>{describe_date(@date)}</b></Scene>
    <Memo airfield={game.airfield}/>
    <Log log={game.log} weeks={game.inquiry.weeks()} date={@date} on.pick={@picked_date = value}/>
    <Bench log={game.log}/>
  </div>
}
