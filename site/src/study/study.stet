// The screen on which the player gathers evidence.
import ../buying_wait
import ../game
import ../rules/diagram { Arrow, NotDrawn, Refusal }
import ../rules/factor { Factor }
import ../rules/season { Entry, Week, days_per_week }
import ../scene/scene { Scene }
import ../words { describe_date, on_or_off }
import ./bench { Bench, Question, go_to_tables }
import ./case_panel { CasePanel }
import ./log { Log }
import ./memo { Memo }
import ./notice { Notice }
import ./remedy_dialog { RemedyDialog }
import ./sketch { Sketch }

const time_per_day = 320ms

pub view Study() {
  // The picture shows the latest day, unless the player has picked another.
  var picked_date: Int? = none

  // A week is paid for at once, and then its days are shown one by one.
  var days_to_come = 0
  var is_choosing = false
  var question = Question { suspect: :van }
  var notice = Notice.nothing_yet

  live log = game.log[..game.log.size - @days_to_come].list()
  live date = min(@picked_date else @log.size, @log.size - 1)

  action play_week(week: Week) {
    skip if running

    // The button already shows that the week can't be bought.
    game.buy(week) catch _ { return }
    @picked_date = none
    for remaining in reverse 0..days_per_week {
      @days_to_come = remaining
      await sleep(time_per_day)
    }
  }

  fn look_up(suspect: Factor) {
    @question = Question { suspect }
    go_to_tables()
    buying_wait.begin()
  }

  fn turn_round(arrow: Arrow) {
    @notice = :pressed_turn(:made(arrow))
    game.turn_round(arrow) catch failure {
      @notice = match failure {
        Refusal(refusal) => :pressed_turn(:refused(arrow, refusal))
        NotDrawn(_) => :pressed_turn(:changed_elsewhere(arrow))
      }
    }
  }

  <div class="study">
    <Picture date={@date} entry={@log[@date]}/>
    <Memo airfield={game.airfield}/>
    <Log log={@log} weeks={game.inquiry.weeks()} date={@date} on.pick={@picked_date = value}/>
    <Bench
      log={@log}
      question={edit @question}
      is_buying_blocked={play_week.running or buying_wait.is_on}
      on.buy={play_week(value)}
    />
    <Sketch notice={edit @notice}>
      <button class="primary" on.click={@is_choosing = true}>"Choose a remedy…"</button>
    </Sketch>
    <CasePanel
      log={@log}
      sketch={game.inquiry.sketch}
      last_turn={@notice.turn()}
      on.look_up={look_up(value)}
      on.turn={turn_round(value)}
    />
    if @is_choosing {
      <RemedyDialog log={@log} on.close={@is_choosing = false}/>
    }
  </div>
}

view Picture(date: Int, entry: Entry) {
  <Scene day={entry.day}>
    <b>{describe_date(date)}</b>
    " · "
    match entry.forced {
      none => <span class="watched">"watched"</span>
      some(setting) => <span class="forced">
        "{setting.factor.name} forced {on_or_off(setting.is_on)}"
      </span>
    }
  </Scene>
}
