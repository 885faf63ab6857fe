// Where the player questions one factor at a time.
import icons { Icon }
import widgets/tabs
import ../parts/factor_icon { FactorName }
import ../rules/factor { Factor, Setting, settings }
import ../rules/season { Entry, Week }
import ../words { describe_setting, on_or_off }
import ./counts { Counts }
import ./offer { Offer }

// Whose tables are showing, and which days they count.
pub data Question { suspect: Factor, only: Setting? = none }

// Where the window is too short for both tables, the forced one is left in view.
pub fn go_to_tables() {
  Window.scroll_to("bench")
  Window.scroll_into_view("forced-days")
  Window.focus("forced-days")
}

// `is_buying_blocked` is true while a week plays, and during the one-second wait.
pub view Bench(log: [Entry], edit question: Question, is_buying_blocked: Bool, on.buy: Week) {
  live suspect = @question.suspect
  live only = @question.only
  live trials = [true, false].map(is_on => Week.trial(Setting { factor: @suspect, is_on }))

  <section id="bench" class="panel bench" aria-label="The evidence">
    <header>
      <h2>"Question a suspect"</h2>
      <tabs.Tabs
        id="suspects"
        aria-label="Suspects"
        items={Factor.all}
        selected={@suspect}
        on.select={@question = Question { suspect: value }}
      >
        view label(factor) { <FactorName factor={factor}/> }
      </tabs.Tabs>
    </header>
    <tabs.Panel id="suspects" class="sources">
      <section class="source watched">
        <h3>
          <Icon name={icons.eye}/>
          "Watched days"
          <small>"What goes with the {@suspect.name}?"</small>
        </h3>
        <Offer weeks={[Week.watched]} is_buying_blocked={is_buying_blocked} on.buy={on.buy(value)}/>
        <Counts log={log} source={:watched} cause={@suspect} only={@only}/>
      </section>
      <section
        id="forced-days"
        class="source forced"
        aria-label="Forced days, {@suspect.name}"
        tabindex="-1"
      >
        <h3>
          <Icon name={icons.flask_conical}/>
          "Forced days"
          <small>{trial_prompt(log, @suspect)}</small>
        </h3>
        <Offer weeks={@trials} is_buying_blocked={is_buying_blocked} on.buy={on.buy(value)}/>
        <Counts log={log} source={:forced} cause={@suspect} only={@only}/>
      </section>
    </tabs.Panel>
    <footer>
      <DayFilter suspect={@suspect} only={edit @question.only}/>
      <p>
        "If a gap vanishes when you hold a third thing still, that thing may be behind it. “Unclear” means that luck could easily explain a gap, and “?” that it still might."
      </p>
    </footer>
  </section>
}

// A gap needs both a trial that forces the suspect on and one that forces it off.
fn trial_prompt(log: [Entry], suspect: Factor) -> Text {
  untried = [true, false].filter(is_on => {
    not log.any(entry => entry.forced == Setting { factor: suspect, is_on })
  })

  match untried {
    [is_on] => "Force it {on_or_off(is_on)} too, to compare."
    else => "What follows from the {suspect.name}?"
  }
}

view DayFilter(suspect: Factor, edit only: Setting?) {
  <label>
    "Count"
    <select
      value={@only.map(describe_setting) else ""}
      on.change={@only = settings.first_where(setting => describe_setting(setting) == value)}
    >
      <option value="">"all days"</option>
      for setting in settings key describe_setting(setting) {
        if setting.factor == suspect { continue }
        <option value={describe_setting(setting)}>
          "only days with {describe_setting(setting).lower_ascii()}"
        </option>
      }
    </select>
  </label>
}
