// The player's trials, held against the truth.
import ../parts/finding { Finding, RemedyFinding }
import ../rules/case { unexplained }
import ../rules/diagram { Arrow, Diagram }
import ../rules/season { Entry, Remedy }
import ../words { describe_arrow, measure_for }

pub view Trials(log: [Entry], truth: Diagram, remedy: Remedy) {
  live flukes = unexplained(log, truth)

  <section class="panel told" aria-label="What your trials told you">
    <header><h2>"What your trials told you"</h2></header>
    <p class="chosen">
      <span>"Your remedy: " <b>{measure_for(remedy)}</b></span>
      " "
      <RemedyFinding log={log} remedy={remedy}/>
    </p>
    <div class="lists">
      <section class="true-arrows">
        <h3>
          "The true arrows" " " <small>"Each is real, whether or not a trial showed it."</small>
        </h3>
        <Findings log={log} pairs={truth.arrows}/>
      </section>
      <section class="flukes">
        <h3>
          "Flukes" " "
          <small>"Gaps that luck made, where the one doesn't lead to the other."</small>
        </h3>
        if @flukes.is_empty() { <p class="muted">"There were no flukes."</p> }
        <Findings log={log} pairs={@flukes}/>
      </section>
    </div>
  </section>
}

view Findings(log: [Entry], pairs: [Arrow]) {
  <ul>
    for pair in pairs key describe_arrow(pair) { <li><Finding log={log} pair={pair}/></li> }
  </ul>
}
