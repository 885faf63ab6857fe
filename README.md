# What Brings the Gulls

A puzzle about cause and effect. Gulls crowd the runway on days when the falconer's van is there, and the manager wants to ban the van. You have £2,400 and the last 18 weeks of the season to find a better idea.

1. **Watch.** The log records rain, mowing, worms, fishing boats, the van and the gulls. Another week of it costs £20, but it only shows what goes together.
2. **Force.** Pick a suspect, and pay to hold it on for a week, or off. The tables count what followed. "Count" narrows them to days when a third thing was on or off, which helps to tell a direct cause from an indirect one.
3. **Draw** arrows from causes to their direct effects. Drag, or pick one factor and then another by click, tap or Enter. Press an arrow to rub it out. "Your case" holds your arrows against your trials, and can turn one round.
4. **Choose a remedy.** The season is replayed with it and without it, side by side. Then you see the true diagram, how yours compares, which trials misled you, and how every other remedy would have done.

Three airfields are written by hand, and the manager is wrong for a different reason at each. Numbers 4 to 999 are made up from the number, so a friend can play the same one. Progress is saved in the browser.

It's written in Stet, whose pages are experimental. It has only been tried in Chromium, and needs Node 22.15 or later to build.

    stet run --watch    # serves it at http://127.0.0.1:8080
    stet prove          # proves the claims
    stet test           # runs the tests, some of them in Chromium
    stet release        # writes the site to site/dist

## Your case

Each pair A → B has a **standing**, from B's row in A's forced table with all days counted. It's "Shown" for More or Less, "Hinted" for either with a question mark, "Not shown" for Unclear, and "Untested" until A has been forced both on and off. No watched day counts towards a standing, and "Count" changes none.

- **The panel** lists your arrows in the order drawn, with their standings, and says when your other arrows offer a longer way round. Then come the *loose ends*: the Shown or Hinted pairs that no chain of your arrows accounts for. Shown comes first, and then they go by A and by B, as the tabs run. Press a line to see A's tables.
- **"Turn round"** makes A → B into B → A, in the same place in the list, and the case says so. It's free, and works while a week plays. It never adds or loses an arrow, and changes no other arrow, no logged day and no money, so a second press undoes it. The focus stays on the button, and the tables stay as they were.
- **A turn that would make a loop is refused,** since causes never form one. That's so when your other arrows also lead from A to B. Nothing changes, and the case spells out the loop.
- **A remedy** has the standing of its factor → Gulls. It's "Against" instead if that's Shown or Hinted, and the remedy takes the side that had the larger share of days with gulls. A tested remedy gives its own side first: "gulls on 0 of 7 days this way, 7 of 7 the other way". Any remedy can be chosen, and the dialog's two buttons stay in view while the remedies scroll.
- **Nothing is given away.** Until you choose, the panel and the dialog go only by your arrows and the days shown so far.
- **The fourth star,** "Backed it with trials", is for a remedy that beats the manager and is Shown, over all the weeks paid for. It can be won within the budget at every airfield, and a game that was finished before there was such a star gets it if it earned it.
- **The ending** gives the standing of your remedy and of each true arrow. Then it lists the *flukes*: the Shown or Hinted pairs where A doesn't truly lead to B, in the order of loose ends.

## Under the player's hand

- **Scrolling never changes the day shown, or stops the replay.** On either chart, a day is picked by a tap, a sideways drag, the mouse or the keys. The replay's totals run to that day, and say so: "108 → 11 of 182 days".
- **A turn, made or refused, leaves its button where it is in the window,** so two presses on one spot leave the arrows as they were. If a line above gains or loses a remark, the rest of the page moves instead. Where it can't scroll up far enough, a gap is left above the arrows until the case next changes. The button also stays while a week plays, until you scroll, or go on to something else.
- **The message about a turn stays in view,** and covers neither the pressed line nor any "Turn round" button. If its usual place would cover that line, it goes just above it. Only in a window too short for both, such as 320 × 200, can it still cover the foot of the line.
- **For one second after a line of the case is pressed, you go to an airfield or start one again, or a dialog closes, nothing can be bought in that tab.** Meanwhile the buying buttons look as they do while a week plays. A press in that second is dropped, and nothing else waits. A press counts when it's let go, and a reload starts no wait.
- **After the window changes size,** there's only the usual margin below the case, unless the whole page fits in the window.

## Limits

A save holds only an airfield's number and your choices, so lifting either of the first two would change some airfields for players who have already begun them.

1. **The budget may not show every link at a made-up airfield.** A link only has to show in a whole season of trials. A random search found an affordable plan that shows every link at 987 airfields, and none at 9, 41, 88, 368, 395, 560, 570, 575, 666, 777, 802 or 904. That search knew the answer. Without it, one fixed plan and careful statistics gave the exact diagram at 836.
2. **The first two trials of the van don't always clear it.** The page says to try the van first, and at the three written airfields that's safe. At 53 of the others, luck can make those two weeks say "More?" or "More" of the gulls, and at 14 of them "More", as at airfield 14.
3. **One damaged game costs them all.** The airfields share one save, so if any part can't be read, the player is told and starts afresh everywhere. The old text is kept under "gulls.unread". Raising a price or lowering the budget would do that to anyone who had spent it all. A browser that's killed can also lose the last minute of play.
4. **The list of airfields slows as more are begun.** It took 0.5 s to open with 30 finished games, 1.2 s with 100, and 12 s with all 999.
5. **Dark high contrast is hard to read.** A picked factor's name is black on dark grey, and the three buying buttons have no outline, so they look like headings.
6. **Large type cuts words short.** With the browser's type set to 24 px, in a window 412 px wide, the tables cut "Mowing" and "Worms".

## The rules that it keeps

The proofs cover the game's rules, in site/src/rules. **The page itself is only tested:** that it gives those rules the right diagram and days, shows their answers in the right words and places, and saves your game. The last column has what else isn't proved.

| Rule | What's proved | What's only tested |
|-|-|-|
| Causes never form a loop | No chain of arrows comes back to its start, in the true diagram or in yours. An arrow is refused just when it's a repeat or would close a loop. Any loop or chain that's spelled out follows real arrows. | |
| Forcing a factor changes only that factor and what lies downstream | A forced factor has the value that was forced, and whatever isn't downstream of it is as it would have been. The log has the eight watched weeks and then those that you paid for. A trial forces only its own week, and changes no earlier day. Each cause adds a fixed amount to its effect's chance, or takes it away, though a total past 0% or 100% does no more. | The chance that a factor starts from, and that the dice are fair, which has just one spot check |
| Tables show exact day counts, and keep watched days apart from forced ones | Each count is exact, with or without "Count". No forced day is counted as watched, or the other way round. With all days counted, the two columns add up to all the watched days, or to all the days of the suspect's trials. "More" and "Less" never point against the figures. | How large a gap earns each word, and how often luck alone does |
| A standing agrees with its forced table | Pairs and remedies have the standings given under "Your case", and no watched day counts towards one. A remedy is never Shown or Hinted unless its side had the smaller share of days with gulls. | That standings keep pace as a week plays, and that "Count" changes none |
| A remedy's counts are its own | They're the exact counts of days with gulls, with its factor forced its way and the other way. It has them just when it's tested, and they never point against its standing. | |
| The case is complete, and gives nothing away | The loose ends are just the Shown and Hinted pairs that your diagram has no chain for, each once and in order. So are the flukes, for the true diagram. A longer way round an arrow is found just when your other arrows have one. | That nothing is given away, and the remark that your diagram has a pair "the other way round" |
| "Turn round" changes one arrow, and nothing else | The arrow is reversed in its place. No other arrow, logged day or money changes. A turn is refused just when it would make a loop or the arrow has gone, and then nothing changes. Turning the same arrow back is never refused, and restores the list. | The focus, the message, and that the button stays where it is for a second press |
| Remedies are compared using identical weather and luck | Every replay has the same luck on the same day. No remedy changes any day's rain, or anything else that isn't downstream of it. The season left alone matches each day that you watched. The ranking has each remedy once, best first, with its true count of days with gulls. | |
| The ending tells the truth | The arrows that it reveals are the ones that made the days. Each of yours is rightly marked as right, indirect, backwards or unfounded. Each star is won just when it's earned: the first by fewer days with gulls than both a ban and doing nothing, the second by a remedy that no other beats, the third by exactly the true arrows, and the fourth by winning the first with a remedy that's Shown. No fluke wins the fourth for a remedy that doesn't reach the gulls. | Which true arrows are dashed or marked "Missed", and most of the moral (see below) |
| Your choices stay as you made them | You can't spend more than an airfield's budget. Buying, drawing, rubbing out and choosing a remedy each change nothing else in that game, and nothing in it changes once a remedy is chosen. | The prices, starting again, keeping each airfield's game apart, and play in two tabs |

**The rules under "Under the player's hand"** are only tested, with a mouse, keys and emulated touch, and never on a real phone. The compiler checks just that every purchase goes through one function. That it refuses during the one-second wait is tested.

**The moral** is the ending's sentence about the van. Its reason is checked against the season each time that it's worked out, and it's proved that a reason which passes means this:

- "The gulls bring the van": forcing the gulls on gives more days with the van than forcing them off, and no chain leads from the van to the gulls.
- "The van has no effect": no chain leads from the van to the gulls.
- "The van drives gulls away": forcing the van on gives fewer days with gulls than forcing it off.
- "Both depend on" something: it leads to both, and moves them the same way. Where the gulls bring the van, that's with the gulls' own arrows taken out.

That there's always a reason, and that it's the whole reason, is only tested, against the exact odds at all 999 airfields.

**The fairness of the puzzles** isn't proved. A made-up airfield is checked as it's made, and a test goes through all 999. It finds that the van looks guilty, that banning it doesn't help, and that some remedy at least halves the days with gulls. Another test wins the fourth star at all 999. That the budget is enough to show every link is tested only at the three written by hand.

**Crashes and hangs** aren't ruled out by the proofs, except that rubbing out or turning an arrow can't crash unless the stack runs out. Making up an airfield and working out its moral are tested at all 999. A save is checked as it's loaded, and is refused if it has a loop, overspends or overruns the season.

## Choices where the brief was silent

- A season has 26 weeks, of which 8 are in the log when you arrive. Causes act within a day, and one day has no effect on the next.
- A trial can force any of the six factors. A remedy can't be the rain, since remedies have to share their weather, or the gulls themselves.
- The days of a trial count only in the forced table of the factor that was forced.
- Luck alone earns a gap "More" or "Less" about one time in 100, and the word with a question mark about one time in 20. Short columns make that no worse than about 1 in 75 and 1 in 14. So a fluke can still fool you, and a second trial is the cure.
- Your arrows don't say whether a cause raises or lowers its effect, and aren't marked on that.
- Pressing a line moves the focus to the forced table. If the window is too short for both tables, that's the one left in view.
- The case is below the diagram and the buying buttons. If a line goes while the foot of the page is in view, its room is left blank so that nothing slides, until the window changes size.
- What the case says of a turn is usually at the foot of the panel, or of the window if the panel runs past that. It stays until you next draw, rub out or turn an arrow in that tab. A turn also puts the hint under the diagram back to how to draw.
- The moral names the causes that the van and the gulls share, leaving out any that another accounts for. Where the gulls bring the van, it says so first, and names only causes that would bring the van without their help.
- Starting an airfield again brings the same luck. Tabs share one game, including which airfield is open, and a fresh start clears the screen in all of them.

## The code

| In site/src | What it has |
|-|-|
| rules/ | The diagram, the world, the season, the counts, the standings, the case, the airfields and the ending's verdicts, with all of the claims and no views |
| game.stet, pause.stet | The saved state, and the second in which nothing can be bought |
| study/ | The log, the tables, the trials, your diagram, your case, and the foothold that keeps them still |
| ending/ | The replay and the reveal |
| scene/, parts/ | The picture of the airfield, and the chart, the board and the line about a pair that both screens use |

A change to the links, the seeds or the way that airfields are made up, which includes `rough_verdict` in rules/tally.stet, also changes games that are under way. A test in rules/airfield.tests pins the name, the links and every day of all 999, and fails on such a change.

The page uses Stet's look, icons, tabs and dialogs, and extra/data_table for its three tables. It leaves that for the case and the ending's findings, which are lists of sentences that wrap, and have no columns. It leaves toasts, because a refusal belongs beside the thing that was refused and shouldn't fade, and on a phone they would cover the "Turn round" buttons, and tooltips, because the hints have to be readable on a phone.
