# What Brings the Gulls

This is a puzzle about telling what causes a thing from what only happens alongside it. Gulls crowd a runway on days when the falconer's van is there, so the manager wants to ban the van. You watch the airfield, force one thing at a time to change, and draw what causes what. Then you choose a remedy, and see the same season replayed with it.

## Running it

The game is a web page, written in Stet, whose pages are experimental. It needs Node 22.15 or later to build, and has only been tried in Chromium.

    stet run --watch    # serves it at http://127.0.0.1:8080
    stet prove          # proves the claims
    stet test           # runs the tests, some of them in Chromium
    stet release        # writes the site to site/dist

## A first game

A new game opens at Saltings, where the watched days seem to blame the van.

1. Under "Question a suspect", pick **Worms**.
2. Press **Force on · £250** and then **Force off · £250**, letting each week play. You have £1,900 and 16 weeks left.
3. Read "Forced days". Gulls came on **7 of 7** days with the worms on, and **0 of 7** with them off, so the gap is "More".
4. In the diagram, drag from **Worms** to **Gulls**. "Your case" marks that arrow as "Shown".
5. Press **Choose a remedy…**, pick **Sweep up the worms**, and press **Replay the season**.
6. The replay ends with "Gull days fell from 108 to 11", and the true diagram appears below.

## The rules

### Airfields and seasons

- Three airfields are written by hand, and the manager is wrong for a different reason at each. Numbers 4 to 999 are made up from the number, so a friend can play the same one.
- The log records six *factors*: rain, mowing, worms, fishing boats, the van and the gulls.
- Causes never form a loop. They act within a day, and one day has no effect on the next. Each adds a fixed amount to its effect's chance, or takes it away, though a total past 0% or 100% does no more.
- A season has 26 weeks, of which 8 are in the log when you arrive. You have £2,400 for the other 18.

### Weeks and tables

- Watching a week costs £20. A *trial* is a week with any one factor forced on or off. It changes only that factor and what lies downstream, and only in that week.
- The tables give exact counts, and keep watched days apart from forced ones. A trial's days count only in the forced table of its own factor.
- "Count" narrows the tables to days when a third factor was on or off, which helps to tell a direct cause from an indirect one.
- Luck alone earns a gap "More" or "Less" about one time in 100, and the word with a question mark about one time in 20. Short columns make that no worse than about 1 in 75 and 1 in 14. So a fluke can fool you, and a second trial is the cure.

### Your diagram and your case

- To draw an arrow from a cause to its direct effect, drag, or pick one and then the other by click, tap or Enter. A repeat or a loop is refused. Press an arrow to rub it out. Arrows don't say whether a cause raises or lowers its effect, and aren't marked on that.
- Each pair A → B has a *standing*, from B's row in A's forced table, with all days counted whatever "Count" says. It's "Shown" for More or Less, "Hinted" for either with a question mark, "Not shown" for Unclear, and "Untested" until A has been forced both on and off.
- "Your case" is below the diagram and the buying buttons. It lists your arrows in the order drawn, with their standings, and says when your other arrows offer a longer way round.
- Then it lists the *loose ends*, which are the Shown or Hinted pairs that no chain of your arrows accounts for. Shown ones come first, and then they go by A and by B, as the tabs run. One that your diagram has the other way round says so.
- Pressing a line shows A's tables, and moves the focus to the forced one. If the window is too short for both, that's the one left in view.

### Turning an arrow round

- "Turn round" makes A → B into B → A, in the same place in the list. It changes no other arrow, no logged day and no money, so a second press undoes it. It works while a week plays. The focus stays on the button, and the tables stay as they were.
- A turn is refused if it would make a loop, because your other arrows also lead from A to B, or if another tab has taken the arrow away. Then nothing changes.
- Made or refused, a turn leaves its button where it is in the window. If a line above gains or loses a remark, the rest of the page moves instead. Where it can't scroll up far enough, a gap is left above the arrows until the case next changes. The button also stays while a week plays, until you scroll or go on to something else.
- The case's message says that the arrow was turned, or why not, and spells out any loop. It stays until you next try to draw, rub out or turn an arrow in that tab. The hint under the diagram goes back to how to draw, unless a factor is picked.
- The message stays in view, at the foot of the case, or of the window if the case runs past that. It covers no "Turn round" button, and goes just above the pressed line if it would cover that. Only in a window too short for both, such as 320 × 200, can it cover the foot of the line.

### Remedies and the ending

- A *remedy* forces one factor on or off for the whole season. It can't be the rain, since remedies have to share their weather, or the gulls themselves. Any remedy can be chosen, and the dialog's two buttons stay in view while the remedies scroll.
- A remedy has the standing of its factor → Gulls. It's "Against" instead if that's Shown or Hinted, and the remedy takes the side that had the larger share of days with gulls. A tested remedy gives its own side first, as in "gulls on 0 of 7 days this way, 7 of 7 the other way".
- Nothing is given away. Until you choose, the case and the dialog go only by your arrows and the days shown so far. Once you've chosen, nothing in that game changes.
- The season is replayed with your remedy and without it, side by side, with the same weather and luck. The totals run to the day shown, as in "108 → 11 of 182 days".
- Then you see the true diagram, how yours compares, and how every other remedy would have done. Your remedy and each true arrow have their standings. The ending also lists the *flukes*, which are the Shown or Hinted pairs where A doesn't truly lead to B, in the order of loose ends.
- The *moral* says why the van looked guilty. It names the causes that the van and the gulls share, leaving out any that another accounts for. Where the gulls bring the van, it says so first, and names only causes that would bring the van without their help.
- There are four stars. The first is for fewer days with gulls than both a ban and doing nothing, the second for a remedy that no other beats, and the third for exactly the true arrows. The fourth is for winning the first with a remedy that's Shown, over all the weeks paid for.

### Scrolling, resizing and the one-second wait

- On either chart, a day is picked by a tap, a sideways drag, the mouse or the keys. Scrolling never changes the day shown, or stops the replay.
- If a line of the case goes while the foot of the page is in view, its room is left blank, so that the page keeps still. After the window changes size, there's only the usual margin below the case, unless the whole page fits in the window.
- For one second after a line of the case is pressed, you go to an airfield or start one again, or a dialog closes, nothing can be bought in that tab. Meanwhile the buying buttons look as they do while a week plays. A press in that second is dropped, and nothing else waits. A press counts when it's let go. A reload starts no wait, and nor does declining to start again, which leaves the list of airfields open.

### Saving

- Progress at each airfield is saved in the browser, and saves from earlier versions still open, with every star that they've earned. A save is checked as it's loaded, and is refused if it has a loop, overspends or overruns the season.
- Tabs share one game, including which airfield is open.
- Starting an airfield again brings the same luck, and clears the screen in every tab.

## Limits

A save holds only an airfield's number and your choices, so lifting either of the first two limits would change some airfields for players who have already begun them.

1. **The budget may not show every link at a made-up airfield.** A link only has to show in a whole season of trials. A random search that knew the answer found an affordable plan to show every link at 987 airfields, and none at 9, 41, 88, 368, 395, 560, 570, 575, 666, 777, 802 or 904. Without the answer, one fixed plan and careful statistics gave the exact diagram at 836.
2. **The first two trials of the van don't always clear it.** The page says to try the van first, and at the three written airfields that's safe. At 53 of the others, luck can make those two weeks say "More?" or "More" of the gulls, and at 14 of them "More", as at airfield 14.
3. **One damaged game costs them all.** The airfields share one save, so if any part can't be read, the player is told and starts afresh everywhere. The old text is kept under "gulls.unread". Raising a price or lowering the budget would do that to anyone who had spent it all. A browser that's killed can also lose the last minute of play.
4. **The list of airfields slows as more are begun.** It took 0.5 s to open with 30 finished games, 1.2 s with 100, and 12 s with all 999.
5. **Dark high contrast is hard to read.** A picked factor's name is black on dark grey, and the three buying buttons have no outline, so they look like headings.
6. **Large type cuts words short.** With the browser's type set to 24 px, in a window 412 px wide, the tables cut "Mowing" and "Worms".

## What's proved, and what's only tested

These things are proved of the code in site/src/rules:

- **Diagrams.** Neither yours nor the true one has a loop. An arrow is refused just when the rules say, and any loop or chain that's spelled out follows real arrows.
- **Forcing.** A forced factor has the value that was forced, and whatever isn't downstream is as it would have been. Causes add to chances as the rules say. The log has the opening weeks and then those paid for, and a trial changes no other week.
- **Tables.** Each count is exact, with or without "Count", and never mixes watched days with forced ones. With all days counted, the two columns add up to all the watched days, or all the days of the suspect's trials. "More" and "Less" never point against the figures.
- **Standings.** Standings, loose ends, flukes and longer ways round are just as the rules say, and no watched day counts towards them. A remedy is Shown or Hinted only if its side had the smaller share of days with gulls. It has counts just when it's tested, which are exact and never point against its standing.
- **Your choices.** You can't overspend. Buying, drawing, rubbing out, turning and choosing a remedy each change nothing else in that game, and a finished game never changes. A turn reverses its arrow in place, is refused just when the rules say, and can always be undone by a second.
- **Replays.** All have the same luck on the same day. No remedy changes the rain, or anything else that isn't downstream. The season left alone matches each day that you watched. The ranking has each remedy once, best first, with its true count of days with gulls.
- **The ending.** The arrows that it reveals are the ones that made the days. Each of yours is rightly marked as right, indirect, backwards or unfounded. Each star is won just when it's earned, and no fluke wins the fourth for a remedy that doesn't reach the gulls.

**The page itself is only tested,** with a mouse, keys and emulated touch, and never on a real phone. That covers what it gives to those rules, its words, the focus, where things go, giving nothing away, the one-second wait, saving, tabs and starting again. The compiler checks just that every purchase goes through `game.buy`. Also only tested are the prices, each factor's starting chance, how large a gap earns each word, how often luck does, and which true arrows are dashed or marked "Missed". The fairness of the dice has just one spot check.

**The moral's reason** is checked against the season each time that it's worked out. That there's always one, and that it's the whole reason, is only tested, against the exact odds at all 999 airfields. It's proved that a reason which passes means this:

- "The gulls bring the van" means that forcing the gulls on gives more days with the van than forcing them off, and that no chain leads from the van to the gulls.
- "The van has no effect" means that no chain leads from the van to the gulls.
- "The van drives gulls away" means that forcing the van on gives fewer days with gulls than forcing it off.
- "Both depend on" something means that it leads to both, and moves them the same way. Where the gulls bring the van, that's with the gulls' own arrows taken out.

**The fairness of the puzzles** isn't proved. A made-up airfield is checked as it's made. At all 999, tests find that the van looks guilty, that banning it doesn't help, that some remedy at least halves the days with gulls, and that the fourth star can be won within the budget. That the budget is enough to show every link is tested only at the three written by hand.

**Crashes and hangs** aren't ruled out by the proofs, except that rubbing out or turning an arrow can't crash unless the stack runs out.

## The code

| In site/src | What it has |
|-|-|
| rules/ | The rules, with no views, and every claim but the one in app.stet |
| game.stet, buying_wait.stet | The saved state, and the one-second wait |
| study/ | The log, the tables, your diagram and your case. notice.stet has what's said about an arrow, and keep_still/ keeps the page still. |
| ending/ | The replay and the reveal |
| scene/, parts/ | The picture of the airfield, and the views that are shared |
| helpers/ | What the page tests share |

Tests are named for their file or their rule, as in buying_wait.tests, saving.tests, study/turn_round.tests and study/turn_message.tests.

A change to the links, the seeds or the way that airfields are made up, which includes `rough_verdict` in rules/tally.stet, also changes games that are under way. So rules/airfield.tests pins the name, the links and every day of all 999.

The page uses Stet's look, icons, tabs and dialogs, and extra/data_table for its three tables. The case and the ending's findings don't use data_table, because they're lists of sentences that wrap, and have no columns. The page doesn't use toasts, because a refusal belongs beside the thing that was refused and shouldn't fade, and on a phone they would cover the "Turn round" buttons. It doesn't use tooltips, because the hints have to be readable on a phone.
