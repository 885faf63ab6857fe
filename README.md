# What Brings the Gulls

A puzzle about cause and effect. Gulls crowd the runway on days when the falconer's van is there, and the manager wants to ban the van. You have £2,400 and the last 18 weeks of the season to find a better idea.

1. **Watch.** The log records rain, mowing, worms, fishing boats, the van and the gulls. Another week of it costs £20, but it only shows what goes together.
2. **Force.** Pick a suspect, and pay to hold it on for a week, or off. The tables count what followed. "Count" narrows them to days when a third thing was on or off, which helps to tell a direct cause from an indirect one.
3. **Draw** arrows from causes to their direct effects. Drag, or pick one factor and then another by click, tap or Enter. Press an arrow to rub it out.
4. **Choose a remedy.** The season is replayed with it and without it, side by side. Then you see the true diagram, how yours compares, and how every other remedy would have done.

Three airfields are written by hand, and the manager is wrong for a different reason at each. Numbers 4 to 999 are made up from the number, so a friend can play the same one. Progress is saved in the browser.

It's written in Stet, whose pages are experimental. It has only been tried in Chromium, and needs Node 22.15 or later to build.

    stet run --watch    # serves it at http://127.0.0.1:8080
    stet prove          # proves the claims
    stet test           # runs the tests, some of them in Chromium
    stet release        # writes the site to site/dist

## The rules that it keeps

| Rule | What's proved | What's only tested |
|-|-|-|
| Causes never form a loop | No chain of arrows comes back to its start, in the true diagram or in yours. An arrow is refused just when it's already there or would close a loop. | The gestures, and the words that spell out a refused loop |
| Forcing a factor changes only that factor and what lies downstream | In any world and with any luck, a forced factor has the value that was forced, and whatever isn't downstream of it is as it would have been. A trial forces just the days of its own week. | That a cause moves its effect by as much as it should |
| Tables show exact day counts, and keep watched days apart from forced ones | Each count is the number of logged days of its kind. No forced day changes a figure for watched days, or the other way round. Unfiltered, a watched table's two columns add up to all the watched days. | That each count lands in the right cell, its bar, and the word for its gap |
| Remedies are compared using identical weather and luck | Every replay uses the same rolls on the same day. No remedy changes any day's rain, or anything else that isn't downstream of it. The season left alone matches each day that you watched. | The pictures, charts and totals of the replay, and that the ranking lists all eight remedies |

It's also proved that you can't overspend, that nothing can be bought, drawn or chosen again once a remedy is chosen, and that an arrow is marked right just when it's in the true diagram. The claims are about calls that return, so they don't rule out a panic.

The stars, saving, and play in two tabs are only tested. So is the fairness of the puzzles: a test goes through all 999, and finds that the van looks guilty, that banning it doesn't help, and that some remedy at least halves the days with gulls.

## Choices where the brief was silent

- A season has 26 weeks, of which 8 are in the log when you arrive. Causes act within a day, and one day has no effect on the next.
- A trial can force any of the six factors. A remedy can't be the rain, since remedies have to share their weather, or the gulls themselves.
- The days of a trial count only in the forced table of the factor that was forced.
- A gap is called "More" or "Less" if luck would open it about one time in 100, and gets a question mark at one time in 20. So a fluke can still fool you, and a second trial is the cure.
- Your arrows don't say whether a cause raises or lowers its effect, and aren't marked on that.
- Starting an airfield again brings the same luck. Tabs share one game, including which airfield is open.

## The code

| In site/src | What it has |
|-|-|
| rules/ | The diagram, the world, the season, the counts and the airfields, with all of the claims and no views |
| game.stet | The saved state |
| study/ | The log, the tables, the trials and your diagram |
| ending/ | The replay and the reveal |
| scene/, parts/ | The picture of the airfield, and the chart and the board that both screens use |

A save holds only an airfield's number and your choices. So a change to the links, the seeds or the way that airfields are made up also changes games that are under way.

The page uses Stet's look, icons, tabs and dialogs, and extra/data_table for its three tables. It leaves toasts, because a refusal belongs beside the thing that was refused and shouldn't fade, and tooltips, because the hints have to be readable on a phone.
