# Reviews

## 2027-01-09, at 280eeb3

Two bugs, both in the page's layout. No wrong count, standing, replay or star was found.

**What I tried,** on the built site in Chromium, with a mouse and with emulated touch:

- 120 random games at written and made-up airfields, with 944 turns, of which 401 were refused as loops. The tables, loose ends, remedies' counts, saves, replays, marks, flukes and stars all agreed with a separate count of the log's marks. I took each gap's word from its table.
- Pressing things twice, two tabs buying and turning while a week plays, a drag let go outside the diagram, and windows from 320 to 1920 px wide.
- Saves that are cut short, loop, overspend or overrun the season, full storage, and numbers that are no airfield's. Each is refused or reported, and a save that's cut short is kept under "gulls.unread".
- README's second limit. Its 53 and 14 airfields are right, and at the written three the van's first two trials never say "More" or "More?" of the gulls, however many weeks are watched first.

### Bugs

**1. A second press on "Turn round" can miss, or turn a different arrow.**

- *Input:* a fresh Saltings, on a phone of 390 × 844. Draw Worms → Van, Rain → Worms, Van → Gulls and Worms → Gulls. Tap the middle of "Turn round Van → Gulls", and a second later tap the same spot.
- *Right answer:* the four arrows as they were drawn. The ticket says that pressing twice on one line leaves the arrows just as they were, and changes no other arrow. README says that a second press undoes a turn, and that the page doesn't scroll.
- *What it did:* the first tap moved the button down 39 px, and the second turned Rain → Worms, which was right as it stood. The arrows became Worms → Van, **Worms → Rain, Gulls → Van** and Worms → Gulls, and were saved that way. The case said "Turned Rain → Worms round."
- *With a mouse,* at 1280 × 800, the same button moves 21 px. A double click, or two slow clicks, then turns Van → Gulls just once, and the focus leaves the button. To turn the wrong arrow there, or at 360 × 740, draw Worms → Van, Mowing → Van, Rain → Worms, Van → Gulls, Worms → Gulls and Mowing → Gulls. Two presses on Van → Gulls, 0.7 s apart, leave Gulls → Van and Worms → Rain.
- README's choices say that the button can move with its line, but not that this loses the undo or changes another arrow.

**2. Widening the window after drawing or turning an arrow can leave it wholly blank.**

- *Input:* a fresh Saltings, in a window of 640 × 800. Scroll to the foot of the page, and draw Van → Gulls. Widen the window to 1280 × 800, as when a half-screen window is maximized.
- *Right answer:* the foot of the game stays in view, as it does if no arrow is drawn first. Then the page shrinks to 1,227 px.
- *What it did:* it showed only the background, without even the title. The page stayed 2,337 px long, and the case ended 342 px above the top of the window. Scrolling up finds the game, and nothing is lost. A turn does the same. Rotating a tablet from 820 × 1180 leaves about a third of the screen blank.

### For the owner to decide

- **The message about a turn can hide the line that was turned.** At 360 × 740, turn an arrow whose line is at the foot of the window. The message covers the arrow's new name and most of its standing, and a tap there doesn't bring up its tables. It happens at 1280 × 800 too, and lasts until you scroll. README gives the message's place as a choice.
- **A turn that would make a loop is refused,** which the ticket doesn't cover. With Worms → Van, Worms → Gulls and Gulls → Van, the first can't be turned, and the case says why. That follows SPEC.md, and seems right.
- **The list of airfields slows as more are begun.** Each time, it took 0.5 s to open with 30 finished games, 1.2 s with 100, and 12 s with all 999.
- **Two settled limits can still hurt.** At airfield 14, following "Try the van first" makes "Ban the van" Shown, with gulls on 0 of 7 days against 6 of 7, though a ban doesn't help. And one damaged game still resets every airfield.

## 2027-01-09, a second look, at 613c491

One new bug, on touch screens. The code hasn't changed since the review above, so its two bugs stand. Again no wrong count, standing or star was found.

**What I tried,** on the built site in Chromium, with a mouse, a keyboard and emulated touch, where the review above didn't look:

- The ending at all 999 airfields, once after trials of the van and once after trials of five factors. I held the moral, the ranking, a ban's replay and the flukes against the true arrows shown. No true arrow was Shown or Hinted the wrong way. Of 17,543 pairs with no effect, luck made 1 in 77 Shown and 1 in 19 Shown or Hinted, which is within README's figures.
- The replay's controls, the day slider, swipes over both charts, and pressing arrows that cross.
- Double and slow presses on controls that change the screen, holding Enter, and Escape in the question about starting again.
- Going away and Back while another tab plays, storage that's blocked or is cleared in the middle of a week, and odd airfield numbers such as "007" and "1e2". Nothing was lost without a warning.
- High contrast, large type, and a window of 320 × 200.

### Bugs

**1. Scrolling past "Both logs" with a finger rewinds the season's totals, or stops the replay.**

- *Input:* a fresh Saltings, on a phone of 390 × 844. Choose "Sweep up the worms", replay the season, and press "Skip to the end". Scroll down towards the truth, with a straight upward swipe that begins in the middle of the "Both logs" chart.
- *Right answer:* the page scrolls, and the totals under the chart stay the season's, with "Gulls 108 → 11 days". That's what happens if the swipe begins above the chart. The player only scrolled, and the chart lies across most of the screen on the way to the truth.
- *What it did:* the page scrolled, and the replay also jumped to the day under the finger, Week 13, Tuesday. The totals became **"Gulls 53 → 5 days"**, just above the verdict, while the heading and the ranking go by 108 and 11. Begun near the chart's left edge, the swipe gave "6 → 0 days". The totals don't say how many days they cover, so the only signs near them are the chart's date and its shortened lanes.
- *While the replay plays,* the same swipe jumps to that day and pauses it. The verdict and the true diagram then don't appear until the player scrolls back up to "Play" or "Skip to the end". With a swipe that begins above the chart, they appear by themselves.
- It's the same at 360 × 740 and 820 × 1180. Before the ending, a swipe over "The log" moves the picture to another day in the same way. Nothing saved is changed. I had no real phone to try it on.

### For the owner to decide

- **A slow second press can buy a trial, which can't be undone.** At Saltings on a 390 × 844 phone, buy trials of the worms, and draw Van → Gulls, Worms → Gulls and Rain → Worms. At the foot of the page, tap the middle of the first line, and tap the same spot 0.6 s later. The page has jumped to put "Force on" there, and £100 and a week are spent. Two clicks on "On to the next airfield" at 1366 × 768 do the same with "Force off". A true double tap or click is safe in both places.
- **In dark high contrast, a picked factor's name is black on dark grey,** and the three buying buttons have no outline, so they look like headings.
- **With the browser's type set to 24 px,** in a window 412 px wide, the tables cut "Mowing" and "Worms" short.
