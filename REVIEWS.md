# Reviews

## 2027-01-08, at bab44b2

I played the built page in Chromium 156, by mouse, touch and keyboard, and found one bug. Holes are named by their letters on Inga 1's noon map, and "laps" is every hole in order from A.

### Bug: the browser's Back button rewinds a morning, and the next move saves over the later hops

It takes one tab, in which a link to a tree has been opened over the page, as when a friend's is pasted into the address bar.

**Input.**

1. Open `/?tree=inga-1`, and hop to B, A, G. It's 6:30, with 56 drops.
2. Open the same link in the same tab. The morning carries on. Hop to H, take that back, and hop to H, G, H, A, B, C, D, E. It's 7:50, with 173 drops, and "Take back" is disabled.
3. Press the browser's Back button, then U, and then reload.

**The right answer** is 7:50 and 173 drops throughout step 3, with U doing nothing. The ticket's "must hold" is that no morning has more than one hop taken back. README.md says that each tab's morning outlasts a reload, and that even a link asks before it replaces a morning that has hops.

**What it did.** Back showed 6:30 and 56 drops, with "Take back" enabled and no warning. U took back a second hop, leaving 6:20 and 33 drops, and that's what a reload and a new tab then had. Forward showed 7:50 again, but a reload there went back to 6:20, and the eight hops were gone. It's the same under `stet run` as far as the first reload, which is all that I tried there.

The same button also does these:

- **It loses a morning on another tree.** Open `/?tree=inga-1` and then `/?tree=cedro-7`, circle eight times, press Back, hop to B and reload. Forward shows Cedro 7 at 7:04, and a reload there gives Inga 1 at 6:10. Nothing asked before the Cedro morning was replaced.
- **It enters one morning twice.** After 35 hops of laps, open `/?tree=inga-1` in the same tab, and hop to D, which ends the morning. Back shows 11:50. Hop to D again, and the diary has two entries of 524 drops, one marked "Repeat". README.md says "exactly once".

### For the owner to decide

I saw each of these. None plainly breaks a rule as README.md words it, but each could hurt a player.

1. **Should a hop that's taken back in one tab stay in another?** Hop to A, B, C, open a second tab, and take C back in the first. The second still has C after a reload, and its own take-back. Once it hops, so does every new tab. README.md chose this, but the ticket says that a reload has "the hop still taken back".
2. **Should a reload spend a take-back that the tab never used?** One tab has hopped to A. Another, in a separate morning on Inga 1, hops to A and B and takes B back. The first is reloaded, and says "Hop taken back.", with its button disabled. The ticket gives each new morning its own.
3. **Should a morning with no hops displace one that has some?** Leave one tab at a noon map. Make five hops on Kapok 5 in another, and close it. Press "Another Inga" in the first. Nothing warns, and a new tab has that Inga at dawn, so the Kapok morning is gone.
4. **Should the morning outlast a crash of the browser?** I killed Chromium a few seconds after laps reached noon. The diary had the entry, but the morning came back at 11:00, and the entry was shut with "Finish your morning on this tree first."
5. **Should "This morning couldn't be added to your diary." go when the next morning starts?** It stays until it's dismissed, and by then it names the wrong morning. At 360 by 640 it covers the clock, the total and most of "Take back", and a tap on the middle of that button does nothing.

### Tried, and found right

- Eighteen random mornings, six of each species, including tree 99999. Each had a hop taken back at a random point, with or without a reload. Every drink, wasted return, excuse, neglected hole, memory figure, table of holes and diary row matched a separate model of README.md's rules. So did each score, given the two rivals' totals that the page showed.
- Keys under the diary and under a link's question, Ctrl+U, a capital U, Enter held down, and a last hop that lands under each dialog.
- Thirteen odd tree numbers, eleven odd links, and six damaged saved mornings.
- Two tabs that finish together, the local date at UTC+14, and a refused entry.
- Full storage. A reload then loses the unsaved hops and the record of a take-back, but the page has said that it couldn't save.
- A diary of 3,000 entries, two of them damaged. It opened in 0.2 seconds, counted both, and kept its page after an entry was closed.

## 2027-01-08, a second look, at 052d3ef

I played the released page in Chromium 156, looking where the review above didn't. I found one new bug, which is in the layout and loses no data. The Back button's bug is still there, and is the worse of the two.

### Bug: with larger text, the title runs to twelve lines and pushes the game off a phone's screen

**Input.** Set the browser's default font size to 20, which is Chromium's "Large", in place of 16. Open `/?tree=kapok-99999` on a touch screen of 320 by 480. Apart from the font, that's the ticket's case 8.

**The right answer** is a title of two lines at most, "shortened if need be", as the ticket asks. The ticket names no font size, but it filed four lines as a blemish.

**What it did.** "Morning Round" ran down the left edge in twelve lines of one letter each, with the "g" partly under the tree's button. The header took 224 of the 480 pixels, in place of 55. The lower holes, both "Circle" buttons and the line that gives a hole's rate were below the screen, and had to be scrolled to.

At 360 by 640 the title has four lines on that tree. With the font at 24, "Very large", it has twelve there, and four on Inga 1.

### For the owner to decide

I saw each of these. README.md allows them, but each could mislead or hinder a player.

1. **Should the review say that a rate was never shown, when a hop that was taken back showed it?** On Inga 1, hop to B, A, B, and the page says "it gains 1 drop a hop". Take that back, hop to H and B, and circle until noon. That return is excused with "Nothing this morning had shown you its rate." The ticket counts only the hops that stand, but the owner also asked that an excuse be true.
2. **Should giving up earn a good memory figure?** On Inga 1, hop to A, H, A, and circle left until noon. The score is 0, but the review says "A visit stayed with you for at least 12 hops", from one visit. The diary shows "12+ hops" for the species, beside the baby's 3, without saying how little that rests on. Laps, with a score of 53, gets 7.
3. **Should an entry ask before it replaces a finished morning that isn't in the diary?** Have the browser refuse a morning's entry. Before opening its noon map, open an older entry and press "Another Cedro". Nothing asks, and that map can never be seen. A link asks at that point, and the chooser warns.
4. **Should the notice that nothing can be saved cover the controls?** With site data blocked, at 360 by 640, it hides both "Circle" buttons and the line that gives a hole's rate. Holes can still be pressed, so she can be blamed for a rate that was hidden. Once it's dismissed, later hops don't bring it back.

### Tried, and found right

- Twenty-four mornings on 21 random trees, against a separate model. Grandmother's total and all 1,152 frames of her replays matched. So did each score, "best yet" and repeat, and each species' chart, best, average and memory figure. The baby's total was near the average of 2,000 random mornings, though mostly a little above it. I didn't model the baby's memory figure.
- About 2,500 random keys, clicks, taps and reloads in two tabs at once, with sound on, and reduced motion in one. Nothing threw, no morning had a second take-back, and nine finished mornings made nine entries.
- Reloading, closing or crashing the tab as the last hop lands, and a real storage quota. Each morning was entered once or reported.
- A morning and a diary saved by the build before the take-back, and a tab still running that build.
- The diary in a frozen tab, site data cleared in mid-play, an entry refused while its review was open, and fourteen altered entries. One whose score alone is changed, to another from 0 to 100, isn't noticed.
- Plain HTTP, blocked storage, a refused clipboard, and six pairs of language and time zone, from UTC-11 to UTC+9.
- Double presses on buttons that close a dialog or change the screen, Escape through four stacked dialogs, keys after the focused hole or button has gone, and sorting the table of holes by each column.
- At the usual font size, the title on 15 names of tree at 101 widths, and the holes and controls on 14 screens, early and late in a Kapok morning.
