# Reviews

## 2027-01-08, at bab44b2

I played the built page in Chromium 156, by mouse, touch and keyboard, and found one bug. Holes are named by their letters on Inga 1's noon map, and "laps" is every hole in order from A.

### Bug: the browser's Back button rewinds a morning, and the next move saves over the later hops

It takes one tab, in which a link to a tree has been opened over the page, as when a friend's is pasted into the address bar.

**Input.**

1. Open `/?tree=inga-1`, and hop to B, A, G. It's 6:30, with 56 drops.
2. Open the same link in the same tab. The morning carries on. Hop to H, take that back, and hop to H, G, H, A, B, C, D, E. It's 7:50, with 173 drops, and "Take back" is disabled.
3. Press the browser's Back button, then U, and then reload.

**The right answer** is 7:50 and 173 drops throughout step 3, with U doing nothing. The ticket's "must hold" is that no morning has more than one hop taken back. README.md says that each tab's morning outlasts a reload, and that even a link asks before it replaces a morning that has hops.

**What it did.** Back showed 6:30 and 56 drops, with "Take back" enabled and no warning. U took back a second hop, leaving 6:20 and 33 drops, and that's what a reload and a new tab then had. Forward showed 7:50 again, but a reload there went back to 6:20, and the eight hops were gone. It's the same under `stet run` as far as the first reload, which is all that I tried there.

The same button also does these:

- **It loses a morning on another tree.** Open `/?tree=inga-1` and then `/?tree=cedro-7`, circle eight times, press Back, hop to B and reload. Forward shows Cedro 7 at 7:04, and a reload there gives Inga 1 at 6:10. Nothing asked before the Cedro morning was replaced.
- **It enters one morning twice.** After 35 hops of laps, open `/?tree=inga-1` in the same tab, and hop to D, which ends the morning. Back shows 11:50. Hop to D again, and the diary has two entries of 524 drops, one marked "Repeat". README.md says "exactly once".

### For the owner to decide

I saw each of these. None plainly breaks a rule as README.md words it, but each could hurt a player.

1. **Should a hop that's taken back in one tab stay in another?** Hop to A, B, C, open a second tab, and take C back in the first. The second still has C after a reload, and its own take-back. Once it hops, so does every new tab. README.md chose this, but the ticket says that a reload has "the hop still taken back".
2. **Should a reload spend a take-back that the tab never used?** One tab has hopped to A. Another, in a separate morning on Inga 1, hops to A and B and takes B back. The first is reloaded, and says "Hop taken back.", with its button disabled. The ticket gives each new morning its own.
3. **Should a morning with no hops displace one that has some?** Leave one tab at a noon map. Make five hops on Kapok 5 in another, and close it. Press "Another Inga" in the first. Nothing warns, and a new tab has that Inga at dawn, so the Kapok morning is gone.
4. **Should the morning outlast a crash of the browser?** I killed Chromium a few seconds after laps reached noon. The diary had the entry, but the morning came back at 11:00, and the entry was shut with "Finish your morning on this tree first."
5. **Should "This morning couldn't be added to your diary." go when the next morning starts?** It stays until it's dismissed, and by then it names the wrong morning. At 360 by 640 it covers the clock, the total and most of "Take back", and a tap on the middle of that button does nothing.

### Tried, and found right

- Eighteen random mornings, six of each species, including tree 99999. Each had a hop taken back at a random point, with or without a reload. Every drink, wasted return, excuse, neglected hole, memory figure, table of holes and diary row matched a separate model of README.md's rules. So did each score, given the two rivals' totals that the page showed.
- Keys under the diary and under a link's question, Ctrl+U, a capital U, Enter held down, and a last hop that lands under each dialog.
- Thirteen odd tree numbers, eleven odd links, and six damaged saved mornings.
- Two tabs that finish together, the local date at UTC+14, and a refused entry.
- Full storage. A reload then loses the unsaved hops and the record of a take-back, but the page has said that it couldn't save.
- A diary of 3,000 entries, two of them damaged. It opened in 0.2 seconds, counted both, and kept its page after an entry was closed.
