# The Marmoset's Morning Round

A memory game. A pygmy marmoset hops round a trunk, drinking from sap holes that all look alike and refill at different rates. You see how full a hole was only once you've emptied it, and half of them are always out of sight. At noon, a map of the unrolled trunk shows your wasted returns, the holes that you neglected, and how many hops a visit stayed in your memory. You can also replay the morning with the sap on show, or watch Grandmother do it better. A diary keeps every morning that you finish, shows whether you're getting better, and opens the old maps again.

Press a hole to hop there and drink. Once in a morning, you can take a hop back. On a keyboard, the numbers pick a hole from the left, the arrows circle the trunk, U takes a hop back, T chooses a tree, D opens the diary, and ? gives help. There are three sizes of tree, and each has a number, so a friend can climb the same one. Tabs play separately, and each one's morning outlasts a reload. A new tab takes up the morning that was played last, and so does a reloaded one if it has no hops, or if it shares that morning, loses none of its hops and gets no second hop to take back. Back and Forward give what a reload would. A crash of the browser may lose the latest hops.

The page is written in Stet, whose pages are experimental. It has been tried only in Chromium.

    stet run --watch                  # serves it, and needs Node 22.15 or later
    stet prove --thorough
    stet test --thorough --scripts    # a few of the tests need Chromium
    stet release                      # writes site/dist, to be served at the top of a site

## The rules

From SPEC.md:

- Sap gathers in whole drops at each hop, up to each hole's fixed capacity.
- Holes look identical until they're visited. Here they look so again as soon as she leaves.
- The trunk hides half of the holes.
- A return is called premature only if the player had seen enough of that hole to know its rate.

From the owner:

- A wasted return is **premature** just if its rate was known before it, and another hole in reach held more. That compares what she would have drunk at each hole that she could have hopped to instead, and a tie lets her off.
- Any other wasted return is **excused**, and the reason that's given is true, even after a hop is taken back. It's "No earlier visit on this map had shown you its rate." if that applies, and otherwise "Nothing in reach held more."
- A hop tests memory at just those holes where a return would be premature, so only a premature return is a slip. A hole that held the most in reach isn't tested at that hop, whether she goes there or not.
- The memory figure isn't corrected for chance. The baby's is shown under it, from one curve of all the tests in the twenty mornings that give his total. "You did no better than luck." is added just if the player's is "about" a number that's no greater than his.
- Each morning is judged by itself, even on a tree whose map was seen before. One that was saved earlier is reviewed by today's rules.
- Of the mornings in closed tabs, only the one that was played last is kept.
- The Memory map has a key. From 320 pixels wide, every hole's figures and chart can be read without scrolling sideways.

From the owner, about the diary:

- A morning's last hop enters it, with that day's local date, and nothing else does. All tabs share one diary. Every morning that's finished is in it exactly once, or the player is told that it couldn't be added.
- An entry is a **repeat** if an earlier entry has the same tree, and otherwise a **first climb**. Abandoned mornings don't count, so a tree that was left before noon is still a first climb when it's finished.
- A **score** is the percentage of the way from the baby's total to Grandmother's, rounded down. It's 100 from her total up, and otherwise 0 from his down.
- A species' count, chart, best, average and memory figure go by its first climbs, and a repeat never changes them. The best is the earliest on a tie. The average and both memory figures are of the last five.
- An entered morning's review has its score, and says if it's the best first climb of its species yet, or which climb of its tree it is. That goes by earlier entries only.
- Looking through the diary never changes the tab's morning. While that has hops and hasn't reached noon, entries for its tree don't open, and an entry asks before it starts another.
- No entry is dropped to make room. A damaged one is left out and counted, and costs no other.

From the owner, about taking a hop back:

- "Take back", or U, takes back the latest hop, whether she drank or circled. She, the clock, her total and every hole's sap are then exactly as they were before it. Until her next hop, the page says that it was taken back.
- No morning has more than one hop taken back, however often it's reloaded. Each new morning has its own, and so does one that was saved before there were any.
- It does nothing, and isn't spent, before the first hop, in mid-hop, at noon, or while the diary, the help or the chooser is open. The button is disabled before the first hop and once it's spent, and is gone at noon.
- The review, its replay, the score and the diary count the hops that stand.
- A reload or a new tab takes the morning up with the hop still taken back.
- The button covers no hole, and is well away from "Circle".

From the owner, about coming back to a morning:

- Whenever Back or Forward shows the page, it has the morning that a reload would have given just before.
- Back, Forward and reloading never lose a saved hop, give a morning a second take-back, or enter it twice.
- A tab that has hops never takes up a morning that was started separately, and one that shares a morning catches up. Each morning has an id for that. Two that were both saved before there were ids are told apart only by their trees and hops.

From the owner, about the screen:

- At the browser's font sizes from 16 to 24, and from 320 pixels wide, the title has two lines at most and breaks no word. It's hidden where there's no room. Nothing in the header overlaps, or scrolls the page sideways.
- The game needs no scrolling from 320 by 480 at size 16, from 360 by 640 up to size 20, and from 390 by 800 up to size 24. With less room than that, it may have to be scrolled down.
- From 360 by 640 up, at size 16, no notice about saving covers a hole, a control, the clock, the total or the line that gives a rate. The one for a morning that couldn't be added to the diary names its tree, and stays until it's dismissed.

Decided here, where both are silent:

- She can hop to any other hole in sight, or spend a hop circling, so a bad return is never forced.
- A hole's rate is **known** once a return has found it short of full. The page spells it out then.
- A return is **wasted** if the hole is less than half full.
- The hole that she's at isn't in reach, since she can't hop on the spot, so it's never the one that held more.
- A hole is **neglected** if it spilled more than she drank from it, or if she never came.
- **Memory** is estimated from choices. At each test, hopping elsewhere or circling counts as remembering the last visit, and going back as a slip. The figure is the greatest age to which more than half of the visits lasted, by a Kaplan-Meier curve. Luck looks like memory, so it tends to flatter.
- A species and a number always name the same tree, in every later version too, since that's all that a link or a saved morning says of it.
- A link asks before it replaces a morning that has any hops, even a finished one. The chooser warns of that too, unless the noon map is open.
- The total is set between a baby's, who hops at random, and Grandmother's, who sees all the sap and plans three hops ahead. Hers needn't be the best possible.
- A new entry comes after all those that its tab knows of, even if the clock has been set back.
- An entry is **damaged** if it can't be read, or its hops aren't a whole morning on its tree that comes to its drops. It stays in storage, but counts for nothing, so the next climb of its tree may become the first.
- An entry that the browser refused isn't tried again. If the page is left before an entry reaches the disk, the browser asks first, and a tab that takes that morning up says that it couldn't be added.
- An entry keeps the score that it was given. The rest of its review is worked out from its hops, by today's rules.
- The diary lies over the page, even over the help or the chooser, and its list is in pages. Escape goes back one step. A hop that's in the air when it opens still lands, and if that's the first on a tree whose entry is open, the entry shuts.
- Tabs still play separately, so a hop that's taken back in one stays in another that already has it, even after a reload, and that tab keeps its own take-back. A tab that has taken a hop back only takes up a morning that had one taken back at the same point.
- A morning whose only hop was taken back outlasts a reload, and a link to its own tree. It has no hops to lose, so nothing asks or warns before it's replaced, and its tree's entries open.
- A morning is **started** by a link, by the chooser, from a review or by a first visit, and a tab **shares** it by taking it up, even at dawn. A link to the tree of a morning that's under way takes that one up. A tab that's reloaded at dawn keeps the morning that it started, if the latest is only the same tree at dawn.
- Back and Forward do reload the page. So they need the site to be in reach, close whatever was open, and lose a hop that was in the air or couldn't be saved.
- Notices about saving go under the header, and at the top of the diary, and the trunk shrinks to make room. Three fit at 360 by 640. With more of them, or less room, the game may have to be scrolled until they're dismissed. A reload clears them, apart from one for the morning that it takes up.
- What a hop showed is forgotten by the review once it's taken back, so a rate that only that hop showed isn't known.

## What's proved

These are proved of the rules, in site/src/rules, unless the code stops with an error. No proof covers what's drawn or worded, saving and loading, or that the page hands the rules the right hop and the right morning.

**The morning**

- At each hop, the hole that she lands at is emptied and she's credited with all that it held. Every other gains exactly its rate, up to its capacity. Rates and capacities never change.
- Every drop was drunk, was spilled or is still in its hole.
- She sees two sides each way. From every side of every generated tree, that's exactly half of the holes.
- Until noon she can circle, or hop to any other hole in sight. Every other hop is refused. From any point, she can reach noon without another drink.
- She begins at the first landmark. Her place, and the route that the replay is given, follow from her hops. The list that the number keys go by has just the holes in sight. That it runs from left to right is only tested.
- A saved morning is replayed up to its first impossible hop, if it has one.
- A reload loses none of the hops that the tab had saved. It takes up either the tab's own morning or the one that was played last.
- A tab that has hops keeps its own morning, and its own diary entry, unless the other morning is longer. The one exception is an unfinished morning that still has its take-back: it gives way to the very same morning with the take-back spent.
- A tab that has played keeps its morning, and its take-back, if the latest has another id. It catches up with a longer one that has the same id and tree and begins with its hops, unless it has taken a hop back and the other hasn't at the same point. A hop or a take-back never changes the id. That each new morning gets an id of its own is only tested.
- A hole has one drink for each hop that landed there. Every drink but the first is a return, and its wait is the number of hops since the drink before.
- A rate is worked out at just those returns that find the hole short of full, and it's the true rate.

**Taking a hop back**

- The rules let a hop be taken back just if none has been yet, she has made one, and it isn't noon. Only the latest goes.
- Making a hop and taking it back leaves her, the clock, her total and every hole exactly as they were. For a saved morning that has an impossible hop, that's only tested.
- No run of hops and reloads gives a tab a second take-back, whatever other tabs have played, so long as each move was saved. That's proved for one tab, and not for one morning: a second tab that already has the morning keeps a take-back of its own.

**The review**

- Each hole's report has every drink that she had there and no other, and how much was drunk and spilled. The drinks add up to her total. Its letter, its place's name and its chart are only tested.
- The time at which a rate was learned is that of the first return that found the hole short of full.
- Just those returns that find a hole under half full are wasted, and one is premature just if it comes after that time, and another hole that she could have hopped to would have given her more drops.
- She's only blamed when she could have known: no rate but the true one fits her earlier drinks at that hole. If she's excused although another hole held more, a faster rate fits them too. A first drink counts as fitting any rate.
- Each excuse is true of the hops that stand. It's "the rate wasn't known" just if every earlier return had found the hole full, and "nothing in reach held more" only if nothing did.
- The list of wasted returns has all of them and nothing else, and agrees with the counts of each kind. The premature ones come first, and each kind is in time order.
- The list of neglected holes has just those that the rule above names, with the largest spill first. A hole that she came to, and that spilled nothing, is never on it.

**Memory**

- One hop tests just those holes in reach where a return would be premature. The age is the number of hops since her last visit there, and it's a slip just if she goes back.
- The review has the last test of each visit that had any, and no others. Each slip among them is a return that it calls premature, at that hole and after that wait.
- Given those tests, each value of the curve is the exact Kaplan-Meier share, rounded up to a hundredth of a percent. It stays between 0 and 100%, never rises, and stays at 100% if there were no slips.
- The figure is the greatest age at which the exact share is over half, and is never beyond the oldest test. A hole's figure goes by just that hole's tests. Memory is only said to have run out at an age when she slipped.
- Given her figure and the baby's, she did no better than luck just if hers is "about" a number that's no greater than his. That his comes from the tests of his twenty mornings is only tested, on one tree of each species.

**The diary**

- Given her total, the baby's and Grandmother's, the score is as the rule above says, and drinking more never scores less. Working out those two rivals' totals is only tested.
- Each stored entry that isn't damaged is in the diary exactly once, in order, and no other is. Telling which are damaged is only tested, and so is storing just one entry for each finished morning.
- A new entry comes after all those that its tab knows of, whatever the clock says, unless one already has the highest position that can be stored.
- An entry is marked as a repeat just if an earlier one has the same tree.
- A species has figures just if it has an entry. Its scores are those of its first climbs, in order. The best is the highest, and the earliest on a tie. The average is of the last five, or of all if fewer, rounded down. Which tests go into its two memory figures is only tested.
- Taking a repeat out, wherever it is, changes none of any species' figures, including both memory figures.
- Given the entries before it, a repeat says truly which climb of its tree it is, and the most that was drunk there before. A first climb is the best yet just if there's an earlier first climb of its species, and it beats them all.

## What's only tested

- The review's drinks, verdicts and excuses, and the ages of the visits that slipped or were remembered, are compared with plain models on generated mornings. On generated trees, a player who always takes the fullest hole in reach is never blamed.
- On drawn mornings with a hop taken back, the words of each excuse are true of what the page had shown.
- Page tests compare the maps, lists, charts, table and replay with mornings that were worked out by hand. They also read back the baby's figure and the Memory key, climb a tree twice, and open a morning that was saved under the earlier rules.
- Holes look identical. test/holes-alike.mjs plays a morning on each species in Chromium, and compares every attribute and computed style of every hole, at rest and in mid-hop. At every eleventh hop it also compares those in reach while they're hovered, focused and numbered. A page test checks where each hole is drawn, and that only those in sight are.
- Each number keeps its tree. All 99,999 trees of each species are compared with a recorded fingerprint, and the page opens a link and a saved morning for one of each.
- Three tabs hop, take hops back, reload and close in a random order, and are compared with a model. Links and the chooser are tried at both ends of a morning.
- Back and Forward. test/back-button.mjs presses Chromium's own, in drawn sessions of hops, take-backs, links, visits to another site and a second tab. One case is known to fail. If a script has opened the game in a second window from this one, and this tab plays another morning after visiting another site, Chromium gives Back an old copy of the tab's storage.
- The holes and controls fit 36 sizes of phone, down to 320 by 480 either way up. A smaller window may have to be scrolled.
- That a take-back does nothing in mid-hop or under a dialog, that each new morning and each old saved one has its own, and that the diary and the replay have just the hops that stand. On 41 sizes of screen, the button covers no hole or control, and is at least 48 pixels from "Circle".
- The title has two lines at most on 12 widths of screen, and is shortened to "Morning Round" where it needs to be. A diary row's letters are clear of its outline on 9.
- test/larger-text.mjs tries the header and the game on 17 widths at each font size from 16 to 24, a whole morning at the limits above, and the diary on three phones.
- On 6 screens, up to three notices about saving cover nothing, in the game or the review.
- On Kapok 1, every hole's figures and whole chart fit 11 widths of screen, from 320 to 1280 pixels.
- That every finished morning is entered once or reported, and that looking through the diary neither changes the morning nor shows its tree. Page tests read back the diary and the reviews, with tabs that finish together, damaged entries, full storage and a hop in the air. A species' figures are compared with a plain model on generated diaries.
- The header, the diary and an entry's review fit 9 widths of screen, from 320 to 1280 pixels.
- test/diary-storage.mjs fills Chromium's storage with 1,000 Kapok entries, and times the diary and the hops. The diary opened in about 0.3 seconds, and hops took as long as before. It also has the browser refuse an entry in three ways.
- The rivals, ranks, saving, keys, and presses in mid-hop.

Indexes, overflow and the ranges of numbers are checked at run time, wherever the compiler hasn't proved them. The artwork was checked by eye. The sound runs in a test, but nobody has listened to it.

## The code

| In site/src | What it has |
|-|-|
| rules/ | Holes, trees, the round, what else was in reach, verdicts, memory, the rivals, and the diary's entries and figures, with no vars or views |
| game.stet | The morning that's being played, and saving it |
| kept_page.stet | What Back and Forward do to a page that the browser has kept |
| saving.stet | The notices of what couldn't be saved |
| play.stet, scene/ | The trunk, the forest and the marmoset |
| noon/ | The review |
| diary/ | Storing entries, and the diary's pages |

It uses Stet's look, icons, dialog, tabs, toasts, shortcuts and data_table. It leaves out extra/zoomable, since the map folds into two halves that a phone can read as they are, and tooltips, since the map prints each figure where a finger can't hover. The notices about saving aren't toasts, or Stet's own notice, since those lie over the page.
