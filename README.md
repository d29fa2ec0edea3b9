# The Marmoset's Morning Round

This is a memory game for a browser. A pygmy marmoset hops round a trunk and drinks from sap holes, which all look alike and refill at different rates. You see how full a hole was only once you've emptied it, and half of the holes are always out of sight. To drink all that you can by noon, you have to remember where she has been, how long ago, and how fast each hole fills. A review then shows how well you remembered, and a diary shows whether you're getting better.

## Play a morning

Start the game from this folder. It needs Stet, and Node 22.15 or later.

    stet run --watch

1. Open <http://127.0.0.1:8080/?tree=inga-1>. It's 6:00 on the tree called Inga 1, with 36 hops to noon.
2. Press the hole below the snail. She hops there, and the page says "10 of 23 drops".
3. Press the hole below the butterfly. The page says "23 of 25 drops".
4. Press the hole below the snail again. It's 6:30, and she has drunk 35 drops. The page says "2 of 23 drops", and "That took 2 hops, so it gains 1 drop a hop." So that hole is a slow one, and is best left for a while.
5. Play on until noon, and press "See the noon map". If you only circled from step 4 on, the review is headed "A hungry morning", and counts your one wasted return as "0 premature, 1 excused".

On a keyboard, the numbers pick a hole from the left, and the left and right arrows circle the trunk. U takes a hop back, T chooses a tree, D opens the diary, and ? gives help.

## The rules

### Trees and hops

- There are three species of tree, from the small Inga through Cedro to Kapok. A species and a number always name the same tree, in every later version too, since that's all that a link or a saved morning says of it.
- At each hop, every hole gains its own whole number of drops, up to its fixed capacity.
- The trunk hides half of the holes. The holes **in reach** are those in sight, apart from the one that she's at.
- A hop goes to a hole in reach and empties it, or circles the trunk. She can always circle, so a bad return is never forced.
- A hole shows how full it was only while she's there, and otherwise looks like every other.
- A hole's rate is **known** once a return has found it short of full. The page spells it out then.

### Taking a hop back

- Once in each morning, "Take back" undoes the latest hop, whether she drank or circled. She, the clock, her total and all the sap are then exactly as they were. The page says so until her next hop.
- It does nothing, and isn't spent, before the first hop, in mid-hop, at noon, or while the diary, the help or the chooser is open. The button is disabled before the first hop and once it's spent, and is gone at noon.
- The review, its replay, the score and the diary count only the hops that stand. A rate that only the hop taken back showed isn't known, and a hole that only that hop visited is one that she never came to.

### The review

The review maps the unrolled trunk, and can replay your morning or Grandmother's with the sap on show. It judges each morning by itself and by today's rules, even on a tree whose map you've seen before.

- Your total is set between two rivals'. The baby hops at random, and his is the average of twenty mornings. Grandmother sees all the sap and plans three hops ahead, so hers is good but needn't be the best possible.
- The **score** is the percentage of the way from his total to hers, rounded down. It's 100 from her total up, and otherwise 0 from his down.
- A return is **wasted** if the hole is less than half full. It's **premature** if the rate was already known and another hole in reach would have given her more drops. A tie lets her off.
- Any other wasted return is **excused**. The reason given is "No earlier visit on this map had shown you its rate." if that's true, and otherwise "Nothing in reach held more."
- A hole is **neglected** if it spilled more than she drank from it, or if she never came.
- Each hop tests your **memory** of just those holes where a return would be premature. Going back there is a slip, and any other hop counts as remembering the last visit. The memory figure is the greatest age, in hops, to which more than half of the visits lasted, by a Kaplan-Meier curve. Its map has a key.
- Luck looks like memory, and the figure isn't corrected for that. So the baby's is shown under it, from one curve of all his twenty mornings. "You did no better than luck." is added if yours is "about" a number that's no greater than his.

### The diary

- All tabs share one diary. A morning's last hop enters it, with that day's local date. Every finished morning is entered exactly once, or you're told that it couldn't be added, and it isn't tried again.
- If you leave before an entry reaches the disk, the browser asks first, and a tab that takes that morning up reports the loss.
- A new entry comes after all those that its tab knows of, even if the clock has been set back. No entry is dropped to make room.
- An entry is a **repeat** if an earlier entry has the same tree, and otherwise a **first climb**. A morning that was abandoned doesn't count.
- A species' count, chart, best, average and memory figure go by its first climbs alone. The best is the earliest on a tie. The average, your memory figure and the baby's are of the last five.
- An entry keeps the score that it was given, and the rest of its review is worked out from its hops. The review also says if it's the best first climb of its species yet, or which climb of its tree it is, going by earlier entries only.
- An entry is **damaged** if it can't be read, or if its hops aren't a whole morning on its tree that comes to its drops. It stays in storage, and the diary says how many there are. It counts for nothing else, so the next climb of its tree may become the first.
- The diary lies over the page, even over the help or the chooser, and its list is in pages. Escape goes back one step. Looking through it never changes your morning, though a hop that's in the air still lands.
- While your morning has hops and hasn't reached noon, the entries for its tree are shut, since their maps would give it away.

### Starting a morning

- A morning is started by a link, by the chooser, from a review, or by a first visit, which gets the day's Inga.
- A link to the tree of an unfinished morning carries on with that morning, if she has hopped in it, even if her only hop was taken back.
- Starting a morning ends the one that's being played. If that has hops, a link asks first, even at noon. The chooser warns, unless the noon map is open. An entry in the diary asks only before noon.
- A morning whose only hop was taken back has no hops, so nothing asks or warns before it's replaced.

### Tabs, reloads and Back

Tabs play separately. Each saves its own morning, and the browser also keeps the latest, which is the one that any tab played last. Of the mornings in closed tabs, only that one is kept.

- A new tab takes up the latest morning, and from then on **shares** it, even if it was still at dawn.
- A reloaded tab does the same if she has never hopped in its own morning, unless the latest is only the same tree at dawn.
- Any other reloaded tab keeps its own morning. It catches up with the latest only if it shares that morning, loses none of its hops and gets no second take-back. So a tab that has taken a hop back follows only a morning that had one taken back at the same point, and a tab that still has that hop keeps it, with its own take-back.
- Each morning has an id, which tells it from one that was started separately. Two that were both saved before there were ids are told apart only by their trees and hops.
- Back and Forward reload the page, and give the morning that a reload would. So they need the site to be in reach, close whatever was open, and lose a hop that was in the air or couldn't be saved. They never lose a saved hop, renew a take-back or enter a morning twice.

### The screen

- From 320 pixels wide, and at the browser's font sizes from 16 to 24, nothing in the header overlaps or scrolls the page sideways. The title has two lines at most and breaks no word, and is hidden where there's no room.
- From 320 pixels wide, every hole's figures and chart in the review can be read without scrolling sideways.
- "Take back" covers no hole, and is well away from "Circle".
- Notices of what couldn't be saved go under the header, and at the top of the diary. The trunk shrinks to make room, so from 360 by 640 up, at size 16, they cover nothing.
- The notice of a morning that couldn't be added names its tree, and stays until it's dismissed. A reload clears the notices, apart from one for the morning that it takes up.

## Known limits

- The game needs no scrolling from 320 by 480 at font size 16, from 360 by 640 up to size 20, and from 390 by 800 up to size 24. Three notices fit at 360 by 640. With less room or more notices, it may have to be scrolled down.
- A crash of the browser may lose the latest hops.
- Back fails in one case. If a script has opened the game in a second window from this tab, and this tab plays another morning after visiting another site, Chromium gives Back an old copy of the tab's storage. Back can then show the old morning. The game never opens such a window itself.
- Stet's pages are experimental, and this one has been tried only in Chromium.

## What's proved

These are proved of the code in site/src/rules, unless it stops with an error. Indexes, overflow and the ranges of numbers are checked as it runs, wherever they aren't proved.

**Trees and hops.** Each hop empties the hole that she lands at, credits her with all that it held, and fills every other by exactly its rate, up to its capacity. Every drop was drunk, was spilled or is still in its hole. Exactly half of the holes are in sight from every side of every tree. Until noon she can circle or go to any hole in reach, every other hop is refused, and she can always reach noon without another drink. Her place, her route and each hole's drinks and waits follow from her hops. A rate is worked out at just those returns that find the hole short of full, and it's the true one. A saved morning is replayed up to its first impossible hop.

**Taking a hop back.** The latest hop can be taken back just if none has been yet, she has made one, and it isn't noon. That leaves everything exactly as it was, in a morning that has no impossible hop. No run of hops and reloads gives one tab a second take-back, so long as each move was saved.

**Tabs.** Given a tab's own morning and the latest, it takes up the one that the rules above say, and loses none of its own hops. A finished morning keeps its own entry beside another with the same hops. A hop or a take-back never changes a morning's id.

**The review.** Each hole's report has all of her drinks there and no others, with what was drunk and spilled, and when its rate was learned. The drinks add up to her total. Returns are wasted, premature and excused just as the rules say, and each excuse is true of the hops that stand. She's blamed only if no rate but the true one fits her earlier drinks there. If she's excused although another hole held more, a faster rate fits them too. The lists of wasted returns and of neglected holes are complete and in order, have nothing else, and the first agrees with its counts.

**Memory.** A hop tests just the holes that the rule says. The review has the last test of each visit that had any, and each slip is a return that it calls premature. Given those tests, the curve is the exact Kaplan-Meier share, rounded up to a hundredth of a percent, and never rises. The figure, for the morning or for one hole, is as the rule says, and memory is only said to have run out at an age when she slipped. Given her figure and the baby's, the remark about luck follows its rule.

**The diary.** Given the three totals, the score follows its rule, and drinking more never scores less. Each stored entry that isn't damaged is in the diary exactly once, in order, and no other is. A new entry comes after all those that its tab knows of, unless one already has the highest position that can be stored. Repeats are marked by their rule, and taking one out changes none of any species' figures. A species' scores, best and average follow their rules, and so does what a review says about earlier entries.

## What's only tested

No proof covers what's drawn or worded, saving and loading, or that the page hands the rules the right hop and the right morning.

- **Some parts of the rules** are only tested. These are the rivals' totals and the ranks, which tests go into the baby's and a species' memory figures, which entries are damaged, and finding an entry by its key. So are the holes' letters, places, charts and order from the left, a take-back in a morning with an impossible hop, and that each new morning gets its own id.
- **Plain models** are compared with the review's drinks, verdicts, excuses and memory on generated mornings, and with a species' figures on generated diaries. Another follows three tabs that hop, take hops back, reload and close in a random order.
- **Each number keeps its tree.** All 99,999 trees of each species are compared with a recorded fingerprint.
- **Page tests** read back the game, the review and the diary, against mornings that were worked out by hand, including the one at the top of this file. They try the keys, links, the chooser, old saved mornings, presses in mid-hop, tabs that finish together, damaged entries and full storage. They also measure the layout on screens from 320 pixels wide, including phones on their sides.
- **The scripts in test/** do what needs a real browser. They compare every attribute and style of every hole through whole mornings, press Chromium's own Back and Forward, and try each font size from 16 to 24. They have the browser refuse an entry, the clipboard and all site data. With 1,000 entries, the diary has to open within a second, and hops have to stay quick.

The artwork was checked by eye. The sound runs in a test, but nobody has listened to it.

## The code

    stet prove --thorough             # proves the claims
    stet test --thorough --scripts    # runs the tests, some of which need Chromium
    stet release                      # writes site/dist, to be served at the top of a site

| In site/src | What it has |
|-|-|
| rules/ | The rules, as plain functions with their claims. promises.stet has the functions that only carry a claim |
| app.stet | The header, and which screen and dialogs are showing |
| current.stet | This tab's morning, and saving and resuming it |
| game.stet, flight.stet | The player's moves, and the time that a hop takes |
| links.stet, chooser.stet, seeds.stet | The ways to pick a tree |
| leaving.stet | When the player is asked before a morning is replaced |
| kept_page.stet | What Back and Forward do to a page that the browser has kept |
| play.stet, scene/ | The screen that's played on, with the trunk, the forest and the marmoset |
| keys.stet, help.stet, sound.stet | The keys, the help and the sound |
| saving.stet | The notices of what couldn't be saved |
| narration.stet | The words that the screens share |
| noon/ | The review, which knows nothing of the diary |
| diary/ | Entering and storing mornings, and the diary's pages |

A view's styles are beside it, and the shared ones are in site/style.css. Tests are filed by subject. The page tests take their steps from helpers.tests, and the scripts from test/support/player.mjs. Both name a hole by its letter on the noon map.

The page uses Stet's look, icons, dialog, tabs, toasts, shortcuts and data_table. It leaves out extra/zoomable, since the map folds into two halves that a phone can read as they are. It leaves out tooltips, since a finger can't hover, and the map prints each figure. The notices about saving aren't toasts, or Stet's own notice, since those lie over the page.
