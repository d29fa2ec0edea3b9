# The Marmoset's Morning Round

A memory game. A pygmy marmoset hops round a trunk, drinking from sap holes that all look alike and refill at different rates. You see how full a hole was only once you've emptied it, and half of them are always out of sight. At noon, a map of the unrolled trunk shows your wasted returns, the holes that you neglected, and how many hops a visit stayed in your memory. You can also replay the morning with the sap on show, or watch Grandmother do it better.

Press a hole to hop there and drink. On a keyboard, the numbers pick a hole from the left, the arrows circle the trunk, T chooses a tree, and ? gives help. There are three sizes of tree, and each has a number, so a friend can climb the same one. Tabs play separately, and each one's morning outlasts a reload. A new tab takes up the morning that was played last, and so does a reloaded one if that loses none of its hops.

The page is written in Stet, whose pages are experimental. It has been tried only in Chromium.

    stet run --watch                  # serves it, and needs Node 22.15 or later
    stet prove --thorough
    stet test --thorough --scripts    # a few of the tests need Chromium
    stet release                      # writes site/dist, to be served at the top of a site

## Questions for the owner

SPEC.md doesn't settle these. The figures are from trees 1 to 300 of each species.

1. **Should the memory figure allow for luck?** It doesn't. Someone who hops at random is typically told 3 hops on an Inga, 5 on a Cedro and 7 on a Kapok. Someone who remembers just 6 hops is told 8, 10 and 13. So it ranks players on one species, but isn't the true number of hops. The page could show the baby's figure beside it, or correct for chance.
2. **Should a return be premature, and a slip of memory, when it was the best hop there was?** It is, since only the half-full line counts. Grandmother forgets nothing, yet on an Inga her morning averages 6 premature returns, and is typically given 7 hops of memory. A return could be let off when no hole in reach held more.
3. **Should a second climb of a tree count its rates as known?** It doesn't. The noon map shows them all, but after "This tree again" the review still says "You couldn't have known its rate". The page would have to keep a list of the trees that were reviewed.
4. **Should every closed tab's morning be kept?** Only the one that was played last is. Keeping more would need a list to choose from.

## The rules

From SPEC.md:

- Sap gathers in whole drops at each hop, up to each hole's fixed capacity.
- Holes look identical until they're visited. Here they look so again as soon as she leaves.
- The trunk hides half of the holes.
- A return is called premature only if the player had seen enough of that hole to know its rate.

Decided here, where it's silent:

- She can hop to any other hole in sight, or spend a hop circling, so a bad return is never forced.
- A hole's rate is **known** once a return has found it short of full. The page spells it out then.
- A return is **wasted** if the hole is less than half full. It's **premature** if the rate was known before it, and **excused** otherwise.
- A hole is **neglected** if it spilled more than she drank from it, or if she never came.
- **Memory** is estimated from choices. While a hole with a known rate is in reach and under half full, hopping elsewhere counts as remembering the last visit, and going back as a slip. The figure is the greatest age to which more than half of the visits lasted, by a Kaplan-Meier curve. Luck looks like memory, so it tends to flatter.
- A species and a number always name the same tree, in every later version too, since that's all that a link or a saved morning says of it.
- A link asks before it replaces a morning that has any hops, even a finished one. The chooser warns of that too, unless the noon map is open.
- The total is set between a baby's, who hops at random, and Grandmother's, who sees all the sap and plans three hops ahead. Hers needn't be the best possible.

## What's proved

These hold for the code in site/src/rules, in any call that returns. No proof covers what's drawn, or that the page hands the rules the right hop.

**The morning**

- At each hop, the hole that she lands at is emptied and she's credited with all that it held. Every other gains exactly its rate, up to its capacity. Rates and capacities never change.
- Every drop was drunk, was spilled or is still in its hole.
- She sees two sides each way. From every side of every generated tree, that's exactly half of the holes.
- Until noon she can circle, or hop to any other hole in sight. Every other hop is refused. From any point, she can reach noon without another drink.
- She begins at the first landmark. Her place, and the route that the replay is given, follow from her hops. The list from which holes are numbered has just those in sight. Its order is only tested.
- A list of hops is replayed up to the first that's refused. Given a tab's own morning and the one that was played last, the one that it takes up has all of its own hops. Saving and loading them are only tested.
- A hole has one drink for each hop that landed there. Every drink but the first is a return, and its wait is the number of hops since the drink before.
- A rate is worked out at just those returns that find the hole short of full, and it's the true rate.

**The review**

- Each hole's report has just those drinks, and what was drunk and spilled there. The drinks add up to her total. Its letter, its place's name and its chart are only tested.
- The time at which a rate was learned is that of the first return that found the hole short of full.
- Just those returns that find a hole under half full are wasted, and just those that come after that time are premature.
- If one is premature, no rate but the true one fits the earlier drinks at that hole. If it's excused, a faster rate fits them too. A first drink is taken to fit any rate.
- The list of wasted returns has all of them and nothing else, and agrees with the counts of each kind. The premature ones come first, and each kind is in time order.
- The list of neglected holes has just those that the rule above names, with the largest spill first. A hole that she came to, and that spilled nothing, is never on it.

**Memory**

- One hop tests just those holes in reach where a return would be premature. The age is the number of hops since her last visit there, and it's a slip just if she goes back.
- The review has the last test of each visit that had any, and no others.
- Given those tests, each value of the curve is the exact Kaplan-Meier share, rounded up to a hundredth of a percent. It stays between 0 and 100%, never rises, and stays at 100% if there were no slips.
- The figure is the greatest tested age at which the exact share is over half, and a hole's figure goes by just that hole's tests. Memory is only said to have run out at an age when she slipped.

## What's only tested

- The review's drinks and verdicts, and the ages of the visits that slipped or were remembered, are compared with plain models on generated mornings.
- Page tests compare the maps, lists, charts, table and replay with a morning that was worked out by hand.
- Holes look identical. test/holes-alike.mjs plays a morning on each species in Chromium, and compares every attribute and computed style of every hole, at rest and in mid-hop. At every eleventh hop it also compares those in reach while they're hovered, focused and numbered. A page test checks where each hole is drawn, and that only those in sight are.
- Each number keeps its tree. All 99,999 trees of each species are compared with a recorded fingerprint, and the page opens a link and a saved morning for one of each.
- Three tabs hop, reload and close in a random order, and are compared with a model. Links and the chooser are tried at both ends of a morning.
- The holes and controls fit 36 sizes of phone, down to 320 by 480 either way up. A smaller window may have to be scrolled.
- The rivals, ranks, saving, keys, and presses in mid-hop.

Indexes, overflow and the ranges of numbers are checked at run time, wherever the compiler hasn't proved them. The artwork was checked by eye. The sound runs in a test, but nobody has listened to it.

## The code

| In site/src | What it has |
|-|-|
| rules/ | Holes, trees, the round, verdicts, memory and the rivals, with no vars or views |
| game.stet | The morning that's being played, and saving it |
| play.stet, scene/ | The trunk, the forest and the marmoset |
| noon/ | The review |

It uses Stet's look, icons, dialog, tabs, toasts, shortcuts and data_table. It leaves out extra/zoomable, since the map folds into two halves that a phone can read as they are, and tooltips, since the map prints each figure where a finger can't hover.
